# Reviews

## 2027-01-06, at 7f56947
One bug, of speed. No count, value, peak or verdict broke the project's rules.

### Bug: `check` takes minutes on a long recording with many short windows
The input is a healthy recording of 100 MB, and 114,000 limits, one for each 500 frames. No two windows overlap. A script that checks each step of a sweep would write such a file, as test/large.sh does with 80,000 limits.

    { echo 'run 1 channels 1 settling 0'; echo '[2V,0]500'; yes 500 | head -n 56999999; } |
      tmp/arltool pack > tmp/long.arl
    seq 0 500 56999999 | awk '{ print "step 1 0 1", $1, $1 + 499, 0 }' > tmp/steps.txt
    time tmp/main check tmp/long.arl tmp/steps.txt | tail -n 2

**It should take about 10 seconds.** README.md says that a table for 100 MB takes 6 to 14 seconds, and that `check` takes "a second or two more, and longer if many windows overlap". Here `peaks` took 8.5 s, and `check` took 10.5 s with one limit over all the same frames. On the ten-frame recording, the 114,000 limits took 0.2 s.

**It took 134 seconds,** though its verdicts were right. A sweep that's twice as long takes four times the time:

| Frames | Limits | Seconds |
|-|-|-|
| 14,250,000 | 28,500 | 8.7 |
| 28,500,000 | 57,000 | 34 |
| 57,000,000 | 114,000 | 134 |

It takes tens of thousands of limits to show. The same 100 MB in 1,000 windows took 10 s, in 10,000 took 13 s, and in 57,000 took 68 and 76 s.

### For the owner to decide
These follow the rules as they're written, but each could hurt a user. All were tried.

1. **Two recordings with the same run number, channels and settling time can join into a healthy file,** as if one had been partly written over the other. Under the heading `run 7 channels 1 settling 0`, pack `[200V,0]50` and 63 lines of `50`. Pack `[20mV,0]2000` and 65 lines of `2000` likewise. Join the first's 117-byte block to the second's last block. `peaks` exits with 0 and gives a maximum of 200 V, though neither went above 5 V. The format can't show this. Can a logger reuse a run number?
2. **A damaged file's listing still packs as healthy if it loses its `damage` lines.** With a switch in the lost block, `arltool unpack | grep -v damage | arltool pack` gave a healthy file with a false 200 V peak. With `head -n 30` in place of `grep`, it gave a healthy file of 29 frames. README.md warns of both. Should a listing have an end line, so that a cut one is refused?
3. **`check` can give `pass` from another run's samples.** With one full block of a quiet run 8 ahead of README.md's recording, `shunt` went from `fail` to `pass`. The damage is reported and the exit code isn't 0, but nothing says which run was judged. Should it?
4. **A lone CR after a comment hides the next limit, with no message.** With limits from `printf 'rail 2 4.9 5.1 2 end 0\n# shunt\rshunt 1 0 0.15 2 6 3\n'`, README.md's recording passes with exit code 0, though the shunt would fail. NOTES.md lets a comment hold any bytes, but an editor may show that as three lines. Should it be refused?
5. **An N below the file's settling time is ignored, with no message.** That's NOTES.md's open question. It errs on the safe side, but someone with a fast probe isn't told that the option did nothing.

### What was tried
- 4,000 generated recordings, 2,858 of them damaged, against a separate model written for this review. All that `peaks`, `samples` and `check` printed matched, with N from 0 to 255 and 44,000 limits, and so did `repack`'s bytes. They had ties, limits a microvolt from a peak, windows on the edges of blocks, the highest block numbers, and blocks that were lost, repeated, swapped, foreign, cut or inside another.
- The same files through `arltool unpack` and `pack`, under the address and undefined-behaviour sanitizers.
- 2,500 limits files, more than half of them malformed, against the ticket's grammar.
- About 40 ways to give or misuse `--settling`. Every bad one exited with 2. If the number of file names is wrong too, as in `peaks --settling= 4 FILE`, the message may name only that fault.
- A file cut at every byte, and one cut or replaced during a run. Links, odd names, a stalled pipe, `repack` piped into itself, a full disk and closed streams.
- 50 MB of noise, 1 MB of false headers, and 100,000 places of damage in one file.
