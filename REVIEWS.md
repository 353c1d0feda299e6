# Reviews

## 2027-01-06, at 7f56947
One bug, of speed. No count, value, peak or verdict broke the project's rules.

### Bug: `check` takes minutes on a long recording with many short windows
The input is a healthy recording of 100 MB, and 114,000 limits, one for each 500 frames. No two windows overlap. A script that checks each step of a sweep would write such a file, as test/large.sh does with 80,000 limits.

    { echo 'run 1 channels 1 settling 0'; echo '[2V,0]500'; yes 500 | head -n 56999999; } |
      tmp/arltool pack > tmp/long.arl
    seq 0 500 56999999 | awk '{ print "step 1 0 1", $1, $1 + 499, 0 }' > tmp/steps.txt
    time tmp/main check tmp/long.arl tmp/steps.txt | tail -n 2

**It should take about 10 seconds.** README.md says that a table for 100 MB takes 6 to 14 seconds, and that `check` takes "a second or two more, and longer if many windows overlap". Here `peaks` took 8.5 s, and `check` took 10.5 s with one limit over all the same frames. On the ten-frame recording, the 114,000 limits took 0.2 s.

**It took 134 seconds,** though its verdicts were right. A sweep that's twice as long takes four times the time:

| Frames | Limits | Seconds |
|-|-|-|
| 14,250,000 | 28,500 | 8.7 |
| 28,500,000 | 57,000 | 34 |
| 57,000,000 | 114,000 | 134 |

It takes tens of thousands of limits to show. The same 100 MB in 1,000 windows took 10 s, in 10,000 took 13 s, and in 57,000 took 68 and 76 s.

### For the owner to decide
These follow the rules as they're written, but each could hurt a user. All were tried.

1. **Two recordings with the same run number, channels and settling time can join into a healthy file,** as if one had been partly written over the other. Under the heading `run 7 channels 1 settling 0`, pack `[200V,0]50` and 63 lines of `50`. Pack `[20mV,0]2000` and 65 lines of `2000` likewise. Join the first's 117-byte block to the second's last block. `peaks` exits with 0 and gives a maximum of 200 V, though neither went above 5 V. The format can't show this. Can a logger reuse a run number?
2. **A damaged file's listing still packs as healthy if it loses its `damage` lines.** With a switch in the lost block, `arltool unpack | grep -v damage | arltool pack` gave a healthy file with a false 200 V peak. With `head -n 30` in place of `grep`, it gave a healthy file of 29 frames. README.md warns of both. Should a listing have an end line, so that a cut one is refused?
3. **`check` can give `pass` from another run's samples.** With one full block of a quiet run 8 ahead of README.md's recording, `shunt` went from `fail` to `pass`. The damage is reported and the exit code isn't 0, but nothing says which run was judged. Should it?
4. **A lone CR after a comment hides the next limit, with no message.** With limits from `printf 'rail 2 4.9 5.1 2 end 0\n# shunt\rshunt 1 0 0.15 2 6 3\n'`, README.md's recording passes with exit code 0, though the shunt would fail. NOTES.md lets a comment hold any bytes, but an editor may show that as three lines. Should it be refused?
5. **An N below the file's settling time is ignored, with no message.** That's NOTES.md's open question. It errs on the safe side, but someone with a fast probe isn't told that the option did nothing.

### What was tried
- 4,000 generated recordings, 2,858 of them damaged, against a separate model written for this review. All that `peaks`, `samples` and `check` printed matched, with N from 0 to 255 and 44,000 limits, and so did `repack`'s bytes. They had ties, limits a microvolt from a peak, windows on the edges of blocks, the highest block numbers, and blocks that were lost, repeated, swapped, foreign, cut or inside another.
- The same files through `arltool unpack` and `pack`, under the address and undefined-behaviour sanitizers.
- 2,500 limits files, more than half of them malformed, against the ticket's grammar.
- About 40 ways to give or misuse `--settling`. Every bad one exited with 2. If the number of file names is wrong too, as in `peaks --settling= 4 FILE`, the message may name only that fault.
- A file cut at every byte, and one cut or replaced during a run. Links, odd names, a stalled pipe, `repack` piped into itself, a full disk and closed streams.
- 50 MB of noise, 1 MB of false headers, and 100,000 places of damage in one file.

## 2027-01-07, at eeda8ed
No new bug. This review looked where the last one didn't, at the same code. **That review's bug is still there:** its 114,000 limits took 122 seconds.

### For the owner to decide
These follow the rules as they're written, and are besides the five above. All were tried.

1. **BLIND excuses clipping that has nothing to do with a switch, however often it comes.** Here the channel stays on 200mV, and 750 of its 1,001 samples are clipped, so the signal could have reached any height. The limit passes with exit code 0, and its row shows a maximum of 0.04 V. The only hint is a 3 under `blind`, which an ordinary switch would give too. The ticket defines a spell in this way, but its purpose was to accept range switches. Should a spell with no switch in or just after it be `unknown`?

       { echo 'run 1 channels 1 settling 0'; echo '[200mV,0]400'
         for i in $(seq 250); do printf '2047\n2047\n2047\n400\n'; done; } | tmp/arltool pack > tmp/clips.arl
       echo 'shunt 1 0 0.3 0 end 3' > tmp/shunt.txt
       tmp/main check tmp/clips.arl tmp/shunt.txt

2. **A listing that's cut inside a line's last number packs as healthy, with a count that was never recorded.** `head -c -2 examples/bench.txt | tmp/arltool pack` turns the last `503` into `50`. The rail's minimum is then 0.49 V instead of 4.98 V, and its limit fails. README.md only warns of cutting a damaged file's listing, and of wrong ranges. test/legacy.sh allows a last line with no LF on purpose. Should `pack` refuse one?
3. **The line for skipped blocks can say that no frames were lost, when they hold the lost frames.** With a recording's blocks in the order 0, 5, 1, 2, 3, 4, 6, 7, standard error has the two lines below. Together they're right. But only `tail -c +801` gets frames 64 to 319 back, and that's the line that seems harmless. Should it say what was skipped?

       readings: damage at byte 400: 0 bytes skipped, frames 64 to 319 lost
       readings: damage at byte 800: 1,600 bytes skipped, no frames of this recording lost

### What was tried
- Every count on every range, with zero corrections of 0, ±1 and ±2047. All 102,375 rows of `samples` were right, and so were 307,125 limits that were set on a value or a microvolt from it.
- A recording of 4.4 GB, which `repack` restored. With one byte changed beyond 4 GiB, `check` named the right byte and frames. Also 1,341 file sizes around the powers of two, up to 128 MiB.
- 20,000 altered listings, against a separate grammar and packer. `arltool pack` gave the same bytes for the 1,149 good ones, and refused the rest without leaving a healthy file.
- SIGINT, SIGTERM, SIGHUP and SIGKILL, sent to the program, to the old code's process and to both, during reading, checking and printing. No unfinished run exited with 0 or 1, and no process was left. Stopping and resuming a run did no harm.
- Slow readers on terminals, sockets and non-blocking pipes, with 6,000 lines of damage. Input from sockets and named pipes, and a standard error that's full or stops being read.
- Running through a link, by the PATH, with no environment, on one core, and eight times at once. Under `ulimit -f 512` even a ten-frame file exits with 101 and blames "too many open files", though `ulimit -f 1000` is enough for 100 MB. That comes from Stet's runtime, so it isn't counted as a bug.
- Samples that spell out a header, or a whole block of another run. The healthy files were read correctly. With every block damaged too, the false headers took 15 s for 10 MB, which is within README.md's warning.
- 100 MB with a switch at every sample, with LF turned into CR LF, or filled with `FF` or `A5 5A`. Each took under 7 s. A million limits on ten frames took 1.5 s, and 100 limits that each cover all of 100 MB took 41 s.
