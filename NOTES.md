# Notes

## Rules that must always hold
1. Raw counts agree exactly with the old unpacker, in damaged files too. The two unpackers stay separate, so that each checks the other.
2. Repacking a healthy file restores its bytes, whether with `repack` or by unpacking and packing with `arltool`.
3. A clipped or unsettled sample never counts as a measurement, so it's never a peak. With `--settling N`, that goes for the first N samples after each switch.
4. A value uses the range and zero correction that were last stated for its own channel. After damage, a channel has no values until its range is stated again.
5. No measured sample is below its channel's minimum or above its maximum.
6. Given the same file and N, `peaks`, `samples` and `check` agree about every sample.
7. A damaged file is never passed off as healthy, and `arltool` calls a file damaged exactly when `readings` does.
8. `arltool pack` never writes a healthy file from a damaged file's listing, from a listing that's cut inside a number, or from any listing that it refuses.
9. A limit passes only if its window has a measurement, every frame there is measured within the limits or in an allowed spell, and every settled clip there is in a spell that leads on to a switch.
10. A limit fails exactly when a settled sample with a known range shows the signal beyond it. So none of the first N samples after a switch fails one.
11. No limit is silently left out.

## Other rules
These are the ones that README.md, FORMAT.md and SPEC.md don't give.

### Samples
- Each sample has one status: no range if that applies, or else clipped, or else unsettled, or else measured.
- A channel that has no first marker isn't damage.
- A marker that repeats the range in force sets the zero correction, and neither starts nor ends settling.
- The settling time starts with the sample that follows the marker, and clipped samples count toward it.
- A channel with nothing measured shows `-` for its peaks.

### The command line
- `--settling` has to follow the command's name, and is refused if it's given twice. N is decimal, may have a sign or leading zeros, and may be joined on, as in `--settling=4`.
- An N below the file's own settling time gives no message.
- LIMITS can't be `-`.

### Damage
- Any skipped byte is damage, and makes every channel forget its range, even if no frame was lost.
- The first sound block says which recording a file holds. A block is skipped as damage if it has another run number, channel count or settling time, if its number isn't above the last accepted one's, or if it comes after the recording's last block. That goes by the settling time in its header, whatever `--settling` says.
- A line of damage counts the sound blocks in its bytes that `arltool unpack` lists, so not one that's inside another. If there are any, it never says `no frames of this recording lost`, even if they only repeat blocks that were read.
- Frames keep their original numbers after damage. An empty file is damaged, since it has no last block.

### Limits
- A clipped sample that fails a limit is still part of a spell.
- If the frame after a settled clip is missing or has no range, the reason is `blind`, at the spell's first frame.
- A missing frame or a sample with no range ends a spell. Skipped bytes alone don't, if no frame was lost and the next sample states its range.
- The recording's last frame, for `end`, follows from its last block's number and size. If that block is empty and the one before it was lost, the last frame is a missing one.
- In a limits file, a comment may hold any bytes but a lone CR, and can't follow a limit on its line. Lines are counted by LF. The last line needs no LF. A byte-order mark makes line 1 malformed.

### The old command
- `arltool unpack` lists blocks in the file's order, even one that `readings` skips. The heading is the first block's, and is the first line.
- It writes `damage` ahead of each block that doesn't carry straight on. The first carries on if it's at byte 0 and has the number 0. A later one does if it starts where the one listed before it ended, that one was full, its number is one higher, and its run number, channels and settling time are the same. No number is one higher than the highest.
- It writes `damage` at the end too, unless the last block listed is short and ends at the file's last byte. A file with no sound block lists just that line.
- `arltool pack` refuses a line that doesn't have exactly one sample for each channel, with spaces between them. It skips blank lines, which have only spaces, tabs and CRs.
- It looks for a `damage` line before anything else, so it gives that reason even if the listing has other faults, and writes nothing. Spaces around the word make no difference.
- It next looks for a last nonblank line with no LF, so `cut short` comes before any other fault, and nothing is written then either.
