# Notes

## Open questions
- **Should a range that's stated again after damage excuse the clip before it?** A channel's first marker after damage is a switch, even if it names the range from before. So if bytes are skipped between a settled clip and such a marker, with no frame lost, the spell is allowed, though the logger may never have switched. The damage is reported, and the exit code isn't 0.

## Rules that must always hold
1. Raw counts agree exactly with the old unpacker, in damaged files too.
2. Repacking a healthy file restores its bytes.
3. A clipped or unsettled sample never counts as a measured peak.
4. After damage, a channel has no values until its range is stated again.
5. A value uses the range and zero correction that were last stated for its own channel.
6. No measured sample is below its channel's minimum or above its maximum.
7. A damaged file is never passed off as healthy.
8. The old command calls a file damaged exactly when `readings` does.
9. Unpacking and packing with the old command restores a healthy file's bytes, and never turns a damaged file into a healthy one.
10. When `arltool pack` refuses a listing, what it has written is never a healthy file.
11. The two unpackers stay separate, so that each checks the other.
12. A limit passes only if its window has a measurement, and every frame there is measured within the limits or in an allowed spell.
13. A limit fails exactly when a settled sample with a known range shows the signal beyond it.
14. Without `--settling`, the settling time is the file's own.
15. With `--settling N`, none of the first N samples after a switch is shown as a measurement or fails a limit.
16. Given the same file and N, `peaks`, `samples` and `check` agree about every sample.
17. A limit passes only if every settled clip in its window is in a spell that leads on to a switch.
18. No limit is silently left out.
19. A listing that's cut inside a number never packs as healthy.

## Other rules
- FORMAT.md is the logger's format.
- Each file gives its settling time, in samples. `--settling N` raises it to N on every channel, and never lowers it. A lower N gives no message. The count starts with the sample that follows the marker.
- `--settling` has to follow the command's name, and is refused if it's given twice. N is decimal, may have a sign or leading zeros, and may be joined on, as in `--settling=4`.
- A channel's first marker, in the file or after damage, is a switch.
- A channel with no first marker isn't damage. Its samples have no range until it gets one.
- A marker that repeats the range in force sets the zero correction, and neither starts nor ends settling.
- A sample is clipped by its raw count, before the zero correction. Clipped samples count toward settling.
- Each sample has one status: no range if that applies, or else clipped, or else unsettled, or else measured. `samples` gives volts only for a measured one.
- Of equal peaks, the earliest is shown. A channel with nothing measured shows `-`.
- Any skipped byte is damage, and makes every channel forget its range, even if no frame was lost.
- Blocks are judged in the file's order, even where one misplaced block costs the rest. The first sound block says which recording a file holds. A block is skipped as damage if it has another run number, channel count or settling time, if its number isn't above the last accepted one's, or if it comes after the recording's last block. That goes by the settling time in its header, whatever `--settling` says.
- A line of damage counts the sound blocks in its bytes that `arltool unpack` lists, so not one that's inside another. If there are any, it never says `no frames of this recording lost`, even if they only repeat blocks that were read.
- Frames keep their original numbers after damage. An empty file is damaged, since it has no last block.
- A settled sample that's clipped high can only fail HIGH, and one that's clipped low only LOW. Either is part of a spell, whether or not it fails.
- A spell that ends on a settled clip needs a switch in the very next frame, so if that frame is missing or has no range, the reason is `blind`, at the spell's first frame.
- A missing frame or a sample with no range ends a spell. Skipped bytes alone don't, if no frame was lost and the next sample states its range.
- The recording's last frame, for `end`, follows from its last block's number and size. If that block is empty and the one before it was lost, the last frame is a missing one.
- In a limits file, a comment may hold any bytes but a lone CR, and can't follow a limit on its line. Lines are counted by LF. The last line needs no LF. A byte-order mark makes line 1 malformed. LIMITS can't be `-`.
- `arltool pack` refuses a line that doesn't have exactly one sample for each channel, with spaces between them. It skips blank lines.
- `arltool unpack` lists every sound block in the file's order, even one that `readings` skips. The heading is the first block's, and is the first line.
- It writes `damage` ahead of each block that doesn't carry straight on. The first carries on if it's at byte 0 and has the number 0. A later one does if it starts where the one listed before it ended, that one was full, its number is one higher, and its run number, channels and settling time are the same. No number is one higher than the highest.
- It writes `damage` at the end too, unless the last block listed is short and ends at the file's last byte. A file with no sound block lists just that line.
- `arltool pack` looks for a `damage` line before anything else, so it gives that reason even if the listing has other faults, and writes nothing. Spaces around the word make no difference.
- It next looks for a last nonblank line with no LF, so `cut short` comes before any other fault, and nothing is written then either. A blank line has only spaces, tabs and CRs.
