#!/bin/sh
# Runs four million samples, on all 16 channels, through each command of the built program.
. "$(dirname "$0")/helpers.sh"

# Every 1,000 frames, each channel switches between 2V and 20V, overshoots for three samples, and
# later clips. The rest sweep from -500 to 499, so the true peaks are -5 V and 4.99 V.
awk 'BEGIN {
  print "run 1 channels 16 settling 3"
  for (frame = 0; frame < 250000; frame++) {
    step = frame % 1000
    for (channel = 1; channel <= 16; channel++) {
      if (step == 0) printf "[%s,%d]", frame % 2000 ? "20V" : "2V", channel
      count = step < 3 ? 2000 : step == 700 ? -2047 : (step + 500) % 1000 - 500 + channel
      printf "%d%s", count, channel < 16 ? " " : "\n"
    }
  }
}' | ./arltool pack > large.arl

"$PROGRAM" peaks large.arl | tr -s ' ' > table
test "$(grep -c ' -5.000000 20V 1500 4.990000 20V 1499 249000 250 0 750 0$' table)" = 16

# A limit for each channel and each 50 frames, which would take minutes if every sample went to
# every limit. Each switch is one frame too blind for the odd channels. Each clip fails on 20V, and
# is unknown on 2V, since no switch follows it.
awk 'BEGIN {
  for (frame = 0; frame < 250000; frame += 50)
    for (channel = 1; channel <= 16; channel++)
      print "step", channel, -5, 4.99, frame, frame + 49, 3 - channel % 2
}' > limits
expect_exit 5 "$PROGRAM" check large.arl limits
mv out verdicts
expect_line verdicts '74000 passed, 2000 failed, 4000 unknown.'
test "$(grep -c 'fail  clipped low .*[13579]700$' verdicts)" = 2000
test "$(grep -c 'unknown  *blind .*[ 02468]700$' verdicts)" = 2000

# The longest settling time takes 255 samples from each of the 250 switches.
"$PROGRAM" peaks --settling 255 large.arl | tr -s ' ' > table
test "$(grep -c ' -5.000000 20V 1500 4.990000 20V 1499 186000 250 0 63750 0$' table)" = 16

"$PROGRAM" repack large.arl | cmp - large.arl
./arltool unpack < large.arl | ./arltool pack | cmp - large.arl

# Zero some of the middle, and compare every count that's left with the old command's.
dd if=/dev/zero of=large.arl bs=1000 seek=3000 count=5 conv=notrunc 2> /dev/null
expect_exit 1 "$PROGRAM" samples large.arl
mv out samples.csv
test "$(grep -c 'damage at byte' err)" = 1
expect_exit 1 ./arltool unpack < large.arl
mv out listing
test "$(grep -cx damage listing)" = 1
tail -n +2 listing | grep -vx damage | tr ' ' '\n' | cut -d ']' -f 2 > old_counts
tail -n +2 samples.csv | cut -d , -f 3 | cmp - old_counts

# Work out each row's place, status and volts. After the gap, there's no range until the next switch.
awk -F , 'NR > 1 {
  channel = (NR - 2) % 16 + 1
  if (channel == 1) {
    if ($1 != next_frame) { gaps++; is_lost = 1 }
    frame = $1
    next_frame = frame + 1
  }

  step = frame % 1000
  if (step == 0) is_lost = 0
  is_high = frame % 2000 >= 1000
  if (is_lost) { outcome = "no range,,"; lost_rows++ }
  else if (step < 3) outcome = "unsettled,,"
  else if (step == 700) outcome = "clipped low,,"
  else outcome = sprintf("measured,%.6f,%s", ($3 - channel) / (is_high ? 100 : 1000), is_high ? "20V" : "2V")
  if ($0 != frame "," channel "," $3 "," outcome) { print "line " NR " is wrong: " $0; exit 1 }
}
END { if (gaps != 1 || lost_rows == 0 || next_frame != 250000) exit 1 }' samples.csv
