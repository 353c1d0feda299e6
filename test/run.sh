#!/bin/sh
# Tests the output and exit codes of the built program, $PROGRAM. It runs in an empty folder.
. "$(dirname "$0")/helpers.sh"

./arltool pack < "$project/examples/bench.txt" > bench.arl

expect_exit 0 "$PROGRAM" peaks bench.arl
expect_text out '1  0.039900  200mV      2  0.656000     2V      8'
expect_text out 'The file is healthy.'

expect_exit 0 "$PROGRAM" peaks --settling 4 - < bench.arl
expect_text out '1  0.513000     2V      9  0.513000     2V      9'

expect_exit 0 "$PROGRAM" samples bench.arl
expect_text out '4,1,2047,clipped high,,'

expect_exit 0 "$PROGRAM" repack bench.arl
cmp out bench.arl

expect_exit 5 "$PROGRAM" check bench.arl "$project/examples/limits.txt"
expect_text out '1 passed, 1 failed, 1 unknown.'
expect_exit 5 "$PROGRAM" check - "$project/examples/limits.txt" < bench.arl
expect_text out 'fail  clipped high      4'

# A refusal doesn't wait for input that never ends.
echo 'rail 2 5.1 4.9 2 end 0' > backward.txt
yes | expect_exit 2 "$PROGRAM" check - backward.txt
expect_text err 'line 1'
yes | expect_exit 2 "$PROGRAM" peaks - --settling 256
expect_text err --settling

head -c 30 bench.arl | expect_exit 1 "$PROGRAM" peaks -
expect_text err 'damage at byte 0: 30 bytes skipped'

# A reader that stops early is still told of the damage. These rows are too many for a pipe to hold.
{ echo 'run 1 channels 1 settling 0'; yes '[2V,0]1' | head -n 100000; } | ./arltool pack > long.arl
tail -c +2 long.arl | "$PROGRAM" samples - 2> err | head -n 2 > out
expect_text out '64,1,1,measured,0.001000,2V'
expect_text err 'damage at byte 0: 399 bytes skipped, frames 0 to 63 lost'

# A block of another run at the front costs the recording, until it's read as README.md shows.
{ echo 'run 8 channels 1 settling 0'; echo '[2V,0]1'; yes 1 | head -n 63; } | ./arltool pack > other.arl
{ head -c 117 other.arl; cat bench.arl; } > mixed.arl
expect_exit 1 "$PROGRAM" peaks mixed.arl
expect_text err "damage at byte 117: $(($(wc -c < bench.arl))) bytes skipped, 1 sound block not read, any frames from 64 on lost"
tail -c +118 mixed.arl | expect_exit 0 "$PROGRAM" peaks -
"$PROGRAM" peaks bench.arl | cmp - out

expect_exit 2 "$PROGRAM" peaks missing
expect_text err 'no such file or folder'

if [ -e /dev/full ]; then
  expect_exit 3 sh -c '"$PROGRAM" peaks bench.arl > /dev/full'
  expect_text err 'the output is incomplete'
  expect_exit 3 sh -c '"$PROGRAM" check bench.arl "$0" > /dev/full' "$project/examples/limits.txt"
fi

expect_exit 0 "$PROGRAM" --help
expect_text out usage
expect_text out '--settling N'
for command in peaks samples check; do
  expect_exit 0 "$PROGRAM" "$command" --help
  expect_text out '--settling N'
done
