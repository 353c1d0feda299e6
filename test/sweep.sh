#!/bin/sh
# Tests that many short windows take the built program, $PROGRAM, about as long as one long one.
. "$(dirname "$0")/helpers.sh"

# Checks steady.arl against the file limits, and expects this exit code and these tallies. It sets
# `ms` to the processor time that took, which other work on the machine affects less than the clock.
time_check() {
  (
    expect_exit "$1" "$PROGRAM" check steady.arl limits
    times > spent
    expect_line out "$2"
  )
  ms=$(awk -F '[ms ]+' 'NR == 2 { printf "%d", (($1 + $3) * 60 + $2 + $4) * 1000 }' spent)
}

# Makes a recording of this many frames, and times one limit over all of it.
record() {
  subject="one limit on $1 frames"
  { echo 'run 1 channels 1 settling 0'; echo '[2V,0]500'; yes 500 | head -n $(($1 - 1)); } |
    ./arltool pack > steady.arl
  echo 'all 1 0 1 0 end 0' > limits
  time_check 0 '1 passed, 0 failed, 0 unknown.'
  one_limit_ms=$ms
}

# The extra second is for reading the limits and printing their rows.
expect_quick() {
  time_check "$@"
  [ "$ms" -le $((2 * one_limit_ms + 1000)) ] || fail "$ms ms, but one limit took $one_limit_ms"
}

record 57000000
subject='a sweep of 100 MB'
seq 0 500 56999999 | awk '{ print "step 1 0 1", $1, $1 + 499, 0 }' > limits
expect_quick 0 '114000 passed, 0 failed, 0 unknown.'

# A limit shouldn't cost anything outside its own channel and window, wherever that is, and wherever
# the limit is listed. Each of these has 80,000 limits, whose names are their places in the file.
record 8000000

# Takes the channel, the first frame and the last as expressions in awk. `n` counts from 0.
expect_quick_layout() {
  subject="limits on channel $1 from $2 to $3"
  seq 0 79999 | awk "{ n = \$1; first = $2; print n, $1, 0, 1, first, $3, 0 }" > limits
  expect_quick "$4" "$5"
  awk 'NR > 1 && NR <= 80001 && $1 != NR - 2 { exit 1 }' out || fail "the rows are out of order"
}

passed='80000 passed, 0 failed, 0 unknown.'
unknown='0 passed, 0 failed, 80000 unknown.'
expect_quick_layout 1 '(79999 - n) * 100' 'first + 99' 0 "$passed" # backward
expect_quick_layout 1 'n * 7919 % 80000 * 100' 'first + 99' 0 "$passed" # shuffled
expect_quick_layout 1 'n * 100' '(n ? first + 99 : "end")' 0 "$passed" # under one long window
expect_quick_layout 1 'n' 'first' 0 "$passed" # all over early
expect_quick_layout 1 '8000000 + n' '"end"' 6 "$unknown" # never reached
expect_quick_layout 2 'n * 100' '"end"' 6 "$unknown" # on a channel that isn't there
