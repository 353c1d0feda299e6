#!/bin/sh
# Tests what the old command makes of damage, beside the built program, $PROGRAM.
set -eu
cc -O2 -o arltool "$(dirname "$0")/.."/legacy/*.c

fail() {
  echo "$subject: $1"
  exit 1
}

# Runs a command, saves what it prints in the files out and err, and checks its exit code.
expect_exit() {
  expected_code=$1
  shift
  code=0
  "$@" > out 2> err || code=$?
  [ "$code" = "$expected_code" ] || fail "$* exited with $code, not $expected_code: $(cat err)"
}

# Packs the file listing, and expects a refusal with this message that leaves no healthy file.
expect_refused() {
  expect_exit 1 ./arltool pack < listing
  grep -qxF "arltool: $1" err || fail "pack said: $(cat err)"
  mv out packed.arl
  expect_exit 1 "$PROGRAM" peaks packed.arl
}

# These two take a logger file, and a file with the listing that it should have.
expect_healthy() {
  expect_exit 0 "$PROGRAM" peaks "$1"
  expect_exit 0 ./arltool unpack < "$1"
  [ ! -s err ] || fail "unpack said: $(cat err)"
  mv out listing
  diff "$2" listing || fail "the listing is wrong"
  expect_exit 0 ./arltool pack < listing
  cmp out "$1" || fail "its bytes weren't restored"
}

expect_damaged() {
  expect_exit 1 "$PROGRAM" peaks "$1"
  expect_exit 1 ./arltool unpack < "$1"
  grep -qxF 'arltool: the file is damaged' err || fail "unpack said: $(cat err)"
  mv out listing
  diff "$2" listing || fail "the listing is wrong"
  expect_refused 'the listing is of a damaged file'
}

bytes() {
  for byte in "$@"; do printf "\\$((byte / 64))$((byte / 8 % 8))$((byte % 8))"; done
}

# Prints a file, with the lowest bit flipped in the byte at this offset.
flipped() {
  head -c "$2" "$1"
  bytes $(($(od -An -tu1 -j "$2" -N1 "$1") ^ 1))
  tail -c +$(($2 + 2)) "$1"
}

heading='run 7 channels 1 settling 0'
{ echo '[200V,0]50'; yes 50 | head -n 63; echo '[20mV,0]2000'; yes 2000 | head -n 65; } > frames
{ echo "$heading"; cat frames; } > good.txt
./arltool pack < good.txt > good.arl

# This flips a bit in the block that switches to 20mV. On the old range, 2000 would be 200 V.
subject='a lost switch'
flipped good.arl 150 > bad.arl
./arltool unpack < bad.arl 2> err | ./arltool pack > repaired.arl 2> err || true
expect_exit 1 "$PROGRAM" peaks repaired.arl
{ echo "$heading"; head -n 64 frames; echo damage; tail -n 2 frames; } > expected
expect_damaged bad.arl expected

subject='a healthy file'
expect_healthy good.arl good.txt

subject='two full blocks'
head -c 234 good.arl > file.arl
{ echo "$heading"; head -n 128 frames; echo damage; } > expected
expect_damaged file.arl expected

subject='no first block'
tail -c +118 good.arl > file.arl
{ echo "$heading"; echo damage; tail -n 66 frames; } > expected
expect_damaged file.arl expected

subject='a file twice over'
cat good.arl good.arl > file.arl
{ cat good.txt; echo damage; cat frames; } > expected
expect_damaged file.arl expected

subject='a byte after the end'
{ cat good.arl; printf '\000'; } > file.arl
{ cat good.txt; echo damage; } > expected
expect_damaged file.arl expected

subject='an empty file'
: > file.arl
echo damage > expected
expect_damaged file.arl expected
