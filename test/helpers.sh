# What the scripts in this folder share. Each one reads it first, and runs in an empty folder of its
# own, beside the others. This file has no #! line, so it isn't run as a test.
set -eu
project=$(dirname "$0")/..

# The old command, which makes the scripts' logger files.
cc -O2 -Wall -Wextra -Werror -o arltool "$project"/legacy/*.c

# A script sets `subject` to say what it's trying, where the failed command alone wouldn't show that.
subject=

fail() {
  echo "${subject:+$subject: }$1" >&2
  exit 1
}

# Runs a command, saves what it prints in the files out and err, and checks its exit code.
expect_exit() {
  expected_code=$1
  shift
  code=0
  "$@" > out 2> err || code=$?
  [ "$code" = "$expected_code" ] || fail "$* exited with $code, not $expected_code: $(cat err)"
}

# These two take a file, and some text that it has to have anywhere, or as a whole line.
expect_text() {
  grep -qF -- "$2" "$1" || fail "expected '$2' in $1, which ends: $(tail "$1")"
}

expect_line() {
  grep -qxF -- "$2" "$1" || fail "expected the line '$2' in $1, which ends: $(tail "$1")"
}

# Packs the file listing, and expects a refusal with this message that leaves no healthy file.
expect_refused() {
  expect_exit 1 ./arltool pack < listing
  expect_line err "arltool: $1"
  mv out packed.arl
  expect_exit 1 "$PROGRAM" peaks packed.arl
}

# Prints a listing of 130 frames, which switches from 200V to 20mV at the start of its second block.
three_block_listing() {
  echo 'run 7 channels 1 settling 0'
  echo '[200V,0]50'
  yes 50 | head -n 63
  echo '[20mV,0]2000'
  yes 2000 | head -n 65
}
