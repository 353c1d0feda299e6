#!/bin/sh
# Tests what the old command makes of damaged logger files, beside the built program, $PROGRAM.
. "$(dirname "$0")/helpers.sh"

# These two take a logger file, and a file with the listing that it should have.
expect_healthy() {
  expect_exit 0 "$PROGRAM" peaks "$1"
  expect_exit 0 ./arltool unpack < "$1"
  [ ! -s err ] || fail "unpack said: $(cat err)"
  mv out listing
  diff "$2" listing || fail "the listing is wrong"
  expect_exit 0 ./arltool pack < listing
  cmp out "$1" || fail "its bytes weren't restored"
}

expect_damaged() {
  expect_exit 1 "$PROGRAM" peaks "$1"
  expect_exit 1 ./arltool unpack < "$1"
  expect_line err 'arltool: the file is damaged'
  mv out listing
  diff "$2" listing || fail "the listing is wrong"
  expect_refused 'the listing is of a damaged file'
}

bytes() {
  for byte in "$@"; do printf "\\$((byte / 64))$((byte / 8 % 8))$((byte % 8))"; done
}

# Prints a file, with the lowest bit flipped in the byte at this offset.
flipped() {
  head -c "$2" "$1"
  bytes $(($(od -An -tu1 -j "$2" -N1 "$1") ^ 1))
  tail -c +$(($2 + 2)) "$1"
}

three_block_listing > good.txt
heading=$(head -n 1 good.txt)
tail -n +2 good.txt > frames
./arltool pack < good.txt > good.arl

# This flips a bit in the block that switches to 20mV. On the old range, 2000 would be 200 V.
subject='a lost switch'
flipped good.arl 150 > bad.arl
./arltool unpack < bad.arl 2> err | ./arltool pack > repaired.arl 2> err || true
expect_exit 1 "$PROGRAM" peaks repaired.arl
{ echo "$heading"; head -n 64 frames; echo damage; tail -n 2 frames; } > expected
expect_damaged bad.arl expected

subject='a healthy file'
expect_healthy good.arl good.txt

subject='two full blocks'
head -c 234 good.arl > file.arl
{ echo "$heading"; head -n 128 frames; echo damage; } > expected
expect_damaged file.arl expected

subject='no first block'
tail -c +118 good.arl > file.arl
{ echo "$heading"; echo damage; tail -n 66 frames; } > expected
expect_damaged file.arl expected

subject='a file twice over'
cat good.arl good.arl > file.arl
{ cat good.txt; echo damage; cat frames; } > expected
expect_damaged file.arl expected

subject='a byte after the end'
{ cat good.arl; printf '\000'; } > file.arl
{ cat good.txt; echo damage; } > expected
expect_damaged file.arl expected

subject='an empty file'
: > file.arl
echo damage > expected
expect_damaged file.arl expected

# Makes a sound block, NAME.arl, with the listing of its frames in NAME.txt and its header in
# NAME.header. Each block has counts of its own. Its number is set by hand, with gzip's checksum.
pieces=
first_count=-2000
block() {
  name=$1 run=$2 channels=$3 settling=$4 number=$5 frames=$6
  awk -v from="$first_count" -v channels="$channels" -v frames="$frames" 'BEGIN {
    for (at = 0; at < frames * channels; at++) {
      printf "%s%d%s", at == 1 ? "[2V,-3]" : "", from + at, (at + 1) % channels ? " " : "\n"
    }
  }' > "$name.txt"
  { echo "run $run channels $channels settling $settling"; cat "$name.txt"; } | ./arltool pack > out

  words=$(od -An -tu1 -j 10 -N2 out | awk '{ print $1 * 256 + $2 }')
  {
    head -c 6 out
    bytes $((number >> 24)) $((number >> 16 & 255)) $((number >> 8 & 255)) $((number & 255))
    tail -c +11 out | head -c $((2 + (words * 3 + 1) / 2))
  } > checked
  checksum=$(gzip < checked | tail -c 8 | od -An -tu1 -N4 | awk '{ print $4, $3, $2, $1 }')
  { cat checked; bytes $checksum; } > "$name.arl"

  echo "$run $channels $settling $number $frames" > "$name.header"
  pieces="$pieces $name"
  first_count=$((first_count + 128))
}

#     name           run channels settling number     frames
block first          7   1        0        0          64
block second         7   1        0        1          64
block short_first    7   1        0        0          2
block short_second   7   1        0        1          63
block empty_first    7   1        0        0          0
block empty_third    7   1        0        2          0
block other_second   263 1        0        1          64
block other_third    263 1        0        2          3
block wide_first     7   2        0        0          64
block wide_second    7   2        0        1          32
block slow_second    7   1        1        1          3
block far_later      7   1        0        65537      1
block highest        7   1        0        4294967295 64

# The other pieces have no sound block.
: > nothing.arl
bytes 0 > noise.arl
flipped second.arl 50 > corrupt.arl
head -c 50 second.arl > cut.arl
pieces="$pieces nothing noise corrupt cut"

# Prints the listing of a file that's made of these pieces, without reading that file. `state` is
# where the last piece left off: at the start, after a full or a short block, or after junk.
model_listing() {
  state=start has_heading=no
  for piece in "$@"; do
    if [ ! -e "$piece.header" ]; then
      if [ -s "$piece.arl" ]; then state=junk; fi
      continue
    fi

    read -r run channels settling number frames < "$piece.header"
    setup="run $run channels $channels settling $settling"
    if [ "$has_heading" = no ]; then echo "$setup"; fi
    case $state in
      start) [ "$number" = 0 ] ;;
      full) [ "$setup" = "$last_setup" ] && [ "$number" = $((last_number + 1)) ] ;;
      *) false ;;
    esac || echo damage
    cat "$piece.txt"

    has_heading=yes last_setup=$setup last_number=$number
    if [ "$frames" = 64 ]; then state=full; else state=short; fi
  done
  if [ "$state" != short ]; then echo damage; fi
}

# Try every two pieces, alone and after a first block. Whatever the model says, the old command has
# to agree with `peaks` about each file, and either restore its bytes or leave no healthy file.
healthy=0
for front in nothing first; do
  for middle in $pieces; do
    for back in $pieces; do
      subject="$front, $middle, $back"
      cat "$front.arl" "$middle.arl" "$back.arl" > file.arl
      model_listing "$front" "$middle" "$back" > expected
      if grep -qx damage expected; then
        expect_damaged file.arl expected
      else
        expect_healthy file.arl expected
        healthy=$((healthy + 1))
      fi
    done
  done
done
[ "$healthy" = 9 ] || fail "$healthy files were healthy"
