#!/bin/sh
# Tests that `arltool pack` refuses listings that are malformed, have a damage line or are cut short.
. "$(dirname "$0")/helpers.sh"

for frame in '1' '1 2048' '1 -2048' '[3V,0]1 1' '[2V,2048]1 1' '[2V,0 1 1' '1 x'; do
  subject="the frame $frame"
  printf 'run 1 channels 2 settling 0\n%s\n' "$frame" | expect_exit 1 ./arltool pack
  grep -q '^arltool: ' err
done

# If a short line took its sample from the next one, channel 1's 20 mV would be 200 V on channel 2.
subject='a listing whose lines lack a sample'
printf 'run 1 channels 2 settling 0\n[20mV,0]1 [200V,0]1\n2000\n2000\n' > short.txt
expect_exit 1 ./arltool pack < short.txt

# Try every way to put nothing, a space or a new line before each of four samples. Only the layout
# with a line for each frame may be packed, and it has to come back as it was.
for channels in 1 2 4; do
  packed=0
  for layout in $(seq 0 80); do
    subject="layout $layout on $channels channels"
    awk -v channels="$channels" -v layout="$layout" 'BEGIN {
      printf "run 1 channels %d settling 0", channels
      for (sample = 1; sample <= 4; sample++) {
        printf "%s-%d", layout % 3 == 0 ? "" : layout % 3 == 1 ? " " : "\n", sample
        layout = int(layout / 3)
      }
      print ""
    }' > layout.txt

    if ./arltool pack < layout.txt > out 2> err; then
      ./arltool unpack < out | diff layout.txt -
      packed=$((packed + 1))
    else
      grep -q '^arltool: ' err
    fi
  done
  subject="$channels channels"
  [ "$packed" = 1 ] || fail "$packed layouts were packed"
done

three_block_listing > good.txt
heading=$(head -n 1 good.txt)

# Prints good.txt with an extra line after this many of its own. The line is a format for printf.
with_line() {
  subject="the line '$2' after $1 others"
  head -n "$1" good.txt
  printf "$2\n"
  tail -n +$(($1 + 1)) good.txt
}

# A listing is refused wherever the bad line is: at either end, or in or between blocks.
for lines in 0 1 2 64 65 66 129 131; do
  for line in 'damage' ' \tdamage \r' 'x\ndamage' '\000\ndamage'; do
    with_line "$lines" "$line" > listing
    expect_refused 'the listing is of a damaged file'
  done

  for line in 'x' '1 1' '2048' '1-1' '[3V,0]1' '[2V,0]' '\000' 'damages' "$heading\n$heading"; do
    with_line "$lines" "$line" > listing
    expect_exit 1 ./arltool pack < listing
    if grep -q damage err; then fail "pack said: $(cat err)"; fi
    mv out packed.arl
    expect_exit 1 "$PROGRAM" peaks packed.arl
  done
done

subject='a damage line with no end'
{ cat good.txt; printf damage; } > listing
expect_refused 'the listing is of a damaged file'

# README.md's listing ends with 503 and an LF. Cut to 50, that would be a rail at 0.49 V.
bench=$project/examples/bench.txt
for lost in 2 1; do
  subject="README.md's listing without its last $lost bytes"
  head -c $(($(wc -c < "$bench") - lost)) "$bench" > listing
  expect_refused 'the listing is cut short'
done

subject='spaces after the last LF'
{ cat "$bench"; printf '  '; } > listing
expect_exit 0 ./arltool pack < listing
./arltool pack < "$bench" | cmp - out || fail "they made a difference"

subject='a damage line in a listing that is cut'
{ echo "$heading"; echo damage; printf 50; } > listing
expect_refused 'the listing is of a damaged file'

# Cut a listing at every byte after its first: in the heading, markers, numbers, spaces and line
# ends, and on both sides of a block's edge. What's packed has to be whole lines of the original.
{
  printf 'run 17 channels 2 settling 12\r\n[200mV,-13]1024 [2V,0]-503 \r\n\r\n'
  yes '1 2' | head -n 62
  printf '2047\t-2047\n \t\n  [20V,10]-15 503\n'
} > whole.txt

for size in $(seq "$(wc -c < whole.txt)"); do
  subject="a listing that's cut to $size bytes"
  head -c "$size" whole.txt > listing
  head -n "$(wc -l < listing)" whole.txt > lines.txt
  if [ "$(wc -w < listing)" = "$(wc -w < lines.txt)" ]; then
    expect_exit 0 ./arltool pack < listing
    ./arltool unpack < out > unpacked
    tr -d '\r' < lines.txt | awk 'NF { $1 = $1; print }' | diff - unpacked || fail "it changed"
  else
    expect_refused 'the listing is cut short'
  fi
done
