#!/bin/sh
# Tests the old C command by itself.
. "$(dirname "$0")/helpers.sh"

# FORMAT.md, worked by hand. The words are 800 002 ffd 123 801, and gzip supplies the checksum.
printf '\245\132\000\007\001\002\000\000\000\000\000\005\200\000\002\377\321\043\200\020' > checked
checksum=$(gzip < checked | tail -c 8 | od -An -tx1 -N4 | awk '{ print $4 $3 $2 $1 }')
printf 'run 7 channels 1 settling 2\n[2V,-3]291\n-2047\n' | ./arltool pack > tiny.arl
head -c 20 tiny.arl | cmp - checked
test "$(tail -c +21 tiny.arl | od -An -tx1 | tr -d ' ')" = "$checksum"

# Blank lines, extra spaces, CR LF and a blank last line with no end make no difference.
printf '\nrun 7 channels 1 settling 2\r\n\t[2V,-3] 291 \r\n\r\n-2047\n \t\r' | ./arltool pack | cmp - tiny.arl

./arltool pack < "$project/examples/bench.txt" | ./arltool unpack | cmp - "$project/examples/bench.txt"

# Every count comes back, and a cut in the first block loses only its 64 frames.
{ echo 'run 1 channels 1 settling 0'; seq -2047 2047; } > ramp.txt
./arltool pack < ramp.txt > ramp.arl
./arltool unpack < ramp.arl | cmp - ramp.txt
sed '2,64d; 65s/.*/damage/' ramp.txt > rest.txt
tail -c +6 ramp.arl | expect_exit 1 ./arltool unpack
cmp out rest.txt

# A full disk doesn't hide the damage.
if [ -e /dev/full ]; then
  tail -c +6 ramp.arl | expect_exit 1 sh -c './arltool unpack > /dev/full'
  printf 'arltool: %s\n' 'the file is damaged' "can't write the output" | cmp - err
fi

for frame in '1' '1 2048' '1 -2048' '[3V,0]1 1' '[2V,2048]1 1' '[2V,0 1 1' '1 x'; do
  subject="the frame $frame"
  printf 'run 1 channels 2 settling 0\n%s\n' "$frame" | expect_exit 1 ./arltool pack
  grep -q '^arltool: ' err
done

# If a short line took its sample from the next one, channel 1's 20 mV would be 200 V on channel 2.
subject='a listing whose lines lack a sample'
printf 'run 1 channels 2 settling 0\n[20mV,0]1 [200V,0]1\n2000\n2000\n' > short.txt
expect_exit 1 ./arltool pack < short.txt

# Try every way to put nothing, a space or a new line before each of four samples. Only the layout
# with a line for each frame may be packed, and it has to come back as it was.
for channels in 1 2 4; do
  packed=0
  for layout in $(seq 0 80); do
    awk -v channels="$channels" -v layout="$layout" 'BEGIN {
      printf "run 1 channels %d settling 0", channels
      for (sample = 1; sample <= 4; sample++) {
        printf "%s-%d", layout % 3 == 0 ? "" : layout % 3 == 1 ? " " : "\n", sample
        layout = int(layout / 3)
      }
      print ""
    }' > layout.txt

    if ./arltool pack < layout.txt > out 2> err; then
      ./arltool unpack < out | diff layout.txt -
      packed=$((packed + 1))
    else
      grep -q '^arltool: ' err
    fi
  done
  test "$packed" = 1
done
