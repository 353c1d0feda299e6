#!/bin/sh
# Tests that the old C command packs and unpacks as FORMAT.md says. listings.sh has what it refuses.
. "$(dirname "$0")/helpers.sh"

# FORMAT.md, worked by hand. The words are 800 002 ffd 123 801, and gzip supplies the checksum.
printf '\245\132\000\007\001\002\000\000\000\000\000\005\200\000\002\377\321\043\200\020' > checked
checksum=$(gzip < checked | tail -c 8 | od -An -tx1 -N4 | awk '{ print $4 $3 $2 $1 }')
printf 'run 7 channels 1 settling 2\n[2V,-3]291\n-2047\n' | ./arltool pack > tiny.arl
head -c 20 tiny.arl | cmp - checked
test "$(tail -c +21 tiny.arl | od -An -tx1 | tr -d ' ')" = "$checksum"

# Blank lines, extra spaces, CR LF and a blank last line with no end make no difference.
printf '\nrun 7 channels 1 settling 2\r\n\t[2V,-3] 291 \r\n\r\n-2047\n \t\r' | ./arltool pack | cmp - tiny.arl

./arltool pack < "$project/examples/bench.txt" | ./arltool unpack | cmp - "$project/examples/bench.txt"

# Every count comes back, and a cut in the first block loses only its 64 frames.
{ echo 'run 1 channels 1 settling 0'; seq -2047 2047; } > ramp.txt
./arltool pack < ramp.txt > ramp.arl
./arltool unpack < ramp.arl | cmp - ramp.txt
sed '2,64d; 65s/.*/damage/' ramp.txt > rest.txt
tail -c +6 ramp.arl | expect_exit 1 ./arltool unpack
cmp out rest.txt

# A full disk doesn't hide the damage.
if [ -e /dev/full ]; then
  tail -c +6 ramp.arl | expect_exit 1 sh -c './arltool unpack > /dev/full'
  printf 'arltool: %s\n' 'the file is damaged' "can't write the output" | cmp - err
fi
