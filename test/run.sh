#!/bin/sh
# Takes the built program, $PROGRAM, through a large dive. It runs in an empty folder.
set -e

awk 'BEGIN {
  print "1 0 calibrate cp 2 1 mV"
  for (n = 2; n <= 1000000; n++)
    printf "%d %.3f %s\n", n, n / 100, (n % 1200 == 2 ? "section J" n : "reading cp " n % 977)
}' > stream

for name in A B C D E F G H; do "$PROGRAM" prepare "bay/$name" --size 4M; done
"$PROGRAM" start bay line-7 > log

# The drive's blocks are really allocated, and not a hole.
test "$(du -k bay/A/dive.open | cut -f1)" -ge 4096

"$PROGRAM" record bay --wait 0s < stream >> log
"$PROGRAM" finish bay >> log
"$PROGRAM" join bay/* > joined
cmp stream joined

# The set reads as the same stream does from one drive.
"$PROGRAM" prepare single/A --size 64M
"$PROGRAM" start single line-7 >> log
"$PROGRAM" record single < stream >> log
"$PROGRAM" finish single >> log
"$PROGRAM" read single/A > values
"$PROGRAM" read bay/* > listing
cmp values listing

for file in bay/*/dive.sealed; do
  test "$(stat -c %s "$file")" -le 4194304
  test "$(stat -c %a "$file")" = 444
done

# A restart doesn't read a drive's unused room. Here that's a hole, which would take minutes.
"$PROGRAM" prepare large/A --size 1M
"$PROGRAM" start large line-8 >> log
for command in record finish; do
  truncate -s 1T large/A/dive.open
  echo "1 0 section J1" | timeout -s KILL 20 "$PROGRAM" "$command" large >> log
done

# A blank drive that has its full length isn't used while its copier still has it open.
"$PROGRAM" prepare copied/A --size 4M
exec 3>> copied/A/dive.blank
code=0
"$PROGRAM" start copied line-8 2> errors || code=$?
test "$code" = 2
grep -q '^dive: passing over A: another program is writing to it$' errors
exec 3>&-
"$PROGRAM" start copied line-8 >> log

# A calibration that isn't UTF-8 after its sensor is joined as it came. Neither a pipe nor a broken
# link is taken for an unreadable drive.
mkfifo copied/pipe
ln -s loop copied/loop
printf '1 0 calibrate t 1 0 \260C\n2 0 reading t 5\n' > latin
code=0
"$PROGRAM" record copied < latin >> log 2> errors || code=$?
test "$code" = 1
"$PROGRAM" finish copied >> log 2>&1
"$PROGRAM" join copied/* > joined 2> errors
cmp latin joined

# One drive is enough to interpret, and its own records begin with a section marker.
mv bay/C ashore
"$PROGRAM" read ashore > records
grep -q '^carried: 1 0 calibrate' records
grep -q 'reading cp 10 => 21 mV$' records
grep -m 1 '^[0-9]' records | grep -q ' section '

code=0
"$PROGRAM" join bay/* > joined 2> errors || code=$?
test "$code" = 1
grep -Eq '^dive: missing drive 3 \(C\): records [0-9]+ to [0-9]+, [0-9.]+ m to [0-9.]+ m$' errors

# A large open drive is mislaid, and comes back after the source has resent its last records.
"$PROGRAM" prepare rescued/A --size 4M
for name in B C; do "$PROGRAM" prepare "rescued/$name" --size 32M; done
"$PROGRAM" start rescued line-9 >> log
head -n 900000 stream | "$PROGRAM" record rescued >> log
mv rescued/B mislaid
"$PROGRAM" rescue rescued rescued/A >> log
tail -n 200000 stream | "$PROGRAM" record rescued >> log 2>&1
"$PROGRAM" finish rescued >> log

code=0
"$PROGRAM" join rescued/* mislaid > joined 2> errors || code=$?
test "$code" = 1
cmp stream joined
grep -q '^dive: left out of drive 2 (B): records 800001 to 900000,' errors

# That's a break, so the values after it are in doubt.
code=0
"$PROGRAM" read rescued/* mislaid > listing 2> warnings || code=$?
test "$code" = 1
cmp errors warnings
sed '800001,$ s/ mV$/& (in doubt)/' values | cmp - listing
