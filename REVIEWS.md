# Reviews

## 2027-01-09, at 7d45b5e

Two bugs. Each takes two mishaps, and `stream` below is the one from README.md's first example.

### Bugs

**1. `join` and `read` exit with 0 though a drive that they're given is damaged, and its saved
records are absent.**

```sh
for name in A B C D; do dive prepare bay/$name --size 4K; done
sed -i '160s/.*/160 80 calibrate cp 2 0 mV/' stream
dive start bay line-7
head -n 150 stream | dive record bay
mv bay/B mislaid
dive rescue bay bay/A
sed -n 151,200p stream | dive record bay    # saved 200, on C
sed -i 's/line-7/line-8/' bay/C/dive.open   # One byte of C's opening decays.
dive rescue bay bay/A
tail -n +201 stream | dive record bay
dive finish bay
dive join bay/* mislaid
dive read bay/* mislaid
```

- Right: exit 1. README.md gives that code if "a dive or a drive is incomplete or damaged", NOTES.md
  says that such a drive "counts as missing", and rules 8, 10 and 12 forbid the rest.
- Seen: both say `bay/C/dive.open is damaged: its opening can't be read`, and exit with 0. Records
  151 to 200 are absent. `read` prints `201 100.5 reading cp 201 => -999.5 mV` unmarked, where the
  true value is 402 mV. `dive read bay/D` marks that line.
- README.md's limit on a second rescue is close to this, and the owner has accepted it for a drive
  that has left no trace. But here C is among the arguments, and the program calls it damaged.

**2. A drive that's damaged in mid-handoff can't be carried on. `record` and `rescue` each say to
run the other.**

```sh
for name in A B C D; do dive prepare bay/$name --size 4K; done
dive start bay line-7
head -n 100 stream | dive record bay
# This kills the recorder between steps 2 and 3 of its first handoff.
tail -n +101 stream | strace -f -o /dev/null -e inject=renameat,renameat2:signal=KILL dive record bay
sed -i 's/reading cp 110/reading cp 111/' bay/A/dive.open   # One byte of a batch decays.
dive record bay < /dev/null
dive rescue bay bay/A
```

- Right: one of them carries the dive on. NOTES.md says that a damaged open drive "can still be
  read, joined and rescued". README.md does refuse a rescue in mid-handoff, but it also says that
  `record` or `finish` undoes such a handoff. Both drives are in the bay, and B's opening is whole.
- Seen: `record` and `finish` exit with 2, even with `--next-is-lost`, and say ``drive 1 (A) is
  damaged, so it's left as it is: carry the dive on with `dive rescue` ``. `rescue` exits with 2, and
  says ``drive 1 (A) was handing over to B: settle that with `dive record` ``.
- On a dive's first drive, no command goes on with the dive. On a later one, the crew can take the
  drive out and rescue from the one before, which puts every calibration in doubt. No message says
  so.

### For the owner to decide
Each of these was seen, and could hurt a user, but README.md or NOTES.md allows it.

- **A refused calibration leaves wrong values unmarked.** Make line 50 `50 25 calibrate cp 0,6 -1100
  mV`, or give it a Latin-1 `°C`. `record` reports it and exits with 1. Ashore, `read` uses the old
  calibration with no mark or warning, and exits with 0. Should a refused line or a jump in the
  numbers count as a loss, for rule 10?
- **A corrected line is then called resent.** Mend that line and run the file again. `record` says
  `skipped 300 resent records` and exits with 0, though record 50 is on no drive.
- **A shorter dive can pass for complete.** An old copy of the open drive, put back after `saved
  100`, finished and joined with 50 records. A given-up drive that was finished alone joined with
  the drive before it as a whole dive, without the rescue's records.
- **README.md's rescue example never reads as sure,** though `join` gives back the whole stream.
  `read` marks 153 values, and `--section J6` gives 18 of its 24 records. This is NOTES.md's open
  question.
- **A marker that nearly fills a drive stops the dive.** A 3,700-byte one is accepted on a 4K drive,
  and then no 4K drive has room for the opening and the next record.
- **Values are rounded to 12 digits, which no page says.** With gain 1, a count of 1736390550123
  reads as `1.73639055012e+12`. With gain 0.1 and offset -0.3, 3 reads as `5.55111512313e-17`. A
  value that overflows reads as `inf`.
- **A long overlap makes resending slow.** Sending 200,000 records again took 0.2 s with `--overlap
  10000`, and 24 s with `--overlap 100000`.

### Tried, with nothing wrong
- 4,600 random dives against a separate model, with repeated rescues, resends, mislaid drives, flipped
  bits, files cut short and drives left out. `join`, `read` and `--section` gave no wrong record,
  section or unmarked value, and no incomplete set passed.
- A kill, EIO or ENOSPC at each write, sync, resize and rename of a recording with two handoffs: 165
  runs. Each restarted, kept what was saved, and joined exactly.
- The open drive moved, removed, replaced and cut short while in use. Links, a pipe, a folder for a
  file and names that aren't UTF-8 in the bay. Closed and full outputs, `nohup`, and signals in a
  busy run. `join` and `read` piped into `record`.
- The extremes of numbers, distances and sizes, and remarks that look like frames or markers.
- 10 million records (record 3 s, join 2 s, read 3 s), 1,794 drives in one bay (record 22 s, read
  0.2 s), and 100,000 each of sensors, observations and sections.
- Not tried: real mounts, a real power cut, and a user other than root.

### What's called proved
In a scratch copy, these six slips together left all 193 claims proved. The tests weren't run on
them. README.md's account of the proofs is corrected to match.
- Recovery doesn't recognize a given-up drive.
- Recovery ignores that an open drive's index names a next one.
- A record that's waiting for a blank drive is dropped.
- A handoff forgets a rescue's losses, and shortens the overlap too far.
- The index lists the wrong sections.
- Every reading of a complete set is marked as in doubt.
