# Reviews

## 2027-01-09, at 7d45b5e

Two bugs. Each takes two mishaps, and `stream` below is the one from README.md's first example.

### Bugs

**1. `join` and `read` exit with 0 though a drive that they're given is damaged, and its saved
records are absent.**

```sh
for name in A B C D; do dive prepare bay/$name --size 4K; done
sed -i '160s/.*/160 80 calibrate cp 2 0 mV/' stream
dive start bay line-7
head -n 150 stream | dive record bay
mv bay/B mislaid
dive rescue bay bay/A
sed -n 151,200p stream | dive record bay    # saved 200, on C
sed -i 's/line-7/line-8/' bay/C/dive.open   # One byte of C's opening decays.
dive rescue bay bay/A
tail -n +201 stream | dive record bay
dive finish bay
dive join bay/* mislaid
dive read bay/* mislaid
```

- Right: exit 1. README.md gives that code if "a dive or a drive is incomplete or damaged", NOTES.md
  says that such a drive "counts as missing", and rules 8, 10 and 12 forbid the rest.
- Seen: both say `bay/C/dive.open is damaged: its opening can't be read`, and exit with 0. Records
  151 to 200 are absent. `read` prints `201 100.5 reading cp 201 => -999.5 mV` unmarked, where the
  true value is 402 mV. `dive read bay/D` marks that line.
- README.md's limit on a second rescue is close to this, and the owner has accepted it for a drive
  that has left no trace. But here C is among the arguments, and the program calls it damaged.

**2. A drive that's damaged in mid-handoff can't be carried on. `record` and `rescue` each say to
run the other.**

```sh
for name in A B C D; do dive prepare bay/$name --size 4K; done
dive start bay line-7
head -n 100 stream | dive record bay
# This kills the recorder between steps 2 and 3 of its first handoff.
tail -n +101 stream | strace -f -o /dev/null -e inject=renameat,renameat2:signal=KILL dive record bay
sed -i 's/reading cp 110/reading cp 111/' bay/A/dive.open   # One byte of a batch decays.
dive record bay < /dev/null
dive rescue bay bay/A
```

- Right: one of them carries the dive on. NOTES.md says that a damaged open drive "can still be
  read, joined and rescued". README.md does refuse a rescue in mid-handoff, but it also says that
  `record` or `finish` undoes such a handoff. Both drives are in the bay, and B's opening is whole.
- Seen: `record` and `finish` exit with 2, even with `--next-is-lost`, and say ``drive 1 (A) is
  damaged, so it's left as it is: carry the dive on with `dive rescue` ``. `rescue` exits with 2, and
  says ``drive 1 (A) was handing over to B: settle that with `dive record` ``.
- On a dive's first drive, no command goes on with the dive. On a later one, the crew can take the
  drive out and rescue from the one before, which puts every calibration in doubt. No message says
  so.

### For the owner to decide
Each of these was seen, and could hurt a user, but README.md or NOTES.md allows it.

- **A refused calibration leaves wrong values unmarked.** Make line 50 `50 25 calibrate cp 0,6 -1100
  mV`, or give it a Latin-1 `°C`. `record` reports it and exits with 1. Ashore, `read` uses the old
  calibration with no mark or warning, and exits with 0. Should a refused line or a jump in the
  numbers count as a loss, for rule 10?
- **A corrected line is then called resent.** Mend that line and run the file again. `record` says
  `skipped 300 resent records` and exits with 0, though record 50 is on no drive.
- **A shorter dive can pass for complete.** An old copy of the open drive, put back after `saved
  100`, finished and joined with 50 records. A given-up drive that was finished alone joined with
  the drive before it as a whole dive, without the rescue's records.
- **README.md's rescue example never reads as sure,** though `join` gives back the whole stream.
  `read` marks 153 values, and `--section J6` gives 18 of its 24 records. This is NOTES.md's open
  question.
- **A marker that nearly fills a drive stops the dive.** A 3,700-byte one is accepted on a 4K drive,
  and then no 4K drive has room for the opening and the next record.
- **Values are rounded to 12 digits, which no page says.** With gain 1, a count of 1736390550123
  reads as `1.73639055012e+12`. With gain 0.1 and offset -0.3, 3 reads as `5.55111512313e-17`. A
  value that overflows reads as `inf`.
- **A long overlap makes resending slow.** Sending 200,000 records again took 0.2 s with `--overlap
  10000`, and 24 s with `--overlap 100000`.

### Tried, with nothing wrong
- 4,600 random dives against a separate model, with repeated rescues, resends, mislaid drives, flipped
  bits, files cut short and drives left out. `join`, `read` and `--section` gave no wrong record,
  section or unmarked value, and no incomplete set passed.
- A kill, EIO or ENOSPC at each write, sync, resize and rename of a recording with two handoffs: 165
  runs. Each restarted, kept what was saved, and joined exactly.
- The open drive moved, removed, replaced and cut short while in use. Links, a pipe, a folder for a
  file and names that aren't UTF-8 in the bay. Closed and full outputs, `nohup`, and signals in a
  busy run. `join` and `read` piped into `record`.
- The extremes of numbers, distances and sizes, and remarks that look like frames or markers.
- 10 million records (record 3 s, join 2 s, read 3 s), 1,794 drives in one bay (record 22 s, read
  0.2 s), and 100,000 each of sensors, observations and sections.
- Not tried: real mounts, a real power cut, and a user other than root.

### What's called proved
In a scratch copy, these six slips together left all 193 claims proved. The tests weren't run on
them. README.md's account of the proofs is corrected to match.
- Recovery doesn't recognize a given-up drive.
- Recovery ignores that an open drive's index names a next one.
- A record that's waiting for a blank drive is dropped.
- A handoff forgets a rescue's losses, and shortens the overlap too far.
- The index lists the wrong sections.
- Every reading of a complete set is marked as in doubt.

## 2027-01-09, second review, at fe805f3

Three more bugs. The code hasn't changed since the review above, so its two still stand. `stream` is
again README.md's, and each script begins in a folder that has nothing else.

### Bugs

**1. One failed read at a restart makes `record` go on with a given-up drive. The dive forks, and
no set then has all its saved records.**

```sh
for name in A B C D; do dive prepare bay/$name --size 4K; done
sed -i '160s/.*/160 80 calibrate cp 2 0 mV/' stream
dive start bay line-7
head -n 150 stream | dive record bay
mv bay/B mislaid
dive rescue bay bay/A
sed -n 151,200p stream | dive record bay   # saved 200, on C
mv mislaid bay/B                           # B turns up, and is put in the bay.
# C is undamaged, but one read of it fails.
tail -n +201 stream | strace -f -o /dev/null -P "$PWD/bay/C/dive.open" \
  -e inject=preadv2:error=EIO:when=1 dive record bay
mv bay/C .                                 # `finish` says "C and D are both open: take one out".
dive finish bay
dive read bay/*
dive join bay/* C
```

- Right: `record` goes on with C, or refuses, and B is unchanged. README.md says of a given-up
  drive: "While a drive in the bay remembers it, `record`, `finish` and `start` pass over it". Its
  limit is for one that's "put back alone", but C is in the bay.
- Seen: `record` warns `passing over C`, says `recording on drive 2 (B)`, `saved 150` and at last
  `saved 300`, and exits with 0. It has written to B, sealed it, and opened D as a second drive 3.
- `read` then exits with 0, though records 151 to 200 are absent, and prints
  `201 100.5 reading cp 201 => -999.5 mV` unmarked, where the true value is 402 mV. With C too,
  `join` refuses the set. With C in place of D, it lacks records 201 to 300.
- The same fault makes `finish` seal B as the dive's end. A changed byte in C's opening also makes
  `record` go on with B. And if `start` fails once to look into an open drive's folder, it begins a
  second dive in that bay.

**2. A blank drive whose file can't be renamed stops the dive at every restart, with good blank
drives in the bay.**

```sh
for name in A B C D; do dive prepare bay/$name --size 4K; done
dive start bay line-7
for run in 1 2 3; do   # B takes writes, but refuses a rename.
  strace -f -o /dev/null -P "$PWD/bay/B" -e inject=renameat:error=ENOSPC dive record bay < stream
done
```

- Right: the dive goes on with C, by the first restart at the latest. NOTES.md says that a faulty
  blank drive "is passed over with a warning".
- Seen: each restart says `undid the handoff to B`, chooses B again, and exits with 2, saying
  `"bay/B/dive.blank": the disk is full`. Nothing after record 122 is recorded. If the crew takes B
  out, `record` still refuses until it's given `--next-is-lost`. `start` fails on such a drive too.

**3. With a given-up drive present and the 8 after it missing, `join` stops partway, and names no
missing drive.**

```sh
awk 'BEGIN { for (n = 1; n <= 2500; n++) print n, n / 2, "reading cp", n }' > long
dive prepare bay/A --size 4K
dive prepare bay/B --size 64K
for n in $(seq -w 20); do dive prepare bay/C$n --size 4K; done
dive start bay line-7
head -n 2000 long | dive record bay
mv bay/B mislaid
dive rescue bay bay/A
dive record bay < long   # The source resends it all.
dive finish bay
rm -rf bay/C0[1-8]       # One crate never arrives.
dive join bay/* mislaid
```

- Right: exit 1, with drives 3 to 10 named by distance, and the records up to 2500. That's rule 7,
  and NOTES.md says that `join` "prints what it has even if the dive is incomplete".
- Seen: it prints records 1 to 2000, and exits with 2. All that it says is
  `bay/C09 has record 1207 at 603.500 m, which can't follow record 2000`. It does right if B is left
  out, but nothing points to B.

### For the owner to decide
- **An old drive that can't be sealed stops the dive.** If A goes read-only at step 4, `record` and
  `finish` exit with 2 until A is taken out, though B has taken over.
- **The only way on from that drive can hide a loss.** Take A out unsealed, save records 123 to 200
  on B, and lose B. `rescue` refuses A and points to `record`, which offers only `--next-is-lost`.
  The dive then passes for complete without those 78 records. NOTES.md warns of this, but neither
  the message nor `--help` does. Should `rescue` take such a drive?
- **A blank drive is used while it's still being copied into the bay.** With the recorder waiting
  and its source backed up, a copy at about 1 MB/s wrote zeros over 90,127 records. `record` said
  `saved 100000` and exited with 0, and only `finish` saw the damage. No page says not to copy one
  in, as `mv` from another disk does.
- **One changed byte in a label loses the whole drive.** `read`, `join` and `rescue` refuse it,
  though every record is intact. Each save writes a receipt into the same 512 bytes as the label, so
  a disk that garbles a sector in a power cut would do this too. That last part wasn't tried.
- **`read` doesn't mark a stale section or observation.** On a rescue's drive it prints `carried:`
  lines for a section that had ended and an observation that had been closed on the lost drive.
  `show` leaves out the first and marks the second.

### Tried, with nothing else wrong
- 4,744 runs of `prepare`, `start`, `record`, `finish` and `rescue` with an injected fault. Each
  open, stat, listing, read, lock, change of mode, write, sync and rename failed in turn, and each
  change was also killed. They began from a fresh bay, a plain one, two interrupted handoffs and a
  rescued one. All but bug 1's then finished and joined exactly, with no sealed drive changed.
- Whole dives without `fallocate`, `statx`, `openat2`, `preadv2`, modes, or a rename that doesn't
  replace. It stops with an error without `flock`, or if a change of mode gives ENOSYS.
- The ticket's "as it did before": 300 random dives of up to 27 drives, written in turn by this
  build and by 524e92b's, with rescues and flipped bits. `join`, `show` and `read` of one drive were
  the same from both.
- 1,001 joins during a recording on 331 drives that were being prepared meanwhile, with a limit of
  32 open files. Each gave a true start of the stream, and none passed for complete.
- Input from a socket in 7-byte pieces and from a terminal that hangs up, a blocked output, and the
  full drive swapped out while the recorder waits.
- A byte-order mark, decimal commas, Unicode spaces and minus signs, NULs, and odd sizes and names.
- 100,000 short sections after one that fills half a drive, with no blank one at hand. That's slower
  than it need be, at 9 s against 1.3 s on a roomy drive.
- Not tried: real mounts, a real power cut, and a user other than root.
