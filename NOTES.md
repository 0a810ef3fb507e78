# Notes

## Rules that must always hold
1. A record that was reported as saved is never lost, whenever the recorder is killed or the power
   fails. The owner allows one exception: a kill and a failed sync on the same batch may lose it. A
   kill or a power cut alone never makes a drive count as damaged.
2. Every record belongs to exactly one drive, even if the crash came during a handoff. A given-up
   drive only keeps those before the first that's recorded after the rescue.
3. A sealed drive can be interpreted without any other, and is never written again.
4. There's always room for the closing index, and no drive goes over its size.
5. `join` never gives a record twice or out of order, even if a given-up drive comes back. A
   complete set gives every record, and reads just as the same stream would from a single drive.
6. A set that lacks a drive or a saved record never passes for complete, even after a rescue, and
   what it lacks is named by distance.
7. `read` never prints a wrong value unmarked, even on a drive after a rescue.
8. A rescue never changes DRIVE or the drive that it gives up. A kill leaves it done or not begun.
9. `record` and `rescue` never each send the crew to the other.

## Other rules
Input:
- The end of the input doesn't end the dive, since the source may only have died. SIGINT, SIGTERM
  and SIGHUP let a handoff complete, and leave the current drive open too.
- A line is bad if it's malformed, out of order or has no line ending, and `saved N` doesn't cover
  it. Blank lines are ignored, and CR LF becomes LF.
- A malformed calibration is carried and joined like any record, even if what follows its sensor
  isn't UTF-8. `read` and `show` print U+FFFD for such bytes. It isn't reported again if it's
  resent.
- A jump in the numbers is accepted, with a warning, and the dive is still complete. A wrongly high
  number needs a new dive.
- A run warns once that the source went back, at its first record that's too old to compare. After
  its first new record, such records are out of order. Those that may be new are named once, then or
  when the run ends, by the first and last to arrive and their lowest and highest distances. Exit
  codes 2 and 3 come before 1.
- Distances may be negative or fall. Indexes and messages round them to the millimetre.
- A reading with no calibration is kept, as is the closing of an observation that isn't open.

Blank drives and handoffs:
- A drive's size limits its one file. K, M and G are powers of 1,024. The room is reserved with
  `fallocate`, and without that other files can take it. A label's name has at most 64 bytes.
- Only an empty folder or a blank drive can be prepared. No command erases a recording.
- Blank drives are used in the order of their folders' names. One is passed over with a warning if
  it's faulty, too small, a copy of a recent one or a link out of the bay.
- So is one that's being copied in, which is told by its being shorter than its size or open for
  writing. Linux only tells the second on a local disk, to the file's owner or root. One that ends
  with its label or its opening counts as whole, as on a file system without `fallocate`. There, one
  whose opening was torn has to be prepared again.
- At a marker, the recorder changes drives if a blank one is there, this one is over half full, and
  it lacks room for a section a quarter larger than its largest. Otherwise it changes when a record
  doesn't fit. If no blank drive will do, it stops reading and waits, forever without `--wait`.
- The overlap is 8 records, or what `start --overlap` says. It's shortened, down to one record, so
  that its lines take no more than a quarter of the new drive. It reaches back no further than the
  drive before does, with that drive's own overlap.
- A handoff counts as done once the new drive's file is renamed from `dive.blank` to `dive.open`.
  The old one's is then made read-only, and renamed to `dive.sealed`. A new drive that has been put
  to another use counts as gone.
- A file that has a hard link isn't written to if it's named blank but has an opening, or named open
  but has an index. It may have gone further under its other name.

Damaged and unreadable drives:
- An open drive is damaged if records are lost within it, or end before a receipt's. So it is if a
  receipt can't be read and no batch follows the other's. A torn write that has no receipt is
  dropped quietly. A drive with an index is damaged if either receipt can't be read.
- A damaged open drive can still be read and joined. If the next drive had already taken
  over, recording goes on there, with a warning.
- A drive is unreadable if its label or opening is damaged. To `record`, `finish` and `rescue`, so
  is one whose records the disk fails to read. An unreadable drive is passed over aboard if it's
  blank or sealed, and ashore it counts as missing.
- A folder that can't be looked into counts as an unreadable open drive. Aboard, a link out of the
  bay and a folder named lost+found don't. Ashore, none does whose path has lost+found in it.
- An unreadable drive is known by its label, or else by the id that its receipts or its index are
  checked with. If nothing of it is left, a folder in the bay with a given-up drive's name is taken
  for that drive. A name never shows a takeover, since names are used again.
- The crew isn't meant to copy open drives. Recording and finishing are refused if the bay has a
  later drive of the open one's dive, or a sealed one with its number.

Rescues:
- A rescue is refused if DRIVE is blank, unreadable, sealed and damaged, the last of its dive, or in
  use by a recorder. So it is if the bay has a later drive of the dive, a copy of an open DRIVE,
  another readable open drive that isn't given up, a folder that can't be looked into, or no blank
  drive that will do.
- DRIVE is in mid-handoff if it's open and its index names a next drive. A rescue is refused if
  `record` can settle that: DRIVE is undamaged and in the bay, the next is there and still blank,
  and no unreadable drive is in the way. Unless the bay shows the next to be still blank, that one
  is given up. So is DRIVE if it's damaged, and otherwise the next `record` or `finish` seals it.
- An unreadable drive is only given up too if the dive isn't known to have left it, and it's only
  named in a warning. The crew has no way to declare a drive that has left no trace, so rules 6 and
  7 don't cover its records.
- An open DRIVE is synced, since `saved N` will cover its records. If that fails, the rescue goes on
  with a warning.
- The new opening has what DRIVE's surviving records leave in force, and its overlap is the last of
  them, even across damage. A record that was lost between survivors can't be resent.
- Records count as lost wherever an open DRIVE is damaged, and after its end if a later drive is
  given up, even if they're resent. Readings in the overlap from before any loss aren't in doubt.
- A given-up drive is remembered by the 8 drives after it, but doubt never expires. While one of
  those is in the bay, `record`, `finish` and `start` pass over it with a warning. For `rescue`,
  what DRIVE remembers counts too, wherever it is.

Joining:
- Blank drives are ignored, and what isn't a drive only gets a warning. Drives of different dives,
  or the same drive twice, are refused. A gap is never filled from an overlap.
- If the disk fails to read a batch, the rest of that drive is named as unread, and `join` goes on
  with the next.
- Each drive remembers the 8 before it. In a longer gap, the rest are named as one stretch. If the
  drive before that has no index, the stretch is named from that drive's start.
- A given-up drive is joined even if it has been sealed. The dive breaks there if the drive is
  absent or damaged, has records left out, ends sooner than the rescue knew it to, or hands over to
  a drive other than the rescue's. That other drive is refused beside the rescue's.
- A break is named from the last record that's joined from the given-up drive, or else the last one
  known before it. The record that the dive goes on at may be one that's only known from an index,
  or from a later drive's opening.
- If no drive of the set names an unreadable one, every rescue in the set is a break, and every
  later jump in the numbers is a loss.

Reading:
- `show` checks a drive's label, opening and index, and not its records. It says if the drive before
  was given up, and marks the calibrations from before a loss.
- `read` makes one listing whenever it's given more than one folder, even if all but one are blank.
- In a listing, what's known carries over from a drive in which `join` finds no flaw to the very
  next one. Any other drive starts from its own opening, with the doubts that it has alone. A
  calibration that was listed, and is later than the opening's, is used instead, and is in doubt.
- An uncalibrated reading is marked after a loss too.
- If a given-up drive went further than its rescue knew, a listing counts that as a loss in every
  later opening that it starts from.
- A calibration or a marker that's left out of a given-up drive isn't used, and the break keeps its
  doubts even if every record was resent. Such a record counts as a loss once the listing has passed
  it with only an older one, unless that's in doubt already.
- Where a given-up drive's lost records may have been resent, any jump in the numbers among them is
  a loss. If the rescue knew of those records, the later drives show that by themselves.
- `--section` of one drive goes by its index. Without one it goes by the markers, and the records
  from a loss to the next marker are in no section. A listing goes by the markers, and after a loss
  by the drive's index, unless the source may have skipped a marker. It still checks every drive,
  and says last if the section wasn't found.
