# Notes

## Rules that must always hold
1. A record that was reported as saved is never lost, whenever the recorder is killed or the power
   fails. The owner allows one exception: a kill and a failed sync on the same batch may lose it.
2. Every record belongs to exactly one drive, even if the crash came during a handoff. A given-up
   drive only keeps those before the first that's recorded after the rescue.
3. A sealed drive can be interpreted without any other.
4. A sealed drive is never written again.
5. There's always room for the closing index, and no drive goes over its size.
6. Joining a complete set gives every record exactly once, in order.
7. A set that isn't complete never passes for complete, and what it lacks is named by distance.
8. A dive that has lost a saved record doesn't pass for complete.
9. A kill or a power cut alone never makes a drive count as damaged.
10. `read` never prints a wrong value unmarked.
11. A rescue never changes DRIVE or the drive that it gives up. A kill leaves it done or not begun.
12. A rescue never hides a loss: the set doesn't pass for complete, and no later drive shows a wrong
    value unmarked.
13. `join` never gives a record twice or out of order, even if a given-up drive comes back.
14. A complete set reads just as the same stream would from a single drive, even after a rescue.
15. `record` and `rescue` never each send the crew to the other.

## Other rules
Input:
- The end of the input doesn't end the dive, since the source may only have died. `finish` does.
- A line that's malformed, out of order or has no line ending is reported and left out, and
  recording goes on. `saved N` doesn't cover it. Blank lines are ignored, and CR LF becomes LF.
- A calibration that's only malformed after its sensor is a record like any other, even if that part
  isn't UTF-8. `read` and `show` print U+FFFD for such bytes. It isn't reported again when it's
  resent, and its correction needs a new number.
- The source numbers its records, and can resend them. A wrongly high number needs a new dive.
- A run's first record that's too old to compare gets the warning that the source went back, from
  the latest recorded number. After the run's first new record, too-old ones are out of order.
- Those that may be new are named once, at the first new record or when the run ends, by the first
  and last to arrive and their lowest and highest distances. Exit codes 2 and 3 come before 1.
- A jump in the numbers is accepted, with a warning, and the dive is still complete.
- Distances may be negative or fall. Indexes and messages round them to the millimetre.
- A reading with no calibration is kept, as is the closing of an observation that isn't open.
- SIGINT, SIGTERM and SIGHUP let a handoff complete, and leave the current drive open.

Drives:
- A drive's size limits its one file. K, M and G are powers of 1,024. A label has at most 64 bytes,
  since room for the next drive's label is held back too.
- Only an empty folder or a blank drive can be prepared. No command erases a recording.
- Blank drives are used in the order of their folders' names. One that's faulty, too small or a copy
  of a recent one is passed over with a warning. Drives can't be links that lead out of the bay.
- A blank drive is passed over with a warning while it's shorter than its size, or another program
  has it open for writing. One that ends with its label or its opening is whole, as on a file system
  without `fallocate`. There, one whose opening was torn has to be prepared again.
- A drive whose file has a hard link isn't written to if it's named blank but has an opening, or
  named open but has an index. It may have gone further under its other name.
- At a section marker, the recorder changes drives if a blank one is there, this one is over half
  full, and it lacks room for a section a quarter larger than its largest. Otherwise it changes when
  a record doesn't fit.
- The lengths of sections aren't known in advance.
- With no blank drive, or none that the next record fits, the recorder stops reading and waits,
  forever unless it has `--wait`.
- The overlap is 8 records, or what `start --overlap` says. It's shortened, down to one record, so
  that its lines take no more than a quarter of the new drive. It also reaches back no further than
  the drive before does, with that drive's own overlap, so a large drive after a small one may
  repeat fewer records than it has room for.
- On a file system without `fallocate`, the size is still kept to, but other files can take the
  room.
- If a handoff was interrupted, and its new drive is gone or has been put to another use, the
  recorder refuses to guess. It offers `rescue`, and warns of `--next-is-lost`.
- An open drive that's damaged isn't recorded on or sealed. It can still be read, joined and
  rescued. If the next drive had already taken over, recording goes on there, with a warning.
- An open drive is damaged if its records end before a receipt's. So it is if a receipt can't be
  read and no batch follows the other's, since a lost batch could look like that. A closed drive is
  damaged if either can't be read.
- An open drive can't be read if its label or opening is damaged, or the disk fails to read it. A
  folder that can't be looked into counts as one, unless it's a link out of the bay. A blank or
  sealed drive that can't be read is passed over.
- Such a drive is known by its label, or else by the id that its receipts or its index are checked
  with. If nothing of it is left, a folder with a given-up drive's name is taken for that drive. A
  name never shows a takeover, since names are used again.
- The crew doesn't copy open drives.
- Recording and finishing are refused if the bay has a later drive of the open one's dive, or a
  sealed one with its number. The open one may be an old copy, or its index may have decayed.
- A drive that has no receipts may restart slowly, since its unused room has to be searched.

Rescues:
- DRIVE is in mid-handoff if it's open and its index names a next drive. `record` can settle that if
  DRIVE is undamaged and in the bay, the next is there and still blank, and no unreadable drive is
  in the way. DRIVE is unreadable if its label or opening is damaged, or if the disk fails to read
  any of its batches.
- DRIVE is also refused while a recorder is using it. An open one is refused if the bay has a copy
  of it, open or sealed, since that may have gone further.
- An unreadable drive that's given up too is only named in a warning. If it's a folder that can't be
  looked into, the rescue is refused instead.
- An open DRIVE is synced, since `saved N` will cover its records. If that fails, the rescue goes on
  with a warning.
- The overlap is the last of the surviving records, even across damage. Those of its readings that
  come before any loss aren't in doubt. A record that was lost between survivors can't be resent.
- A given-up drive is remembered by the 8 drives after it, but doubt never expires. For `rescue`,
  what DRIVE remembers counts too, wherever it is.
- `show` doesn't list a marker from before a loss as in force. It says if the drive before was given
  up.
- The crew has no way to declare a drive that has left no trace, so rule 12 doesn't cover its
  records. A rescue that can't know of it counts as one from a DRIVE that wasn't the latest.

Ashore:
- `join` prints what it has even if the dive is incomplete. It never fills a gap from an overlap,
  which only `read` shows.
- A drive whose label or opening can't be read counts as missing, and so does a folder that can't be
  looked into. If no other drive names it, every rescue in the set is a break, and every later jump
  in the numbers is a loss.
- Blank drives are ignored, and what isn't a drive only gets a warning. Drives of different dives,
  or the same drive twice, are refused.
- If the disk fails to read a batch, the rest of that drive is named as unread, and `join` goes on
  with the next.
- Each drive remembers the 8 before it. In a longer gap, the rest are named as one stretch. If the
  drive before that has no index, the stretch is named from that drive's start.
- A break is named from the last record that's joined from the given-up drive. If there's none, or
  the drive is absent, it's named from the last one known before that drive. The record that the
  dive goes on at may be one that's only known from an index, or from a later drive's opening.
- A given-up drive is joined even if it has been sealed. The set isn't complete if it ends sooner
  than the rescue knew it to, or hands over to a drive other than the one that the rescue opened.
- `read --section` of one drive goes by its index. Without one it goes by the markers, and the
  records from a loss to the next marker are in no section.
- `read` makes one listing whenever it's given more than one folder, even if all but one are blank.
- In a listing, what's known carries over from a drive in which `join` finds no flaw to the very
  next one. Any other drive starts from its own opening, with the doubts that it has alone. A
  calibration that was listed, and is later than the opening's, is used instead, and is in doubt.
- If a given-up drive went further than its rescue knew, a listing counts that as a loss in every
  later opening that it starts from.
- A calibration or a marker that's left out of a given-up drive isn't used. It counts as a loss once
  the listing has passed it with only an older one, unless that's in doubt already.
- Where a given-up drive's lost records may have been resent, any jump in the numbers among them is
  a loss. If the rescue knew of those records, the later drives show that by themselves.
- A listing's `--section` goes by the markers, and from a loss to the next marker by the drive's
  index, unless the source may have skipped a marker. It still checks every drive, and says last if
  the section wasn't found.
- `show` checks a drive's label, opening and index, and not its records.
