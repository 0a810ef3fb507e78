// Carries a dive on from its latest readable drive, which is only ever read.
import file_details
import io
import ./audit { Tally }
import ./bays { Bay }
import ./drives { Drive, Stage }
import ./labels { Tag }
import ./messages { Refused, announce }
import ./openings { Opening, Summary, Tail }
import ./records { Position, Record }
import ./recovery
import ./setbacks { GivenUp, Loss }
import ./writer { Draft }

// Gives up the drive at `path`, or the one after it if it's sealed, and opens the next in the bay.
pub fn carry_on(edit bay: Bay, path: Path) {
  // Only blank drives are opened for writing or renamed, and just one is renamed.
  claim before io.Folder.open_to_write(_, name, _, _, _) { name == "dive.blank" }
  claim before io.Folder.rename(_, from, _, _, _) {
    from == "dive.blank" and io.Folder.rename never called
  }

  claim io.Folder.remove never called
    and io.Folder.rename_new never called
    and io.Folder.create_new never called
    and file_details.set_metadata never called

  // Nothing is said to be given up until that's on the disk.
  claim before announce(_) { Draft.commit returned _ }

  folder = io.Folder.open_to_read(path)
  _locks = writer.keep_out_recorders(folder)
  drive = drives.load(folder)
  unread = recovery.check_rescue(edit bay, drive, path)
  var remains = if drive.is_sealed { after_sealed(drive) } else { of_open(drive) }
  strangers = unread.filter(
    other => not [drive.label.tag, remains.tag].any(tag => other.clues.suggest(tag, other.name))
  )

  for other in strangers {
    // Giving up what may be a blank drive would make the dive incomplete for nothing.
    if other.is_unseen {
      fail Refused { message: "{other.name} can't be looked into: put that right, or take it out" }
    }

    remains.add_stranger(other.clues.tag(other.name))
  }

  if not drive.is_sealed { sync(folder) }

  draft = bay.draft(none, capacity => remains.next_opening(capacity))
    else fail Refused { message: "the bay has no blank drive to go on with" }
  opened = draft.commit()
  announce("gave up {drives.title(remains.opening.number, remains.tag)}")
  announce("opened {opened.title()}")
  for other in strangers {
    messages.warn("{other.name} is given up too, with whatever it had")
  }
}

// A killed recorder may have left its last batch in memory only, and `saved N` will cover that.
fn sync(folder: io.Folder) {
  for name in [Stage.open.file_name, ""] {
    folder.sync(name) catch e { return messages.warn("{folder.name} can't be synced: {e}") }
  }
}

// What's known of the drive that's given up. Its opening has the losses on it too.
type Remains {
  opening: Opening,
  tag: Tag,
  tail: Tail,
  tally: Tally = Tally.empty(),
  lost_end: Position? = none,  // the last record that was saved, if that hasn't survived
  strangers: List<Tag> = [],
}

fn Remains.new(take opening: Opening, take tag: Tag) -> Remains {
  Remains { tail: opening.tail(), opening, tag }
}

fn Remains.keep(edit self, take record: Record) {
  @tally.add(record)
  @tail.push(record)
}

// Notes that records are lost after those that have been kept.
fn Remains.note_loss(edit self) {
  loss: Loss = @tail.last_number() else setbacks.dive_start
  if @opening.setbacks.losses.last() != loss { @opening.setbacks.losses.push(loss) }
}

// Gives up an unreadable drive too, which an earlier rescue may have opened after this one.
fn Remains.add_stranger(edit self, take tag: Tag) {
  @strangers.push(tag)
  @note_loss()
}

fn Remains.summary(self) -> Summary {
  Summary { number: @opening.number, tag: @tag, span: @tally.span }
}

// Returns the opening of the drive that takes over, whose size is `capacity`.
fn Remains.next_opening(self, capacity: Size) -> Opening {
  var next = @opening.next(@summary(), @tail, capacity)
  for tag in [@tag] + @strangers {
    next.setbacks.given_up.push(GivenUp {
      number: @opening.number,
      tag,
      boundary: @opening.boundary(),
      reached: @lost_end else @tail.latest(),
    })
  }

  next
}

fn of_open(drive: Drive) -> Remains {
  match drive.index?.ending {
    none => {}
    some(:finished) => fail ends_dive(drive)
    some(:handoff(next)) => fail Refused {
      message: "{drive.title()} was handing over to {next.name}: settle that with `dive record`",
    }
  }

  var remains = Remains(drive.opening, drive.label.tag)
  _ = drive.scan(found => match take found {
    :record(record, _) if remains.tail.classify(record) is :fresh => remains.keep(record)
    else => remains.note_loss()
  })

  if drive.receipts is some(receipts) and not receipts.end_by(remains.tail.latest()) {
    remains.lost_end = receipts.beyond(remains.tail.latest())
    remains.note_loss()
  }

  remains
}

// All that's known of the drive after a sealed one is how it began.
fn after_sealed(drive: Drive) -> Remains {
  claim if succeeds {
    result.opening.setbacks.has_loss_after(result.tail.last_number() else setbacks.dive_start)
  }

  index = drive.index else fail Refused { message: audit.damage(drive, "its index can't be read") }
  :handoff(next) = index.ending else fail ends_dive(drive)
  var sealed = Remains(drive.opening, drive.label.tag)
  flaws = audit.each_record(drive, (record, _) => sealed.keep(record)).flaws
  if flaws.first() is some(flaw) { fail Refused { message: flaw } }

  var remains = Remains(drive.opening.next(sealed.summary(), sealed.tail, unknown_capacity), next)
  remains.note_loss()
  remains
}

// The overlap is only shortened for the drive that it's written to.
const unknown_capacity: Size = 1 << 56

fn ends_dive(drive: Drive) -> Refused { Refused { message: "{drive.title()} ends its dive" } }
