// Carries a dive on from its latest readable drive, which is only ever read.
import file_details
import io
import ./audit
import ./bays { Bay }
import ./drives { Drive, Stage }
import ./indexes { Span }
import ./labels { Tag }
import ./messages { Refused, announce }
import ./openings { Opening, Summary, Tail }
import ./records { Position, Record }
import ./setbacks { GivenUp, Loss }
import ./settling { Verdict }
import ./strangers { UnreadableDrive }
import ./surveys
import ./survivors { Survivors }
import ./writer { Draft }

// Gives up the drive at `path`, or the one after it if that may have taken over, and opens the next
// in the bay.
pub fn carry_on(edit bay: Bay, path: Path) {
  // Only blank drives are opened for writing or renamed, and just one is renamed.
  claim before io.Folder.open_to_write(_, name, _, _, _) { name == "dive.blank" }
  claim before io.Folder.rename(_, from, _, _, _) {
    from == "dive.blank" and io.Folder.rename never called
  }

  claim io.Folder.remove never called
    and io.Folder.rename_new never called
    and io.Folder.create_new never called
    and file_details.set_metadata never called

  // Nothing is said to be given up until that's on the disk.
  claim before announce(_) { Draft.commit returned _ }

  folder = io.Folder.open_to_read(path)
  _locks = writer.keep_out_recorders(folder)
  drive = drives.load(folder)
  standing = check_rescue(edit bay, drive, path)
  var remains = if drive.is_sealed { after_sealed(drive) } else { of_open(drive, standing) }

  // The rescue itself accounts for these two drives, even if the bay doesn't.
  also_lost = standing.strangers.filter(
    other => not [drive.label.tag, remains.tag].any(tag => other.may_be(tag))
  )

  for other in also_lost {
    // Giving up what may be a blank drive would make the dive incomplete for nothing.
    if other.is_unseen {
      fail Refused { message: "{other.name} can't be looked into: put that right, or take it out" }
    }

    remains.add_stranger(other.clues.tag(other.name))
  }

  if not drive.is_sealed { sync(folder) }

  draft = bay.draft(none, capacity => remains.next_opening(capacity))
    else fail Refused { message: "the bay has no blank drive to go on with" }
  opened = draft.commit()
  if remains.opening.setbacks.note_of(drive.opening.number, drive.label.tag) is not none {
    announce("gave up {drive.title()}")
  }

  announce("gave up {drives.title(remains.opening.number, remains.tag)}")
  announce("opened {opened.title()}")
  for other in also_lost {
    messages.warn("{other.name} is given up too, with whatever it had")
  }
}

// What the bay shows of the drive that a rescue is from. If the drive `is_resumable`, `record`
// takes it up unless it's damaged.
data Standing { verdict: Verdict, is_resumable: Bool, strangers: List<UnreadableDrive> }

// Refuses a rescue from the drive at `path` if the bay shows that it isn't its dive's latest, or
// would be left with two drives to record on.
fn check_rescue(edit bay: Bay, drive: Drive, path: Path) -> Standing {
  var found = surveys.survey(edit bay)
  role = surveys.role_in(drive.opening)
  others = found.seen.filter(other => not (drive.is_sealed and other.role == role))
  if settling.overtaker(role, others) is some(other) {
    fail Refused {
      message: "{drive.title()} isn't the latest: its dive has gone further on {other.name}",
    }
  }

  found.seen.push(surveys.seen_in_dive(drive, drive.place))
  for other in found.unreadable { bay.pass_over(other.name, other.reason) }
  var is_in_bay = false
  for other in found.open {
    if found.is_given_up(other) { continue }
    if not io.is_same_file(bay.path_of(other.name), path) {
      fail Refused { message: "{other.name} is still open, and isn't given up: take it out" }
    }

    is_in_bay = true
  }

  verdict = settling.settle(role, drive.index?.ending, found.seen)
  unknown = strangers.in_bay(found.unreadable, found.seen)
  Standing {
    verdict,
    is_resumable: is_in_bay and verdict is :resume and unknown.is_empty(),
    strangers: unknown,
  }
}

// A killed recorder may have left its last batch in memory only, and `saved N` will cover that.
fn sync(folder: io.Folder) {
  for name in [Stage.open.file_name, ""] {
    folder.sync(name) catch e { return messages.warn("{folder.name} can't be synced: {e}") }
  }
}

// What's known of the drive that's given up. Its opening has the losses on it too.
type Remains {
  opening: Opening,
  tag: Tag,
  tail: Tail,
  span: Span? = none,  // that of its surviving records
  reached: Position?,  // the last record that's known to have been saved
  has_loss: Bool = false,
  strangers: List<Tag> = [],
}

fn Remains.new(take opening: Opening, take tag: Tag) -> Remains {
  Remains { tail: opening.tail(), reached: opening.boundary(), opening, tag }
}

fn Remains.keep(edit self, take record: Record) {
  @reached = record.at
  @tail.push(record)
}

fn Remains.note_loss(edit self, loss: Loss) {
  @has_loss = true
  if @opening.setbacks.losses.last() != loss { @opening.setbacks.losses.push(loss) }
}

fn Remains.note_loss_at_end(edit self) { @note_loss(@tail.last_number() else records.dive_start) }

// An earlier rescue may have opened the stranger after this drive, so its records are lost there.
fn Remains.add_stranger(edit self, take tag: Tag) {
  @strangers.push(tag)
  @note_loss_at_end()
}

fn Remains.summary(self) -> Summary { Summary { number: @opening.number, tag: @tag, span: @span } }

// Returns the opening of the drive that takes over, whose size is `capacity`.
fn Remains.next_opening(self, capacity: Size) -> Opening {
  var next = @opening.next(@summary(), @tail, capacity)
  note = GivenUp {
    number: @opening.number,
    tag: @tag,
    boundary: @opening.boundary(),
    reached: @reached,
  }

  next.setbacks.give_up(note, @strangers)
  next
}

// Goes on to the drive that this one handed over to. All that's known of that is how it began. If
// this one has lost records, it's given up as well.
fn Remains.hand_over(self, take next: Tag) -> Remains {
  claim result.ends_in_loss()

  opening = if @has_loss {
    @next_opening(unknown_capacity)
  } else {
    @opening.next(@summary(), @tail, unknown_capacity)
  }

  var remains = Remains(opening, next)
  remains.note_loss_at_end()
  remains
}

spec fn Remains.ends_in_loss(self) -> Bool {
  @opening.setbacks.has_loss_after(@tail.last_number() else records.dive_start)
}

fn of_open(drive: Drive, standing: Standing) -> Remains {
  // If the next drive may have taken over, whatever it saved counts as lost.
  claim if succeeds and standing.verdict is :needs(_) { result.ends_in_loss() }

  ending = drive.index?.ending
  if ending is some(:finished) { fail ends_dive(drive) }
  remains = replayed(drive)
  if standing.verdict is :needs(next) { return remains.hand_over(next) }
  if ending is some(:handoff(next)) and standing.is_resumable and not remains.has_loss {
    fail Refused {
      message: "{drive.title()} was handing over to {next.name}: settle that with `dive record`",
    }
  }

  remains
}

fn replayed(drive: Drive) -> Remains {
  var losses = List<Loss>()
  Survivors { tail, builder, reach, .. } =
    survivors.replay(drive, loss => losses.push(loss), only_needs_span: true)
  var remains = Remains {
    opening: drive.opening,
    tag: drive.label.tag,
    tail,
    span: builder.span(),
    reached: reach.end_aboard(),
  }

  for loss in losses { remains.note_loss(loss) }
  remains
}

fn after_sealed(drive: Drive) -> Remains {
  claim if succeeds { result.ends_in_loss() }

  index = drive.index else fail Refused { message: audit.damage(drive, "its index can't be read") }
  :handoff(next) = index.ending else fail ends_dive(drive)
  var sealed = Remains(drive.opening, drive.label.tag)
  found = audit.each_record(drive, (record, _) => sealed.keep(record))
  if found.flaws.first() is some(flaw) { fail Refused { message: flaw } }
  sealed.span = found.tally.span
  sealed.hand_over(next)
}

// The overlap is only shortened for the drive that it's written to.
const unknown_capacity: Size = 1 << 56

fn ends_dive(drive: Drive) -> Refused { Refused { message: "{drive.title()} ends its dive" } }
