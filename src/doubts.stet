// Decides when a value is in doubt, which is from a loss until its sensor is calibrated again.
// knowledge.stet keeps track of that, and this module finds each place that counts as a loss.
//
// On one drive, those are:
// 1. Damage between its records.
// 2. A loss that its opening has from a rescue.
// 3. A jump in the numbers, among those that lost records may have had.
//
// A listing of several drives only goes by an opening after a gap. It has these losses as well:
// 4. A calibration or a marker that's left out of a given-up drive, and wasn't resent.
// 5. The end of a given-up drive that went further than its rescue knew.
// 6. A calibration that was listed before a gap, and that the next opening knows nothing of.
import io
import ./breaks { Remainder }
import ./context { Context }
import ./jumps { Trail }
import ./knowledge { Knowledge }
import ./openings { Opening }
import ./records { Record }
import ./setbacks { Loss }
import ./sets { Source }

// Says whether what this record of the opening put in force may have changed since.
pub fn may_be_stale(opening: Opening, record: Record) -> Bool {
  opening.setbacks.has_loss_after(record.at.number)
}

// Returns what's known after an opening. Each of its records is passed on with what's known by
// then, and with the name of its part of the opening.
fn read_opening(opening: Opening, visit: fn(Str, Record, Knowledge) fails io.Error) -> Knowledge {
  var known = Knowledge(), previous: Int = records.dive_start
  for (place, copies) in [("carried", opening.context), ("overlap", opening.overlap)] {
    for record in copies {
      if opening.setbacks.has_loss_between(previous, record.at.number) { known.note_loss() }
      known.learn(record)
      visit(place, record, known)
      previous = record.at.number
    }
  }

  if opening.setbacks.has_loss_after(previous) { known.note_loss() }
  known
}

// Follows the records of one drive.
pub type DriveReader { pub readonly known: Knowledge, trail: Trail }

pub fn DriveReader.new(
  opening: Opening,
  visit: fn(Str, Record, Knowledge) fails io.Error,
) -> DriveReader {
  DriveReader { known: read_opening(opening, visit), trail: opening.trail() }
}

pub fn DriveReader.learn(edit self, record: Record, is_after_damage: Bool) {
  jump = @trail.go_to(record.at.number)
  if is_after_damage or jump is not none { @known.note_loss() }
  @known.learn(record)
}

// Follows the records that a join gives.
pub type SetReader {
  pub readonly known: Knowledge,
  trail: Trail = Trail {},
  ahead: Heap<Record> = Heap(),         // the calibrations and markers that were left out
  passed: Context = Context.after([]),  // what those that the listing has passed put in force
  latest_loss: Loss? = none,            // the latest that a later opening may know nothing of
}

// Nothing is in doubt after `stream`, and nothing will be unless records are lost.
pub spec fn SetReader.is_sure_of(self, stream: [Record]) -> Bool {
  @known.is_sure_of(stream) and @trail.has_nothing_lost() and @ahead.is_empty()
}

pub fn SetReader.new() -> SetReader {
  claim result.is_sure_of([])

  SetReader { known: Knowledge() }
}

// Returns whether the source may have skipped a section marker just before this record.
pub fn SetReader.learn(edit self, record: Record, is_after_damage: Bool) -> Bool {
  claim every stream: List<Record> {
    if (old self).is_sure_of(stream) and not is_after_damage { @is_sure_of(stream + [record]) }
  }

  has_jumped = @go_to(record.at.number)
  if is_after_damage or has_jumped { @known.note_loss() }
  lacks_marker = @pass_left_out(record.at.number)
  @known.learn(record)
  has_jumped or lacks_marker
}

// Returns whether that's a jump over lost records. An opening may have taken the trail further.
fn SetReader.go_to(edit self, number: Int) -> Bool {
  jump = @trail.go_to(max(@trail.latest, number)) else return false
  @keep_loss(jump.to)
  true
}

fn SetReader.keep_loss(edit self, loss: Loss) { @latest_loss = max(@latest_loss else loss, loss) }

// Passes the left-out records before this number. Returns whether one is a marker that's unknown.
fn SetReader.pass_left_out(edit self, number: Int) -> Bool {
  claim if (old @ahead).is_empty() { identical(self, old self) }

  var lacks_marker = false
  while @ahead.peek() is some(next) and next.at.number < number {
    record = @ahead.pop(is_earlier) else panic("the heap has a record")
    if record.event is :section(_) and @known.lacks(record) { lacks_marker = true }
    @known.note_unlisted(record)
    @passed.apply(record)
  }

  lacks_marker
}

fn is_earlier(first: Record, second: Record) -> Bool { first.at.number < second.at.number }

// Starts again from this drive's opening, since records may be absent just before it. A rescue's
// openings know nothing of a mislaid drive, so what was listed of that is the better guess.
pub fn SetReader.start_from(edit self, source: Source) {
  if source.may_follow_stranger { @trail.note_lost_up_to(jumps.any_number) }

  var opening = source.link.opening
  @go_to_start(opening)
  if @latest_loss is some(loss) { opening.setbacks.losses.push(loss) }
  earlier = replace(edit @known, read_opening(opening, (_, _, _) => {}))
  @known.adopt_later(earlier)
  for record in @passed.records() { @known.note_unlisted(record) }
  @trail.note_lost_up_to(opening.setbacks.lost_up_to())
}

// Goes past any absent drives. One whose numbers are consecutive has no jump within it.
fn SetReader.go_to_start(edit self, opening: Opening) {
  for span in opening.earlier.filter_map(each => each.span) {
    if span.count - 1 == span.last.number - span.first.number {
      _ = @go_to(span.first.number)
      @trail.latest = max(@trail.latest, span.last.number)
    }
  }

  if opening.boundary() is some(boundary) { _ = @go_to(boundary.number) }
}

// Takes in how a given-up drive ends. If the dive breaks there, the source may not have resent all
// that the drive had saved.
pub fn SetReader.end_given_up(edit self, take remainder: Remainder, is_break: Bool) {
  claim identical(@known, old @known)
  claim is_break or (@trail == old @trail and identical(@ahead, old @ahead))

  if remainder.overrun is some(loss) { @keep_loss(loss) }
  if not is_break { return }
  @trail.note_lost_up_to(remainder.lost_up_to)
  for record in take remainder.changes { @ahead.push(record, is_earlier) }
}
