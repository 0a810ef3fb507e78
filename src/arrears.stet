// Follows a listing past the records that a drive had saved before a rescue, and that the source
// may not have sent again.
import ./context { Context }
import ./jumps { Trail }
import ./openings { Opening }
import ./records { Record }
import ./setbacks { Loss }

pub type Arrears {
  trail: Trail = Trail {},
  ahead: Heap<Record> = Heap(),         // the calibrations and markers that were left out
  passed: Context = Context.after([]),  // what those that the listing has passed put in force
}

pub spec fn Arrears.are_none(self) -> Bool { @trail.has_nothing_lost() and @ahead.is_empty() }

fn is_earlier(first: Record, second: Record) -> Bool { first.at.number < second.at.number }

pub fn Arrears.new() -> Arrears {
  claim result.are_none()

  Arrears {}
}

pub fn Arrears.note_lost_up_to(edit self, number: Int) { @trail.note_lost_up_to(number) }

// Goes on to this record. Returns the loss if it may have skipped a saved one.
pub fn Arrears.go_to(edit self, number: Int) -> Loss? {
  claim if (old self).are_none() { result is none and @are_none() }

  @trail.go_to(max(@trail.latest, number))?.to
}

// Goes on to where this drive begins, past any that are absent. Returns the latest loss.
pub fn Arrears.go_to_start(edit self, opening: Opening) -> Loss? {
  var loss: Loss? = none
  for span in opening.earlier.filter_map(each => each.span) {
    if span.count - 1 == span.last.number - span.first.number {
      loss = @go_to(span.first.number) else loss
      @trail.latest = max(@trail.latest, span.last.number)
    }
  }

  boundary = opening.boundary() else return loss
  @go_to(boundary.number) else loss
}

// Notes a record of a given-up drive that comes after the place where the dive goes on.
pub fn Arrears.note_left_out(edit self, record: Record, is_after_loss: Bool) {
  if is_after_loss { @note_lost_up_to(record.at.number - 1) }
  if record.event is :calibrate(_, _) | :section(_) { @ahead.push(record, is_earlier) }
}

// Takes on what was noted of another given-up drive.
pub fn Arrears.add(edit self, take other: Arrears) {
  @note_lost_up_to(other.trail.lost_up_to)
  for record in other.ahead.into_list() { @ahead.push(record, is_earlier) }
}

// Returns the next of the left-out records that come before this number.
pub fn Arrears.pass_one(edit self, number: Int) -> Record? {
  claim if (old self).are_none() { result is none and @are_none() }

  if (try @ahead.peek()).at.number >= number { return none }
  record = try @ahead.pop(is_earlier)
  @passed.apply(record)
  record
}

pub fn Arrears.passed_records(self) -> List<Record> { @passed.records() }
