// Works out how much of a given-up drive is part of its dive, and whether the dive breaks there.
import ./audit
import ./chain { Link }
import ./drives
import ./gaps { Gap }
import ./indexes { Span }
import ./jumps
import ./labels { Tag }
import ./records { Position, Record }
import ./setbacks { GivenUp, Loss }
import ./sets { Source }
import ./survivors { Reach }

// A rescue that a set remembers.
pub data Rescue {
  given_up: GivenUp,
  opened: Tag,            // the drive that it opened
  goes_on_at: Position?,  // the lowest record that's known on that drive or any later one
  may_skip_drive: Bool,   // whether a stranger may have come between the two
}

// Finds the rescue that gave up this drive. `later` has the set's drives after it.
pub fn rescue_of(number: Int, tag: Tag, later: [Source]) -> Rescue? {
  next = try later.first()
  witness = next.link
  given_up = try witness.opening.setbacks.note_of(number, tag)

  // The next drive's first record needn't be the lowest, if that drive was given up too.
  remembered =
    later.flat_map(source => source.link.opening.earlier.filter(each => each.number > number))
  known = later.filter_map(source => source.first) + remembered.filter_map(each => each.span?.first)
  Rescue {
    given_up,
    opened: witness.memory_of(number + 1)?.tag else witness.tag,
    goes_on_at: known.min_by(first => first.number),
    may_skip_drive: next.may_follow_stranger or witness.opening.setbacks.has_stranger(number),
  }
}

// Says whether this record of the given-up drive is part of the dive.
pub fn Rescue.keeps(self, record: Position) -> Bool {
  first = @goes_on_at else return true
  record.number < first.number
}

// What a given-up drive had beyond the records that are joined from it.
pub data Remainder {
  span: Span? = none,  // that of the records that are left out
  changes: List<Record> = [],  // the calibrations and markers among those
  lost_up_to: Int = records.dive_start,  // the highest number that a lost record there may have had
  lacks_end: Bool = false,  // whether the dive may have got further than the drive shows
  overrun: Loss? = none,  // where the rescue took the drive to end, if it went on
}

pub fn Remainder.leave_out(edit self, record: Record, is_after_damage: Bool) {
  @span = indexes.joined(@span, Span.of(record.at))
  if record.event is :calibrate(_, _) | :section(_) { @changes.push(record) }
  if is_after_damage { @lost_up_to = max(@lost_up_to, record.at.number - 1) }
}

// Takes in what lies beyond the drive's last survivor. That counts even if it's lost.
pub fn Remainder.note_end(edit self, rescue: Rescue, drive: Link, reach: Reach) {
  claim if not @lacks_end and rescue.given_up.reached is some(reached) {
    reach.found is some(latest) and latest.number >= reached.number
  }

  (known, end) = (rescue.given_up.reached, reach.end_ashore())
  goes_elsewhere = drive.next() is some(next) and next != rescue.opened
  @lacks_end = is_before(reach.found, known) or goes_elsewhere or rescue.may_skip_drive
  if is_before(known, end) or goes_elsewhere { @overrun = records.number_of(known) }

  if reach.may_go_further() {
    @lost_up_to = jumps.any_number
  } else if end is some(last) and last != reach.found and not rescue.keeps(last) {
    @lost_up_to = max(@lost_up_to, last.number)
  }
}

fn is_before(first: Position?, second: Position?) -> Bool {
  records.number_of(first) < records.number_of(second)
}

// `joined` is the last record that's taken from the given-up drive, or from any before it.
pub fn Rescue.break_message(self, joined: Position?) -> Text {
  last = if is_before(joined, @given_up.boundary) { @given_up.boundary } else { joined }
  goes_on = if @goes_on_at is some(first) { ", and goes on at {first}" } else { "" }
  cause = drives.was_given_up(@given_up.number, @given_up.tag)
  "{cause}: the dive breaks {audit.after(last)}{goes_on}"
}

// Returns the messages for a given-up drive, which are none unless the dive breaks there.
pub fn Rescue.flaws(self, damage: [Text], remainder: Remainder, joined: Position?) -> List<Text> {
  claim if result.is_empty() { damage.is_empty() and not remainder.lacks_end }

  if damage.is_empty() and remainder.span is none and not remainder.lacks_end { return [] }

  var flaws = [@break_message(joined)] + damage
  if remainder.span is some(span) {
    flaws.push("left out of {drives.title(@given_up.number, @given_up.tag)}: {span}")
  }

  flaws
}

// An absent drive that was given up is a break, and isn't called missing. For each drive's number,
// `joined_before` has the last record that was printed before that drive.
pub fn name_gap(gap: Gap, set: [Source], joined_before: Map<Int, Position?>) -> Text {
  :drive(absent) = gap else return gap.message()
  later = set[set.partition_point(source => source.link.opening.number < absent.number)..]
  rescue = rescue_of(absent.number, absent.tag, later) else return gap.message()
  joined = joined_before.get(later[0].link.opening.number) else panic("each drive had its turn")
  rescue.break_message(joined)
}
