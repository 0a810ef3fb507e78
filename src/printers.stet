// Prints the records that each drive of a set gives to its dive, and finds that drive's flaws.
import io
import ./audit { Audit, Tally }
import ./breaks { Remainder, Rescue }
import ./chain { Link }
import ./drives { Drive }
import ./indexes
import ./messages { Refused }
import ./ownership
import ./readouts { Readout }
import ./records { Position, Record }
import ./sets { Source }
import ./survivors { Reach }

pub type Printer {
  pub readonly readout: Readout?,
  pub readonly latest: Position? = none,
  printed: ProofOnly<List<Record>> = proof_only([]),
}
  claim ownership.rises(@printed) and @latest == @printed.last()?.at

pub fn Printer.new(take readout: Readout?) -> Printer { Printer { readout } }

pub spec fn Printer.is_sure(self) -> Bool { @readout is some(its) and its.is_sure_of(@printed) }

// It's sure, and the drive with this number was the last to be listed.
pub spec fn Printer.is_sure_up_to(self, number: Int) -> Bool {
  @is_sure() and @readout?.flawless == number
}

pub fn Printer.print_source(
  edit self,
  source: Source,
  rescue: Rescue?,
  add: fn([u8]) fails io.Error,
) -> List<Text> {
  // A drive has no flaws only if its records are those that its neighbours were checked against.
  claim if succeeds and result.is_empty() and rescue is none {
    source.link.index is not none
      and any Printer.print_drive returned found {
        indexes.describes(source.link.span, found.tally.records)
      }
  }

  claim if succeeds and result.is_empty() and rescue is some(its) {
    any Printer.print_given_up(_, _, given, _) returned flaws { given == its and flaws.is_empty() }
  }

  spec number = source.link.opening.number
  claim if succeeds and result.is_empty() and (old self).is_sure_up_to(number - 1) {
    @is_sure_up_to(number)
  }

  if edit @readout is some(readout) { readout.begin_drive(source) }
  flaws = @load_and_print(source, rescue, add)
  if edit @readout is some(readout) { readout.end_drive(source, has_flaw: not flaws.is_empty()) }
  flaws
}

fn Printer.load_and_print(
  edit self,
  source: Source,
  rescue: Rescue?,
  add: fn([u8]) fails io.Error,
) -> List<Text> {
  claim if succeeds and result.is_empty() and (old self).is_sure() { @is_sure() }

  link = source.link
  drive = source.load() catch io.Error(cause) {
    title = drives.title(link.opening.number, link.tag)
    flaw = audit.describe_read_failure(title, link.opening.boundary(), link.span, cause)
    return if rescue is some(its) { [its.break_message(@latest), flaw] } else { [flaw] }
  }

  if Link.of(drive) != link {
    fail Refused { message: "{drive.place} changed while it was being joined" }
  }

  if rescue is some(its) {
    @print_given_up(drive, its, add)
  } else {
    @print_drive(drive, add).flaws
  }
}

fn Printer.print_given_up(
  edit self,
  drive: Drive,
  rescue: Rescue,
  add: fn([u8]) fails io.Error,
) -> List<Text> {
  // Only records that are read from the drive, and come before the rescue's first, are printed.
  claim before Printer.print(_, record, _, _, _) {
    last records.parse returned parsed
      and identical(parsed, record)
      and if rescue.goes_on_at is some(first) { record.at.number < first.number }
  }

  // Each of those is printed before the next is read.
  claim before Tally.add(_, record) {
    if rescue.keeps(record.at) { last Printer.print(_, record, _, _, _) returned _ }
  }

  // The drive has no flaw only if it's undamaged, and goes as far as the rescue knew it to.
  claim if succeeds and result.is_empty() {
    any audit.each_record returned found {
      found.flaws.is_empty()
        and if rescue.given_up.reached is some(reached) {
          found.tally.latest(drive) is some(latest) and latest.number >= reached.number
        }
    }
  }

  claim if succeeds and result.is_empty() and (old self).is_sure() { @is_sure() }

  var remainder = Remainder {}
  found = audit.each_record(drive, (record, is_after_damage) => {
    if rescue.keeps(record.at) {
      @print(record, is_after_damage, drive.place, add)
    } else {
      remainder.leave_out(record, is_after_damage)
    }
  }, is_given_up: true)

  prove if found.flaws.is_empty() and (old self).is_sure() { @is_sure() }
  remainder.note_end(rescue, Link.of(drive), Reach.of(drive, found.tally.latest(drive)))
  flaws = rescue.flaws(found.flaws, remainder, @latest)
  prove if flaws.is_empty() and (old self).is_sure() { @is_sure() }
  if edit @readout is some(readout) {
    readout.end_given_up(remainder, is_break: not flaws.is_empty())
  }

  flaws
}

fn Printer.print_drive(edit self, drive: Drive, add: fn([u8]) fails io.Error) -> Audit {
  // Each record that's read from a batch is printed and tallied just once, before the next is read.
  claim before Printer.print(_, record, _, _, _) {
    last records.parse returned parsed
      and identical(parsed, record)
      and Printer.print.calls.size + 1 == records.parse.calls.size
  }

  claim before Tally.add(_, record) {
    last records.parse returned parsed
      and identical(parsed, record)
      and Tally.add.calls.size + 1 == records.parse.calls.size
  }

  claim if succeeds {
    Printer.print.calls.size == records.parse.calls.size
      and Tally.add.calls.size == records.parse.calls.size
  }

  claim if succeeds and result.flaws.is_empty() and (old self).is_sure() { @is_sure() }

  audit.each_record(
    drive,
    (record, is_after_damage) => @print(record, is_after_damage, drive.place, add),
  )
}

fn Printer.print(
  edit self,
  record: Record,
  is_after_damage: Bool,
  place: Str,
  add: fn([u8]) fails io.Error,
) {
  claim if succeeds { identical(@printed, old @printed + [record]) }
  claim if succeeds and not is_after_damage and (old self).is_sure() { @is_sure() }

  if @latest is some(last) and record.at.number <= last.number {
    fail Refused { message: "{place} has {record.at}, which can't follow record {last.number}" }
  }

  @latest = record.at
  @printed = proof_only(@printed + [record])
  if edit @readout is some(readout) { return readout.print(record, is_after_damage, add) }
  add(record.line)
  add("\n")
}
