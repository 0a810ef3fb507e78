// Rebuilds a dive from its drives.
import io
import ./audit { Audit, Tally }
import ./breaks { Remainder, Rescue }
import ./chain { Link }
import ./drives { Drive }
import ./gaps { Gap }
import ./indexes
import ./messages { Refused }
import ./ownership
import ./readouts { Readout }
import ./records { Position, Record }
import ./sets { Source }
import ./survivors { Reach }

// The drives run from the first of a dive to the one that ends it, each handing over to the next or
// given up for it.
spec fn is_whole(links: [Link]) -> Bool {
  links.first()?.opening.number == 1
    and links.last()?.index?.ending is some(:finished)
    and every i in 1..links.size {
      chain.hands_over(links[i - 1], links[i])
        or (chain.gave_up(links[i - 1], links[i]) and links[i].opening.number == i + 1)
    }
}

// Prints each drive's own records, which leaves out the overlaps. They're printed as they were
// recorded, unless there's a `readout`. Returns what's missing or damaged.
pub fn print_dive(paths: [Path], take readout: Readout? = none) -> List<Text> {
  claim if succeeds and result.is_empty() {
    any sets.in_dive_order returned (_, unreadable) { unreadable.is_empty() }
  }

  (sources, unreadable) = sets.in_dive_order(paths)
  var flaws = List<Text>(), printer = Printer { readout }
  io.with_stdout(add => flaws = print_sources(sources, edit printer, add))
  if flaws.is_empty() and not unreadable.is_empty() {
    flaws.push("the set isn't complete, since it has a drive that can't be read")
  }

  if printer.readout is some(its) and its.flaw() is some(flaw) { flaws.push(flaw) }
  flaws
}

fn print_sources(
  sources: [Source],
  edit printer: Printer,
  add: fn([u8]) fails io.Error,
) -> List<Text> {
  require not sources.is_empty()

  // A set only passes for complete if it's a whole dive, and each drive was printed without a flaw.
  claim if succeeds and result.is_empty() { is_whole(sources.map(source => source.link)) }
  claim if succeeds and result.is_empty() {
    every Printer.print_source returned found { found.is_empty() }
  }

  // A listing of such a set ends with nothing in doubt, and with just what its records put in
  // force.
  claim if succeeds and result.is_empty() and (old printer).is_sure() { printer.is_sure() }

  // Each drive is printed once, in turn.
  claim before Printer.print_source(_, source, _, _) {
    identical(sources.get(Printer.print_source.calls.size), some(source))
  }

  claim if succeeds { Printer.print_source.calls.size == sources.size }

  // It's treated as given up just if the next drive in the set says so.
  claim before Printer.print_source(_, source, rescue, _) {
    (rescue is not none)
      == (sources.get(Printer.print_source.calls.size + 1) is some(next)
        and chain.gave_up(source.link, next.link))
  }

  links = sources.map(source => source.link)
  chain.check(links)

  var flaws = List<Text>(), joined_before = List<Position?>()
  var flawless: Int? = 0  // the number of the drive that was printed last, unless it had a flaw
  for i, source in sources {
    invariant Printer.print_source.calls.size == i
    invariant if flaws.is_empty() {
      every done in 0..i {
        links[done].index is not none
          or (done + 1 < links.size and chain.gave_up(links[done], links[done + 1]))
      }
    }

    invariant if flaws.is_empty() {
      every Printer.print_source returned found { found.is_empty() }
    }

    invariant if flaws.is_empty()
        and (old printer).is_sure()
        and every done in 0..i { links[done].opening.number == done + 1 } {
      flawless == i and printer.is_sure()
    }

    joined_before.push(printer.latest)
    number = source.link.opening.number
    if edit printer.readout is some(readout) {
      readout.begin_drive(source, is_after_gap: flawless != number - 1)
    }

    rescue = breaks.rescue_of(number, source.link.tag, sources[i + 1..])
    found = printer.print_source(source, rescue, add)
    flawless = if found.is_empty() { number } else { none }
    flaws += found
  }

  gaps.missing(links).map(gap => name_gap(gap, sources, joined_before)) + flaws
}

// A given-up drive isn't called missing. For each source, `joined_before` has the last record that
// was printed before its turn.
fn name_gap(gap: Gap, sources: [Source], joined_before: [Position?]) -> Text {
  :drive(absent) = gap else return gap.message()
  next = sources.partition_point(source => source.link.opening.number < absent.number)
  rescue = breaks.rescue_of(absent.number, absent.tag, sources[next..]) else return gap.message()
  rescue.break_message(joined_before[next])
}

type Printer {
  readout: Readout?,
  latest: Position? = none,
  printed: ProofOnly<List<Record>> = proof_only([]),
}
  claim ownership.rises(@printed) and @latest == @printed.last()?.at

spec fn Printer.is_sure(self) -> Bool { @readout is some(its) and its.is_sure_of(@printed) }

fn Printer.print_source(
  edit self,
  source: Source,
  rescue: Rescue?,
  add: fn([u8]) fails io.Error,
) -> List<Text> {
  // A drive has no flaws only if its records are those that its neighbours were checked against.
  claim if succeeds and result.is_empty() and rescue is none {
    source.link.index is not none
      and any Printer.print_drive returned found {
        indexes.describes(source.link.span, found.tally.records)
      }
  }

  claim if succeeds and result.is_empty() and rescue is some(its) {
    any Printer.print_given_up(_, _, given, _) returned flaws { given == its and flaws.is_empty() }
  }

  claim if succeeds and result.is_empty() and (old self).is_sure() { @is_sure() }

  link = source.link
  drive = source.load() catch io.Error(cause) {
    title = drives.title(link.opening.number, link.tag)
    flaw = audit.describe_read_failure(title, link.opening.boundary(), link.span, cause)
    return if rescue is some(its) { [its.break_message(@latest), flaw] } else { [flaw] }
  }

  if Link.of(drive) != link {
    fail Refused { message: "{drive.place} changed while it was being joined" }
  }

  if rescue is some(its) {
    @print_given_up(drive, its, add)
  } else {
    @print_drive(drive, add).flaws
  }
}

fn Printer.print_given_up(
  edit self,
  drive: Drive,
  rescue: Rescue,
  add: fn([u8]) fails io.Error,
) -> List<Text> {
  // Only records that are read from the drive, and come before the rescue's first, are printed.
  claim before Printer.print(_, record, _, _, _) {
    last records.parse returned parsed
      and identical(parsed, record)
      and if rescue.goes_on_at is some(first) { record.at.number < first.number }
  }

  // Each of those is printed before the next is read.
  claim before Tally.add(_, record) {
    if rescue.keeps(record.at) { last Printer.print(_, record, _, _, _) returned _ }
  }

  // The drive has no flaw only if it's undamaged, and goes as far as the rescue knew it to.
  claim if succeeds and result.is_empty() {
    any audit.each_record returned found {
      found.flaws.is_empty()
        and if rescue.given_up.reached is some(reached) {
          found.tally.latest(drive) is some(latest) and latest.number >= reached.number
        }
    }
  }

  claim if succeeds and result.is_empty() and (old self).is_sure() { @is_sure() }

  var remainder = Remainder {}
  found = audit.each_record(drive, (record, is_after_damage) => {
    if rescue.keeps(record.at) {
      @print(record, is_after_damage, drive.place, add)
    } else {
      remainder.leave_out(record, is_after_damage)
    }
  }, is_given_up: true)

  (link, reach) = (Link.of(drive), Reach.of(drive, found.tally.latest(drive)))
  var flaws = found.flaws
  if remainder.span is some(span) { flaws.push(rescue.left_out_message(span)) }
  is_break = not flaws.is_empty() or rescue.lacks_end(link, reach.found)
  if edit @readout is some(readout) {
    remainder.note_end(rescue, link, reach)
    readout.end_given_up(remainder, is_break)
  }

  if is_break { [rescue.break_message(@latest)] + flaws } else { [] }
}

fn Printer.print_drive(edit self, drive: Drive, add: fn([u8]) fails io.Error) -> Audit {
  // Each record that's read from a batch is printed and tallied just once, before the next is read.
  claim before Printer.print(_, record, _, _, _) {
    last records.parse returned parsed
      and identical(parsed, record)
      and Printer.print.calls.size + 1 == records.parse.calls.size
  }

  claim before Tally.add(_, record) {
    last records.parse returned parsed
      and identical(parsed, record)
      and Tally.add.calls.size + 1 == records.parse.calls.size
  }

  claim if succeeds {
    Printer.print.calls.size == records.parse.calls.size
      and Tally.add.calls.size == records.parse.calls.size
  }

  claim if succeeds and result.flaws.is_empty() and (old self).is_sure() { @is_sure() }

  audit.each_record(
    drive,
    (record, is_after_damage) => @print(record, is_after_damage, drive.place, add),
  )
}

fn Printer.print(
  edit self,
  record: Record,
  is_after_damage: Bool,
  place: Str,
  add: fn([u8]) fails io.Error,
) {
  claim if succeeds { identical(@printed, old @printed + [record]) }
  claim if succeeds and not is_after_damage and (old self).is_sure() { @is_sure() }

  if @latest is some(last) and record.at.number <= last.number {
    fail Refused { message: "{place} has {record.at}, which can't follow record {last.number}" }
  }

  @latest = record.at
  @printed = proof_only(@printed + [record])
  if edit @readout is some(readout) { return readout.print(record, is_after_damage, add) }
  add(record.line)
  add("\n")
}
