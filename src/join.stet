// Rebuilds a dive from its drives.
import io
import ./audit { Audit, Tally }
import ./chain { Link }
import ./drives { Drive }
import ./gaps
import ./indexes
import ./messages { Refused }
import ./ownership
import ./records { Record, RecordNumber }

// The drives run from the first of a dive to the one that ends it, each handing over to the next.
spec fn is_whole(links: [Link]) -> Bool {
  links.first()?.opening.number == 1
    and links.last()?.index?.ending is some(:finished)
    and every i in 1..links.size { chain.hands_over(links[i - 1], links[i]) }
}

// Prints each drive's own records, which leaves out the overlaps. Returns what's missing or
// damaged.
pub fn print_dive(paths: [Path]) -> List<Text> {
  sources = in_dive_order(paths)
  var flaws = List<Text>()
  io.with_stdout(add => flaws = print_sources(sources, add))
  flaws
}

fn print_sources(sources: [Source], add: fn([u8]) fails io.Error) -> List<Text> {
  require not sources.is_empty()

  // A set only passes for complete if it's a whole dive, and each drive was printed without a flaw.
  claim if succeeds and result.is_empty() { is_whole(sources.map(source => source.link)) }
  claim if succeeds and result.is_empty() {
    every Printer.print_source returned found { found.is_empty() }
  }

  // Each drive is printed once, in turn.
  claim before Printer.print_source(_, source, _) {
    identical(sources.get(Printer.print_source.calls.size), some(source))
  }

  claim if succeeds { Printer.print_source.calls.size == sources.size }

  links = sources.map(source => source.link)
  chain.check(links)

  var flaws = List<Text>(), printer = Printer {}
  for i, source in sources {
    invariant Printer.print_source.calls.size == i
    invariant if flaws.is_empty() {
      every done in 0..i { sources[done].link.index is not none }
    }

    invariant if flaws.is_empty() {
      every Printer.print_source returned found { found.is_empty() }
    }

    flaws += printer.print_source(source, add)
  }

  gaps.missing(links).map(gap => gap.message()) + flaws
}

type Printer { latest: RecordNumber? = none, printed: ProofOnly<List<Record>> = proof_only([]) }
  claim ownership.rises(@printed) and @latest == @printed.last()?.at.number

fn Printer.print_source(edit self, source: Source, add: fn([u8]) fails io.Error) -> List<Text> {
  // A drive has no flaws only if its records are those that its neighbours were checked against.
  claim if succeeds and result.is_empty() {
    source.link.index is not none
      and any Printer.print_drive returned found {
        indexes.describes(source.link.span, found.tally.records)
      }
  }

  link = source.link
  drive = drives.load(io.Folder.open_to_read(source.path)) catch io.Error(cause) {
    title = drives.title(link.opening.number, link.tag)
    return [audit.unreadable(title, link.opening.boundary(), link.span, cause)]
  }

  if Link.of(drive) != link {
    fail Refused { message: "{drive.place} changed while it was being joined" }
  }

  @print_drive(drive, add).flaws
}

fn Printer.print_drive(edit self, drive: Drive, add: fn([u8]) fails io.Error) -> Audit {
  // Each record that's read from a batch is printed and tallied just once, before the next is read.
  claim before Printer.print(_, record, _, _) {
    last records.parse returned parsed
      and identical(parsed, record)
      and Printer.print.calls.size + 1 == records.parse.calls.size
  }

  claim before Tally.add(_, record) {
    last records.parse returned parsed
      and identical(parsed, record)
      and Tally.add.calls.size + 1 == records.parse.calls.size
  }

  claim if succeeds {
    Printer.print.calls.size == records.parse.calls.size
      and Tally.add.calls.size == records.parse.calls.size
  }

  audit.each_record(drive, (record, _) => @print(record, drive.place, add))
}

fn Printer.print(edit self, record: Record, place: Str, add: fn([u8]) fails io.Error) {
  claim if succeeds { identical(@printed, old @printed + [record]) }

  if @latest is some(number) and record.at.number <= number {
    fail Refused { message: "{place} has {record.at}, which can't follow record {number}" }
  }

  @latest = record.at.number
  @printed = proof_only(@printed + [record])
  add(record.line)
  add("\n")
}

data Source { path: Path, link: Link }

// A drive that can't be read is left out, so that the others name it as missing.
fn in_dive_order(paths: [Path]) -> List<Source> {
  var sources = List<Source>()
  for path in paths {
    link = link_at(path) catch e {
      messages.warn("{e}")
      continue
    }

    sources.push(Source { path, link: link else continue })
  }

  if sources.is_empty() {
    fail Refused { message: "none of these drives holds a dive" }
  }

  sources.sorted_by(source => source.link.opening.number)
}

// Returns none for a blank drive. The file isn't kept open, since a dive may have more drives than
// a process may have files.
fn link_at(path: Path) -> Link? {
  folder = io.Folder.open_to_read(path)
  if drives.stage_of(folder) is some(:blank) { none } else { Link.of(drives.load(folder)) }
}
