// Rebuilds a dive from its drives.
import io
import ./breaks
import ./chain { Link }
import ./gaps
import ./printers { Printer }
import ./readouts { Readout }
import ./records { Position }
import ./sets { Source }

// The drives run from the first of a dive to the one that ends it, each handing over to the next or
// given up for it.
spec fn is_whole(links: [Link]) -> Bool {
  links.first()?.opening.number == 1
    and links.last()?.index?.ending is some(:finished)
    and every i in 1..links.size {
      chain.hands_over(links[i - 1], links[i])
        or (chain.gave_up(links[i - 1], links[i]) and links[i].opening.number == i + 1)
    }
}

// Prints each drive's own records, which leaves out the overlaps. They're printed as they were
// recorded, unless there's a `readout`. Returns what's missing or damaged.
pub fn print_dive(paths: [Path], take readout: Readout? = none) -> List<Text> {
  claim if succeeds and result.is_empty() {
    any sets.in_dive_order returned (_, unreadable) { unreadable.is_empty() }
  }

  (sources, unreadable) = sets.in_dive_order(paths)
  var flaws = List<Text>(), printer = Printer(readout)
  io.with_stdout(add => flaws = print_sources(sources, edit printer, add))
  if flaws.is_empty() and not unreadable.is_empty() {
    flaws.push("the set isn't complete, since it has a drive that can't be read")
  }

  if printer.readout?.flaw() is some(flaw) { flaws.push(flaw) }
  flaws
}

fn print_sources(
  sources: [Source],
  edit printer: Printer,
  add: fn([u8]) fails io.Error,
) -> List<Text> {
  require not sources.is_empty()

  // A set only passes for complete if it's a whole dive, and each drive was printed without a flaw.
  claim if succeeds and result.is_empty() { is_whole(sources.map(source => source.link)) }
  claim if succeeds and result.is_empty() {
    every Printer.print_source returned found { found.is_empty() }
  }

  // A listing of such a set ends with nothing in doubt, and with just what its records put in
  // force.
  claim if succeeds and result.is_empty() and (old printer).is_sure_up_to(0) { printer.is_sure() }

  // Each drive is printed once, in turn.
  claim before Printer.print_source(_, source, _, _) {
    identical(sources.get(Printer.print_source.calls.size), some(source))
  }

  claim if succeeds { Printer.print_source.calls.size == sources.size }

  // It's treated as given up just if the next drive in the set says so.
  claim before Printer.print_source(_, source, rescue, _) {
    (rescue is not none)
      == (sources.get(Printer.print_source.calls.size + 1) is some(next)
        and chain.gave_up(source.link, next.link))
  }

  links = sources.map(source => source.link)
  chain.check(links)

  var flaws = List<Text>(), joined_before = Map<Int, Position?>()
  for i, source in sources {
    invariant Printer.print_source.calls.size == i
    invariant if flaws.is_empty() {
      every done in 0..i {
        links[done].index is not none
          or (done + 1 < links.size and chain.gave_up(links[done], links[done + 1]))
      }
    }

    invariant if flaws.is_empty() {
      every Printer.print_source returned found { found.is_empty() }
    }

    invariant if flaws.is_empty()
        and (old printer).is_sure_up_to(0)
        and every done in 0..i { links[done].opening.number == done + 1 } {
      printer.is_sure_up_to(i)
    }

    number = source.link.opening.number
    joined_before[number] = printer.latest
    rescue = breaks.rescue_of(number, source.link.tag, sources[i + 1..])
    flaws += printer.print_source(source, rescue, add)
  }

  gaps.missing(links).map(gap => breaks.name_gap(gap, sources, joined_before)) + flaws
}
