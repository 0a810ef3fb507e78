// Names the drives that a set lacks, by where they are on the pipeline.
import ./audit
import ./chain { Link }
import ./drives
import ./labels { Tag }
import ./openings { Summary }
import ./records { Position }

// Drives that are only known by what lies around them. `after` is none at the dive's start.
pub data Stretch { first: Int, last: Int, after: Position?, end: End }

// A stretch has no known end only if no record had come by the next drive that's there.
pub type End = before(Position) | up_to(Position) | unknown

pub type Gap =
  | drive(Summary)
  | stretch(Stretch)
  | rest(number: Int, tag: Tag, after: Position?)  // a drive and any later ones

pub fn Gap.message(self) -> Text {
  match self {
    :drive(summary) => "missing {drives.describe(summary)}"
    :stretch(Stretch { first, last, after, end }) => {
      which = if last == first { "drive {first}" } else { "drives {first} to {last}" }
      "missing {which}: everything {audit.after(after)}{end.phrase()}"
    }
    :rest(number, tag, after) =>
      "missing {drives.title(number, tag)} and any later ones: everything {audit.after(after)}"
  }
}

fn End.phrase(self) -> Text {
  match self {
    :before(position) => " and before {position}"
    :up_to(position) => ", up to {position}"
    :unknown => ""
  }
}

spec fn Gap.names(self, number: Int) -> Bool {
  match self {
    :drive(summary) => number == summary.number
    :stretch(stretch) => stretch.first <= number <= stretch.last
    :rest(first, _, _) => number >= first
  }
}

// Names the drives that aren't among `links`, which have passed `chain.check`.
pub fn missing(links: [Link]) -> List<Gap> {
  proved require every i in 1..links.size { links[i - 1].opening.number < links[i].opening.number }

  // If none is named, the drives are numbered 1, 2, 3 and so on, and the last hands over to no
  // other. A drive with no index is left to `audit`.
  claim if result.is_empty() {
    every i in 0..links.size { links[i].opening.number == i + 1 }
      and not (links.last()?.index?.ending is some(:handoff(_)))
  }

  // Up to the last drive that's there, each is either there or named, and just once.
  claim every number: Int {
    times_listed(number, links, result)
      == if 1 <= number <= last_number(links)
          or (number > last_number(links) and links.last()?.next() is not none) {
            1
          } else {
            0
          }
  }

  // If the dive went on, the rest is named from where that drive ended.
  claim if links.last() is some(last) and last.next() is some(next) {
    result.last() is some(:rest(_, tag, after)) and tag == next and after == last.reached()
  }

  var found = List<Gap>()
  for i, link in links {
    invariant every number: Int {
      times_listed(number, links[..i], found)
        == if 1 <= number <= last_number(links[..i]) { 1 } else { 0 }
    }

    found += between(links.get(i - 1), link)
  }

  if links.last() is some(last) and last.next() is some(next) {
    found.push(:rest(last.opening.number + 1, next, last.reached()))
  }

  found
}

spec fn last_number(links: [Link]) -> Int { links.last()?.opening.number else 0 }

spec fn times_listed(number: Int, links: [Link], gaps: [Gap]) -> Int {
  links.count(link => link.opening.number == number) + gaps.count(gap => gap.names(number))
}

// By what `later` says, no record of this drive comes after the end.
spec fn End.is_past(self, number: Int, later: Link) -> Bool {
  match self {
    :before(position) => any each in later.opening.earlier {
      each.number > number and each.span?.first == position
    }
    :up_to(position) => later.opening.boundary() == position
    :unknown => later.opening.boundary() is none
  }
}

// The drive after a gap describes the latest drives in it. Any others are known only by the
// stretch that they cover together.
fn between(earlier: read Link?, later: Link) -> List<Gap> {
  spec start = earlier?.opening.number else 0
  claim result.is_empty() == (later.opening.number <= start + 1)
  claim every number: Int {
    result.count(gap => gap.names(number))
      == if start < number < later.opening.number { 1 } else { 0 }
  }

  claim every gap in result {
    match gap {
      :drive(summary) => later.opening.earlier.has(summary)
      :stretch(stretch) =>
        stretch.after == earlier?.reached() and stretch.end.is_past(stretch.last, later)
      :rest(_, _, _) => false
    }
  }

  first = (earlier?.opening.number else 0) + 1
  var last = later.opening.number - 1, described = List<Gap>()
  var end: End = if later.opening.boundary() is some(boundary) {
    :up_to(boundary)
  } else {
    :unknown
  }

  while last >= first {
    invariant every number: Int {
      described.count(gap => gap.names(number))
        == if last < number < later.opening.number { 1 } else { 0 }
    }

    invariant described.size == later.opening.number - 1 - last
      and (described.is_empty() or last >= start)
    invariant every gap in described {
      gap is :drive(summary) and later.opening.earlier.has(summary)
    }

    invariant end.is_past(last, later)

    remembered = later.memory_of(last) else break
    if remembered.span is some(span) { end = :before(span.first) }
    described.insert(0, :drive(remembered))
    last -= 1
  }

  if last >= first {
    described.insert(0, :stretch(Stretch { first, last, after: earlier?.reached(), end }))
  }

  described
}
