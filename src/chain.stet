// Works out whether a set of drives is one whole dive, and what it lacks if it isn't.
import ./audit
import ./drives { Drive }
import ./indexes { Index, Span }
import ./labels { Tag }
import ./messages { Refused }
import ./openings { Opening, Summary }
import ./records { Position }

// What a drive says of its place in a dive. `span` is that of the records in its index.
pub data Link { place: Text, tag: Tag, opening: Opening, index: Index?, span: Span? }

pub fn Link.of(drive: Drive) -> Link {
  span = if drive.index is some(index) { indexes.span_of(index.sections) } else { none }
  Link {
    place: drive.place,
    tag: drive.label.tag,
    opening: drive.opening,
    index: drive.index,
    span,
  }
}

fn Link.next(self) -> Tag? {
  if @index?.ending is some(:handoff(next)) { next } else { none }
}

// Where the stream had got to when this drive was closed.
fn Link.reached(self) -> Position? {
  if @index is none { return none }
  @span?.last else @opening.boundary()
}

// What this drive's opening says of an earlier one.
fn Link.memory_of(self, number: Int) -> Summary? {
  @opening.earlier.first_where(each => each.number == number)
}

// Each names the other, and they agree about the earlier one's records and where those end.
pub spec fn hands_over(earlier: Link, later: Link) -> Bool {
  index = earlier.index else return false
  remembered = later.memory_of(earlier.opening.number) else return false
  index.ending == :handoff(later.tag)
    and remembered.tag == earlier.tag
    and later.opening.dive.id == earlier.opening.dive.id
    and later.opening.number == earlier.opening.number + 1
    and remembered.span == earlier.span
    and later.opening.boundary() == (earlier.span?.last else earlier.opening.boundary())
}

// Refuses drives that can't all be part of one dive. `links` is sorted by drive number.
pub fn check(links: [Link]) {
  claim if every i in 1..links.size { hands_over(links[i - 1], links[i]) } { succeeds }

  // No drive follows a dive's last, and neighbours agree about their handoff.
  claim if succeeds {
    every i in 1..links.size {
      (earlier, later) = (links[i - 1], links[i])
      if earlier.index is some(index) {
        index.ending is not :finished
          and (later.opening.number > earlier.opening.number + 1 or hands_over(earlier, later))
      }
    }
  }

  // No stretch of the dive is there twice, and none is another dive's.
  claim if succeeds {
    every i in 1..links.size {
      links[i - 1].opening.number < links[i].opening.number
        and links[i - 1].opening.dive.id == links[i].opening.dive.id
    }
  }

  for i in 1..links.size {
    if mismatch(links[i - 1], links[i]) is some(reason) {
      fail Refused { message: "{links[i - 1].place} and {links[i].place} {reason}" }
    }
  }
}

fn mismatch(earlier: Link, later: Link) -> Text? {
  if earlier.opening.dive.id != later.opening.dive.id { return "are from different dives" }
  if earlier.opening.number >= later.opening.number {
    return "are both drive {later.opening.number}"
  }

  if can_follow(earlier, later) { none } else { "disagree about the handoff between them" }
}

fn can_follow(earlier: Link, later: Link) -> Bool {
  if earlier.index?.ending is some(:finished) { return false }
  is_adjacent = later.opening.number - 1 == earlier.opening.number
  if is_adjacent and earlier.next() is some(next) and next != later.tag { return false }

  remembered = later.memory_of(earlier.opening.number) else return not is_adjacent
  if remembered.tag != earlier.tag { return false }
  if earlier.index is none { return true }
  if is_adjacent and later.opening.boundary() != earlier.reached() { return false }
  remembered.span == earlier.span
}

// Names the drives that aren't among `links`, which have passed `check`.
pub fn missing(links: [Link]) -> List<Text> {
  // If none is named, the drives are numbered 1, 2, 3 and so on, and the last hands over to no
  // other.
  claim if result.is_empty() {
    every i in 0..links.size { links[i].opening.number == i + 1 }
      and not (links.last()?.index?.ending is some(:handoff(_)))
  }

  var found = List<Text>()
  for i, link in links {
    previous = links.get(i - 1)
    if link.opening.number - 1 != (previous?.opening.number else 0) { found += gap(previous, link) }
  }

  if links.last() is some(last) and last.next() is some(next) {
    title = drives.title(last.opening.number + 1, next)
    found.push("missing {title} and any later ones: everything {audit.after(last.reached())}")
  }

  found
}

// The drive after a gap describes the latest drives in it. Any others are known only by the
// stretch that they cover together.
fn gap(before: read Link?, after: Link) -> List<Text> {
  claim not result.is_empty()

  first = (before?.opening.number else 0) + 1
  remembered = after.opening.earlier.filter(each => each.number >= first)
  described = remembered.map(each => "missing {drives.describe(each)}")
  last = (remembered.first()?.number else after.opening.number) - 1
  if last < first and not described.is_empty() { return described }

  which = if last == first { "drive {first}" } else { "drives {first} to {last}" }
  end = if remembered.filter_map(each => each.span).first() is some(span) {
    " and before {span.first}"
  } else if after.opening.boundary() is some(boundary) {
    ", up to {boundary}"
  } else {
    ""
  }

  ["missing {which}: everything {audit.after(before?.reached())}{end}"] + described
}
