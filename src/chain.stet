// Works out whether a set of drives is one whole dive, and what it lacks if it isn't.
import ./audit
import ./drives { Drive }
import ./indexes { Index }
import ./labels { Tag }
import ./messages { Refused }
import ./openings { Opening }
import ./records { Position }

// What a drive says of its place in a dive.
pub data Link { place: Text, tag: Tag, opening: Opening, index: Index? }

pub fn Link.of(drive: Drive) -> Link {
  Link { place: drive.place, tag: drive.label.tag, opening: drive.opening, index: drive.index }
}

fn Link.next(self) -> Tag? {
  if @index?.ending is some(:handoff(next)) { next } else { none }
}

// Where the stream had got to when this drive was closed.
fn Link.reached(self) -> Position? {
  indexes.span_of((try @index).sections)?.last else @opening.boundary()
}

// Refuses drives that can't all be part of one dive. `links` is sorted by drive number.
pub fn check(links: [Link]) {
  // No stretch of the dive is there twice, and none is another dive's.
  claim if succeeds {
    every i in 1..links.size {
      links[i - 1].opening.number < links[i].opening.number
        and links[i - 1].opening.dive.id == links[i].opening.dive.id
    }
  }

  for i in 1..links.size {
    if mismatch(links[i - 1], links[i]) is some(reason) {
      fail Refused { message: "{links[i - 1].place} and {links[i].place} {reason}" }
    }
  }
}

fn mismatch(earlier: Link, later: Link) -> Text? {
  if earlier.opening.dive.id != later.opening.dive.id { return "are from different dives" }
  if earlier.opening.number >= later.opening.number {
    return "are both drive {later.opening.number}"
  }

  if can_follow(earlier, later) { none } else { "disagree about the handoff between them" }
}

fn can_follow(earlier: Link, later: Link) -> Bool {
  if earlier.index?.ending is some(:finished) { return false }
  is_adjacent = later.opening.number - 1 == earlier.opening.number
  if is_adjacent and earlier.next() is some(next) and next != later.tag { return false }

  remembered = later.opening.earlier.first_where(each => each.number == earlier.opening.number)
    else return not is_adjacent
  if remembered.tag != earlier.tag { return false }
  index = earlier.index else return true
  remembered.span == indexes.span_of(index.sections)
}

// Names the drives that aren't among `links`, which have passed `check`.
pub fn missing(links: [Link]) -> List<Text> {
  // If none is named, the drives are numbered 1, 2, 3 and so on, and the last hands over to no
  // other.
  claim if result.is_empty() {
    every i in 0..links.size { links[i].opening.number == i + 1 }
      and not (links.last()?.index?.ending is some(:handoff(_)))
  }

  var found = List<Text>()
  for i, link in links {
    previous = links.get(i - 1)
    if link.opening.number - 1 != (previous?.opening.number else 0) { found += gap(previous, link) }
  }

  if links.last() is some(last) and last.next() is some(next) {
    title = drives.title(last.opening.number + 1, next)
    found.push("missing {title} and any later ones: everything {audit.after(last.reached())}")
  }

  found
}

// The drive after a gap describes the latest drives in it. Any others are known only by the
// stretch that they cover together.
fn gap(before: read Link?, after: Link) -> List<Text> {
  claim not result.is_empty()

  first = (before?.opening.number else 0) + 1
  remembered = after.opening.earlier.filter(each => each.number >= first)
  described = remembered.map(each => "missing {drives.describe(each)}")
  last = (remembered.first()?.number else after.opening.number) - 1
  if last < first and not described.is_empty() { return described }

  which = if last == first { "drive {first}" } else { "drives {first} to {last}" }
  end = if remembered.filter_map(each => each.span).first() is some(span) {
    " and before {span.first}"
  } else if after.opening.boundary() is some(boundary) {
    ", up to {boundary}"
  } else {
    ""
  }

  ["missing {which}: everything {audit.after(before?.reached())}{end}"] + described
}
