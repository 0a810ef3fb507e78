// Works out whether a set of drives can be part of one dive.
import ./drives { Drive }
import ./indexes { Index, Span }
import ./labels { Tag }
import ./messages { Refused }
import ./openings { Opening, Summary }
import ./records { Position }

// What a drive says of its place in a dive. `span` is that of the records in its index.
pub data Link { place: Text, tag: Tag, opening: Opening, index: Index?, span: Span? }

pub fn Link.of(drive: Drive) -> Link {
  Link {
    place: drive.place,
    tag: drive.label.tag,
    opening: drive.opening,
    index: drive.index,
    span: drive.span(),
  }
}

pub fn Link.next(self) -> Tag? {
  if @index?.ending is some(:handoff(next)) { next } else { none }
}

// Where the stream had got to when this drive was closed, or opened if it has no index.
pub fn Link.reached(self) -> Position? { @span?.last else @opening.boundary() }

// What this drive's opening says of an earlier one.
pub fn Link.memory_of(self, number: Int) -> Summary? {
  @opening.earlier.first_where(each => each.number == number)
}

// The drives that this one names, with itself.
pub fn Link.tags(self) -> List<Tag> {
  var tags = @opening.earlier.map(each => each.tag) + [@tag]
  if @next() is some(next) { tags.push(next) }
  tags
}

// Each names the other, and they agree about the earlier one's records and where those end.
pub spec fn hands_over(earlier: Link, later: Link) -> Bool {
  index = earlier.index else return false
  remembered = later.memory_of(earlier.opening.number) else return false
  index.ending == :handoff(later.tag)
    and remembered.tag == earlier.tag
    and later.opening.dive.id == earlier.opening.dive.id
    and later.opening.number == earlier.opening.number + 1
    and remembered.span == earlier.span
    and later.opening.boundary() == (earlier.span?.last else earlier.opening.boundary())
}

// The later drive remembers that a rescue gave up the earlier one.
pub spec fn gave_up(earlier: Link, later: Link) -> Bool {
  later.opening.setbacks.note_of(earlier.opening.number, earlier.tag) is not none
    and later.opening.dive.id == earlier.opening.dive.id
    and later.opening.number > earlier.opening.number
}

// Refuses drives that can't all be part of one dive. `links` is sorted by drive number.
pub fn check(links: [Link]) {
  claim if every i in 1..links.size {
    hands_over(links[i - 1], links[i]) or gave_up(links[i - 1], links[i])
  } {
    succeeds
  }

  // No drive follows a dive's last, and neighbours agree about their handoff, unless one was given
  // up.
  claim if succeeds {
    every i in 1..links.size {
      (earlier, later) = (links[i - 1], links[i])
      if earlier.index is some(index) and not gave_up(earlier, later) {
        index.ending is not :finished
          and (later.opening.number > earlier.opening.number + 1 or hands_over(earlier, later))
      }
    }
  }

  // No stretch of the dive is there twice, and none is another dive's.
  claim if succeeds {
    every i in 1..links.size {
      links[i - 1].opening.number < links[i].opening.number
        and links[i - 1].opening.dive.id == links[i].opening.dive.id
    }
  }

  for i in 1..links.size {
    if mismatch(links[i - 1], links[i]) is some(reason) {
      fail Refused { message: "{links[i - 1].place} and {links[i].place} {reason}" }
    }
  }
}

fn mismatch(earlier: Link, later: Link) -> Text? {
  if earlier.opening.dive.id != later.opening.dive.id { return "are from different dives" }
  if earlier.opening.number >= later.opening.number {
    return "are both drive {later.opening.number}"
  }

  if can_follow(earlier, later) { none } else { "disagree about the handoff between them" }
}

fn can_follow(earlier: Link, later: Link) -> Bool {
  // A given-up drive may have gone on, and been sealed, without the rescue's knowing.
  if later.opening.setbacks.note_of(earlier.opening.number, earlier.tag) is not none { return true }

  if earlier.index?.ending is some(:finished) { return false }
  is_adjacent = later.opening.number - 1 == earlier.opening.number
  if is_adjacent and earlier.next() is some(next) and next != later.tag { return false }

  remembered = later.memory_of(earlier.opening.number) else return not is_adjacent
  if remembered.tag != earlier.tag { return false }
  if earlier.index is none { return true }
  if is_adjacent and later.opening.boundary() != earlier.reached() { return false }
  remembered.span == earlier.span
}
