// What a drive and a handoff have to keep to, and what follows for a whole dive if they all do.
import ./context { stands_for }
import ./openings { Opening }
import ./records { Record }

pub spec fn rises(stream: [Record]) -> Bool {
  every j in 0..stream.size {
    every i in 0..j { stream[i].at.number < stream[j].at.number }
  }
}

// A drive's own records are in order, and all come after its overlap.
pub spec fn may_own(opening: Opening, owned: [Record]) -> Bool {
  rises(owned)
    and if opening.overlap.last() is some(boundary) {
      every record in owned { boundary.at.number < record.at.number }
    }
}

// `next` begins just where the drive with this opening and these records ends.
pub spec fn takes_over(next: Opening, opening: Opening, owned: [Record]) -> Bool {
  next.dive == opening.dive
    and next.number == opening.number + 1
    and identical(next.overlap.last(), (opening.overlap + owned).last())
    and stands_for(next.context + next.overlap, opening.context + opening.overlap + owned)
}

// One drive's part of a dive.
pub spec data Part { opening: Opening, owned: List<Record> }

pub spec fn is_dive(parts: [Part]) -> Bool {
  not parts.is_empty()
    and parts[0].opening.context.is_empty()
    and parts[0].opening.overlap.is_empty()
    and (every part in parts { may_own(part.opening, part.owned) })
    and (every i in 1..parts.size {
      takes_over(parts[i].opening, parts[i - 1].opening, parts[i - 1].owned)
    })
}

// The records of the first `count` drives.
pub spec fn stream_of(parts: [Part], count: Int) -> [Record] {
  if 0 < count <= parts.size { stream_of(parts, count - 1) + parts[count - 1].owned } else { [] }
}

pub proof fn drives_share_the_stream(parts: [Part], at: Int) {
  require is_dive(parts), 0 <= at < parts.size

  // No record is on two drives, or twice on one, or out of order.
  claim rises(stream_of(parts, at + 1))

  // Each drive begins where the dive had got to, with what all the drives before it left in force.
  spec opening = parts[at].opening
  claim identical(opening.overlap.last(), stream_of(parts, at).last())
  claim stands_for(opening.context + opening.overlap, stream_of(parts, at))

  if at > 0 {
    drives_share_the_stream(parts, at - 1)
    previous = parts[at - 1]
    context.still_stands_for(
      previous.opening.context + previous.opening.overlap,
      stream_of(parts, at - 1),
      previous.owned,
    )
  }
}
