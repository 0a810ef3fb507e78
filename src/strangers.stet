// A drive is unreadable if its label or its opening can't be read, and then its place in a dive is
// unknown. It's a *stranger* if no readable drive accounts for it, so that it may have records that
// nothing else knows of. That has these effects:
//
// - `record`, `finish` and `start` refuse a bay that has an open stranger.
// - `rescue` gives it up, and counts its records as lost. `Setbacks.give_up` keeps that for later.
// - Ashore, a stranger may have come after any rescue. See `Source.may_follow_stranger`.
import ./clues { Clues }
import ./drives
import ./labels { Tag }
import ./sets { Source }
import ./settling { Seen }

// An open drive in the bay. One that `is_unseen` only may be, since its folder can't be looked
// into.
pub data UnreadableDrive { name: Text, reason: Text, clues: Clues, is_unseen: Bool }

// Says how the dive has left this drive, or returns none for a stranger. A folder's name can't show
// a takeover, since the crew may give the next drive the name of one that has gone ashore.
pub fn UnreadableDrive.fate(self, bay: [Seen]) -> Text? {
  for other in bay {
    lost = other.setbacks.given_up.first_where(each => @may_be(each.tag)) else continue
    is_numbered = other.earlier.any(each => each.tag == lost.tag)
    return if is_numbered { drives.was_given_up(lost.number, lost.tag) } else { "it was given up" }
  }

  for other in bay {
    ended = other.earlier.first_where(each => @clues.point_to(each.tag)) else continue
    return "{drives.title(ended.number, ended.tag)} was taken over, and can't be read"
  }

  none
}

pub fn UnreadableDrive.may_be(self, tag: Tag) -> Bool { @clues.suggest(tag, @name) }

pub fn in_bay(unreadable: [UnreadableDrive], bay: [Seen]) -> List<UnreadableDrive> {
  unreadable.filter(drive => drive.fate(bay) is none)
}

// Ashore, a folder may have any name, so only the drive's own bytes can tell which it is.
pub fn any_in_set(unreadable: [Clues], set: [Source]) -> Bool {
  unreadable.any(its => not set.any(source => source.link.tags().any(tag => its.point_to(tag))))
}
