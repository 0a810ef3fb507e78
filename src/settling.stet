// Decides, from the drives alone, what becomes of each drive that a crash has left open.
import ./indexes { Ending }
import ./labels { Tag }
import ./openings { DriveNumber, Summary }
import ./setbacks { Setbacks }

// A drive's place in a dive.
pub data Role { dive_id: u64, number: DriveNumber }

// A drive in the bay. It has no role while it's blank, but may have an opening that's `drafted` for
// one.
pub data Seen {
  name: Text,
  id: u64,
  role: Role?,
  is_sealed: Bool = false,
  drafted: Role? = none,
  earlier: List<Summary> = [],
  setbacks: Setbacks = Setbacks {},
}

// The role counts too, since a copy of the drive's blank file may have begun another dive.
pub fn is_given_up(role: Role, tag: Tag, bay: [Seen]) -> Bool {
  bay.any(
    other => other.role?.dive_id == role.dive_id
      and other.setbacks.note_of(role.number, tag) is not none
  )
}

pub type Verdict =
  | resume            // The next record is this drive's.
  | seal              // This drive has had its last record.
  | needs(next: Tag)  // Only the drive that it was handing over to can tell.

pub spec fn is_later_in_dive(other: Seen, role: Role) -> Bool {
  other.role is some(its) and its.dive_id == role.dive_id and its.number > role.number
}

spec fn comes_next(its: Role?, role: Role) -> Bool {
  its is some(next) and next.dive_id == role.dive_id and next.number == role.number + 1
}

// `ending` is from the open drive's index, if it has got as far as having one.
pub fn settle(role: Role, ending: Ending?, bay: [Seen]) -> Verdict {
  claim if ending is none { result is :resume }
  claim if ending is some(:finished) { result is :seal }

  // A drive that began a handoff takes no more records unless the next is seen not to have taken
  // over. A copy has its id too, so it's known by the opening that the handoff wrote to it.
  claim if ending is some(:handoff(next)) and result is :resume {
    bay.any(other => other.id == next.id and other.role is none and comes_next(other.drafted, role))
      and not bay.any(other => other.id == next.id and is_later_in_dive(other, role))
  }

  // Nor is it sealed, which would strand the dive, unless a later drive is seen to have done so.
  claim if ending is some(:handoff(_)) and result is :seal {
    bay.any(other => is_later_in_dive(other, role))
  }

  // With both drives in the bay, a handoff is always settled.
  claim if ending is some(:handoff(next))
      and bay.any(
        other => other.id == next.id and comes_next(other.role else other.drafted, role)
      ) {
    result is not :needs(_)
  }

  next = match ending {
    none => return :resume
    some(:finished) => return :seal
    some(:handoff(tag)) => tag
  }

  if bay.any(other => shows_takeover(other, role, next)) { return :seal }
  if bay.any(other => shows_no_takeover(other, role, next)) { :resume } else { :needs(next) }
}

fn shows_no_takeover(other: Seen, role: Role, next: Tag) -> Bool {
  its = other.drafted else return false
  other.id == next.id
    and other.role is none
    and its.dive_id == role.dive_id
    and its.number - role.number == 1
}

// The next drive may itself have gone ashore, and then any drive after it is as good a witness.
fn shows_takeover(other: Seen, role: Role, next: Tag) -> Bool {
  its = other.role else return false
  steps = its.number - role.number
  its.dive_id == role.dive_id and (steps > 1 or (steps == 1 and other.id == next.id))
}

// Finds a drive that has gone further than the open one in this role. Its records would be recorded
// twice if that were resumed, as when it's an old copy or its index has decayed.
pub fn overtaker(role: Role, bay: [Seen]) -> Seen? {
  bay.first_where(
    other => other.role is some(its)
      and its.dive_id == role.dive_id
      and (its.number > role.number or (its.number == role.number and other.is_sealed))
  )
}
