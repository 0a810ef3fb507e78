// What a command finds in the bay before it changes anything.
import io
import ./bays { Bay }
import ./clues { Clues }
import ./drives { Drive, Stage }
import ./folders
import ./indexes { Ending }
import ./messages { Refused }
import ./openings { Opening, Summary }
import ./settling { Role, Seen, Verdict }
import ./strangers { UnreadableDrive }

pub data OpenDrive { name: Text, role: Role, ending: Ending?, summary: Summary }

pub data Survey {
  seen: List<Seen> = [],
  open: List<OpenDrive> = [],
  unreadable: List<UnreadableDrive> = [],
}

pub fn Survey.verdict(self, drive: OpenDrive) -> Verdict {
  settling.settle(drive.role, drive.ending, @seen)
}

pub fn Survey.is_given_up(self, drive: OpenDrive) -> Bool {
  settling.is_given_up(drive.role, drive.summary.tag, @seen)
}

pub spec fn Survey.accounts_for_unreadable(self) -> Bool {
  every drive in @unreadable { drive.fate(@seen) is not none }
}

// The drive that the dive is on may be one that can't be read, and then any other would fork it.
pub fn Survey.pass_over_unreadable(self, edit bay: Bay) {
  claim if succeeds { @accounts_for_unreadable() }

  for drive in @unreadable {
    bay.pass_over(
      drive.name,
      drive.fate(@seen) else fail unreadable_refusal(drive.name, drive.reason),
    )
  }
}

pub fn unreadable_refusal(name: Str, reason: Str) -> Refused {
  Refused {
    message: "{name} can't be read, and the dive may be on it ({reason}): carry the dive on with `dive rescue`",
  }
}

// A blank or sealed drive that can't be read counts as absent, which never settles anything.
pub fn survey(edit bay: Bay) -> Survey {
  var found = Survey {}
  for name in bay.names() {
    path = bay.path_of(name)
    listed = folders.stage_in_bay(path) catch e {
      found.add_unreadable(edit bay, name, e.message, is_open: folders.is_open_in_bay(path))
      continue
    }

    stage = listed else continue
    found.add(path, name, stage) catch e {
      found.add_unreadable(edit bay, name, "{e}", is_open: stage is :open)
    }
  }

  found
}

fn Survey.add_unreadable(edit self, edit bay: Bay, name: Str, reason: Str, is_open: Bool?) {
  if is_open is some(false) { return bay.pass_over(name, reason) }
  clues = Clues.of(bay.path_of(name))
  @unreadable.push(UnreadableDrive { name, reason, clues, is_unseen: is_open is none })
}

fn Survey.add(edit self, path: Path, name: Str, stage: Stage) {
  folder = io.Folder.open_to_read(path)
  if stage is :blank {
    blank = drives.load_blank(folder)
    drafted = blank.draft.map(opening => role_in(opening))
    return @seen.push(Seen { name, id: blank.label.tag.id, role: none, drafted })
  }

  drive = drives.load(folder)
  role = role_in(drive.opening)
  @seen.push(seen_in_dive(drive, name))
  if drive.is_sealed { return }

  summary = Summary { number: role.number, tag: drive.label.tag, span: drive.span() }
  @open.push(OpenDrive { name, role, ending: drive.index?.ending, summary })
}

pub fn seen_in_dive(drive: Drive, name: Str) -> Seen {
  Seen {
    name,
    id: drive.label.tag.id,
    role: role_in(drive.opening),
    is_sealed: drive.is_sealed,
    earlier: drive.opening.earlier,
    setbacks: drive.opening.setbacks,
  }
}

pub fn role_in(opening: Opening) -> Role {
  Role { dive_id: opening.dive.id, number: opening.number }
}
