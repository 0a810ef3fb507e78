// Deals with the open drives that a command finds in the bay, and completes or undoes whatever
// handoff a crash has interrupted.
import io
import ./bays { Bay }
import ./clues { Clues }
import ./drives { Drive, Stage, ReadFailure }
import ./folders
import ./indexes { Ending }
import ./messages { Refused, announce }
import ./openings { Opening, Summary }
import ./settling { Role, Seen, Verdict }
import ./strangers { UnreadableDrive }
import ./writer { Writer }

data OpenDrive { name: Text, role: Role, ending: Ending?, summary: Summary }

data Survey {
  seen: List<Seen> = [],
  open: List<OpenDrive> = [],
  unreadable: List<UnreadableDrive> = [],
}

fn Survey.verdict(self, drive: OpenDrive) -> Verdict {
  settling.settle(drive.role, drive.ending, @seen)
}

fn Survey.is_given_up(self, drive: OpenDrive) -> Bool {
  settling.is_given_up(drive.role, drive.summary.tag, @seen)
}

spec fn Survey.accounts_for_unreadable(self) -> Bool {
  every drive in @unreadable { drive.fate(@seen) is not none }
}

// The drive that the dive is on may be one that can't be read, and then any other would fork it.
fn Survey.pass_over_unreadable(self, edit bay: Bay) {
  claim if succeeds { @accounts_for_unreadable() }

  for drive in @unreadable {
    bay.pass_over(drive.name, drive.fate(@seen) else fail may_hold_dive(drive.name, drive.reason))
  }
}

fn may_hold_dive(name: Str, reason: Str) -> Refused {
  Refused {
    message: "{name} can't be read, and the dive may be on it ({reason}): carry the dive on with `dive rescue`",
  }
}

spec fn Survey.may_resume(self, drive: OpenDrive, is_next_lost: Bool) -> Bool {
  @verdict(drive) is :resume or (is_next_lost and @verdict(drive) is :needs(_))
}

// Returns the drive that the next record belongs to, or none if this has completed the dive's end.
// `is_next_lost` is the crew's word that the drive which a handoff was going to has no records.
pub fn recover(edit bay: Bay, is_next_lost: Bool) -> Writer? {
  // Each drive is dealt with as the rule decides, and only one is resumed.
  claim before resume(_, drive) {
    any survey returned surveyed { surveyed.may_resume(drive, is_next_lost) }
  }

  claim before seal(_, drive) {
    any survey returned surveyed { surveyed.verdict(drive) is :seal }
  }

  claim before resume(_, _) { resume never called and seal never called }

  // A drive that another in the bay remembers as given up is neither resumed nor sealed.
  claim before resume(_, drive) {
    any survey returned surveyed { not surveyed.is_given_up(drive) }
  }

  claim before seal(_, drive) {
    any survey returned surveyed { not surveyed.is_given_up(drive) }
  }

  // Nor is one resumed whose place in the dive another drive in the bay has sealed or passed.
  claim before resume(_, drive) {
    any survey returned surveyed {
      every other in surveyed.seen {
        not settling.is_later_in_dive(other, drive.role)
          and not (other.is_sealed and other.role == drive.role)
      }
    }
  }

  // Nothing is changed while an open drive can't be read, unless the dive is known to have left it.
  claim before resume(_, _) {
    any survey returned surveyed { surveyed.accounts_for_unreadable() }
  }

  claim before seal(_, _) {
    any survey returned surveyed { surveyed.accounts_for_unreadable() }
  }

  // A dive is only said to be finished once a drive whose index ends it has been sealed.
  claim if succeeds and result is none {
    any seal(_, drive) returned _ { drive.ending is some(:finished) }
  }

  found = survey(edit bay)
  found.pass_over_unreadable(edit bay)
  var to_resume = List<OpenDrive>(), to_seal = List<OpenDrive>()
  for drive in found.open {
    if found.is_given_up(drive) {
      bay.pass_over(drive.name, drives.was_given_up(drive.role.number, drive.summary.tag))
      continue
    }

    match found.verdict(drive) {
      :resume => to_resume.push(drive)
      :seal => to_seal.push(drive)
      :needs(_) if is_next_lost => to_resume.push(drive)
      :needs(next) => fail Refused {
        message: "{drive.name} was handing over to {next.name}: put that drive back, or carry the dive on with `dive rescue`. "
          + "--next-is-lost is only right if nothing was recorded on {next.name}",
      }
    }
  }

  if to_resume is [first, second, ..] {
    fail Refused { message: "{first.name} and {second.name} are both open: take one out" }
  }

  if to_resume.first() is some(drive)
      and settling.overtaker(drive.role, found.seen) is some(other) {
    fail Refused {
      message: "{drive.name} is open, but its dive has gone further on {other.name}: take one out",
    }
  }

  // Resuming comes first, because it makes sure that a takeover is on the disk.
  current = if to_resume.first() is some(drive) { some(resume(bay, drive)) } else { none }
  for i, drive in to_seal {
    invariant if current is none and any done in 0..i { to_seal[done].ending is some(:finished) } {
      any seal(_, sealed) returned _ { sealed.ending is some(:finished) }
    }

    seal(bay, drive) catch Refused(e) {
      if current is none { fail e }
      bay.pass_over(drive.name, e.message)
    }
  }

  if current is none and not to_seal.any(drive => drive.ending is some(:finished)) {
    fail Refused { message: "the bay has no open drive" }
  }

  current
}

fn resume(bay: Bay, drive: OpenDrive) -> Writer {
  resumed = writer.resume(bay.path_of(drive.name)) catch ReadFailure(e) {
    fail may_hold_dive(drive.name, "{e}")
  }

  if drive.ending is some(:handoff(next)) { announce("undid the handoff to {next.name}") }
  resumed
}

fn seal(bay: Bay, drive: OpenDrive) {
  writer.seal_closed(bay.path_of(drive.name))
  announce("sealed {drives.describe(drive.summary)}")
}

// Refuses a new dive while the bay has an open drive that the last one may still be on.
pub fn check_start(edit bay: Bay) {
  if not bay.names().any(name => folders.is_open_in_bay(bay.path_of(name)) else true) { return }

  found = survey(edit bay)
  found.pass_over_unreadable(edit bay)
  for drive in found.open {
    if not found.is_given_up(drive) {
      fail Refused { message: "{drive.name} is still open: finish its dive first" }
    }

    bay.pass_over(drive.name, drives.was_given_up(drive.role.number, drive.summary.tag))
  }
}

// What the bay shows of the drive that a rescue is from. If the drive `is_resumable`, `recover`
// takes it up unless it's damaged.
pub data Standing { verdict: Verdict, is_resumable: Bool, strangers: List<UnreadableDrive> }

// Refuses a rescue from the drive at `path` if the bay shows that it isn't its dive's latest, or
// would be left with two drives to record on.
pub fn check_rescue(edit bay: Bay, drive: Drive, path: Path) -> Standing {
  var found = survey(edit bay)
  role = role_in(drive.opening)
  others = found.seen.filter(other => not (drive.is_sealed and other.role == role))
  if settling.overtaker(role, others) is some(other) {
    fail Refused {
      message: "{drive.title()} isn't the latest: its dive has gone further on {other.name}",
    }
  }

  found.seen.push(seen_in_dive(drive, drive.place))
  for other in found.unreadable { bay.pass_over(other.name, other.reason) }
  var is_in_bay = false
  for other in found.open {
    if found.is_given_up(other) { continue }
    if not io.is_same_file(bay.path_of(other.name), path) {
      fail Refused { message: "{other.name} is still open, and isn't given up: take it out" }
    }

    is_in_bay = true
  }

  verdict = settling.settle(role, drive.index?.ending, found.seen)
  unknown = strangers.in_bay(found.unreadable, found.seen)
  Standing {
    verdict,
    is_resumable: is_in_bay and verdict is :resume and unknown.is_empty(),
    strangers: unknown,
  }
}

// A blank or sealed drive that can't be read counts as absent, which never settles anything.
fn survey(edit bay: Bay) -> Survey {
  var found = Survey {}
  for name in bay.names() {
    path = bay.path_of(name)
    listed = folders.stage_in_bay(path) catch e {
      found.add_unreadable(edit bay, name, e.message, is_open: folders.is_open_in_bay(path))
      continue
    }

    stage = listed else continue
    found.add(path, name, stage) catch e {
      found.add_unreadable(edit bay, name, "{e}", is_open: stage is :open)
    }
  }

  found
}

fn Survey.add_unreadable(edit self, edit bay: Bay, name: Str, reason: Str, is_open: Bool?) {
  if is_open is some(false) { return bay.pass_over(name, reason) }
  clues = Clues.of(bay.path_of(name))
  @unreadable.push(UnreadableDrive { name, reason, clues, is_unseen: is_open is none })
}

fn Survey.add(edit self, path: Path, name: Str, stage: Stage) {
  folder = io.Folder.open_to_read(path)
  if stage is :blank {
    blank = drives.load_blank(folder)
    drafted = blank.draft.map(opening => role_in(opening))
    return @seen.push(Seen { name, id: blank.label.tag.id, role: none, drafted })
  }

  drive = drives.load(folder)
  role = role_in(drive.opening)
  @seen.push(seen_in_dive(drive, name))
  if drive.is_sealed { return }

  summary = Summary { number: role.number, tag: drive.label.tag, span: drive.span() }
  @open.push(OpenDrive { name, role, ending: drive.index?.ending, summary })
}

fn seen_in_dive(drive: Drive, name: Str) -> Seen {
  Seen {
    name,
    id: drive.label.tag.id,
    role: role_in(drive.opening),
    is_sealed: drive.is_sealed,
    earlier: drive.opening.earlier,
    setbacks: drive.opening.setbacks,
  }
}

fn role_in(opening: Opening) -> Role { Role { dive_id: opening.dive.id, number: opening.number } }
