// Takes up the bay's dive for `record` and `finish`, and completes or undoes whatever handoff a
// crash has interrupted.
import ./bays { Bay }
import ./drives { ReadFailure }
import ./messages { Refused, announce }
import ./settling
import ./surveys { OpenDrive, Survey, survey }
import ./writer { Writer }

spec fn may_resume(found: Survey, drive: OpenDrive, is_next_lost: Bool) -> Bool {
  found.verdict(drive) is :resume or (is_next_lost and found.verdict(drive) is :needs(_))
}

// Returns the drive that the next record belongs to, or none if this has completed the dive's end.
// `is_next_lost` is the crew's word that the drive which a handoff was going to has no records.
pub fn recover(edit bay: Bay, is_next_lost: Bool) -> Writer? {
  // Each drive is dealt with as the rule decides, and only one is resumed.
  claim before resume(_, drive) {
    any survey returned surveyed { may_resume(surveyed, drive, is_next_lost) }
  }

  claim before seal(_, drive) {
    any survey returned surveyed { surveyed.verdict(drive) is :seal }
  }

  claim before resume(_, _) { resume never called and seal never called }

  // A drive that another in the bay remembers as given up is neither resumed nor sealed.
  claim before resume(_, drive) {
    any survey returned surveyed { not surveyed.is_given_up(drive) }
  }

  claim before seal(_, drive) {
    any survey returned surveyed { not surveyed.is_given_up(drive) }
  }

  // Nor is one resumed whose place in the dive another drive in the bay has sealed or passed.
  claim before resume(_, drive) {
    any survey returned surveyed {
      every other in surveyed.seen {
        not settling.is_later_in_dive(other, drive.role)
          and not (other.is_sealed and other.role == drive.role)
      }
    }
  }

  // Nothing is changed while an open drive can't be read, unless the dive is known to have left it.
  claim before resume(_, _) {
    any survey returned surveyed { surveyed.accounts_for_unreadable() }
  }

  claim before seal(_, _) {
    any survey returned surveyed { surveyed.accounts_for_unreadable() }
  }

  // A dive is only said to be finished once a drive whose index ends it has been sealed.
  claim if succeeds and result is none {
    any seal(_, drive) returned _ { drive.ending is some(:finished) }
  }

  found = survey(edit bay)
  found.pass_over_unreadable(edit bay)
  var to_resume = List<OpenDrive>(), to_seal = List<OpenDrive>()
  for drive in found.open {
    if found.is_given_up(drive) {
      bay.pass_over(drive.name, drives.was_given_up(drive.role.number, drive.summary.tag))
      continue
    }

    match found.verdict(drive) {
      :resume => to_resume.push(drive)
      :seal => to_seal.push(drive)
      :needs(_) if is_next_lost => to_resume.push(drive)
      :needs(next) => fail Refused {
        message: "{drive.name} was handing over to {next.name}: put that drive back, or carry the dive on with `dive rescue`. "
          + "--next-is-lost is only right if nothing was recorded on {next.name}",
      }
    }
  }

  if to_resume is [first, second, ..] {
    fail Refused { message: "{first.name} and {second.name} are both open: take one out" }
  }

  if to_resume.first() is some(drive)
      and settling.overtaker(drive.role, found.seen) is some(other) {
    fail Refused {
      message: "{drive.name} is open, but its dive has gone further on {other.name}: take one out",
    }
  }

  // Resuming comes first, because it makes sure that a takeover is on the disk.
  current = if to_resume.first() is some(drive) { some(resume(bay, drive)) } else { none }
  for i, drive in to_seal {
    invariant if current is none and any done in 0..i { to_seal[done].ending is some(:finished) } {
      any seal(_, sealed) returned _ { sealed.ending is some(:finished) }
    }

    seal(bay, drive) catch Refused(e) {
      if current is none { fail e }
      bay.pass_over(drive.name, e.message)
    }
  }

  if current is none and not to_seal.any(drive => drive.ending is some(:finished)) {
    fail Refused { message: "the bay has no open drive" }
  }

  current
}

fn resume(bay: Bay, drive: OpenDrive) -> Writer {
  resumed = writer.resume(bay.path_of(drive.name)) catch ReadFailure(e) {
    fail surveys.unreadable_refusal(drive.name, "{e}")
  }

  if drive.ending is some(:handoff(next)) { announce("undid the handoff to {next.name}") }
  resumed
}

fn seal(bay: Bay, drive: OpenDrive) {
  writer.seal_closed(bay.path_of(drive.name))
  announce("sealed {drives.describe(drive.summary)}")
}
