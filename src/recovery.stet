// Completes or undoes whatever handoff a crash has interrupted.
import io
import ./bays { Bay }
import ./drives { Stage }
import ./indexes { Ending }
import ./messages { Refused, announce }
import ./openings { Summary }
import ./settling { Role, Seen }
import ./writer { Writer }

data OpenDrive { name: Text, role: Role, ending: Ending?, summary: Summary }
data Survey { seen: List<Seen> = [], open: List<OpenDrive> = [] }

// Returns the drive that the next record belongs to, or none if this has completed the dive's end.
// `is_next_lost` is the crew's word that the drive which a handoff was going to has no records.
pub fn recover(edit bay: Bay, is_next_lost: Bool) -> Writer? {
  found = survey(edit bay)
  if found.open.is_empty() { fail Refused { message: "the bay has no open drive" } }

  var to_resume = List<OpenDrive>(), to_seal = List<OpenDrive>()
  for drive in found.open {
    match settling.settle(drive.role, drive.ending, found.seen) {
      :resume => to_resume.push(drive)
      :seal => to_seal.push(drive)
      :needs(_) if is_next_lost => to_resume.push(drive)
      :needs(next) => fail Refused {
        message: "{drive.name} was handing over to {next.name}: put that drive back, or pass --next-is-lost",
      }
    }
  }

  if to_resume is [first, second, ..] {
    fail Refused { message: "{first.name} and {second.name} are both open: take one out" }
  }

  // Resuming comes first, because it makes sure that a takeover is on the disk.
  current = if to_resume.first() is some(drive) { some(resume(bay, drive)) } else { none }
  for drive in to_seal {
    writer.seal_closed(bay.path_of(drive.name)) catch Refused(e) {
      if current is none { fail e }
      bay.pass_over(drive.name, e.message)
      continue
    }

    announce("sealed {drives.describe(drive.summary)}")
  }

  current
}

fn resume(bay: Bay, drive: OpenDrive) -> Writer {
  resumed = writer.resume(bay.path_of(drive.name))
  if drive.ending is some(:handoff(next)) { announce("undid the handoff to {next.name}") }
  resumed
}

// A drive that can't be read counts as absent, which never settles anything.
fn survey(edit bay: Bay) -> Survey {
  var found = Survey {}
  for (name, stage) in bay.drives() {
    found.add(bay.path_of(name), name, stage) catch e { bay.pass_over(name, "{e}") }
  }

  found
}

fn Survey.add(edit self, path: Path, name: Str, stage: Stage) {
  folder = io.Folder.open_to_read(path)
  if stage is :blank {
    return @seen.push(Seen { id: drives.blank_label(folder).tag.id, role: none })
  }

  drive = drives.load(folder)
  role = Role { dive_id: drive.opening.dive.id, number: drive.opening.number }
  @seen.push(Seen { id: drive.label.tag.id, role })
  if drive.is_sealed { return }

  span = if drive.index is some(index) { indexes.span_of(index.sections) } else { none }
  summary = Summary { number: role.number, tag: drive.label.tag, span }
  @open.push(OpenDrive { name, role, ending: drive.index?.ending, summary })
}
