// Finds the drives among the folders that `join` or `read` is given, and puts them in order.
import io
import ./chain { Link }
import ./clues { Clues }
import ./drives { Drive, ReadFailure }
import ./folders
import ./messages { Refused }
import ./records { Position }
import ./strangers

pub data Source {
  path: Path,
  link: Link,
  first: Position? = none,  // the drive's first record, if that's known
  fault: io.Error? = none,  // why that couldn't be looked for

  // Whether the drive remembers a rescue, and the set has a stranger. An earlier try at that rescue
  // may have opened the stranger, and then no drive knows what was recorded on it.
  may_follow_stranger: Bool = false,
}

// A failed read isn't tried again, since a given-up drive may have given the same records by now.
pub fn Source.load(self) -> Drive {
  if @fault is some(cause) { fail cause }
  drives.load(io.Folder.open_to_read(@path))
}

// Returns the drives that can be read, and what's known of any others.
pub fn in_dive_order(paths: [Path]) -> (List<Source>, List<Clues>) {
  var sources = List<Source>(), unreadable = List<Clues>()
  for path in paths {
    source = source_at(path) catch e {
      messages.warn("{e}")
      if folders.may_be_in_dive(path) { unreadable.push(Clues.of(path)) }
      continue
    }

    sources.push(source else continue)
  }

  if sources.is_empty() {
    fail Refused { message: "none of these drives holds a dive" }
  }

  if strangers.any_in_set(unreadable, sources) {
    for edit source in sources {
      source.may_follow_stranger = not source.link.opening.setbacks.given_up.is_empty()
    }
  }

  (sources.sorted_by(source => source.link.opening.number), unreadable)
}

// Returns none for a blank drive. The file isn't kept open, since a dive may have more drives than
// a process may have files.
fn source_at(path: Path) -> Source? {
  folder = io.Folder.open_to_read(path)
  if drives.stage_of(folder) is some(:blank) { return none }
  drive = drives.load(folder)
  link = Link.of(drive)
  if drive.index is not none or drive.opening.setbacks.given_up.is_empty() {
    return Source { path, first: link.span?.first, link }
  }

  // A given-up drive's records are only joined up to this one.
  first = drive.first_record() catch ReadFailure(e) { return Source { path, link, fault: e.cause } }
  Source { path, link, first }
}
