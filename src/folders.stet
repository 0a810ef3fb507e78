// Looks into a folder that may be a drive, and decides what it means if that fails.
import io
import ./drives { Stage }
import ./messages { Refused }

// A file system keeps this folder for itself, and only lets root look into it.
pub const lost_and_found = "lost+found"

type Obstacle =
  | no_folder     // There's nothing there, or a plain file.
  | special_file  // There's a pipe, a device or a link that leads nowhere.
  | unseen        // There may be a folder, and so a drive.

fn Obstacle.of(failure: io.Error) -> Obstacle {
  match failure.reason {
    :missing | :not_folder => :no_folder
    :not_file | :invalid => :special_file
    else => :unseen
  }
}

// Returns none if this plainly isn't a drive. Any other failure is worth a warning, since the crew
// may have meant it for one.
pub fn stage_in_bay(path: Path) -> Stage? {
  drives.stage_of(io.Folder.open_to_read(path)) catch e {
    if Obstacle.of(e) is :no_folder { return none }
    fail Refused { message: e.unquoted() }
  }
}

// Returns none if there's no telling. The open file is looked for first, so that a fault in a
// sealed one doesn't stop the recorder.
pub fn is_open_in_bay(path: Path) -> Bool? {
  {
    folder = io.Folder.open_to_read(path)
    return folder.exists(Stage.open.file_name) and not folder.exists(Stage.sealed.file_name)
  } catch e {
    if Obstacle.of(e) is :unseen and not leads_out_of_bay(path, e) { none } else { false }
  }
}

// The recorder can't follow such a link, so the dive can't be on it.
fn leads_out_of_bay(path: Path, failure: io.Error) -> Bool {
  if failure.reason is not :denied { return false }
  found = io.stat_no_follow(path) catch _ { return false }
  found?.kind is some(:link)
}

// Ashore, a sealed drive counts as well as an open one, and a link may lead anywhere.
pub fn may_be_in_dive(path: Path) -> Bool {
  stage = drives.stage_of(io.Folder.open_to_read(path)) catch e {
    return Obstacle.of(e) is :unseen and not is_lost_and_found(path)
  }

  stage is some(:open | :sealed)
}

// `Bay.names` leaves that folder out, but `dive join bay/*` names it.
fn is_lost_and_found(path: Path) -> Bool { path.display().contains(lost_and_found) }
