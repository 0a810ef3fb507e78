// Keeps other runs and programs away from a drive while this one changes it.
part of writer

const owner_write = 0o200

// A drive that has just become blank is still locked for a moment by the run that prepared it.
const lock_wait = 2s

// A drive that this run alone may change.
type Held { folder: io.Folder, lock: io.Lock, file: io.File }

// A blank drive may still be being copied into the bay.
fn hold_blank(path: Path) -> Held {
  (folder, lock) = lock_at(path, :blank)
  if folder.is_open_for_writing(Stage.blank.file_name) is some(true) {
    fail Refused { message: "another program is writing to it" }
  }

  hold(folder, lock, :blank)
}

fn hold_open(path: Path) -> Held {
  (folder, lock) = lock_at(path, :open)
  undo_partial_seal(folder)
  hold(folder, lock, :open)
}

fn hold(take folder: io.Folder, take lock: io.Lock, stage: Stage) -> Held {
  proved require stage is not :sealed

  file = folder.open_to_write(stage.file_name, create: false)
  lock_file(file, :exclusive)

  // A rename leaves the file's other names as they were, so this one may not show its true stage.
  if file_details.metadata_of(file).links > 1 and drives.has_reached_end_of(stage, file) {
    fail Refused {
      message: "{file.name} is a hard link, and may be an old name of a drive that has gone further",
    }
  }

  Held { folder, lock, file }
}

// A crash may have stopped `seal` just after it changed the mode. A file with another name is left
// alone, since it may be sealed under that one.
fn undo_partial_seal(folder: io.Folder) {
  file = folder.open(Stage.open.file_name)
  details = file_details.metadata_of(file)
  is_read_only = details.mode & owner_write == 0
  if is_read_only and details.links == 1 and drives.has_reached_end_of(:open, file) {
    file_details.set_metadata(folder, Stage.open.file_name, mode: 0o644)
  }
}

// Keeps out a run that has come to the file from another folder, by a hard link. The locked byte is
// past any drive's end, since on SMB a lock keeps out readers too.
fn lock_file(file: io.File, mode: system.Lock) {
  match Disk.lock(file.handle, 1 << 60, 1, mode) {
    :done | :failed(:unsupported) => {}
    :failed(:busy) => fail Refused { message: "another recorder is using {file.name}" }
    :failed(reason) => fail file.error(reason)
  }
}

fn lock_at(path: Path, stage: Stage) -> (io.Folder, io.Lock) {
  folder = io.Folder.open_to_edit(path)
  lock = folder.lock(lock_wait)
  if drives.stage_of(folder) != stage {
    fail Refused { message: "{folder.name} is no longer {stage.name}" }
  }

  (folder, lock)
}

// No run can change this drive until the result is dropped. The drive may be read-only.
pub fn keep_out_recorders(folder: io.Folder) -> (io.Lock, io.File) {
  file = folder.open(drives.stage_in_dive(folder).file_name)
  lock = folder.lock(lock_wait, shared: true) catch io.Error { reason: :busy, .. } {
    fail Refused { message: "another recorder is using {folder.name}" }
  }

  lock_file(file, :shared)
  (lock, file)
}
