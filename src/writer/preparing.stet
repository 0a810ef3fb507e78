// Makes a folder into a blank drive.
part of writer

const unfinished_name = "dive.new"

// Makes an empty folder into a blank drive, or gives a blank drive a new label.
pub fn prepare(path: Path, label: Label) {
  frame = label.frame()
  if Space.of(label.capacity, frame.size) is none {
    fail Refused { message: "{label.capacity} bytes can't hold even a label and an index" }
  }

  folder = io.Folder.open_or_create(path)
  _lock = folder.lock(lock_wait)
  for name in folder.list_names() {
    if not [Stage.blank.file_name, unfinished_name, folders.lost_and_found].has(name) {
      fail Refused { message: "{folder.name} isn't empty: it has {name}" }
    }
  }

  folder.remove(Stage.blank.file_name)
  folder.remove(unfinished_name)
  file = folder.create_new(unfinished_name, replacing: none)
  {
    reserve(file, label.capacity)
    file.write_at(0, frame)
    folder.rename(unfinished_name, Stage.blank.file_name)
  } catch e {
    folder.remove(unfinished_name)
    fail e
  }
}
