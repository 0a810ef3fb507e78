// Writes an opening to a blank drive, and then makes that drive the open one.
part of writer

// A drive that has its opening, but is still blank, so that nothing depends on it yet.
pub type Draft { pub readonly drive: Writer }
  claim @drive.owned().is_empty()

// Writes an opening to a blank drive. `opening_for` is given the drive's size. The drive is refused
// if `first`, the record that's waiting for it, wouldn't fit as well.
pub fn draft(path: Path, first: read Record?, opening_for: fn(Size) -> Opening) -> Draft {
  held = hold_blank(path)
  (label, label_end) = drives.read_label(held.file)

  // If a whole drive's room hasn't been set aside, its file ends with its last frame.
  size = held.file.size()
  if size < label.capacity and size != drives.end_of_blank(held.file, label, label_end) {
    fail Refused {
      message: "it's shorter than its label says: if it isn't being copied in, prepare it again",
    }
  }

  write_opening(held, label, label_end, opening_for(label.capacity), first)
}

fn write_opening(
  take held: Held,
  label: Label,
  label_end: Size,
  take opening: Opening,
  first: read Record?,
) -> Draft {
  claim if succeeds { identical(result.drive.opening, old opening) }
  claim if succeeds { result.drive.receipts is not none }

  // The receipts and the opening are on the disk, and the drive's batches will follow them.
  claim if succeeds {
    drive = result.drive
    key = drive.label.tag.id
    any write_durably(file, write) returned _ {
      file.name == drive.held.file.name
        and write.at + write.bytes.size == drive.space.end
        and write.bytes
          == receipts.initial(key, write.at, drive.opening.boundary()).1
            + frames.encode(:opening, key, write.at + receipts.room, drive.opening.encode())
    }
  }

  if opening.earlier.any(earlier => earlier.tag.id == label.tag.id) {
    fail Refused { message: "it's a copy of {label.tag.name}, so prepare it again" }
  }

  carried = opening.section_name() else ""
  (issued, receipt_frames) = receipts.initial(label.tag.id, label_end, opening.boundary())
  opening_at = label_end + receipts.room
  frame = frames.encode(:opening, label.tag.id, opening_at, opening.encode())
  space = Space.of(label.capacity, opening_at + frame.size)
    else fail Refused { message: "it's too small for an opening of {frame.size} bytes" }

  if first is some(record) and space.cost(record, carried) > space.free() {
    needed = label.capacity + space.cost(record, carried) - space.free()
    fail Refused { message: "record {record.at.number} needs a drive of {needed} bytes" }
  }

  make_room(held.file, label, label_end)
  write_durably(held.file, Write { at: label_end, bytes: receipt_frames + frame })
  Draft {
    drive: Writer { held, label, tail: opening.tail(), opening, space, carried, receipts: issued },
  }
}

type BlankFile =
  | unreserved  // It ends with its last frame, as on a file system without `fallocate`.
  | fresh       // It has its full length, and is as `prepare` left it.
  | drafted     // It has its full length, and some or all of an earlier draft.

fn BlankFile.of(file: io.File, label: Label, label_end: Size) -> BlankFile {
  if file.size() < label.capacity { return :unreserved }
  after_label = file.read_exact(label_end, receipts.room) else return :drafted
  if after_label.all(byte => byte == 0) { :fresh } else { :drafted }
}

// Sets aside a blank drive's room, and erases what may follow its frames. No crash may leave it
// with a length that looks like an unfinished copy's.
fn make_room(file: io.File, label: Label, label_end: Size) {
  match BlankFile.of(file, label, label_end) {
    :fresh => return reserve(file, label.capacity)
    :unreserved => file.resize(label_end)
    :drafted => {
      // A draft stays until it's written over. It may be all that shows a handoff wasn't committed.
      file.resize(drives.end_of_blank(file, label, label_end))
      file.resize(label.capacity)
    }
  }

  reserve(file, label.capacity)
  file.sync()
}

pub fn Draft.tag(self) -> labels.Tag { @drive.label.tag }

// Makes the drive part of its dive. From here on, it owns every record after its overlap.
pub fn Draft.commit(take self) -> Writer {
  claim if succeeds {
    io.Folder.rename(_, "dive.blank", "dive.open", true, _) returned _
  }

  @drive.held.folder.rename(Stage.blank.file_name, Stage.open.file_name)
  take @drive
}
