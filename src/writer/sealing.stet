// Closes a drive with its index, and seals it.
part of writer

// Seals this drive, and becomes the writer of the next. The commit decides the handoff: a crash
// before it leaves the stream with this drive, and one after it with the next.
pub fn Writer.hand_over(edit self, take next: Draft) {
  // This drive keeps every record that it took, and the next begins with none.
  claim before Draft.commit(_) {
    any Writer.close(closed, ending) returned _ {
      identical(closed.space.written, (old self).owned()) and ending == :handoff((old next).tag())
    }
  }

  claim if succeeds {
    identical(@opening, old next.drive.opening) and @owned().is_empty()
  }

  // Two drives are never both able to take records.
  claim before Draft.commit(_) { Writer.close returned _ }

  // A drive can't go ashore until the next one has all that it needs to carry on.
  claim before seal(_) { Draft.commit returned _ }
  claim before io.File.write_at(_, _, _) { seal never called }
  claim before io.File.resize(_, _) { seal never called }

  @close(:handoff(next.tag()))
  previous = replace(edit self, next.commit())
  seal(previous.held.folder)
}

// Seals this drive as the last of its dive.
pub fn Writer.finish(take self) {
  claim before seal(_) { Writer.close returned _ }
  claim before io.File.write_at(_, _, _) { seal never called }
  claim before io.File.resize(_, _) { seal never called }

  @close(:finished)
  seal(@held.folder)
}

fn Writer.close(edit self, ending: Ending) {
  claim if succeeds { identical(@space.written, (old self).owned()) }
  claim if succeeds {
    any Space.closing(_, _, given) returned index {
      given == ending and write_durably(_, index) returned _
    }
  }

  // The index neither cuts into the batches nor takes the file over its size.
  claim before io.File.resize(_, size) {
    any Writer.flush(flushed) returned _ { flushed.space.end <= size <= flushed.label.capacity }
  }

  @flush()
  write = @space.closing(@label.tag.id, ending)
  @held.file.resize(write.at + write.bytes.size)
  write_durably(@held.file, write)
}

// Seals a drive that an earlier run closed, if its records match its index.
pub fn seal_closed(path: Path) {
  (folder, _lock) = lock_at(path, :open)
  drive = drives.load(folder) catch e { fail Refused { message: "{e}" } }
  if not audit.each_record(drive, (_, _) => {}).flaws.is_empty() { fail damaged(drive) }
  seal(folder)
}

// The rename comes last, so that nothing at all is done to a sealed file.
fn seal(folder: io.Folder) {
  claim if succeeds {
    io.Folder.rename_new(_, "dive.open", "dive.sealed", true, _) returned _
  }

  file_details.set_metadata(folder, Stage.open.file_name, mode: 0o444) catch e {
    if e.reason is not (:unsupported | :denied) { fail e }  // FAT has no modes.
  }

  folder.rename_new(Stage.open.file_name, Stage.sealed.file_name)
}
