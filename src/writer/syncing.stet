// Sets room aside on the disk, and waits for writes to get there.
part of writer

// Has the file system set aside the drive's whole size, so that nothing else on that disk can take
// the index's room. One that can't do so is still held to the size by `Space`.
fn reserve(file: io.File, capacity: Size) {
  match Disk.reserve(file.handle, 0, capacity) {
    :done | :failed(:unsupported) => {}
    :failed(reason) => fail file.error(reason)
  }
}

// Adds to the frames of a file, all of which are on the disk, and waits until this is too.
fn write_durably(file: io.File, write: Write) {
  claim if succeeds { io.File.sync returned _ }
  claim before io.File.sync(synced) { synced.name == file.name and io.File.write_at returned _ }
  claim before io.File.write_at(target, at, data) {
    target.name == file.name and at == write.at and data == write.bytes
  }

  claim before Disk.truncate_and_reopen(_, size) { size == write.at }

  reserved = file.size()
  file.write_at(write.at, write.bytes)
  file.sync() catch e {
    // Linux still serves these bytes from its cache, so the next run would take them for saved.
    // Cutting them off frees the index's room too, so that's set aside again.
    if Disk.truncate_and_reopen(file.handle, write.at) is :ok(handle) and reserved > write.at {
      _ = Disk.reserve(handle, 0, reserved)
    }

    fail e
  }
}

// Notes on the drive that its records are saved up to `latest`, and waits until that's on the disk.
// Returns the receipts as they then are.
fn write_receipt(file: io.File, label: Label, before: Receipts?, latest: Position?) -> Receipts? {
  claim if succeeds and result != before { io.File.sync returned _ }
  claim before io.File.sync(synced) { synced.name == file.name and io.File.write_at returned _ }
  claim before io.File.write_at(target, at, data) {
    last Receipts.issue returned some((_, write))
      and target.name == file.name
      and at == write.at
      and data == write.bytes
  }

  (issued, write) = (try before).issue(label.tag.id, latest) else return before
  file.write_at(write.at, write.bytes)
  file.sync()
  issued
}
