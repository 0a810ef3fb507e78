// Every change to a drive is made here. A drive goes from blank to open to sealed, and each step is
// one rename of its file, after the bytes that it stands for are on the disk.
import file_details
import io
import system { Disk }
import ./audit
import ./drives { Drive, Stage, ReadFailure }
import ./folders
import ./frames
import ./indexes { Ending }
import ./labels { Label }
import ./messages { Refused }
import ./openings { Opening, Summary, Tail }
import ./ownership
import ./receipts { Receipts }
import ./records { Position, Record }
import ./space { Space, Write }
import ./survivors { Survivors }

const unfinished_name = "dive.new"
const owner_write = 0o200

// A drive that has just become blank is still locked for a moment by the run that prepared it.
const lock_wait = 2s

// Makes an empty folder into a blank drive, or gives a blank drive a new label.
pub fn prepare(path: Path, label: Label) {
  frame = label.frame()
  if Space.of(label.capacity, frame.size) is none {
    fail Refused { message: "{label.capacity} bytes can't hold even a label and an index" }
  }

  folder = io.Folder.open_or_create(path)
  _lock = folder.lock(lock_wait)
  for name in folder.list_names() {
    if not [Stage.blank.file_name, unfinished_name, folders.lost_and_found].has(name) {
      fail Refused { message: "{folder.name} isn't empty: it has {name}" }
    }
  }

  folder.remove(Stage.blank.file_name)
  folder.remove(unfinished_name)
  file = folder.create_new(unfinished_name, replacing: none)
  {
    reserve(file, label.capacity)
    file.write_at(0, frame)
    folder.rename(unfinished_name, Stage.blank.file_name)
  } catch e {
    folder.remove(unfinished_name)
    fail e
  }
}

// Has the file system set aside the drive's whole size, so that nothing else on that disk can take
// the index's room. One that can't do so is still held to the size by `Space`.
fn reserve(file: io.File, capacity: Size) {
  match Disk.reserve(file.handle, 0, capacity) {
    :done | :failed(:unsupported) => {}
    :failed(reason) => fail file.error(reason)
  }
}

// Adds to the frames of a file, all of which are on the disk, and waits until this is too.
fn write_durably(file: io.File, write: Write) {
  claim if succeeds { io.File.sync returned _ }
  claim before io.File.sync(synced) { synced.name == file.name and io.File.write_at returned _ }
  claim before io.File.write_at(target, at, data) {
    target.name == file.name and at == write.at and data == write.bytes
  }

  claim before Disk.truncate_and_reopen(_, size) { size == write.at }

  reserved = file.size()
  file.write_at(write.at, write.bytes)
  file.sync() catch e {
    // Linux still serves these bytes from its cache, so the next run would take them for saved.
    // Cutting them off frees the index's room too, so that's set aside again.
    if Disk.truncate_and_reopen(file.handle, write.at) is :ok(handle) and reserved > write.at {
      _ = Disk.reserve(handle, 0, reserved)
    }

    fail e
  }
}

// Notes on the drive that its records are saved up to `latest`, and waits until that's on the disk.
// Returns the receipts as they then are.
fn write_receipt(file: io.File, label: Label, before: Receipts?, latest: Position?) -> Receipts? {
  claim if succeeds and result != before { io.File.sync returned _ }
  claim before io.File.sync(synced) { synced.name == file.name and io.File.write_at returned _ }
  claim before io.File.write_at(target, at, data) {
    last Receipts.issue returned some((_, write))
      and target.name == file.name
      and at == write.at
      and data == write.bytes
  }

  (issued, write) = (try before).issue(label.tag.id, latest) else return before
  file.write_at(write.at, write.bytes)
  file.sync()
  issued
}

// A drive that this run alone may change.
type Held { folder: io.Folder, lock: io.Lock, file: io.File }

fn hold(path: Path, stage: Stage) -> Held {
  proved require stage is not :sealed

  (folder, lock) = lock_at(path, stage)
  if stage is :open { undo_partial_seal(folder) }
  if stage is :blank and folder.is_open_for_writing(stage.file_name) is some(true) {
    fail Refused { message: "another program is writing to it" }
  }

  file = folder.open_to_write(stage.file_name, create: false)
  lock_file(file, :exclusive)

  // A rename leaves the file's other names as they were, so this one may not show its true stage.
  if file_details.metadata_of(file).links > 1 and drives.has_reached_end_of(stage, file) {
    fail Refused {
      message: "{file.name} is a hard link, and may be an old name of a drive that has gone further",
    }
  }

  Held { folder, lock, file }
}

// A crash may have stopped `seal` just after it changed the mode. A file with another name is left
// alone, since it may be sealed under that one.
fn undo_partial_seal(folder: io.Folder) {
  file = folder.open(Stage.open.file_name)
  details = file_details.metadata_of(file)
  is_read_only = details.mode & owner_write == 0
  if is_read_only and details.links == 1 and drives.has_reached_end_of(:open, file) {
    file_details.set_metadata(folder, Stage.open.file_name, mode: 0o644)
  }
}

// Keeps out a run that has come to the file from another folder, by a hard link. The locked byte is
// past any drive's end, since on SMB a lock keeps out readers too.
fn lock_file(file: io.File, mode: system.Lock) {
  match Disk.lock(file.handle, 1 << 60, 1, mode) {
    :done | :failed(:unsupported) => {}
    :failed(:busy) => fail Refused { message: "another recorder is using {file.name}" }
    :failed(reason) => fail file.error(reason)
  }
}

fn lock_at(path: Path, stage: Stage) -> (io.Folder, io.Lock) {
  folder = io.Folder.open_to_edit(path)
  lock = folder.lock(lock_wait)
  if drives.stage_of(folder) != stage {
    fail Refused { message: "{folder.name} is no longer {stage.name}" }
  }

  (folder, lock)
}

// No run can change this drive until the result is dropped. The drive may be read-only.
pub fn keep_out_recorders(folder: io.Folder) -> (io.Lock, io.File) {
  file = folder.open(drives.stage_in_dive(folder).file_name)
  lock = folder.lock(lock_wait, shared: true) catch io.Error { reason: :busy, .. } {
    fail Refused { message: "another recorder is using {folder.name}" }
  }

  lock_file(file, :shared)
  (lock, file)
}

// A drive that has its opening, but is still blank, so that nothing depends on it yet.
pub type Draft { pub readonly drive: Writer }
  claim @drive.owned().is_empty()

// Writes an opening to a blank drive. `opening_for` is given the drive's size. The drive is refused
// if `first`, the record that's waiting for it, wouldn't fit as well.
pub fn draft(path: Path, first: read Record?, opening_for: fn(Size) -> Opening) -> Draft {
  held = hold(path, :blank)
  (label, label_end) = drives.read_label(held.file)

  // If a whole drive's room hasn't been set aside, its file ends with its last frame.
  size = held.file.size()
  if size < label.capacity and size != drives.end_of_blank(held.file, label, label_end) {
    fail Refused {
      message: "it's shorter than its label says: if it isn't being copied in, prepare it again",
    }
  }

  write_opening(held, label, label_end, opening_for(label.capacity), first)
}

fn write_opening(
  take held: Held,
  label: Label,
  label_end: Size,
  take opening: Opening,
  first: read Record?,
) -> Draft {
  claim if succeeds { identical(result.drive.opening, old opening) }
  claim if succeeds { result.drive.receipts is not none }

  // The receipts and the opening are on the disk, and the drive's batches will follow them.
  claim if succeeds {
    drive = result.drive
    key = drive.label.tag.id
    any write_durably(file, write) returned _ {
      file.name == drive.held.file.name
        and write.at + write.bytes.size == drive.space.end
        and write.bytes
          == receipts.initial(key, write.at, drive.opening.boundary()).1
            + frames.encode(:opening, key, write.at + receipts.room, drive.opening.encode())
    }
  }

  if opening.earlier.any(earlier => earlier.tag.id == label.tag.id) {
    fail Refused { message: "it's a copy of {label.tag.name}, so prepare it again" }
  }

  carried = opening.section_name() else ""
  (issued, receipt_frames) = receipts.initial(label.tag.id, label_end, opening.boundary())
  opening_at = label_end + receipts.room
  frame = frames.encode(:opening, label.tag.id, opening_at, opening.encode())
  space = Space.of(label.capacity, opening_at + frame.size)
    else fail Refused { message: "it's too small for an opening of {frame.size} bytes" }

  if first is some(record) and space.cost(record, carried) > space.free() {
    needed = label.capacity + space.cost(record, carried) - space.free()
    fail Refused { message: "record {record.at.number} needs a drive of {needed} bytes" }
  }

  make_room(held.file, label, label_end)
  write_durably(held.file, Write { at: label_end, bytes: receipt_frames + frame })
  Draft {
    drive: Writer { held, label, tail: opening.tail(), opening, space, carried, receipts: issued },
  }
}

// Sets aside a blank drive's room, and erases what may follow its frames. No crash may leave it
// with a length that looks like an unfinished copy's.
fn make_room(file: io.File, label: Label, label_end: Size) {
  if file.size() < label.capacity {
    file.resize(label_end)
  } else if file.read_exact(label_end, receipts.room)?.all(byte => byte == 0) is some(true) {
    return reserve(file, label.capacity)
  } else {
    // A draft stays until it's written over. It may be all that shows a handoff wasn't committed.
    file.resize(drives.end_of_blank(file, label, label_end))
    file.resize(label.capacity)
  }

  reserve(file, label.capacity)
  file.sync()
}

pub fn Draft.tag(self) -> labels.Tag { @drive.label.tag }

// Makes the drive part of its dive. From here on, it owns every record after its overlap.
pub fn Draft.commit(take self) -> Writer {
  claim if succeeds {
    io.Folder.rename(_, "dive.blank", "dive.open", true, _) returned _
  }

  @drive.held.folder.rename(Stage.blank.file_name, Stage.open.file_name)
  take @drive
}

// The open drive.
pub type Writer {
  held: Held,
  pub readonly label: Label,
  pub readonly opening: Opening,
  pub readonly space: Space,
  pub readonly tail: Tail,
  carried: Text,  // the section that the drive began in
  receipts: Receipts?,
}
  claim identical(
    @tail.stream,
    @opening.context + @opening.overlap + @space.written + @space.waiting,
  )
  claim @tail.limit == @opening.dive.overlap
  claim @tail.recent.size == min(@tail.stream.size - @opening.context.size, @tail.limit)
  claim @space.capacity <= @label.capacity
  claim ownership.may_own(@opening, @space.listing.records)

  // Every record that counts as written has a receipt, unless an earlier release opened the drive.
  claim if @receipts is some(its) { its.guard((@opening.overlap + @space.written).last()?.at) }

// The drive's own records, with any that are waiting to be written.
pub spec fn Writer.owned(self) -> [Record] { @space.listing.records }

// The latest record that's in the drive's file.
pub spec fn Writer.last_written(self) -> Record? { (@opening.overlap + @space.written).last() }

pub fn Writer.title(self) -> Text { drives.title(@opening.number, @label.tag) }

// Takes up an open drive where an earlier run left it, however that run ended. When this returns,
// all the records that it found are on the disk, and so are their receipt and the drive's being
// open.
pub fn resume(path: Path) -> Writer {
  claim if succeeds {
    result.space.waiting.is_empty() and io.File.sync returned _ and io.Folder.sync returned _
  }

  // Nothing but a receipt is erased before the end of the last whole batch.
  claim before io.File.resize(_, size) { last Drive.scan returned end and size >= end }
  claim before io.File.write_at(_, at, data) {
    (last Drive.scan returned end and at >= end) or any drives.load returned drive {
      drive.receipts is some(its) and its.is_place_of(at, data.size)
    }
  }

  // A receipt never gets to the disk before its records, and only counts once it's there.
  claim if succeeds {
    last write_receipt returned issued and issued == result.receipts
  }

  claim before write_receipt(_, _, _, _) { io.File.sync returned _ }

  held = hold(path, :open) catch io.Error(cause) {
    if cause.reason is :other { fail ReadFailure { cause } }
    fail cause
  }

  drive = drives.load(held.folder) catch io.Error(cause) { fail ReadFailure { cause } }
  Survivors { tail, listing, end, .. } = survivors.replay(drive, _ => fail needs_rescue(drive))
  var space = Space.of(drive.label.capacity, end, listing)
    else fail Refused { message: "{drive.title()} holds more than its label allows" }

  // What follows the last batch is erased, without ever giving up the blocks that the index needs.
  held.file.resize(end + space.index_room)
  held.file.write_at(end, List.filled(space.index_room, u8(0)))
  reserve(held.file, space.capacity) catch io.Error { reason: :full, .. } { space.give_up_free() }
  held.file.sync()
  held.folder.sync()

  // A receipt that seems to be there is written again, since its sync may have failed.
  issued = write_receipt(held.file, drive.label, drive.receipts, tail.latest())
  Writer {
    held,
    label: drive.label,
    opening: drive.opening,
    space,
    tail,
    carried: drive.opening.section_name() else "",
    receipts: issued,
  }
}

fn damaged(drive: Drive) -> Refused {
  Refused { message: "{drive.title()} is damaged, so it's left as it is" }
}

fn needs_rescue(drive: Drive) -> Refused {
  Refused { message: "{damaged(drive)}: carry the dive on with `dive rescue`" }
}

// Takes a record, which the next `flush` saves. Returns false if the drive has no room for it.
pub fn Writer.admit(edit self, record: Record) -> Bool {
  proved require @tail.classify(record) is :fresh
  claim identical(@owned(), if result { (old self).owned() + [record] } else { (old self).owned() })
  claim identical(@opening, old @opening)

  if not @space.admit(record, @carried) { return false }
  @tail.push(record)
  true
}

// Puts the records that are waiting on the disk, and then their receipt.
pub fn Writer.flush(edit self) {
  claim if succeeds {
    identical(@space.written, old @space.written + old @space.waiting) and @space.waiting.is_empty()
  }

  claim if fails { identical(@space, old @space) }

  // Records only count as written once a frame with just their lines is synced, after the others.
  spec was = old @space
  claim if succeeds and not was.batch.is_empty() { Space.mark_written returned _ }
  claim before Space.mark_written(_) {
    any write_durably(file, write) returned _ {
      file.name == old @held.file.name
        and write.at == was.end
        and write.bytes == frames.encode(:batch, old @label.tag.id, was.end, was.batch)
    }
  }

  // A receipt never gets to the disk before its records, and only counts once it's there.
  claim before write_receipt(_, _, _, _) { write_durably returned _ }
  claim @receipts == old @receipts or (last write_receipt returned issued and issued == @receipts)
  claim (@receipts is none) == (old @receipts is none)

  write_durably(@held.file, @space.batch_frame(@label.tag.id) else return)
  @receipts = write_receipt(@held.file, @label, @receipts, @tail.latest())
  @space.mark_written()
}

pub fn Writer.summary(self) -> Summary {
  Summary { number: @opening.number, tag: @label.tag, span: @space.listing.span() }
}

// `next` takes over from this drive, and can name it by its true distances if it goes missing.
pub spec fn Writer.is_continued_by(self, next: Opening) -> Bool {
  opaque
  ownership.takes_over(next, @opening, @owned())
    and next.earlier.last() is some(ended)
    and ended.number == @opening.number
    and ended.tag == @label.tag
    and indexes.describes(ended.span, @owned())
}

// Returns the opening of the next drive, whose size is `capacity`.
pub fn Writer.next_opening(self, capacity: Size) -> Opening {
  claim @is_continued_by(result)

  @opening.next(@summary(), @tail, capacity)
}

// Seals this drive, and becomes the writer of the next. The commit decides the handoff: a crash
// before it leaves the stream with this drive, and one after it with the next.
pub fn Writer.hand_over(edit self, take next: Draft) {
  // This drive keeps every record that it took, and the next begins with none.
  claim before Draft.commit(_) {
    any Writer.close(closed, ending) returned _ {
      identical(closed.space.written, (old self).owned()) and ending == :handoff((old next).tag())
    }
  }

  claim if succeeds {
    identical(@opening, old next.drive.opening) and @owned().is_empty()
  }

  // Two drives are never both able to take records.
  claim before Draft.commit(_) { Writer.close returned _ }

  // A drive can't go ashore until the next one has all that it needs to carry on.
  claim before seal(_) { Draft.commit returned _ }
  claim before io.File.write_at(_, _, _) { seal never called }
  claim before io.File.resize(_, _) { seal never called }

  @close(:handoff(next.tag()))
  previous = replace(edit self, next.commit())
  seal(previous.held.folder)
}

// Seals this drive as the last of its dive.
pub fn Writer.finish(take self) {
  claim before seal(_) { Writer.close returned _ }
  claim before io.File.write_at(_, _, _) { seal never called }
  claim before io.File.resize(_, _) { seal never called }

  @close(:finished)
  seal(@held.folder)
}

fn Writer.close(edit self, ending: Ending) {
  claim if succeeds { identical(@space.written, (old self).owned()) }
  claim if succeeds {
    any Space.closing(_, _, given) returned index {
      given == ending and write_durably(_, index) returned _
    }
  }

  // The index neither cuts into the batches nor takes the file over its size.
  claim before io.File.resize(_, size) {
    any Writer.flush(flushed) returned _ { flushed.space.end <= size <= flushed.label.capacity }
  }

  @flush()
  write = @space.closing(@label.tag.id, ending)
  @held.file.resize(write.at + write.bytes.size)
  write_durably(@held.file, write)
}

// Seals a drive that an earlier run closed, if its records match its index.
pub fn seal_closed(path: Path) {
  (folder, _lock) = lock_at(path, :open)
  drive = drives.load(folder) catch e { fail Refused { message: "{e}" } }
  if not audit.each_record(drive, (_, _) => {}).flaws.is_empty() { fail damaged(drive) }
  seal(folder)
}

// The rename comes last, so that nothing at all is done to a sealed file.
fn seal(folder: io.Folder) {
  claim if succeeds {
    io.Folder.rename_new(_, "dive.open", "dive.sealed", true, _) returned _
  }

  file_details.set_metadata(folder, Stage.open.file_name, mode: 0o444) catch e {
    if e.reason is not (:unsupported | :denied) { fail e }  // FAT has no modes.
  }

  folder.rename_new(Stage.open.file_name, Stage.sealed.file_name)
}
