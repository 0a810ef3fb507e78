// Every change to a drive is made here. A drive goes from blank to open to sealed, and each step is
// one rename of its file, after the bytes that it stands for are on the disk.
//
// This file has the open drive, and adds records to it. Each other step has a part of its own.
part writer/preparing, writer/drafting, writer/resuming, writer/sealing
part writer/locking, writer/syncing

import file_details
import io
import system { Disk }
import ./audit
import ./drives { Drive, Stage, ReadFailure }
import ./folders
import ./frames
import ./indexes { Ending }
import ./labels { Label }
import ./messages { Refused }
import ./openings { Opening, Summary, Tail }
import ./ownership
import ./receipts { Receipts }
import ./records { Position, Record }
import ./space { Space, Write }
import ./survivors { Survivors }

// The open drive.
pub type Writer {
  held: Held,
  pub readonly label: Label,
  pub readonly opening: Opening,
  pub readonly space: Space,
  pub readonly tail: Tail,
  carried: Text,  // the section that the drive began in
  receipts: Receipts?,
}
  claim identical(
    @tail.stream,
    @opening.context + @opening.overlap + @space.written + @space.waiting,
  )
  claim @tail.limit == @opening.dive.overlap
  claim @tail.recent.size == min(@tail.stream.size - @opening.context.size, @tail.limit)
  claim @space.capacity <= @label.capacity
  claim ownership.may_own(@opening, @space.index.records)

  // Every record that counts as written has a receipt, unless an earlier release opened the drive.
  claim if @receipts is some(its) { its.guard((@opening.overlap + @space.written).last()?.at) }

// The drive's own records, with any that are waiting to be written.
pub spec fn Writer.owned(self) -> [Record] { @space.index.records }

// The latest record that's in the drive's file.
pub spec fn Writer.last_written(self) -> Record? { (@opening.overlap + @space.written).last() }

pub fn Writer.title(self) -> Text { drives.title(@opening.number, @label.tag) }

// Takes a record, which the next `flush` saves. Returns false if the drive has no room for it.
pub fn Writer.admit(edit self, record: Record) -> Bool {
  proved require @tail.classify(record) is :fresh
  claim identical(@owned(), if result { (old self).owned() + [record] } else { (old self).owned() })
  claim identical(@opening, old @opening)

  if not @space.admit(record, @carried) { return false }
  @tail.push(record)
  true
}

// Puts the records that are waiting on the disk, and then their receipt.
pub fn Writer.flush(edit self) {
  claim if succeeds {
    identical(@space.written, old @space.written + old @space.waiting) and @space.waiting.is_empty()
  }

  claim if fails { identical(@space, old @space) }

  // Records only count as written once a frame with just their lines is synced, after the others.
  spec was = old @space
  claim if succeeds and not was.batch.is_empty() { Space.mark_written returned _ }
  claim before Space.mark_written(_) {
    any write_durably(file, write) returned _ {
      file.name == old @held.file.name
        and write.at == was.end
        and write.bytes == frames.encode(:batch, old @label.tag.id, was.end, was.batch)
    }
  }

  // A receipt never gets to the disk before its records, and only counts once it's there.
  claim before write_receipt(_, _, _, _) { write_durably returned _ }
  claim @receipts == old @receipts or (last write_receipt returned issued and issued == @receipts)
  claim (@receipts is none) == (old @receipts is none)

  write_durably(@held.file, @space.batch_frame(@label.tag.id) else return)
  @receipts = write_receipt(@held.file, @label, @receipts, @tail.latest())
  @space.mark_written()
}

pub fn Writer.summary(self) -> Summary {
  Summary { number: @opening.number, tag: @label.tag, span: @space.index.span() }
}

// `next` takes over from this drive, and can name it by its true distances if it goes missing.
pub spec fn Writer.is_continued_by(self, next: Opening) -> Bool {
  opaque
  ownership.takes_over(next, @opening, @owned())
    and next.earlier.last() is some(ended)
    and ended.number == @opening.number
    and ended.tag == @label.tag
    and indexes.describes(ended.span, @owned())
}

// Returns the opening of the next drive, whose size is `capacity`.
pub fn Writer.next_opening(self, capacity: Size) -> Opening {
  claim @is_continued_by(result)

  @opening.next(@summary(), @tail, capacity)
}
