// Reads drives. A drive is a folder with one file, whose name says what stage the drive is at:
//
//     dive.blank    label
//     dive.open     label, receipts, opening, batch, batch, … and zeros up to the drive's size
//     dive.sealed   label, receipts, opening, batch, batch, …, index, trailer
//
// A drive that an earlier release opened has no receipts.
import io
import ./frames
import ./indexes { Index, Span, Stored }
import ./labels { Label }
import ./messages { Refused }
import ./openings { Opening, Summary }
import ./receipts { Receipts }
import ./records { Position, Record }
import ./space

pub table Stage | file_name: Str {
  sealed        | "dive.sealed"
  open          | "dive.open"
  blank         | "dive.blank"
}

// Returns none if the folder isn't a drive. One that has a sealed file is sealed, whatever else has
// been put there.
pub fn stage_of(folder: io.Folder) -> Stage? {
  for stage in Stage.all {
    if folder.exists(stage.file_name) { return stage }
  }

  none
}

// Refuses a folder that isn't part of a dive.
pub fn stage_in_dive(folder: io.Folder) -> Stage {
  stage = stage_of(folder) else fail Refused { message: "{folder.name} isn't a drive" }
  if stage is :blank { fail Refused { message: "{folder.name} is blank" } }
  stage
}

// A drive that's part of a dive.
pub type Drive {
  file: io.File,
  pub readonly place: Text,
  pub readonly is_sealed: Bool,
  pub readonly label: Label,
  pub readonly opening: Opening,
  pub readonly receipts: Receipts?,
  first_batch: Size,

  // An open drive has an index just before it's sealed, and a sealed one lacks it if it's damaged.
  pub readonly index: Index?,
}

// Reads all of a drive but its records.
pub fn load(folder: io.Folder) -> Drive {
  // Writing a receipt touches neither the label nor the opening, nor anything after that.
  claim if succeeds and result.receipts is some(its) {
    any read_opening(_, _, label_end) returned some((opening_at, _)) {
      its.at == label_end and its.at + receipts.room == opening_at
    }
  }

  stage = stage_in_dive(folder)
  file = folder.open(stage.file_name)
  (label, label_end) = read_label(file)
  (opening_at, payload) =
    read_opening(file, label, label_end) else fail damaged(file, "its opening")
  opening = openings.decode(payload) else fail damaged(file, "its opening")
  index = read_index(file, label)

  // These are read after the index, so that none is still being written if there is one.
  found = if opening_at > label_end {
    some(receipts.read_at(file, label.tag.id, label_end))
  } else {
    none
  }

  Drive {
    file,
    place: folder.name,
    is_sealed: stage is :sealed,
    label,
    opening,
    receipts: found,
    first_batch: opening_at + frames.header_size + payload.size,
    index,
  }
}

// A blank drive has a `draft` if a start or a handoff wrote its opening, and got no further.
pub data Blank { label: Label, draft: Opening? }

pub fn load_blank(folder: io.Folder) -> Blank {
  file = folder.open(Stage.blank.file_name)
  (label, label_end) = read_label(file)
  found = read_opening(file, label, label_end)
  Blank { label, draft: if found is some((_, saved)) { openings.decode(saved) } else { none } }
}

// Returns where a blank drive's last frame ends, which is its draft if it has one.
pub fn end_of_blank(file: io.File, label: Label, label_end: Size) -> Size {
  (at, draft) = read_opening(file, label, label_end) else return label_end
  at + frames.header_size + draft.size
}

// Returns the label, and where its frame ends.
pub fn read_label(file: io.File) -> (Label, Size) {
  labels.read_from(file) else fail damaged(file, "its label")
}

// Says whether the file has the frame that's written just before it leaves this stage.
pub fn has_reached_end_of(stage: Stage, file: io.File) -> Bool {
  (label, label_end) = read_label(file)
  match stage {
    :blank => read_opening(file, label, label_end) is not none
    :open => read_index(file, label) is not none
    :sealed => true
  }
}

// Returns the offset of the opening's frame, and its payload.
fn read_opening(file: io.File, label: Label, label_end: Size) -> (Size, List<u8>)? {
  for at in [label_end + receipts.room, label_end] {
    if frames.read_at(file, :opening, label.tag.id, at) is some(payload) { return (at, payload) }
  }

  none
}

fn read_index(file: io.File, label: Label) -> Index? {
  indexes.decode(try frames.read_at(file, :index, label.tag.id, try index_offset(file)))
}

// Where the index is, if the file's last bytes are a trailer.
pub fn index_offset(file: io.File) -> Size? {
  trailer = try file.read_exact(file.size() - space.trailer_size, space.trailer_size)
  Size.of(try trailer.le64(0))
}

fn damaged(file: io.File, what: Str) -> Refused {
  Refused { message: "{file.name} is damaged: {what} can't be read" }
}

pub fn title(number: Int, tag: labels.Tag) -> Text { "drive {number} ({tag.name})" }

pub fn was_given_up(number: Int, tag: labels.Tag) -> Text { "{title(number, tag)} was given up" }

pub fn describe(drive: Summary) -> Text {
  contents = if drive.span is some(span) { "{span}" } else { "no records" }
  "{title(drive.number, drive.tag)}: {contents}"
}

pub fn Drive.title(self) -> Text { title(@opening.number, @label.tag) }

// The records that the drive's index describes, if it has one.
pub fn Drive.span(self) -> Span? { indexes.span_of((try @index).sections) }

// What a scan comes across.
pub type Found = record(Record, Stored) | damage

// The disk failed to read a drive. That isn't the end of its batches, and may not be damage either.
pub data ReadFailure { cause: io.Error }

pub ReadFailure is Shown {
  fn text(self) -> Text { "{@cause}" }
}

// Visits the drive's own records in order, and returns where the last whole batch ends. Damage is
// only reported if a whole batch follows it. Whether any is lost after the last is for the receipts
// and the index to say, since a crash can leave an open drive's last batch torn.
pub fn Drive.scan<E>(self, visit: fn(take Found) fails E | io.Error | Refused) -> Size {
  var at = @first_batch, latest = @opening.boundary()
  loop {
    if @batch_at(at) is some(payload) {
      lines = payload.strip_suffix("\n") else fail damaged(@file, "a batch")
      var header = frames.header_size
      for line in lines.split('\n') {
        record = records.parse(line) catch _ { fail damaged(@file, "a record") }
        latest = record.at
        visit(:record(record, Stored { offset: at, size: header + line.size + 1 }))
        header = 0
      }

      at += frames.header_size + payload.size
      continue
    }

    // The search takes time for all the unused room, so it's only made if records may be there.
    if @receipts is some(its) and its.end_by(latest) { return at }
    next = @find_batch(at) else return at

    // A running recorder may have written both batches since the first look.
    if @batch_at(at) is none {
      visit(:damage)
      at = next
    }
  }
}

// Finds the first of the drive's own records that survives, and reads no further.
pub fn Drive.first_record(self) -> Position? {
  _ = @scan(found => if found is :record(record, _) { fail record.at }) catch Position(at) {
    return at
  }

  none
}

fn Drive.batch_at(self, at: Size) -> List<u8>? {
  frames.read_at(@file, :batch, @label.tag.id, at) catch cause { fail ReadFailure { cause } }
}

fn Drive.find_batch(self, from: Size) -> Size? {
  frames.find(@file, :batch, @label.tag.id, from) catch cause { fail ReadFailure { cause } }
}
