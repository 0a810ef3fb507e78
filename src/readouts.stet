// Interprets the records that a join gives, as one listing.
import io
import ./breaks { Remainder }
import ./chain { Link }
import ./doubts { SetReader }
import ./indexes { Index }
import ./records { Record }
import ./reports
import ./sets { Source }

pub type Readout {
  section: Text?,  // the only one to print
  reader: SetReader,
  index: Index? = none,  // that of the drive that's being read
  // the number of the last drive that was read, unless it had a flaw
  pub readonly flawless: Int? = 0,
  has_printed: Bool = false,
}

pub spec fn Readout.is_sure_of(self, stream: [Record]) -> Bool { @reader.is_sure_of(stream) }

pub fn Readout.new(take section: Text?) -> Readout {
  claim result.is_sure_of([]) and result.flawless == 0

  Readout { section, reader: SetReader() }
}

// Gets ready for a drive's records. If any may be absent just before them, the records that were
// printed can't say what's in force.
pub fn Readout.begin_drive(edit self, source: Source) {
  claim if old @flawless == source.link.opening.number - 1 { identical(@reader, old @reader) }

  if @flawless != source.link.opening.number - 1 { @reader.start_from(source) }
  @index = corrected_index(source.link, @reader.known.section_name())
}

pub fn Readout.end_drive(edit self, source: Source, has_flaw: Bool) {
  @flawless = if has_flaw { none } else { source.link.opening.number }
}

pub fn Readout.end_given_up(edit self, take remainder: Remainder, is_break: Bool) {
  @reader.end_given_up(remainder, is_break)
}

// An index takes the section that its drive began in from the opening, which may know less than the
// listing does. A name that's out of date is dropped, since a marker may have given it again.
fn corrected_index(link: Link, began_in: Str?) -> Index? {
  var index = try link.index
  carried = link.opening.section_name() else ""
  if index.sections.first()?.name != carried or began_in == carried { return index }

  if carried.is_empty() and began_in is some(name) {
    index.sections[0].name = name
  } else {
    _ = index.sections.remove(0)
  }

  index
}

pub fn Readout.print(
  edit self,
  record: Record,
  is_after_damage: Bool,
  add: fn([u8]) fails io.Error,
) {
  // The index is no guide after a marker that the recorder never got.
  may_lack_marker = @reader.learn(record, is_after_damage)
  if may_lack_marker { @index = none }

  if @section is some(name) and @section_of(record) != name { return }
  add(reports.interpreted_line(@reader.known, record))
  @has_printed = true
}

// The index knows of a marker even if that's lost.
fn Readout.section_of(self, record: Record) -> Str? {
  @reader.known.section_name() else (try @index).section_of(record.at.number)
}

// Returns a message if a section was asked for, and no drive had any of it.
pub fn Readout.flaw(self) -> Text? {
  if @has_printed { none } else { "no record of section {try @section} was found" }
}
