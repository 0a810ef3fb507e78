// Interprets the records that a join gives, as one listing.
import io
import ./chain { Link }
import ./doubts { Knowledge }
import ./indexes { Index }
import ./openings { Opening }
import ./records { Record }
import ./reports
import ./setbacks { GivenUp, Loss }

pub type Readout {
  section: Text?,  // the only one to print
  pub readonly known: Knowledge,
  index: Index? = none,      // that of the drive that's being read
  unnoted: List<Loss> = [],  // where the later openings missed records without knowing it
  has_printed: Bool = false,
}

pub fn Readout.new(take section: Text?) -> Readout {
  claim result.known.is_sure_of([])

  Readout { section, known: Knowledge() }
}

// Gets ready for a drive's records. If any may be absent just before them, the records that
// were printed can't say what's in force.
pub fn Readout.begin_drive(edit self, link: Link, is_after_gap: Bool) {
  claim is_after_gap or identical(@known, old @known)

  if is_after_gap { @start_from(link.opening) }
  @index = corrected_index(link, @known.section_name())
}

// A rescue's openings know nothing of a mislaid drive, so its calibrations are the better guess.
fn Readout.start_from(edit self, take opening: Opening) {
  opening.setbacks.losses += @unnoted
  earlier = replace(edit @known, reports.read_opening(opening, _ => {}))
  @known.adopt_later(earlier)
}

// Notes that a given-up drive went on past the place where its rescue took it to end.
pub fn Readout.note_overrun(edit self, given_up: GivenUp) {
  @unnoted.push(given_up.reached?.number else setbacks.dive_start)
}

// An index takes the section that its drive began in from the opening, which may know less than the
// listing does. A name that's out of date is dropped, since a marker may have given it again.
fn corrected_index(link: Link, began_in: Str?) -> Index? {
  var index = try link.index
  carried = link.opening.section_name() else ""
  if index.sections.first()?.name != carried or began_in == carried { return index }

  if carried.is_empty() and began_in is some(name) {
    index.sections[0].name = name
  } else {
    _ = index.sections.remove(0)
  }

  index
}

pub fn Readout.print(edit self, record: Record, is_after_loss: Bool, add: fn([u8]) fails io.Error) {
  if is_after_loss { @known.note_loss() }
  @known.learn(record)
  if @section is some(name) and @section_of(record) != name { return }
  add(reports.interpreted_line(@known, record))
  @has_printed = true
}

// The index knows of a marker even if that's lost.
fn Readout.section_of(self, record: Record) -> Str? {
  @known.section_name() else (try @index).section_of(record.at.number)
}

// Returns a message if a section was asked for, and no drive had any of it.
pub fn Readout.flaw(self) -> Text? {
  if @has_printed { none } else { "no record of section {try @section} was found" }
}
