// Interprets the records that a join gives, as one listing.
import io
import ./arrears { Arrears }
import ./chain { Link }
import ./doubts { Knowledge }
import ./indexes { Index }
import ./jumps
import ./openings { Opening }
import ./records { Record }
import ./reports
import ./setbacks { GivenUp, Loss }
import ./sets { Source }

pub type Readout {
  section: Text?,  // the only one to print
  known: Knowledge,
  arrears: Arrears,
  index: Index? = none,   // that of the drive that's being read
  unnoted: Loss? = none,  // the last place where later openings missed records without knowing it
  has_printed: Bool = false,
}

// Nothing is in doubt after `stream`, and nothing will be unless records are lost.
pub spec fn Readout.is_sure_of(self, stream: [Record]) -> Bool {
  @known.is_sure_of(stream) and @arrears.are_none()
}

pub fn Readout.new(take section: Text?) -> Readout {
  claim result.is_sure_of([])

  Readout { section, known: Knowledge(), arrears: Arrears() }
}

// Gets ready for a drive's records. If any may be absent just before them, the records that
// were printed can't say what's in force. A stranger may have had any number that the dive skips.
pub fn Readout.begin_drive(edit self, source: Source, is_after_gap: Bool) {
  claim is_after_gap or (identical(@known, old @known) and identical(@arrears, old @arrears))

  if is_after_gap {
    if source.may_follow_stranger { @arrears.note_lost_up_to(jumps.any_number) }
    @start_from(source.link.opening)
  }

  @index = corrected_index(source.link, @known.section_name())
}

// A rescue's openings know nothing of a mislaid drive, so its calibrations are the better guess.
fn Readout.start_from(edit self, take opening: Opening) {
  if @arrears.go_to_start(opening) is some(loss) { @note_unnoted(loss) }
  if @unnoted is some(loss) { opening.setbacks.losses.push(loss) }
  earlier = replace(edit @known, reports.read_opening(opening, _ => {}))
  @known.adopt_later(earlier)
  for record in @arrears.passed_records() { @known.note_unlisted(record) }
  @arrears.note_lost_up_to(opening.setbacks.lost_up_to())
}

// Notes that a given-up drive went on past the place where its rescue took it to end.
pub fn Readout.note_overrun(edit self, given_up: GivenUp) {
  claim identical(@known, old @known) and identical(@arrears, old @arrears)

  @note_unnoted(records.number_of(given_up.reached))
}

pub fn Readout.note_arrears(edit self, take more: Arrears) { @arrears.add(more) }

fn Readout.note_unnoted(edit self, loss: Loss) { @unnoted = max(@unnoted else loss, loss) }

// An index takes the section that its drive began in from the opening, which may know less than the
// listing does. A name that's out of date is dropped, since a marker may have given it again.
fn corrected_index(link: Link, began_in: Str?) -> Index? {
  var index = try link.index
  carried = link.opening.section_name() else ""
  if index.sections.first()?.name != carried or began_in == carried { return index }

  if carried.is_empty() and began_in is some(name) {
    index.sections[0].name = name
  } else {
    _ = index.sections.remove(0)
  }

  index
}

pub fn Readout.print(edit self, record: Record, is_after_loss: Bool, add: fn([u8]) fails io.Error) {
  if is_after_loss { @known.note_loss() }
  @pass_arrears(record.at.number)
  @known.learn(record)
  if @section is some(name) and @section_of(record) != name { return }
  add(reports.interpreted_line(@known, record))
  @has_printed = true
}

// Counts as lost what the source didn't resend before this record. The index is no guide after a
// marker that the recorder never got.
fn Readout.pass_arrears(edit self, number: Int) {
  claim if (old @arrears).are_none() { @arrears.are_none() and identical(@known, old @known) }

  if @arrears.go_to(number) is some(loss) {
    @note_unnoted(loss)
    @known.note_loss()
    @index = none
  }

  while @arrears.pass_one(number) is some(left_out) {
    if left_out.event is :section(_) and @known.lacks(left_out) { @index = none }
    @known.note_unlisted(left_out)
  }
}

// The index knows of a marker even if that's lost.
fn Readout.section_of(self, record: Record) -> Str? {
  @known.section_name() else (try @index).section_of(record.at.number)
}

// Returns a message if a section was asked for, and no drive had any of it.
pub fn Readout.flaw(self) -> Text? {
  if @has_printed { none } else { "no record of section {try @section} was found" }
}
