// Interprets one drive, without any other.
import io
import printf
import ./audit
import ./doubts { DriveReader }
import ./drives { Drive, Stage }
import ./indexes { Index }
import ./knowledge { Knowledge }
import ./messages { announce }
import ./openings { Opening }
import ./records { Record }

// Describes a drive without reading its records, and returns the flaws that this shows.
pub fn print_overview(folder: io.Folder) -> List<Text> {
  if drives.stage_of(folder) is some(:blank) {
    label = drives.load_blank(folder).label
    announce("blank drive {label.tag.name}, for {label.capacity} bytes")
    return []
  }

  drive = drives.load(folder)
  for line in overview(drive) { announce(line) }
  if drive.is_sealed and drive.index is none {
    [audit.damage(drive, "its index can't be read")]
  } else {
    []
  }
}

fn overview(drive: Drive) -> List<Text> {
  opening = drive.opening
  stage = if drive.is_sealed { "sealed" } else { "open" }
  var lines: List<Text> = ["{drive.title()} of dive {opening.dive.name}, {stage}"]
  if opening.earlier.last() is some(previous) {
    lines.push(
      if opening.setbacks.note_of(previous.number, previous.tag) is none {
        "follows {drives.describe(previous)}"
      } else {
        "follows {drives.title(previous.number, previous.tag)}, which was given up"
      }
    )
  }

  for record in opening.current().records() {
    is_in_doubt = doubts.may_be_stale(opening, record)
    if is_in_doubt and record.event is :section(_) { continue }
    lines.push("in force: {record.printable()}{knowledge.mark(is_in_doubt)}")
  }

  if opening.overlap.first() is some(first) { lines.push("overlap: from {first.at}") }
  if drive.index is some(index) { lines += index_lines(index, opening) }
  lines
}

fn index_lines(index: Index, opening: Opening) -> List<Text> {
  unnamed = if opening.section_name() is none {
    "unknown section"
  } else {
    "before the first section"
  }

  var lines = index.sections.map(section => if section.name.is_empty() {
    "{unnamed}: {section.span}"
  } else {
    "section {section.name}: {section.span}"
  })

  lines.push(match index.ending {
    :finished => "the dive ends here"
    :handoff(next) => "continues on {drives.title(opening.number + 1, next)}"
  })

  lines
}

// Prints the records, or the drive's own records of one section, and returns the drive's flaws.
// Those that belong to earlier drives are marked.
pub fn print_records(drive: Drive, section: Text?) -> List<Text> {
  var flaws = List<Text>(), has_printed = false
  io.with_stdout(add => {
    var reader = DriveReader(drive.opening, (place, record, known) => if section is none {
      add("{place}: {interpreted_line(known, record)}")
    })

    flaws = audit.each_record(drive, (record, is_after_damage) => {
      reader.learn(record, is_after_damage)
      if section is some(name) and not is_in_section(record, name, drive, reader.known) { return }
      add(interpreted_line(reader.known, record))
      has_printed = true
    }).flaws
  })

  if section is some(name) and not has_printed {
    flaws.push("no record of section {name} was found on {drive.title()}")
  }

  flaws
}

// The index knows of a marker even if that's lost. After a loss, its unnamed entry is no section.
fn is_in_section(record: Record, name: Str, drive: Drive, known: Knowledge) -> Bool {
  index = drive.index else return known.section_name() == name
  if name.is_empty() and not drive.opening.setbacks.losses.is_empty() { return false }
  index.section_of(record.at.number) == name
}

pub fn interpreted_line(known: Knowledge, record: Record) -> Text {
  "{printf.replace_control_chars(known.interpret(record).replace("\t", " "))}\n"
}
