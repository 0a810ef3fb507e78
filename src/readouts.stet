// Interprets the records that a join gives, as one listing.
import io
import ./chain { Link }
import ./doubts { Knowledge }
import ./records { Record }
import ./reports

pub type Readout { known: Knowledge }

pub fn Readout.new() -> Readout { Readout { known: Knowledge() } }

// Gets ready for a drive's records. If any may be absent just before them, its opening knows more
// than those that were printed.
pub fn Readout.begin_drive(edit self, link: Link, is_after_gap: Bool) {
  if is_after_gap {
    @known = reports.read_opening(link.opening, _ => {})
  }
}

pub fn Readout.print(edit self, record: Record, is_after_loss: Bool, add: fn([u8]) fails io.Error) {
  if is_after_loss { @known.note_loss() }
  @known.learn(record)
  add(reports.interpreted_line(@known, record))
}
