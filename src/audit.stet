// Reads a drive's records, and checks them against its index.
import io
import ./drives { Drive }
import ./indexes { Span }
import ./messages { Refused }
import ./records { Position, Record }

// Visits the records that the drive owns. Returns a message for each place where some may be
// absent.
pub fn each_record<E>(drive: Drive, visit: fn(Record) fails E | io.Error | Refused) -> List<Text> {
  var flaws = List<Text>(), seen: Span? = none, latest = drive.opening.boundary()
  var is_after_damage = false
  _ = drive.scan(found => match found {
    :damage => is_after_damage = true
    :record(record, _) => {
      if is_after_damage {
        flaws.push(damage(drive, "records are lost {after(latest)} and before {record.at}"))
        is_after_damage = false
      }

      visit(record)
      seen = indexes.joined(seen, Span.of(record.at))
      latest = record.at
    }
  })

  index = drive.index else return flaws + [lacks_index(drive, latest)]
  expected = indexes.span_of(index.sections)
  if expected is some(span) and latest != span.last {
    flaws.push(damage(drive, "records are lost {after(latest)}, up to {span.last}"))
  }

  if flaws.is_empty() and seen != expected {
    flaws.push(damage(drive, "its records don't match its index"))
  }

  flaws
}

fn lacks_index(drive: Drive, latest: Position?) -> Text {
  if drive.is_sealed {
    damage(drive, "its index can't be read, and records may be lost {after(latest)}")
  } else {
    "{drive.title()} isn't sealed, so the dive may go on {after(latest)}"
  }
}

fn damage(drive: Drive, what: Str) -> Text { "{drive.title()} is damaged: {what}" }

pub fn after(latest: Position?) -> Text {
  if latest is some(position) { "after {position}" } else { "after the dive's start" }
}
