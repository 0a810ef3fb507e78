// Reads a drive's records, and puts what it lacks into words. survivors.stet says how this
// differs from the check that `record` and `rescue` make.
import io
import ./drives { Drive, ReadFailure }
import ./indexes { Span }
import ./messages { Refused }
import ./records { Position, Record }
import ./survivors { Reach }

// The records that have been found on a drive.
pub type Tally {
  pub readonly span: Span? = none,
  pub readonly records: ProofOnly<List<Record>> = proof_only([]),
}
  claim indexes.describes(@span, @records)

pub fn Tally.add(edit self, record: Record) {
  claim identical(@records, old @records + [record])

  @span = indexes.joined(@span, Span.of(record.at))
  @records = proof_only(@records + [record])
}

// Where the stream had got to at the last record that was found.
pub fn Tally.latest(self, drive: Drive) -> Position? { @span?.last else drive.opening.boundary() }

// `flaws` has a message for each place where records may be absent.
pub data Audit { tally: Tally, flaws: List<Text> }

// Visits the records that the drive owns, and says of each whether some are lost just before it.
// It's a flaw for a drive to be open, unless it was given up.
pub fn each_record<E>(
  drive: Drive,
  visit: fn(Record, Bool) fails E | io.Error | Refused,
  is_given_up: Bool = false,
) -> Audit {
  // A drive only passes if it has an index, which describes just the records that were found.
  // An open one that was given up has to have all that its receipts say were saved.
  claim if succeeds and result.flaws.is_empty() {
    if drive.index is some(index) {
      indexes.describes(indexes.span_of(index.sections), result.tally.records)
    } else {
      is_given_up
        and not drive.is_sealed
        and if drive.receipts is some(its) { its.end_by(result.tally.latest(drive)) }
    }
  }

  var flaws = List<Text>(), tally = Tally {}, is_after_damage = false
  _ = drive.scan(found => match found {
    :damage => is_after_damage = true
    :record(record, _) => {
      if is_after_damage {
        lost = "{after(tally.latest(drive))} and before {record.at}"
        flaws.push(damage(drive, "records are lost {lost}"))
      }

      visit(record, is_after_damage)
      is_after_damage = false
      tally.add(record)
    }
  }) catch ReadFailure(e) {
    flaws.push(describe_read_failure(drive.title(), tally.latest(drive), drive.span(), e.cause))
    return Audit { tally, flaws }
  }

  reach = Reach.of(drive, tally.latest(drive))
  if not reach.has_index {
    flaws += flaws_by_receipts(drive, reach)
    if drive.is_sealed or not is_given_up { flaws.push(lacks_index(drive, reach.found)) }
    return Audit { tally, flaws }
  }

  if reach.lost_by_index() is some(last) { flaws.push(lost_records(drive, reach.found, last)) }
  if flaws.is_empty() and tally.span != drive.span() {
    flaws.push(damage(drive, "its records don't match its index"))
  }

  // A receipt that a crash has torn is written again before the drive is closed.
  if drive.receipts is some(receipts) and not receipts.are_whole() {
    flaws.push(damage(drive, "a receipt can't be read"))
  }

  Audit { tally, flaws }
}

fn flaws_by_receipts(drive: Drive, reach: Reach) -> List<Text> {
  var flaws = List<Text>()
  if reach.by_receipts is some(last) { flaws.push(lost_records(drive, reach.found, last)) }
  if reach.may_go_further() {
    doubt = "records may be lost {after(reach.end_ashore())}"
    flaws.push(damage(drive, "a receipt can't be read, and {doubt}"))
  }

  flaws
}

fn lost_records(drive: Drive, latest: Position?, last: Position) -> Text {
  damage(drive, "records are lost {after(latest)}, up to {last}")
}

fn lacks_index(drive: Drive, latest: Position?) -> Text {
  if drive.is_sealed {
    damage(drive, "its index can't be read, and records may be lost {after(latest)}")
  } else {
    "{drive.title()} isn't sealed, so the dive may go on {after(latest)}"
  }
}

// `latest` is as far as the drive was read, and `whole` is the span that its index gives.
pub fn describe_read_failure(title: Str, latest: Position?, whole: Span?, cause: io.Error) -> Text {
  up_to = if whole is some(span) and latest != span.last { ", up to {span.last}" } else { "" }
  "{title} can't be read {after(latest)}{up_to}: {cause}"
}

pub fn damage(drive: Drive, what: Str) -> Text { "{drive.title()} is damaged: {what}" }

pub fn after(latest: Position?) -> Text {
  if latest is some(position) { "after {position}" } else { "after the dive's start" }
}
