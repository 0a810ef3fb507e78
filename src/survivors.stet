// Works out whether a drive has lost records, by weighing those that survive against its receipts
// and its index. The commands ask two different questions, and so differ in these ways:
//
// - Aboard, `record` and `rescue` ask what the dive can go on from, and both use `replay`. A record
//   that's out of order is lost, and the index has to be just the one that the records would give.
//   The receipts count even if there's an index, since going on erases that. A torn receipt isn't a
//   loss if its batch is there, since it will be written again.
// - Ashore, and before a closed drive is sealed, `audit` asks whether the drive is as it was left.
//   An index outranks the receipts, and only its span is compared, since that's what the next drive
//   remembers. A closed drive can't have a torn receipt. The order of records is left to `join`.
import io
import ./drives { Drive }
import ./indexes { IndexBuilder }
import ./messages { Refused }
import ./openings { Tail }
import ./ownership
import ./records { Position }
import ./setbacks { Loss }

// How far a drive's records go, by each account. A position is none until the dive has a record.
pub data Reach {
  found: Position?,        // the last survivor, or else where the drive began
  by_index: Position?,     // the last record that an index lists
  by_receipts: Position?,  // the last that a receipt names, if that's after `found`
  is_open_ended: Bool,     // whether a receipt can't be read, and may be that of a lost batch
  has_index: Bool,
}

pub fn Reach.of(drive: Drive, found: Position?) -> Reach {
  Reach {
    found,
    by_index: drive.span()?.last,
    by_receipts: drive.receipts?.beyond(found),
    is_open_ended: drive.receipts is some(its) and not its.are_whole() and not its.end_by(found),
    has_index: drive.index is not none,
  }
}

// The index's last record, if the survivors don't end with it.
pub fn Reach.lost_by_index(self) -> Position? {
  if @by_index == @found { none } else { @by_index }
}

fn Reach.falls_short(self) -> Bool {
  @lost_by_index() is not none or @by_receipts is not none or @is_open_ended
}

// The last record that a rescue takes to have been saved.
pub fn Reach.end_aboard(self) -> Position? { @lost_by_index() else @by_receipts else @found }

// The last record that a join takes to have been saved.
pub fn Reach.end_ashore(self) -> Position? { @by_index else @by_receipts else @found }

// Says whether a join has to allow for any number of saved records after `end_ashore`.
pub fn Reach.may_go_further(self) -> Bool { @is_open_ended and not @has_index }

// What a drive's surviving records leave to go on from. `end` is where its last whole batch ends.
pub data Survivors { tail: Tail, builder: IndexBuilder, end: Size, reach: Reach }

// Takes a drive's records as its recorder did, and passes on each place where some are lost.
// `record` refuses the drive at the first, and `rescue` notes them all. A caller that
// `only_needs_span` of the builder is spared its sections, unless there's an index to compare.
pub fn replay<E>(
  drive: Drive,
  note_loss: fn(Loss) fails E | io.Error | Refused,
  only_needs_span: Bool = false,
) -> Survivors {
  needs_sections = not only_needs_span or drive.index is not none
  carried = drive.opening.section_name() else ""
  var builder = IndexBuilder.empty(), tail = drive.opening.tail(), has_loss = false
  end = drive.scan(found => {
    invariant identical(
      tail.stream,
      drive.opening.context + drive.opening.overlap + builder.records,
    )
    invariant tail.limit == drive.opening.dive.overlap
    invariant tail.recent.size == min(tail.stream.size - drive.opening.context.size, tail.limit)
    invariant ownership.may_own(drive.opening, builder.records)

    match take found {
      :record(record, stored) if tail.classify(record) is :fresh => {
        if needs_sections {
          builder.enter(record, carried, stored)
        } else {
          builder.enter_unsplit(record, stored)
        }

        tail.push(record)
      }
      else => {
        has_loss = true
        note_loss(tail.last_number() else records.dive_start)
      }
    }
  })

  // An index is only written after the last batch is on the disk, so then that can't be torn. If it
  // differs, and nothing else shows why, the loss is taken to be at the end.
  reach = Reach.of(drive, tail.latest())
  is_unlike_index = drive.index is some(index) and index.sections != builder.sections
  if reach.falls_short() or (is_unlike_index and not has_loss) {
    note_loss(tail.last_number() else records.dive_start)
  }

  Survivors { tail, builder, end, reach }
}
