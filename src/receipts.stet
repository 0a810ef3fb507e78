// A receipt names the latest record that has been saved on a drive. Without one, saved records that
// have gone from the end of an open drive would look like a write that a crash cut short.
//
// A receipt is written once its batch is on the disk. A drive has two, which are written in turn,
// so that a crash can only tear one. They come before the opening, so that no one stretch of damage
// can take both a receipt and a batch, and leave the drive readable.
import io
import ./frames
import ./records { Metres, Position, RecordNumber, number_of }
import ./space { Write }

const receipt_size = frames.header_size + 16
pub const room = 2 * receipt_size

// The position is none until the dive has a record.
pub type Receipt = up_to(Position?) | unreadable

// `at` is the offset of the first.
pub data Receipts { at: Size, first: Receipt, second: Receipt }

fn Receipt.is_before(self, latest: Position?) -> Bool {
  self is :up_to(saved) and number_of(saved) < number_of(latest)
}

fn Receipt.position(self) -> Position? {
  if self is :up_to(saved) { saved } else { none }
}

pub fn Receipts.are_whole(self) -> Bool { @first is :up_to(_) and @second is :up_to(_) }

// The latest record that's known to have been saved, if that's after `latest`.
pub fn Receipts.beyond(self, latest: Position?) -> Position? {
  (first, second) = (@first.position(), @second.position())
  furthest = if number_of(first) > number_of(second) { first } else { second }
  if number_of(furthest) > number_of(latest) { furthest } else { none }
}

// Says whether it's certain that no record after `latest` was saved. A receipt that can't be read
// may be for the batch after the other's, and if a crash tore it, that batch is there.
pub fn Receipts.end_by(self, latest: Position?) -> Bool {
  if @are_whole() { return @beyond(latest) is none }
  @first.is_before(latest) or @second.is_before(latest)
}

// The receipts agree that `saved` is the latest record, so the loss of any up to it is noticed.
pub spec fn Receipts.guard(self, saved: Position?) -> Bool {
  @are_whole()
    and max(number_of(@first.position()), number_of(@second.position())) == number_of(saved)
}

pub proof fn loss_is_noticed(receipts: Receipts, saved: Position?, found: Position?) {
  require receipts.guard(saved)
  claim receipts.end_by(found) == (number_of(found) >= number_of(saved))
  claim if not receipts.end_by(found) { number_of(receipts.beyond(found)) == number_of(saved) }
}

// The write takes the place of just one receipt.
pub spec fn Receipts.is_place_of(self, write_at: Int, size: Int) -> Bool {
  size == receipt_size and (write_at == @at or write_at == @at + receipt_size)
}

spec fn Receipts.with_one(self, at: Int, receipt: Receipt) -> Receipts {
  if at == @at { Receipts { ..self, first: receipt } } else { Receipts { ..self, second: receipt } }
}

// Returns the receipts with one for `latest`, and the write that makes them so. The one for the
// batch before is left alone. Returns none if `latest` isn't a record of the drive's own.
pub fn Receipts.issue(self, key: u64, latest: Position?) -> (Receipts, Write)? {
  claim if @end_by(latest) {
    (if result is some((issued, _)) { issued } else { self }).guard(latest)
  }

  claim if result is some((issued, write)) {
    @is_place_of(write.at, write.bytes.size)
      and write.bytes == encode(key, write.at, latest)
      and issued == @with_one(write.at, :up_to(latest))
  }

  // A crash that tears the write doesn't make the drive look damaged.
  claim if result is some((_, write)) { @with_one(write.at, :unreadable).end_by(latest) }

  is_second_nearer =
    @second.is_before(latest) and number_of(@second.position()) > number_of(@first.position())
  if @first.is_before(latest) and not is_second_nearer {
    at = @at + receipt_size
    return (
      Receipts { ..self, second: :up_to(latest) },
      Write { at, bytes: encode(key, at, latest) },
    )
  }

  if not @second.is_before(latest) { return none }
  (Receipts { ..self, first: :up_to(latest) }, Write { at: @at, bytes: encode(key, @at, latest) })
}

// Returns the receipts of a drive whose own records will follow `boundary`, and their frames.
pub fn initial(key: u64, at: Size, boundary: Position?) -> (Receipts, List<u8>) {
  receipts = Receipts { at, first: :up_to(boundary), second: :up_to(boundary) }
  (receipts, encode(key, at, boundary) + encode(key, at + receipt_size, boundary))
}

fn encode(key: u64, at: Size, saved: Position?) -> List<u8> {
  var payload = List<u8>()
  payload.put_le64(u64.wrap(number_of(saved)))
  payload.put_le64(u64.wrap(saved?.distance.units else 0))
  frames.encode(:receipt, key, at, payload)
}

// Both are read at once, since a running recorder may be writing one and then the other.
pub fn read_at(file: io.File, key: u64, at: Size) -> Receipts {
  both = file.read_exact(at, room)
    else return Receipts { at, first: :unreadable, second: :unreadable }
  Receipts {
    at,
    first: decode(key, at, both[..receipt_size]),
    second: decode(key, at + receipt_size, both[receipt_size..]),
  }
}

fn decode(key: u64, at: Size, frame: [u8]) -> Receipt {
  saved = position_in(frame[frames.header_size..])
  if encode(key, at, saved) == frame { :up_to(saved) } else { :unreadable }
}

fn position_in(payload: [u8]) -> Position? {
  Position {
    number: try RecordNumber.of(Int.wrap(try payload.le64(0))),
    distance: Metres.units(Int.wrap(try payload.le64(8))),
  }
}
