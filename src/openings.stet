// What each drive begins with, so that it can be interpreted without the drives before it.
import bytes { Bytes }
import ./context { Context, stands_for }
import ./indexes { Span }
import ./jumps { Trail }
import ./labels { Tag }
import ./records { Position, Record, RecordNumber }
import ./setbacks { Loss, Setbacks }

// How many earlier drives an opening describes. To list them all would in time fill a small drive.
pub const remembered_drives = 8

pub type DriveNumber = Int where it >= 1
pub type OverlapCount = Int where it >= 1

pub data Dive { id: u64, name: Text, overlap: OverlapCount }

// A drive, and the records that it owns, if any.
pub data Summary { number: DriveNumber, tag: Tag, span: Span? }

// `context` is what was in force before the overlap, so that the overlap can be interpreted too.
pub data Opening {
  dive: Dive,
  number: DriveNumber,
  earlier: List<Summary> = [],
  context: List<Record> = [],
  overlap: List<Record> = [],
  setbacks: Setbacks = Setbacks {},
}

pub Opening is Bytes {
  is_saved = true
  skip setbacks
}

// Any setbacks are a second value, and not a field. A release that knows nothing of rescues would
// skip a field and show doubtful values unmarked, but it refuses this.
pub fn Opening.encode(self) -> List<u8> {
  var saved = bytes.encode(self)
  if @setbacks != (Setbacks {}) { bytes.encode_to(@setbacks, edit saved) }
  saved
}

pub fn decode(saved: [u8]) -> Opening? {
  var at = 0
  var opening = try bytes.try_decode_at<Opening>(saved, edit at)
  if at < saved.size {
    opening.setbacks = try bytes.try_decode<Setbacks>(saved[at..])
  }

  opening
}

// What's in force at the drive's first record of its own.
pub fn Opening.current(self) -> Context {
  claim result.follows(@context + @overlap)

  Context.after(@context + @overlap)
}

// The section that the drive begins in, or none if no marker has come since a loss.
pub fn Opening.section_name(self) -> Text? {
  current = @current()
  marker = current.section?.at.number else records.dive_start
  if @setbacks.has_loss_after(marker) { none } else { current.section_name() }
}

// Where the stream had got to before this drive, unless it hadn't begun.
pub fn Opening.boundary(self) -> Position? { (try @overlap.last()).at }

pub fn Opening.trail(self) -> Trail {
  Trail { latest: records.number_of(@boundary()), lost_up_to: @setbacks.lost_up_to() }
}

pub fn Opening.tail(self) -> Tail {
  claim identical(result.stream, @context + @overlap)
  claim result.limit == @dive.overlap and result.recent.size == min(@overlap.size, @dive.overlap)

  var tail = Tail {
    before: Context.after(@context),
    recent: Deque(),
    limit: @dive.overlap,
    stream: proof_only(@context),
  }

  for record in @overlap { tail.push(record) }
  tail.trail = @trail()
  tail
}

// Returns the opening of the next drive, whose size is `capacity`. `ended` describes this one.
pub fn Opening.next(self, ended: Summary, take tail: Tail, capacity: Size) -> Opening {
  claim result.dive == @dive and result.number == @number + 1 and result.earlier.last() == ended

  // The overlap is the end of the stream, and the opening has what was in force before it.
  spec stream = (old tail).stream
  spec count = result.overlap.size
  claim min((old tail).recent.size, 1) <= count <= (old tail).recent.size
  claim identical(result.overlap, stream[stream.size - count..])
  claim stands_for(result.context, stream[..stream.size - count])

  // So it has all that's in force at the handoff, and nothing that no longer is.
  claim stands_for(result.context + result.overlap, stream) by {
    context.still_stands_for(result.context, stream[..stream.size - count], result.overlap)
  }

  // What's in force is in doubt on the next drive just if it is on this one: by this one's opening,
  // or because its records skipped lost ones.
  claim every number: Int {
    result.setbacks.has_loss_after(number)
      == (@setbacks.has_loss_after(number) or (old tail).skips.any(loss => number <= loss))
  }

  // It's shortened to a quarter of the drive, and no further.
  claim count <= 1 or text_size(result.overlap) <= capacity / 4
  claim count == (old tail).recent.size
    or text_size(stream[stream.size - count - 1..]) > capacity / 4

  // Long records would crowd out the drive's own, so the overlap gives way, down to one record.
  var overlap_size = tail.recent.map(record => record.line.size).sum()
  while tail.recent.size > 1 and overlap_size > capacity / 4 {
    invariant overlap_size == text_size(tail.recent.items())
    invariant tail.recent.size == (old tail).recent.size
      or text_size(stream[stream.size - tail.recent.size - 1..]) > capacity / 4

    overlap_size -= tail.recent[0].line.size
    tail.drop_oldest()
  }

  losses = @setbacks.losses + tail.skips.filter(loss => not @setbacks.losses.has(loss))
  Opening {
    dive: @dive,
    number: @number + 1,
    earlier: @earlier.last_items(remembered_drives - 1) + [ended],
    context: tail.before.records(),
    overlap: tail.recent.map(record => record),
    setbacks: Setbacks { ..@setbacks, losses }.since(
      @number + 1 - remembered_drives,
      tail.recent.first()?.at.number else records.dive_start,
    ),
  }
}

spec fn text_size(stream: [Record]) -> Int { stream.sum(record => record.line.size) }

// The latest records of a stream, and what was in force before them.
pub type Tail {
  before: Context,
  pub readonly recent: Deque<Record>,
  pub readonly limit: OverlapCount,
  pub readonly stream: ProofOnly<List<Record>>,
  trail: Trail = Trail {},
  pub readonly skips: List<Loss> = [],  // where the source didn't resend what a rescue found lost
}
  claim @recent.size <= @limit and @recent.size <= @stream.size
  claim identical(@recent.items(), @stream[@stream.size - @recent.size..])
  claim @before.follows(@stream[..@stream.size - @recent.size])

pub fn Tail.push(edit self, take record: Record) {
  claim identical(@stream, old @stream + [old record])
  claim @limit == old @limit and @recent.size == min(old @recent.size + 1, @limit)

  if @trail.go_to(record.at.number) is some(jump) { @skips.push(jump.from) }
  if @recent.size == @limit { @drop_oldest() }
  @stream = proof_only(@stream + [record])
  @recent.push_back(record)
}

fn Tail.drop_oldest(edit self) {
  if @recent.pop_front() is some(oldest) { @before.apply(oldest) }
}

pub fn Tail.latest(self) -> Position? { (try @recent.last()).at }
pub fn Tail.last_number(self) -> RecordNumber? { (try @recent.last()).at.number }

// How a record from the source relates to those that are already recorded.
pub type Arrival =
  | fresh     // It comes after them all.
  | repeat    // It's the same as one of the latest.
  | conflict  // Its number is among the latest, but it isn't one of them.
  | older     // It comes before the latest, so it can't be compared.

pub fn Tail.classify(self, record: Record) -> Arrival {
  claim (result is :fresh)
    == (@recent.is_empty() or record.at.number > @stream[@stream.size - 1].at.number)

  last = @last_number() else return :fresh
  if record.at.number > last { return :fresh }
  if record.at.number < @recent[0].at.number { return :older }
  if @recent.any(known => known.line == record.line) { :repeat } else { :conflict }
}
