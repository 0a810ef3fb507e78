// What each drive begins with, so that it can be interpreted without the drives before it.
import bytes { Bytes }
import ./context { Context }
import ./indexes { Span }
import ./labels { Tag }
import ./records { Position, Record, RecordNumber }

// How many earlier drives an opening describes. To list them all would in time fill a small drive.
pub const remembered_drives = 8

pub type DriveNumber = Int where it >= 1
pub type OverlapCount = Int where it >= 1

pub data Dive { id: u64, name: Text, overlap: OverlapCount }

// A drive, and the records that it owns, if any.
pub data Summary { number: DriveNumber, tag: Tag, span: Span? }

// `context` is what was in force before the overlap, so that the overlap can be interpreted too.
pub data Opening {
  dive: Dive,
  number: DriveNumber,
  earlier: List<Summary> = [],
  context: List<Record> = [],
  overlap: List<Record> = [],
}

pub Opening is Bytes { is_saved = true }

// What's in force at the drive's first record of its own.
pub fn Opening.current(self) -> Context { Context.after(@context + @overlap) }

// Where the stream had got to before this drive, unless it hadn't begun.
pub fn Opening.boundary(self) -> Position? { (try @overlap.last()).at }

pub fn Opening.tail(self) -> Tail {
  var tail = Tail { before: Context.after(@context), recent: Deque(), limit: @dive.overlap }
  for record in @overlap { tail.push(record) }
  tail
}

// Returns the opening of the next drive, whose size is `capacity`. `ended` describes this one.
pub fn Opening.next(self, ended: Summary, take tail: Tail, capacity: Size) -> Opening {
  // Long records would crowd out the drive's own, so the overlap gives way, down to one record.
  var overlap_size = tail.recent.map(record => record.line.size).sum()
  while tail.recent.size > 1 and overlap_size > capacity / 4 {
    overlap_size -= tail.recent[0].line.size
    tail.drop_oldest()
  }

  Opening {
    dive: @dive,
    number: @number + 1,
    earlier: @earlier.last_items(remembered_drives - 1) + [ended],
    context: tail.before.records(),
    overlap: tail.recent.map(record => record),
  }
}

// The latest records of the stream, and what was in force before them.
pub type Tail { before: Context, recent: Deque<Record>, limit: OverlapCount }

pub fn Tail.push(edit self, take record: Record) {
  @recent.push_back(record)
  if @recent.size > @limit { @drop_oldest() }
}

fn Tail.drop_oldest(edit self) {
  if @recent.pop_front() is some(oldest) { @before.apply(oldest) }
}

pub fn Tail.last_number(self) -> RecordNumber? { (try @recent.last()).at.number }

// How a record from the source relates to those that are already recorded.
pub type Arrival =
  | fresh     // It comes after them all.
  | repeat    // It's the same as one of the latest.
  | conflict  // Its number is among the latest, but it isn't one of them.
  | older     // It comes before the latest, so it can't be compared.

pub fn Tail.classify(self, record: Record) -> Arrival {
  last = @last_number() else return :fresh
  if record.at.number > last { return :fresh }
  if record.at.number < @recent[0].at.number { return :older }
  if @recent.any(known => known.line == record.line) { :repeat } else { :conflict }
}
