// The closing index, which lists the sections on a drive and says where the dive goes next.
//
// Its fields have fixed widths, so that its size is known long before it's written.
import bytes { Bytes }
import cursor { Cursor }
import ./labels { DriveName, Tag }
import ./records { Metres, Position, Record, RecordNumber }

// Describes a run of records. A vehicle may turn back, so `low` and `high` needn't be at its ends.
pub data Span { first: Position, last: Position, count: Int, low: Metres, high: Metres }

// A drive's part of a pipe section. `offset` is that of the batch that has its first record, and
// `size` is the bytes that it takes. The name is empty for records that came before the dive's
// first marker, or between a loss and the next marker. The drive's opening says which.
pub data Section { name: Text, offset: Size, size: Size, span: Span }

pub type Ending = finished | handoff(next: Tag)

pub data Index { sections: List<Section>, ending: Ending }

pub const section_overhead = 80
pub const ending_size = 17 + labels.max_name_size

pub fn Span.of(at: Position) -> Span {
  Span { first: at, last: at, count: 1, low: at.distance, high: at.distance }
}

pub fn joined(earlier: Span?, later: Span) -> Span {
  span = earlier else return later
  Span {
    first: span.first,
    last: later.last,
    count: span.count + later.count,
    low: min(span.low, later.low),
    high: max(span.high, later.high),
  }
}

// The span is exactly that of these records.
pub spec fn describes(span: Span?, stream: [Record]) -> Bool {
  its = span else return stream.is_empty()
  not stream.is_empty()
    and its.count == stream.size
    and its.first == stream[0].at
    and its.last == stream[stream.size - 1].at
    and (every record in stream { its.low <= record.at.distance <= its.high })
    and (any record in stream { record.at.distance == its.low })
    and (any record in stream { record.at.distance == its.high })
}

// The sections describe these records, each a run of them in turn.
spec fn lists(sections: [Section], stream: [Record]) -> Bool {
  last = sections.last() else return stream.is_empty()
  start = stream.size - last.span.count
  0 <= start <= stream.size
    and describes(last.span, stream[start..])
    and lists(sections[..sections.size - 1], stream[..start])
}

proof fn joined_describes(earlier: Span?, later: Span, front: [Record], back: [Record]) {
  require describes(earlier, front), describes(later, back)
  claim describes(joined(earlier, later), front + back)
}

proof fn span_describes(sections: [Section], stream: [Record]) {
  require lists(sections, stream)
  claim describes(span_of(sections), stream)

  if sections.last() is some(last) {
    earlier = sections[..sections.size - 1]
    start = stream.size - last.span.count
    span_describes(earlier, stream[..start])
    joined_describes(span_of(earlier), last.span, stream[..start], stream[start..])
  }
}

pub Span is Bytes

pub Span is Shown {
  fn text(self) -> Text {
    "records {@first.number} to {@last.number}, {@low} m to {@high} m"
  }
}

// Returns the span of all these sections, or none if there aren't any.
pub fn span_of(sections: [Section]) -> Span? {
  var whole: Span? = none
  for section in sections { whole = joined(whole, section.span) }
  whole
}

// Returns the name of the section that has this record, or none if the index doesn't list it.
pub fn Index.section_of(self, number: RecordNumber) -> Str? {
  section = try @sections.get(@sections.partition_point(each => each.span.last.number < number))
  if section.span.first.number <= number { section.name } else { none }
}

// Returns the name of the entry that this record would add, or none if it belongs to the last one.
// `carried` names the section that the drive began in.
pub fn new_entry(sections: [Section], record: Record, carried: Str) -> Text? {
  if record.event is :section(name) { name } else if sections.is_empty() { carried } else { none }
}

// Where a record is stored: the offset of its batch, and the bytes that it takes there. A batch's
// header counts as part of its first record.
pub data Stored { offset: Size, size: Size }

// Gathers the sections of a drive that's being recorded, for its index.
pub type IndexBuilder {
  pub readonly sections: List<Section> = [],
  pub readonly records: ProofOnly<List<Record>> = proof_only([]),
}
  claim lists(@sections, @records)

pub fn IndexBuilder.empty() -> IndexBuilder { IndexBuilder {} }

pub fn IndexBuilder.enter(edit self, record: Record, carried: Str, stored: Stored) {
  claim identical(@records, old @records + [record])

  name = new_entry(@sections, record, carried) else return @extend_last(record, stored)
  @sections.push(Section {
    name,
    offset: stored.offset,
    size: stored.size,
    span: Span.of(record.at),
  })

  @records = proof_only(@records + [record])
}

// Adds the record to the last section even if it's a marker, which is quicker where only the whole
// span is wanted.
pub fn IndexBuilder.enter_unsplit(edit self, record: Record, stored: Stored) {
  claim identical(@records, old @records + [record])

  if @sections.is_empty() { return @enter(record, "", stored) }
  @extend_last(record, stored)
}

fn IndexBuilder.extend_last(edit self, record: Record, stored: Stored) {
  require not @sections.is_empty()
  claim identical(@records, old @records + [record])

  edit latest = @sections[@sections.size - 1]
  latest.size += stored.size
  latest.span = joined(latest.span, Span.of(record.at))
  @records = proof_only(@records + [record])
}

pub fn IndexBuilder.span(self) -> Span? {
  claim describes(result, @records) by { span_describes(@sections, @records) }

  span_of(@sections)
}

pub fn Index.encode(self) -> List<u8> {
  claim result.size == ending_size + @sections.sum(each => section_overhead + each.name.size)

  var out = List<u8>()
  match @ending {
    :finished => out.push(0)
    :handoff(next) => {
      out.push(1)
      out.put_le64(next.id)
      put_text(edit out, next.name)
    }
  }

  // Every ending takes the same room, so that one can replace another on a disk that's full.
  out.grow_to(ending_size, 0)
  for section in @sections { put_section(edit out, section) }

  out
}

fn put_section(edit out: List<u8>, section: Section) {
  claim out.size == old out.size + section_overhead + section.name.size

  put_text(edit out, section.name)
  put_int(edit out, section.offset)
  put_int(edit out, section.size)
  put_position(edit out, section.span.first)
  put_position(edit out, section.span.last)
  put_int(edit out, section.span.count)
  put_int(edit out, section.span.low.units)
  put_int(edit out, section.span.high.units)
}

fn put_position(edit out: List<u8>, at: Position) {
  put_int(edit out, at.number)
  put_int(edit out, at.distance.units)
}

fn put_text(edit out: List<u8>, text: Str) {
  put_int(edit out, text.size)
  out.extend(text)
}

fn put_int(edit out: List<u8>, value: Int) { out.put_le64(u64.wrap(value)) }

type InvalidField {}

pub fn decode(saved: [u8]) -> Index? {
  var input = cursor.new(saved)
  take_index(edit input) catch _ { return none }
}

fn take_index(edit input: Cursor) -> Index {
  ending: Ending = match input.u8() {
    0 => :finished
    1 => {
      id = input.le64()
      :handoff(Tag { id, name: DriveName.of(take_text(edit input)) else fail InvalidField {} })
    }
    else => fail InvalidField {}
  }

  padding = input.bytes(ending_size - input.position())
  if padding.any(byte => byte != 0) { fail InvalidField {} }

  var sections = List<Section>()
  while not input.is_at_end() { sections.push(take_section(edit input)) }
  Index { sections, ending }
}

fn take_section(edit input: Cursor) -> Section {
  Section {
    name: take_text(edit input),
    offset: Size.of(take_int(edit input)) else fail InvalidField {},
    size: Size.of(take_int(edit input)) else fail InvalidField {},
    span: Span {
      first: take_position(edit input),
      last: take_position(edit input),
      count: take_int(edit input),
      low: Metres.units(take_int(edit input)),
      high: Metres.units(take_int(edit input)),
    },
  }
}

fn take_position(edit input: Cursor) -> Position {
  number = RecordNumber.of(take_int(edit input)) else fail InvalidField {}
  Position { number, distance: Metres.units(take_int(edit input)) }
}

fn take_text(edit input: Cursor) -> Text {
  size = take_int(edit input)
  input.bytes(size).utf8() else fail InvalidField {}
}

fn take_int(edit input: Cursor) -> Int { Int.wrap(input.le64()) }
