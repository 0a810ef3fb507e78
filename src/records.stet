// The records of an inspection stream. Each is one line of text, which is stored as it came.
import bytes { Bytes }

// A distance along the pipeline, to the millimetre.
pub type Metres = Decimal(3)

pub type RecordNumber = Int where it >= 0

// Where a record is, in the stream and on the pipeline.
pub data Position { number: RecordNumber, distance: Metres }

pub Position is Bytes

pub Position is Shown {
  fn text(self) -> Text { "record {@number} at {@distance} m" }
}

// A raw value means `raw * gain + offset`, in `unit`.
pub data Calibration { gain: F64, offset: F64, unit: Text }

pub type Event =
  | section(name: Text)
  | calibrate(sensor: Text, calibration: Calibration)
  | reading(sensor: Text, raw: F64)
  | open(observation: Text)
  | close(observation: Text)

pub type Record { pub readonly at: Position, pub readonly event: Event, pub readonly line: Text }

// The records as a batch holds them.
pub spec fn lines_of(stream: [Record]) -> [u8] {
  stream.flat_map(record => record.line.bytes + ['\n'])
}

pub table Malformed | message: Str {
  not_text          | "it isn't a line of UTF-8"
  too_short         | "expected NUMBER METRES KIND NAME"
  bad_number        | "the record number isn't a whole number from 0 to 2^63 - 1"
  bad_distance      | "the distance isn't a number of metres"
  unknown_kind      | "the kind isn't section, calibrate, reading, open or close"
  bad_calibration   | "expected calibrate SENSOR GAIN OFFSET UNIT"
  bad_reading       | "expected reading SENSOR VALUE"
}

// Reads a line such as "17 120.5 reading cp -1032". Any further words are the source's own remark.
pub fn parse(bytes: [u8]) -> Record {
  claim if succeeds { result.line.bytes == bytes and not bytes.has('\n') }

  line = bytes.utf8() else fail Malformed.not_text
  if bytes.has('\n') { fail Malformed.not_text }
  words = line.words().list()
  [number, distance, kind, name, ..] = words else fail Malformed.too_short
  at = Position {
    number: parse_number(number) else fail Malformed.bad_number,
    distance: parse_distance(distance) else fail Malformed.bad_distance,
  }

  Record { at, event: parse_event(kind, name, words[4..]), line }
}

fn parse_event(kind: Str, name: Str, values: [Str]) -> Event {
  match kind {
    "section" => :section(name)
    "calibrate" => :calibrate(name, parse_calibration(values) else fail Malformed.bad_calibration)
    "reading" => {
      raw = values.first() else fail Malformed.bad_reading
      :reading(name, parse_finite(raw) else fail Malformed.bad_reading)
    }
    "open" => :open(name)
    "close" => :close(name)
    else => fail Malformed.unknown_kind
  }
}

fn parse_calibration(values: [Str]) -> Calibration? {
  [gain, offset, unit, ..] = values else return none
  Calibration { gain: try parse_finite(gain), offset: try parse_finite(offset), unit }
}

fn parse_number(word: Str) -> RecordNumber? { RecordNumber.of(try word.parse_digits(10)) }

fn parse_distance(word: Str) -> Metres? {
  Metres.read(word) else Metres.from_float(try parse_finite(word), :half_even)
}

fn parse_finite(word: Str) -> F64? {
  value = try word.to_float()
  if value.is_finite() { value } else { none }
}

pub Record is StandIn {
  fn stand_in(self) -> Text { copy @line }
  fn from_stand_in(take line: Text) -> Record? {
    parse(line) catch _ { return none }
  }
}
