// The records of an inspection stream. Each is one line of text, which is stored as it came.
import bytes { Bytes }
import codec

// A distance along the pipeline, to the millimetre.
pub type Metres = Decimal(3)

pub type RecordNumber = Int where it >= 0

// Where a record is, in the stream and on the pipeline.
pub data Position { number: RecordNumber, distance: Metres }

pub Position is Bytes

pub Position is Shown {
  fn text(self) -> Text { "record {@number} at {@distance} m" }
}

// This comes before every record's number. Receipts and openings save it, so it can't change.
pub const dive_start = -1

// A position is none until the dive has a record.
pub fn number_of(position: Position?) -> Int { position?.number else dive_start }

// A raw value means `raw * gain + offset`, in `unit`.
pub data Calibration { gain: F64, offset: F64, unit: Text }

pub type Event =
  | section(name: Text)
  | calibrate(sensor: Text, calibration: Calibration?)  // none if it's malformed
  | reading(sensor: Text, raw: F64)
  | open(observation: Text)
  | close(observation: Text)

// The line is UTF-8, except perhaps after a malformed calibration's sensor.
pub type Record {
  pub readonly at: Position,
  pub readonly event: Event,
  pub readonly line: List<u8>,
}

pub fn Record.printable(self) -> Text { @line.utf8_lossy() }

// The records as a batch holds them.
pub spec fn lines_of(stream: [Record]) -> [u8] { stream.flat_map(record => record.line + ['\n']) }

pub table Malformed | message: Str {
  not_text          | "it isn't a line of UTF-8"
  too_short         | "expected NUMBER METRES KIND NAME"
  bad_number        | "the record number isn't a whole number from 0 to 2^63 - 1"
  bad_distance      | "the distance isn't a number of metres"
  unknown_kind      | "the kind isn't section, calibrate, reading, open or close"
  bad_reading       | "expected reading SENSOR VALUE"
}

// Reads a line such as "17 120.5 reading cp -1032". Any further words are the source's own remark.
// A calibration that's only malformed after its sensor is a record too, since it ends the last one.
pub fn parse(bytes: [u8]) -> Record {
  claim if succeeds { result.line == bytes and not bytes.has('\n') }

  if bytes.has('\n') { fail Malformed.not_text }
  (at, event) = if bytes.utf8() is some(line) {
    parse_text(line)
  } else {
    parse_up_to_sensor(bytes) else fail Malformed.not_text
  }

  Record { at, event, line: bytes }
}

fn parse_up_to_sensor(bytes: [u8]) -> (Position, Event)? {
  head = bytes.words().list().first_items(4).flat_map(word => concat([word, " "]))
  (at, event) = parse_text(try head.utf8()) catch _ { return none }
  if event is :calibrate(_, _) { (at, event) } else { none }
}

// A calibration has the most words that mean anything.
const max_words = 7

fn parse_text(line: Str) -> (Position, Event) {
  // Allocating a list for each line would take much of the time to read a drive.
  var buffer: [Str; max_words] = [""; max_words], count = 0
  for word in line.words() {
    if count == max_words { break }
    buffer[count] = word
    count += 1
  }

  words = buffer[..count]
  [number, distance, kind, name, ..] = words else fail Malformed.too_short
  at = Position {
    number: parse_number(number) else fail Malformed.bad_number,
    distance: parse_distance(distance) else fail Malformed.bad_distance,
  }

  (at, parse_event(kind, name, words[4..]))
}

fn parse_event(kind: Str, name: Str, values: [Str]) -> Event {
  match kind {
    "section" => :section(name)
    "calibrate" => :calibrate(name, parse_calibration(values))
    "reading" => {
      raw = values.first() else fail Malformed.bad_reading
      :reading(name, parse_finite(raw) else fail Malformed.bad_reading)
    }
    "open" => :open(name)
    "close" => :close(name)
    else => fail Malformed.unknown_kind
  }
}

fn parse_calibration(values: [Str]) -> Calibration? {
  [gain, offset, unit, ..] = values else return none
  Calibration { gain: try parse_finite(gain), offset: try parse_finite(offset), unit }
}

fn parse_number(word: Str) -> RecordNumber? { RecordNumber.of(try word.parse_digits(10)) }

fn parse_distance(word: Str) -> Metres? {
  Metres.read(word) else Metres.from_float(try parse_finite(word), :half_even)
}

fn parse_finite(word: Str) -> F64? {
  value = try word.to_float()
  if value.is_finite() { value } else { none }
}

// An opening holds lines as text. One that isn't UTF-8 is in hex, after a mark that no line has.
const hex_mark = "\n"

pub Record is StandIn {
  fn stand_in(self) -> Text { @line.utf8() else "{hex_mark}{codec.hex(@line)}" }
  fn from_stand_in(take saved: Text) -> Record? {
    line = if saved.strip_prefix(hex_mark) is some(hex) {
      try codec.from_hex(hex)
    } else {
      saved.into_bytes()
    }

    parse(line) catch _ { return none }
  }
}
