// Generated inspection streams, for the other tests.
import ../../records { Record }

// There are few names, so that records often concern the same sensor or observation.
pub type Name = a | b | c

pub type Step =
  | section(Name)
  | calibrate(Name, u8)
  | reading(Name, u8)
  | open(Name, remark_size: u8)
  | close(Name)

// Numbers the steps from 1. Record n is at n metres.
pub fn lines_of(steps: [Step]) -> List<Text> {
  var lines = List<Text>()
  for i, step in steps {
    event = match step {
      :section(name) => "section {name.name}"
      :calibrate(name, gain) => "calibrate {name.name} {gain} 1 mV"
      :reading(name, raw) => "reading {name.name} {raw}"
      :open(name, remark_size) => "open {name.name} {"x".repeat(remark_size)}"
      :close(name) => "close {name.name}"
    }

    lines.push("{i + 1} {i + 1} {event}")
  }

  lines
}

pub fn records_of(steps: [Step]) -> List<Record> {
  lines_of(steps).map(line => records.parse(line))
}

// Records `first` to `last`, all of them readings. Record n is at n metres, and reads n.
pub fn readings(first: Int, last: Int, sensor: Str = "cp") -> Text {
  List
    .filled_by(last - first + 1, i => first + i)
    .map(n => "{n} {n} reading {sensor} {n}\n")
    .join("")
}

// A record of some 4,000 bytes that changes nothing, for making the recorder change drives.
pub fn filler(number: Int) -> Text { "{number} {number} close filler {"x".repeat(4000)}\n" }

// Records `first` to `last` of a plain survey. It begins with a calibration and an observation that
// stays open, and from record 3 on it has a marker every `section_length` records. Record n is at n
// metres.
pub fn survey(first: Int, last: Int, section_length: Int = 10) -> Text {
  var text = ""
  for n in first..=last {
    event = if n == 1 {
      "calibrate cp 2 1 mV"
    } else if n == 2 {
      "open span-1 free span"
    } else if (n - 3) % section_length == 0 {
      "section J{(n - 3) / section_length + 1}"
    } else {
      "reading cp {n}"
    }

    text.add("{n} {n} {event}\n")
  }

  text
}

// Records `first` to `last` of README.md's stream, with a new calibration at 160.
pub fn recalibrated(first: Int, last: Int) -> Text {
  var text = ""
  for n in first..=last {
    line = match n {
      1 => "0 calibrate cp 0.5 -1100 mV"
      2 => "0 open span-1 free span, port side"
      160 => "80 calibrate cp 2 0 mV"
      _ if n % 24 == 3 => "{F64(n) / 2.0} section J{n / 24 + 1}"
      else => "{F64(n) / 2.0} reading cp {n}"
    }

    text.add("{n} {line}\n")
  }

  text
}
