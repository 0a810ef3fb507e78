// Generated inspection streams, for the other tests.
import ./records { Record }

// There are few names, so that records often concern the same sensor or observation.
pub type Name = a | b | c

pub type Step =
  | section(Name)
  | calibrate(Name, u8)
  | reading(Name, u8)
  | open(Name, remark_size: u8)
  | close(Name)

// Numbers the steps from 1. Record n is at n metres.
pub fn lines_of(steps: [Step]) -> List<Text> {
  var lines = List<Text>()
  for i, step in steps {
    event = match step {
      :section(name) => "section {name.name}"
      :calibrate(name, gain) => "calibrate {name.name} {gain} 1 mV"
      :reading(name, raw) => "reading {name.name} {raw}"
      :open(name, remark_size) => "open {name.name} {"x".repeat(remark_size)}"
      :close(name) => "close {name.name}"
    }

    lines.push("{i + 1} {i + 1} {event}")
  }

  lines
}

pub fn records_of(steps: [Step]) -> List<Record> {
  lines_of(steps).map(line => records.parse(line))
}
