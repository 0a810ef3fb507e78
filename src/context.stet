// What a reader has to know of the earlier stream to interpret the next record.
import printf
import ./records { Record }

pub type Context {
  pub readonly section: Record? = none,
  pub readonly calibrations: Map<Text, Record> = Map(),  // by sensor
  pub readonly observations: Map<Text, Record> = Map(),  // those that are open, by name
}

// Returns the context that follows these records.
pub fn Context.after(stream: [Record]) -> Context {
  var context = Context {}
  for record in stream { context.apply(record) }
  context
}

pub fn Context.apply(edit self, record: Record) {
  // A sensor keeps its calibration until it's given another.
  claim every sensor: Text {
    if record.event is :calibrate(name, _) and name == sensor {
      identical(@calibrations.get(sensor), some(record))
    } else {
      identical(@calibrations.get(sensor), (old @calibrations).get(sensor))
    }
  }

  // An observation stays open until it's closed.
  claim every name: Text {
    @observations.has(name) == match record.event {
      :open(opened) if opened == name => true
      :close(closed) if closed == name => false
      else => (old @observations).has(name)
    }
  }

  match record.event {
    :section(_) => @section = record
    :calibrate(sensor, _) => @calibrations[sensor] = record
    :reading(_, _) => {}
    :open(name) => @observations[name] = record
    :close(name) => _ = @observations.swap_remove(name)
  }
}

// Returns the records that still apply, oldest first. `Context.after` rebuilds the context from
// them.
pub fn Context.records(self) -> List<Record> {
  var all = @calibrations.values() + @observations.values()
  if @section is some(marker) { all.push(marker) }
  all.sorted_by(record => record.at.number)
}

// The name is empty before the first marker.
pub fn Context.section_name(self) -> Str {
  if @section is some(marker) and marker.event is :section(name) { name } else { "" }
}

// Returns the record's line, followed for a reading by its calibrated value.
pub fn Context.interpret(self, record: Record) -> Text {
  :reading(sensor, raw) = record.event else return record.line
  if @calibrations.get(sensor) is some(latest) and latest.event is :calibrate(_, calibration) {
    value = raw * calibration.gain + calibration.offset
    return "{record.line} => {printf.format_double(value, 'g', 12)} {calibration.unit}"
  }

  "{record.line} => uncalibrated"
}
