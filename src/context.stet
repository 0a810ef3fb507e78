// What a reader has to know of the earlier stream to interpret the next record.
import printf
import ./records { Record }

// Something that one record sets, and that stays so for the records after it.
pub type Subject = section | sensor(Text) | observation(Text)

pub spec fn concerns(record: Record, subject: Subject) -> Bool {
  match record.event {
    :section(_) => subject is :section
    :calibrate(sensor, _) => subject is :sensor(name) and name == sensor
    :reading(_, _) => false
    :open(observation) | :close(observation) =>
      subject is :observation(name) and name == observation
  }
}

// The stream's latest record about the subject, unless that closes it.
pub spec fn in_force(stream: [Record], subject: Subject) -> Record? {
  last = try stream.last()
  if not concerns(last, subject) { return in_force(stream[..stream.size - 1], subject) }
  if last.event is :close(_) { none } else { some(last) }
}

// Whatever comes next means the same after either stream.
pub spec fn stands_for(carried: [Record], stream: [Record]) -> Bool {
  every subject: Subject {
    identical(in_force(carried, subject), in_force(stream, subject))
  }
}

pub proof fn still_stands_for(carried: [Record], stream: [Record], later: [Record]) {
  require stands_for(carried, stream)
  claim stands_for(carried + later, stream + later)
}

pub type Context {
  pub readonly section: Record? = none,
  pub readonly calibrations: Map<Text, Record> = Map(),
  pub readonly observations: Map<Text, Record> = Map(),
}
  claim if @section is some(marker) { marker.event is :section(_) }
  claim every sensor, record in @calibrations {
    record.event is :calibrate(name, _) and name == sensor
  }
  claim every observation, record in @observations {
    record.event is :open(name) and name == observation
  }

pub spec fn Context.about(self, subject: Subject) -> Record? {
  match subject {
    :section => @section
    :sensor(name) => @calibrations.get(name)
    :observation(name) => @observations.get(name)
  }
}

pub spec fn Context.follows(self, stream: [Record]) -> Bool {
  every subject: Subject { identical(@about(subject), in_force(stream, subject)) }
}

pub fn Context.after(stream: [Record]) -> Context {
  claim result.follows(stream)

  var context = Context {}
  for record in stream { context.apply(record) }
  context
}

pub fn Context.apply(edit self, record: Record) {
  claim every subject: Subject {
    if not concerns(record, subject) {
      identical(@about(subject), (old self).about(subject))
    } else if record.event is :close(_) {
      @about(subject) is none
    } else {
      identical(@about(subject), some(record))
    }
  }

  // A sensor keeps its calibration until it's given another.
  claim every sensor: Text {
    if record.event is :calibrate(name, _) and name == sensor {
      identical(@calibrations.get(sensor), some(record))
    } else {
      identical(@calibrations.get(sensor), (old @calibrations).get(sensor))
    }
  }

  // An observation stays open until it's closed.
  claim every name: Text {
    @observations.has(name) == match record.event {
      :open(opened) if opened == name => true
      :close(closed) if closed == name => false
      else => (old @observations).has(name)
    }
  }

  match record.event {
    :section(_) => @section = record
    :calibrate(sensor, _) => @calibrations[sensor] = record
    :reading(_, _) => {}
    :open(name) => @observations[name] = record
    :close(name) => _ = @observations.swap_remove(name)
  }
}

// Returns the records that still apply, oldest first.
pub fn Context.records(self) -> List<Record> {
  claim @follows(result)

  var all = @calibrations.values() + @observations.values()
  if @section is some(marker) { all.push(marker) }
  sorted = all.sorted_by(record => record.at.number)
  prove every subject: Subject { identical(in_force(sorted, subject), @about(subject)) } by {
    only_record_is_in_force(sorted, subject, @about(subject))
  }

  sorted
}

spec fn has_only(stream: [Record], subject: Subject, only: Record?) -> Bool {
  (every record in stream {
    if concerns(record, subject) {
      identical(some(record), only) and record.event is not :close(_)
    }
  }) and (only is none or any record in stream { concerns(record, subject) })
}

proof fn only_record_is_in_force(stream: [Record], subject: Subject, only: Record?) {
  require has_only(stream, subject, only)
  claim identical(in_force(stream, subject), only)
}

// The name is empty before the first marker.
pub fn Context.section_name(self) -> Str {
  if @section is some(marker) and marker.event is :section(name) { name } else { "" }
}

// Returns the record's line, followed for a reading by its calibrated value.
pub fn Context.interpret(self, record: Record) -> Text {
  :reading(sensor, raw) = record.event else return record.printable()
  line = record.line.utf8() else panic("a reading is text")
  if @calibrations.get(sensor) is some(latest)
      and latest.event is :calibrate(_, some(calibration)) {
    value = raw * calibration.gain + calibration.offset
    return "{line} => {printf.format_double(value, 'g', 12)} {calibration.unit}"
  }

  "{line} => uncalibrated"
}
