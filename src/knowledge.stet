// What a reader still knows once some records are lost, since those may have changed anything.
// doubts.stet decides what counts as a loss.
import ./context { Context, in_force }
import ./records { Record }

// `context` is what the surviving records leave in force, and `since_loss` is what those after the
// latest loss do.
pub type Knowledge { context: Context, since_loss: Context? = none }

// Each calibration that isn't in doubt is the one in force after `stream`, which has lost nothing.
spec fn Knowledge.is_true_of(self, stream: [Record]) -> Bool {
  every sensor: Text {
    @doubts(sensor) or identical(@context.about(:sensor(sensor)), in_force(stream, :sensor(sensor)))
  }
}

// Nothing is in doubt, and the section and the calibrations are those in force after `stream`.
pub spec fn Knowledge.is_sure_of(self, stream: [Record]) -> Bool {
  @since_loss is none and @context.follows(stream)
}

pub fn Knowledge.new() -> Knowledge {
  claim result.is_true_of([]) and result.is_sure_of([])

  Knowledge { context: Context.after([]) }
}

pub fn Knowledge.learn(edit self, record: Record) {
  claim every stream: List<Record> {
    if (old self).is_true_of(stream) { @is_true_of(stream + [record]) }
  }

  claim every stream: List<Record> {
    if (old self).is_sure_of(stream) { @is_sure_of(stream + [record]) }
  }

  @context.apply(record)
  if edit @since_loss is some(later) { later.apply(record) }
}

pub fn Knowledge.note_loss(edit self) {
  // It doesn't matter what was lost.
  claim every stream: List<Record> { @is_true_of(stream) }

  @since_loss = Context.after([])
}

// Takes over each calibration that another reader saw after this one's own, and has it in doubt.
pub fn Knowledge.adopt_later(edit self, other: Knowledge) {
  // It doesn't matter what the other reader had missed.
  claim every stream: List<Record> {
    if (old self).is_true_of(stream) { @is_true_of(stream) }
  }

  for sensor, record in other.context.calibrations {
    if @context.calibrations.get(sensor) is some(own) and own.at.number >= record.at.number {
      continue
    }

    if not @doubts(sensor) { @note_loss() }
    @context.apply(record)
  }
}

// Takes in that the stream had this calibration or marker, which may not have been learned. It
// counts as lost if it would have replaced one that isn't in doubt.
pub fn Knowledge.note_unlisted(edit self, record: Record) {
  claim every stream: List<Record> {
    if (old self).is_true_of(stream) { @is_true_of(stream) }
  }

  // No calibration that's older than this one is trusted.
  claim if record.event is :calibrate(sensor, _) and not @doubts(sensor) {
    @context.calibrations.get(sensor) is some(own) and own.at.number >= record.at.number
  }

  is_trusted = match record.event {
    :calibrate(sensor, _) => not @doubts(sensor)
    else => @section_name() is not none
  }

  if is_trusted and @lacks(record) { @note_loss() }
}

// Says whether this calibration or marker is later than the one that's known.
pub fn Knowledge.lacks(self, record: Record) -> Bool {
  known = match record.event {
    :calibrate(sensor, _) => @context.calibrations.get(sensor)?.at.number
    else => @context.section?.at.number
  }

  (known else return true) < record.at.number
}

fn Knowledge.doubts(self, sensor: Str) -> Bool {
  @since_loss is some(later) and not later.calibrations.has(sensor)
}

// Returns none from a loss until the next marker.
pub fn Knowledge.section_name(self) -> Str? {
  if @since_loss is some(later) and later.section is none { none } else { @context.section_name() }
}

// Returns the record's line, followed for a reading by its value, and by a mark if that's in doubt.
pub fn Knowledge.interpret(self, record: Record) -> Text {
  is_in_doubt = record.event is :reading(sensor, _) and @doubts(sensor)
  @context.interpret(record) + mark(is_in_doubt)
}

pub fn mark(is_in_doubt: Bool) -> Str {
  if is_in_doubt { " (in doubt)" } else { "" }
}
