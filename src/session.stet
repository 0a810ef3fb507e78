// Feeds standard input to the recorder, and tells the source what has been saved.
import io
import ./messages { warn }
import ./recorder { Recorder }
import ./records { Record }

pub type Session {
  recorder: Recorder,
  unfinished_line: List<u8> = [],
  line_number: Int = 0,
  has_caught_up: Bool = false,  // whether the source has got past what it's sending again
  skipped: Int = 0,
  pub readonly refused: Int = 0,
}

pub fn Session.new(take recorder: Recorder) -> Session { Session { recorder } }

// Records until the input ends. That doesn't end the dive, since the source may only have died.
// Whatever arrives together is saved together, so a fast source shares each sync among many
// records.
pub fn Session.run(edit self) {
  while io.read_stdin_chunk() is some(chunk) {
    @take_chunk(chunk)
    @recorder.save()
  }

  // "reading cp 10" may be the start of "reading cp 1032".
  if not @unfinished_line.trim().is_empty() {
    @line_number += 1
    @refuse("the input ended before the line did")
  }

  @report_skipped()
}

fn Session.take_chunk(edit self, chunk: [u8]) {
  last_break = chunk.find_last('\n') else return @unfinished_line.extend(chunk)
  lines = replace(edit @unfinished_line, copy chunk[last_break + 1..]) + chunk[..last_break]
  for line in lines.split('\n') { @take_line(line.strip_suffix("\r") else line) }
}

fn Session.take_line(edit self, line: [u8]) {
  @line_number += 1
  if line.trim().is_empty() { return }
  record = records.parse(line) catch e { return @refuse(e.message) }
  match @recorder.classify(record) {
    :fresh => @store(record)
    :repeat => @skipped += 1
    :older if not @has_caught_up => @skipped += 1
    :older => @refuse("record {record.at.number} is out of order")
    :conflict => @refuse("record {record.at.number} doesn't match what's already recorded")
  }
}

fn Session.store(edit self, take record: Record) {
  @has_caught_up = true
  @report_skipped()
  if @recorder.last_number() is some(last) and record.at.number - last > 1 {
    warn("the source went from record {last} to record {record.at.number}")
  }

  @recorder.add(record)
}

fn Session.refuse(edit self, reason: Str) {
  @refused += 1
  warn("line {@line_number} isn't recorded: {reason}")
}

fn Session.report_skipped(edit self) {
  if @skipped > 0 {
    messages.announce("skipped {@skipped.with_noun("resent record", "resent records")}")
  }

  @skipped = 0
}
