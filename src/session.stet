// Feeds standard input to the recorder, and tells the source what has been saved.
import io
import sockets { SignalQueue }
import system { Stdin }
import tasks
import unix { SignalKind }
import ./indexes { Span }
import ./messages { warn }
import ./recorder { Recorder }
import ./records { Record }

const chunk_size = 1 << 16

// The bay is polled, because inotify doesn't report a mount.
const poll_interval = 250ms

pub type Session {
  recorder: Recorder,
  // These are only looked at between handoffs, so that none cuts one short.
  signals: read SignalQueue,
  patience: Duration,  // how long to wait for a blank drive
  stop_signal: SignalKind? = none,
  unfinished_line: List<u8> = [],
  line_number: Int = 0,
  has_caught_up: Bool = false,  // whether the source has got past what it's sending again
  has_gone_back: Bool = false,  // whether it has sent a record that's too old to compare
  unconfirmed: Span? = none,    // such records that no exact repeat has yet shown to be resent
  skipped: Int = 0,

  // Each of these was reported. It was left out, or else recorded as a malformed calibration.
  pub readonly flawed_lines: Int = 0,
}

// Why a session ended before its input did. All that it had taken is saved.
pub type Stopped = out_of_drives | signal(SignalKind)

pub fn Session.new(take recorder: Recorder, signals: SignalQueue, patience: Duration) -> Session {
  Session { recorder, signals, patience }
}

// Records until the input ends. That doesn't end the dive, since the source may only have died.
pub fn Session.run(edit self) {
  @take_input() catch e {
    @report_unconfirmed()
    fail e
  }

  @report_unconfirmed()
  @report_skipped()
}

// Whatever arrives together is saved together, so a fast source shares each sync among many
// records.
fn Session.take_input(edit self) {
  loop {
    (input, signal) = tasks.race(() => Stdin.read(chunk_size), () => @signals.next())
    @stop_signal = signal
    match input {
      :ok(chunk) => @take_chunk(chunk)
      :closed => break
      :timed_out | :canceled => {}
      :failed(reason) => fail io.Error { path: "standard input", reason }
      :malformed => fail io.Error { path: "standard input", reason: :other }
    }

    @recorder.save()
    if signal is some(kind) { fail Stopped.signal(kind) }
  }

  // "reading cp 10" may be the start of "reading cp 1032".
  if not @unfinished_line.trim().is_empty() {
    @line_number += 1
    @refuse("the input ended before the line did")
  }
}

fn Session.take_chunk(edit self, chunk: [u8]) {
  last_break = chunk.find_last('\n') else return @unfinished_line.extend(chunk)
  lines = replace(edit @unfinished_line, copy chunk[last_break + 1..]) + chunk[..last_break]
  for line in lines.split('\n') { @take_line(line.strip_suffix("\r") else line) }
}

fn Session.take_line(edit self, line: [u8]) {
  @line_number += 1
  if line.trim().is_empty() { return }
  record = records.parse(line) catch e { return @refuse(e.message) }
  match @recorder.classify(record) {
    :fresh => @store(record)
    :repeat => @skipped += 1 + (@unconfirmed.take()?.count else 0)
    :older => @take_older(record)
    :conflict => @refuse("record {record.at.number} doesn't match what's already recorded")
  }
}

// A source that has started counting again looks just like one that's resending, until it gets to
// the records that can be compared.
fn Session.take_older(edit self, record: Record) {
  if not @has_gone_back and @recorder.last_number() is some(last) {
    warn("the source went back from record {last} to record {record.at.number}")
    @has_gone_back = true
  }

  if @has_caught_up { return @refuse("record {record.at.number} is out of order") }
  @unconfirmed = indexes.joined(@unconfirmed, Span.of(record.at))
}

fn Session.store(edit self, take record: Record) {
  @has_caught_up = true
  @report_unconfirmed()
  @report_skipped()
  if @recorder.last_number() is some(last) and record.at.number - last > 1 {
    warn("the source went from record {last} to record {record.at.number}")
  }

  if record.event is :calibrate(sensor, none) {
    @flawed_lines += 1
    reason = "expected calibrate SENSOR GAIN OFFSET UNIT"
    warn("line {@line_number} leaves {sensor} uncalibrated: {reason}")
  }

  if not @recorder.add(record) { @wait_to_add(record) }
}

// No input is read meanwhile, so the source is held up and nothing is dropped.
fn Session.wait_to_add(edit self, record: Record) {
  @recorder.save()
  warn("{@recorder.drive_title()} is full: a blank drive is needed for {record.at}")
  began = Clock.monotonic()
  while Clock.monotonic() - began < @patience {
    if (@stop_signal else @signals.next(wait: poll_interval)) is some(kind) {
      fail Stopped.signal(kind)
    }

    if @recorder.add(record) { return }
  }

  fail Stopped.out_of_drives
}

fn Session.refuse(edit self, reason: Str) {
  @flawed_lines += 1
  warn("line {@line_number} isn't recorded: {reason}")
}

fn Session.report_unconfirmed(edit self) {
  span = @unconfirmed.take() else return
  @flawed_lines += span.count
  warn("not recorded, and may be new: {span}")
}

fn Session.report_skipped(edit self) {
  if @skipped > 0 {
    messages.announce("skipped {@skipped.with_noun("resent record", "resent records")}")
  }

  @skipped = 0
}
