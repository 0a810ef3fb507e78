// Generated dives with one rescue after another, checked against a plain model.
import server/scenarios { CommandResult, run_command }
import ./helpers/crew { on_vessel, run }
import ./helpers/damage
import ./helpers/streams { Name, Step }

with scenarios

const names = "ABCDEFGHIJKLMNOPQRSTUVWXYZ"

data Batch { size: u8, is_lost: Bool } where 1 <= size <= 8

// Batches are recorded, and then the open drive fails. If it's mislaid and the drive before it is
// sealed, the rescue is from that. The source has forgotten some of what it then has to resend.
data Mishap { batches: List<Batch>, is_mislaid: Bool, forgotten: u8 }
  where batches.size <= 3 and forgotten <= 8

type Mishaps = List<Mishap> where 1 <= it.size <= 3
type Pattern = List<Step> where 1 <= it.size <= 12

// `kept` has the numbers of the drive's surviving records. `past` has those that the recorder
// knew of when it opened the drive, with none for each loss.
data Model {
  past: List<Int?> = [],
  kept: List<Int> = [],
  is_damaged: Bool = false,
  is_given_up: Bool = false,
}

// `open` has the open drive's batches, and whether each is going to be lost. `known` is what
// came before them, in the form of `past`.
data Voyage {
  steps: List<Step>,
  lines: List<Text>,
  drives: List<Model> = [Model {}],
  open: List<(List<Int>, Bool)> = [],
  known: List<Int?> = [],
  sent: Int = 0,
}

fn folder(drive: Int) -> Text { "bay/{Char(names[drive])}" }

fn Voyage.text_of(self, numbers: [Int]) -> Text { numbers.map(n => "{@lines[n - 1]}\n").join("") }

fn Voyage.record(edit self, batch: Batch) {
  var numbers = List.filled_by(batch.size, i => @sent + i + 1)
  result = run_command("record bay --wait 0s", @text_of(numbers))
  expect result.exit_code == 0
  saved = @known.filter_map(each => each) + @open.flat_map(each => each.0)
  if saved.last() is some(last) { expect result.stdout.lines()[1] == "saved {last}" }

  for line in result.stdout.lines().filter(each => each.starts_with("sealed")) {
    last = line.cut(',').0.cut_last(' ').1?.to_int() else 0
    @open.push((numbers.filter(n => n <= last), false))
    numbers.retain(n => n > last)
    @end_drive(is_given_up: false)
    @drives.push(Model { past: @known })
  }

  @open.push((numbers, batch.is_lost))
  @sent += batch.size
}

fn Voyage.end_drive(edit self, is_given_up: Bool) {
  at = @drives.size - 1
  @drives[at].is_given_up = is_given_up
  for (numbers, is_lost) in replace(edit @open, []) {
    if is_lost and is_given_up {
      damage.flip_text("{folder(at)}/dive.open", @text_of(numbers))
      @drives[at].is_damaged = true
      @known.push(none)
    } else {
      @drives[at].kept += numbers
      @known += numbers.map(n => some(n))
    }
  }
}

fn Voyage.rescue(edit self, mishap: Mishap) {
  at = @drives.size - 1
  @end_drive(is_given_up: true)
  is_from_sealed = mishap.is_mislaid and at > 0 and not @drives[at - 1].is_given_up
  if is_from_sealed { @known = @drives[at].past + [none] }

  crew.move_file("{folder(at)}/dive.open", "shelf/dive.open")
  _ = run("rescue bay {if is_from_sealed { folder(at - 1) } else { "shelf" }}")
  crew.move_file("shelf/dive.open", "{folder(at)}/dive.open")
  @drives.push(Model { past: @known })
  @sent = min(@sent, (@known.filter_map(each => each).last() else 0) + mishap.forgotten)
}

// Finds the calibration that a reading has after these records, and whether any are lost since.
fn Voyage.calibration(self, reading: Int, past: [Int?]) -> (Int?, Bool) {
  :reading(sensor, _) = @steps[reading - 1] else return (none, false)
  var latest: Int? = none, is_in_doubt = false
  for each in past {
    if each is none { is_in_doubt = true }
    if each is some(n) and @steps[n - 1] is :calibrate(name, _) and name == sensor {
      latest = n
      is_in_doubt = false
    }
  }

  (latest, is_in_doubt)
}

// What `read` prints of this record if it has that calibration.
fn Voyage.interpreted(self, n: Int, calibration: Int?) -> Text {
  value = match (@steps[n - 1], calibration.map(each => @steps[each - 1])) {
    (:reading(_, raw), some(:calibrate(_, gain))) => " => {Int(raw) * Int(gain) + 1} mV"
    (:reading(_, _), _) => " => uncalibrated"
    else => ""
  }

  "{@lines[n - 1]}{value}"
}

fn Voyage.true_calibration(self, n: Int) -> Int? {
  @calibration(n, List.filled_by(n, i => some(i + 1))).0
}

fn Voyage.check_read(self, at: Int) {
  var past = @drives[at].past, expected = List<Text>()
  for n in @drives[at].kept {
    (calibration, is_in_doubt) = @calibration(n, past)
    expect is_in_doubt or calibration == @true_calibration(n)
    expected.push("{@interpreted(n, calibration)}{if is_in_doubt { " (in doubt)" } else { "" }}")
    past.push(n)
  }

  printed = run_command("read {folder(at)}").stdout
  expect printed.lines().filter(line => line[0].is_digit()).map(line => copy line) == expected
}

fn Voyage.check_join(self, absent: Int?) {
  var expected = List<Int>(), broken = List<Int>(), present = List<Text>()

  // Only later drives know of an absent one.
  known = if absent == @drives.size - 1 { @drives[..@drives.size - 1] } else { @drives[..] }
  for at, drive in known {
    later = known[at + 1..].flat_map(each => each.kept)
    taken = drive.kept.filter(n => later.all(other => n < other))
    is_remembered = at + 1 < known.size
    if drive.is_given_up
        and is_remembered
        and (at == absent or drive.is_damaged or taken != drive.kept) {
      broken.push(at + 1)
    }

    if at == absent { continue }
    expected += taken
    present.push(folder(at))
  }

  result = run_command("join {present.join(" ")}")
  expect result.stdout == @text_of(expected)
  expect result.exit_code == if absent is none and broken.is_empty() { 0 } else { 1 }
  named = result.stderr.lines().filter(line => line.contains("was given up"))
  expect named.filter_map(line => line.words().get(2)?.to_int()).sorted() == broken

  // With a blank drive, even one other makes a listing.
  listing = run_command("read blank {present.join(" ")}")
  expect (listing.exit_code, listing.stderr) == (result.exit_code, result.stderr)
  @check_values(listing.stdout, expected)
  @check_section(present)
}

// A listing has the joined records. None is wrong without a mark, and none has a mark that it lacks
// when its drive is read alone.
fn Voyage.check_values(self, listing: Str, joined: [Int]) {
  expect listing.lines().size == joined.size
  for i, line in listing.lines() {
    n = joined[i]
    if line.ends_with(" (in doubt)") {
      owner = @drives.last_where(drive => drive.kept.has(n)) else panic("no drive has {n}")
      past = owner.past + owner.kept.filter(each => each < n).map(each => some(each))
      expect line.starts_with(@lines[n - 1]) and (owner.is_damaged or @calibration(n, past).1)
    } else {
      expect line == @interpreted(n, @true_calibration(n))
    }
  }
}

fn Voyage.check_section(self, present: [Text]) {
  for line in run_command("read --section a blank {present.join(" ")}").stdout.lines() {
    n = line.cut(' ').0.to_int() else panic("{line} isn't a record")
    expect @steps[..n].last_where(step => step is :section(_)) == some(:section(:a))
  }
}

fn Voyage.begin(pattern: Pattern) -> Voyage {
  crew.start_dive(names, 3200)
  _ = run("prepare blank --size 1K")
  steps = List.filled_by(80, i => pattern[i % pattern.size])
  Voyage { steps, lines: streams.lines_of(steps).map(line => "{line} ".pad_end(200, '.')) }
}

test "however rescues follow one another, no loss is hidden and no record is joined twice" (
  pattern: Pattern,
  mishaps: Mishaps,
) {
  set_time_limit(120s)
  on_vessel(() => {
    var voyage = Voyage.begin(pattern)
    for mishap in mishaps {
      for batch in mishap.batches { voyage.record(batch) }
      voyage.rescue(mishap)
    }

    voyage.record(Batch { size: 8, is_lost: false })
    voyage.end_drive(is_given_up: false)
    expect run_command("finish bay").exit_code == 0
    voyage.check_join(none)
    for at, drive in voyage.drives {
      voyage.check_join(at)
      if not drive.is_damaged { voyage.check_read(at) }
    }
  })
}

test "a complete set reads as its stream does from one drive, however it was rescued" (
  pattern: Pattern,
  mishaps: Mishaps,
) {
  set_time_limit(120s)
  on_vessel(() => {
    // Nothing is lost or resent, so the set is complete once the mislaid drives are back.
    var voyage = Voyage.begin(pattern)
    for mishap in mishaps {
      for batch in mishap.batches { voyage.record(Batch { ..batch, is_lost: false }) }
      sent = voyage.sent
      voyage.rescue(mishap)
      voyage.sent = sent
    }

    voyage.record(Batch { size: 8, is_lost: false })
    expect run_command("finish bay").exit_code == 0

    expect crew.record_on_one_drive(voyage.lines[..voyage.sent].join("\n") + "\n") == ""
    for option in ["", "--section="] + Name.all.map(name => "--section={name.name}") {
      whole = run_command("read one/A {option}")
      expect crew.run_on("read {option}".trim(), names)
        == CommandResult { ..whole, stderr: whole.stderr.replace(" on drive 1 (A)", "") }
    }
  })
}
