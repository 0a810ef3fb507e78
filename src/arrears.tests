// After a rescue, the source resends only some of what the given-up drive had.
import server/scenarios { run_command }
import ./crew { move_file, on_vessel, run }
import ./damage
import ./receipts

with scenarios

fn record(input: Str) {
  expect run_command("record bay --wait 0s", input).exit_code == 0
}

// A drive only has room for one of these.
fn filler(number: Int) -> Text { "{number} {number} close filler {"x".repeat(4000)}\n" }

// Leaves A sealed with record 1, and B open with record 2.
fn open_b() {
  crew.start_dive("A", 6000)
  crew.prepare("B", 11_000)
  record(filler(1) + filler(2))
}

// Gives up B for C, and leaves B on the shelf.
fn rescue_from(drive: Str) {
  crew.prepare("C", 11_000)
  move_file("bay/B/dive.open", "shelf/B/dive.open")
  _ = run("rescue bay {drive}")
}

test "a value is in doubt if the resend stopped short of a mislaid drive's later calibration" {
  on_vessel(() => {
    open_b()
    record("4 4 calibrate cp 2 0 mV\n6 6 calibrate cp 3 0 mV\n")
    rescue_from("bay/A")
    record("4 4 calibrate cp 2 0 mV\n7 7 reading cp 10\n")
    expect run_command("read bay/A shelf/B bay/C").stdout
      .ends_with("\n7 7 reading cp 10 => 20 mV (in doubt)\n")
  })
}

// There are few kinds, so that a record often undoes an earlier one.
type Kind = calibrate_a | calibrate_b | section_a | section_b | reading

fn Kind.line(self, number: Int) -> Text {
  event = match self {
    :calibrate_a => "calibrate a {number} 0 mV"
    :calibrate_b => "calibrate b {number} 0 mV"
    :section_a => "section a"
    :section_b => "section b"
    :reading => "reading a 1"
  }

  "{number} {number} {event}\n"
}

// A record on B, whether its batch is lost, and whether the source sends it again.
data Saved { kind: Kind, is_lost: Bool, is_resent: Bool }

type OnB = List<Saved> where 3 <= it.size <= 10

fn readings(first: Int) -> Text { "{first} 0 reading a 1\n{first + 1} 0 reading b 1\n" }

// Records the whole stream on one/A, which shows what each record truly means.
fn record_on_one_drive(stream: Str) {
  _ = run("prepare one/A --size 32K") + run("start one line-7")
  expect run_command("record one", stream).exit_code == 0
  _ = run("finish one")
}

test "whatever is resent, no wrong value is unmarked, and no record is in a wrong section" (
  on_b: OnB,
  is_mislaid: Bool,
  has_spaced_numbers: Bool,
) {
  set_time_limit(120s)
  spacing = if has_spaced_numbers { 2 } else { 1 }
  saved = List.filled_by(on_b.size, i => on_b[i].kind.line(3 + i * spacing))
  later = filler(100) + readings(101)
  last = filler(200) + filler(201) + readings(202)
  stream = filler(1) + filler(2) + saved.join("") + later + last
  on_vessel(() => {
    open_b()
    for line in saved { record(line) }

    // A rescue from B itself has the source resend just what's lost from its end.
    var resent = "", survives = 0
    for i, each in on_b {
      if each.is_lost { damage.flip_text("bay/B/dive.open", saved[i]) } else { survives = i + 1 }
    }

    for i, each in on_b {
      if each.is_resent and (is_mislaid or i >= survives) { resent += saved[i] }
    }

    rescue_from(if is_mislaid { "bay/A" } else { "shelf/B" })
    crew.prepare("D", 24_000)
    record(resent + later + last)
    expect run("finish bay").starts_with("sealed drive 4 (D)")

    // Without a mislaid drive, nothing shows what it had.
    var sets: List<Text> = ["bay/A shelf/B bay/C bay/D", "bay/A shelf/B bay/D"]
    if not is_mislaid {
      sets += ["bay/C", "bay/D", "bay/A bay/C bay/D", "bay/A bay/D"]
    }

    record_on_one_drive(stream)
    right = run("read one/A")
    for drives in sets {
      for line in run_command("read {drives}").stdout.lines() {
        printed = line.trim_prefix("carried: ").trim_prefix("overlap: ")
        expect printed.ends_with(" (in doubt)") or right.lines().has(printed)
      }
    }

    in_section = run_command("read one/A --section a").stdout
    for drives in sets[..2] {
      for line in run_command("read {drives} --section a").stdout.lines() {
        expect in_section.lines().any(each => each.cut(' ').0 == line.cut(' ').0)
      }
    }
  })
}

test "a resend of all that a mislaid drive had adds no doubt, even if its numbers jump" {
  on_vessel(() => {
    open_b()
    saved = "4 4 calibrate cp 2 0 mV\n6 6 section J1\n8 8 calibrate cp 3 0 mV\n10 10 reading cp 1\n"
    record(saved)
    rescue_from("bay/A")
    crew.prepare("D", 24_000)
    record(saved + filler(20) + filler(30) + "40 40 reading cp 10\n")
    for drives in ["bay/A shelf/B bay/C bay/D", "bay/A shelf/B bay/D"] {
      expect run_command("read {drives} --section J1").stdout
        .ends_with("\n40 40 reading cp 10 => 30 mV\n")
    }
  })
}

test "a mislaid drive that has lost its end and a receipt may have had any calibration" {
  on_vessel(() => {
    open_b()
    for line in ["4 4 calibrate cp 2 0 mV\n", "6 6 calibrate cp 3 0 mV\n"] { record(line) }
    damage.flip_text("bay/B/dive.open", "6 6 ")
    first_receipt = damage.offset_of("bay/B/dive.open", "DIVR")
    damage.decay("bay/B/dive.open", :flipped, first_receipt + each(0, receipts.room / 2))
    rescue_from("bay/A")
    record("4 4 calibrate cp 2 0 mV\n7 7 reading cp 10\n")
    expect run_command("read bay/A shelf/B bay/C").stdout.ends_with(" => 20 mV (in doubt)\n")
  })
}
