// After a rescue, the source resends only some of what the given-up drive had.
import server/scenarios { run_command }
import ../receipts
import ./helpers/crew { on_vessel, record, rescue_from, run }
import ./helpers/damage
import ./helpers/streams { filler, readings }

with scenarios

// A drive of this size has room for one filler, beside the one in its overlap.
const drive_size = 11_000

// Leaves A sealed with record 1, and B open with record 2.
fn open_b() {
  crew.start_dive("A", 6000)
  crew.prepare("B", drive_size)
  record([filler(1) + filler(2)])
}

test "a value is in doubt if the resend stopped short of a mislaid drive's later calibration" {
  on_vessel(() => {
    open_b()
    record(["4 4 calibrate cp 2 0 mV\n6 6 calibrate cp 3 0 mV\n"])
    rescue_from("bay/A", drive_size)
    record(["4 4 calibrate cp 2 0 mV\n7 7 reading cp 10\n"])
    expect run_command("read bay/A shelf/B bay/C").stdout
      .ends_with("\n7 7 reading cp 10 => 20 mV (in doubt)\n")
  })
}

// There are few kinds, so that a record often undoes an earlier one.
type Kind = calibrate_a | calibrate_b | section_a | section_b | reading

fn Kind.line(self, number: Int) -> Text {
  event = match self {
    :calibrate_a => "calibrate a {number} 0 mV"
    :calibrate_b => "calibrate b {number} 0 mV"
    :section_a => "section a"
    :section_b => "section b"
    :reading => "reading a 1"
  }

  "{number} {number} {event}\n"
}

// A record on B, whether its batch is lost, and whether the source sends it again.
data Saved { kind: Kind, is_lost: Bool, is_resent: Bool }

type OnB = List<Saved> where 3 <= it.size <= 10

fn read_both_sensors(first: Int) -> Text {
  readings(first, first, "a") + readings(first + 1, first + 1, "b")
}

test "whatever is resent, no wrong value is unmarked, and no record is in a wrong section" (
  on_b: OnB,
  is_mislaid: Bool,
  has_spaced_numbers: Bool,
) {
  set_time_limit(120s)
  spacing = if has_spaced_numbers { 2 } else { 1 }
  saved = List.filled_by(on_b.size, i => on_b[i].kind.line(3 + i * spacing))
  later = filler(100) + read_both_sensors(101)
  last = filler(200) + filler(201) + read_both_sensors(202)
  stream = filler(1) + filler(2) + saved.join("") + later + last
  on_vessel(() => {
    open_b()
    record(saved)

    // A rescue from B itself has the source resend just what's lost from its end.
    var resent = "", survives = 0
    for i, each in on_b {
      if each.is_lost { damage.flip_text("bay/B/dive.open", saved[i]) } else { survives = i + 1 }
    }

    for i, each in on_b {
      if each.is_resent and (is_mislaid or i >= survives) { resent += saved[i] }
    }

    rescue_from(if is_mislaid { "bay/A" } else { "shelf/B" }, drive_size)
    crew.prepare("D", 24_000)
    record([resent + later + last])
    expect run("finish bay").starts_with("sealed drive 4 (D)")

    // Without a mislaid drive, nothing shows what it had.
    var sets: List<Text> = ["bay/A shelf/B bay/C bay/D", "bay/A shelf/B bay/D"]
    if not is_mislaid {
      sets += ["bay/C", "bay/D", "bay/A bay/C bay/D", "bay/A bay/D"]
    }

    _ = crew.record_on_one_drive(stream)
    right = run("read one/A")
    for drives in sets {
      for line in run_command("read {drives}").stdout.lines() {
        printed = line.trim_prefix("carried: ").trim_prefix("overlap: ")
        expect printed.ends_with(" (in doubt)") or right.lines().has(printed)
      }
    }

    in_section = run_command("read one/A --section a").stdout
    for drives in sets[..2] {
      for line in run_command("read {drives} --section a").stdout.lines() {
        expect in_section.lines().any(each => each.cut(' ').0 == line.cut(' ').0)
      }
    }
  })
}

test "a resend of all that a mislaid drive had adds no doubt, even if its numbers jump" {
  on_vessel(() => {
    open_b()
    saved = "4 4 calibrate cp 2 0 mV\n6 6 section J1\n8 8 calibrate cp 3 0 mV\n10 10 reading cp 1\n"
    record([saved])
    rescue_from("bay/A", drive_size)
    crew.prepare("D", 24_000)
    record([saved + filler(20) + filler(30) + "40 40 reading cp 10\n"])
    for drives in ["bay/A shelf/B bay/C bay/D", "bay/A shelf/B bay/D"] {
      expect run_command("read {drives} --section J1").stdout
        .ends_with("\n40 40 reading cp 10 => 30 mV\n")
    }
  })
}

test "a mislaid drive that has lost its end and a receipt may have had any calibration" {
  on_vessel(() => {
    open_b()
    record(["4 4 calibrate cp 2 0 mV\n", "6 6 calibrate cp 3 0 mV\n"])
    damage.flip_text("bay/B/dive.open", "6 6 ")
    first_receipt = damage.offset_of("bay/B/dive.open", "DIVR")
    damage.decay("bay/B/dive.open", :flipped, first_receipt + each(0, receipts.room / 2))
    rescue_from("bay/A", drive_size)
    record(["4 4 calibrate cp 2 0 mV\n7 7 reading cp 10\n"])
    expect run_command("read bay/A shelf/B bay/C").stdout.ends_with(" => 20 mV (in doubt)\n")
  })
}
