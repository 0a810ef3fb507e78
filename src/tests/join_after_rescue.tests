// Joins dives that were rescued.
import server/scenarios { CommandResult, run_command, write_file }
import ./helpers/crew { incomplete, join, move_file, on_vessel, record_onto_b, run }
import ./helpers/damage
import ./helpers/streams { survey }

with scenarios

// Rescues the dive onto drive `name` in a bay of its own, and records the input there.
fn rescue(from: Str, name: Str, input: Str, is_finished: Bool = true) {
  _ = run("prepare spare/{name} --size 4K") + run("rescue spare bay/{from}")
  expect run_command("record spare", input).exit_code == 0
  if is_finished { _ = run("finish spare") }
  file = if is_finished { "dive.sealed" } else { "dive.open" }
  move_file("spare/{name}/{file}", "bay/{name}/{file}")
}

fn at(number: Int) -> Text { "record {number} at {number}.000 m" }

fn breaks(last: Int, next: Int, title: Str = "drive 2 (B)") -> Text {
  "{title} was given up: the dive breaks after {at(last)}, and goes on at {at(next)}"
}

fn left_out(first: Int, last: Int, title: Str = "drive 2 (B)") -> Text {
  "left out of {title}: records {first} to {last}, {first}.000 m to {last}.000 m"
}

test "a mislaid drive comes back, after the source has resent some of its records" {
  on_vessel(() => {
    _ = run("prepare bay/A --size 2K") + run("prepare bay/B --size 16K") + run("start bay line-7")
    kept = "1 0 calibrate cp 0.5 -1100 mV\n2 0 section J1\n3 3 reading cp 103\n"
      + "4 4 reading cp 104{" note".repeat(420)}\n5 5 reading cp 105\n"
    resent = "6 6 reading cp 106\n7 7 reading cp 107\n"
    later = resent + "8 8 reading cp 108\n"
    expect run("record bay", kept + resent)
      .ends_with("3.000 m\nrecording on drive 2 (B)\nsaved 7\n")

    _ = run("prepare spare/C --size 16K")
    expect run("rescue spare bay/A") == "gave up drive 2 (B)\nopened drive 3 (C)\n"
    expect run_command("record spare", later) == CommandResult {
      stdout: "recording on drive 3 (C)\nsaved 3\nsaved 8\n",
      stderr: "dive: the source went from record 3 to record 6\n",
    }

    expect run_command("join spare/C bay/B bay/A") == incomplete(kept + later, [
      "drive 2 (B) was given up: the dive breaks after record 5 at 5.000 m, and goes on at record 6 at 6.000 m",
      "left out of drive 2 (B): records 6 to 7, 6.000 m to 7.000 m",
      "drive 3 (C) isn't sealed, so the dive may go on after record 8 at 8.000 m",
    ])

    expect run_command("read bay/B").stdout.ends_with("7 7 reading cp 107 => -1046.5 mV\n")
  })
}

test "a set is complete with all of an undamaged given-up drive, and breaks without it" {
  on_vessel(() => {
    record_onto_b()
    rescue(each("A", "B"), "X", survey(31, 35))
    expect join("ABX") == CommandResult { stdout: survey(1, 35) }
    expect join("AX") == incomplete(survey(1, 22) + survey(31, 35), [breaks(22, 31)])
    expect join("X") == incomplete(survey(31, 35), [
      "missing drive 1 (A): records 1 to 22, 1.000 m to 22.000 m",
      breaks(22, 31),
    ])

    // Neither of these remembers the rescue.
    expect join("AB") == incomplete(survey(1, 30), [
      "drive 2 (B) isn't sealed, so the dive may go on after {at(30)}",
    ])
  })
}

test "a given-up drive's damage is still reported, even if its records were resent" {
  on_vessel(() => {
    record_onto_b()
    damage.flip_text("bay/B/dive.open", "30 30")
    rescue("B", "X", survey(28, 35))
    expect join("ABX") == incomplete(survey(1, 35), [
      breaks(27, 28),
      "drive 2 (B) is damaged: records are lost after {at(27)}, up to {at(30)}",
    ])
  })
}

test "a break may have no record on either side" {
  on_vessel(() => {
    crew.start_dive("A", 1200)
    rescue("A", "X", "")
    expect join("AX") == CommandResult {}
    expect join("X")
      == incomplete("", ["drive 1 (A) was given up: the dive breaks after the dive's start"])
  })
}

test "a second rescue can take back records from both given-up drives" {
  on_vessel(() => {
    record_onto_b()
    rescue("A", "X", survey(29, 32), is_finished: false)
    damage.flip_text("bay/X/dive.open", "32 32")
    rescue("X", "Y", survey(26, 35))
    expect join("ABY") == incomplete(survey(1, 35), [
      breaks(25, 26, "drive 3 (X)"),
      breaks(25, 26),
      left_out(26, 30),
    ])
  })
}

test "records are left out for those of a later drive that's only remembered" {
  on_vessel(() => {
    record_onto_b()
    rescue("A", "X", survey(26, 28), is_finished: false)
    rescue("X", "Y", survey(29, 35))
    expect join("ABY") == incomplete(survey(1, 25) + survey(29, 35), [
      breaks(25, 29, "drive 3 (X)"),
      breaks(25, 26),
      left_out(26, 30),
    ])
  })
}

test "a given-up drive that was put back alone, and recorded on, gives no record twice" {
  on_vessel(() => {
    record_onto_b()
    _ = run("prepare spare/X --size 4K") + run("rescue spare bay/B")
    _ = run("record spare", survey(31, 35))
      + run("finish spare")
      + run("record bay", survey(31, 32))
    if each(true, false) { _ = run("finish bay") }
    expect run_command("join bay/A bay/B spare/X")
      == incomplete(survey(1, 35), [breaks(30, 31), left_out(31, 32)])
  })
}

test "a given-up drive that has fewer records than the rescue knew of doesn't complete the set" {
  on_vessel(() => {
    record_onto_b()
    old_copy = crew.contents("bay/B/dive.open")
    _ = run("record bay", survey(31, 32))
    if each(true, false) { damage.flip_text("bay/B/dive.open", "32 32") }
    rescue("B", "X", survey(33, 35))
    write_file("bay/B/dive.open", old_copy)
    expect join("ABX") == incomplete(survey(1, 30) + survey(33, 35), [breaks(30, 33)])
  })
}

test "a given-up drive that hands over only completes the set if that's to the rescue's drive" {
  on_vessel(() => {
    crew.mislay_b_in_handoff()
    if each(true, false) {
      _ = run("rescue bay bay/A") + run("finish bay")
      expect run("join bay/A shelf/B bay/C") == survey(1, 32)
    } else {
      rescue("A", "X", survey(50, 55))
      expect run_command("join bay/A shelf/B bay/X")
        == incomplete(survey(1, 32) + survey(50, 55), [breaks(32, 50)])
    }
  })
}

test "whichever read fails, a rescued dive's records only come once, and in order" {
  on_vessel(() => {
    record_onto_b()
    rescue("A", "X", survey(26, 35), is_finished: false)
    for result in crew.runs_on_a_failing_disk("join", "ABX") {
      printed = result.stdout.lines()
      expect result.exit_code == 1
      expect printed == survey(1, 35).lines().filter(line => printed.has(line))
    }
  })
}
