// What `read` prints of the records that follow lost ones.
import server/scenarios { CommandResult, run_command }
import ./helpers/crew { on_vessel, run, start_dive }
import ./helpers/damage
import ./helpers/streams { Name, Step }

with scenarios

const sealed_file = "bay/A/dive.sealed"

fn record_batches(batches: [Text]) {
  start_dive("A", 20_000)
  for batch in batches { _ = run("record bay", batch) }
  _ = run("finish bay")
}

test "after damage, a value is in doubt, and a record is in the section that the index gives" {
  on_vessel(() => {
    record_batches([
      "1 0 calibrate cp 1 0 mV\n2 0 section J1\n3 1 reading cp 10\n",
      "4 12 calibrate cp 2 0 mV\n5 12 section J2\n",
      "6 13 reading cp 10\n",
    ])

    damage.flip_text(sealed_file, "4 12 ")
    j1 = "2 0 section J1\n3 1 reading cp 10 => 10 mV\n"
    j2 = "6 13 reading cp 10 => 10 mV (in doubt)\n"
    (option, stdout) =
      each(("", "1 0 calibrate cp 1 0 mV\n{j1}{j2}"), (" --section J1", j1), (" --section J2", j2))

    lost = "records are lost after record 3 at 1.000 m and before record 6 at 13.000 m"
    expect run_command("read bay/A{option}")
      == CommandResult { exit_code: 1, stdout, stderr: "dive: drive 1 (A) is damaged: {lost}\n" }
  })
}

data Batch { steps: List<Step>, is_lost: Bool } where 1 <= steps.size <= 5
type Batches = List<Batch> where it.size <= 6

// A record, and whether it's lost.
data Fate { step: Step, is_lost: Bool }

// Finds the latest record that matches, unless one has been lost since.
fn since_loss(fates: [Fate], matches: fn(Step) -> Bool) -> Step? {
  latest = try fates.last_where(each => each.is_lost or matches(each.step))
  if latest.is_lost { none } else { latest.step }
}

// What `read` should print for the last of these records, whose line is given.
fn printed(fates: [Fate], line: Str) -> Text {
  :reading(sensor, raw) = fates[fates.size - 1].step else return line
  calibration = fates.last_where(
    each => not each.is_lost and each.step is :calibrate(name, _) and name == sensor
  )
  value = if calibration?.step is some(:calibrate(_, gain)) {
    "{Int(raw) * Int(gain) + 1} mV"
  } else {
    "uncalibrated"
  }

  is_in_doubt = fates.any(each => each.is_lost)
    and since_loss(fates, step => step is :calibrate(name, _) and name == sensor) is none
  "{line} => {value}{if is_in_doubt { " (in doubt)" } else { "" }}"
}

fn section_of(fates: [Fate], has_index: Bool) -> Name? {
  marker = if has_index {
    fates.last_where(each => each.step is :section(_))?.step
  } else {
    since_loss(fates, step => step is :section(_))
  }

  if marker is some(:section(name)) { name } else { none }
}

test "whichever batches are lost, no wrong value is unmarked, and no record is in a wrong section" (
  batches: Batches,
  has_index: Bool,
) {
  fates = batches.flat_map(batch => batch.steps.map(step => Fate { step, is_lost: batch.is_lost }))
  lines = streams.lines_of(fates.map(each => each.step))
  var inputs = List<Text>(), sent = 0
  for batch in batches {
    inputs.push(lines[sent..][..batch.steps.size].join("\n") + "\n")
    sent += batch.steps.size
  }

  on_vessel(() => {
    record_batches(inputs)
    intact = run("read bay/A")
    for i, batch in batches {
      if batch.is_lost { damage.flip_text(sealed_file, inputs[i]) }
    }

    if not has_index { damage.flip_text(sealed_file, "DIVX") }
    expect run_command("read bay/A").stdout
      .lines()
      .all(line => line.ends_with(" (in doubt)") or intact.lines().has(line))

    for section in [none, some(Name.a), some(Name.b), some(Name.c)] {
      var expected = ""
      for i, fate in fates {
        if not fate.is_lost and (section is none or section == section_of(fates[..=i], has_index)) {
          expected += printed(fates[..=i], lines[i]) + "\n"
        }
      }

      option = if section is some(name) { " --section {name.name}" } else { "" }
      expect run_command("read bay/A{option}").stdout == expected
    }
  })
}

test "what a drive carries is in doubt too, once its first records are lost" {
  on_vessel(() => {
    crew.record_three_drives()
    damage.flip_text("bay/B/dive.sealed", "25 25")
    expect run_command("read bay/B").stdout.lines()[4..7] == [
      "overlap: 22 22 reading cp 22 => 45 mV",
      "33 33 section J4",
      "34 34 reading cp 34 => 69 mV (in doubt)",
    ]
  })
}

test "after a rescue, each later drive shows by itself what's in doubt" {
  on_vessel(() => {
    crew.record_onto_b()
    crew.move_file("bay/B/dive.open", "shelf/B/dive.open")
    _ = run("rescue bay bay/A")
    _ = run(
      "record bay",
      "23 23 close w\n24 24 calibrate depth 1 0 m\n25 25 open dent\n26 26 close x {"x".repeat(500)}\n",
    )
    _ = run("prepare bay/D --size 4K")
    input = """
      27 27 close y {"y".repeat(500)}
      28 28 reading cp 1
      29 29 reading depth 1
      30 30 reading heat 1
      31 31 section J4
      32 32 calibrate cp 3 0 mV
      33 33 reading cp 1

      """
    _ = run("record bay", input) + run("finish bay")

    expect run("show bay/C").lines() == [
      "drive 3 (C) of dive line-7, sealed",
      "follows drive 2 (B), which was given up",
      "in force: 1 1 calibrate cp 2 1 mV (in doubt)",
      "in force: 2 2 open span-1 free span (in doubt)",
      "overlap: from record 21 at 21.000 m",
      "unknown section: records 23 to 26, 23.000 m to 26.000 m",
      "continues on drive 4 (D)",
    ]

    expect run("show bay/D").lines()[2..] == [
      "in force: 1 1 calibrate cp 2 1 mV (in doubt)",
      "in force: 2 2 open span-1 free span (in doubt)",
      "in force: 24 24 calibrate depth 1 0 m",
      "in force: 25 25 open dent",
      "overlap: from record 25 at 25.000 m",
      "unknown section: records 27 to 30, 27.000 m to 30.000 m",
      "section J4: records 31 to 33, 31.000 m to 33.000 m",
      "the dive ends here",
    ]

    expect run("read bay/D").lines().filter(line => line.contains("reading")) == [
      "28 28 reading cp 1 => 3 mV (in doubt)",
      "29 29 reading depth 1 => 1 m",
      "30 30 reading heat 1 => uncalibrated (in doubt)",
      "33 33 reading cp 1 => 3 mV",
    ]

    for name in ["J2", ""] {
      expect run_command("read bay/D --section={name}").stdout == ""
    }
  })
}

test "a rescued overlap is in doubt from just where each loss was" {
  on_vessel(() => {
    crew.prepare("AB", 2000)
    _ = run("start bay line-7")
    for batch in [
      "1 1 calibrate cp 1 0 mV\n2 2 reading cp 1\n",
      "3 3 calibrate cp 2 0 mV\n",
      "4 4 reading cp 1\n5 5 calibrate cp 3 0 mV\n6 6 reading cp 1\n",
      "7 7 calibrate cp 4 0 mV\n",
      "8 8 reading cp 1\n9 9 section J1\n",
    ] {
      _ = run("record bay", batch)
    }

    for lost in ["3 3 ", "7 7 "] { damage.flip_text("bay/A/dive.open", lost) }
    _ = run("rescue bay bay/A")
    expect run_command("read bay/B").stdout.lines().filter(line => line.contains("reading")) == [
      "overlap: 2 2 reading cp 1 => 1 mV",
      "overlap: 4 4 reading cp 1 => 1 mV (in doubt)",
      "overlap: 6 6 reading cp 1 => 3 mV",
      "overlap: 8 8 reading cp 1 => 3 mV (in doubt)",
    ]

    expect run("show bay/B").lines()[2..4]
      == ["in force: 5 5 calibrate cp 3 0 mV (in doubt)", "in force: 9 9 section J1"]
  })
}

type End = whole | torn | lost

test "giving up an open drive only adds doubt if it's damaged" {
  on_vessel(() => {
    crew.record_onto_b()
    end = each(End.all)
    match end {
      :whole => {}
      :torn => damage.tear_batch("bay/B/dive.open", "30 30", previous: "27 27 reading cp 27")
      :lost => damage.flip_text("bay/B/dive.open", "30 30")
    }

    crew.move_file("bay/B/dive.open", "shelf/B/dive.open")
    next = if end is :whole { 31 } else { 28 }
    _ = run("rescue bay shelf/B")
      + run("record bay", "{next} 31 reading cp 1\n")
      + run("finish bay")
    (mark, section) = if end is :lost {
      (" (in doubt)", "unknown section")
    } else {
      ("", "section J3")
    }

    expect run("read bay/C").ends_with(" mV\n{next} 31 reading cp 1 => 3 mV{mark}\n")
    expect run("show bay/C").contains("free span{mark}\n")
    expect run("show bay/C").contains("\n{section}: records {next} to {next}")
  })
}
