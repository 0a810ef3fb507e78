// The open drive fails, and the crew carries the dive on.
import server/scenarios { CommandResult, run_command, start_command, wait, write_file }
import ./helpers/crew { all_files, contents, move_file, on_vessel, record_onto_b, refusal, run }
import ./helpers/damage
import ./helpers/streams { survey }

with scenarios

const gave_up_b = "gave up drive 2 (B)\nopened drive 3 (C)\n"

test "the drive after a given-up one begins with what's in force, and an overlap" {
  on_vessel(() => {
    record_onto_b()
    move_file("bay/B/dive.open", "shelf/B/dive.open")
    (drive, marker, last) =
      each(("shelf/B", "23 23 section J3", 30), ("bay/A", "13 13 section J2", 22))
    expect run("rescue bay {drive}") == gave_up_b
    expect run_command("read bay/C").stdout.lines() == [
      "carried: 1 1 calibrate cp 2 1 mV",
      "carried: 2 2 open span-1 free span",
      "carried: {marker}",
      "overlap: {last - 1} {last - 1} reading cp {last - 1} => {2 * last - 1} mV",
      "overlap: {last} {last} reading cp {last} => {2 * last + 1} mV",
    ]

    expect run("record bay", survey(last, 32))
      == "recording on drive 3 (C)\nsaved {last}\nskipped 1 resent record\nsaved 32\n"
  })
}

test "the source is told the last record that survives, and the damaged drive is left as it is" {
  on_vessel(() => {
    record_onto_b()
    (text, last) = each(("24 24", 30), ("27 27", 30), ("30 30", 27))
    damage.flip_text("bay/B/dive.open", text)
    before = all_files().filter(((path, _)) => not path.starts_with("bay/C/"))
    expect run("rescue bay bay/B") == gave_up_b
    expect before.all(file => all_files().has(file))

    move_file("bay/B/dive.open", "shelf/B/dive.open")
    expect run("record bay") == "recording on drive 3 (C)\nsaved {last}\n"
  })
}

test "a dive that has no record yet can be rescued" {
  on_vessel(() => {
    crew.start_dive("A", 1200)
    _ = run("prepare spare/B --size 1200")
    expect run("rescue spare bay/A") == "gave up drive 1 (A)\nopened drive 2 (B)\n"
    expect run("record spare", "0 0 section J1\n") == "recording on drive 2 (B)\nsaved 0\n"
  })
}

fn expect_refusal(arguments: Str, message: Str) {
  before = all_files()
  expect run_command("rescue {arguments}") == refusal(message)
  expect all_files() == before
}

test "a drive that's blank, unreadable, sealed and damaged, or the dive's last is refused" {
  on_vessel(() => {
    crew.record_three_drives()
    _ = run("prepare spare/D --size 1200")
    expect_refusal("spare spare/D", "spare/D is blank")
    expect_refusal("spare spare", "spare isn't a drive")
    expect_refusal("spare bay/C", "drive 3 (C) ends its dive")
    move_file("bay/C/dive.sealed", "bay/C/dive.open")
    expect_refusal("spare bay/C", "drive 3 (C) ends its dive")

    (text, message) = each(
      ("DIVL", "bay/B/dive.sealed is damaged: its label can't be read"),
      ("DIVO", "bay/B/dive.sealed is damaged: its opening can't be read"),
      ("DIVR", "drive 2 (B) is damaged: a receipt can't be read"),
      ("DIVX", "drive 2 (B) is damaged: its index can't be read"),
      (
        "25 25",
        "drive 2 (B) is damaged: records are lost after record 22 at 22.000 m and before record 33 at 33.000 m",
      ),
    )

    damage.flip_text("bay/B/dive.sealed", text)
    expect_refusal("spare bay/B", message)
  })
}

test "a drive in mid-handoff is refused if the recorder can settle that" {
  on_vessel(() => {
    crew.interrupt_handoff("dive.blank")
    expect_refusal("bay bay/A", "drive 1 (A) was handing over to B: settle that with `dive record`")
  })
}

test "a rescue is refused if the bay has a drive that has gone further, or another open one" {
  on_vessel(() => {
    record_onto_b()
    expect_refusal("bay bay/A", "drive 1 (A) isn't the latest: its dive has gone further on B")

    write_file("copy/dive.open", contents("bay/B/dive.open"))
    _ = run("prepare other/X --size 1200") + run("start other line-8")
    for drive in ["copy", "other/X"] {
      expect_refusal("bay {drive}", "B is still open, and isn't given up: take it out")
    }

    _ = run("finish bay")
    expect_refusal("bay copy", "drive 2 (B) isn't the latest: its dive has gone further on B")
  })
}

test "a rescue passes over blank drives that won't do, and is refused if none will" {
  on_vessel(() => {
    crew.start_dive("AB", 1200)
    write_file("spare/B/dive.blank", contents("bay/B/dive.blank"))
    _ = run("record bay", survey(1, 30)) + run("prepare spare/A --size 300")
    before = all_files()
    result = run_command("rescue spare bay/A")
    expect (result.exit_code, result.stdout) == (2, "") and all_files() == before
    expect result.stderr.starts_with("dive: passing over A: it's too small for an opening")
    expect result.stderr.lines()[1..] == [
      "dive: passing over B: it's a copy of B, so prepare it again",
      "dive: the bay has no blank drive to go on with",
    ]

    _ = run("prepare spare/C --size 1200")
    expect run_command("rescue spare bay/A").stdout == gave_up_b
  })
}

test "a drive that's being recorded on isn't given up, by any of its names" {
  on_vessel(() => {
    record_onto_b()
    _ = run("prepare spare/C --size 1200")
    crew.link_to_backup("B", "dive.open")
    _recorder = start_command("record bay")
    wait(1s)
    expect_refusal("bay bay/B", "another recorder is using this bay")
    expect_refusal("spare bay/B", "another recorder is using bay/B")
    expect_refusal("spare backup/B", "another recorder is using backup/B/dive.open")
  })
}

const passing_over_b = "dive: passing over B: drive 2 (B) was given up\n"

test "a given-up drive is passed over while a drive in the bay remembers it" {
  on_vessel(() => {
    record_onto_b()
    if each(true, false) { damage.flip_text("bay/B/dive.open", "27 27") }
    before = contents("bay/B/dive.open")
    _ = run("rescue bay bay/B")
    for (command, stdout) in [
      ("record bay", "recording on drive 3 (C)\nsaved 30\n"),
      ("finish bay", "sealed drive 3 (C): no records\n"),
      ("start bay line-8", "opened drive 1 (D)\n"),
      ("finish bay", "sealed drive 1 (D): no records\n"),
    ] {
      expect run_command(command) == CommandResult { stdout, stderr: passing_over_b }
    }

    expect run_command("record bay").stderr == passing_over_b + "dive: the bay has no open drive\n"
    expect contents("bay/B/dive.open") == before

    move_file("bay/C/dive.sealed", "shore/C/dive.sealed")
    expect run_command("start bay line-9") == refusal("B is still open: finish its dive first")
  })
}

test "a new dive passes over an unreadable open drive only if it was given up" {
  on_vessel(() => {
    record_onto_b()
    frame = each("DIVL", "DIVO")
    damage.flip_text("bay/B/dive.open", frame)
    expect run_command("rescue bay bay/A").stdout == gave_up_b
    expect run_command("finish bay").exit_code == 0
    expect run_command("start bay line-8")
      == CommandResult { stdout: "opened drive 1 (D)\n", stderr: passing_over_b }

    damage.flip_text("bay/D/dive.open", frame)
    part = if frame == "DIVL" { "label" } else { "opening" }
    expect run_command("start bay line-9").stderr
      == passing_over_b + crew.unreadable("D", part).stderr
  })
}

test "a given-up drive that comes back in mid-handoff is neither sealed nor reopened" {
  on_vessel(() => {
    crew.mislay_b_in_handoff()
    before = contents("shelf/B/dive.open")
    expect run("rescue bay bay/A") == gave_up_b
    move_file("shelf/B/dive.open", "bay/B/dive.open")
    expect run_command("record bay{each("", " --next-is-lost")}")
      == CommandResult { stdout: "recording on drive 3 (C)\nsaved 22\n", stderr: passing_over_b }
    expect contents("bay/B/dive.open") == before
  })
}

test "a dive on a copy of a given-up drive's blank file isn't passed over" {
  on_vessel(() => {
    crew.prepare("A", 1200)
    write_file("bay/C/dive.blank", contents("bay/A/dive.blank"))
    crew.start_dive("B", 1200)
    move_file("bay/A/dive.open", "shelf/A/dive.open")
    _ = run("rescue bay shelf/A") + run("finish bay") + run("start bay line-8")
    expect run("record bay") == "recording on drive 1 (A)\n"
  })
}

test "rescues can follow one another, while the drives that were given up stay in the bay" {
  on_vessel(() => {
    record_onto_b()
    _ = run("rescue bay bay/B")
    move_file("bay/C/dive.open", "shelf/C/dive.open")
    expect run("rescue bay shelf/C") == "gave up drive 3 (C)\nopened drive 4 (D)\n"
    expect run("rescue bay bay/D") == "gave up drive 4 (D)\nopened drive 5 (E)\n"
    expect run_command("record bay") == CommandResult {
      stdout: "recording on drive 5 (E)\nsaved 30\n",
      stderr: passing_over_b + "dive: passing over D: drive 4 (D) was given up\n",
    }
  })
}

test "doubt outlasts the memory of a rescue, and many rescues don't fill a small drive" {
  on_vessel(() => {
    _ = run("prepare bay1/D --size 1200") + run("start bay1 line-7 --overlap 2")
    for n in 1..=30 {
      _ = run("record bay{n}", "{n} 0 reading cp 1\n") + run("prepare bay{n + 1}/D --size 1200")
      if n <= 20 {
        _ = run("record bay{n}", "{n + 1} 0 section lost\n")
        damage.flip_text("bay{n}/D/dive.open", "lost")
      }

      _ = run("rescue bay{n + 1} bay{n}/D")
    }

    _ = run("record bay31", "31 0 reading cp 1\n") + run("finish bay31")
    expect run("read bay31/D").lines().count(line => line.ends_with("(in doubt)")) == 3
    flaws = run_command("join bay31/D").stderr
    expect flaws.starts_with("dive: missing drives 1 to 22: ") and flaws.count("was given up") == 8
  })
}
