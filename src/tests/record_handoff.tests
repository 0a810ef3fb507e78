// When and where `record` changes drives.
import server/scenarios { CommandResult, run_command, start_command, wait, write_file }
import ../receipts
import ./helpers/crew { contents, file_names, on_vessel, run, start_dive }
import ./helpers/streams { survey }

with scenarios

fn sealed_lines(output: Str) -> List<Str> {
  output.lines().filter(line => line.starts_with("sealed"))
}

test "drives change between sections" {
  on_vessel(() => {
    start_dive("ABCD", 1200)
    expect sealed_lines(run("record bay", survey(1, 60)) + run("finish bay")) == [
      "sealed drive 1 (A): records 1 to 22, 1.000 m to 22.000 m",
      "sealed drive 2 (B): records 23 to 42, 23.000 m to 42.000 m",
      "sealed drive 3 (C): records 43 to 60, 43.000 m to 60.000 m",
    ]

    expect file_names()
      == ["bay/A/dive.sealed", "bay/B/dive.sealed", "bay/C/dive.sealed", "bay/D/dive.blank"]
  })
}

type SectionLength = Int where 3 <= it <= 25
type DriveSize = Int where 1600 <= it <= 3000

test "sections of like size are never split, and no drive is left half empty" (
  section_length: SectionLength,
  size: DriveSize,
) {
  on_vessel(() => {
    start_dive("ABCDEFGHIJKL", size)
    _ = run("record bay", survey(1, 150, section_length))
    used = file_names().filter(path => not path.ends_with("blank"))
    expect used.size > 1
    for i in 1..used.size {
      expect 2 * contents(used[i - 1]).size > size
      shown = run_command("read {used[i].cut_last('/').0}").stdout
      expect shown.lines().first_where(line => line[0].is_digit()) is some(first_owned)
        and first_owned.contains(" section ")
    }
  })
}

test "a section that's larger than a drive fills it, and goes on to the next" {
  on_vessel(() => {
    start_dive("AB", 1200)
    expect sealed_lines(run("record bay", survey(1, 60, section_length: 100))).size == 1

    // All that's unused is less than a record.
    expect 1200 - 20 < contents("bay/A/dive.sealed").size <= 1200
  })
}

test "with no blank drive, a section begins on the room that's left" {
  on_vessel(() => {
    start_dive("A", 1200)
    expect run("record bay", survey(1, 25)) == "recording on drive 1 (A)\nsaved 25\n"
  })
}

test "a record too large for one blank drive goes to a larger one" {
  on_vessel(() => {
    start_dive("AB", 1200)
    crew.prepare("C", 5000)
    result = run_command("record bay", "1 0 open long {"x".repeat(2000)}\n")
    expect result.stdout.ends_with("(A): no records\nrecording on drive 2 (C)\nsaved 1\n")
    expect result.stderr.starts_with("dive: passing over B: record 1 needs a drive of 2")
  })
}

test "an overlap reaches back only as far as the drive before it does" {
  on_vessel(() => {
    crew.prepare("AB", 4096)
    crew.prepare("C", 16_384)
    _ = run("start bay line-7 --overlap 200") + run("record bay", survey(1, 300))

    // Lines 72 to 122 take just a quarter of B. C has room for earlier ones, but B lacks them.
    expect run("show bay/B").contains("follows drive 1 (A): records 1 to 122,")
    expect run("show bay/C").contains("follows drive 2 (B): records 123 to 202,")
    expect run("show bay/{each("B", "C")}").contains("overlap: from record 72 at")
  })
}

const full_warning =
  "dive: drive 1 (A) is full: a blank drive is needed for record 33 at 33.000 m\n"

test "a full drive waits for a blank one" {
  on_vessel(() => {
    start_dive("A", 1200 + receipts.room)
    recorder = start_command("record bay", piped_input: survey(1, 40).bytes)
    wait(10s)
    expect recorder.stderr() == full_warning and recorder.stdout().ends_with("saved 32\n")

    crew.prepare("B", 1200)
    expect recorder.wait_for_exit(1s) == 0
    _ = run("finish bay")
    expect run("join bay/A bay/B") == survey(1, 40)
  })
}

test "if no blank drive comes, the full one can still be sealed" {
  on_vessel(() => {
    start_dive("A", 1200 + receipts.room)
    expect run_command("record bay --wait {each("0s", "5s")}", survey(1, 40)) == CommandResult {
      exit_code: 3,
      stdout: "recording on drive 1 (A)\nsaved 32\n",
      stderr: full_warning,
    }

    _ = run("finish bay")
    expect run("join bay/A") == survey(1, 32)
  })
}

test "a request to stop never leaves a handoff half done" {
  on_vessel(() => {
    start_dive("AB", 1200)
    recorder = start_command("record bay")
    recorder.type_text(survey(1, each(30, 100)))  // It ends up waiting for input, or for a drive.
    wait(2ms * each(0..25))
    recorder.signal(:term)
    expect recorder.wait_for_exit(1s) == 143
    expect file_names().join(" ") is "bay/A/dive.open bay/B/dive.blank"
      | "bay/A/dive.sealed bay/B/dive.open"
    expect run("record bay").starts_with("recording on")
  })
}

test "a copy of a blank drive isn't used, since a handoff couldn't tell the two apart" {
  on_vessel(() => {
    crew.prepare("A", 1200)
    write_file("bay/B/dive.blank", contents("bay/A/dive.blank"))
    start_dive("C", 1200)
    result = run_command("record bay", survey(1, 30))
    expect result.stdout.contains("recording on drive 2 (C)")
    expect result.stderr == "dive: passing over B: it's a copy of A, so prepare it again\n"
  })
}

test "a sealed file that's copied onto the open drive isn't replaced when that's sealed" {
  on_vessel(() => {
    start_dive("AB", 1200)
    recorder = start_command("record bay")
    wait(1s)
    write_file("bay/A/dive.sealed", "precious")
    recorder.type_text(survey(1, 30))
    expect recorder.wait_for_exit(1s) == 2
    expect contents("bay/A/dive.sealed") == "precious".bytes

    crew.move_file("bay/A/dive.sealed", "shelf/dive.sealed")
    _ = run("record bay", survey(23, 30)) + run("finish bay")
    expect run("join bay/A bay/B") == survey(1, 30)
  })
}

test "a vehicle turns back into a section, and the full drive waits for a later run" {
  on_vessel(() => {
    _ = run("prepare bay/A --size 2K --label red")
    expect run("start bay line-7") == "opened drive 1 (red)\n"
    on_a = "1 0 calibrate cp 0.5 -1100 mV\n2 0.5 section J1\n3 1.25 reading cp 100\n"
      + "4 12 section J2\n5 12.5 open span-1 free span\n6 11.75 section J1\n"
      + "7 11.0004 reading cp 110\n"
    on_b = "8 11.5 reading cp 120{" note".repeat(420)}\n9 11.9 close span-1\n"
    expect run_command("record bay --wait 0s", on_a + on_b) == CommandResult {
      exit_code: 3,
      stdout: "recording on drive 1 (red)\nsaved 7\n",
      stderr: "dive: drive 1 (red) is full: a blank drive is needed for record 8 at 11.500 m\n",
    }

    _ = run("prepare bay/B --size 16K")
    expect run("record bay --wait 0s", on_b).lines() == [
      "recording on drive 1 (red)",
      "saved 7",
      "sealed drive 1 (red): records 1 to 7, 0.000 m to 12.500 m",
      "recording on drive 2 (B)",
      "saved 9",
    ]

    expect run("show bay/A").lines() == [
      "drive 1 (red) of dive line-7, sealed",
      "before the first section: records 1 to 1, 0.000 m to 0.000 m",
      "section J1: records 2 to 3, 0.500 m to 1.250 m",
      "section J2: records 4 to 5, 12.000 m to 12.500 m",
      "section J1: records 6 to 7, 11.000 m to 11.750 m",
      "continues on drive 2 (B)",
    ]

    expect run("read bay/A --section J1").lines() == [
      "2 0.5 section J1",
      "3 1.25 reading cp 100 => -1050 mV",
      "6 11.75 section J1",
      "7 11.0004 reading cp 110 => -1045 mV",
    ]

    expect crew.join("A") == crew.incomplete(on_a, [
      "missing drive 2 (B) and any later ones: everything after record 7 at 11.000 m",
    ])
  })
}
