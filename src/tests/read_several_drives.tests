// Reads several drives as one listing.
import server/scenarios { CommandResult, run_command }
import ./helpers/crew { join, move_file, on_vessel, record, run, run_on }
import ./helpers/damage
import ./helpers/streams { filler }

with scenarios

const long_reading = "4 4 reading cp 104" + " note".repeat(420)

const j1_on_b = "{long_reading} => -1048 mV\n5 5 reading ut 7 => uncalibrated\n"
const section_j1 = "2 0 section J1\n3 3 reading cp 100 => -1050 mV\n" + j1_on_b

// Drive A has records 1 to 3, and B has the rest.
fn record_split_section() {
  _ = run("prepare bay/A --size 2K") + run("prepare bay/B --size 16K") + run("start bay line-7")
  input = "1 0 calibrate cp 0.5 -1100 mV\n2 0 section J1\n3 3 reading cp 100\n{long_reading}\n"
    + "5 5 reading ut 7\n6 6 section J2\n7 6 calibrate cp 2 10 mV\n8 7 reading cp 20\n"
  _ = run("record bay", input)
  expect run("finish bay") == "sealed drive 2 (B): records 4 to 8, 4.000 m to 7.000 m\n"
}

test "drives are read as one listing in any order, and a blank one is ignored" {
  on_vessel(() => {
    record_split_section()
    crew.prepare("C", 1000)
    expect run_on("read", each("AB", "BA", "CBA")) == CommandResult {
      stdout: "1 0 calibrate cp 0.5 -1100 mV\n{section_j1}"
        + "6 6 section J2\n7 6 calibrate cp 2 10 mV\n8 7 reading cp 20 => 50 mV\n",
    }
  })
}

test "a section is read from every drive that has some of it" {
  on_vessel(() => {
    record_split_section()
    expect run("read bay/A bay/B --section J1") == section_j1
    not_found = "no record of section J9 was found"
    expect run_on("read --section J9", "AB") == crew.incomplete("", [not_found])

    crew.prepare("C", 1000)
    missing = "missing drive 1 (A): records 1 to 3, 0.000 m to 3.000 m"
    expect run_on("read --section J1", "BC") == crew.incomplete(j1_on_b, [missing])
    expect run_on("read --section J9", "BC") == crew.incomplete("", [missing, not_found])
  })
}

test "a listing has the records, warnings, refusals and exit code of a join" {
  on_vessel(() => {
    crew.record_three_drives()
    crew.start_dive("DE", 1000)
    if each(true, false) { damage.flip_text("bay/B/dive.sealed", "25 25") }
    for names in ["ABC", "AC", "AXC", "CB", "BE", "DE", "ABBC", "DBC", "EE", "XY"] {
      result = run_on("read", names)
      raw = result.stdout.lines().map(line => "{line.cut_text(" => ").0}\n").join("")
      expect CommandResult { ..result, stdout: raw } == join(names)
    }
  })
}

// A drive of this size only has room for one filler.
const drive_size = 5500

// Hands over to a new drive, whose first record is a filler.
fn change_to(name: Str, number: Int) {
  crew.prepare(name, drive_size)
  expect run_command("record bay --wait 0s", filler(number)).stdout.contains("sealed")
}

// Leaves A sealed, and B open with a new section and a new calibration, each in a batch of its own.
fn recalibrate_on_b() {
  crew.start_dive("A", drive_size)
  record([filler(1), "2 2 calibrate cp 1 0 mV\n3 3 section J1\n4 4 reading cp 10\n"])
  change_to("B", 5)
  record(["6 6 section J2\n", "7 7 calibrate cp 2 0 mV\n", "8 8 reading cp 10\n"])
}

fn rescue_and_put_b_back(drive: Str) {
  crew.rescue_from(drive, drive_size)
  move_file("shelf/B/dive.open", "bay/B/dive.open")
}

// Returns what follows each reading in the listing.
fn values(names: Str) -> List<Text> {
  run_on("read", names).stdout.lines().filter_map(line => line.cut_text(" => ").1.map(v => copy v))
}

// Returns the numbers of the section's records.
fn section(name: Str, names: Str) -> List<Int> {
  run_on("read --section={name}", names).stdout.lines().filter_map(line => line.cut(' ').0.to_int())
}

test "after a drive that's missing or damaged, the next one's opening gives the calibration" {
  on_vessel(() => {
    recalibrate_on_b()
    change_to("C", 9)
    record(["10 10 reading cp 10\n"])
    crew.prepare("D", drive_size)
    expect values("ABC") == ["10 mV", "20 mV", "20 mV"]
    expect values("AC") == ["10 mV", "20 mV"]
    expect values("CD") == ["20 mV"]

    damage.flip_text("bay/B/dive.sealed", "7 7 ")
    expect values("ABC") == ["10 mV", "10 mV (in doubt)", "20 mV"]

    // Nothing on B comes after the loss now.
    damage.flip_text("bay/B/dive.sealed", "8 8 ")
    expect values("ABC") == ["10 mV", "20 mV"]
  })
}

test "a mislaid drive that completes the set calibrates the later drives, with nothing in doubt" {
  on_vessel(() => {
    recalibrate_on_b()
    rescue_and_put_b_back("bay/A")
    record([filler(9), "10 10 reading cp 10\n"])
    change_to("D", 11)
    record(["12 12 reading cp 10\n"])
    _ = run_command("finish bay")
    expect run_on("read", "ABCD").exit_code == 0
    expect values("ABCD") == ["10 mV", "20 mV", "20 mV", "20 mV"]
    expect values("ACD") == ["10 mV", "10 mV (in doubt)", "10 mV (in doubt)"]
  })
}

test "a section whose marker is lost is still found by the index, and by the next opening" {
  on_vessel(() => {
    recalibrate_on_b()
    change_to("C", 9)
    expect section("J2", "AC") == [9]

    damage.flip_text("bay/B/dive.sealed", "6 6 ")
    expect (section("J1", "ABC"), section("J2", "ABC")) == ([3, 4, 5], [7, 8, 9])

    damage.flip_text("bay/B/dive.sealed", "DIVX")
    expect (section("J1", "ABC"), section("J2", "ABC")) == ([3, 4, 5], [9])
  })
}

test "a mislaid drive gives the section that the next one's index calls unknown" {
  on_vessel(() => {
    recalibrate_on_b()
    rescue_and_put_b_back("bay/A")
    record(["9 9 reading cp 10\n", "10 10 reading cp 10\n", "11 11 section J3\n"])
    _ = run_command("finish bay")
    expect (section("J2", "ABC"), section("", "ABC")) == ([6, 7, 8, 9, 10], [1, 2])
    expect (section("J1", "AC"), section("", "AC")) == ([3, 4], [1, 2])

    damage.flip_text("bay/C/dive.sealed", "9 9 ")
    expect section("J2", "ABC") == [6, 7, 8, 10]
  })
}

test "after a break, a mislaid drive's calibration is used, but is in doubt until there's another" {
  on_vessel(() => {
    recalibrate_on_b()
    rescue_and_put_b_back("bay/A")
    record(["8 8 reading cp 10\n9 9 calibrate cp 3 0 mV\n10 10 reading cp 10\n"])
    expect values("ABC") == ["10 mV", "20 mV (in doubt)", "30 mV"]
    expect (section("J1", "ABC"), section("J2", "ABC")) == ([3, 4, 5], [6, 7])
  })
}

test "a mislaid drive's calibration is in doubt once it has lost its end, or the next is missing" {
  on_vessel(() => {
    recalibrate_on_b()
    rescue_and_put_b_back("bay/A")
    record([filler(9), "10 10 reading cp 10\n"])
    change_to("D", 11)
    record(["12 12 reading cp 10\n"])
    expect values("ABD") == ["10 mV", "20 mV", "20 mV (in doubt)"]

    damage.flip_text("bay/B/dive.open", "8 8 ")
    expect values("ABCD") == ["10 mV", "20 mV (in doubt)", "20 mV (in doubt)"]
  })
}

test "a given-up drive's damage adds no doubt to what its rescue found" {
  on_vessel(() => {
    recalibrate_on_b()
    damage.flip_text("bay/B/dive.open", "6 6 ")
    rescue_and_put_b_back("shelf/B")
    record(["9 9 reading cp 10\n"])
    damage.flip_text("bay/B/dive.open", "7 7 ")
    expect values("ABC") == ["10 mV", "10 mV (in doubt)", "20 mV"]
  })
}

// Gives up B for C, and then records the input on B too, in a bay of its own.
fn overrun_b(input: Str) {
  recalibrate_on_b()
  rescue_and_put_b_back("shelf/B")
  move_file("bay/B/dive.open", "alone/B/dive.open")
  _ = run("record alone", input)
  move_file("alone/B/dive.open", "bay/B/dive.open")
}

test "what was added to a given-up drive is never missed, though the rescue noted no loss" {
  on_vessel(() => {
    overrun_b("9 9 calibrate cp 3 0 mV\n10 10 section J3\n")
    record([filler(11), "12 12 reading cp 10\n"])
    change_to("D", 13)
    record(["14 14 reading cp 10\n"])
    _ = run_command("finish bay")
    expect values("ABCD")[2..] == ["30 mV", "30 mV"]
    expect section("J3", "ABCD") == [10, 11, 12, 13, 14]
    expect values("ABD")[2..] == ["30 mV (in doubt)"]
    expect section("J2", "ABD") == [6, 7, 8, 9]

    damage.flip_text("bay/B/dive.open", "9 9 ")
    expect values("ABCD")[2..] == ["20 mV (in doubt)", "20 mV (in doubt)"]
    expect values("ABD")[2..] == ["20 mV (in doubt)"]
    expect section("J2", "ABCD") == [6, 7, 8]
  })
}

test "a calibration that's left out of a given-up drive puts the later values in doubt" {
  on_vessel(() => {
    overrun_b("9 9 calibrate cp 3 0 mV\n")
    record(["9 9 reading cp 10\n"])
    expect values("ABC")[2..] == ["20 mV (in doubt)"]
  })
}

test "a calibration that an opening missed is in doubt, even if the rescue is forgotten" {
  on_vessel(() => {
    overrun_b("9 9 calibrate cp 3 0 mV\n")
    record([filler(10), "11 11 reading cp 10\n"])
    for i, name in "DEFGHIJK".char_list() {
      change_to("{name}", 12 + 2 * i)
      record(["{13 + 2 * i} 0 reading cp 10\n"])
    }

    expect values("ABK")[2..] == ["30 mV (in doubt)"]
  })
}

test "whichever read fails, a listing has no wrong value unmarked" {
  on_vessel(() => {
    recalibrate_on_b()
    rescue_and_put_b_back("bay/A")
    record([filler(9), "10 10 reading cp 10\n"])
    change_to("D", 11)
    record(["12 12 reading cp 10\n"])
    right = run_on("read", "ABCD").stdout
    for result in crew.runs_on_a_failing_disk("read", "ABCD") {
      expect result.stdout.lines()
        .all(line => line.ends_with("(in doubt)") or right.lines().has(line))
    }
  })
}
