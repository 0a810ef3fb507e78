// A drive is there, but its label or its opening can't be read.
import file_details
import system { Disk, Fs }
import unix { FileControl, FileInfo }
import server/scenarios { main_host, run_command, write_file }
import ../frames
import ./helpers/crew { all_files, contents, move_file, on_vessel, run }
import ./helpers/damage
import ./helpers/streams { recalibrated, survey }

with scenarios

// Leaves A sealed, B given up and on the shelf with records 123 to 150, and C open with 151 to 200.
fn rescue_onto_c(from: Str = "bay/A") {
  crew.prepare("ABCD", 4096)
  _ = run("start bay line-7") + run("record bay", recalibrated(1, 150))
  move_file("bay/B/dive.open", "shelf/B/dive.open")
  _ = run("rescue bay {from}")
  expect run_command("record bay", recalibrated(151, 200)).exit_code == 0
}

const commands: List<Text> = [
  "record bay",
  "record bay --next-is-lost",
  "finish bay",
  "start bay line-8",
]

test "a given-up drive doesn't take the dive back from one that can't be read" {
  on_vessel(() => {
    rescue_onto_c()
    damage.flip_text("bay/C/dive.open", "line-7")
    move_file("shelf/B/dive.open", "bay/B/dive.open")
    before = all_files()
    for command in commands {
      expect run_command(command, recalibrated(201, 210)) == crew.unreadable("C", "opening")
      expect all_files() == before
    }
  })
}

fn all_but_c() -> List<(Text, List<u8>)> {
  all_files().filter(((path, _)) => not path.starts_with("bay/C/"))
}

test "whichever file operation fails, the dive goes on with its own drive or not at all" {
  set_time_limit(300s)
  on_vessel(() => {
    rescue_onto_c()
    move_file("shelf/B/dive.open", "bay/B/dive.open")
    before = all_but_c()
    for result in crew.runs_on_a_failing_disk(each("record bay", "start bay line-8"), "") {
      expect result.stdout is "" | "recording on drive 3 (C)\n"
        | "recording on drive 3 (C)\nsaved 200\n"
    }

    expect all_but_c() == before
  })
}

// How the bay has come to have an old open drive beside the current one.
type History = given_up | taken_over | given_up_with_names_reused

// Returns the folders of the old drive and of the current one, which has records up to 40.
fn History.set_up(self) -> (Text, Text) {
  crew.prepare("AB", 1200)
  _ = run("start bay line-7 --overlap 2") + run("record bay", survey(1, 30))
  if self is :taken_over {
    _ = run("record bay", survey(31, 40))
    move_file("bay/A/dive.sealed", "bay/A/dive.open")
    crew.prepare("Z", 1200)
    return ("A", "B")
  }

  move_file("bay/A/dive.sealed", "shelf/A/dive.sealed")
  move_file("bay/B/dive.open", "shelf/B/dive.open")
  current = if self is :given_up { "C" } else { "A" }
  crew.prepare("{current}Z", 1400)
  _ = run("rescue bay shelf/A") + run("record bay", survey(23, 40))
  move_file("shelf/B/dive.open", "bay/B/dive.open")
  ("B", current)
}

// Changes a byte of the label or of the opening. The position wraps around.
fn make_unreadable(drive: Str, is_label: Bool, position: Int) {
  path = "bay/{drive}/dive.open"
  file = contents(path)
  at = if is_label { 0 } else { damage.offset_of(path, "DIVO") }
  size = frames.header_size + damage.payload_at(file, at).size
  damage.decay(path, :flipped, at + position % size)
}

test "an unreadable open drive stops every command, unless the dive is known to have left it" (
  history: History,
  is_label: Bool,
  position: u16,
) {
  on_vessel(() => {
    (earlier, current) = history.set_up()
    if each(true, false) {
      make_unreadable(earlier, is_label, position)
      before = contents("bay/{earlier}/dive.open")
      expect run_command("record bay").stdout.ends_with("({current})\nsaved 40\n")
      for command in ["finish bay", "start bay line-8"] {
        result = run_command(command)
        expect result.exit_code == 0 and result.stderr.starts_with("dive: passing over {earlier}: ")
      }

      expect contents("bay/{earlier}/dive.open") == before
    } else {
      make_unreadable(current, is_label, position)
      before = all_files()
      for command in commands {
        result = run_command(command, survey(41, 42))
        expect (result.exit_code, result.stdout) == (2, "") and all_files() == before
        expect result.stderr.contains("dive: {current} can't be read")
        expect result.stderr.ends_with("`dive rescue`\n")
      }
    }
  })
}

test "a folder that can't be looked into may be the open drive, but a link out of the bay isn't" {
  on_vessel(() => {
    crew.start_dive("AB", 1200)
    _ = run("prepare shelf/C --size 1200")
    main_host().edit_disk(disk => with Fs, Disk, FileInfo, FileControl = edit disk {
      file_details.make_symlink("../shelf/C", "bay/C")
    })

    result = run_command("record bay")
    expect result.exit_code == 0 and result.stderr.starts_with("dive: passing over C: ")

    main_host().edit_disk(disk => disk.denied = ["bay/B"])
    expect run_command("record bay").stderr.contains("dive: B can't be read, and the dive may be")
    expect run_command("rescue bay bay/A").stderr
      .ends_with("dive: B can't be looked into: put that right, or take it out\n")
  })
}

test "a set with an unreadable drive isn't complete, and a second rescue's values stay in doubt" {
  on_vessel(() => {
    rescue_onto_c()
    damage.flip_text("bay/C/dive.open", "line-7")
    _ = run_command("rescue bay bay/A")
    expect run_command("record bay", recalibrated(201, 210)).exit_code == 0
    expect run_command("finish bay").exit_code == 0

    drives = "bay/A shelf/B bay/C bay/D"
    expect run_command("join {drives}")
      == crew.incomplete(recalibrated(1, 150) + recalibrated(201, 210), [
        "bay/C/dive.open is damaged: its opening can't be read",
        "drive 2 (B) was given up: the dive breaks after record 150 at 75.000 m, and goes on at record 201 at 100.500 m",
      ])

    listing = run_command("read {drives}")
    expect listing.exit_code == 1
    expect listing.stdout.contains("\n201 100.5 reading cp 201 => -999.5 mV (in doubt)\n")
  })
}

test "an unreadable drive spoils a set that's otherwise whole, but what isn't a drive doesn't" {
  on_vessel(() => {
    crew.record_three_drives()
    write_file("bay/N", "notes")
    write_file("bay/P/photo.jpg", "a dent")
    command = each("join", "read")
    whole = crew.run_on(command, "ABCNPX")
    expect whole.exit_code == 0

    file = each("dive.open", "dive.sealed")
    write_file("bay/D/{file}", "decayed\n")
    expect crew.run_on(command, "ABCD") == crew.incomplete(whole.stdout, [
      "bay/D/{file} is damaged: its label can't be read",
      "the set isn't complete, since it has a drive that can't be read",
    ])
  })
}

test "a folder that can't be looked into spoils a set, unless it's the file system's lost+found" {
  on_vessel(() => {
    crew.record_three_drives()
    (name, exit_code) = each(("D", 1), ("lost+found", 0))
    write_file("bay/{name}/hidden", "")
    main_host().edit_disk(disk => disk.denied = ["bay/{name}"])
    result = run_command("join bay/A bay/B bay/C bay/{name}")
    expect (result.exit_code, result.stdout) == (exit_code, survey(1, 60))
  })
}

// The source goes back to 151, and resends this many of the records that are on C.
type Resent = Int where 0 <= it <= 50

test "however a dive is rescued past an unreadable drive, that drive's loss is never hidden" (
  from: (Bool, Bool),
  is_left_in_bay: Bool,
  is_label: Bool,
  position: u16,
  resent: Resent,
) {
  set_time_limit(120s)
  (first, second) =
    (if from.0 { "bay/A" } else { "shelf/B" }, if from.1 { "bay/A" } else { "shelf/B" })
  on_vessel(() => {
    rescue_onto_c(first)
    make_unreadable("C", is_label, position)
    if not is_left_in_bay { move_file("bay/C/dive.open", "shelf/C/dive.open") }
    expect run_command("rescue bay {second}").stdout == "gave up drive 2 (B)\nopened drive 3 (D)\n"
    input = recalibrated(151, 150 + resent) + recalibrated(201, 210)
    expect run_command("record bay", input).exit_code == 0
    expect run_command("finish bay").exit_code == 0

    expect crew.record_on_one_drive(recalibrated(1, 210)) == ""
    right = run("read one/A").lines().map(line => copy line)

    // Without C, only a rescue that came across it can know of it.
    var sets: List<Text> = ["bay/A shelf/B bay/D {if is_left_in_bay { "bay" } else { "shelf" }}/C"]
    if is_left_in_bay and resent == 0 { sets.push("bay/A shelf/B bay/D") }
    for drives in sets {
      expect run_command("join {drives}").exit_code == 1
      listing = run_command("read {drives}")
      expect listing.exit_code == 1 and listing.stdout.lines().size == 160 + resent
      expect listing.stdout.lines().all(line => line.ends_with("(in doubt)") or right.has(line))
    }
  })
}
