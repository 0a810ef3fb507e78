// Steps for the tests that run the real program on a simulated machine.
import file_details
import server/scenarios {
  CommandResult, main_host, read_file_bytes, remove_file, run_command, write_file,
}
import system { Disk, Fs }
import unix { FileControl, FileInfo }
import ../../main
import ./damage
import ./streams

pub fn on_vessel(scene: fn()) { scenarios.run(main.main, autostart: false, scene) }

// Runs a command that has to succeed without a warning, and returns what it printed.
pub fn run(arguments: Str, input: Str = "") -> Text {
  result = run_command(arguments, input)
  expect (result.exit_code, result.stderr) == (0, "")
  result.stdout
}

// Saves each batch in a run of its own, which may warn.
pub fn record(batches: [Text]) {
  for batch in batches {
    expect run_command("record bay --wait 0s", batch).exit_code == 0
  }
}

// Records input that begins with record `first`, and that may repeat what's saved. The only warning
// allowed is the one for going back past an overlap of 2.
pub fn resend(first: Int, input: Str) -> Text {
  result = run_command("record bay", input)
  skipped = count_skipped(result.stdout)
  warning = if skipped > 2 {
    "dive: the source went back from record {first + skipped - 1} to record {first}\n"
  } else {
    ""
  }

  expect (result.exit_code, result.stderr) == (0, warning)
  result.stdout
}

pub fn count_skipped(output: Str) -> Int {
  output.lines().filter_map(line => line.strip_prefix("skipped ")?.cut(' ').0.to_int()).sum()
}

pub fn refusal(message: Str) -> CommandResult {
  CommandResult { exit_code: 2, stderr: "dive: {message}\n" }
}

pub fn needs_rescue(title: Str) -> CommandResult {
  refusal("{title} is damaged, so it's left as it is: carry the dive on with `dive rescue`")
}

pub fn needs_b() -> CommandResult {
  refusal(
    "A was handing over to B: put that drive back, or carry the dive on with `dive rescue`. "
      + "--next-is-lost is only right if nothing was recorded on B"
  )
}

// The refusal to go on while this part of an open drive in the bay is damaged.
pub fn unreadable(name: Str, part: Str) -> CommandResult {
  reason = "bay/{name}/dive.open is damaged: its {part} can't be read"
  refusal(
    "{name} can't be read, and the dive may be on it ({reason}): carry the dive on with `dive rescue`"
  )
}

// Each letter of `names` is a drive.
pub fn prepare(names: Str, size: Int) {
  for name in names.chars { _ = run("prepare bay/{name} --size {size}") }
}

pub fn start_dive(names: Str, size: Int) {
  prepare(names, size)
  _ = run("start bay line-7 --overlap 2")
}

pub fn contents(path: Str) -> List<u8> { read_file_bytes(path) else panic("there's no {path}") }

// The fake disk also keeps files that have been removed, under keys that aren't paths.
pub fn file_names() -> List<Text> {
  main_host().edit_disk(disk => disk.files.keys().filter(key => not key.has(0)).sorted())
}

pub fn all_files() -> List<(Text, List<u8>)> { file_names().map(path => (path, contents(path))) }

// Records a survey of 60 records on drives A to C, a section at a time, and finishes it.
pub fn record_three_drives() {
  start_dive("ABC", 1250)
  for (first, last) in [(1, 12), (13, 22), (23, 32), (33, 42), (43, 52), (53, 60)] {
    _ = run("record bay", streams.survey(first, last))
  }

  _ = run("finish bay")
}

// Records a whole dive on one/A, which shows what each record truly means. Returns any warnings.
pub fn record_on_one_drive(stream: Str) -> Text {
  _ = run("prepare one/A --size 32K") + run("start one line-7")
  result = run_command("record one", stream)
  expect result.exit_code == 0
  _ = run("finish one")
  result.stderr
}

// Leaves A sealed with records 1 to 22, B open with 23 to 30 in three batches, and C to E blank.
pub fn record_onto_b() {
  start_dive("AB", 1200)
  for (first, last) in [(1, 24), (25, 27), (28, 30)] {
    _ = run("record bay", streams.survey(first, last))
  }

  prepare("CDE", 1400)
}

// Puts B on the shelf, and gives it up for a new drive C by a rescue from `drive`.
pub fn rescue_from(drive: Str, size_of_c: Int) {
  prepare("C", size_of_c)
  move_file("bay/B/dive.open", "shelf/B/dive.open")
  _ = run("rescue bay {drive}")
}

pub fn move_file(from: Str, to: Str) {
  write_file(to, contents(from))
  remove_file(from)
}

// Gives a file in the bay a second name, in the bay `backup`, as `cp -al bay backup` does.
pub fn link_to_backup(drive: Str, file: Str, name: Text? = none) {
  main_host().edit_disk(disk => {
    disk.folders["backup/{drive}"] = true
    with Fs, Disk, FileInfo, FileControl = edit disk {
      file_details.make_hard_link("bay/{drive}/{file}", "backup/{drive}/{name else file}")
    }
  })
}

pub fn make_read_only(path: Path) {
  main_host().edit_disk(disk => with Fs, Disk, FileInfo, FileControl = edit disk {
    file_details.chmod(path, 0o444)
  })
}

// Leaves the bay as a kill would, after A has been closed with records 1 to 22. B has its opening,
// in a file of this name.
pub fn interrupt_handoff(file_of_b: Str) {
  start_dive("ABC", 1200)
  _ = run("record bay", streams.survey(1, 23))
  damage.tear_batch("bay/B/dive.open", "DIVB", previous: "22 22 reading cp 22")
  move_file("bay/A/dive.sealed", "bay/A/dive.open")
  if file_of_b != "dive.open" { move_file("bay/B/dive.open", "bay/B/{file_of_b}") }
}

// Leaves B on the shelf, closed with records 23 to 32. C has its opening, and is still blank.
pub fn mislay_b_in_handoff() {
  record_onto_b()
  _ = run("record bay", streams.survey(31, 33))
  damage.tear_batch("bay/C/dive.open", "DIVB", previous: "32 32 reading cp 32")
  move_file("bay/C/dive.open", "bay/C/dive.blank")
  move_file("bay/B/dive.sealed", "shelf/B/dive.open")
}

pub fn run_on(command: Str, names: Str) -> CommandResult {
  run_command("{command} {names.char_list().map(name => "bay/{name}").join(" ")}")
}

pub fn join(names: Str) -> CommandResult { run_on("join", names) }

pub fn incomplete(stdout: Str, flaws: [Text]) -> CommandResult {
  CommandResult { exit_code: 1, stdout, stderr: flaws.map(flaw => "dive: {flaw}\n").join("") }
}

// Runs the command on the drives once for each file operation that it takes, with that one failing.
pub fn runs_on_a_failing_disk(command: Str, names: Str) -> List<CommandResult> {
  var results = List<CommandResult>()
  loop {
    main_host().edit_disk(disk => disk.failing_calls = [results.size])
    result = run_on(command, names)
    if not main_host().edit_disk(disk => disk.failing_calls.is_empty()) { return results }
    results.push(result)
  }
}
