// A handoff is interrupted, and then one of its drives fails.
import server/scenarios { CommandResult, remove_file, run_command, write_file }
import ./helpers/crew { contents, incomplete, interrupt_handoff, move_file, on_vessel, run }
import ./helpers/damage { offset_of }
import ./helpers/streams { survey }

with scenarios

test "a drive that's damaged before its handoff was committed is rescued" {
  on_vessel(() => {
    interrupt_handoff("dive.blank")
    damage.flip_text("bay/A/dive.open", "22 22")
    before = contents("bay/A/dive.open")
    expect run_command("record bay") == crew.needs_rescue("drive 1 (A)")
    expect run("rescue bay bay/A") == "gave up drive 1 (A)\nopened drive 2 (B)\n"
    expect contents("bay/A/dive.open") == before

    move_file("bay/A/dive.open", "shelf/A/dive.open")
    _ = run("record bay", survey(1, 25)) + run("finish bay")
    expect run_command("join shelf/A bay/B bay/C") == incomplete(survey(1, 25), [
      "drive 1 (A) was given up: the dive breaks after the dive's start, and goes on at record 1 at 1.000 m",
      "drive 1 (A) is damaged: records are lost after the dive's start, up to record 22 at 22.000 m",
    ])
  })
}

test "a drive that was never sealed is rescued from when the next is lost" {
  on_vessel(() => {
    interrupt_handoff("dive.open")
    move_file("bay/A/dive.open", "shelf/A/dive.open")
    _ = run("record bay", survey(23, 30))
    move_file("bay/B/dive.open", "shelf/B/dive.open")
    move_file("shelf/A/dive.open", "bay/A/dive.open")
    expect run_command("record bay") == crew.needs_b()

    before = contents("bay/A/dive.open")
    expect run("rescue bay bay/A") == "gave up drive 2 (B)\nopened drive 3 (C)\n"
    expect crew.all_files().has(("bay/A/dive.open", before))
    expect run_command("record bay", survey(31, 35)).stdout
      == "sealed drive 1 (A): records 1 to 22, 1.000 m to 22.000 m\n"
        + "recording on drive 3 (C)\nsaved 22\nsaved 35\n"

    _ = run("finish bay")
    expect crew.join("AC") == incomplete(survey(1, 22) + survey(31, 35), [
      "drive 2 (B) was given up: the dive breaks after record 22 at 22.000 m, and goes on at record 31 at 31.000 m",
    ])

    expect run_command("join bay/A shelf/B bay/C") == CommandResult { stdout: survey(1, 35) }
  })
}

// Does what the refusals say, and rescues from A. Returns how the last command ended.
fn follow_advice(input: Str) -> CommandResult {
  recorded = run_command("record bay", input)
  if recorded.exit_code == 0 { return recorded }
  expect recorded.stderr.contains("`dive rescue`")
  rescued = run_command("rescue bay bay/A")
  expect (rescued.exit_code, rescued.stderr.contains("`dive record`")) == (0, false)
  run_command("record bay", input)
}

// What has become of the handoff's new drive. Once it's open, it has saved records 23 to 30.
type NewDrive = drafted | drafted_and_lost | opened_and_lost | opened_and_unreadable

// Changes a byte of A's receipts or records. The position wraps around.
fn damage_a(position: Int) {
  path = "bay/A/dive.open"
  (receipts, opening) = (offset_of(path, "DIVR"), offset_of(path, "DIVO"))
  (batch, index) = (offset_of(path, "DIVB"), offset_of(path, "DIVX"))
  places = List.filled_by(index, at => at).filter(at => receipts <= at < opening or at >= batch)
  damage.decay(path, :flipped, places[position % places.size])
}

test "whatever fails after a handoff stops, the refusals lead on, and hide no loss" (
  new_drive: NewDrive,
  flipped: u16?,
  has_dead_drive: Bool,
) {
  on_vessel(() => {
    crew.start_dive("AB", 1200)
    for (first, last) in [(1, 12), (13, 23)] { _ = run("record bay", survey(first, last)) }
    crew.prepare("CD", 1400)
    is_opened = new_drive is :opened_and_lost | :opened_and_unreadable
    if is_opened {
      _ = run("record bay", survey(24, 30))
    } else {
      damage.tear_batch("bay/B/dive.open", "DIVB", previous: "22 22 reading cp 22")
    }

    move_file("bay/A/dive.sealed", "bay/A/dive.open")
    match new_drive {
      :drafted => move_file("bay/B/dive.open", "bay/B/dive.blank")
      :drafted_and_lost | :opened_and_lost => remove_file("bay/B/dive.open")
      :opened_and_unreadable => damage.flip_text("bay/B/dive.open", "DIVO")
    }

    if flipped is some(position) { damage_a(position) }
    if has_dead_drive { write_file("bay/X/dive.open", "decayed") }

    saved = if is_opened { 30 } else { 22 }
    expect follow_advice(survey(saved + 1, 35)).exit_code == 0
    expect run_command("finish bay").exit_code == 0
    joined = crew.join("ACD" + if new_drive is :drafted { "B" } else { "" })
    expect joined.stdout.ends_with(survey(saved + 1, 35))
    expect joined.exit_code == 1 or joined == CommandResult { stdout: survey(1, 35) }
  })
}

test "a kill leaves a rescue in mid-handoff done or not begun" {
  set_time_limit(300s)
  on_vessel(() => {
    interrupt_handoff("dive.blank")
    damage.flip_text("bay/A/dive.open", "22 22")
    _ = simulate(only: [:crash], () => run_command("rescue bay bay/A"))
    if not crew.file_names().has("bay/B/dive.open") {
      expect run("rescue bay bay/A") == "gave up drive 1 (A)\nopened drive 2 (B)\n"
    }

    expect run_command("record bay").stdout == "recording on drive 2 (B)\n"
  })
}
