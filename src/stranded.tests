// A handoff is interrupted, and then one of its drives fails.
import server/scenarios { CommandResult, run_command }
import ./crew { contents, incomplete, interrupt_handoff, move_file, on_vessel, run }
import ./streams { survey }

with scenarios

test "a drive that's damaged before its handoff was committed is rescued" {
  on_vessel(() => {
    interrupt_handoff("dive.blank")
    crew.corrupt("bay/A/dive.open", "22 22")
    before = contents("bay/A/dive.open")
    expect run_command("record bay") == crew.needs_rescue("drive 1 (A)")
    expect run("rescue bay bay/A") == "gave up drive 1 (A)\nopened drive 2 (B)\n"
    expect contents("bay/A/dive.open") == before

    move_file("bay/A/dive.open", "shelf/A/dive.open")
    _ = run("record bay", survey(1, 25)) + run("finish bay")
    expect run_command("join shelf/A bay/B") == incomplete(survey(1, 25), [
      "drive 1 (A) was given up: the dive breaks after the dive's start, and goes on at record 1 at 1.000 m",
      "drive 1 (A) is damaged: records are lost after the dive's start, up to record 22 at 22.000 m",
    ])
  })
}

test "a drive that was never sealed is rescued from when the next is lost" {
  on_vessel(() => {
    interrupt_handoff("dive.open")
    move_file("bay/A/dive.open", "shelf/A/dive.open")
    _ = run("record bay", survey(23, 30))
    move_file("bay/B/dive.open", "shelf/B/dive.open")
    move_file("shelf/A/dive.open", "bay/A/dive.open")
    expect run_command("record bay") == crew.needs_b()

    before = contents("bay/A/dive.open")
    expect run("rescue bay bay/A") == "gave up drive 2 (B)\nopened drive 3 (C)\n"
    expect crew.all_files().has(("bay/A/dive.open", before))
    expect run_command("record bay", survey(31, 35)).stdout
      == "sealed drive 1 (A): records 1 to 22, 1.000 m to 22.000 m\n"
        + "recording on drive 3 (C)\nsaved 22\nsaved 35\n"

    _ = run("finish bay")
    expect crew.join("AC") == incomplete(survey(1, 22) + survey(31, 35), [
      "drive 2 (B) was given up: the dive breaks after record 22 at 22.000 m, and goes on at record 31 at 31.000 m",
    ])

    expect run_command("join bay/A shelf/B bay/C") == CommandResult { stdout: survey(1, 35) }
  })
}
