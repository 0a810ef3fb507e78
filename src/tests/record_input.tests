// What `record` saves of its input, and what it says of the rest.
import server/scenarios {
  CommandResult, becomes_true, main_host, power_loss, run_command, start_command,
}
import ./helpers/crew { contents, on_vessel, refusal, run, start_dive }
import ./helpers/damage
import ./helpers/streams { readings }

with scenarios

test "records are saved as they arrive, and outlast a power cut" {
  on_vessel(() => {
    start_dive("A", 1000)
    recorder = start_command("record bay")
    recorder.type_text("1 0 section J1\r\n\n2 0.5 read")
    expect becomes_true(1s, () => recorder.stdout().ends_with("saved 1\n"))
    recorder.type_text("ing cp 7\n")
    expect becomes_true(1s, () => recorder.stdout().ends_with("saved 2\n"))
    expect run_command("record bay") == refusal("another recorder is using this bay")

    power_loss()
    expect run("record bay") == "recording on drive 1 (A)\nsaved 2\n"
  })
}

type Mishap = sync_fails | write_fails | drive_is_moved

test "a record that didn't reach the drive isn't reported as saved" {
  on_vessel(() => {
    start_dive("A", 1000)
    recorder = start_command("record bay")
    recorder.type_text(readings(1, 1))
    expect becomes_true(1s, () => recorder.stdout().ends_with("saved 1\n"))

    match each(Mishap.all) {
      :sync_fails => main_host().edit_disk(disk => disk.failing_syncs = 1)
      :write_fails => main_host().edit_disk(disk => disk.failing_changes = [0])
      :drive_is_moved => crew.move_file("bay/A/dive.open", "shelf/A/dive.open")
    }

    recorder.type_text(readings(2, 2))
    expect recorder.wait_for_exit(1s) == 2 and recorder.stdout().ends_with("saved 1\n")
  })
}

test "records that the source sends again are skipped" {
  on_vessel(() => {
    start_dive("A", 1000)
    _ = run("record bay", readings(1, 5))
    expect crew.resend(1, readings(1, 6))
      == "recording on drive 1 (A)\nsaved 5\nskipped 5 resent records\nsaved 6\n"
  })
}

test "a bad line is reported, and recording goes on" {
  on_vessel(() => {
    start_dive("A", 1000)
    input = readings(1, 4) + "noise\n4 4 reading cp 2\n" + readings(1, 1) + readings(7, 7)
    expect run_command("record bay", input + "8 0 reading cp 10") == CommandResult {
      exit_code: 1,
      stdout: "recording on drive 1 (A)\nsaved 7\n",
      stderr: """
        dive: line 5 isn't recorded: expected NUMBER METRES KIND NAME
        dive: line 6 isn't recorded: record 4 doesn't match what's already recorded
        dive: the source went back from record 4 to record 1
        dive: line 7 isn't recorded: record 1 is out of order
        dive: the source went from record 4 to record 7
        dive: line 9 isn't recorded: the input ended before the line did

        """,
    }
  })
}

test "recording never starts a dive by itself" {
  on_vessel(() => {
    crew.prepare("A", 1000)
    expect run_command("record bay", readings(1, 1)) == refusal("the bay has no open drive")
  })
}

test "a torn last batch is dropped" {
  on_vessel(() => {
    start_dive("A", 1000)
    for number in 1..=2 { _ = run("record bay", readings(number, number)) }
    damage.tear_batch("bay/A/dive.open", "2 2 reading", previous: "1 1 reading cp 1")
    expect run("record bay", readings(2, 3)) == "recording on drive 1 (A)\nsaved 1\nsaved 3\n"
  })
}

test "damage isn't taken for a torn end, which would erase the records after it" {
  on_vessel(() => {
    start_dive("A", 1000)
    for number in 1..=2 { _ = run("record bay", readings(number, number)) }
    damage.flip_text("bay/A/dive.open", "1 1 reading")
    before = contents("bay/A/dive.open")
    expect run_command("record bay") == crew.needs_rescue("drive 1 (A)")
    expect contents("bay/A/dive.open") == before
  })
}

test "a drive whose records are out of order isn't recorded on" {
  on_vessel(() => {
    start_dive("A", 1000)
    _ = run("record bay", readings(1, 3))
    damage.rewrite_batch("bay/A/dive.open", "3 3 reading", "2 3 reading")
    expect run_command("record bay") == crew.needs_rescue("drive 1 (A)")
  })
}
