// A crash or a full disk has stopped the recorder, mostly in mid-handoff, and the crew runs again.
import server/scenarios { CommandResult, main_host, run_command, start_command, wait, write_file }
import ./helpers/crew { interrupt_handoff, move_file, on_vessel, refusal, run, start_dive }
import ./helpers/damage
import ./helpers/streams { survey }

with scenarios

const sealed_a = "sealed drive 1 (A): records 1 to 22, 1.000 m to 22.000 m\n"

test "a handoff that was committed is completed" {
  on_vessel(() => {
    interrupt_handoff("dive.open")
    expect run("record bay") == sealed_a + "recording on drive 2 (B)\nsaved 22\n"
  })
}

test "a handoff that wasn't committed is undone, and may end elsewhere the next time" {
  on_vessel(() => {
    interrupt_handoff("dive.blank")
    expect run("record bay") == "undid the handoff to B\nrecording on drive 1 (A)\nsaved 22\n"

    more = "23 23 reading cp 1\n24 24 section J3\n"
    _ = run("record bay", more) + run("finish bay")
    expect run("show bay/B").contains("follows drive 1 (A): records 1 to 23")
    expect run("join bay/A bay/B") == survey(1, 22) + more
  })
}

test "a handoff isn't guessed at without its new drive" {
  on_vessel(() => {
    interrupt_handoff("dive.open")
    move_file("bay/B/dive.open", "shelf/B/dive.open")
    expect run_command("record bay") == crew.needs_b()

    _ = run("record bay --next-is-lost", survey(23, 30))

    // The lost drive turns up after all, and is never taken for part of the dive.
    move_file("shelf/B/dive.open", "bay/B/dive.open")
    expect run_command("finish bay") == refusal("B and C are both open: take one out")
    move_file("bay/B/dive.open", "shelf/B/dive.open")
    _ = run("finish bay")
    expect run_command("join bay/A shelf/B")
      == refusal("bay/A and shelf/B disagree about the handoff between them")
    expect run("join bay/A bay/C") == survey(1, 30)
  })
}

test "a drive that was pulled out before it was sealed is sealed when it comes back" {
  on_vessel(() => {
    interrupt_handoff("dive.open")
    move_file("bay/A/dive.open", "shelf/A/dive.open")
    _ = run("record bay", survey(23, 50))
    move_file("bay/B/dive.sealed", "shore/B/dive.sealed")
    move_file("shelf/A/dive.open", "bay/A/dive.open")
    expect run("finish bay").starts_with(sealed_a)
    expect run("join bay/A shore/B bay/C") == survey(1, 50)
  })
}

test "a drive is still sealed after something else has filled its disk" {
  on_vessel(() => {
    start_dive("A", 20_000)
    _ = run("record bay", survey(1, 30))
    main_host().edit_disk(disk => disk.free_bytes = 0)
    _ = run("finish bay")
    expect run("join bay/A") == survey(1, 30)
  })
}

test "a drive keeps the room for its index after a sync has failed" {
  on_vessel(() => {
    start_dive("A", 20_000)
    recorder = start_command("record bay")
    recorder.type_text(survey(1, 30))
    wait(1s)
    main_host().edit_disk(disk => disk.failing_syncs = 1)
    recorder.type_text(survey(31, 31))
    expect recorder.wait_for_exit(1s) == 2

    main_host().edit_disk(disk => disk.free_bytes = 0)
    _ = run("finish bay")
    expect run("join bay/A") == survey(1, 30)
  })
}

test "a drive whose handoff is undone on a full disk still has room for its index" {
  on_vessel(() => {
    interrupt_handoff("dive.blank")
    main_host().edit_disk(disk => disk.free_bytes = 0)

    // A can't get the rest of its space back, so it counts as full. B's was set aside long ago.
    expect run("record bay", "23 23 reading cp 1\n")
      .ends_with(sealed_a + "recording on drive 2 (B)\nsaved 23\n")
  })
}

test "undoing a handoff doesn't erase a damaged last batch" {
  on_vessel(() => {
    interrupt_handoff("dive.blank")
    damage.flip_text("bay/A/dive.open", "22 22")
    expect run_command("record bay") == crew.needs_rescue("drive 1 (A)")
  })
}

test "a closed drive that's damaged isn't sealed, and doesn't stop the dive" {
  on_vessel(() => {
    interrupt_handoff("dive.open")
    damage.flip_text("bay/A/dive.open", "22 22")
    expect run_command("record bay", survey(23, 25)) == CommandResult {
      stdout: "recording on drive 2 (B)\nsaved 22\nsaved 25\n",
      stderr: "dive: passing over A: drive 1 (A) is damaged, so it's left as it is\n",
    }

    expect crew.file_names().has("bay/A/dive.open")
  })
}

test "a dive's last drive that was closed is sealed, unless it's damaged" {
  on_vessel(() => {
    start_dive("A", 1200)
    _ = run("record bay", survey(1, 22)) + run("finish bay")
    move_file("bay/A/dive.sealed", "bay/A/dive.open")
    if each(true, false) {
      damage.flip_text("bay/A/dive.open", "22 22")
      expect run_command("finish bay") == refusal("drive 1 (A) is damaged, so it's left as it is")
    } else {
      expect run_command("record bay", survey(23, 25))
        == CommandResult { ..refusal("the dive is finished"), stdout: sealed_a }
    }
  })
}

test "a drive that has lost its index doesn't take back a dive that went on without it" {
  on_vessel(() => {
    interrupt_handoff("dive.open")
    move_file("bay/A/dive.open", "shelf/A/dive.open")
    _ = run("record bay", survey(23, 30)) + run("finish bay")
    move_file("shelf/A/dive.open", "bay/A/dive.open")
    damage.flip_text("bay/A/dive.open", "DIVX")
    expect run_command("{each("finish", "record")} bay")
      == refusal("A is open, but its dive has gone further on B: take one out")
  })
}

test "an old copy of an open drive isn't recorded on beside the sealed one" {
  on_vessel(() => {
    start_dive("A", 1200)
    _ = run("record bay", survey(1, 5))
    backup = crew.contents("bay/A/dive.open")
    _ = run("record bay", survey(6, 10)) + run("finish bay")
    write_file("bay/copy/dive.open", backup)
    expect run_command("{each("finish", "record")} bay")
      == refusal("copy is open, but its dive has gone further on A: take one out")
  })
}

test "a blank copy of the new drive doesn't undo a handoff that was committed" {
  on_vessel(() => {
    start_dive("AB", 1200)
    write_file("bay/copy/dive.blank", crew.contents("bay/B/dive.blank"))
    _ = run("record bay", survey(1, 30))
    move_file("bay/A/dive.sealed", "bay/A/dive.open")
    move_file("bay/B/dive.open", "shelf/B/dive.open")
    expect run_command("{each("finish", "record")} bay") == crew.needs_b()
  })
}

test "sealing an earlier drive doesn't pass for finishing the dive" {
  on_vessel(() => {
    interrupt_handoff("dive.open")
    move_file("bay/A/dive.open", "shelf/A/dive.open")
    _ = run("record bay", survey(23, 50))
    move_file("bay/C/dive.open", "shelf/C/dive.open")
    move_file("shelf/A/dive.open", "bay/A/dive.open")
    expect run_command("{each("finish", "record")} bay")
      == CommandResult { ..refusal("the bay has no open drive"), stdout: sealed_a }
  })
}

test "a handoff is undone even if the old drive had been made read-only" {
  on_vessel(() => {
    interrupt_handoff("dive.open")
    crew.make_read_only("bay/A/dive.open")
    move_file("bay/B/dive.open", "shelf/B/dive.open")
    expect run("record bay --next-is-lost")
      == "undid the handoff to B\nrecording on drive 1 (A)\nsaved 22\n"
  })
}
