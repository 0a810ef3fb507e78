// A hard link keeps the name that a drive's file had, while the drive goes on to later stages.
import tasks
import server/scenarios { main_host, run_command, start_command, wait }
import ./helpers/crew { link_to_backup, on_vessel, refusal, run, start_dive }
import ./helpers/streams { survey }

with scenarios

test "a drive's records aren't erased through a link that was made while it was blank" {
  on_vessel(() => {
    start_dive("AB", 1200)
    link_to_backup("B", "dive.blank")
    _ = run("record bay", survey(1, 30))
    expect run_command("start backup line-8").stderr.lines() == [
      "dive: passing over B: backup/B/dive.blank is a hard link, and may be an old name of a drive that has gone further",
      "dive: the bay has no blank drive to start on",
    ]

    _ = run("finish bay")
    expect run("join bay/A bay/B") == survey(1, 30)
  })
}

test "a sealed drive isn't reopened through a link that was made while it was open" {
  on_vessel(() => {
    main_host().edit_disk(disk => disk.ignores_modes = true)  // So it is for root.
    start_dive("AB", 1200)
    link_to_backup("A", "dive.open")
    link_to_backup("B", "dive.blank")
    _ = run("record bay", survey(1, 30)) + run("finish bay")
    expect run_command("finish backup") == refusal(
      "backup/A/dive.open is a hard link, and may be an old name of a drive that has gone further"
    )

    expect run("join bay/A bay/B") == survey(1, 30)
  })
}

test "no command changes a sealed file, whatever other name it has" {
  on_vessel(() => {
    main_host().edit_disk(disk => disk.ignores_modes = true)
    start_dive("AB", 1200)
    _ = run("record bay", survey(1, 30)) + run("finish bay")
    drive = each("A", "B")
    sealed = crew.contents("bay/{drive}/dive.sealed")
    link_to_backup(drive, "dive.sealed", each("dive.new", "dive.blank", "dive.open"))
    command = each(
      "prepare backup/{drive} --size 1K",
      "start backup line-8",
      "record backup --next-is-lost",
      "finish backup --next-is-lost",
    )

    _ = run_command(command, survey(31, 32))
    expect crew.contents("bay/{drive}/dive.sealed") == sealed
  })
}

test "a dive goes on while a backup has links to its drives" {
  on_vessel(() => {
    start_dive("AB", 1200)
    _ = run("record bay", survey(1, 10))
    link_to_backup("A", "dive.open")
    link_to_backup("B", "dive.blank")
    for (first, last) in [(11, 25), (26, 30)] { _ = run("record bay", survey(first, last)) }
    _ = run("finish bay")
    expect run("join bay/A bay/B") == survey(1, 30)
  })
}

test "a drive that's being recorded on isn't recorded on through a link as well" {
  on_vessel(() => {
    start_dive("A", 1200)
    link_to_backup("A", "dive.open")
    recorder = start_command("record bay")
    wait(1s)
    expect run_command("record backup", survey(1, 20))
      == refusal("another recorder is using backup/A/dive.open")

    recorder.type_text(survey(1, 5))
    wait(1s)
    expect recorder.stdout() == "recording on drive 1 (A)\nsaved 5\n"
  })
}

test "recorders that reach one drive by different names lose nothing that either saved" {
  set_time_limit(300s)
  on_vessel(() => {
    start_dive("A", 1200)
    link_to_backup("A", "dive.open")
    runs = [("bay", 5), ("backup", 20)]
    results = simulate(
      only: [],
      () => tasks.map(runs, ((bay, last)) => run_command("record {bay}", survey(1, last))),
    )
    _ = run("finish bay")
    expect results.any(result => result.exit_code == 0)
    for i, (_, last) in runs {
      if results[i].exit_code == 0 { expect run("join bay/A").starts_with(survey(1, last)) }
    }
  })
}
