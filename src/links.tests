// A hard link keeps the name that a drive's file had, while the drive goes on to later stages.
import server/scenarios { main_host, run_command }
import ./crew { link_to_backup, on_vessel, refusal, run, start_dive }
import ./streams { survey }

with scenarios

test "a drive's records aren't erased through a link that was made while it was blank" {
  on_vessel(() => {
    start_dive("AB", 1200)
    link_to_backup("B", "dive.blank")
    _ = run("record bay", survey(1, 30))
    expect run_command("start backup line-8").stderr.lines() == [
      "dive: passing over B: backup/B/dive.blank is a hard link, and may be an old name of a drive that has gone further",
      "dive: the bay has no blank drive to start on",
    ]

    _ = run("finish bay")
    expect run("join bay/A bay/B") == survey(1, 30)
  })
}

test "a sealed drive isn't reopened through a link that was made while it was open" {
  on_vessel(() => {
    main_host().edit_disk(disk => disk.ignores_modes = true)  // So it is for root.
    start_dive("AB", 1200)
    link_to_backup("A", "dive.open")
    link_to_backup("B", "dive.blank")
    _ = run("record bay", survey(1, 30)) + run("finish bay")
    expect run_command("finish backup") == refusal(
      "backup/A/dive.open is a hard link, and may be an old name of a drive that has gone further"
    )

    expect run("join bay/A bay/B") == survey(1, 30)
  })
}
