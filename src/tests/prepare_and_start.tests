// Makes blank drives, and begins a dive on one.
import server/scenarios { main_host, run_command, write_file }
import ./helpers/crew { contents, file_names, on_vessel, refusal }

with scenarios

test "a dive starts on the first blank drive, whose whole size is set aside" {
  on_vessel(() => {
    crew.prepare("B", 1000)
    _ = crew.run("prepare bay/A/ --size 2K --label red")
    expect crew.run("start bay line-7") == "opened drive 1 (red)\n"
    expect file_names() == ["bay/A/dive.open", "bay/B/dive.blank"]
    expect contents("bay/A/dive.open").size == 2048
    expect run_command("start bay other") == refusal("A is still open: finish its dive first")
  })
}

test "a folder that holds anything isn't prepared" {
  on_vessel(() => {
    name = each("dive.open", "dive.sealed", "photo.jpg")
    write_file("A/{name}", "precious")
    expect run_command("prepare A --size 1K") == refusal("A isn't empty: it has {name}")
    expect file_names() == ["A/{name}"]
  })
}

test "a drive isn't prepared with a size or a label that it can't have" {
  on_vessel(() => {
    expect run_command("prepare A --size big")
      == refusal("--size takes a size such as 4096, 64K or 2G")
    expect run_command("prepare A --size 0")
      == refusal("0 bytes can't hold even a label and an index")
    expect run_command("prepare {"a".repeat(65)} --size 1K")
      == refusal("the folder's name can't be a label, so give one with --label")

    main_host().edit_disk(disk => disk.free_bytes = 500)
    expect run_command("prepare A --size 1K").exit_code == 2
    expect file_names().is_empty()
  })
}

test "blank drives that are damaged or too small are passed over" {
  on_vessel(() => {
    write_file("bay/A/dive.blank", "rubbish")
    write_file("bay/notes.txt", "not a drive")
    crew.prepare("B", 180)
    expect run_command("start bay line-7").stderr.ends_with("no blank drive to start on\n")

    crew.prepare("C", 1000)
    result = run_command("start bay line-7")
    expect result.stdout == "opened drive 1 (C)\n"
    expect result.stderr.lines() == [
      "dive: passing over A: bay/A/dive.blank is damaged: its label can't be read",
      "dive: passing over B: it's too small for an opening of 59 bytes",
    ]
  })
}
