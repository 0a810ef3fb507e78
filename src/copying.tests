// A blank drive is prepared elsewhere, and copied into the bay a piece at a time.
import server/scenarios { main_host, start_command, wait, write_file }
import ./crew { contents, on_vessel, run, start_dive }
import ./streams { survey }

with scenarios

const copied_file = "bay/B/dive.blank"

// Writes the rest of the file as a copier would, which has it open whatever it has been renamed to.
fn complete_copy(whole: [u8], copied: Int) {
  path = crew.file_names().first_where(each => each.starts_with("bay/B/")) else panic("B is gone")
  main_host().edit_disk(disk => disk.write_file(path, contents(path)[..copied] + whole[copied..]))
}

test "a full drive waits until a blank one has all been copied in" {
  on_vessel(() => {
    start_dive("A", 1200)
    _ = run("prepare shelf/B --size 4K")
    whole = contents("shelf/B/dive.blank")
    recorder = start_command("record bay", piped_input: survey(1, 60).bytes)
    wait(1s)
    write_file(copied_file, whole[..1024])
    wait(10s)
    expect recorder.stdout().ends_with("saved 29\n")
    expect recorder.stderr().lines()[1..] == [
      "dive: passing over B: it's shorter than its label says: if it isn't being copied in, prepare it again",
    ]

    complete_copy(whole, 1024)
    expect recorder.wait_for_exit(1s) == 0
    _ = run("finish bay")
    expect run("join bay/A bay/B") == survey(1, 60)
  })
}
