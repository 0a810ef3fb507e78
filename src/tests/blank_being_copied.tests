// A blank drive is prepared elsewhere, and copied into the bay a piece at a time.
import server/scenarios { run_command, start_command, wait, write_file }
import ../frames
import ./helpers/crew { contents, on_vessel, run, start_dive }
import ./helpers/damage
import ./helpers/streams { survey }

with scenarios

const copied_file = "bay/B/dive.blank"

// Writes the rest of the file as a copier would, which has it open whatever it has been renamed to.
fn complete_copy(whole: [u8], copied: Int) {
  path = crew.file_names().first_where(each => each.starts_with("bay/B/")) else panic("B is gone")
  damage.overwrite(path, contents(path)[..copied] + whole[copied..])
}

test "a full drive waits until a blank one has all been copied in" {
  on_vessel(() => {
    start_dive("A", 1200)
    _ = run("prepare shelf/B --size 4K")
    whole = contents("shelf/B/dive.blank")
    recorder = start_command("record bay", piped_input: survey(1, 60).bytes)
    wait(1s)
    write_file(copied_file, whole[..1024])
    wait(10s)
    expect recorder.stdout().ends_with("saved 29\n")
    expect recorder.stderr().lines()[1..] == [
      "dive: passing over B: it's shorter than its label says: if it isn't being copied in, prepare it again",
    ]

    complete_copy(whole, 1024)
    expect recorder.wait_for_exit(1s) == 0
    _ = run("finish bay")
    expect run("join bay/A bay/B") == survey(1, 60)
  })
}

// A blank drive's file, and the size that it would have on a file system without `fallocate`.
fn blank_file(is_drafted: Bool) -> (List<u8>, Int) {
  _ = run("prepare shelf/B --size 2K")
  if is_drafted {
    _ = run("start shelf line-6")
    crew.move_file("shelf/B/dive.open", "shelf/B/dive.blank")
  }

  whole = contents("shelf/B/dive.blank")
  last_frame = whole.find_bytes("DIVO") else 0
  (whole, last_frame + frames.header_size + damage.payload_at(whole, last_frame).size)
}

table Taker | command: Str {
  start     | "start bay line-7"
  record    | "record bay --wait 0s"
  rescue    | "rescue bay bay/A"
}

// Leaves the bay so that this command needs a blank drive.
fn Taker.set_up(self) {
  if self is :start { return }
  start_dive("A", 1200)
  _ = run("record bay", survey(1, 29))
}

fn Taker.run(self) -> Int { run_command(@command, survey(30, 40)).exit_code }

test "however far a copy has got, no command touches it until it's whole" (
  taker: Taker,
  is_drafted: Bool,
  position: u16,
) {
  on_vessel(() => {
    (whole, bare_size) = blank_file(is_drafted)
    copied = Int(position) % whole.size

    // A copy that has just reached the end of a frame is README.md's limit.
    if copied == bare_size or copied == whole.find_bytes("DIVR") { return }

    taker.set_up()
    write_file(copied_file, whole[..copied])
    expect taker.run() == if taker is :record { 3 } else { 2 }
    expect contents(copied_file) == whole[..copied]

    complete_copy(whole, copied)
    expect taker.run() == 0 and crew.file_names().has("bay/B/dive.open")
  })
}

test "a blank drive whose room was never set aside is whole" {
  on_vessel(() => {
    (whole, bare_size) = blank_file(is_drafted: each(false, true))
    taker = each(Taker.all)
    taker.set_up()
    write_file(copied_file, whole[..bare_size])
    expect taker.run() == 0 and crew.file_names().has("bay/B/dive.open")
  })
}
