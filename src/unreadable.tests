// A drive is there, but its label or its opening can't be read.
import server/scenarios { run_command }
import ./crew { all_files, move_file, on_vessel, refusal, run }
import ./streams { recalibrated }

with scenarios

// Leaves A sealed, B given up and on the shelf with records 123 to 150, and C open with 151 to 200.
fn rescue_onto_c(from: Str = "bay/A") {
  crew.prepare("ABCD", 4096)
  _ = run("start bay line-7") + run("record bay", recalibrated(1, 150))
  move_file("bay/B/dive.open", "shelf/B/dive.open")
  _ = run("rescue bay {from}")
  expect run_command("record bay", recalibrated(151, 200)).exit_code == 0
}

const commands: List<Text> = [
  "record bay",
  "record bay --next-is-lost",
  "finish bay",
  "start bay line-8",
]

test "a given-up drive doesn't take the dive back from one that can't be read" {
  on_vessel(() => {
    rescue_onto_c()
    crew.corrupt("bay/C/dive.open", "line-7")
    move_file("shelf/B/dive.open", "bay/B/dive.open")
    before = all_files()
    for command in commands {
      expect run_command(command, recalibrated(201, 210)) == refusal(
        "C can't be read, and the dive may be on it (bay/C/dive.open is damaged: its opening can't be read): carry the dive on with `dive rescue`"
      )
      expect all_files() == before
    }
  })
}
