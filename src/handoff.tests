import server/scenarios { run_command }
import ./crew { contents, file_names, on_vessel, run, start_dive }
import ./streams { survey }

with scenarios

fn sealed_lines(output: Str) -> List<Str> {
  output.lines().filter(line => line.starts_with("sealed"))
}

test "drives change between sections" {
  on_vessel(() => {
    start_dive("ABCD", 1200)
    expect sealed_lines(run("record bay", survey(1, 60)) + run("finish bay")) == [
      "sealed drive 1 (A): records 1 to 22, 1.000 m to 22.000 m",
      "sealed drive 2 (B): records 23 to 42, 23.000 m to 42.000 m",
      "sealed drive 3 (C): records 43 to 60, 43.000 m to 60.000 m",
    ]

    expect file_names()
      == ["bay/A/dive.sealed", "bay/B/dive.sealed", "bay/C/dive.sealed", "bay/D/dive.blank"]
  })
}

test "a section that's larger than a drive fills it, and goes on to the next" {
  on_vessel(() => {
    start_dive("AB", 1200)
    expect sealed_lines(run("record bay", survey(1, 60, section_length: 100))).size == 1

    // All that's unused is less than a record, and the room for a longer name than "B".
    expect 1200 - 20 - 63 < contents("bay/A/dive.sealed").size <= 1200
  })
}

test "with no blank drive, a section begins on the room that's left" {
  on_vessel(() => {
    start_dive("A", 1200)
    expect run("record bay", survey(1, 25)) == "recording on drive 1 (A)\nsaved 25\n"
  })
}

test "a record too large for one blank drive goes to a larger one" {
  on_vessel(() => {
    start_dive("AB", 1200)
    crew.prepare("C", 5000)
    result = run_command("record bay", "1 0 open long {"x".repeat(2000)}\n")
    expect result.stdout.ends_with("(A): no records\nrecording on drive 2 (C)\nsaved 1\n")
    expect result.stderr.starts_with("dive: passing over B: record 1 needs a drive of 2")
  })
}
