// The source goes back further than the overlap, so the recorder can't compare what it sends.
import server/scenarios { CommandResult, run_command }
import ./crew { on_vessel, run, start_dive }
import ./streams { survey }

with scenarios

fn warnings(messages: [Str]) -> Text { messages.map(message => "dive: {message}\n").join("") }

test "a source that starts counting again isn't taken to be resending" {
  on_vessel(() => {
    start_dive("A", 4000)
    _ = run("record bay", survey(1, 100))
    restarted = List.filled_by(50, i => "{i + 1} {i + 101} reading cp 7\n").join("")
    expect run_command("record bay", restarted) == CommandResult {
      exit_code: 1,
      stdout: "recording on drive 1 (A)\nsaved 100\n",
      stderr: warnings([
        "the source went back from record 100 to record 1",
        "not recorded, and may be new: records 1 to 50, 101.000 m to 150.000 m",
      ]),
    }
  })
}

test "old records count as resent only if an exact repeat comes after them" {
  on_vessel(() => {
    start_dive("A", 16_384)
    head = "1 0 calibrate cp 0.5 -1100 mV\n2 0 section J1\n"
    line = List.filled_by(9, n => "{n} {n} reading cp {100 + n}\n")
    _ = run("record bay", head + line[3..7].join(""))

    restarted = "1 21 reading cp 500\n2 20.5 reading cp 501\n3 22 reading cp 502\n"
    expect run_command("record bay", restarted) == CommandResult {
      exit_code: 1,
      stdout: "recording on drive 1 (A)\nsaved 6\n",
      stderr: warnings([
        "the source went back from record 6 to record 1",
        "not recorded, and may be new: records 1 to 3, 20.500 m to 22.000 m",
      ]),
    }

    expect run_command("record bay", head + line[3..8].join("")) == CommandResult {
      stdout: "recording on drive 1 (A)\nsaved 6\nskipped 6 resent records\nsaved 7\n",
      stderr: warnings(["the source went back from record 6 to record 1"]),
    }

    mixed = line[6] + line[7] + "1 30 reading cp 600\n2 31 reading cp 601\n" + line[8]
    expect run_command("record bay", mixed) == CommandResult {
      exit_code: 1,
      stdout: "recording on drive 1 (A)\nsaved 7\nskipped 2 resent records\nsaved 8\n",
      stderr: warnings([
        "the source went back from record 7 to record 1",
        "not recorded, and may be new: records 1 to 2, 30.000 m to 31.000 m",
      ]),
    }

    expect run("finish bay") == "sealed drive 1 (A): records 1 to 8, 0.000 m to 8.000 m\n"
    expect run("join bay/A") == head + line[3..].join("")
  })
}
