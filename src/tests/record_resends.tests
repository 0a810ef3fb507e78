// The source goes back further than the overlap, so the recorder can't compare what it sends.
import server/scenarios { CommandResult, main_host, run_command, start_command, wait }
import ./helpers/crew { on_vessel, run, start_dive }
import ./helpers/streams { survey }

with scenarios

fn warnings(messages: [Str]) -> Text { messages.map(message => "dive: {message}\n").join("") }

test "a source that starts counting again isn't taken to be resending" {
  on_vessel(() => {
    start_dive("A", 4000)
    _ = run("record bay", survey(1, 100))
    restarted = List.filled_by(50, i => "{i + 1} {i + 101} reading cp 7\n").join("")
    expect run_command("record bay", restarted) == CommandResult {
      exit_code: 1,
      stdout: "recording on drive 1 (A)\nsaved 100\n",
      stderr: warnings([
        "the source went back from record 100 to record 1",
        "not recorded, and may be new: records 1 to 50, 101.000 m to 150.000 m",
      ]),
    }
  })
}

test "old records count as resent only if an exact repeat comes after them" {
  on_vessel(() => {
    start_dive("A", 16_384)
    head = "1 0 calibrate cp 0.5 -1100 mV\n2 0 section J1\n"
    line = List.filled_by(9, n => "{n} {n} reading cp {100 + n}\n")
    _ = run("record bay", head + line[3..7].join(""))

    restarted = "1 21 reading cp 500\n2 20.5 reading cp 501\n3 22 reading cp 502\n"
    expect run_command("record bay", restarted) == CommandResult {
      exit_code: 1,
      stdout: "recording on drive 1 (A)\nsaved 6\n",
      stderr: warnings([
        "the source went back from record 6 to record 1",
        "not recorded, and may be new: records 1 to 3, 20.500 m to 22.000 m",
      ]),
    }

    expect run_command("record bay", head + line[3..8].join("")) == CommandResult {
      stdout: "recording on drive 1 (A)\nsaved 6\nskipped 6 resent records\nsaved 7\n",
      stderr: warnings(["the source went back from record 6 to record 1"]),
    }

    mixed = line[6] + line[7] + "1 30 reading cp 600\n2 31 reading cp 601\n" + line[8]
    expect run_command("record bay", mixed) == CommandResult {
      exit_code: 1,
      stdout: "recording on drive 1 (A)\nsaved 7\nskipped 2 resent records\nsaved 8\n",
      stderr: warnings([
        "the source went back from record 7 to record 1",
        "not recorded, and may be new: records 1 to 2, 30.000 m to 31.000 m",
      ]),
    }

    expect run("finish bay") == "sealed drive 1 (A): records 1 to 8, 0.000 m to 8.000 m\n"
    expect run("join bay/A") == head + line[3..].join("")
  })
}

// With an overlap of 2, `compared` is one of the latest two records, and `too_old` is before them.
type Sent = too_old(number: u8, metres: i8) | compared(is_last: Bool, is_same: Bool) | fresh

test "each record that isn't recorded is shown to be resent, or is reported" (lines: List<Sent>) {
  var input = "", last = 10, skipped = 0, refused = List<Text>(), went_back = List<Text>()
  var unproven = List<(Int, Int)>()
  for i, sent in lines {
    match sent {
      :too_old(drawn, metres) => {
        number = Int(drawn) % (last - 1)
        input += "{number} {metres} reading cp 0\n"
        went_back.push("the source went back from record {last} to record {number}")
        if last > 10 {
          refused.push("line {i + 1} isn't recorded: record {number} is out of order")
        } else if lines[i..].split_where(each => each is :fresh).first() is some(catching_up)
            and catching_up.any(each => each is :compared(_, true)) {
          skipped += 1
        } else {
          unproven.push((number, metres))
        }
      }
      :compared(is_last, is_same) => {
        number = if is_last { last } else { last - 1 }
        input += if is_same { survey(number, number) } else { "{number} 0 reading cp 0\n" }
        if is_same {
          skipped += 1
        } else {
          reason = "record {number} doesn't match what's already recorded"
          refused.push("line {i + 1} isn't recorded: {reason}")
        }
      }
      :fresh => {
        last += 1
        input += survey(last, last)
      }
    }
  }

  var expected = refused + went_back.first_items(1)
  if unproven.first() is some((first, _)) and unproven.last() is some((final, _)) {
    metres = unproven.map(each => each.1).sorted()
    distances = "{metres[0]}.000 m to {metres[metres.size - 1]}.000 m"
    expected.push("not recorded, and may be new: records {first} to {final}, {distances}")
  }

  on_vessel(() => {
    start_dive("A", 50_000)
    _ = run("record bay", survey(1, 10))
    result = run_command("record bay", input)
    expect result.stderr.lines().sorted().join("\n")
      == expected.map(each => "dive: {each}").sorted().join("\n")
    expect result.exit_code == if refused.is_empty() and unproven.is_empty() { 0 } else { 1 }
    expect crew.count_skipped(result.stdout) == skipped

    _ = run("finish bay")
    expect run("join bay/A") == survey(1, last)
  })
}

table Ending    | exit_code: Int {
  interrupted   | 130
  terminated    | 143
  hung_up       | 129
  disk_fails    | 2
  out_of_drives | 3
}

test "records that may be new are reported once, however the run ends" {
  on_vessel(() => {
    start_dive("A", 1200)
    _ = run("record bay", survey(1, 10))
    recorder = start_command("record bay --wait 0s")
    recorder.type_text("1 20 reading cp 0\n")
    wait(1s)
    expect recorder.stderr() == warnings(["the source went back from record 10 to record 1"])

    ending = each(Ending.all)
    match ending {
      :interrupted => recorder.signal(:int)
      :terminated => recorder.signal(:term)
      :hung_up => recorder.signal(:hup)
      :disk_fails => {
        main_host().edit_disk(disk => disk.failing_syncs = 1)
        recorder.type_text(survey(11, 11))
      }
      :out_of_drives => recorder.type_text(survey(11, 100))
    }

    expect recorder.wait_for_exit(1s) == ending.exit_code
    report = warnings(["not recorded, and may be new: records 1 to 1, 20.000 m to 20.000 m"])
    expect recorder.stderr().count(report) == 1
  })
}
