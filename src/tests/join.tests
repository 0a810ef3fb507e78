// Joins dives that were never rescued, with drives missing or damaged.
import server/scenarios { CommandResult, run_command, write_file }
import ./helpers/crew { contents, incomplete, join, on_vessel, record_three_drives, refusal, run }
import ./helpers/damage
import ./helpers/streams { Step, survey }

with scenarios

test "a complete set is joined in any order, and a blank drive is ignored" {
  on_vessel(() => {
    record_three_drives()
    crew.prepare("D", 1000)
    expect join(each("ABC", "CBA", "BDCA")) == CommandResult { stdout: survey(1, 60) }
  })
}

type Pattern = List<Step> where 1 <= it.size <= 40

// A run of the recorder, whose source first goes back `resent` records.
data Run { resent: u8, fresh: u8 } where fresh <= 60

type Runs = List<Run> where it.size <= 4

test "any stream comes back exactly, however it's split among runs" (pattern: Pattern, runs: Runs) {
  count = 40 + runs.sum(each => Int(each.fresh))
  lines =
    streams.lines_of(List.filled_by(count, i => pattern[i % pattern.size])).map(line => "{line}\n")
  whole = lines.join("")
  on_vessel(() => {
    crew.start_dive("ABCDEFGHIJKL", 2400 + (whole.size + 80 * count) / 8)
    var sent = 0
    for part in runs {
      from = max(sent - part.resent, 0)
      _ = crew.resend(from + 1, lines[from..sent + part.fresh].join(""))
      sent += part.fresh
    }

    _ = run("record bay", lines[sent..].join("")) + run("finish bay")
    expect join("LKJIHGFEDCBA") == CommandResult { stdout: whole }
  })
}

test "missing drives are named by distance" {
  on_vessel(() => {
    record_three_drives()
    a = "missing drive 1 (A): records 1 to 22, 1.000 m to 22.000 m"
    b = "missing drive 2 (B): records 23 to 42, 23.000 m to 42.000 m"
    c = "missing drive 3 (C) and any later ones: everything after record 42 at 42.000 m"
    expect join("AC") == incomplete(survey(1, 22) + survey(43, 60), [b])
    expect join("AXC").stderr == "dive: \"bay/X\": no such file or folder\ndive: {b}\n"
    expect join("BC") == incomplete(survey(23, 60), [a])
    expect join("AB") == incomplete(survey(1, 42), [c])
    expect join("B") == incomplete(survey(23, 42), [a, c])
    expect join("C") == incomplete(survey(43, 60), [a, b])
    expect join("A") == incomplete(survey(1, 22), [
      "missing drive 2 (B) and any later ones: everything after record 22 at 22.000 m",
    ])
  })
}

test "the drives in a long gap that none remembers are named as one stretch" {
  on_vessel(() => {
    // Each drive has room for one of these, beside the one in its overlap.
    crew.start_dive("A", 4000)
    crew.prepare("BCDEFGHIJKL", 8000)
    input = List.filled_by(12, i => "{i + 1} {i * 10} reading cp 1 {"x".repeat(3000)}\n").join("")
    _ = run("record bay", input) + run("finish bay")

    flaws = join("AL").stderr
    expect flaws.lines().size == 9
    expect flaws.lines()[..2] == [
      "dive: missing drives 2 to 3: everything after record 1 at 0.000 m and before record 4 at 30.000 m",
      "dive: missing drive 4 (D): records 4 to 4, 30.000 m to 30.000 m",
    ]

    // Without its index, B may have lost records too, so only its start is certain.
    damage.flip_text("bay/B/dive.sealed", "DIVX")
    expect join("ABL").stderr.lines()[0]
      == "dive: missing drive 3: everything after record 1 at 0.000 m and before record 4 at 30.000 m"
  })
}

test "a dive that isn't finished doesn't pass for complete" {
  on_vessel(() => {
    crew.start_dive("AB", 1200)
    _ = run("record bay", survey(1, 30))
    expect join("AB") == incomplete(survey(1, 30), [
      "drive 2 (B) isn't sealed, so the dive may go on after record 30 at 30.000 m",
    ])
  })
}

test "drives that aren't one dive are refused" {
  on_vessel(() => {
    record_three_drives()
    crew.start_dive("DE", 1000)
    expect join("ABBC") == refusal("bay/B and bay/B are both drive 2")
    expect join("DBC") == refusal("bay/D and bay/B are from different dives")
    expect join("E") == refusal("none of these drives holds a dive")
  })
}

test "a copy of an open drive that was recorded on elsewhere is refused" {
  on_vessel(() => {
    crew.start_dive("AB", 1200)
    write_file("other/A/dive.open", contents("bay/A/dive.open"))
    _ = run("prepare other/B --size 1200")
    for bay in ["bay", "other"] { _ = run("record {bay}", survey(1, 30)) + run("finish {bay}") }
    expect run_command("join bay/A other/B")
      == refusal("bay/A and other/B disagree about the handoff between them")
  })
}

test "records with good checksums are still checked against the index, and for their order" {
  on_vessel(() => {
    record_three_drives()
    damage.rewrite_batch("bay/B/dive.sealed", "25 25 reading", "25 99 reading")
    result = join("ABC")
    expect result.stderr == "dive: drive 2 (B) is damaged: its records don't match its index\n"
    expect result.exit_code == 1

    damage.rewrite_batch("bay/B/dive.sealed", "23 23 section", "22 23 section")
    refused = refusal("bay/B has record 22 at 23.000 m, which can't follow record 22")
    expect join("ABC") == CommandResult { ..refused, stdout: survey(1, 22) }
  })
}

test "a drive that was given up for lost can't follow the one that finished the dive" {
  on_vessel(() => {
    crew.interrupt_handoff("dive.open")
    crew.move_file("bay/B/dive.open", "shelf/B/dive.open")
    _ = run("finish bay --next-is-lost")
    expect run_command("join bay/A shelf/B")
      == refusal("bay/A and shelf/B disagree about the handoff between them")
  })
}

test "no changed byte or lost end passes for a complete dive" (
  drive: streams.Name,
  position: u16,
  is_cut: Bool,
) {
  on_vessel(() => {
    record_three_drives()
    path = "bay/{drive.name.upper_ascii()}/dive.sealed"
    damage.decay(path, if is_cut { :cut } else { :flipped }, Int(position) % contents(path).size)
    result = join("ABC")
    expect result.exit_code == 1 and result.stderr.contains("is damaged")
    expect result.stdout.lines().all(line => survey(1, 60).lines().has(line))
  })
}

test "a join goes on past a batch that the disk can't read" {
  on_vessel(() => {
    record_three_drives()
    result = crew.runs_on_a_failing_disk("join", "ABC").first_where(
      each => each.stdout.contains("\n32 32 ") and not each.stdout.contains("\n33 33 ")
    )
    expect result == incomplete(survey(1, 32) + survey(43, 60), [
      "drive 2 (B) can't be read after record 32 at 32.000 m, up to record 42 at 42.000 m: \"bay/B/dive.sealed\": the system reported an error",
    ])
  })
}

test "whichever read fails, a join loses only one drive's records, and says where they end" {
  on_vessel(() => {
    record_three_drives()
    for result in crew.runs_on_a_failing_disk("join", "ABC") {
      printed = result.stdout.lines()
      short = [(1, 22), (23, 42), (43, 60)].filter(
        ((first, last)) => not survey(first, last).lines().all(line => printed.has(line))
      )
      expect result.exit_code <= 1 and short.size <= 1
      expect printed == survey(1, 60).lines().filter(line => printed.has(line))
      if short is [(_, last)] {
        expect result.exit_code == 1
        expect result.stderr.contains("{last}.000 m")
          or result.stderr.ends_with("any later ones: everything after record 42 at 42.000 m\n")
      }
    }
  })
}
