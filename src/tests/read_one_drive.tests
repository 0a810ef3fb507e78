// One drive arrives ashore, on a machine that has seen no other.
import server/scenarios { CommandResult, host, run_command }
import ./helpers/crew { contents, on_vessel, record_three_drives, refusal, run }
import ./helpers/damage
import ./helpers/streams { Step }

with scenarios

fn run_ashore(command: Str, drive: Str) -> CommandResult {
  host("shore").write_file("drive/dive.sealed", contents("bay/{drive}/dive.sealed"))
  host("shore").run_command("{command} drive")
}

test "a drive describes itself" {
  on_vessel(() => {
    record_three_drives()
    expect run_ashore("show", "B") == CommandResult {
      stdout: """
        drive 2 (B) of dive line-7, sealed
        follows drive 1 (A): records 1 to 22, 1.000 m to 22.000 m
        in force: 1 1 calibrate cp 2 1 mV
        in force: 2 2 open span-1 free span
        in force: 13 13 section J2
        overlap: from record 21 at 21.000 m
        section J3: records 23 to 32, 23.000 m to 32.000 m
        section J4: records 33 to 42, 33.000 m to 42.000 m
        continues on drive 3 (C)

        """,
    }
  })
}

test "a drive's readings are calibrated by what it carries" {
  on_vessel(() => {
    record_three_drives()
    expect run_ashore("read", "B").stdout.lines()[..7] == [
      "carried: 1 1 calibrate cp 2 1 mV",
      "carried: 2 2 open span-1 free span",
      "carried: 13 13 section J2",
      "overlap: 21 21 reading cp 21 => 43 mV",
      "overlap: 22 22 reading cp 22 => 45 mV",
      "23 23 section J3",
      "24 24 reading cp 24 => 49 mV",
    ]

    section = run_ashore("read --section J4", "B").stdout
    expect section.starts_with("33 33 section J4\n") and section.lines().size == 10
    expect run_ashore("read --section J2", "B") == CommandResult {
      exit_code: 1,
      stderr: "dive: no record of section J2 was found on drive 2 (B)\n",
    }
  })
}

// What each line means to someone who has the whole dive.
fn meanings(steps: [Step]) -> List<Text> {
  var lines = streams.lines_of(steps)
  for i, step in steps {
    :reading(sensor, raw) = step else continue
    latest = steps[..i].last_where(each => each is :calibrate(name, _) and name == sensor)
    lines[i] += if latest is some(:calibrate(_, gain)) {
      " => {Int(raw) * Int(gain) + 1} mV"
    } else {
      " => uncalibrated"
    }
  }

  lines
}

type FewSteps = List<Step> where 1 <= it.size <= 40

test "each drive alone means what the whole dive does, and so do they all together" (
  pattern: FewSteps,
) {
  steps = List.filled_by(120, i => pattern[i % pattern.size])
  expected = meanings(steps)
  on_vessel(() => {
    input = streams.lines_of(steps).join("\n") + "\n"
    crew.start_dive("ABCDEFGHIJKLMNOP", 1500 + input.size / 4)
    _ = run("record bay", input) + run("finish bay")

    var owned = List<Text>()
    for path in crew.file_names().filter(each => each.ends_with("sealed")) {
      for line in run("read {path.trim_suffix("dive.sealed")}").lines() {
        if line.strip_prefix("overlap: ") is some(repeated) {
          expect owned.last_items(2).has(repeated)
        } else if not line.starts_with("carried: ") {
          owned.push(line)
        }
      }
    }

    expect owned == expected
    expect crew.run_on("read", "PONMLKJIHGFEDCBA").stdout == expected.join("\n") + "\n"
  })
}

test "damage is named by distance, and the rest is still read" {
  on_vessel(() => {
    record_three_drives()
    (text, lost) = each(
      ("25 25", "after record 22 at 22.000 m and before record 33 at 33.000 m"),
      ("35 35", "after record 32 at 32.000 m, up to record 42 at 42.000 m"),
    )

    damage.flip_text("bay/B/dive.sealed", text)
    result = run_ashore("read", "B")
    expect result.stderr == "dive: drive 2 (B) is damaged: records are lost {lost}\n"
    expect result.exit_code == 1 and result.stdout.lines().size == 5 + 10
  })
}

test "a sealed drive whose index is damaged isn't shown as if it had no sections" {
  on_vessel(() => {
    record_three_drives()
    damage.flip_text("bay/A/dive.sealed", "DIVX")
    expect run_ashore("show", "A") == CommandResult {
      exit_code: 1,
      stdout: "drive 1 (A) of dive line-7, sealed\n",
      stderr: "dive: drive 1 (A) is damaged: its index can't be read\n",
    }
  })
}

test "damage never changes what's printed of a drive without a warning" (
  position: u16,
  is_cut: Bool,
) {
  on_vessel(() => {
    record_three_drives()
    command = each("show", "read", "read --section J4")
    intact = run_ashore(command, "B")
    path = "bay/B/dive.sealed"
    damage.decay(path, if is_cut { :cut } else { :flipped }, Int(position) % contents(path).size)
    result = run_ashore(command, "B")
    expect result == intact or (result.exit_code != 0 and result.stderr.contains("is damaged"))
  })
}

test "a blank drive and an open one say what they are" {
  on_vessel(() => {
    crew.start_dive("AB", 1000)
    expect run("show bay/A") == "drive 1 (A) of dive line-7, open\n"
    expect run("show bay/B") == "blank drive B, for 1000 bytes\n"
    expect run_command("read bay/A").exit_code == 1
    expect run_command("read bay/B") == refusal("bay/B is blank")
    expect run_command("show bay") == refusal("bay isn't a drive")
  })
}
