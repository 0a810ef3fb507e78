// Tries a kill, a power cut and a failing disk at each of the recorder's file operations.
import tasks
import server/scenarios { main_host, power_loss, remove_file, run_command }
import ./helpers/crew { contents, file_names, move_file, on_vessel, run, start_dive }
import ./helpers/streams { survey }

with scenarios

const drive_size = 1200

fn last_saved(output: Str) -> Int {
  output.lines().filter_map(line => line.strip_prefix("saved ")?.to_int()).max() else 0
}

fn sealed_files() -> Map<Text, List<u8>> {
  Map.of(file_names().filter(path => path.ends_with("sealed")), path => (path, contents(path)))
}

fn join_all() -> Text {
  var folders = file_names().map(path => copy path.cut_last('/').0)
  folders.dedup()
  run("join {folders.join(" ")}")
}

// Goes on as a source would that has forgotten all that was reported as saved, and checks the
// rules.
fn complete_dive(output: Str, ships_drives: Bool) {
  expect file_names().all(path => contents(path).size <= drive_size)
  sealed = sealed_files()
  prefix = if ships_drives { "shore/" } else { "" }
  if ships_drives {
    for path, _ in sealed { move_file(path, prefix + path) }
  }

  first = last_saved(output) + 1
  _ = crew.resend(first, survey(first, 60))
  power_loss()
  _ = run("finish bay")
  power_loss()

  expect join_all() == survey(1, 60)
  for path, before in sealed { expect contents(prefix + path) == before }
}

test "whatever fails during a handoff, the dive is whole" {
  set_time_limit(300s)
  on_vessel(() => {
    start_dive("ABCDE", drive_size)
    before = run("record bay", survey(1, 15))
    during = simulate(() => run_command("record bay", survey(16, 30)).stdout)
    complete_dive(before + during, ships_drives: each(false, true))
  })
}

test "wherever a handoff stops, the dive can go on without its new drive" {
  set_time_limit(300s)
  on_vessel(() => {
    start_dive("ABCDE", drive_size)
    before = run("record bay", survey(1, 22))
    during = simulate(() => run_command("record bay", survey(23, 23)).stdout)
    if file_names().has("bay/A/dive.open") {
      for path in file_names().filter(each => each.starts_with("bay/B/")) { remove_file(path) }
      _ = run("record bay --next-is-lost")
    }

    complete_dive(before + during, ships_drives: false)
  })
}

// There, sealing is a link and a removal, as on NFS, or a look and a rename.
test "whatever fails on a disk whose renames always replace, the dive is whole" {
  set_time_limit(300s)
  on_vessel(() => {
    has_links = each(true, false)
    main_host().edit_disk(disk => {
      disk.supports_new_renames = false
      disk.supports_links = has_links
    })

    start_dive("ABCDE", drive_size)
    during = simulate(() => run_command("record bay", survey(1, 30)).stdout)
    complete_dive(during, ships_drives: false)
  })
}

test "whatever fails in one run after another, the dive is whole" {
  set_time_limit(300s)
  on_vessel(() => {
    start_dive("ABCDE", drive_size)
    var output = ""
    simulate(
      () => for last in [25, 30, 50] {
        output += run_command("record bay", survey(last_saved(output) + 1, last)).stdout
      }
    )

    complete_dive(output, ships_drives: false)
  })
}

test "whatever fails while a handoff is settled, the dive is whole" {
  set_time_limit(300s)
  on_vessel(() => {
    crew.interrupt_handoff(each("dive.blank", "dive.open"))
    crew.prepare("DE", drive_size)
    during = simulate(() => run_command("record bay", survey(23, 30)).stdout)
    complete_dive("saved 22\n" + during, ships_drives: true)
  })
}

test "whatever fails while a dive is finished, finishing it again completes it" {
  set_time_limit(300s)
  on_vessel(() => {
    start_dive("A", drive_size)
    _ = run("record bay", survey(1, 15))
    result = simulate(() => run_command("finish bay"))
    power_loss()
    if file_names() == ["bay/A/dive.open"] {
      expect result.exit_code != 0
      _ = run("finish bay")
    }

    expect file_names() == ["bay/A/dive.sealed"] and join_all() == survey(1, 15)
  })
}

test "whatever fails while a dive is started, its drive is blank or open" {
  set_time_limit(300s)
  on_vessel(() => {
    crew.prepare("A", drive_size)
    result = simulate(() => run_command("start bay line-7 --overlap 2"))
    power_loss()
    if file_names() == ["bay/A/dive.blank"] {
      expect result.exit_code != 0
      _ = run("start bay line-7 --overlap 2")
    }

    crew.prepare("BCD", drive_size)
    complete_dive("", ships_drives: false)
  })
}

test "a drive is prepared completely or not at all" {
  set_time_limit(300s)
  on_vessel(() => {
    _ = simulate(() => run_command("prepare A --size 1K"))
    if file_names() != ["A/dive.blank"] { _ = run("prepare A --size 1K") }
    expect run("show A") == "blank drive A, for 1024 bytes\n"
  })
}

test "recorders that are started at once don't spoil the dive" {
  set_time_limit(300s)
  on_vessel(() => {
    start_dive("ABCDE", drive_size)
    results =
      simulate(only: [], () => tasks.map_index(3, _ => run_command("record bay", survey(1, 30))))
    busy = crew.refusal("another recorder is using this bay")
    expect results.all(result => result == busy or last_saved(result.stdout) == 30)
    complete_dive("saved 30\n", ships_drives: false)
  })
}

test "whatever fails during a rescue, it's done or not begun, and the old drives don't change" {
  set_time_limit(300s)
  on_vessel(() => {
    start_dive("ABCDEF", drive_size)
    output = run("record bay", survey(1, 30))
    move_file("bay/B/dive.open", "shelf/B/dive.open")
    old_drives = crew.all_files().filter(((path, _)) => not path.ends_with("blank"))
    command = "rescue bay {each("bay/A", "shelf/B")}"
    result = simulate(() => run_command(command))
    power_loss()
    if not file_names().any(path => path.starts_with("bay/") and path.ends_with("open")) {
      expect result.exit_code != 0 and result.stdout == ""
      _ = run(command)
    }

    expect run_command("record bay", survey(last_saved(output) + 1, 40)).exit_code == 0
    _ = run("finish bay")
    expect join_all() == survey(1, 40)
    for (path, before) in old_drives { expect contents(path) == before }
  })
}

test "a record that's only reported as saved after a rescue survives a power cut" {
  set_time_limit(300s)
  on_vessel(() => {
    start_dive("A", drive_size)
    _ = run("record bay", survey(1, 5)) + run("prepare spare/B --size {drive_size}")
    _ = simulate(() => run_command("record bay", survey(6, 10)))
    output = run("rescue spare bay/A") + run("record spare")
    power_loss()
    _ = run("record spare", survey(last_saved(output) + 1, 12)) + run("finish spare")
    expect join_all() == survey(1, 12) and not run("read spare/B").contains("in doubt")
  })
}

test "of rescues that are started at once, just one opens a drive" {
  set_time_limit(300s)
  on_vessel(() => {
    start_dive("ABCD", drive_size)
    results = simulate(only: [], () => tasks.map_index(3, _ => run_command("rescue bay bay/A")))
    expect results.map(result => result.exit_code).sorted() == [0, 2, 2]
    expect file_names().filter(path => path.ends_with("open"))
      == ["bay/A/dive.open", "bay/B/dive.open"]
  })
}
