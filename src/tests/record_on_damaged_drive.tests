// The open drive decays between one run and the next.
import tasks
import server/scenarios { CommandResult, main_host, power_loss, run_command }
import ../frames
import ./helpers/crew { contents, on_vessel, refusal, run, start_dive }
import ./helpers/damage { Decay, decay, offset_of }
import ./helpers/streams { readings }

with scenarios

const open_file = "bay/A/dive.open"

test "the loss of an open drive's last saved records is noticed, and named by distance" {
  on_vessel(() => {
    start_dive("A", 4000)
    _ = run("record bay", readings(1, 50))
    expect run("record bay", readings(51, 100)).ends_with("saved 100\n")
    decay(open_file, each(Decay.all), offset_of(open_file, "51 51 "))

    damaged = contents(open_file)
    for command in ["record bay", "finish bay"] {
      expect run_command(command, readings(101, 101)) == crew.needs_rescue("drive 1 (A)")
      expect contents(open_file) == damaged
    }

    stderr = """
      dive: drive 1 (A) is damaged: records are lost after record 50 at 50.000 m, up to record 100 at 100.000 m
      dive: drive 1 (A) isn't sealed, so the dive may go on after record 50 at 50.000 m

      """
    expect run_command("join bay/A")
      == CommandResult { exit_code: 1, stdout: readings(1, 50), stderr }
    expect run_command("read bay/A") == CommandResult {
      exit_code: 1,
      stdout: readings(1, 50).replace("\n", " => uncalibrated\n"),
      stderr,
    }
  })
}

type BatchSize = Int where 1 <= it <= 5
type Batches = List<BatchSize> where 1 <= it.size <= 4

// Saves each batch in a run of its own, and returns the last record's number.
fn save_batches(batches: [BatchSize]) -> Int {
  start_dive("A", 2000)
  var saved = 0
  for size in batches {
    _ = run("record bay", readings(saved + 1, saved + size))
    saved += size
  }

  saved
}

fn end_of(number: Int) -> Int {
  line = readings(number, number)
  offset_of(open_file, line) + line.size
}

test "however an open drive decays, the dive is whole or doesn't pass for it" (
  batches: Batches,
  decays: List<(Decay, u16)>,
) {
  on_vessel(() => {
    saved = save_batches(batches)
    used = end_of(saved)
    for (how, position) in decays.first_items(3) {
      at = Int(position) % (used + 20)
      if at < contents(open_file).size { decay(open_file, how, at) }
    }

    damaged = contents(open_file)
    finished = run_command("finish bay")
    joined = run_command("join bay/A")
    if finished.exit_code == 0 {
      expect joined == CommandResult { stdout: readings(1, saved) }
    } else {
      expect finished.exit_code == 2 and contents(open_file) == damaged
      expect joined.exit_code != 0 and joined.stderr.contains("is damaged")
    }
  })
}

test "whatever else has decayed, the loss of the last batch is noticed" {
  set_time_limit(120s)
  on_vessel(() => {
    last = save_batches(List.filled(each(1, 2), 1))
    batch = end_of(last) - readings(last, last).size - frames.header_size
    decay(open_file, :flipped, 4 * each(0..offset_of(open_file, "DIVB") / 4))
    decay(open_file, :zeroed, batch)
    expect run_command("finish bay").exit_code == 2
    expect run_command("join bay/A").stderr.contains("is damaged")
  })
}

test "a crash isn't damage, and no record is reported as saved before its loss would be noticed" {
  set_time_limit(300s)
  on_vessel(() => {
    main_host().edit_disk(disk => disk.garbles_torn_writes = true)
    _ = save_batches([1])
    var output = simulate(() => run_command("record bay", readings(2, 2)).stdout)
    expect not run_command("read bay/A").stderr.contains("is damaged")
    if each(false, true) { output += run("record bay") }

    power_loss()
    decay(open_file, :zeroed, end_of(1) - if output.contains("saved 2") { 0 } else { 1 })
    expect run_command("finish bay") == crew.needs_rescue("drive 1 (A)")
  })
}

test "a drive that's read while it's being recorded on isn't taken for damaged" {
  set_time_limit(300s)
  on_vessel(() => {
    _ = save_batches([1])
    outputs = simulate(only: [], () => tasks.map_index(3, task => {
      var stderr = ""
      for number in 2..=4 {
        command = if task == 0 { "record bay" } else { "read bay/A" }
        stderr += run_command(command, readings(number, number)).stderr
      }

      stderr
    }))

    expect outputs[0].is_empty()
    expect outputs[1..].all(each => each.lines().all(line => line.contains("isn't sealed")))
  })
}

// Counts the file operations of a command that has to succeed.
fn operations_of(command: Str) -> Int {
  plenty = 1_000_000
  main_host().edit_disk(disk => disk.failing_calls = [plenty])
  _ = run(command)
  plenty - main_host().edit_disk(disk => replace(edit disk.failing_calls, [])[0])
}

type History = nothing_saved | saved | batch_torn | receipt_torn

test "taking up an undamaged drive is no more work for its unused room" {
  set_time_limit(120s)
  (history, command) = (each(History.all), each("record", "finish"))
  on_vessel(() => {
    counts = [2000, 3 << 20].map(size => {
      (bay, file) = ("bay{size}", "bay{size}/A/dive.open")
      _ = run("prepare {bay}/A --size {size}") + run("start {bay} line-7")
      if history is not :nothing_saved {
        for number in 1..=2 { _ = run("record {bay}", readings(number, number)) }
      }

      if history is :batch_torn {
        damage.tear_batch(file, "2 2 ", previous: "1 1 reading cp 1")
      }

      if history is :receipt_torn { damage.flip_text(file, "DIVR") }
      operations_of("{command} {bay}")
    })

    expect counts[0] == counts[1] and counts[0] > 0
  })
}
