// After a rescue, the source resends only some of what the given-up drive had.
import server/scenarios { run_command }
import ./crew { move_file, on_vessel, run }

with scenarios

fn record(input: Str) {
  expect run_command("record bay --wait 0s", input).exit_code == 0
}

// A drive only has room for one of these.
fn filler(number: Int) -> Text { "{number} {number} close filler {"x".repeat(4000)}\n" }

// Leaves A sealed with record 1, and B open with record 2.
fn open_b() {
  crew.start_dive("A", 6000)
  crew.prepare("B", 11_000)
  record(filler(1) + filler(2))
}

// Gives up B for C, and leaves B on the shelf.
fn rescue_from(drive: Str) {
  crew.prepare("C", 11_000)
  move_file("bay/B/dive.open", "shelf/B/dive.open")
  _ = run("rescue bay {drive}")
}

test "a value is in doubt if the resend stopped short of a mislaid drive's later calibration" {
  on_vessel(() => {
    open_b()
    record("4 4 calibrate cp 2 0 mV\n6 6 calibrate cp 3 0 mV\n")
    rescue_from("bay/A")
    record("4 4 calibrate cp 2 0 mV\n7 7 reading cp 10\n")
    expect run_command("read bay/A shelf/B bay/C").stdout
      .ends_with("\n7 7 reading cp 10 => 20 mV (in doubt)\n")
  })
}
