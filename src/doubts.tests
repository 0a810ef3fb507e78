// What `read` prints of the records that follow lost ones.
import server/scenarios { CommandResult, run_command }
import ./crew { on_vessel, run, start_dive }

with scenarios

const sealed_file = "bay/A/dive.sealed"

fn record_batches(batches: [Text]) {
  start_dive("A", 20_000)
  for batch in batches { _ = run("record bay", batch) }
  _ = run("finish bay")
}

test "after damage, a value is in doubt, and a record is in the section that the index gives" {
  on_vessel(() => {
    record_batches([
      "1 0 calibrate cp 1 0 mV\n2 0 section J1\n3 1 reading cp 10\n",
      "4 12 calibrate cp 2 0 mV\n5 12 section J2\n",
      "6 13 reading cp 10\n",
    ])

    crew.corrupt(sealed_file, "4 12 ")
    j1 = "2 0 section J1\n3 1 reading cp 10 => 10 mV\n"
    j2 = "6 13 reading cp 10 => 10 mV (in doubt)\n"
    (option, stdout) =
      each(("", "1 0 calibrate cp 1 0 mV\n{j1}{j2}"), (" --section J1", j1), (" --section J2", j2))

    lost = "records are lost after record 3 at 1.000 m and before record 6 at 13.000 m"
    expect run_command("read bay/A{option}")
      == CommandResult { exit_code: 1, stdout, stderr: "dive: drive 1 (A) is damaged: {lost}\n" }
  })
}
