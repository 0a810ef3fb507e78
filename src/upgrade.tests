// A dive that a release without receipts began is taken up by this one.
import server/scenarios { run_command, write_file }
import ./crew { on_vessel, refusal, run }
import ./streams { survey }

with scenarios

// That release wrote these, so don't regenerate them. Drive A has records 1 to 22, in two batches.
const open_a: [u8] = embed "without_receipts/open"
const closed_a: [u8] = embed "without_receipts/closed"
const blank_b: [u8] = embed "without_receipts/blank"
const drafted_b: [u8] = embed "without_receipts/drafted"

test "an earlier release's dive goes on, wherever its handoff had got to" {
  on_vessel(() => {
    (a, name_of_b, b) = each(
      (open_a, "dive.blank", blank_b),
      (closed_a, "dive.blank", drafted_b),
      (closed_a, "dive.open", drafted_b),
    )

    write_file("bay/A/dive.open", a)
    write_file("bay/B/{name_of_b}", b)
    _ = run("record bay", survey(23, 25)) + run("record bay", survey(26, 30)) + run("finish bay")
    expect run("join bay/A bay/B") == survey(1, 30)
  })
}

test "a drive without receipts still drops a torn end, and still notices damage before that" {
  on_vessel(() => {
    write_file("bay/A/dive.open", open_a)
    if each(true, false) {
      crew.corrupt("bay/A/dive.open", "22 22")
      expect run("record bay") == "recording on drive 1 (A)\nsaved 12\n"
    } else {
      crew.corrupt("bay/A/dive.open", "12 12")
      expect run_command("record bay") == crew.needs_rescue("drive 1 (A)")
    }
  })
}

test "a drive that an earlier release prepared gets receipts" {
  on_vessel(() => {
    write_file("bay/A/dive.open", open_a)
    write_file("bay/B/dive.blank", blank_b)
    _ = run("record bay", survey(23, 30))
    crew.corrupt("bay/B/dive.open", "30 30")
    expect run_command("finish bay") == crew.needs_rescue("drive 2 (B)")
  })
}

test "a drive without receipts can be rescued, and an end that it loses afterwards is noticed" {
  on_vessel(() => {
    write_file("old/A/dive.open", open_a)
    write_file("bay/B/dive.blank", blank_b)
    _ = run("rescue bay old/A") + run("record bay", survey(23, 25)) + run("finish bay")
    expect run("join old/A bay/B") == survey(1, 25)

    crew.corrupt("old/A/dive.open", "22 22")
    expect run_command("join old/A bay/B") == crew.incomplete(survey(1, 12) + survey(23, 25), [
      "drive 1 (A) was given up: the dive breaks after record 12 at 12.000 m, and goes on at record 23 at 23.000 m",
    ])
  })
}
