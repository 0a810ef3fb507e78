// Drives that earlier releases wrote still have to go on, read and join. Nothing can rewrite the
// drives that are ashore, so never regenerate the files in earlier_releases/.
import server/scenarios { run_command, write_file }
import ./helpers/crew { on_vessel, run }
import ./helpers/damage
import ./helpers/streams { survey }

with scenarios

// The first release sealed these.
const first_release_drives = embed "earlier_releases/first/"

test "drives that an earlier release sealed can still be read and joined" {
  on_vessel(() => {
    for (name, sealed) in first_release_drives { write_file("old/{name}/dive.sealed", sealed) }
    expect run("join old/A old/B old/C") == survey(1, 60)

    crew.record_three_drives()
    for command in ["show", "read"] { expect run("{command} old/B") == run("{command} bay/B") }
  })
}

// A release without receipts wrote these. Drive A has records 1 to 22, in two batches.
const open_a: [u8] = embed "earlier_releases/without_receipts/open"
const closed_a: [u8] = embed "earlier_releases/without_receipts/closed"
const blank_b: [u8] = embed "earlier_releases/without_receipts/blank"
const drafted_b: [u8] = embed "earlier_releases/without_receipts/drafted"

test "an earlier release's dive goes on, wherever its handoff had got to" {
  on_vessel(() => {
    (a, name_of_b, b) = each(
      (open_a, "dive.blank", blank_b),
      (closed_a, "dive.blank", drafted_b),
      (closed_a, "dive.open", drafted_b),
    )

    write_file("bay/A/dive.open", a)
    write_file("bay/B/{name_of_b}", b)
    _ = run("record bay", survey(23, 25)) + run("record bay", survey(26, 30)) + run("finish bay")
    expect run("join bay/A bay/B") == survey(1, 30)
  })
}

test "a drive without receipts still drops a torn end, and still notices damage before that" {
  on_vessel(() => {
    write_file("bay/A/dive.open", open_a)
    if each(true, false) {
      damage.flip_text("bay/A/dive.open", "22 22")
      expect run("record bay") == "recording on drive 1 (A)\nsaved 12\n"
    } else {
      damage.flip_text("bay/A/dive.open", "12 12")
      expect run_command("record bay") == crew.needs_rescue("drive 1 (A)")
    }
  })
}

test "a drive that an earlier release prepared gets receipts" {
  on_vessel(() => {
    write_file("bay/A/dive.open", open_a)
    write_file("bay/B/dive.blank", blank_b)
    _ = run("record bay", survey(23, 30))
    damage.flip_text("bay/B/dive.open", "30 30")
    expect run_command("finish bay") == crew.needs_rescue("drive 2 (B)")
  })
}

test "a drive without receipts can be rescued, and an end that it loses afterwards is noticed" {
  on_vessel(() => {
    write_file("old/A/dive.open", open_a)
    write_file("bay/B/dive.blank", blank_b)
    _ = run("rescue bay old/A") + run("record bay", survey(23, 25)) + run("finish bay")
    expect run("join old/A bay/B") == survey(1, 25)

    damage.flip_text("old/A/dive.open", "22 22")
    expect run_command("join old/A bay/B") == crew.incomplete(survey(1, 12) + survey(23, 25), [
      "drive 1 (A) was given up: the dive breaks after record 12 at 12.000 m, and goes on at record 23 at 23.000 m",
    ])
  })
}

// The first release with receipts wrote this. It saved 1 to 5, and then 6.
const with_receipts: [u8] = embed "earlier_releases/with_receipts"

test "the receipts that an earlier release wrote are still read" {
  on_vessel(() => {
    last_kept = "5 5 reading cp 5\n"
    at = with_receipts.find_bytes(last_kept) else panic("the drive has record 5")
    write_file("bay/A/dive.open", with_receipts[..at + last_kept.size])
    expect run_command("join bay/A").stderr.lines()[0]
      == "dive: drive 1 (A) is damaged: records are lost after record 5 at 5.000 m, up to record 6 at 6.000 m"
  })
}

// The first release with rescues sealed this. Drive A had lost record 2.
const after_rescue: [u8] = embed "earlier_releases/after_rescue"

test "the rescue that an earlier release noted on a drive is still read" {
  on_vessel(() => {
    write_file("bay/B/dive.sealed", after_rescue)
    expect crew.join("B") == crew.incomplete("3 3 reading cp 3\n", [
      "drive 1 (A) was given up: the dive breaks after the dive's start, and goes on at record 3 at 3.000 m",
    ])

    expect run("read bay/B").ends_with("\n3 3 reading cp 3 => 7 mV (in doubt)\n")
  })
}
