// The source sends a calibration that's malformed after its sensor.
import server/scenarios { CommandResult, run_command }
import ./helpers/crew { on_vessel, run }
import ./helpers/streams

with scenarios

const warning = "leaves cp uncalibrated: expected calibrate SENSOR GAIN OFFSET UNIT"

test "a mistyped calibration is recorded, and its sensor is uncalibrated until the next good one" {
  on_vessel(() => {
    _ = run("prepare bay/A --size 2K") + run("prepare bay/B --size 16K")
    _ = run("start bay line-7 --overlap 2")
    carried = "1 0 calibrate cp 0.5 -1100 mV\n2 0 calibrate temp 0.1 0 C\n"
    long = "6 6 reading temp 45" + " note".repeat(420)
    input = carried
      + "3 3 reading cp 100\n4 4 calibrate cp 0,6 -1100 mV\n5 5 reading cp 100\n{long}\n"
      + "7 7 reading cp 100\n8 8 calibrate cp 0.6 -1100 mV\n9 9 reading cp 100\n"
    expect run_command("record bay", input) == CommandResult {
      exit_code: 1,
      stdout: "recording on drive 1 (A)\nsaved 5\n"
        + "sealed drive 1 (A): records 1 to 5, 0.000 m to 5.000 m\n"
        + "recording on drive 2 (B)\nsaved 9\n",
      stderr: "dive: line 4 {warning}\n",
    }

    expect run("finish bay") == "sealed drive 2 (B): records 6 to 9, 6.000 m to 9.000 m\n"
    expect run("join bay/A bay/B") == input

    on_b = "{long} => 4.5 C\n7 7 reading cp 100 => uncalibrated\n"
      + "8 8 calibrate cp 0.6 -1100 mV\n9 9 reading cp 100 => -1040 mV\n"
    expect run("read bay/B")
      == "carried: 1 0 calibrate cp 0.5 -1100 mV\ncarried: 2 0 calibrate temp 0.1 0 C\n"
        + "overlap: 4 4 calibrate cp 0,6 -1100 mV\noverlap: 5 5 reading cp 100 => uncalibrated\n"
        + on_b
    expect run("read bay/B bay/A")
      == carried
        + "3 3 reading cp 100 => -1050 mV\n4 4 calibrate cp 0,6 -1100 mV\n"
        + "5 5 reading cp 100 => uncalibrated\n{on_b}"
  })
}

type Word = number | comma | infinite | unit | latin_1 | other(List<u8>)

fn Word.bytes(self) -> List<u8> {
  match self {
    :number => copy "3".bytes
    :comma => copy "0,6".bytes
    :infinite => copy "1e999".bytes
    :unit => copy "mV".bytes
    :latin_1 => [0xb0, 'C']
    :other(bytes) => concat(["x", bytes.first_items(20).filter(byte => byte > ' ')])
  }
}

type Words = List<Word> where it.size <= 5

test "whatever follows a calibration's sensor, no later value has the old calibration" (
  words: Words,
) {
  line = concat(["2 2 calibrate cp", words.flat_map(word => concat([" ", word.bytes()])), "\n"])
  is_good = words is [:number, :number, _, ..] and line.utf8() is not none
  input = concat(["1 0 calibrate cp 2 1 mV\n", line, streams.survey(3, 40)])
  on_vessel(() => {
    crew.start_dive("ABCD", 1400)
    result = run_command("record bay", input)
    expect (result.exit_code, result.stderr)
      == if is_good { (0, "") } else { (1, "dive: line 2 {warning}\n") }

    _ = run("finish bay")
    for drives in ["bay/A bay/B bay/C bay/D", "bay/A", "bay/B"] {
      for printed in run("read {drives}").lines() {
        (reading, some(value)) = printed.cut_text(" => ") else continue
        if reading.contains("calibrate") { continue }
        raw = reading.cut_last(' ').1?.to_int() else panic("{printed} has no raw value")
        expect if is_good { value.starts_with("{3 * raw + 3} ") } else { value == "uncalibrated" }
      }
    }
  })
}
