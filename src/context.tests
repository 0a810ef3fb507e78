import ./tests/helpers/streams { Step, records_of }

fn after_lines(lines: [Str]) -> Context { Context.after(lines.map(line => records.parse(line))) }

test "only the records that still apply are carried" {
  context = after_lines([
    "1 0 calibrate cp 1 0 V",
    "2 0 section J1",
    "3 1 open dent",
    "4 2 open span",
    "5 3 close dent",
    "6 3 close never-opened",
    "7 12 section J2",
    "8 13 calibrate cp 2 0 mV",
    "9 14 reading cp 1",
  ])

  expect context.records().map(record => record.at.number) == [4, 7, 8]
  expect context.section_name() == "J2"
}

test "a reading is interpreted by its own sensor's calibration" {
  context = after_lines(["1 0 calibrate cp 0.1 0.2 mV"])
  expect context.interpret(records.parse("2 0 reading cp 1")) == "2 0 reading cp 1 => 0.3 mV"
  expect context.interpret(records.parse("2 0 reading ut 1")) == "2 0 reading ut 1 => uncalibrated"
  expect context.interpret(records.parse("2 0 section J1")) == "2 0 section J1"
}

test "the carried records stand for the whole stream" (steps: List<Step>) {
  context = Context.after(records_of(steps))
  expect Context.after(context.records()) == context
}
