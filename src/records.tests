test "each kind of record is read" {
  expect parse("1 0 section J-001").event == :section("J-001")
  expect parse("2 0 calibrate cp 1.5 -3 mV").event
    == :calibrate("cp", Calibration { gain: 1.5, offset: -3.0, unit: "mV" })
  expect parse("3 0.25 reading cp -1e3 at 09:00:01").event == :reading("cp", -1000.0)
  expect parse("4 1 open span-1 free span, port side").event == :open("span-1")
  expect parse("5 9 close span-1").event == :close("span-1")
}

test "a distance is rounded to the millimetre, and the line is kept as it came" {
  line = " 7\t-12.34567  reading cp 1 "
  expect parse(line).at == Position { number: 7, distance: -12.346 }
  expect parse(line).line == line.bytes
}

test "a remark of any length changes nothing that a record means" (remark_words: u8) {
  line = each("1 0 section J1", "2 0 calibrate cp 1.5 -3 mV", "3 0 reading cp 7", "4 0 open dent")
  remarked = line + " 9".repeat(remark_words)
  expect (parse(remarked).at, parse(remarked).event) == (parse(line).at, parse(line).event)
  expect parse(remarked).line == remarked.bytes
}

test "a malformed line is refused, with the reason" {
  expect parse([0xff]) fails :not_text
  expect parse("1 0 section a\n2 0 section b") fails :not_text
  expect parse("1 0 section") fails :too_short
  expect parse("{each("-1", "x", "9223372036854775808")} 0 section a") fails :bad_number
  expect parse("1 {each("far", "nan", "inf", "1e30")} section a") fails :bad_distance
  expect parse("1 0 weld a") fails :unknown_kind
  expect parse(concat([
    each("1 0 open dent ", "1 0 calibrate c", "x 0 calibrate cp "),
    [0xb0],
  ])) fails :not_text
  expect parse("1 0 reading cp {each("", "low", "1e999")}") fails :bad_reading
}

test "a calibration that's only malformed after its sensor is kept, without its values" {
  line = concat(["1 0 calibrate cp ", each("", "1 0", "x 0 mV", "1 inf mV")])
  for whole in [line, concat([line, [0xb0]]), concat(["1 0 calibrate cp 1 0 ", [0xb0], "C"])] {
    expect parse(whole).event == :calibrate("cp", none) and parse(whole).line == whole
  }
}

test "any bytes are either refused or kept exactly" (bytes: List<u8>) {
  line = concat(["1 0 open ", bytes])
  record = parse(line) catch _ { return }
  expect record.line == line
}
