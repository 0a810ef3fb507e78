test "an index reads back" (index: Index) { expect decode(index.encode()) == index }

test "other bytes are refused, or are exactly an index" (index: Index, at: u8, byte: u8?) {
  var saved = index.encode()
  position = Int(at) % saved.size
  if byte is some(changed) { saved[position] = changed } else { saved.truncate(position) }
  if decode(saved) is some(found) { expect found.encode() == saved }
}

test "a drive that begins in mid-section lists that section first" {
  var builder = IndexBuilder {}
  lines = ["5 10 reading cp 1", "6 8 reading cp 1", "8 9 reading cp 1", "9 12 section J2"]
  for offset, line in lines {
    builder.enter(records.parse(line), "J1", Stored { offset, size: 10 })
  }

  sections = builder.sections
  expect sections.map(each => "{each.name} at {each.offset}: {each.span.count}, {each.span}") == [
    "J1 at 0: 3, records 5 to 8, 8.000 m to 10.000 m",
    "J2 at 3: 1, records 9 to 9, 12.000 m to 12.000 m",
  ]

  expect sections.map(each => each.size) == [30, 10]
  expect span_of(sections) is some(whole) and "{whole}" == "records 5 to 9, 8.000 m to 12.000 m"
}
