import ./tests/helpers/streams { Step, records_of }

const first = Opening { dive: Dive { id: 1, name: "d", overlap: 3 }, number: 1 }
const ended = Summary { number: 1, tag: Tag { id: 2, name: "A" }, span: none }

fn tail_of(stream: [Record]) -> Tail {
  var tail = first.tail()
  for record in stream { tail.push(record) }
  tail
}

test "a saved opening has what's in force, and ends as the stream did" (
  steps: List<Step>,
  capacity: u16,
) {
  stream = records_of(steps)
  saved = bytes.encode(first.next(ended, tail_of(stream), capacity))
  opening = bytes.try_decode<Opening>(saved) else panic("an opening reads back")
  expect opening.current() == Context.after(stream)
  expect opening.overlap == stream.last_items(opening.overlap.size)
  expect min(stream.size, 1) <= opening.overlap.size <= 3
}

test "the overlap takes at most a quarter of the drive, but never goes altogether" {
  tail = tail_of(records_of(List.filled(5, Step.reading(:a, 1))))  // Each line has 15 bytes.
  expect [180, 179, 119, 0].map(capacity => first.next(ended, tail, capacity).overlap.size)
    == [3, 2, 1, 1]
}

test "an opening describes only the latest drives" {
  var opening = first
  for number in 1..=10 {
    opening = opening.next(Summary { ..ended, number }, first.tail(), 1000)
  }

  expect opening.number == 11
  expect opening.earlier.map(each => each.number) == [3, 4, 5, 6, 7, 8, 9, 10]
}

test "a record is compared with the latest ones" {
  tail = tail_of([1, 2, 4, 5].map(number => records.parse("{number} 0 section a")))
  lines = ["1 0 section a", "2 0 section a", "3 0 section a", "5 0 section b", "6 0 section a"]
  expect lines.map(line => tail.classify(records.parse(line)))
    == [:older, :repeat, :conflict, :conflict, :fresh]
}
