import ./labels
import ./tests/helpers/streams { Step, records_of }

type SmallCapacity = Int where 200 <= it <= 1500

test "a drive is filled without a gap, and the largest index takes just its room" (
  steps: List<(Step, Bool)>,
  capacity: SmallCapacity,
) {
  var space = Space.of(capacity, 0) else panic("an empty index fits"), file = List<u8>()
  for i, record in records_of(steps.map(step => step.0)) {
    _ = space.admit(record, "carried")
    if (steps[i].1 or i == steps.size - 1) and space.batch_frame(7) is some(write) {
      expect write.at == file.size
      file += write.bytes
      space.mark_written()
    }
  }

  next = labels.Tag { id: 1, name: "n".repeat(labels.max_name_size) }
  expect space.free() >= 0
  expect file.size + space.closing(7, :handoff(next)).bytes.size == capacity - space.free()
}

test "a record is admitted down to the last byte" {
  record = records.parse("1 0 section J1")
  needed = 109 + (20 + 15) + (80 + 2)
  spare = each(-1, 0)
  var space = Space.of(needed + spare, 0) else panic("an empty index fits")
  expect space.admit(record, "") == (spare == 0)
}

expect Space.of(108, 0) is none

test "a drive that's over half full by less than a byte is changed" {
  record = records.parse("1 0 section J1 {"x".repeat(1774)}")
  capacity = each(4001, 4002)
  var space = Space.of(capacity, 0) else panic("an empty index fits")
  expect space.admit(record, "") and space.free() == capacity - 2001
  expect space.prefers_change() == (capacity == 4001)
}
