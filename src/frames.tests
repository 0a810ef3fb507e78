import system { FakeDisk }

with Fs, Disk, FileInfo, FileControl = FakeDisk.new()

fn file_of(contents: [u8]) -> io.File {
  Fs.files["file"] = contents
  io.open("file")
}

test "a frame reads back" (kind: Kind, key: u64, payload: List<u8>) {
  expect read_at(file_of(encode(kind, key, 0, payload)), kind, key, 0) == payload
}

test "a frame that's changed or cut short isn't read" {
  var frame = encode(:batch, 7, 0, "1 0 section a\n")
  at = each(0..frame.size)
  if each(true, false) { frame[at] ^= each(1, 0x80) } else { frame.truncate(at) }
  expect read_at(file_of(frame), :batch, 7, 0) is none
}

test "a frame of another kind, drive or offset isn't read" {
  expect read_at(file_of(encode(:index, 7, 0, "a")), :batch, 7, 0) is none
  expect read_at(file_of(encode(:batch, 8, 0, "a")), :batch, 7, 0) is none
  expect read_at(file_of(encode(:batch, 7, 1, "a")), :batch, 7, 0) is none
}

test "a frame is found after damage, even across two windows" {
  at = each(9, search_window - 4, search_window - 2, search_window)
  var contents = copy "DIVBDIVB".bytes
  contents.grow_to(at, 0)
  file = file_of(contents + encode(:batch, 7, at, "a"))
  expect find(file, :batch, 7, 0) == at
  expect find(file, :batch, 7, at + 1) is none
}
