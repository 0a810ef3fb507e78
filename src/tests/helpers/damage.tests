// Spoils a drive's file, as a failing disk, a crash or a faulty program might.
import bytes
import server/scenarios { main_host }
import ../../frames
import ../../labels { Label }
import ../../receipts
import ../../records
import ./crew { contents }

pub fn offset_of(path: Str, text: Str) -> Int {
  contents(path).find_bytes(text) else panic("{path} doesn't have {text}")
}

// This leaves the file's mode and its other names as they are.
pub fn overwrite(path: Str, file: [u8]) {
  main_host().edit_disk(disk => disk.write_file(path, file))
}

pub type Decay = flipped | zeroed | cut

// Flips a bit of the byte at this offset, or loses all the bytes from there on.
pub fn decay(path: Str, how: Decay, at: Int) {
  var file = contents(path)
  match how {
    :flipped => file[at] ^= 1
    :zeroed => for i in at..file.size { file[i] = 0 }
    :cut => file.truncate(at)
  }

  overwrite(path, file)
}

// Flips a bit of the first byte of `text`.
pub fn flip_text(path: Str, text: Str) { decay(path, :flipped, offset_of(path, text)) }

// Changes some text in a batch, and gives that new checksums, as only a faulty program would.
pub fn rewrite_batch(path: Str, text: Str, replacement: Str) {
  require replacement.size == text.size

  file = contents(path)
  var at = offset_of(path, text)
  while not file[at..].starts_with(frames.Kind.batch.magic) { at -= 1 }
  frame = frames.encode(:batch, key_of(file), at, payload_at(file, at).replace(text, replacement))
  rewritten = file[..at] + frame + file[at + frame.size..]
  overwrite(path, rewritten)
}

// Leaves the file as a crash would that tore the batch with `text`, so that it got no receipt.
// `previous` is the line of the record before that batch.
pub fn tear_batch(path: Str, text: Str, previous: Str) {
  file = contents(path)
  at = frames.header_size + payload_at(file, 0).size
  (_, earlier) = receipts.initial(key_of(file), at, records.parse(previous).at)
  torn = file[..at] + earlier + file[at + earlier.size..]
  overwrite(path, torn)
  flip_text(path, text)
}

fn key_of(file: [u8]) -> u64 {
  (bytes.try_decode<Label>(payload_at(file, 0)) else panic("the file has no label")).tag.id
}

pub fn payload_at(file: [u8], at: Int) -> [u8] {
  size = file.le32(at + 4) else panic("there's no frame at {at}")
  file[at + frames.header_size..][..size]
}
