// A drive's file is a run of frames, each of which is read back whole or not at all:
//
//     "DIV" | kind: 1 byte | payload size: 8 | payload checksum: 4 | header checksum: 4 | payload
//
// Numbers are little-endian, and checksums are CRC-32C. The header's checksum also covers the
// frame's offset and a key that's the drive's own. So bytes that an earlier dive left on the disk,
// which a power cut can expose, aren't taken for a frame.
import crc
import io

pub const header_size = 20
const search_window = 1 << 20

pub table Kind | magic: Str {
  label        | "DIVL"
  receipt      | "DIVR"
  opening      | "DIVO"
  batch        | "DIVB"
  index        | "DIVX"
}

pub fn encode(kind: Kind, key: u64, at: Size, payload: [u8]) -> List<u8> {
  claim result.size == header_size + payload.size and result[header_size..] == payload

  var frame = copy kind.magic.bytes
  frame.put_le64(u64(payload.size))
  frame.put_le32(crc.crc32c(0, payload))
  frame.put_le32(header_checksum(key, at, frame))
  frame.extend(payload)
  frame
}

fn header_checksum(key: u64, at: Size, fields: [u8]) -> u32 {
  crc.crc32c(crc.crc32c(crc.crc32c(0, key.le_bytes()), u64(at).le_bytes()), fields)
}

pub data Header { at: Size, bytes: List<u8> }

// Returns the header at this offset, unchecked, if it has this kind's magic word.
pub fn header_at(file: io.File, kind: Kind, at: Size) -> Header? {
  bytes = try file.read_exact(at, header_size)
  if bytes.starts_with(kind.magic) { Header { at, bytes } } else { none }
}

pub fn Header.has_key(self, key: u64) -> Bool {
  @bytes.le32(16) == header_checksum(key, @at, @bytes.first_items(16))
}

// Returns the payload of the frame at this offset, or none unless it's whole and of this kind.
pub fn read_at(file: io.File, kind: Kind, key: u64, at: Size) -> List<u8>? {
  header = try header_at(file, kind, at)
  if not header.has_key(key) { return none }
  size = try Size.of(try header.bytes.le64(4))
  if size > file.size() - at - header_size { return none }
  payload = try file.read_exact(at + header_size, size)
  if header.bytes.le32(12) == crc.crc32c(0, payload) { payload } else { none }
}

// Returns the offset of the first whole frame of this kind that begins at `from` or later.
pub fn find(file: io.File, kind: Kind, key: u64, from: Size) -> Size? {
  var window = List.filled(min(search_window, file.size() + header_size), u8(0)), start = from
  loop {
    filled = file.read_at(start, edit window)
    var searched = 0
    while window[searched..filled].find_bytes(kind.magic) is some(found) {
      at = start + searched + found
      if read_at(file, kind, key, at) is not none { return at }
      searched += found + 1
    }

    if filled < window.size { return none }
    start += filled - (kind.magic.size - 1)  // A magic word may lie across two windows.
  }
}
