// What a drive is called and how much it holds. The label is the first frame of its file.
import bytes { Bytes }
import io
import ./frames

// A closing index names the next drive, so the room that's held back for it depends on this.
pub const max_name_size = 64

pub type DriveName = Text where 1 <= it.size <= max_name_size, "must have 1 to 64 bytes"

// The name is for people, who may use it again. The id is random.
pub data Tag { id: u64, name: DriveName }

pub data Label { tag: Tag, capacity: Size }

pub Label is Bytes { is_saved = true }

// Every other frame's key is the id, which a reader only learns from this one.
const label_key: u64 = 0

pub fn random_id() -> u64 { u64(Random.below(Int.max_value())) }

pub fn Label.frame(self) -> List<u8> { frames.encode(:label, label_key, 0, bytes.encode(self)) }

// Returns the label and where its frame ends, or none if it's damaged.
pub fn read_from(file: io.File) -> (Label, Size)? {
  payload = try frames.read_at(file, :label, label_key, 0)
  (try bytes.try_decode<Label>(payload), frames.header_size + payload.size)
}
