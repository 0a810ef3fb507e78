// Tells which drive a file belongs to, when its label or its opening can't be read.
import crc
import io
import ./drives
import ./frames { Header }
import ./labels { DriveName, Tag }

// The receipts begin within this many bytes, however long the label is.
const head_size = 256

// Without the label, there may still be `headers`, whose checksums depend on the drive's id.
pub data Clues { label: Tag? = none, headers: List<Header> = [] }

pub fn Clues.of(path: Path) -> Clues {
  gather(path) catch _ { Clues {} }
}

fn gather(path: Path) -> Clues {
  folder = io.Folder.open_to_read(path)
  file = folder.open(drives.stage_in_dive(folder).file_name)
  if labels.read_from(file) is some((label, _)) { return Clues { label: label.tag } }

  var headers = List<Header>()
  for at in 0..head_size {
    headers.push(frames.header_at(file, :receipt, at) else continue)
  }

  if drives.index_offset(file) is some(at) and frames.header_at(file, :index, at) is some(index) {
    headers.push(index)
  }

  Clues { headers }
}

pub fn Clues.point_to(self, tag: Tag) -> Bool {
  @label == tag or @headers.any(header => header.has_key(tag.id))
}

// With nothing else to go by, a drive is taken to have its folder's name.
pub fn Clues.suggest(self, tag: Tag, folder_name: Str) -> Bool {
  @point_to(tag) or tag == @tag(folder_name) or (self == Clues {} and tag.name == folder_name)
}

// Without the label, a tag is made up, which only these clues will suggest.
pub fn Clues.tag(self, folder_name: Str) -> Tag {
  @label else Tag {
    id: u64(crc.crc32c(0, @headers.flat_map(header => header.bytes))),
    name: DriveName.of(folder_name.first_bytes(labels.max_name_size))
      else panic("a folder has a name"),
  }
}
