// Rebuilds a dive from its drives.
import io
import ./audit
import ./chain { Link }
import ./drives
import ./messages { Refused }
import ./records { RecordNumber }

// Prints each drive's own records, which leaves out the overlaps. Returns what's missing or
// damaged.
pub fn print_dive(paths: [Path]) -> List<Text> {
  sources = in_dive_order(paths)
  links = sources.map(source => source.link)
  chain.check(links)

  var flaws = chain.missing(links), printed: RecordNumber? = none
  io.with_stdout(
    add => for source in sources {
      drive = drives.load(io.Folder.open_to_read(source.path))
      if Link.of(drive) != source.link {
        fail Refused { message: "{drive.place} changed while it was being joined" }
      }

      flaws += audit.each_record(drive, record => {
        if printed is some(number) and record.at.number <= number {
          fail Refused {
            message: "{drive.place} has {record.at}, which can't follow record {number}",
          }
        }

        printed = record.at.number
        add(record.line)
        add("\n")
      })
    }
  )

  flaws
}

data Source { path: Path, link: Link }

// A drive that can't be read is left out, so that the others name it as missing.
fn in_dive_order(paths: [Path]) -> List<Source> {
  var sources = List<Source>()
  for path in paths {
    link = link_at(path) catch e {
      messages.warn("{e}")
      continue
    }

    sources.push(Source { path, link: link else continue })
  }

  if sources.is_empty() {
    fail Refused { message: "none of these drives holds a dive" }
  }

  sources.sorted_by(source => source.link.opening.number)
}

// Returns none for a blank drive. The file isn't kept open, since a dive may have more drives than
// a process may have files.
fn link_at(path: Path) -> Link? {
  folder = io.Folder.open_to_read(path)
  if drives.stage_of(folder) is some(:blank) { none } else { Link.of(drives.load(folder)) }
}
