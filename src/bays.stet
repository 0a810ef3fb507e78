// A bay is the folder that drives are mounted in. The crew adds and removes them at any time.
import io
import ./folders
import ./messages { Refused }
import ./openings { Opening }
import ./records { Record }
import ./writer { Draft }

pub type Bay { path: Path, lock: io.Lock, warnings: Set<Text> = Set() }

// Takes the bay for this run. The lock ends with the process, however that ends.
pub fn Bay.open(path: Path) -> Bay {
  lock = io.lock("{path}/", 0s) catch io.Error { reason: :busy, .. } {
    fail Refused { message: "another recorder is using this bay" }
  }

  Bay { path, lock }
}

pub fn Bay.path_of(self, name: Str) -> Path { "{@path}/{name}" }

// Returns the names that may be those of drives, in order.
pub fn Bay.names(self) -> List<Text> {
  io.list_names(@path).filter(name => name != folders.lost_and_found)
}

// Drafts an opening on the first blank drive that works and is large enough, if there is one.
pub fn Bay.draft(edit self, first: read Record?, opening_for: fn(Size) -> Opening) -> Draft? {
  for name in @blanks() {
    return writer.draft(@path_of(name), first, opening_for) catch e {
      @pass_over(name, "{e}")
      continue
    }
  }

  none
}

fn Bay.blanks(edit self) -> List<Text> {
  var found = List<Text>()
  for name in @names() {
    stage = folders.stage_in_bay(@path_of(name)) catch e {
      @pass_over(name, e.message)
      continue
    }

    if stage is some(:blank) { found.push(name) }
  }

  found
}

// One bad drive mustn't stop a dive. The bay is searched often, so each fault is reported once.
pub fn Bay.pass_over(edit self, name: Str, reason: Str) {
  warning = "passing over {name}: {reason}"
  if @warnings.has(warning) { return }
  messages.warn(warning)
  @warnings.add(warning)
}
