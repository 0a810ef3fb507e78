// A bay is the folder that drives are mounted in. The crew adds and removes them at any time.
import io
import ./drives { Stage }
import ./messages { Refused }
import ./openings { Opening }
import ./records { Record }
import ./writer { Draft }

pub type Bay { path: Path, lock: io.Lock, warnings: Set<Text> = Set() }

// Takes the bay for this run. The lock ends with the process, however that ends.
pub fn Bay.open(path: Path) -> Bay {
  lock = io.lock("{path}/", 0s) catch io.Error { reason: :busy, .. } {
    fail Refused { message: "another recorder is using this bay" }
  }

  Bay { path, lock }
}

pub fn Bay.path_of(self, name: Str) -> Path { "{@path}/{name}" }

// Returns the folders that are drives, in the order of their names.
pub fn Bay.drives(edit self) -> List<(Text, Stage)> {
  var found = List<(Text, Stage)>()
  for name in io.list_names(@path) {
    if name == "lost+found" { continue }
    stage = drives.stage_of(io.Folder.open_to_read(@path_of(name))) catch e {
      if e.reason is not (:not_folder | :missing) { @pass_over(name, e.unquoted()) }
      continue
    }

    found.push((name, stage else continue))
  }

  found
}

// Drafts an opening on the first blank drive that works and is large enough, if there is one.
pub fn Bay.draft(edit self, first: read Record?, opening_for: fn(Size) -> Opening) -> Draft? {
  for (name, stage) in @drives() {
    if stage is not :blank { continue }
    return writer.draft(@path_of(name), first, opening_for) catch e {
      @pass_over(name, "{e}")
      continue
    }
  }

  none
}

// One bad drive mustn't stop a dive. The bay is searched often, so each fault is reported once.
pub fn Bay.pass_over(edit self, name: Str, reason: Str) {
  warning = "passing over {name}: {reason}"
  if @warnings.has(warning) { return }
  messages.warn(warning)
  @warnings.add(warning)
}
