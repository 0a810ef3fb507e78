// A bay is the folder that drives are mounted in. The crew adds and removes them at any time.
import io
import ./drives { Stage }
import ./messages { Refused }
import ./openings { Opening }
import ./records { Record }
import ./writer { Draft }

pub type Bay { path: Path, lock: io.Lock, warnings: Set<Text> = Set() }

// Takes the bay for this run. The lock ends with the process, however that ends.
pub fn Bay.open(path: Path) -> Bay {
  lock = io.lock("{path}/", 0s) catch io.Error { reason: :busy, .. } {
    fail Refused { message: "another recorder is using this bay" }
  }

  Bay { path, lock }
}

pub fn Bay.path_of(self, name: Str) -> Path { "{@path}/{name}" }

// Returns the names that may be those of drives, in order.
pub fn Bay.names(self) -> List<Text> { io.list_names(@path).filter(name => name != "lost+found") }

// Returns none if this isn't a drive.
pub fn Bay.stage_of(self, name: Str) -> Stage? {
  drives.stage_of(io.Folder.open_to_read(@path_of(name))) catch e {
    if e.reason is :not_folder | :missing { return none }
    fail Refused { message: e.unquoted() }
  }
}

// Returns none if the folder can't be looked into, unless it's a link out of the bay.
pub fn Bay.is_open(self, name: Str) -> Bool? {
  path = @path_of(name)
  {
    folder = io.Folder.open_to_read(path)
    return folder.exists(Stage.open.file_name) and not folder.exists(Stage.sealed.file_name)
  } catch e {
    is_outside = e.reason is :denied and is_link(path)
    if is_outside or drives.is_no_folder(e) { false } else { none }
  }
}

fn is_link(path: Path) -> Bool {
  found = io.stat_no_follow(path) catch _ { return false }
  found?.kind is some(:link)
}

// Drafts an opening on the first blank drive that works and is large enough, if there is one.
pub fn Bay.draft(edit self, first: read Record?, opening_for: fn(Size) -> Opening) -> Draft? {
  for name in @blanks() {
    return writer.draft(@path_of(name), first, opening_for) catch e {
      @pass_over(name, "{e}")
      continue
    }
  }

  none
}

fn Bay.blanks(edit self) -> List<Text> {
  var found = List<Text>()
  for name in @names() {
    stage = @stage_of(name) catch e {
      @pass_over(name, e.message)
      continue
    }

    if stage is some(:blank) { found.push(name) }
  }

  found
}

// One bad drive mustn't stop a dive. The bay is searched often, so each fault is reported once.
pub fn Bay.pass_over(edit self, name: Str, reason: Str) {
  warning = "passing over {name}: {reason}"
  if @warnings.has(warning) { return }
  messages.warn(warning)
  @warnings.add(warning)
}
