import cli
import file_details
import io
import settings
import sockets
import system { Disk }
import ./bays { Bay }
import ./drives
import ./join
import ./labels { DriveName, Label, Tag }
import ./messages { Refused }
import ./openings { Dive, OverlapCount }
import ./readouts { Readout }
import ./recorder { Recorder }
import ./reports
import ./rescue
import ./session { Session, Stopped }
import ./space { Space }
import ./writer { Draft, Writer }

// These are the only calls by which the program changes a file.
claim never uses files except [
  files.read,
  io.lock,
  io.Folder.lock,
  io.Folder.open_to_edit,
  io.Folder.open_or_create,
  io.Folder.sync,
  io.Folder.open_to_write,
  io.Folder.create_new,
  io.Folder.rename,
  io.Folder.rename_new,
  io.Folder.remove,
  file_details.set_metadata,
  io.File.write_at,
  io.File.resize,
  io.File.sync,
  Disk.lock,
  Disk.reserve,
  Disk.truncate_and_reopen,
]

// These are whole names, so no path that leads to a sealed file is among them.
spec fn is_unsealed(name: Str) -> Bool {
  name == "dive.new" or name == "dive.blank" or name == "dive.open"
}

// A sealed file is never opened for writing, moved, replaced, removed or given another mode.
claim before io.Folder.open_to_write(_, name, _, _, _) { is_unsealed(name) }
claim before io.Folder.create_new(_, name, _, _, _) { is_unsealed(name) }
claim before io.Folder.rename(_, from, to, _, _) { is_unsealed(from) and is_unsealed(to) }
claim before io.Folder.rename_new(_, from, _, _, _) { is_unsealed(from) }
claim before io.Folder.remove(_, name, _) { is_unsealed(name) }
claim before file_details.set_metadata(_, name, _, _, _, _, _) { is_unsealed(name) }

// An open drive's file is never removed, and is only moved by being sealed.
claim before io.Folder.remove(_, name, _) { name != "dive.open" }
claim before io.Folder.rename(_, from, _, _, _) { from != "dive.open" }
claim before io.Folder.rename_new(_, _, to, _, _) { to == "dive.sealed" }

// Records only reach a drive by way of the functions that have claims about them.
claim never uses Writer.admit except [Recorder.add]
claim never uses Space.mark_written except [Writer.flush]
claim never uses Writer.hand_over except [Recorder.change_drive]
claim never uses Draft.commit except [recorder.start, rescue.carry_on, Writer.hand_over]

// Records one inspection dive across many small drives.
type Command =
  | prepare(drive: cli.File, Prepare)  // make an empty folder into a blank drive
  | start(bay: cli.File, name: Text, Start)  // begin a dive on the bay's first blank drive
  | record(bay: cli.File, Record)  // add the records on standard input to the bay's dive
  | finish(bay: cli.File, Finish)  // seal the open drive as the last of its dive
  | rescue(bay: cli.File, drive: cli.File)  // carry a dive on from its latest readable drive
  | show(drive: cli.File)  // describe a drive, from its opening and its index
  | read(drives: Drives, Read)  // check drives, and print their records with calibrated values
  | join(drives: Drives)  // print the whole dive, and name any drives that are missing

type Drives = List<cli.File> where it.size > 0

data Prepare {
  size: Text,         // the most that the drive may hold, as in 4096, 64K or 2G
  label: DriveName?,  // what's written on the drive, if that isn't its folder's name
}

data Start {
  overlap: OverlapCount = 8,  // how many records each drive repeats from the one before
}

data Record {
  wait: Duration?,     // give up if no blank drive has come after this long
  next_is_lost: Bool,  // undo an interrupted handoff, if nothing was recorded on its lost new drive
}

data Finish {
  next_is_lost: Bool,  // undo an interrupted handoff, if nothing was recorded on its lost new drive
}

data Read {
  section: Text?,  // print only this pipe section
}

Command is cli.Cli

table Outcome   | exit_code: u8 {
  done          | 0
  flawed        | 1
  failed        | 2
  out_of_drives | 3
}

fn prepare(drive: Path, folder_name: Str, options: Prepare) {
  capacity = parse_size(options.size)
    else fail Refused { message: "--size takes a size such as 4096, 64K or 2G" }
  name = options.label
    else name_of_folder(folder_name)
    else fail Refused { message: "the folder's name can't be a label, so give one with --label" }
  writer.prepare(drive, Label { tag: Tag { id: labels.random_id(), name }, capacity })
}

fn parse_size(text: Str) -> Size? { Size.of(try settings.SizeBase.binary.parse_size(text)) }

fn name_of_folder(path: Str) -> DriveName? {
  name = try path.split('/').filter(each => not each.is_empty()).last()
  if name is "." | ".." { none } else { DriveName.of(name) }
}

fn record(bay: Path, options: Record) -> Outcome {
  sockets.receive_signals([:int, :term, :hup], signals => {
    var session = Session(
      Recorder.resume(Bay.open(bay), options.next_is_lost),
      signals,
      options.wait else forever,
    )
    session.run()
    if session.flawed_lines > 0 { Outcome.flawed } else { Outcome.done }
  }) catch Stopped(reason) {
    match reason {
      :out_of_drives => Outcome.out_of_drives
      :signal(kind) => {
        Signals.exit_with_signal(kind)
        Outcome.failed
      }
    }
  }
}

fn print_values(paths: [Path], section: Text?) -> List<Text> {
  [path] = paths else return join.print_dive(paths, Readout(section))
  reports.print_records(drives.load(io.Folder.open_to_read(path)), section)
}

fn report_flaws(flaws: [Text]) -> Outcome {
  claim (result.exit_code == 0) == flaws.is_empty()

  for flaw in flaws { messages.warn(flaw) }
  if flaws.is_empty() { :done } else { :flawed }
}

fn run(command: Command) -> Outcome {
  match command {
    :prepare(drive, options) => prepare(drive.path(), drive.text(), options)
    :start(folder, name, options) => {
      var bay = Bay.open(folder.path())
      recorder.start(edit bay, Dive { id: labels.random_id(), name, overlap: options.overlap })
    }
    :record(bay, options) => return record(bay.path(), options)
    :finish(folder, options) => {
      var bay = Bay.open(folder.path())
      recorder.finish(edit bay, options.next_is_lost)
    }
    :rescue(folder, drive) => {
      var bay = Bay.open(folder.path())
      rescue.carry_on(edit bay, drive.path())
    }
    :show(drive) =>
      return report_flaws(reports.print_overview(io.Folder.open_to_read(drive.path())))
    :read(folders, options) =>
      return report_flaws(print_values(folders.map(each => each.path()), options.section))
    :join(folders) => return report_flaws(join.print_dive(folders.map(each => each.path())))
  }

  :done
}

fn main() -> u8 {
  command = cli.read<Command>("dive") catch e { return cli.report(e) }
  outcome = run(command) catch e {
    messages.warn("{e}")
    Outcome.failed
  }

  outcome.exit_code
}
