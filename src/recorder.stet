// Takes a dive from drive to drive.
import ./bays { Bay }
import ./drives
import ./folders
import ./messages { Refused, announce }
import ./openings { Arrival, Dive, Opening }
import ./records { Record, RecordNumber }
import ./recovery
import ./surveys
import ./writer { Writer }

// Opens the first drive of a new dive. Recording never does so by itself, since it couldn't tell a
// new dive from one whose open drive has been pulled out.
pub fn start(edit bay: Bay, dive: Dive) {
  claim before writer.Draft.commit(first) {
    identical(first.drive.opening, Opening { dive, number: 1 })
  }

  check_start(edit bay)
  draft = bay.draft(none, _ => Opening { dive, number: 1 })
    else fail Refused { message: "the bay has no blank drive to start on" }
  announce("opened {draft.commit().title()}")
}

// Refuses a new dive while the bay has an open drive that the last one may still be on.
fn check_start(edit bay: Bay) {
  if not bay.names().any(name => folders.is_open_in_bay(bay.path_of(name)) else true) { return }

  found = surveys.survey(edit bay)
  found.pass_over_unreadable(edit bay)
  for drive in found.open {
    if not found.is_given_up(drive) {
      fail Refused { message: "{drive.name} is still open: finish its dive first" }
    }

    bay.pass_over(drive.name, drives.was_given_up(drive.role.number, drive.summary.tag))
  }
}

// Ends the bay's dive.
pub fn finish(edit bay: Bay, is_next_lost: Bool) {
  drive = recovery.recover(edit bay, is_next_lost) else return
  ended = drive.summary()
  drive.finish()
  announce("sealed {drives.describe(ended)}")
}

pub type Recorder { bay: Bay, drive: Writer, acknowledged: RecordNumber? = none }

// Goes on with the bay's dive, and tells the source how far that has got.
pub fn Recorder.resume(take bay: Bay, is_next_lost: Bool) -> Recorder {
  drive = recovery.recover(edit bay, is_next_lost)
    else fail Refused { message: "the dive is finished" }
  announce("recording on {drive.title()}")
  var recorder = Recorder { bay, drive }
  recorder.save()
  recorder
}

pub fn Recorder.drive_title(self) -> Text { @drive.title() }
pub fn Recorder.classify(self, record: Record) -> Arrival { @drive.tail.classify(record) }
pub fn Recorder.last_number(self) -> RecordNumber? { @drive.tail.last_number() }

// Returns false if the drive is full, and the bay has no other for the record.
pub fn Recorder.add(edit self, record: Record) -> Bool {
  require @classify(record) is :fresh

  // The record is taken just once, or not at all if this returns false.
  claim before Writer.admit(_, admitted) {
    identical(admitted, record) and Writer.admit never returned true
  }

  claim if succeeds { result == Writer.admit returned true }

  // Where a change is due at a section marker, it's tried before the marker is taken.
  spec is_change_due = record.event is :section(_) and (old @drive.space).prefers_change()
  claim before Writer.admit(_, _) {
    if is_change_due { Recorder.change_drive returned _ }
  }

  // Anywhere else, only a drive that has no room for the record is changed.
  claim before Recorder.change_drive(_, _) { is_change_due or last Writer.admit returned false }

  if record.event is :section(_) and @drive.space.prefers_change() { _ = @change_drive(record) }
  while not @drive.admit(record) {
    invariant @classify(record) is :fresh

    if not @change_drive(record) { return false }
  }

  true
}

// Hands over to a blank drive that has room for `first`. Returns false if the bay has none.
fn Recorder.change_drive(edit self, first: Record) -> Bool {
  claim before Writer.hand_over(drive, next) { drive.is_continued_by(next.drive.opening) }
  claim if succeeds and result { Writer.hand_over returned _ }
  claim if succeeds and not result { Bay.draft returned none }
  claim if succeeds { @last_number() == (old self).last_number() }
  claim if succeeds and (old self).classify(first) is :fresh { @classify(first) is :fresh }

  ended = @drive.summary()
  next = @bay.draft(first, capacity => @drive.next_opening(capacity)) else return false
  prove @drive.is_continued_by(next.drive.opening)
  @save()
  @drive.hand_over(next)
  announce("sealed {drives.describe(ended)}")
  announce("recording on {@drive.title()}")
  true
}

// Puts every record so far on the disk, and only then tells the source that it may forget them.
pub fn Recorder.save(edit self) {
  claim identical(@drive.opening, old @drive.opening) and @drive.label == old @drive.label
  claim identical(@drive.owned(), (old @drive).owned())

  // The N of `saved N` is the latest record in the drive's file, and no record is still waiting.
  claim before announce(message) {
    any Writer.flush(drive) returned _ {
      drive.space.waiting.is_empty()
        and drive.last_written() is some(record)
        and message == "saved {record.at.number}"
    }
  }

  // The source is told, unless it knows already.
  claim if succeeds and @drive.last_written() is some(record) {
    @acknowledged == record.at.number
      and (@acknowledged == old @acknowledged or announce returned _)
  }

  @drive.flush()
  if @last_number() is some(last) and @acknowledged != last {
    announce("saved {last}")
    @acknowledged = last
  }
}
