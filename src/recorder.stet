// Takes a dive from drive to drive.
import ./bays { Bay }
import ./messages { Refused, announce }
import ./openings { Dive, Opening }

// Opens the first drive of a new dive. Recording never does so by itself, since it couldn't tell a
// new dive from one whose open drive has been pulled out.
pub fn start(edit bay: Bay, dive: Dive) {
  for (name, stage) in bay.drives() {
    if stage is :open {
      fail Refused { message: "{name} is still open: finish its dive first" }
    }
  }

  draft = bay.draft(none, _ => Opening { dive, number: 1 })
    else fail Refused { message: "the bay has no blank drive to start on" }
  announce("opened {draft.commit().title()}")
}
