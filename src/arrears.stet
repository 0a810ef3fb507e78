// Follows a listing past the records that a drive had saved before a rescue, and that the source
// may not have sent again.
import ./openings { Opening }
import ./setbacks { Loss, dive_start }

// `latest` is the number that the listing has got to. Any up to `lost_up_to` may be that of a saved
// record which can't be read.
pub type Arrears { latest: Int = dive_start, lost_up_to: Int = dive_start }

pub spec fn Arrears.are_none(self) -> Bool { @lost_up_to == dive_start and @latest >= dive_start }

pub fn Arrears.new() -> Arrears {
  claim result.are_none()

  Arrears {}
}

pub fn Arrears.note_lost_up_to(edit self, number: Int) { @lost_up_to = max(@lost_up_to, number) }

// Goes on to this record. Returns the loss if it may have skipped a saved one.
pub fn Arrears.go_to(edit self, number: Int) -> Loss? {
  claim if (old self).are_none() { result is none and @are_none() }

  previous = replace(edit @latest, max(@latest, number))
  if setbacks.skips_lost(previous, number, @lost_up_to) {
    min(number - 1, @lost_up_to)
  } else {
    none
  }
}

// Goes on to where this drive begins, past any that are absent. Returns the latest loss.
pub fn Arrears.go_to_start(edit self, opening: Opening) -> Loss? {
  var loss: Loss? = none
  for span in opening.earlier.filter_map(each => each.span) {
    if span.count - 1 == span.last.number - span.first.number {
      loss = @go_to(span.first.number) else loss
      @latest = max(@latest, span.last.number)
    }
  }

  boundary = opening.boundary() else return loss
  @go_to(boundary.number) else loss
}
