// Follows a stream's numbers past records that were lost before a rescue. The source may send those
// again. Numbers needn't be consecutive, so a jump among them can't be told from a loss.
import ./records { dive_start }
import ./setbacks { Loss }

// As the highest number that a lost record may have had, this means that any record may be lost.
pub const any_number = Int.max_value()

// Records may be lost after number `from`, up to number `to`.
pub data Jump { from: Loss, to: Loss }

pub data Trail {
  latest: Int = dive_start,      // the number that the stream has got to
  lost_up_to: Int = dive_start,  // the highest that a lost record may have had
}

pub spec fn Trail.has_nothing_lost(self) -> Bool {
  @lost_up_to == dive_start and @latest >= dive_start
}

pub fn Trail.note_lost_up_to(edit self, number: Int) { @lost_up_to = max(@lost_up_to, number) }

// Goes on to this number. Returns the jump if it passes one that a lost record may have had.
pub fn Trail.go_to(edit self, number: Int) -> Jump? {
  from = replace(edit @latest, number)
  if from < @lost_up_to and from + 1 < number {
    Jump { from, to: min(number - 1, @lost_up_to) }
  } else {
    none
  }
}
