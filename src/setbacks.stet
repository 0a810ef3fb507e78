// What a drive's opening says of the rescues before it.
import bytes { Bytes }
import ./labels { Tag }
import ./openings { DriveNumber }
import ./records { Position }

// The drive's own records come after `boundary`. The rescue knew that they had got as far as
// `reached`, and they may have gone further.
pub data GivenUp { number: DriveNumber, tag: Tag, boundary: Position?, reached: Position? }

// A place where records count as lost: the number of the last survivor before it, or `dive_start`.
pub type Loss = Int where it >= records.dive_start

pub data Setbacks { given_up: List<GivenUp> = [], losses: List<Loss> = [] }

pub Setbacks is Bytes { is_saved = true }

pub fn Setbacks.note_of(self, number: Int, tag: Tag) -> GivenUp? {
  @given_up.first_where(each => each.number == number and each.tag == tag)
}

// A stranger has no number of its own, so it's saved as a copy of the note with another tag. Only
// this and `has_stranger` rely on that.
pub fn Setbacks.give_up(edit self, note: GivenUp, strangers: [Tag]) {
  for tag in [note.tag] + strangers { @given_up.push(GivenUp { ..note, tag }) }
}

// Says whether the rescue that gave up this drive gave up a stranger too.
pub fn Setbacks.has_stranger(self, number: Int) -> Bool {
  @given_up.count(each => each.number == number) > 1
}

// The rescues knew of saved records up to this number. Those after a rescue's last survivor are
// lost.
pub fn Setbacks.lost_up_to(self) -> Int {
  @given_up.filter_map(each => each.reached?.number).max() else records.dive_start
}

pub fn Setbacks.has_loss_after(self, number: Int) -> Bool { @losses.any(loss => number <= loss) }

pub fn Setbacks.has_loss_between(self, earlier: Int, later: Int) -> Bool {
  @losses.any(loss => earlier <= loss < later)
}

// Returns what still matters to an opening that remembers the drives from `first_drive` on, and
// whose overlap begins at `first_record`. To keep it all would in time fill a small drive.
pub fn Setbacks.since(self, first_drive: Int, first_record: Int) -> Setbacks {
  // Whatever came before a loss still does, and nothing else.
  claim every number: Int { result.has_loss_after(number) == @has_loss_after(number) }

  // Each record from the overlap on is cut off by a loss from just the records that it was.
  claim every earlier: Int {
    every later: Int {
      if later >= first_record {
        result.has_loss_between(earlier, later) == @has_loss_between(earlier, later)
      }
    }
  }

  var losses = @losses.filter(loss => loss >= first_record)
  if @losses.filter(loss => loss < first_record).max() is some(latest) { losses.insert(0, latest) }
  Setbacks { given_up: @given_up.filter(each => each.number >= first_drive), losses }
}
