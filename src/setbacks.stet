// What a drive's opening says of the rescues before it.
import bytes { Bytes }
import ./labels { Tag }
import ./openings { DriveNumber }
import ./records { Position }

// The drive's own records come after `boundary`. The rescue knew that they had got as far as
// `reached`, and they may have gone further.
pub data GivenUp { number: DriveNumber, tag: Tag, boundary: Position?, reached: Position? }

pub data Setbacks { given_up: List<GivenUp> = [] }

pub Setbacks is Bytes { is_saved = true }
