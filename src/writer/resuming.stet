// Goes on with a drive that an earlier run left open.
part of writer

// Takes up an open drive where an earlier run left it, however that run ended. When this returns,
// all the records that it found are on the disk, and so are their receipt and the drive's being
// open.
pub fn resume(path: Path) -> Writer {
  claim if succeeds {
    result.space.waiting.is_empty() and io.File.sync returned _ and io.Folder.sync returned _
  }

  // Nothing but a receipt is erased before the end of the last whole batch.
  claim before io.File.resize(_, size) { last Drive.scan returned end and size >= end }
  claim before io.File.write_at(_, at, data) {
    (last Drive.scan returned end and at >= end) or any drives.load returned drive {
      drive.receipts is some(its) and its.is_place_of(at, data.size)
    }
  }

  // A receipt never gets to the disk before its records, and only counts once it's there.
  claim if succeeds {
    last write_receipt returned issued and issued == result.receipts
  }

  claim before write_receipt(_, _, _, _) { io.File.sync returned _ }

  held = hold_open(path) catch io.Error(cause) {
    if cause.reason is :other { fail ReadFailure { cause } }
    fail cause
  }

  drive = drives.load(held.folder) catch io.Error(cause) { fail ReadFailure { cause } }
  Survivors { tail, builder, end, .. } = survivors.replay(drive, _ => fail needs_rescue(drive))
  var space = Space.of(drive.label.capacity, end, builder)
    else fail Refused { message: "{drive.title()} holds more than its label allows" }

  // What follows the last batch is erased, without ever giving up the blocks that the index needs.
  held.file.resize(end + space.index_room)
  held.file.write_at(end, List.filled(space.index_room, u8(0)))
  reserve(held.file, space.capacity) catch io.Error { reason: :full, .. } { space.give_up_free() }
  held.file.sync()
  held.folder.sync()

  // A receipt that seems to be there is written again, since its sync may have failed.
  issued = write_receipt(held.file, drive.label, drive.receipts, tail.latest())
  Writer {
    held,
    label: drive.label,
    opening: drive.opening,
    space,
    tail,
    carried: drive.opening.section_name() else "",
    receipts: issued,
  }
}

fn damaged(drive: Drive) -> Refused {
  Refused { message: "{drive.title()} is damaged, so it's left as it is" }
}

fn needs_rescue(drive: Drive) -> Refused {
  Refused { message: "{damaged(drive)}: carry the dive on with `dive rescue`" }
}
