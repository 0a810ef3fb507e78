// Decides what fits on a drive, and where in its file each frame goes.
import ./frames
import ./indexes { Ending, Index, IndexBuilder, Stored }
import ./records { Record }

// A closed file ends with the offset of its index.
pub const trailer_size = 8

const empty_index_room = frames.header_size + indexes.ending_size + trailer_size

pub data Write { at: Size, bytes: List<u8> }

pub type Space {
  pub readonly capacity: Size,
  pub readonly end: Size,        // where the next frame goes
  pub readonly batch: List<u8>,  // the lines that have been admitted, and aren't in a frame yet
  pub readonly index: IndexBuilder,
  pub readonly index_room: Int,
  largest_section: Size,
  pub readonly written: ProofOnly<List<Record>>,  // the records in the frames before `end`
  pub readonly waiting: ProofOnly<List<Record>> = proof_only([]),  // those in the batch
}
  claim @batch == records.lines_of(@waiting) and @batch.is_empty() == @waiting.is_empty()
  claim identical(@index.records, @written + @waiting)
  claim @index_room
    == empty_index_room + @index.sections.sum(each => indexes.section_overhead + each.name.size)

  // Room for the closing index is always held back.
  claim @end + framed_size(@batch) + @index_room <= @capacity

  claim every each in @index.sections { each.size <= @largest_section }
  claim @largest_section == 0 or any each in @index.sections { each.size == @largest_section }

fn framed_size(batch: [u8]) -> Int {
  if batch.is_empty() { 0 } else { frames.header_size + batch.size }
}

// Returns the space of a file whose frames reach `end`, or none if its index wouldn't fit.
pub fn Space.of(
  capacity: Size,
  end: Size,
  take index: IndexBuilder = IndexBuilder.empty(),
) -> Space? {
  sections = index.sections
  index_room = empty_index_room + sections.sum(each => indexes.section_overhead + each.name.size)
  if end + index_room > capacity { return none }
  largest_section = sections.map(each => each.size).max() else 0
  written = index.records
  Space { capacity, end, batch: [], index, index_room, largest_section, written }
}

// The bytes that are neither used nor held back.
pub fn Space.free(self) -> Int { @capacity - @end - framed_size(@batch) - @index_room }

// Makes the drive full, as when its disk turns out to have less room than its label says.
pub fn Space.give_up_free(edit self) { @capacity -= @free() }

// The bytes that this record would take, with any that it adds to the index. `carried` names the
// section that the drive began in.
pub fn Space.cost(self, record: Record, carried: Str) -> Int {
  entry = if indexes.new_entry(@index.sections, record, carried) is some(name) {
    indexes.section_overhead + name.size
  } else {
    0
  }

  @place_for(record).size + entry
}

fn Space.place_for(self, record: Record) -> Stored {
  header = if @batch.is_empty() { frames.header_size } else { 0 }
  Stored { offset: @end, size: header + record.line.size + 1 }
}

// Adds the record to the batch. Returns false, and changes nothing, if it doesn't fit.
pub fn Space.admit(edit self, record: Record, carried: Str) -> Bool {
  claim result == ((old self).cost(record, carried) <= (old self).free())
  claim if result { @batch == old @batch + record.line + ['\n'] }
  claim if result { identical(@waiting, old @waiting + [record]) }
  claim identical(@written, old @written)
  claim if not result { identical(self, old self) }

  if @cost(record, carried) > @free() { return false }
  stored = @place_for(record)
  if indexes.new_entry(@index.sections, record, carried) is some(name) {
    @index_room += indexes.section_overhead + name.size
  }

  @index.enter(record, carried, stored)
  @largest_section = max(@largest_section, @index.sections[@index.sections.size - 1].size)
  @batch.extend(record.line)
  @batch.push('\n')
  @waiting = proof_only(@waiting + [record])
  true
}

// Returns the frame that holds the batch, or none if the batch is empty.
pub fn Space.batch_frame(self, key: u64) -> Write? {
  claim (result is none) == @batch.is_empty()

  // A batch follows the frames before it, and stays out of the index's room.
  claim if result is some(write) {
    write.at == @end
      and write.bytes.size == framed_size(@batch)
      and write.at + write.bytes.size + @index_room <= @capacity
  }

  if @batch.is_empty() { return none }
  Write { at: @end, bytes: frames.encode(:batch, key, @end, @batch) }
}

// Notes that the batch's frame is on the disk, and begins another.
pub fn Space.mark_written(edit self) {
  claim @end == old @end + framed_size(old @batch) and @batch.is_empty()
  claim identical(@written, old @written + old @waiting)

  @end += framed_size(@batch)
  @batch.clear()
  @written = proof_only(@written + @waiting)
  @waiting = proof_only([])
}

// Returns the index and the trailer, which end the file.
pub fn Space.closing(self, key: u64, ending: Ending) -> Write {
  require @batch.is_empty()

  // However the drive ends, its index fits, and takes just the room that was held back.
  claim result.bytes.size == @index_room
  claim result.at == @end and result.at + result.bytes.size <= @capacity

  var bytes = frames.encode(:index, key, @end, Index { sections: @index.sections, ending }.encode())
  bytes.put_le64(u64(@end))
  Write { at: @end, bytes }
}

// At a section marker, says whether to change drives now so as not to split the new section. Its
// size isn't known yet, so it's taken to be a quarter larger than any on this drive.
pub fn Space.prefers_change(self) -> Bool {
  claim if not @index.sections.is_empty() {
    result
      == (2 * @free() < @capacity
        and any each in @index.sections { @free() < each.size * 5 / 4 + indexes.section_overhead })
  }

  // However large its sections are, no drive goes ashore early while it's half empty.
  claim if result { 2 * @free() < @capacity }

  // If the drive stays, a section like any on it won't be split, unless it needs over half a drive.
  claim if not result {
    every each in @index.sections {
      needed = each.size + indexes.section_overhead
      needed <= @free() or 2 * needed > @capacity
    }
  }

  expected = @largest_section + @largest_section / 4 + indexes.section_overhead
  2 * @free() < @capacity and @free() < expected
}
