// The journal's marks, and how they tell damage from a crash.
//
//     mark:  "SYNC"  checksum (4)
//
// A mark is written only once all that's before it has been synced, and a crash only spoils what
// hasn't been. So say that the journal's whole batches stop at the offset `end`. If the file has a
// mark that was written after `end`, it's damaged. If it has none, a crash cut a write short.
import ./journal_limit { furthest_mark, size_before_loss }
import ./records { checksum, checksum_of, four_bytes }

const mark_tag = "SYNC"
pub const mark_bytes = 8

pub fn mark(salt: u32, offset: Size) -> List<u8> {
  claim result == mark_record(salt, offset)

  concat([mark_tag, checksum(salt, offset, mark_tag).le_bytes()])
}

// The bytes of the file that has this salt, from the offset `start` to its end.
pub data Tail { salt: u32, start: Size, bytes: [u8] }

// True if a mark shows that the journal went on after `end`, and so is damaged.
pub fn Tail.was_synced_past(self, end: Size) -> Bool {
  require @start <= end <= @start + @bytes.size
  claim if result { @has_later_mark(end) }
  claim every offset in end + 1..=size_before_loss(@start + @bytes.size) {
    if @bytes.ends_with(mark_record(@salt, offset)) { result }
  }

  @ends_with_later_mark(end) or @has_later_mark_in_place(end) or @has_two_moved_marks(end)
}

// This finds any damage that left the file's end intact, even if bytes were lost or added.
fn Tail.ends_with_later_mark(self, end: Size) -> Bool {
  @bytes.size >= mark_bytes and @original_offset(@bytes.size - mark_bytes, end) is not none
}

// If the end is torn as well, this still finds bytes that were changed, since they move no mark.
fn Tail.has_later_mark_in_place(self, end: Size) -> Bool {
  claim if result { @has_later_mark(end) }

  for at in @possible_marks(end) {
    offset = @start + at
    if offset > end and @bytes[at..].starts_with(mark(@salt, offset)) {
      prove appears_at(@bytes, mark_record(@salt, offset), at)
      return true
    }
  }

  false
}

// If the end is torn, and bytes were lost or added too, one moved mark isn't enough. A torn write
// can show a mark of an older file, and now and then that passes for one that has moved. So the
// last two marks have to have moved equally far.
fn Tail.has_two_moved_marks(self, end: Size) -> Bool {
  places = @possible_marks(end)
  [.., previous, last] = places[..] else return false
  offset = @original_offset(last, end) else return false
  previous_offset = Size.of(offset - (last - previous)) else return false
  @bytes[previous..].starts_with(mark(@salt, previous_offset))
}

// Each place in the bytes, from the offset `end` on, that has a mark's tag and room for its
// checksum.
fn Tail.possible_marks(self, end: Size) -> List<Int> {
  from = end - @start
  tags = @bytes[from..].find_all_bytes(mark_tag).map(at => from + at)
  tags.filter(at => at + mark_bytes <= @bytes.size)
}

// If the bytes at `at` are a mark that was written after `end`, returns the offset that it had.
//
// A mark moves when bytes before it are lost or added. It doesn't store its offset, but its
// checksum covers that, so this tries each one that it could have had. There are over a million,
// but they're only tried for a journal that doesn't end cleanly.
fn Tail.original_offset(self, at: Size, end: Size) -> Size? {
  require end - @start - mark_bytes <= at <= @bytes.size - mark_bytes
  claim if result is none {
    every offset in end + 1..=size_before_loss(@start + @bytes.size) {
      not appears_at(@bytes, mark_record(@salt, offset), at)
    }
  } else {
    @has_later_mark(end)
  }

  if not @bytes[at..].starts_with(mark_tag) { return none }
  for offset in end + 1..=furthest_mark(@start + @bytes.size) {
    if @bytes.load_le32(at + mark_tag.size) == checksum(@salt, offset, mark_tag) {
      prove appears_at(@bytes, mark_record(@salt, offset), at)
      return offset
    }
  }

  none
}

// ## For proofs

pub spec fn mark_record(salt: u32, offset: Int) -> [u8] {
  claim result.size == mark_bytes

  mark_tag.bytes + four_bytes(checksum_of(salt, offset, mark_tag))
}

// True if the bytes include a mark that this file could have had after `end`.
pub spec fn Tail.has_later_mark(self, end: Int) -> Bool {
  any at in 0..@bytes.size, offset in end + 1..=size_before_loss(@start + @bytes.size) {
    @start + at >= end - mark_bytes and appears_at(@bytes, mark_record(@salt, offset), at)
  }
}
