// The journal, which follows the pages in the file, and has every change since they were written.
//
//     mark  batch  mark  batch  …  mark
//
//     batch:   checksum (4)  size (4)  changes
//     change:  "R" and a car, or "X" and a car's id (8)
//              for a booked car, "B" or "H" and its pickup (8), and then the same car or id
//     mark:    "SYNC"  checksum (4)
//
// A mark is written only once all that's before it has been synced. So a bad batch with a mark
// after it is damage, and one with no mark after it is a write that a crash cut short. A crash can
// spoil a mark too, and since it holds no data, a bad one is passed over.
//
// A mark's checksum covers its offset. If bytes before it have been lost or added, it's no longer
// there, but it still tells how far the journal had been synced.
part proofs/journal

import ./cars { Car, CarId }
import ./journal_limit { furthest_mark, size_before_loss }
import ./layout { car_bytes }
import ./records {
  Damaged, car_record, checksum, checksum_bytes, checksum_of, eight_bytes, four_bytes,
}
import ./status { Status }

const mark_tag = "SYNC"
pub const mark_bytes = 8

// A batch's head is its checksum and then the size of its changes.
const batch_size_at = checksum_bytes
const batch_head_bytes = batch_size_at + 4

// ## The format, for proofs

pub spec fn mark_record(salt: u32, offset: Int) -> [u8] {
  claim result.size == mark_bytes

  mark_tag.bytes + four_bytes(checksum_of(salt, offset, mark_tag))
}

spec fn change_record(change: Status) -> [u8] {
  claim result.size > 0

  match change {
    :free(car) => ['R'] + car_record(car)
    :missing(id) => ['X'] + eight_bytes(id)
    :booked(pickup, car) => ['B'] + eight_bytes(pickup) + car_record(car)
    :booked_but_missing(pickup, id) => ['H'] + eight_bytes(pickup) + eight_bytes(id)
  }
}

spec fn body_of(changes: [Status]) -> [u8] { changes.flat_map(change_record) }

pub spec fn is_batch(changes: [Status]) -> Bool { 0 < body_of(changes).size < 1 << 32 }

pub spec fn are_batches(batches: [List<Status>]) -> Bool {
  every changes in batches { is_batch(changes) }
}

pub spec fn batch_record(salt: u32, offset: Int, changes: [Status]) -> [u8] {
  claim result.size == batch_head_bytes + body_of(changes).size

  checked = four_bytes(body_of(changes).size) + body_of(changes)
  four_bytes(checksum_of(salt, offset, checked)) + checked
}

// The journal of these batches, up to the place of its last mark.
pub spec fn batch_records(salt: u32, start: Int, batches: [List<Status>]) -> [u8] {
  last = batches.last() else return []
  earlier = batch_records(salt, start, batches[..batches.size - 1])
  end = start + earlier.size
  earlier + mark_record(salt, end) + batch_record(salt, end + mark_bytes, last)
}

pub spec fn whole_journal(salt: u32, start: Int, batches: [List<Status>]) -> [u8] {
  records = batch_records(salt, start, batches)
  records + mark_record(salt, start + records.size)
}

// What a commit adds to a file that ends at `offset`.
pub spec fn commit_records(salt: u32, offset: Int, changes: [Status]) -> [u8] {
  record = batch_record(salt, offset, changes)
  record + mark_record(salt, offset + record.size)
}

pub spec fn all_changes(batches: [List<Status>]) -> [Status] {
  batches.flat_map(changes => changes)
}

// True if `bytes` have these batches, and then end before another one is complete.
pub spec fn has_batches(salt: u32, start: Int, bytes: [u8], batches: [List<Status>]) -> Bool {
  whole = batch_records(salt, start, batches)
  are_batches(batches) and whole.is_prefix_of(bytes) and is_cut_short(bytes[whole.size..])
}

// True if what follows a mark is too short for the batch that it begins, if it begins one.
spec fn is_cut_short(rest: [u8]) -> Bool {
  body_at = mark_bytes + batch_head_bytes
  rest.size < body_at or rest.size < body_at + rest.load_le32(mark_bytes + batch_size_at)
}

// True if the bytes include a mark that this file could have had after `end`.
pub spec fn has_later_mark(salt: u32, start: Int, bytes: [u8], end: Int) -> Bool {
  any at in 0..bytes.size, offset in end + 1..=size_before_loss(start + bytes.size) {
    start + at >= end - mark_bytes and appears_at(bytes, mark_record(salt, offset), at)
  }
}

// ## Writing and reading

pub fn mark(salt: u32, offset: Size) -> List<u8> {
  claim result == mark_record(salt, offset)

  concat([mark_tag, checksum(salt, offset, mark_tag).le_bytes()])
}

// The changes count all together or not at all.
pub fn batch(salt: u32, offset: Size, changes: [Status]) -> List<u8> {
  claim result == batch_record(salt, offset, changes)
  claim changes.is_empty() or is_batch(changes)

  var out = List.filled(batch_head_bytes, u8(0))
  for at, change in changes {
    invariant out.size >= batch_head_bytes and out[batch_head_bytes..] == body_of(changes[..at])

    put_change(edit out, change)
  }

  out.store_le32(batch_size_at, u32(out.size - batch_head_bytes))
  out.store_le32(0, checksum(salt, offset, out[checksum_bytes..]))
  out
}

fn put_change(edit out: List<u8>, change: Status) {
  claim out == old out + change_record(change)

  out.push(match change {
    :free(_) => 'R'
    :missing(_) => 'X'
    :booked(_, _) => 'B'
    :booked_but_missing(_, _) => 'H'
  })

  if change.pickup() is some(pickup) { records.put_i64(edit out, pickup) }
  match change.entry() {
    some(car) => records.put_car(edit out, car)
    none => records.put_i64(edit out, change.car_id())
  }
}

// `end` is the offset after the last whole batch, where its mark goes. The journal `is_clean` if
// that mark is there and nothing follows it.
pub data Contents { changes: List<Status>, end: Size, is_clean: Bool }

// `bytes` are the file's, from the place of a mark at `start` to its end.
pub fn read(salt: u32, start: Size, bytes: [u8]) -> Contents {
  // A journal that was written to its end reads back as all its changes, in order.
  claim every batches: List<List<Status>> {
    if are_batches(batches) and bytes == whole_journal(salt, start, batches) {
      succeeds and result.changes == all_changes(batches) and result.is_clean
    }
  }

  // One that was cut short gives just its whole batches. It's only refused if its torn end
  // happens to have a mark's bytes inside it.
  claim every batches: List<List<Status>> {
    if has_batches(salt, start, bytes, batches) {
      size = batch_records(salt, start, batches).size
      if succeeds {
        result.changes == all_changes(batches) and result.end == start + size
      } else {
        has_later_mark(salt, start, bytes, start + size)
      }
    }
  }

  // Whatever the other bytes are, if the last mark is intact, all that it vouched for is read.
  claim every offset in 0..=size_before_loss(start + bytes.size) {
    if succeeds and bytes.ends_with(mark_record(salt, offset)) {
      offset <= result.end or result.is_clean
    }
  }

  claim if succeeds {
    start <= result.end <= start + bytes.size
      and result.is_clean == (bytes[result.end - start..] == mark_record(salt, result.end))
  }

  var changes = List<Status>(), at: Size = 0
  spec var count = 0
  while batch_at(salt, start, bytes, at + mark_bytes) is some(body) {
    invariant every batches: List<List<Status>> {
      if has_batches(salt, start, bytes, batches) {
        count <= batches.size
          and at == batch_records(salt, start, batches[..count]).size
          and changes == all_changes(batches[..count])
      }
    }

    prove every batches: List<List<Status>> {
      if has_batches(salt, start, bytes, batches) {
        count < batches.size
          and body == body_of(batches[count])
          and batch_records(salt, start, batches[..count + 1]).size
            == at + mark_bytes + batch_head_bytes + body.size
          and all_changes(batches[..count + 1]) == changes + batches[count]
      }
    } by {
      if has_batches(salt, start, bytes, batches) and count < batches.size {
        next_batch(salt, start, bytes, batches, count)
      }
    }

    changes.append(read_changes(body) else fail Damaged { offset: start + at })
    at += mark_bytes + batch_head_bytes + body.size
    spec count += 1
  }

  prove every batches: List<List<Status>> {
    if has_batches(salt, start, bytes, batches) { batches[..count] == batches }
  } by {
    if has_batches(salt, start, bytes, batches) and count < batches.size {
      next_batch(salt, start, bytes, batches, count)
    }
  }

  end = start + at
  is_clean = bytes[at..] == mark(salt, end)
  if not is_clean and was_synced_past(salt, start, bytes, end) { fail Damaged { offset: end } }
  Contents { changes, end, is_clean }
}

// True if a mark shows that the journal went on after `end`, where its whole batches stop.
fn was_synced_past(salt: u32, start: Size, bytes: [u8], end: Size) -> Bool {
  require start <= end <= start + bytes.size
  claim if result { has_later_mark(salt, start, bytes, end) }
  claim every offset in end + 1..=size_before_loss(start + bytes.size) {
    if bytes.ends_with(mark_record(salt, offset)) { result }
  }

  if ends_with_later_mark(salt, start, bytes, end) { return true }

  from = end - start
  rest = bytes[from..]
  tags = rest.find_all_bytes(mark_tag).filter(at => at + mark_bytes <= rest.size)
  for at in tags {
    if at > 0 and rest[at..].starts_with(mark(salt, end + at)) {
      prove appears_at(bytes, mark_record(salt, end + at), from + at)
      return true
    }
  }

  // A torn write can show a mark of an older file, and now and then that passes for one that has
  // moved. So if the file doesn't end with it, the mark before it has to have moved just as far.
  [.., previous, last] = tags[..] else return false
  offset = later_offset(salt, start, bytes, end, from + last) else return false
  previous_offset = Size.of(offset - (last - previous)) else return false
  rest[previous..].starts_with(mark(salt, previous_offset))
}

// `bytes` are the file's, from `start` to its end.
pub fn ends_with_later_mark(salt: u32, start: Size, bytes: [u8], end: Size) -> Bool {
  require end <= start + bytes.size

  bytes.size >= mark_bytes
    and later_offset(salt, start, bytes, end, bytes.size - mark_bytes) is not none
}

// If the bytes at `at` are a mark that was written after `end`, returns the offset that it had.
fn later_offset(salt: u32, start: Size, bytes: [u8], end: Size, at: Size) -> Size? {
  require end - start - mark_bytes <= at <= bytes.size - mark_bytes
  claim if result is none {
    every offset in end + 1..=size_before_loss(start + bytes.size) {
      not appears_at(bytes, mark_record(salt, offset), at)
    }
  } else {
    has_later_mark(salt, start, bytes, end)
  }

  if not bytes[at..].starts_with(mark_tag) { return none }
  for offset in end + 1..=furthest_mark(start + bytes.size) {
    if bytes.load_le32(at + mark_tag.size) == checksum(salt, offset, mark_tag) {
      prove appears_at(bytes, mark_record(salt, offset), at)
      return offset
    }
  }

  none
}

// Reads one batch, which has to fill `bytes`.
pub fn read_batch(salt: u32, offset: Size, bytes: [u8]) -> List<Status>? {
  claim every changes: List<Status> {
    if is_batch(changes) and bytes == batch_record(salt, offset, changes) { result == changes }
  }

  body = try batch_at(salt, offset, bytes, 0)
  if batch_head_bytes + body.size == bytes.size { read_changes(body) } else { none }
}

// Returns the bytes of the batch's changes, if all of it is there and intact.
fn batch_at(salt: u32, start: Size, bytes: [u8], at: Size) -> [u8]? {
  claim if result is some(body) {
    at + batch_head_bytes + body.size <= bytes.size
      and body.size == bytes.load_le32(at + batch_size_at)
  }

  claim every changes: List<Status> {
    if is_batch(changes) and appears_at(bytes, batch_record(salt, start + at, changes), at) {
      result == body_of(changes)
    }
  }

  size = Int(try bytes.le32(at + batch_size_at))
  checked = try bytes.slice(at + checksum_bytes, at + batch_head_bytes + size)
  if size == 0 or bytes.load_le32(at) != checksum(salt, start + at, checked) { return none }
  checked[batch_head_bytes - checksum_bytes..]
}

fn read_changes(bytes: [u8]) -> List<Status>? {
  claim every written: List<Status> {
    if bytes == body_of(written) { result == written }
  }

  var changes = List<Status>(), at = 0
  while at < bytes.size {
    invariant every written: List<Status> {
      if bytes == body_of(written) {
        changes.size <= written.size
          and changes == written[..changes.size]
          and bytes[at..] == body_of(written[changes.size..])
      }
    }

    prove every written: List<Status> {
      if bytes == body_of(written) {
        changes.size < written.size and {
          record = change_record(written[changes.size])
          record.is_prefix_of(bytes[at..])
            and bytes[at + record.size..] == body_of(written[changes.size + 1..])
        }
      }
    } by {
      if bytes == body_of(written) { next_change(bytes, at, written, changes.size) }
    }

    (change, size) = try read_change(bytes[at..])
    changes.push(change)
    at += size
  }

  changes
}

// Returns the change that `bytes` begin with, and its size.
fn read_change(bytes: [u8]) -> (Status, Size)? {
  claim if result is some((_, size)) { size <= bytes.size }
  claim every written: Status {
    if change_record(written).is_prefix_of(bytes) {
      result is some((change, size)) and change == written and size == change_record(written).size
    }
  }

  match try bytes.first() {
    'R' => (:free(try car_at(bytes, 1)), 1 + car_bytes)
    'X' => (:missing(try id_at(bytes, 1)), 9)
    'B' => (:booked(try id_at(bytes, 1), try car_at(bytes, 9)), 9 + car_bytes)
    'H' => (:booked_but_missing(try id_at(bytes, 1), try id_at(bytes, 9)), 17)
    else => none
  }
}

fn car_at(bytes: [u8], at: Size) -> Car? { records.read_car(try bytes.slice(at, at + car_bytes)) }

// A pickup's number has the range of a car's id.
fn id_at(bytes: [u8], at: Size) -> CarId? {
  CarId.of(records.i64_at(try bytes.slice(at, at + 8), 0))
}

// ## What a kill can leave

// A commit that stops after any number of bytes keeps every earlier batch, and all or none of its
// own. If it doesn't stop, the journal is whole again.
pub proof fn commit_is_atomic(
  salt: u32,
  start: Int,
  batches: [List<Status>],
  changes: List<Status>,
  size: Int,
) {
  require are_batches(batches), is_batch(changes)

  spec earlier = whole_journal(salt, start, batches)
  spec added = commit_records(salt, start + earlier.size, changes)
  claim earlier + added == whole_journal(salt, start, batches + [changes])
  claim if 0 <= size <= added.size {
    kept = if size < added.size - mark_bytes { batches } else { batches + [changes] }
    has_batches(salt, start, earlier + added[..size], kept)
  }
}

// A journal that's cut at any byte has some number of its first batches, and no part of another.
pub proof fn cut_anywhere(salt: u32, start: Int, batches: [List<Status>], bytes: [u8]) {
  require are_batches(batches), bytes.is_prefix_of(whole_journal(salt, start, batches))
  claim any count in 0..=batches.size { has_batches(salt, start, bytes, batches[..count]) }

  if batches.last() is some(last) {
    rest = batches[..batches.size - 1]
    earlier = whole_journal(salt, start, rest)
    prove rest + [last] == batches and batches[..batches.size] == batches
    commit_is_atomic(salt, start, rest, last, bytes.size - earlier.size)
    if bytes.size <= earlier.size {
      cut_anywhere(salt, start, rest, bytes)
    } else {
      prove bytes
        == earlier + commit_records(salt, start + earlier.size, last)[..bytes.size - earlier.size]
    }
  }
}
