// The journal, which follows the pages in the file, and has every change since they were written.
//
//     mark  batch  mark  batch  …  mark
//
//     batch:   checksum (4)  size (4)  changes
//     change:  "R" and a car, or "X" and a car's id (8)
//              for a booked car, "B" or "H" and its pickup (8), and then the same car or id
//
// A mark says that all before it has been synced (marks.stet). A crash can spoil a mark too, and
// since it holds no data, a bad one between two batches is passed over.
part proofs/journal

import ./cars { Car, CarId }
import ./journal_limit { size_before_loss }
import ./layout { car_bytes }
import ./marks { Tail, mark, mark_bytes, mark_record }
import ./records {
  Damaged, car_record, checksum, checksum_bytes, checksum_of, eight_bytes, four_bytes,
}
import ./status { Status }

// A batch's head is its checksum and then the size of its changes.
const batch_size_at = checksum_bytes
const batch_head_bytes = batch_size_at + 4

// ## The format, for proofs

spec fn change_record(change: Status) -> [u8] {
  claim result.size > 0

  match change {
    :free(car) => ['R'] + car_record(car)
    :missing(id) => ['X'] + eight_bytes(id)
    :booked(pickup, car) => ['B'] + eight_bytes(pickup) + car_record(car)
    :booked_but_missing(pickup, id) => ['H'] + eight_bytes(pickup) + eight_bytes(id)
  }
}

spec fn body_of(changes: [Status]) -> [u8] { changes.flat_map(change_record) }

pub spec fn is_batch(changes: [Status]) -> Bool { 0 < body_of(changes).size < 1 << 32 }

pub spec fn are_batches(batches: [List<Status>]) -> Bool {
  every changes in batches { is_batch(changes) }
}

pub spec fn batch_record(salt: u32, offset: Int, changes: [Status]) -> [u8] {
  claim result.size == batch_head_bytes + body_of(changes).size

  checked = four_bytes(body_of(changes).size) + body_of(changes)
  four_bytes(checksum_of(salt, offset, checked)) + checked
}

// The journal of these batches, up to the place of its last mark.
pub spec fn batch_records(salt: u32, start: Int, batches: [List<Status>]) -> [u8] {
  last = batches.last() else return []
  earlier = batch_records(salt, start, batches[..batches.size - 1])
  end = start + earlier.size
  earlier + mark_record(salt, end) + batch_record(salt, end + mark_bytes, last)
}

pub spec fn whole_journal(salt: u32, start: Int, batches: [List<Status>]) -> [u8] {
  records = batch_records(salt, start, batches)
  records + mark_record(salt, start + records.size)
}

// What a commit adds to a file that ends at `offset`.
pub spec fn commit_records(salt: u32, offset: Int, changes: [Status]) -> [u8] {
  record = batch_record(salt, offset, changes)
  record + mark_record(salt, offset + record.size)
}

pub spec fn all_changes(batches: [List<Status>]) -> [Status] {
  batches.flat_map(changes => changes)
}

// True if `bytes` have these batches, and then end before another one is complete.
pub spec fn has_batches(salt: u32, start: Int, bytes: [u8], batches: [List<Status>]) -> Bool {
  whole = batch_records(salt, start, batches)
  are_batches(batches) and whole.is_prefix_of(bytes) and is_cut_short(bytes[whole.size..])
}

// True if what follows a mark is too short for the batch that it begins, if it begins one.
spec fn is_cut_short(rest: [u8]) -> Bool {
  body_at = mark_bytes + batch_head_bytes
  rest.size < body_at or rest.size < body_at + rest.load_le32(mark_bytes + batch_size_at)
}

// ## Writing and reading

// The changes count all together or not at all.
pub fn batch(salt: u32, offset: Size, changes: [Status]) -> List<u8> {
  claim result == batch_record(salt, offset, changes)
  claim changes.is_empty() or is_batch(changes)

  var out = List.filled(batch_head_bytes, u8(0))
  for at, change in changes {
    invariant out.size >= batch_head_bytes and out[batch_head_bytes..] == body_of(changes[..at])

    put_change(edit out, change)
  }

  out.store_le32(batch_size_at, u32(out.size - batch_head_bytes))
  out.store_le32(0, checksum(salt, offset, out[checksum_bytes..]))
  out
}

fn put_change(edit out: List<u8>, change: Status) {
  claim out == old out + change_record(change)

  out.push(match change {
    :free(_) => 'R'
    :missing(_) => 'X'
    :booked(_, _) => 'B'
    :booked_but_missing(_, _) => 'H'
  })

  if change.pickup() is some(pickup) { records.put_i64(edit out, pickup) }
  match change.entry() {
    some(car) => records.put_car(edit out, car)
    none => records.put_i64(edit out, change.car_id())
  }
}

// `end` is the offset after the last whole batch, where its mark goes. The journal `is_clean` if
// that mark is there and nothing follows it.
pub data Contents { changes: List<Status>, end: Size, is_clean: Bool }

// Reads from the place of a mark at `start` to the file's end, and fails if the journal is damaged.
pub fn read(tail: Tail, start: Size) -> Contents {
  require tail.start <= start <= tail.start + tail.bytes.size
  spec salt = tail.salt
  spec bytes = tail.bytes[start - tail.start..]

  // A journal that was written to its end reads back as all its changes, in order.
  claim every batches: List<List<Status>> {
    if are_batches(batches) and bytes == whole_journal(salt, start, batches) {
      succeeds and result.changes == all_changes(batches) and result.is_clean
    }
  }

  // One that was cut short gives just its whole batches. It's only refused if its torn end
  // happens to have a mark's bytes inside it.
  claim every batches: List<List<Status>> {
    if has_batches(salt, start, bytes, batches) {
      size = batch_records(salt, start, batches).size
      if succeeds {
        result.changes == all_changes(batches) and result.end == start + size
      } else {
        tail.has_later_mark(start + size)
      }
    }
  }

  // Whatever the other bytes are, if the last mark is intact, all that it vouched for is read.
  claim every offset in 0..=size_before_loss(start + bytes.size) {
    if succeeds and tail.bytes.ends_with(mark_record(salt, offset)) {
      offset <= result.end or result.is_clean
    }
  }

  claim if succeeds {
    start <= result.end <= start + bytes.size
      and result.is_clean == (bytes[result.end - start..] == mark_record(salt, result.end))
  }

  contents = read_whole_batches(tail.salt, start, tail.bytes[start - tail.start..])
  if not contents.is_clean and tail.was_synced_past(contents.end) {
    fail Damaged { offset: contents.end }
  }

  contents
}

// Stops at the first batch that's cut short or has a bad checksum, whatever the cause.
fn read_whole_batches(salt: u32, start: Size, bytes: [u8]) -> Contents {
  claim every batches: List<List<Status>> {
    if has_batches(salt, start, bytes, batches) {
      succeeds
        and result.changes == all_changes(batches)
        and result.end == start + batch_records(salt, start, batches).size
    }
  }

  claim if succeeds {
    start <= result.end <= start + bytes.size
      and result.is_clean == (bytes[result.end - start..] == mark_record(salt, result.end))
  }

  var changes = List<Status>(), at: Size = 0
  spec var count = 0
  while batch_at(salt, start, bytes, at + mark_bytes) is some(body) {
    invariant every batches: List<List<Status>> {
      if has_batches(salt, start, bytes, batches) {
        count <= batches.size
          and at == batch_records(salt, start, batches[..count]).size
          and changes == all_changes(batches[..count])
      }
    }

    prove every batches: List<List<Status>> {
      if has_batches(salt, start, bytes, batches) {
        count < batches.size
          and body == body_of(batches[count])
          and batch_records(salt, start, batches[..count + 1]).size
            == at + mark_bytes + batch_head_bytes + body.size
          and all_changes(batches[..count + 1]) == changes + batches[count]
      }
    } by {
      if has_batches(salt, start, bytes, batches) and count < batches.size {
        next_batch(salt, start, bytes, batches, count)
      }
    }

    changes.append(read_changes(body) else fail Damaged { offset: start + at })
    at += mark_bytes + batch_head_bytes + body.size
    spec count += 1
  }

  prove every batches: List<List<Status>> {
    if has_batches(salt, start, bytes, batches) { batches[..count] == batches }
  } by {
    if has_batches(salt, start, bytes, batches) and count < batches.size {
      next_batch(salt, start, bytes, batches, count)
    }
  }

  end = start + at
  Contents { changes, end, is_clean: bytes[at..] == mark(salt, end) }
}

// Reads one batch, which has to fill `bytes`.
pub fn read_batch(salt: u32, offset: Size, bytes: [u8]) -> List<Status>? {
  claim every changes: List<Status> {
    if is_batch(changes) and bytes == batch_record(salt, offset, changes) { result == changes }
  }

  body = try batch_at(salt, offset, bytes, 0)
  if batch_head_bytes + body.size == bytes.size { read_changes(body) } else { none }
}

// Returns the bytes of the batch's changes, if all of it is there and intact.
fn batch_at(salt: u32, start: Size, bytes: [u8], at: Size) -> [u8]? {
  claim if result is some(body) {
    at + batch_head_bytes + body.size <= bytes.size
      and body.size == bytes.load_le32(at + batch_size_at)
  }

  claim every changes: List<Status> {
    if is_batch(changes) and appears_at(bytes, batch_record(salt, start + at, changes), at) {
      result == body_of(changes)
    }
  }

  size = Int(try bytes.le32(at + batch_size_at))
  checked = try bytes.slice(at + checksum_bytes, at + batch_head_bytes + size)
  if size == 0 or bytes.load_le32(at) != checksum(salt, start + at, checked) { return none }
  checked[batch_head_bytes - checksum_bytes..]
}

fn read_changes(bytes: [u8]) -> List<Status>? {
  claim every written: List<Status> {
    if bytes == body_of(written) { result == written }
  }

  var changes = List<Status>(), at = 0
  while at < bytes.size {
    invariant every written: List<Status> {
      if bytes == body_of(written) {
        changes.size <= written.size
          and changes == written[..changes.size]
          and bytes[at..] == body_of(written[changes.size..])
      }
    }

    prove every written: List<Status> {
      if bytes == body_of(written) {
        changes.size < written.size and {
          record = change_record(written[changes.size])
          record.is_prefix_of(bytes[at..])
            and bytes[at + record.size..] == body_of(written[changes.size + 1..])
        }
      }
    } by {
      if bytes == body_of(written) { next_change(bytes, at, written, changes.size) }
    }

    (change, size) = try read_change(bytes[at..])
    changes.push(change)
    at += size
  }

  changes
}

// Returns the change that `bytes` begin with, and its size.
fn read_change(bytes: [u8]) -> (Status, Size)? {
  claim if result is some((_, size)) { size <= bytes.size }
  claim every written: Status {
    if change_record(written).is_prefix_of(bytes) {
      result is some((change, size)) and change == written and size == change_record(written).size
    }
  }

  match try bytes.first() {
    'R' => (:free(try car_at(bytes, 1)), 1 + car_bytes)
    'X' => (:missing(try id_at(bytes, 1)), 9)
    'B' => (:booked(try id_at(bytes, 1), try car_at(bytes, 9)), 9 + car_bytes)
    'H' => (:booked_but_missing(try id_at(bytes, 1), try id_at(bytes, 9)), 17)
    else => none
  }
}

fn car_at(bytes: [u8], at: Size) -> Car? { records.read_car(try bytes.slice(at, at + car_bytes)) }

// A pickup's number has the range of a car's id.
fn id_at(bytes: [u8], at: Size) -> CarId? {
  CarId.of(records.i64_at(try bytes.slice(at, at + 8), 0))
}

// ## What a kill can leave

// A commit that stops after any number of bytes keeps every earlier batch, and all or none of its
// own. If it doesn't stop, the journal is whole again.
pub proof fn commit_is_atomic(
  salt: u32,
  start: Int,
  batches: [List<Status>],
  changes: List<Status>,
  size: Int,
) {
  require are_batches(batches), is_batch(changes)

  spec earlier = whole_journal(salt, start, batches)
  spec added = commit_records(salt, start + earlier.size, changes)
  claim earlier + added == whole_journal(salt, start, batches + [changes])
  claim if 0 <= size <= added.size {
    kept = if size < added.size - mark_bytes { batches } else { batches + [changes] }
    has_batches(salt, start, earlier + added[..size], kept)
  }
}

// A journal that's cut at any byte has some number of its first batches, and no part of another.
pub proof fn cut_anywhere(salt: u32, start: Int, batches: [List<Status>], bytes: [u8]) {
  require are_batches(batches), bytes.is_prefix_of(whole_journal(salt, start, batches))
  claim any count in 0..=batches.size { has_batches(salt, start, bytes, batches[..count]) }

  if batches.last() is some(last) {
    rest = batches[..batches.size - 1]
    earlier = whole_journal(salt, start, rest)
    prove rest + [last] == batches and batches[..batches.size] == batches
    commit_is_atomic(salt, start, rest, last, bytes.size - earlier.size)
    if bytes.size <= earlier.size {
      cut_anywhere(salt, start, rest, bytes)
    } else {
      prove bytes
        == earlier + commit_records(salt, start + earlier.size, last)[..bytes.size - earlier.size]
    }
  }
}
