// The journal, which follows the pages in the file, and has every change since they were written.
//
//     mark  batch  mark  batch  …  mark
//
//     batch:   checksum (4)  size (4)  changes
//     change:  "R" and a car, or "X" and a car's id (8)
//     mark:    "SYNC"  checksum (4)
//
// A mark is written only once all that's before it has been synced. So a bad batch with a mark
// after it is damage, and one with no mark after it is a write that a crash cut short. A crash can
// spoil a mark too, and since it holds no data, a bad one is passed over.
import ./cars { CarId }
import ./index { Change }
import ./layout { car_bytes }
import ./records { Damaged, checksum }

const mark_tag = "SYNC"
pub const mark_bytes = 8

pub fn mark(salt: u32, offset: Size) -> List<u8> {
  concat([mark_tag, checksum(salt, offset, mark_tag).le_bytes()])
}

// The changes count all together or not at all.
pub fn batch(salt: u32, offset: Size, changes: [Change]) -> List<u8> {
  var out = List.filled(8, u8(0))
  for change in changes {
    match change {
      :report(car) => {
        out.push('R')
        records.put_car(edit out, car)
      }
      :remove(id) => {
        out.push('X')
        records.put_i64(edit out, id)
      }
    }
  }

  out.store_le32(4, u32(out.size - 8))
  out.store_le32(0, checksum(salt, offset, out[4..]))
  out
}

// `end` is the offset after the last whole batch, where its mark goes. The journal `is_clean` if
// that mark is there and nothing follows it.
pub data Contents { changes: List<Change>, end: Size, is_clean: Bool }

// `bytes` are the file's, from the place of a mark at `start` to its end.
pub fn read(salt: u32, start: Size, bytes: [u8]) -> Contents {
  var changes = List<Change>(), at: Size = 0
  while batch_at(salt, start, bytes, at + mark_bytes) is some(body) {
    changes.append(read_changes(body) else fail Damaged { offset: start + at })
    at += mark_bytes + 8 + body.size
  }

  (end, rest) = (start + at, bytes[at..])
  if rest.find_all_bytes(mark_tag).any(k => k > 0 and rest[k..].starts_with(mark(salt, end + k))) {
    fail Damaged { offset: end }
  }

  Contents { changes, end, is_clean: rest == mark(salt, end) }
}

// Returns the bytes of the batch's changes, if all of it is there and intact.
fn batch_at(salt: u32, start: Size, bytes: [u8], at: Size) -> [u8]? {
  size = Int(try bytes.le32(at + 4))
  checked = try bytes.slice(at + 4, at + 8 + size)
  if size == 0 or bytes.load_le32(at) != checksum(salt, start + at, checked) { return none }
  checked[4..]
}

fn read_changes(bytes: [u8]) -> List<Change>? {
  var changes = List<Change>(), at = 0
  while bytes.get(at) is some(tag) {
    record = try bytes.slice(at + 1, at + 1 + if tag == 'R' { car_bytes } else { 8 })
    changes.push(match tag {
      'R' => :report(try records.read_car(record))
      'X' => :remove(try CarId.of(records.i64_at(record, 0)))
      else => return none
    })

    at += 1 + record.size
  }

  changes
}
