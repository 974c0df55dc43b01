import ./cars { Car }

const salt = 7
const start = 512

const first: List<Status> = [:free(Car { id: 1, time: 2, x: -3, y: 4, vx: -5, vy: 6 }), :missing(9)]

const second: List<Status> = [:missing(1)]

fn written(batches: [List<Status>]) -> List<u8> {
  var out = mark(salt, start)
  for changes in batches {
    out.extend(batch(salt, start + out.size, changes))
    out.extend(mark(salt, start + out.size))
  }

  out
}

fn read_back(bytes: [u8]) -> Contents { read(Tail { salt, start, bytes }, start) }

type Batch = List<Status> where it.size > 0

test "batches read back in order" (batches: List<Batch>) {
  bytes = written(batches.map(changes => changes + []))
  end = start + bytes.size - mark_bytes
  expect read_back(bytes)
    == Contents { changes: batches.flat_map(changes => changes + []), end, is_clean: true }
}

test "a batch that was cut short counts as not written, whatever fills the rest" {
  (before, whole) = (written([first]), written([first, second]))
  filler = each(0, 100)
  for size in before.size..whole.size - mark_bytes {
    var torn = copy whole[..size]
    torn.grow_by(filler, 0xaa)
    expect read_back(torn) == Contents { ..read_back(before), is_clean: torn == before }
  }
}

test "a whole batch counts even if its mark is missing" {
  whole = written([first, second])
  contents = read_back(whole[..whole.size - each(1..=mark_bytes)])
  expect contents.changes == first + second and not contents.is_clean
}

test "a changed byte is damage in any batch, even the last, and harmless in a mark" {
  var bytes = written([first, second])
  tags = bytes.find_all_bytes("SYNC")
  for at in 0..bytes.size {
    bytes[at] ^= 0x10
    if tags.any(mark_at => mark_at <= at < mark_at + mark_bytes) {
      expect read_back(bytes).changes == first + second
    } else {
      expect read_back(bytes) fails Damaged { .. }
    }

    bytes[at] ^= 0x10
  }
}

test "batches from another file or another place don't count" {
  (bytes, moved) = (written([first]), start + 256)
  expect read(Tail { salt: ~u32(salt), start, bytes }, start).changes.is_empty()
  expect read(Tail { salt, start: moved, bytes }, moved).changes.is_empty()
}

test "a run of bytes that's lost from any batch is damage, even if it's whole batches" {
  bytes = written([first, second, second])
  last_mark = bytes.size - mark_bytes
  for from in 0..last_mark {
    for to in from + 1..=last_mark {
      expect read_back(bytes[..from] + bytes[to..]) fails Damaged { .. }
    }
  }
}

test "a lost byte is damage even if the end is torn, so long as two marks are left after the gap" {
  whole = written([first, second, second])
  size = each(written([first, second]).size..whole.size)
  expect read_back(whole[..20] + whole[21..size]) fails Damaged { offset: start }
}

test "a torn batch isn't damage just because an id in it spells a mark for another place" {
  id = List.filled_by(99, k => records.i64_at(mark(salt, 9000 + k), 0)).first_where(id => id >= 0)
    else panic("half of them are ids")
  whole = written([first, [:missing(id), :missing(id), :missing(1)]])
  expect read_back(whole[..whole.size - mark_bytes - 1]).changes == first
}

test "a batch with a good checksum is refused if it doesn't hold changes" {
  var bytes = written([first])
  (at, end) = (mark_bytes, bytes.size - mark_bytes)

  // These spoil the report's tag, its time and the removal's id, and make the removal a report.
  (spoiled, byte) = each((8, u8('Q')), (24, 0x80), (49, 0x80), (41, 'R'))
  bytes[at + spoiled] = byte
  bytes.store_le32(at, checksum(salt, start + at, bytes[at + 4..end]))
  expect read_back(bytes) fails Damaged { offset: start }
}
