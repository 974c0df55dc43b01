// DIR/index, the one file that an index has. It begins with a checkpoint, which is the tree's pages
// and the bookings, and goes on with the journal of the changes since. So a new checkpoint replaces
// them all at once, and the pages and the batches in a file never change.
import io
import ./index { Index, same_cars }
import ./journal
import ./marks { Tail }
import ./page_file { Header }
import ./records { Damaged }
import ./status { Status }
import ./stored { Stored, has_journal, is_whole_file_of }

// True if the file is sound, and every read of it so far has found it as `stored` says.
pub spec fn is_in(name: Str, stored: Stored) -> Bool {
  io.holds(name, stored.bytes) and stored.is_sound()
}

pub fn index_path(folder: Path) -> Path { "{folder}/index" }

// Replaces the file by one with this index and an empty journal.
pub fn write_checkpoint(folder: Path, index: Index) -> Header {
  claim if succeeds {
    any io.save(path, file, durable) returned _ {
      path == index_path(folder) and durable and is_whole_file_of(file, result, index, [])
    }
  }

  salt = u32(Random.below(1 << 32))
  var (header, bytes) = page_file.encode(index.root, index.layout, salt, index.booked_cars())
  proof page_file.tree_stays(header, bytes, marks.mark_record(salt, header.end()), index.root)
  bytes.extend(marks.mark(salt, header.end()))
  io.save(index_path(folder), bytes)
  header
}

pub fn read_header(file: io.File) -> Header {
  claim every stored: Stored {
    if succeeds and is_in(file.name, stored) { result == stored.header }
  }

  bytes = file.read_exact(0, page_file.max_header_bytes) else fail Damaged { offset: 0 }
  page_file.read_header(bytes) else fail Damaged { offset: 0 }
}

// The index as it was when the file was written, before the journal's changes.
pub fn read_checkpoint(file: io.File, header: Header) -> Index {
  claim never uses files except [files.read]
  claim every stored: Stored {
    if succeeds and is_in(file.name, stored) and header == stored.header {
      result.follows(stored.checkpoint, [])
    }
  }

  root = header.read_tree(file)
  booked = header.read_bookings(file)
  index = Index.of(root, header.layout, booked)
    else fail Damaged { offset: header.layout.page_size }
  prove every stored: Stored {
    if is_in(file.name, stored) and header == stored.header { index.follows(stored.checkpoint, []) }
  } by {
    if is_in(file.name, stored) and header == stored.header {
      same_cars(index, stored.checkpoint, booked)
    }
  }

  index
}

// Reads the journal from the mark at `from` to the file's end.
pub fn read_journal(file: io.File, header: Header, from: Size) -> journal.Contents {
  claim never uses files except [files.read]
  claim every bytes: List<u8>, batches: List<List<Status>> {
    if succeeds and io.holds(file.name, bytes) and has_journal(bytes, header, from, batches) {
      result.changes == journal.all_changes(batches)
        and result.end == from + journal.batch_records(header.salt, from, batches).size
    }
  }

  file_size = file.size()
  if file_size < from { fail Damaged { offset: file_size } }

  // The tail has to take in the file's last mark, even if lost bytes have moved that before `from`.
  start = min(from, file_size - marks.mark_bytes)
  bytes = file.read_exact(start, file_size - start) else fail Damaged { offset: from }
  journal.read(Tail { salt: header.salt, start, bytes }, from)
}
