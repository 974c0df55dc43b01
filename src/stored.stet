// What the index's file means. This is only for proofs, and none of it is in the built program.
import ./cars { Car, CarId }
import ./index { Index }
import ./journal
import ./marks
import ./nearest { Nearest }
import ./page_file { Header }
import ./status { Status, status_after }

// A file's bytes, with the index of its last checkpoint and the batches of changes since then.
pub data Stored { bytes: List<u8>, header: Header, checkpoint: Index, batches: List<List<Status>> }

pub spec fn Stored.is_sound(self) -> Bool { is_file_of(@bytes, @header, @checkpoint, @batches) }

// What the file says about a car.
pub spec fn Stored.status(self, id: CarId) -> Status {
  status_after(journal.all_changes(@batches), id, @checkpoint.status(id))
}

// True if a check of every car in the file would list these, and in this order.
pub spec fn Stored.is_nearest(self, wanted: Nearest, found: [Car]) -> Bool {
  wanted.is_ranking(found) and every car: Car {
    wanted.is_right_about(car, @status(car.id) == :free(car), found)
  }
}

// True if the file has that checkpoint, and then those batches, and at most a part of another.
pub spec fn is_file_of(
  file: [u8],
  header: Header,
  checkpoint: Index,
  batches: [List<Status>],
) -> Bool {
  has_checkpoint(file, header, checkpoint) and has_journal(file, header, header.end(), batches)
}

// True if the file has that index's pages and its bookings.
pub spec fn has_checkpoint(file: [u8], header: Header, checkpoint: Index) -> Bool {
  header.has_tree(file, checkpoint.root) and any booked: List<Status> {
    checkpoint.has_booked(booked) and header.has_bookings(file, booked)
  }
}

// True if the file's journal has these batches after `from`, and at most a part of another.
pub spec fn has_journal(file: [u8], header: Header, from: Int, batches: [List<Status>]) -> Bool {
  0 <= from <= file.size and journal.has_batches(header.salt, from, file[from..], batches)
}

// True if the file is sound, and ends with the mark after its last batch.
pub spec fn is_whole_file_of(
  file: [u8],
  header: Header,
  checkpoint: Index,
  batches: [List<Status>],
) -> Bool {
  has_checkpoint(file, header, checkpoint)
    and journal.are_batches(batches)
    and header.end() <= file.size
    and file[header.end()..] == journal.whole_journal(header.salt, header.end(), batches)
}

// A kill may stop a commit after any number of bytes. The file is then sound, and has every earlier
// change, and all of that commit's or none. If the commit isn't stopped, the file is whole again.
pub proof fn survives_a_kill(
  file: [u8],
  header: Header,
  checkpoint: Index,
  batches: [List<Status>],
  changes: List<Status>,
  size: Int,
) {
  require is_whole_file_of(file, header, checkpoint, batches), journal.is_batch(changes)

  spec added = journal.commit_records(header.salt, file.size, changes)
  claim is_whole_file_of(file + added, header, checkpoint, batches + [changes])
  claim if 0 <= size <= added.size {
    kept = if size < added.size - marks.mark_bytes { batches } else { batches + [changes] }
    is_file_of(file + added[..size], header, checkpoint, kept)
  }

  journal.commit_is_atomic(header.salt, header.end(), batches, changes, size)
  page_file.tree_stays(header, file, added, checkpoint.root)
}
