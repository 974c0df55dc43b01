// How long a journal gets. A writer goes by this to fold it into a new checkpoint, and a reader to
// know how much a damaged file can have lost.

// A journal may grow to a quarter of its checkpoint's size, or to this if that's more.
pub const min_limit = 64 * 1024

fn share_of(checkpoint_bytes: Int) -> Int { checkpoint_bytes / 4 }

pub fn is_exceeded(journal_bytes: Int, checkpoint_bytes: Int) -> Bool {
  journal_bytes > max(share_of(checkpoint_bytes), min_limit)
}

// The limit is checked as a turn begins, so one commit can go beyond it. A turn of `run` has at
// most one chunk of input, which is usually up to 64 KB. The line that adds most for its length is
// `assign 1 2`, whose 11 bytes make a release and a booking of 74 bytes. A chunk of those makes a
// batch of 431 KB, and this allows for over twice that.
const room_for_last_commit = 960 * 1024

// The furthest offset at which a mark can have been written, in a file that has this size now and
// may have lost any of its journal.
pub fn furthest_mark(file_size: Int) -> Int {
  claim result == size_before_loss(file_size)

  file_size + share_of(file_size) + min_limit + room_for_last_commit
}

// For proofs: a file's size before the largest loss that README.md promises to notice, which is a
// quarter of what's left and 1 MB more.
pub spec fn size_before_loss(file_size: Int) -> Int { file_size + file_size / 4 + 1024 * 1024 }
