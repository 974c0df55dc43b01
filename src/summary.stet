// `check`: reads the whole index, and counts what it has.
import ./locking { lock_index }
import ./snapshot { Snapshot }

// `pages` and `height` are those of the last checkpoint, and `journaled` counts the changes since.
pub data Summary {
  cars: Size,
  pages: Size,
  height: Size,
  journaled: Size,
  is_clean: Bool,
  bookings: Size,
}

// Fails if any of the index is damaged.
pub fn check(folder: Path) -> Summary {
  claim never uses files except [files.read, lock_index]

  snapshot = Snapshot.of(folder)
  index = snapshot.load()
  Summary {
    cars: index.latest.size,
    pages: snapshot.header.root.page_number,
    height: snapshot.header.height,
    journaled: snapshot.journal.changes.size,
    is_clean: snapshot.journal.is_clean,
    bookings: index.bookings.cars.size,
  }
}
