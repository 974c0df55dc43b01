// The single commands that only read. Each takes a snapshot of the file, and answers from that.
import io
import ./areas { Query, is_expected }
import ./cars { Car, CarId }
import ./index { Index, is_by_id }
import ./index_file { index_path, is_in, read_checkpoint, read_header, read_journal }
import ./journal
import ./locking { lock_index }
import ./nearest { Nearest }
import ./page_file { Header }
import ./records { Damaged }
import ./status { Status, status_after }
import ./stored { Stored }

// Answers one query without loading the index. It reads the journal, and just those pages whose
// boxes may reach the area.
pub fn search(folder: Path, query: Query) -> List<Car> {
  claim never uses files except [files.read, lock_index]

  // It finds what a check of every car in the file would, each once and by id.
  claim every stored: Stored {
    if succeeds and is_in(index_path(folder).display(), stored) {
      is_by_id(result) and every car: Car {
        result.count_of(car) == Int(stored.status(car.id) == :free(car) and is_expected(query, car))
      }
    }
  }

  Snapshot.of(folder).search(query)
}

// Finds the nearest cars without loading the index.
pub fn find_nearest(folder: Path, wanted: Nearest) -> List<Car> {
  claim never uses files except [files.read, lock_index]

  // It lists what a check of every car in the file would.
  claim every stored: Stored {
    if succeeds and is_in(index_path(folder).display(), stored) {
      stored.is_nearest(wanted, result)
    }
  }

  snapshot = Snapshot.of(folder)
  newer = Map.of(snapshot.journal.changes, change => {
    (change.car_id(), if change is :free(car) { some(car) } else { none })
  })

  reach = snapshot.header.reach(snapshot.file, wanted, newer)
  wanted.find(reach, query => snapshot.search(query))
}

// The pages aren't arranged by id, so this has to load the whole index.
pub fn find_car(folder: Path, id: CarId) -> Status {
  claim never uses files except [files.read, lock_index]
  claim every stored: Stored {
    if succeeds and is_in(index_path(folder).display(), stored) { result == stored.status(id) }
  }

  Snapshot.of(folder).load().status(id)
}

// The index as it is between two turns. The open file's pages never change, so they can be read
// later, without holding anyone up.
pub type Snapshot {
  file: io.File,
  pub readonly header: Header,
  pub readonly journal: journal.Contents,
}

// True if the snapshot has the header and the journal of this file.
spec fn Snapshot.is_of(self, stored: Stored) -> Bool {
  is_in(@file.name, stored)
    and @header == stored.header
    and @journal.changes == journal.all_changes(stored.batches)
}

pub fn Snapshot.of(folder: Path) -> Snapshot {
  claim if succeeds { result.file.name == index_path(folder).display() }
  claim every stored: Stored {
    if succeeds and is_in(result.file.name, stored) { result.is_of(stored) }
  }

  _lock = lock_index(folder, shared: true)
  file = io.open(index_path(folder))
  header = read_header(file)
  contents = read_journal(file, header, header.end())
  Snapshot { file, header, journal: contents }
}

// Reads the whole index into memory, and fails if any of it is damaged.
pub fn Snapshot.load(self) -> Index {
  var index = read_checkpoint(@file, @header)
  if not index.replay_all(@journal.changes) { fail Damaged { offset: @header.end() } }
  index
}

fn Snapshot.search(self, query: Query) -> List<Car> {
  claim never uses files except [files.read]
  claim every stored: Stored {
    if succeeds and @is_of(stored) {
      is_by_id(result) and every car: Car {
        result.count_of(car) == Int(stored.status(car.id) == :free(car) and is_expected(query, car))
      }
    }
  }

  var in_pages = List<Car>()
  @header.read_tree(@file, query).search(query, edit in_pages)
  prove every stored: Stored {
    if @is_of(stored) { stored.checkpoint.finds(query, in_pages) }
  }

  merge(in_pages, @journal.changes, query)
}

// Brings the cars that a query found in the pages up to date. The journal is newer than the pages,
// and has only changes that were accepted.
fn merge(in_pages: [Car], changes: [Status], query: Query) -> List<Car> {
  claim is_by_id(result)
  claim every pages: Index, car: Car {
    if pages.finds(query, in_pages) {
      result.count_of(car) == Int(
        status_after(changes, car.id, pages.status(car.id)) == :free(car)
          and is_expected(query, car)
      )
    }
  }

  var found = Map.of(in_pages, car => (car.id, car))
  for at, change in changes {
    invariant every id, car in found { car.id == id }
    invariant every pages: Index, car: Car {
      if pages.finds(query, in_pages) {
        (found.get(car.id) == car)
          == (status_after(changes[..at], car.id, pages.status(car.id)) == :free(car)
            and is_expected(query, car))
      }
    }

    match change {
      :free(car) if query.matches(car) => found[car.id] = car
      else => _ = found.swap_remove(change.car_id())
    }
  }

  prove every car: Car {
    found.values().count_of(car) == Int(found.get(car.id) == car)
  }

  found.values().sorted_by(car => car.id)
}
