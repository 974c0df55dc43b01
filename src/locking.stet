// The lock on an index's folder, which writers hold one at a time and readers share.
//
// The system's locks aren't served in order. Readers that overlap keep a writer out for good, and a
// writer that comes straight back keeps everyone out. So whoever is next holds a second lock, on
// the empty file DIR/queue, until it has the folder's, and the others can't get past it meanwhile.
// Readers queue together, as they read together.
//
// The queue only decides who goes next. It's the folder's lock alone that keeps commands apart.
import io
import ./index_file { index_path }

// After this long, a waiter tries its locks less often, and would lose out to newcomers.
const patience = 1s
const tries_before_warning = 10

pub type Problem = no_index | already_an_index

Problem is Shown {
  fn text(self) -> LogLine {
    match self {
      :no_index => "there's no index here (`init` makes one)"
      :already_an_index => "there's already an index here"
    }
  }
}

// Waits for the folder's lock, and then makes sure that it has an index.
pub fn lock_index(folder: Path, shared: Bool) -> io.Lock {
  held = wait_for(folder, shared) catch io.Error { reason: :missing | :not_folder, .. } {
    fail Problem.no_index
  }

  if not io.exists(index_path(folder)) { fail Problem.no_index }
  held
}

// Waits for the folder's lock, and then makes sure that it has no index yet.
pub fn lock_to_create(folder: Path) -> io.Lock {
  held = wait_for(folder, shared: false)
  if io.exists(index_path(folder)) {
    io.sync_parent(index_path(folder))  // The run that made it may have stopped just short of this.
    fail Problem.already_an_index
  }

  held
}

fn wait_for(folder: Path, shared: Bool) -> io.Lock {
  claim never uses files except [
    files.read,
    io.Folder.open_to_edit,
    io.Folder.lock,
    io.File.lock,
    io.open_to_write,
  ]

  claim if shared { io.open_to_write never called }
  claim if succeeds {
    any io.Folder.lock(_, _, kind) returned _ { kind == shared }
  }

  // A writer makes the queue if it's missing, but not in a folder that it was given by mistake.
  has_index = io.exists(index_path(folder))
  opened = if shared { io.Folder.open_to_read(folder) } else { io.Folder.open_to_edit(folder) }
  queue = open_queue(folder, shared, has_index) else return opened.lock(shared: shared)
  var tries = 0
  while not join(queue, shared) {
    // Whoever is next may have been suspended, so don't leave the folder idle for its sake.
    return opened.lock(0s, shared) catch io.Error { reason: :busy, .. } {
      tries += 1
      if tries == tries_before_warning { Log.line("waiting for other commands that use {folder}") }
      continue
    }
  }

  opened.lock(shared: shared)
}

// A command can do without the queue, as when the disk is full or the file is another user's.
fn open_queue(folder: Path, shared: Bool, create: Bool) -> io.File? {
  path: Path = "{folder}/queue"
  (if shared { io.open(path) } else { io.open_to_write(path, create, durable: false) }) catch _ {
    return none
  }
}

// Returns whether this command is now next. It stays so until the file is closed.
fn join(queue: io.File, shared: Bool) -> Bool {
  queue.lock(patience, shared) catch io.Error { reason: :busy, .. } { return false }
  true
}
