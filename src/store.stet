// How commands change the index. A writer works in turns: it locks the folder, catches up with the
// file, makes its changes in a draft, and commits them to the journal.
import io
import ./cars { CarId }
import ./draft { Draft }
import ./index { Index }
import ./index_file {
  index_path, is_in, read_checkpoint, read_header, read_journal, write_checkpoint,
}
import ./journal
import ./journal_limit
import ./layout { Layout }
import ./locking { lock_index, lock_to_create }
import ./marks
import ./page_file { Header }
import ./records { Damaged }
import ./status { Status }
import ./stored { Stored, has_journal }

// The index in memory, which matches the file as far as the mark at `end`.
type Loaded {
  draft: Draft,
  header: Header,
  end: Size,
  is_mark_synced: Bool = false,  // whether this process has seen that mark's sync succeed
}

// One process's use of an index. It keeps the tree in memory from one turn to the next.
pub type Store { folder: Path, loaded: Loaded? = none, bookmark: io.Bookmark? = none }

pub fn Store.new(folder: Path) -> Store { Store { folder } }

// Runs `work` on the current index, while other processes wait. If this succeeds, its changes and
// all that it saw are durable. If it fails or is killed, all of its changes were saved or none was.
pub fn Store.take_turn(edit self, work: fn(edit Draft)) {
  // No change is left uncommitted, and none is added after a torn end.
  claim if succeeds {
    Loaded.commit returned _ and @loaded is some(kept) and kept.draft.unsaved.is_empty()
  }

  claim before Loaded.commit(_, _) { Loaded.catch_up returned true or write_checkpoint returned _ }
  claim if fails { @loaded is none }

  // The index in memory is only built on if it came from the pages that the file has now.
  claim before Loaded.catch_up(loaded, file) {
    every stored: Stored {
      if is_in(file.name, stored) { loaded.header == stored.header }
    }
  }

  // A turn's checkpoint saves the index that has just caught up with the journal.
  claim before write_checkpoint(_, index) {
    last Loaded.catch_up(loaded, _) returned _ and identical(index, loaded.draft.index)
  }

  // These are only put back on success, so the turn after a failure reads the file afresh.
  (known, bookmark) = (@loaded.take(), @bookmark.take())

  _lock = lock_index(@folder, shared: false)
  var log = io.open_appender(index_path(@folder), bookmark)

  // A new file can have an old one's inode, size and times, so its header's salt is compared too.
  var loaded = match take known {
    some(kept) if log.change is not :other and kept.header == read_header(log.file) => kept
    else => {
      io.sync_parent(index_path(@folder))  // The file's checkpoint may have stopped short of this.
      Loaded.from_checkpoint(log.file)
    }
  }

  if log.change is not :same { loaded.is_mark_synced = false }
  is_clean = loaded.catch_up(log.file)

  // What a crash left at the end may read well and yet not be on the disk, so don't build on it.
  if not is_clean or loaded.is_journal_long() {
    loaded.header = write_checkpoint(@folder, loaded.draft.index)
    loaded.end = loaded.header.end()
    log = io.open_appender(index_path(@folder))
  }

  work(edit loaded.draft)
  if not loaded.is_mark_synced and not loaded.draft.unsaved.is_empty() {
    loaded.rewrite_mark(edit log)
  }

  loaded.commit(edit log)
  @bookmark = log.into_bookmark()
  @loaded = loaded
}

fn Loaded.commit(edit self, edit log: io.Appender) {
  // The file gains the turn's changes as one batch, and then its mark, and nothing is left
  // unsynced.
  spec changes = old @draft.unsaved
  claim if succeeds and not changes.is_empty() {
    journal.is_batch(changes)
      and log.added == old log.added + journal.commit_records(@header.salt, old log.size, changes)
      and log.synced_size == log.size
      and @end == log.size - marks.mark_bytes
  }

  claim if changes.is_empty() { io.Appender.add never called and @end == old @end }
  claim if succeeds { @draft.unsaved.is_empty() }
  claim identical(@draft.index, old @draft.index) and @header == old @header

  // The mark says that the batch has been synced, so it can't share that sync.
  claim before io.Appender.add(appender, _) {
    io.Appender.add never called or appender.synced_size == appender.size
  }

  if @draft.unsaved.is_empty() { return }
  log.add(journal.batch(@header.salt, log.size, @draft.unsaved))
  log.sync()

  @end = log.size
  log.add(marks.mark(@header.salt, @end))
  log.sync()
  @is_mark_synced = true
  @draft.mark_saved()
}

// If a mark's sync failed and its writer couldn't cut it off, it still reads well. But a power cut
// would lose its block, with whatever is added there later, unless the file is first cut back.
fn Loaded.rewrite_mark(self, edit log: io.Appender) {
  claim every found: List<u8> {
    if succeeds and (old log.added).is_empty() and @end <= found.size == old log.size {
      log.contents(found) == found[..@end] + marks.mark_record(@header.salt, @end)
    }
  }

  log.cut_to(@end)
  log.add(marks.mark(@header.salt, @end))
}

fn Loaded.from_checkpoint(file: io.File) -> Loaded {
  claim never uses files except [files.read]
  claim every stored: Stored {
    if succeeds and is_in(file.name, stored) {
      result.header == stored.header
        and result.end == stored.header.end()
        and result.draft.index.follows(stored.checkpoint, [])
    }
  }

  header = read_header(file)
  Loaded { draft: Draft.new(read_checkpoint(file, header)), header, end: header.end() }
}

// Applies the batches that follow `end`, and returns whether the journal ends cleanly.
fn Loaded.catch_up(edit self, file: io.File) -> Bool {
  claim never uses files except [files.read]
  claim every bytes: List<u8>, batches: List<List<Status>> {
    if succeeds
        and io.holds(file.name, bytes)
        and has_journal(bytes, old @header, old @end, batches) {
      @draft.index.follows(old @draft.index, journal.all_changes(batches))
        and @end == old @end + journal.batch_records(@header.salt, old @end, batches).size
    }
  }

  contents = read_journal(file, @header, @end)
  if not @draft.replay_all(contents.changes) { fail Damaged { offset: @end } }
  @end = contents.end
  contents.is_clean
}

fn Loaded.is_journal_long(self) -> Bool {
  journal_limit.is_exceeded(@end - @header.end(), checkpoint_bytes: @header.end())
}

// ## The commands that write a whole file

pub fn create(folder: Path, layout: Layout) {
  io.make_folders(folder)
  _lock = lock_to_create(folder)
  _ = write_checkpoint(folder, Index.new(layout))
}

// Folds the journal into the pages now.
pub fn checkpoint(folder: Path) {
  // The new file has the status that the old one had, for every car.
  claim write_checkpoint.calls.size <= 1
  claim if succeeds { write_checkpoint returned _ }
  claim before write_checkpoint(_, index) {
    every stored: Stored, id: CarId {
      if is_in(index_path(folder).display(), stored) { index.status(id) == stored.status(id) }
    }
  }

  _lock = lock_index(folder, shared: false)
  file = io.open(index_path(folder))
  var loaded = Loaded.from_checkpoint(file)
  _ = loaded.catch_up(file)
  _ = write_checkpoint(folder, loaded.draft.index)
}
