import clock { FakeRandom }
import random
import system { FakeDisk }
import tasks
import ./areas { Area, Circle, Query, Rectangle }
import ./cars { Car, max_coordinate }
import ./draft { Update }
import ./index { Change }
import ./locking { Problem }
import ./nearest { Nearest }
import ./samples { Mix, Model, any_change, any_nearest, any_query, parked, small_pages }
import ./snapshot { find_car, find_nearest, search }
import ./summary { check }
import ./tree { Page }

with Fs, Disk, FileInfo, FileControl = FakeDisk.new()

const everywhere = Query {
  area: :rectangle(Rectangle { west: -9999, south: -9999, east: 9999, north: 9999 }),
  time: 0,
}

fn Store.save(edit self, changes: [Change]) {
  @take_turn((edit draft) => for change in changes { _ = draft.apply(change) })
}

// Makes each update in the draft and in the model, and expects the same reply.
fn update_both(edit draft: Draft, edit model: Model, updates: [Update]) {
  for update in updates { expect draft.perform(update) == model.perform(update) }
}

fn stored_cars() -> List<Car> {
  var store = Store.new("db"), found = List<Car>()
  store.take_turn((edit draft) => found = draft.index.search(everywhere))
  found
}

test "an index is made once, and has to be made before it's used" {
  expect stored_cars() fails Problem.no_index
  create("db", small_pages)
  expect stored_cars().is_empty()
  expect create("db", small_pages) fails Problem.already_an_index
}

// Two writers take turns, and restart now and then. Their answers and those of single queries have
// to be the model's. After each turn there's this chance of a checkpoint, and of a power cut.
fn take_turns_against_model(seed: u32, mix: Mix, checkpoints: F64 = 0.0, power_cuts: F64 = 0.0) {
  create("db", small_pages)
  var rng = random.new(seed), stores = [Store.new("db"), Store.new("db")], model = Model()
  for now in 0..25 {
    if rng.chance(0.1) { stores[rng.below(2)] = Store.new("db") }
    stores[rng.below(2)].take_turn((edit draft) => {
      model.expect_statuses(draft.index, mix.fleet_size)
      query = any_query(edit rng, now)
      expect draft.index.search(query) == model.search(query)
      update_both(edit draft, edit model, mix.any_updates(edit rng, now, rng.below(20)))
    })

    if rng.chance(checkpoints) { checkpoint("db") }
    if rng.chance(power_cuts) {
      stores = [Store.new("db"), Store.new("db")]
      Disk.restart(rng.below(100))
    }

    for time in [now, rng.below(40)] {
      (query, wanted) = (any_query(edit rng, time), any_nearest(edit rng, time))
      expect search("db", query) == model.search(query)
      expect find_nearest("db", wanted) == model.nearest(wanted)
    }
  }

  expect stored_cars() == model.search(everywhere)
}

test "the stored cars agree with the model, as writers take turns and restart" (seed: u32) {
  take_turns_against_model(seed, Mix { fleet_size: 50 })
}

test "the stored cars agree with the model, before and after checkpoints" (seed: u32) {
  take_turns_against_model(seed, Mix { fleet_size: 70 }, checkpoints: 0.3)
}

test "the stored bookings agree with the model, across checkpoints and power cuts" (seed: u32) {
  mix = Mix { fleet_size: 30, pickups: 15, changes: 3, books: 1, assigns: 1, releases: 1 }
  take_turns_against_model(seed, mix, checkpoints: 0.2, power_cuts: 0.2)
}

test "a long journal is folded into the pages, and another process follows" {
  create("db", small_pages)
  var first = Store.new("db"), second = Store.new("db")
  second.save([:report(parked(50, 0))])
  first.save(List.filled_by(2100, x => Change.report(parked(x % 20, x))))
  expect io.read("db/index").size > journal_limit.min_limit

  first.save([:remove(0)])
  expect io.read("db/index").size < 4096
  second.save([:remove(50)])
  expect stored_cars() == List.filled_by(19, i => parked(i + 1, 2081 + i))
}

test "a large index isn't rewritten until its journal is a quarter of its pages" {
  create("db", Layout { page_size: 4096, horizon: 120 })
  var store = Store.new("db")
  store.save(List.filled_by(10_000, id => Change.report(parked(id, id))))
  checkpoint("db")
  quarter = io.read("db/index").size / 4
  expect quarter > journal_limit.min_limit + 1000

  (bytes, is_folded) = each((quarter - 100, false), (quarter + 100, true))
  store.save(List.filled(bytes / (1 + layout.car_bytes), Change.report(parked(0, 0))))
  store.save([])
  expect (check("db").journaled == 0) == is_folded
}

// Takes the lock again and again for 5 s, with no rest, and returns the longest wait for it.
fn keep_locking(shared: Bool, holds_for: Duration) -> Duration {
  var longest = 0s
  start = Clock.monotonic()
  while Clock.monotonic() - start < 5s {
    asked = Clock.monotonic()
    _lock = lock_index("db", shared)
    longest = max(longest, Clock.monotonic() - asked)
    _ = tasks.sleep(holds_for)
  }

  longest
}

test "nobody waits long for the lock, however readers and writers keep coming back" (seed: u32)
    with Random = FakeRandom.new() {
  create("db", small_pages)
  var rng = random.new(seed)
  (writers, readers) = (rng.between(1, 3), rng.between(0, 8))
  users = List.filled_by(writers + readers, at => (at >= writers, 1ms * rng.between(10, 70)))
  waits = tasks.map(users, ((shared, holds_for)) => keep_locking(shared, holds_for))
  expect waits.all(wait => wait < 3s)
}

test "a command that's suspended in the queue only delays the others" {
  create("db", small_pages)
  _suspended = io.lock("db/queue", shared: each(false, true))
  start = Clock.monotonic()
  var store = Store.new("db")
  store.save([:report(parked(1, 10))])
  expect search("db", everywhere) == [parked(1, 10)] and Clock.monotonic() - start < 3s
}

test "only a writer makes the queue, only beside an index, and it can do without" {
  io.make_folders("db")
  expect stored_cars() fails Problem.no_index
  expect io.list_names("db").is_empty()

  create("db", small_pages)
  expect search("db", everywhere).is_empty() and io.list_names("db") == ["index"]
  if each(false, true) { io.make_folders("db/queue") }
  expect stored_cars().is_empty() and io.list_names("db") == ["index", "queue"]
}

// Runs `work` on a copy of the index, and puts the outcome in its place with the same inode and
// times. A disk can do that: it reuses inodes, and its clock may tick just once a second.
fn within_one_tick<E>(work: fn(Path) fails E) {
  io.make_folders("copy")
  io.save("copy/index", io.read("db/index"))
  work("copy")
  Fs.files["db/index"] = io.read("copy/index")
}

test "a running process notices a new file that has the old one's inode, size and times" {
  create("db", small_pages)
  var running = Store.new("db")
  running.save([:report(parked(1, 10))])
  within_one_tick(folder => {
    checkpoint(folder)
    var other = Store.new(folder)
    other.save([:report(parked(2, 0))])
  })

  running.save([])
  expect stored_cars() == [parked(1, 10), parked(2, 0)]
}

test "a turn that can't be saved leaves no trace, even in its own process" {
  create("db", small_pages)
  var store = Store.new("db")
  store.save([:report(parked(1, 10))])
  Fs.free_bytes = 0
  expect store.save(List.filled(200, Change.report(parked(1, 20)))) fails io.Error {
    reason: :full,
    ..,
  }

  Fs.free_bytes = 1 << 30
  store.take_turn((edit draft) => expect draft.index.search(everywhere) == [parked(1, 10)])
}

test "an ok survives a power cut, though another process had failed and couldn't tidy up" {
  create("db", small_pages)
  var first = Store.new("db"), second = Store.new("db")
  first.save(List.filled(105, Change.report(parked(1, 10))))
  second.save([:report(parked(2, 0))])
  first.save([])

  // The failing turn's mark runs into a new block, which is lost if that mark's sync fails.
  changes = [Change.report(parked(1, 20))]
  mark_at = io.read("db/index").size + journal.batch(0, 0, [:free(parked(1, 20))]).size
  expect mark_at < 4096 < mark_at + marks.mark_bytes

  // The disk fails twice in a row, as when a sync fails and its bytes can't be cut off.
  Fs.failing_changes = [each(0..10), 0]
  first.save(changes) catch io.Error(_) {}
  Fs.failing_changes = []

  // The next writer is new, or has been running, and may have a turn with no change first.
  if each(false, true) { second = Store.new("db") }
  if each(false, true) { second.save([]) }
  second.save([:report(parked(3, 0))])
  Disk.restart(each(0..3))
  expect [10, 20].any(x => stored_cars() == [parked(1, x), parked(2, 0), parked(3, 0)])
}

test "a removal that's sent until it's answered stays done after a power cut" {
  create("db", small_pages)
  var store = Store.new("db")
  store.save([:report(parked(1, 10))])

  // The first try can leave its batch unsynced, and the second can fold that into a new file and
  // fail to sync its name. The third is then told that the car is missing.
  for _ in 0..2 {
    Fs.failing_changes = [each(0..10), 0]
    store.save([:remove(1)]) catch io.Error(_) {}
  }

  Fs.failing_changes = []
  store.save([:remove(1)])
  Disk.restart(each(0..3))
  expect stored_cars().is_empty()
}

test "through many faults and power cuts, a turn counts whole or not at all, and no ok is lost" (
  seed: u32,
) {
  create("db", small_pages)
  Fs.garbles_torn_writes = true
  Fs.shows_freed_blocks = true
  var rng = random.new(seed), stores = [Store.new("db"), Store.new("db")], saved = List<Int>()
  for turn in 0..40 {
    Fs.failing_changes =
      List.filled_by(rng.below(3), fault => rng.below(if fault == 0 { 9 } else { 2 }))
    may_fail = not Fs.failing_changes.is_empty()
    if rng.chance(0.15) {
      checkpoint("db") catch io.Error(_) { expect may_fail }
    } else {
      {
        stores[rng.below(2)].save([:report(parked(turn, 0)), :report(parked(100 + turn, 0))])
        saved.push(turn)
      } catch io.Error(_) {
        expect may_fail
      }
    }

    Fs.failing_changes = []
    Fs.lose_added_bytes()
    if rng.chance(0.2) {
      stores = [Store.new("db"), Store.new("db")]
      Disk.restart(rng.below(100))
    }

    ids = search("db", everywhere).map(car => car.id)
    expect saved.all(id => ids.has(id)) and check("db").cars == ids.size
    for id in 0..=turn { expect ids.has(id) == ids.has(100 + id) }
  }
}

// Every answer comes from the index as its turn left it, so this covers `stale`, `missing` and
// `run`'s queries as well as `ok`.
test "what a turn that succeeds has seen survives a power cut, whatever failed before it" (
  seed: u32,
) {
  create("db", small_pages)
  var rng = random.new(seed)
  for now in 0..30 {
    var store = Store.new("db"), seen = List<Car>()
    for _ in 0..rng.below(4) {
      Fs.failing_changes = [rng.below(8), 0]
      if rng.chance(0.3) {
        checkpoint("db") catch io.Error(_) {}
      } else {
        store.save([any_change(edit rng, 5, now)]) catch io.Error(_) {}
      }
    }

    Fs.failing_changes = []
    store.take_turn((edit draft) => {
      if rng.chance(0.3) { _ = draft.apply(any_change(edit rng, 5, now)) }
      seen = draft.index.search(everywhere)
    })

    Disk.restart(rng.below(100))
    expect search("db", everywhere) == seen
  }
}

// A repeated `book` or `assign` is answered from these.
test "the bookings that a turn has seen survive a power cut, whatever failed before it" (
  seed: u32,
) {
  create("db", small_pages)
  var rng = random.new(seed), store = Store.new("db")
  mix = Mix { fleet_size: 5, pickups: 4, changes: 0, books: 3, assigns: 1, releases: 1 }

  // These reports are recent enough for any `book`.
  store.save(List.filled_by(5, id => Change.report(Car { ..parked(id, id), time: 60 })))
  for _ in 0..50 {
    for _ in 0..rng.below(4) {
      Fs.failing_changes = [rng.below(8), 0]
      store.take_turn(
        (edit draft) => _ = draft.perform(mix.any_update(edit rng, 0))
      ) catch io.Error(_) {}
    }

    Fs.failing_changes = []
    var seen = List<Status>()
    store.take_turn((edit draft) => seen = List.filled_by(5, id => draft.index.status(id)))
    store = Store.new("db")
    Disk.restart(rng.below(100))
    expect List.filled_by(5, id => find_car("db", id)) == seen
  }
}

test "work goes on after a write that was cut short at any byte" {
  create("db", small_pages)
  var store = Store.new("db")
  store.save([:report(parked(1, 10))])
  before = io.read("db/index").size
  store.save([:report(parked(1, 20))])
  whole = io.read("db/index")
  for size in before..whole.size {
    io.save("db/index", whole[..size])
    store = Store.new("db")
    store.save([:report(parked(2, 0))])
    x = if size >= whole.size - marks.mark_bytes { 20 } else { 10 }
    expect stored_cars() == [parked(1, x), parked(2, 0)]
  }
}

test "an assignment that was cut short at any byte leaves its pickup one car, the old or the new" {
  create("db", small_pages)
  var store = Store.new("db")
  (first, second) = (parked(1, 10), parked(2, 20))
  store.save([:report(first), :report(second)])
  store.take_turn((edit draft) => expect draft.assign(7, 1) == 1)
  is_removed = each(false, true)
  if is_removed { store.save([:remove(1)]) }
  (kept, released) = if is_removed {
    (Status.booked_but_missing(7, 1), Status.missing(1))
  } else {
    (Status.booked(7, first), Status.free(first))
  }

  before = io.read("db/index").size
  store.take_turn((edit draft) => expect draft.assign(7, 2) == 2)
  whole = io.read("db/index")
  for size in before..=whole.size {
    io.save("db/index", whole[..size])
    statuses = (find_car("db", 1), find_car("db", 2))
    if size >= whole.size - marks.mark_bytes {
      expect statuses == (released, :booked(7, second))
    } else {
      expect statuses == (kept, :free(second))
    }
  }
}

// Saves 200 cars along a street, and spoils the page that has the last one.
fn spoil_the_far_end() {
  create("db", small_pages)
  var store = Store.new("db")
  store.save(List.filled_by(200, id => Change.report(parked(id, 10 * id))))
  checkpoint("db")

  var file = io.read("db/index"), last = List<u8>()
  records.put_car(edit last, parked(199, 1990))
  file[file.find_bytes(last) else panic("the car is in a page")] ^= 1
  io.save("db/index", file)
}

test "a search doesn't read the pages of cars that are far away" {
  spoil_the_far_end()
  expect search("db", Query { area: Area.around(0, 0, 5), time: 0 }) == [parked(0, 0)]
  expect search("db", everywhere) fails Damaged { .. }
}

const nearest_three = Nearest {
  circle: Circle { x: 0, y: 0, radius: max_coordinate },
  time: 0,
  since: 0,
  count: 3,
}

test "a search for the nearest cars doesn't read far pages, however large its radius" {
  spoil_the_far_end()
  expect find_nearest("db", nearest_three).map(car => car.id) == [0, 1, 2]
  expect find_nearest("db", Nearest { ..nearest_three, count: 200 }) fails Damaged { .. }

  // The journal takes the nearest cars away, and brings the only one that has reported lately.
  lately = Car { ..parked(300, 55), time: 1 }
  forge_batch([:free(parked(0, 1)), :missing(0), :free(parked(1, 900)), :free(lately)])
  expect find_nearest("db", nearest_three).map(car => car.id) == [2, 3, 4]
  expect find_nearest("db", Nearest { ..nearest_three, since: 1, count: 1 }) == [lately]
}

fn expect_refused() {
  file = io.read("db/index")
  expect stored_cars() fails Damaged { .. }
  expect check("db") fails Damaged { .. }
  expect checkpoint("db") fails Damaged { .. }
  expect io.read("db/index") == file
}

// Adds a batch that no turn made, with good checksums.
fn forge_batch(changes: [Status]) {
  var file = io.read("db/index")
  salt = read_header(io.open("db/index")).salt
  file.extend(journal.batch(salt, file.size, changes))
  file.extend(marks.mark(salt, file.size))
  io.save("db/index", file)
}

test "a journal is refused if it has a stale report, or removes a car that isn't there" {
  create("db", small_pages)
  var store = Store.new("db")
  car = Car { ..parked(1, 10), time: 5 }
  store.save([:report(car)])
  forge_batch([:free(parked(2, 0))])
  expect stored_cars() == [car, parked(2, 0)]

  forge_batch([:missing(2), each(Status.free(parked(1, 20)), :missing(2), :missing(3))])
  expect store.save([:remove(1)]) fails Damaged { .. }
  expect_refused()
}

test "pages that have a car twice are refused" {
  io.make_folders("db")
  root = Page.at_time(:leaf([parked(1, 10), parked(1, each(10, 20))]), 0)
  (header, pages) = page_file.encode(root, small_pages, 7)
  io.save("db/index", pages + marks.mark(7, header.end()))
  expect_refused()
}

const booked_pair: List<Status> = [:booked(7, parked(2, 20)), :booked_but_missing(8, 3)]

// Writes a checkpoint that has car 1 in its pages.
fn save_with_bookings(booked: [Status]) -> Header {
  io.make_folders("db")
  (header, bytes) =
    page_file.encode(Page.at_time(:leaf([parked(1, 10)]), 0), small_pages, 7, booked)
  io.save("db/index", bytes + marks.mark(7, header.end()))
  header
}

test "saved bookings are refused if a car or a pickup is there twice" {
  _ = save_with_bookings(booked_pair)
  expect stored_cars() == [parked(1, 10)] and check("db").cars == 2

  _ = save_with_bookings(
    booked_pair + [
      each(
        Status.booked(7, parked(4, 0)),
        :booked_but_missing(8, 4),
        :booked(9, parked(each(1, 2, 3), 10)),
        :booked_but_missing(9, each(1, 2, 3)),
        :free(parked(4, 0)),
      ),
    ]
  )

  expect_refused()
}

test "a journal is refused if it books a car twice, or two cars for a pickup" {
  _ = save_with_bookings(booked_pair)
  forge_batch([each(Status.booked(9, parked(2, 20)), :booked(7, parked(1, 10)))])
  expect_refused()
}

test "a changed byte in the bookings is refused, and a search doesn't read them" {
  header = save_with_bookings(booked_pair)
  var file = io.read("db/index")
  file[each(header.pages_end()..header.end())] ^= 0x10
  io.save("db/index", file)
  expect_refused()
  expect search("db", everywhere) == [parked(1, 10)]
}

test "a file with bookings is refused if a byte of its header is changed, or it ends among them" {
  header = save_with_bookings(booked_pair)
  var file = io.read("db/index")
  if each(false, true) {
    file[each(0..page_file.max_header_bytes)] ^= each(u8(3), 0x10)
  } else {
    file.truncate(each(header.pages_end(), header.end() - 1))
  }

  io.save("db/index", file)
  expect search("db", everywhere) fails Damaged { .. }
  expect_refused()
}

test "a file that ends before its pages do is refused" {
  create("db", small_pages)
  size = each(
    0,
    page_file.min_header_bytes - 1,
    page_file.min_header_bytes,
    2 * small_pages.page_size - 1,
  )
  io.save("db/index", io.read("db/index")[..size])
  expect search("db", everywhere) fails Damaged { .. }
  expect_refused()
}

// Loses, repeats or makes up a run of bytes, or changes it in place, but leaves the last mark.
fn badly_copied(edit rng: random.Rng, file: [u8]) -> List<u8> {
  end = file.size - marks.mark_bytes
  (from, to) = (rng.between(0, end), rng.between(0, end))
  resumed = if rng.chance(0.5) { to } else { (from + rng.between(-9, 9)).clamp(0, end) }
  made_up = List.filled_by(rng.below(2) * rng.below(9), _ => u8(rng.below(256)))
  concat([file[..from], made_up, file[resumed..]])
}

test "a file whose end is intact is refused or has every change, whatever befell the rest" (
  seed: u32,
) {
  create("db", small_pages)
  var rng = random.new(seed), store = Store.new("db"), model = Model()
  mix = Mix { fleet_size: 9, pickups: 4, changes: 1, assigns: 1 }
  for turn in 0..12 {
    if turn == 3 { checkpoint("db") }
    updates = mix.any_updates(edit rng, turn, rng.between(2, 8))
    store.take_turn((edit draft) => update_both(edit draft, edit model, updates))
  }

  whole = io.read("db/index")
  for _ in 0..20 {
    io.save("db/index", badly_copied(edit rng, whole))
    found = search("db", everywhere) catch Damaged(_) {
      expect_refused()
      continue
    }

    expect found == model.search(everywhere)
    _ = check("db") catch Damaged(_) {
      expect_refused()
      continue
    }

    for id in 0..9 { expect find_car("db", id) == model.status(id) }
  }
}

test "a search refuses a file that lost its whole journal but the last mark, and some bookings" {
  header = save_with_bookings(booked_pair)
  forge_batch([:missing(1)])
  file = io.read("db/index")
  last_mark = file.last_items(marks.mark_bytes)
  io.save("db/index", concat([file[..header.end() - each(0..=9)], last_mark]))
  expect search("db", everywhere) fails Damaged { .. }
  expect_refused()
}

test "a batch that's left on the disk from before a checkpoint doesn't count" {
  create("db", small_pages)
  var store = Store.new("db")
  store.save([:report(parked(1, 10))])
  earlier = io.read("db/index")
  store.save([:remove(1)])
  checkpoint("db")

  // After a power cut, the end of a file may show what an older file had at the same place.
  file = io.read("db/index")
  io.save("db/index", concat([file, earlier[file.size..]]))
  expect search("db", everywhere).is_empty() and stored_cars().is_empty()
}

// This was saved by the first version. It has two levels of pages, and both kinds of change.
const format1: [u8] = embed "../test/samples/format1.index"

test "a file that an earlier build saved still reads the same" {
  io.make_folders("db")
  io.save("db/index", format1)
  cars =
    List.filled_by(8, i => Car { id: i + 1, time: 5, x: 10 * i + 10, y: -2 - i, vx: 2, vy: -3 })
  expect search("db", everywhere) == cars and stored_cars() == cars
  expect check("db").bookings == 0
}

// This was saved by the first version with bookings. Its checkpoint and its journal each have a
// booked car with an entry and one without, and the journal has a release.
const format2: [u8] = embed "../test/samples/format2.index"

test "a file with bookings that an earlier build saved still reads the same" {
  io.make_folders("db")
  io.save("db/index", format2)
  cars = List.filled_by(7, id => Car { id, time: 5, x: 10 * id, y: 0, vx: 1, vy: 0 })
  expect search("db", everywhere) == [cars[3], cars[6]]
  expect [1, 2, 3, 4, 5].map(id => find_car("db", id)) == [
    :booked(11, cars[1]),
    :booked_but_missing(12, 2),
    :free(cars[3]),
    :booked(14, cars[4]),
    :booked_but_missing(15, 5),
  ]
}

test "an earlier build's bookings can be given other cars, and their cars aren't taken" {
  io.make_folders("db")
  io.save("db/index", format2)
  var store = Store.new("db")
  store.take_turn((edit draft) => {
    expect draft.assign(12, 4) is none and draft.assign(15, 5) == 5
    expect draft.assign(11, 3) == 3 and draft.assign(12, 1) == 1
  })

  if each(false, true) { checkpoint("db") }
  expect [1, 2, 3, 4, 5, 6].map(id => find_car("db", id).pickup()) == [12, none, 11, 14, 15, none]
}
