import random
import ./bounds { Span }
import ./cars { CarId }
import ./samples {
  any_car, any_nearest, any_query, as_of, check_every_car, driving, rank_every_car, small_pages,
}

fn Page.found(self, query: Query) -> List<Car> {
  var found = List<Car>()
  @search(query, edit found)
  found.sorted_by(car => car.id)
}

// Checks that no page is too full or too empty, and that all leaves are equally deep.
fn Page.checked_height(self, is_root: Bool = true) -> Int {
  expect @entries.size() <= @entries.capacity(small_pages)
  expect @entries.size() >= 2 or (is_root and @entries is :leaf(_))
  :branch(pages) = @entries else return 1
  heights = pages.map(page => page.checked_height(is_root: false))
  expect heights.all(height => height == heights[0])
  heights[0] + 1
}

test "a tree that grows stays balanced, and finds what a check of every car does" (seed: u32) {
  var rng = random.new(seed), root = Page.at_time(:leaf([]), 0), all = List<Car>()
  for id in 0..150 {
    car = any_car(edit rng, id, id / 5)
    root.insert(car, as_of(car.time), small_pages)
    all.push(car)
    query = any_query(edit rng, rng.below(60))
    expect root.found(query) == check_every_car(all, query)
  }

  expect root.checked_height() >= 4
}

test "a search for the nearest cars reaches just as far as the last of them" (seed: u32) {
  var rng = random.new(seed), root = Page.at_time(:leaf([]), 0), all = List<Car>()
  for id in 0..150 {
    car = any_car(edit rng, id, id / 5)
    root.insert(car, as_of(car.time), small_pages)
    all.push(car)
    wanted = any_nearest(edit rng, rng.below(60))
    last = rank_every_car(all, wanted).get(wanted.count - 1)
    expect root.reach(wanted) == (last.map(far => wanted.distance(far)) else wanted.circle.radius)
  }
}

test "an insert tightens a box that has grown" {
  var root = Page.at_time(:leaf([]), 0)
  root.insert(Car { id: 1, time: 0, x: 0, y: 0, vx: 5, vy: 0 }, as_of(0), small_pages)
  root.insert(Car { id: 2, time: 0, x: 100, y: 0, vx: -5, vy: 0 }, as_of(0), small_pages)
  expect root.box.at(10).x == Span { low: -50, high: 150, min_speed: -5, max_speed: 5 }

  root.insert(Car { id: 3, time: 10, x: 51, y: 0, vx: 0, vy: 0 }, as_of(10), small_pages)
  expect root.box.at(10).x == Span { low: 50, high: 51, min_speed: -5, max_speed: 5 }
}

test "a tree that shrinks stays balanced, and keeps its other cars" (seed: u32) {
  var rng = random.new(seed), root = Page.at_time(:leaf([]), 0)
  var all = List.filled_by(120, id => any_car(edit rng, id, 0))
  for car in all { root.insert(car, as_of(0), small_pages) }

  rng.shuffle(edit all)
  while all.pop() is some(car) {
    root.remove(car, as_of(rng.below(30)), small_pages)
    _ = root.checked_height()
    query = any_query(edit rng, rng.below(60))
    expect root.found(query) == check_every_car(all, query)
  }

  expect root.entries == :leaf([])
}

test "a removal tightens the box" {
  var root = Page.at_time(:leaf([]), 0)
  speeding = Car { id: 1, time: 0, x: 0, y: 0, vx: 30, vy: 0 }
  root.insert(speeding, as_of(0), small_pages)
  root.insert(Car { id: 2, time: 0, x: 100, y: 0, vx: 1, vy: 0 }, as_of(0), small_pages)
  root.remove(speeding, as_of(10), small_pages)
  expect root.box.x == Span { low: 110, high: 110, min_speed: 1, max_speed: 1 }
}

test "a leaf of silent cars keeps their time, unless they're closer together now" {
  (x, time) = each((0, 0), (-28_800, 28_800))
  cars = [driving(1, 0, 0), driving(2, x, 1), driving(3, 2 * x, 2)]
  var root = Page.at_time(:leaf(cars + [driving(4, 0, 0)]), 0)
  root.remove(driving(4, 0, 0), as_of(28_800), small_pages)
  expect root.box.time == time
}

test "cars whose clocks are wrong gather in one page, which goes last" {
  leaves =
    [0, 100, 200].map(x => Page.at_time(:leaf([driving(x, x, 1), driving(x + 1, x + 9, 2)]), 0))
  var root = Page.at_time(:branch(leaves), 0)
  for id, x in [0, 100, 200] {
    root.insert(Car { ..driving(id + 7, x, 1), time: 9000 * (id + 1) }, as_of(0), small_pages)
  }

  expect root.ids_with(7) == [0, 1, 7, 8, 9]
  expect root.entries is :branch([_, _, last]) and last.entries.size() == 5
}

// The ids of the cars that are below the same child of this page as that car is.
fn Page.ids_with(self, id: CarId) -> List<CarId> {
  :branch(pages) = @entries else panic("the page has been split")
  groups = pages.map(page => {
    var cars = List<Car>()
    page.list_cars(edit cars)
    cars.map(car => car.id).sorted()
  })

  groups.first_where(ids => ids.has(id)) else panic("the car is in the tree")
}

test "a car joins the page whose box will have grown least by the horizon" {
  oncoming = Page.at_time(:leaf([driving(1, 0, -10), driving(2, 100, -10)]), 0)
  alongside = Page.at_time(:leaf([driving(3, 300, 10), driving(4, 400, 10)]), 0)
  var root = Page.at_time(:branch(each([oncoming, alongside], [alongside, oncoming])), 0)

  (horizon, ids) = each((120, [3, 4, 5]), (0, [1, 2, 5]))
  root.insert(driving(5, 50, 10), as_of(0, horizon), small_pages)
  expect root.ids_with(5) == ids
}

test "a full leaf is split by direction, unless only the present matters" {
  (horizon, ids) = each((120, [0, 2, 4, 6]), (0, [0, 1, 2, 3]))
  var root = Page.at_time(:leaf([]), 0)
  for id, x in [0, 10, 20, 30, 100, 110, 120, 130] {
    car = driving(id, x, if id % 2 == 0 { 9 } else { -9 })
    root.insert(car, as_of(0, horizon), small_pages)
  }

  expect root.ids_with(0) == ids
}

test "a full branch is split by direction, unless only the present matters" {
  var entries = Entries.branch([0, 10, 100, 110].map(x => {
    Page.at_time(:leaf([driving(x, x, if x % 20 == 0 { 9 } else { -9 })]), 0)
  }))

  (horizon, ids) = each((120, [0, 100]), (0, [0, 10]))
  moved = entries.split(0, horizon)
  expect Page.at_time(:branch([Page.at_time(entries, 0), Page.at_time(moved, 0)]), 0).ids_with(0)
    == ids
}
