import random
import ./areas { Circle, Rectangle }
import ./cars { max_coordinate, max_speed, max_time }
import ./draft { Draft }
import ./samples { Mix, Model, any_change, any_nearest, any_query, small_pages }

// Makes the same updates in an index and in the model, and expects the same answers. A refused one
// has to change nothing, and a second index that replays the journal has to end up the same.
fn run_against_model(seed: u32, mix: Mix) {
  var rng = random.new(seed), model = Model()
  var draft = Draft(Index.new(small_pages)), replayed = Index.new(small_pages)
  for step in 0..400 {
    update = mix.any_update(edit rng, step / 10)
    reply = model.perform(update)
    unchanged = if reply.is_refusal() { some(draft.index) } else { none }
    expect draft.perform(update) == reply
    if unchanged is some(earlier) { expect draft.index == earlier }

    // An assignment also changes a car that its reply doesn't name.
    if update is :assign(_, _) { model.expect_statuses(draft.index, mix.fleet_size) }

    (query, wanted) = (any_query(edit rng, rng.below(60)), any_nearest(edit rng, rng.below(60)))
    expect draft.index.search(query) == model.search(query)
    expect draft.index.nearest(wanted) == model.nearest(wanted)
  }

  model.expect_statuses(draft.index, mix.fleet_size)
  expect replayed.replay_all(draft.unsaved) and replayed == draft.index
}

test "the index agrees with the model through reports and removals" (seed: u32) {
  run_against_model(seed, Mix { fleet_size: 80 })
}

test "the index agrees with the model through bookings and releases" (seed: u32) {
  run_against_model(seed, Mix { fleet_size: 60, pickups: 30, changes: 3, books: 1, releases: 1 })
}

// There are few cars and pickups, so a car is often the pickup's own, another's, or removed.
test "the index agrees with the model through assignments" (seed: u32) {
  run_against_model(seed, Mix { fleet_size: 20, pickups: 8, changes: 2, assigns: 3, releases: 1 })
}

test "a replay refuses what no request could have done" {
  var index = Index.new(small_pages)
  free = Car { id: 1, time: 5, x: 0, y: 0, vx: 0, vy: 0 }
  (booked, gone) = (Car { ..free, id: 2 }, Car { ..free, id: 3 })
  for change in [
    Status.free(free),
    :free(booked),
    :booked(20, booked),
    :free(gone),
    :booked(30, gone),
    :booked_but_missing(30, 3),
  ] {
    expect index.replay(change)
  }

  expect not index.replay(
    each(
      Status.booked(20, free),             // a second car for a pickup
      :booked(21, booked),                 // a second pickup for a car
      :booked(40, Car { ..free, id: 4 }),  // a car with no entry
      :booked_but_missing(40, 4),
      :booked(10, Car { ..free, x: 1 }),  // a booking that moves its car
      :free(Car { ..booked, x: 1 }),      // a report or a removal that ends a booking
      :missing(2),
      :booked(20, Car { ..booked, time: 4 }),  // a stale report
      :booked_but_missing(30, 3),              // a second removal
    )
  )
}

test "any numbers give the answers of a plain list" (
  changes: List<Change>,
  query: Query,
  wanted: Nearest,
) {
  var index = Index.new(small_pages), model = Model()
  for change in changes { expect index.apply(change) == model.apply(change) }

  expect index.search(query) == model.search(query)
  expect index.nearest(wanted) == model.nearest(wanted)
}

test "a deep tree of the fastest, furthest cars survives jumps between the ends of time" (
  seed: u32,
) {
  var rng = random.new(seed), index = Index.new(small_pages), model = Model()
  for _ in 0..200 {
    [x, y, vx, vy] = List.filled_by(4, _ => rng.between(-1, 1))[..] else panic("there are four")
    change = Change.report(Car {
      id: rng.below(120),
      time: rng.below(2) * max_time,
      x: x * max_coordinate,
      y: y * max_coordinate,
      vx: vx * max_speed,
      vy: vy * max_speed,
    })

    expect index.apply(change) == model.apply(change)
  }

  area = Rectangle { west: 0, south: -max_coordinate, east: max_coordinate, north: 0 }
  for time in [0, 1000, max_time / 2, max_time] {
    query = Query { area: :rectangle(area), time }
    expect index.search(query) == model.search(query)
    circle = Circle { x: max_coordinate, y: 0, radius: max_coordinate }
    wanted = Nearest { circle, time, since: 0, count: 1 + rng.below(9) }
    expect index.nearest(wanted) == model.nearest(wanted)
  }
}

// The time of each box from this page down to the car's leaf, or none if the car isn't below it.
fn box_times(page: Page, car: Car) -> List<Int>? {
  match page.entries {
    :leaf(cars) => if cars.has(car) { [page.box.time] } else { none }
    :branch(pages) => {
      below = try pages.filter_map(child => box_times(child, car)).first()
      [page.box.time] + below
    }
  }
}

test "a report tightens every box above its car, as of the fleet's time" (seed: u32) {
  var rng = random.new(seed), index = Index.new(Layout { ..small_pages, horizon: 300 })
  for now in 0..200 {
    (change, fleet_time) = (any_change(edit rng, 80, now), index.clock.now())
    if index.apply(change) is :ok and change is :report(car) {
      expect box_times(index.root, car) == List.filled(index.root.height(), fleet_time)
    }
  }
}

test "a booking and a release tighten as of the fleet's time, whoever reported last" {
  var index = Index.new(small_pages)
  for id in 0..40 {
    _ = index.apply(:report(Car { id, time: 9, x: id, y: 0, vx: 0, vy: 1 }))
  }

  far_ahead = Change.report(Car { id: 40, time: max_time, x: 99, y: 0, vx: 0, vy: 0 })
  _ = index.apply(far_ahead)
  wanted = Nearest { circle: Circle { x: 0, y: 0, radius: 5 }, time: 9, since: 0 }
  expect index.book(7, wanted) == 0 and index.root.box.time == 9

  _ = index.apply(far_ahead)
  expect index.release(7) == 0 and index.root.box.time == 9
}

test "assigning and releasing long-silent cars doesn't take the boxes back to their time" {
  var index = Index.new(small_pages)
  for id in 0..40 {
    time = if id < 4 { 0 } else { 86_400 }
    _ = index.apply(:report(Car { id, time, x: id % 4 * 10 + id / 4, y: 0, vx: 0, vy: 0 }))
  }

  if each(false, true) {
    _ = index.apply(:report(Car { id: 40, time: each(0, max_time), x: 99, y: 0, vx: 0, vy: 0 }))
  }

  for id in 0..4 {
    expect index.assign(7, id) == id and index.root.box.time == 86_400
  }

  expect index.release(7) == 3 and index.root.box.time == 86_400
}

test "cars that are parked on one spot keep their own entries" {
  var index = Index.new(small_pages)
  for id in 0..60 {
    _ = index.apply(:report(Car { id, time: 0, x: 5, y: 5, vx: 0, vy: 0 }))
  }

  for id in 0..60 by 2 { expect index.apply(:remove(id)) == :ok }

  spot = Query { area: :rectangle(Rectangle { west: 5, south: 5, east: 5, north: 5 }), time: 9 }
  expect index.search(spot).map(car => car.id) == List.filled_by(30, i => 2 * i + 1)
}

test "a tree with two entries for a car isn't an index" {
  car = Car { id: 1, time: 0, x: 5, y: 5, vx: 0, vy: 0 }
  expect Index.of(Page.at_time(:leaf([car, Car { ..car, x: each(5, 6) }]), 0), small_pages) is none
  expect Index.of(Page.at_time(:leaf([car, Car { ..car, id: 2 }]), 0), small_pages) is not none
}
