// Made-up cars and queries for the tests, and the plain check that answers are compared with.
import random
import ./areas { Circle, Query, Rectangle }
import ./bookings { PickupId }
import ./cars { Car, CarId, Coordinate, Speed, Time, max_coordinate }
import ./draft { Reply, Update }
import ./index { Change, Index, Outcome }
import ./layout { Layout }
import ./nearest { Nearest }
import ./present { Present }
import ./status { Status }

// A leaf has room for 7 cars and a branch for 4 pages, so a few dozen cars make a deep tree.
pub const small_pages = Layout { page_size: 256, horizon: 120 }

pub fn as_of(now: Time, horizon: Time = 120) -> Present { Present { now, leeway: 120, horizon } }

// A car that reported at time 0, and stands still.
pub fn parked(id: CarId, x: Coordinate, y: Coordinate = 0) -> Car {
  Car { id, time: 0, x, y, vx: 0, vy: 0 }
}

// A car that reported at time 0, and drives along the x axis.
pub fn driving(id: CarId, x: Coordinate, vx: Speed) -> Car { Car { ..parked(id, x), vx } }

// The town is small, so that cars often share a place or lie on the edge of an area.
pub fn any_car(edit rng: random.Rng, id: CarId, time: Time) -> Car {
  (x, y) = (rng.between(-60, 60), rng.between(-60, 60))
  Car { id, time, x, y, vx: rng.between(-2, 2), vy: rng.between(-2, 2) }
}

pub fn any_query(edit rng: random.Rng, time: Time) -> Query {
  (x, y) = (rng.between(-80, 80), rng.between(-80, 80))
  if rng.chance(0.5) {
    return Query { area: :circle(Circle { x, y, radius: rng.below(70) }), time }
  }

  area = Rectangle { west: x, south: y, east: x + rng.below(90), north: y + rng.below(90) }
  Query { area: :rectangle(area), time }
}

// Checks every car, as the spec says, and lists those in the area by id.
pub fn check_every_car(cars: [Car], query: Query) -> List<Car> {
  var found = cars.filter(car => {
    x = i128(car.x) + i128(car.vx) * (query.time - car.time)
    y = i128(car.y) + i128(car.vy) * (query.time - car.time)
    match query.area {
      :rectangle(r) => r.west <= x <= r.east and r.south <= y <= r.north
      :circle(c) => (x - c.x) * (x - c.x) + (y - c.y) * (y - c.y) <= i128(c.radius) * c.radius
    }
  })

  found.sort_by(car => car.id)
  found
}

// Some of these find nothing, some find fewer cars than they want, and some have a huge radius.
pub fn any_nearest(edit rng: random.Rng, time: Time) -> Nearest {
  (x, y) = (rng.between(-80, 80), rng.between(-80, 80))
  radius = if rng.chance(0.3) { max_coordinate } else { rng.below(70) }
  count = 1 + rng.below(if rng.chance(0.2) { 100 } else { 4 })
  Nearest { circle: Circle { x, y, radius }, time, since: rng.below(time + 1), count }
}

// Checks every car, and lists the nearest of those that have reported lately. The lower id wins a
// tie.
pub fn rank_every_car(cars: [Car], wanted: Nearest) -> List<Car> {
  check_every_car(cars, Query { area: :circle(wanted.circle), time: wanted.time })
    .filter(car => car.time >= wanted.since)
    .sorted_by(car => (square_to(car, wanted), car.id))
    .first_items(wanted.count)
}

pub fn square_to(car: Car, wanted: Nearest) -> Int {
  dx = car.x + car.vx * (wanted.time - car.time) - wanted.circle.x
  dy = car.y + car.vy * (wanted.time - car.time) - wanted.circle.y
  dx * dx + dy * dy
}

// Most changes are reports, and some of those come late.
pub fn any_change(edit rng: random.Rng, fleet_size: Int, now: Time) -> Change {
  id = rng.below(fleet_size)
  if rng.chance(0.2) { :remove(id) } else { :report(any_car(edit rng, id, now + rng.below(9))) }
}

// How many cars and pickups the updates name, and the share that each kind of update has.
pub data Mix {
  fleet_size: Size,
  pickups: Size = 0,
  changes: Size = 1,  // reports and removals
  books: Size = 0,
  assigns: Size = 0,
  releases: Size = 0,
}

pub fn Mix.any_update(self, edit rng: random.Rng, now: Time) -> Update {
  draw = rng.below(@changes + @books + @assigns + @releases)
  if draw < @changes { return :change(any_change(edit rng, @fleet_size, now)) }

  pickup = rng.below(@pickups)
  if draw < @changes + @books {
    :book(pickup, any_nearest(edit rng, if rng.chance(0.5) { now } else { rng.below(60) }))
  } else if draw < @changes + @books + @assigns {
    :assign(pickup, rng.below(@fleet_size))
  } else {
    :release(pickup)
  }
}

pub fn Mix.any_updates(self, edit rng: random.Rng, now: Time, count: Size) -> List<Update> {
  List.filled_by(count, _ => @any_update(edit rng, now))
}

// What the index should do, written slowly and plainly on two lists.
pub type Model { cars: List<Car> = [], bookings: List<(PickupId, CarId)> = [] }

pub fn Model.new() -> Model { Model {} }

fn Model.free_cars(self) -> List<Car> {
  @cars.filter(car => not @bookings.any(booking => booking.1 == car.id))
}

pub fn Model.search(self, query: Query) -> List<Car> { check_every_car(@free_cars(), query) }

pub fn Model.nearest(self, wanted: Nearest) -> List<Car> { rank_every_car(@free_cars(), wanted) }

pub fn Model.perform(edit self, update: Update) -> Reply {
  match update {
    :change(change) => :outcome(@apply(change))
    :book(pickup, wanted) => :booking(@book(pickup, wanted))
    :assign(pickup, id) => :booking(@assign(pickup, id))
    :release(pickup) => :outcome(@release(pickup))
  }
}

pub fn Model.apply(edit self, change: Change) -> Outcome {
  match change {
    :report(car) => {
      if @cars.any(known => known.id == car.id and known.time > car.time) { return :stale }
      @cars.retain(known => known.id != car.id)
      @cars.push(car)
    }
    :remove(id) => {
      if not @cars.any(known => known.id == id) { return :missing }
      @cars.retain(known => known.id != id)
    }
  }

  :ok
}

fn Model.book(edit self, pickup: PickupId, wanted: Nearest) -> CarId? {
  if @bookings.first_where(booking => booking.0 == pickup) is some(booking) { return booking.1 }
  id = (try @nearest(wanted).first()).id
  @bookings.push((pickup, id))
  id
}

fn Model.release(edit self, pickup: PickupId) -> Outcome {
  at = @bookings.find_where(booking => booking.0 == pickup) else return :missing
  _ = @bookings.remove(at)
  :ok
}

fn Model.assign(edit self, pickup: PickupId, id: CarId) -> CarId? {
  if @bookings.has((pickup, id)) { return id }
  if not @free_cars().any(car => car.id == id) { return none }
  @bookings.retain(booking => booking.0 != pickup)
  @bookings.push((pickup, id))
  id
}

pub fn Model.status(self, id: CarId) -> Status {
  entry = @cars.first_where(car => car.id == id)
  if @bookings.first_where(booking => booking.1 == id) is some((pickup, _)) {
    if entry is some(car) { :booked(pickup, car) } else { :booked_but_missing(pickup, id) }
  } else {
    if entry is some(car) { :free(car) } else { :missing(id) }
  }
}

pub fn Model.expect_statuses(self, index: Index, fleet_size: Size) {
  for id in 0..fleet_size { expect index.status(id) == @status(id) }
}
