// The index in memory: each car's latest report, the bookings, and the tree of the free cars. A
// booked car is kept out of the tree, so that it costs a query nothing.
import ./areas { Query, is_expected }
import ./bookings { Bookings, PickupId }
import ./cars { Car, CarId }
import ./layout { Layout }
import ./nearest { Nearest }
import ./present { FleetClock, Present }
import ./status { Status, status_after }
import ./tree { Page }

pub type Change = report(Car) | remove(CarId)

// A report is `stale` if the car has a later one, and a car to remove or a booking to release may
// be `missing`.
pub type Outcome = ok | stale | missing

// The outcome of a change, if that's its car's entry.
pub spec fn Change.outcome(self, entry: Car?) -> Outcome {
  match self {
    :report(car) => if entry is some(known) and known.time > car.time { :stale } else { :ok }
    :remove(_) => if entry is none { :missing } else { :ok }
  }
}

// What a change makes of its car's status. That's a list of one, or of none if it's refused.
pub spec fn Change.effect(self, status: Status) -> [Status] {
  if @outcome(status.entry()) is not :ok { return [] }
  [Status.of(@car_id(), if self is :report(car) { car } else { none }, status.pickup())]
}

pub type Index {
  pub readonly layout: Layout,
  pub readonly root: Page,
  pub readonly latest: Map<CarId, Car>,
  pub readonly bookings: Bookings,
  clock: FleetClock,
}
  claim every id, car in @latest { car.id == id }
  // The tree has each free car's latest report exactly once, and nothing else.
  claim every car: Car {
    @root.copies(car) == Int(@latest.get(car.id) == car and not @bookings.pickups.has(car.id))
  }
  claim @root.is_balanced(@layout)

// A car is free when it has an entry and no booking.
pub spec fn Index.is_free(self, car: Car) -> Bool {
  @latest.get(car.id) == car and not @bookings.pickups.has(car.id)
}

// True if this index is the earlier one with these changes made, and no others.
pub spec fn Index.follows(self, earlier: Index, changes: [Status]) -> Bool {
  every id: CarId { @status(id) == status_after(changes, id, earlier.status(id)) }
}

pub fn Index.new(layout: Layout) -> Index {
  claim result.latest.is_empty() and result.bookings.cars.is_empty()

  Index {
    layout,
    root: Page.at_time(:leaf([]), 0),
    latest: Map(),
    bookings: Bookings.new(),
    clock: FleetClock(0),
  }
}

// The index of a tree and the booked cars that were read from a file. Returns none if a car or a
// pickup is there twice.
pub fn Index.of(take root: Page, layout: Layout, booked: [Status] = []) -> Index? {
  proved require root.is_balanced(layout)
  claim if result is some(index) { index.root == old root and index.layout == layout }
  claim if result is some(index) { index.has_booked(booked) }

  var cars = List<Car>(), latest = Map<CarId, Car>()
  root.list_cars(edit cars)
  for at, next in cars {
    invariant every car: Car { cars[..at].count_of(car) == Int(latest.get(car.id) == car) }

    if latest.has(next.id) { return none }
    latest[next.id] = next
  }

  var bookings = Bookings.new()
  for at, status in booked {
    invariant every done in booked[..at] {
      done.pickup() is some(pickup)
        and bookings.pickups.get(done.car_id()) == pickup
        and latest.get(done.car_id()) == done.entry()
    }

    (id, pickup) = (status.car_id(), try status.pickup())
    if latest.has(id) or bookings.pickups.has(id) or bookings.cars.has(pickup) { return none }
    bookings.add(pickup, id)
    if status.entry() is some(car) { latest[id] = car }
  }

  clock = FleetClock(root.box.time)
  Index { layout, root, latest, bookings, clock }
}

// True if these are the statuses of all the booked cars, and of no others.
pub spec fn Index.has_booked(self, booked: [Status]) -> Bool {
  every status in booked {
    status.pickup() is not none and @status(status.car_id()) == status
  }
    and every id, _ in @bookings.pickups {
      any status in booked { status.car_id() == id }
    }
}

pub fn Index.booked_cars(self) -> List<Status> {
  claim @has_booked(result)

  @bookings.pickups.map((id, _) => @status(id))
}

pub fn Index.status(self, id: CarId) -> Status {
  claim result.car_id() == id and result.entry() == @latest.get(id)
  claim result.pickup() == @bookings.pickups.get(id)

  Status.of(id, @latest.get(id), @bookings.pickups.get(id))
}

fn Index.present(self) -> Present {
  Present { now: @clock.now(), leeway: @root.leeway(@layout), horizon: @layout.horizon }
}

pub fn Index.apply(edit self, change: Change) -> Outcome {
  claim if result is not :ok { identical(self, old self) }
  claim match change {
    :report(car) => if (old @latest).get(car.id) is some(known) and known.time > car.time {
      result is :stale
    } else {
      result is :ok and @latest.get(car.id) == car
    }
    :remove(id) => not @latest.has(id)
      and result == if (old @latest).has(id) { :ok } else { :missing }
  }

  // A free car's report tightens the tree, as of the fleet's time and not its own.
  claim if result is :ok and change is :report(car) and @is_free(car) {
    @root.is_tightened((old self).present())
  }

  // No report or removal ends a booking.
  claim identical(@bookings, old @bookings)

  // No change to one car loses or moves another.
  claim every id: CarId {
    id == change.car_id() or @latest.get(id) == (old @latest).get(id)
  }

  (is_booked, present) = (@bookings.pickups.has(change.car_id()), @present())
  match change {
    :report(car) => {
      if @latest.get(car.id) is some(known) {
        if known.time > car.time { return :stale }
        if not is_booked { @root.remove(known, present, @layout) }
      }

      if not is_booked { @root.insert(car, present, @layout) }
      @latest[car.id] = car
      @clock.hear(car.time, @latest.size)
    }
    :remove(id) => {
      known = @latest.swap_remove(id) else return :missing
      if not is_booked { @root.remove(known, present, @layout) }
    }
  }

  :ok
}

// True if this is the pickup's car, or if it has none, the one that `nearest` would list first.
pub spec fn Index.is_car_for(self, pickup: PickupId, wanted: Nearest, answer: CarId?) -> Bool {
  if @bookings.cars.get(pickup) is some(id) { return answer == id }
  any found: List<Car> { @is_nearest(wanted, found) and answer == found.first()?.id }
}

// What a `book` with this answer changes.
pub spec fn Index.booking_effect(self, pickup: PickupId, answer: CarId?) -> [Status] {
  id = answer else return []
  if @bookings.cars.has(pickup) { [] } else { [Status.of(id, @latest.get(id), pickup)] }
}

// Returns the pickup's car, or none if there's no car to book.
pub fn Index.book(edit self, pickup: PickupId, wanted: Nearest) -> CarId? {
  claim (old self).is_car_for(pickup, wanted, result)
  claim @follows(old self, (old self).booking_effect(pickup, result))
  claim @bookings.cars.get(pickup) == result

  // No pickup loses its car to another, and asking again changes nothing.
  claim every other, id in old @bookings.cars { @bookings.cars.get(other) == id }
  claim if result is none or (old @bookings.cars).has(pickup) { identical(self, old self) }

  if @bookings.cars.get(pickup) is some(id) { return id }
  found = @nearest(wanted)
  car = try found.first()
  @keep_for(pickup, car)
  car.id
}

fn Index.keep_for(edit self, pickup: PickupId, car: Car) {
  proved require @is_free(car) and not @bookings.cars.has(pickup)
  claim @follows(old self, [:booked(pickup, car)])

  @root.remove(car, @present(), @layout)
  @bookings.add(pickup, car.id)
}

// What a `release` changes.
pub spec fn Index.release_effect(self, pickup: PickupId) -> [Status] {
  id = @bookings.cars.get(pickup) else return []
  [Status.of(id, @latest.get(id), none)]
}

// Returns the car that the pickup had, if it had one.
pub fn Index.release(edit self, pickup: PickupId) -> CarId? {
  claim result == (old @bookings.cars).get(pickup) and not @bookings.cars.has(pickup)
  claim @follows(old self, (old self).release_effect(pickup))

  // No other pickup loses its car.
  claim every other, id in old @bookings.cars { other == pickup or @bookings.cars.get(other) == id }

  present = @present()
  id = try @bookings.remove(pickup)
  if @latest.get(id) is some(car) { @root.insert(car, present, @layout) }
  id
}

// True if the pickup has this car already, or the car is free.
pub spec fn Index.can_assign(self, pickup: PickupId, id: CarId) -> Bool {
  @bookings.cars.get(pickup) == id or @status(id) is :free(_)
}

// What an `assign` changes. The release comes first, or a replay would give the pickup two cars.
pub spec fn Index.assignment_effect(self, pickup: PickupId, id: CarId) -> [Status] {
  :free(car) = @status(id) else return []
  @release_effect(pickup) + [Status.booked(pickup, car)]
}

// Gives the pickup this car in place of any other. Returns the car, or none if it can't be booked.
pub fn Index.assign(edit self, pickup: PickupId, id: CarId) -> CarId? {
  claim if (old self).can_assign(pickup, id) { result == id } else { result is none }
  claim @follows(old self, (old self).assignment_effect(pickup, id))

  // The pickup has the car that it's told of. A refusal, or asking again, changes nothing.
  claim if result is some(booked) { @bookings.cars.get(pickup) == booked }
  claim if result is none or (old @bookings.cars).get(pickup) == id { identical(self, old self) }

  // No other pickup loses its car or gains one, and no car's entry changes.
  claim every other: PickupId {
    other == pickup or @bookings.cars.get(other) == (old @bookings.cars).get(other)
  }

  claim identical(@latest, old @latest)

  if @bookings.cars.get(pickup) == id { return id }
  :free(car) = @status(id) else return none
  _ = @release(pickup)
  @keep_for(pickup, car)
  id
}

// Makes a change that the journal recorded. Returns false if no request could have made it.
pub fn Index.replay(edit self, change: Status) -> Bool {
  claim if result { @follows(old self, [change]) }

  id = change.car_id()
  if change.pickup() == @bookings.pickups.get(id) {
    return @apply(if change.entry() is some(car) { :report(car) } else { :remove(id) }) is :ok
  }

  // A booking or a release leaves the entry as it was.
  earlier = @status(id)
  if change.entry() != earlier.entry() { return false }
  match (earlier, change.pickup()) {
    (:free(car), some(pickup)) if not @bookings.cars.has(pickup) => @keep_for(pickup, car)
    (:booked(pickup, _) | :booked_but_missing(pickup, _), none) => _ = @release(pickup)
    else => return false
  }

  true
}

// Makes a journal's changes in order. Returns false at the first that no request could have made.
pub fn Index.replay_all(edit self, changes: [Status]) -> Bool {
  claim if result { @follows(old self, changes) }

  for change in changes {
    if not @replay(change) { return false }
  }

  true
}

// True if `found` has each of the index's free cars that the query expects, once, and no other.
pub spec fn Index.finds(self, query: Query, found: [Car]) -> Bool {
  every car: Car {
    found.count_of(car) == Int(@is_free(car) and is_expected(query, car))
  }
}

pub spec fn Index.is_answer(self, query: Query, found: [Car]) -> Bool {
  @finds(query, found) and is_by_id(found)
}

pub spec fn is_by_id(cars: [Car]) -> Bool {
  every at in 1..cars.size { cars[at - 1].id <= cars[at].id }
}

// Lists the free cars that the query expects, by id.
pub fn Index.search(self, query: Query) -> List<Car> {
  claim @is_answer(query, result)

  var found = List<Car>()
  @root.search(query, edit found)
  found.sort_by(car => car.id)
  found
}

// True if a check of every car would list these, and in this order.
pub spec fn Index.is_nearest(self, wanted: Nearest, found: [Car]) -> Bool {
  wanted.is_ranking(found) and every car: Car { wanted.is_right_about(car, @is_free(car), found) }
}

pub fn Index.nearest(self, wanted: Nearest) -> List<Car> {
  claim @is_nearest(wanted, result)

  wanted.find(@root.reach(wanted), query => @search(query))
}

pub fn Change.car_id(self) -> CarId {
  claim if self is :report(car) { result == car.id }
  claim if self is :remove(id) { result == id }

  match self {
    :report(car) => car.id
    :remove(id) => id
  }
}

// Every status in an index follows from the cars in its tree and its booked cars.
pub proof fn same_cars(index: Index, other: Index, booked: [Status]) {
  require every car: Car { index.root.copies(car) == other.root.copies(car) }
  require index.has_booked(booked) and other.has_booked(booked)
  claim index.follows(other, [])
}
