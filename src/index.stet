// The index in memory: the tree, and each car's latest report, which says where to find its entry.
import ./areas { Query, is_expected }
import ./cars { Car, CarId }
import ./layout { Layout }
import ./nearest { Nearest }
import ./status { Status, status_after }
import ./tree { Page }

pub type Change = report(Car) | remove(CarId)

// A report is `stale` if the car has a later one, and a car to remove may be `missing`.
pub type Outcome = ok | stale | missing

// The outcome of a change, if that's its car's entry.
pub spec fn Change.outcome(self, entry: Car?) -> Outcome {
  match self {
    :report(car) => if entry is some(known) and known.time > car.time { :stale } else { :ok }
    :remove(_) => if entry is none { :missing } else { :ok }
  }
}

// What a change makes of its car's status. That's a list of one, or of none if it's refused.
pub spec fn Change.effect(self, status: Status) -> [Status] {
  if @outcome(status.entry()) is not :ok { return [] }
  [Status.of(@car_id(), if self is :report(car) { car } else { none })]
}

pub type Index {
  pub readonly layout: Layout,
  pub readonly root: Page,
  pub readonly latest: Map<CarId, Car>,
}
  claim every id, car in @latest { car.id == id }
  // The tree has each car's latest report exactly once, and nothing else.
  claim every car: Car { @root.copies(car) == Int(@latest.get(car.id) == car) }
  claim @root.is_balanced(@layout)

// True if this index is the earlier one with these changes made, and no others.
pub spec fn Index.follows(self, earlier: Index, changes: [Status]) -> Bool {
  every id: CarId { @status(id) == status_after(changes, id, earlier.status(id)) }
}

pub fn Index.new(layout: Layout) -> Index {
  claim result.latest.is_empty()

  Index { layout, root: Page.of(:leaf([]), 0), latest: Map() }
}

// The index of a tree that was read from a file. Returns none if a car has two entries.
pub fn Index.of(take root: Page, layout: Layout) -> Index? {
  proved require root.is_balanced(layout)
  claim if result is some(index) { index.root == old root and index.layout == layout }

  var cars = List<Car>(), latest = Map<CarId, Car>()
  root.list_cars(edit cars)
  for at, next in cars {
    invariant every car: Car { cars[..at].count_of(car) == Int(latest.get(car.id) == car) }

    if latest.has(next.id) { return none }
    latest[next.id] = next
  }

  Index { layout, root, latest }
}

pub fn Index.status(self, id: CarId) -> Status {
  claim result.car_id() == id and result.entry() == @latest.get(id)

  Status.of(id, @latest.get(id))
}

pub fn Index.apply(edit self, change: Change) -> Outcome {
  claim if result is not :ok { identical(self, old self) }
  claim match change {
    :report(car) => if (old @latest).get(car.id) is some(known) and known.time > car.time {
      result is :stale
    } else {
      result is :ok and @latest.get(car.id) == car
    }
    :remove(id) => not @latest.has(id)
      and result == if (old @latest).has(id) { :ok } else { :missing }
  }

  // A report tightens the tree as of its own time.
  claim if result is :ok and change is :report(car) { @root.box.time == car.time }

  // No change to one car loses or moves another.
  claim every id: CarId {
    id == change.car_id() or @latest.get(id) == (old @latest).get(id)
  }

  match change {
    :report(car) => {
      if @latest.get(car.id) is some(known) {
        if known.time > car.time { return :stale }
        @root.remove(known, car.time, @layout)
      }

      @root.insert(car, car.time, @layout)
      @latest[car.id] = car
    }
    :remove(id) => {
      known = @latest.swap_remove(id) else return :missing

      // A removal has no time of its own, so it tightens boxes as of the last report.
      @root.remove(known, @root.box.time, @layout)
    }
  }

  :ok
}

// Makes a change that the journal recorded. Returns false if no request could have made it.
pub fn Index.replay(edit self, change: Status) -> Bool {
  claim if result { @follows(old self, [change]) }

  @apply(if change.entry() is some(car) { :report(car) } else { :remove(change.car_id()) }) is :ok
}

// True if `found` has each of the index's cars that the query expects, once, and no other.
pub spec fn Index.finds(self, query: Query, found: [Car]) -> Bool {
  every car: Car {
    found.count_of(car) == Int(@latest.get(car.id) == car and is_expected(query, car))
  }
}

pub spec fn Index.is_answer(self, query: Query, found: [Car]) -> Bool {
  @finds(query, found) and is_by_id(found)
}

pub spec fn is_by_id(cars: [Car]) -> Bool {
  every at in 1..cars.size { cars[at - 1].id <= cars[at].id }
}

// Lists the cars that the query expects, by id.
pub fn Index.search(self, query: Query) -> List<Car> {
  claim @is_answer(query, result)

  var found = List<Car>()
  @root.search(query, edit found)
  found.sort_by(car => car.id)
  found
}

// True if a check of every car would list these, and in this order.
pub spec fn Index.is_nearest(self, wanted: Nearest, found: [Car]) -> Bool {
  wanted.is_ranking(found) and every car: Car {
    wanted.is_right_about(car, @latest.get(car.id) == car, found)
  }
}

pub fn Index.nearest(self, wanted: Nearest) -> List<Car> {
  claim @is_nearest(wanted, result)

  radius = @root.reach(wanted)
  found = wanted.choose(@search(wanted.near(radius)))
  if wanted.is_settled(found, radius) { return found }
  wanted.choose(@search(wanted.near(wanted.circle.radius)))
}

pub fn Change.car_id(self) -> CarId {
  claim if self is :report(car) { result == car.id }
  claim if self is :remove(id) { result == id }

  match self {
    :report(car) => car.id
    :remove(id) => id
  }
}

// An index's entries follow from the cars in its tree.
pub proof fn same_cars(index: Index, other: Index) {
  require every car: Car { index.root.copies(car) == other.root.copies(car) }
  claim index.follows(other, [])
}
