// The tree of pages. A leaf has cars, a branch has other pages, and each has a box around them all.
import ./areas { Query, Radius, is_expected }
import ./bounds { Bounds, union_at }
import ./cars { Car, Time }
import ./layout { Layout }
import ./nearest { Nearest }
import ./placement
import ./present { Place, Present, leeway_of }
import ./reach { Reach }

pub type Entries = leaf(List<Car>) | branch(List<Page>)

pub type Page { pub readonly box: Bounds, pub readonly entries: Entries }
  // The box holds every car below it. `bounds.stays_inside` extends that to every later time.
  claim every car: Car {
    if @entries.copies(car) > 0 { @box.holds(car) }
  }
  // It's no larger than its entries needed at its last update. Reading a page relies on this.
  claim @box == union_at(@entries.boxes(@box.time), @box.time)

// The box of each car at `time`, or of each page.
pub spec fn Entries.boxes(self, time: Time) -> [Bounds] {
  match self {
    :leaf(cars) => cars.map(car => Bounds.of_car(car, time))
    :branch(pages) => pages.map(page => page.box)
  }
}

// How many times the car is in these entries or below them.
pub spec fn Entries.copies(self, car: Car) -> Int {
  claim result >= 0

  match self {
    :leaf(cars) => cars.count_of(car)
    :branch(pages) => pages.sum(page => page.entries.copies(car))
  }
}

pub spec fn Page.copies(self, car: Car) -> Int { @entries.copies(car) }

// True if every leaf is `height` levels down, every page fits its size, and every branch has at
// least two pages.
pub spec fn Entries.is_balanced(self, layout: Layout, height: Int) -> Bool {
  claim if result { @levels() == height }

  @has_balanced_pages(layout, height) and match self {
    :leaf(cars) => cars.size <= layout.cars_per_page()
    :branch(pages) => 2 <= pages.size <= layout.links_per_page()
  }
}

// The same, except that there may be too many or too few of these entries themselves.
spec fn Entries.has_balanced_pages(self, layout: Layout, height: Int) -> Bool {
  match self {
    :leaf(_) => height == 1
    :branch(pages) => height > 1
      and every page in pages { page.entries.is_balanced(layout, height - 1) }
  }
}

// The same, except that this may be a branch that's down to one page.
spec fn Entries.is_balanced_but_one(self, layout: Layout, height: Int) -> Bool {
  @is_balanced(layout, height) or (self is :branch([_]) and @has_balanced_pages(layout, height))
}

pub spec fn Page.is_balanced(self, layout: Layout) -> Bool {
  @entries.is_balanced(layout, @entries.levels())
}

pub spec fn Entries.levels(self) -> Int {
  claim result >= 1

  if self is :branch([first, ..]) { first.entries.levels() + 1 } else { 1 }
}

// A page whose box is tight at `time`.
pub fn Page.at_time(take entries: Entries, time: Time) -> Page {
  claim result.entries == old entries and result.box.time == time

  Page { box: entries.box_at(time), entries }
}

// A page whose box is tight at the time that `present` chooses for it.
fn Page.at_best_time(take entries: Entries, present: Present) -> Page {
  claim result.entries == old entries and result.is_tightened(present)

  Page { box: entries.box_at_best_time(present), entries }
}

// True if the box is tight now, unless its entries are out of step with that.
pub spec fn Page.is_tightened(self, present: Present) -> Bool {
  @box.time == present.now or not present.is_in_step(@entries.own_time(present), present.now)
}

// Adds the cars that the query expects to `found`.
pub fn Page.search(self, query: Query, edit found: List<Car>) {
  claim every car: Car {
    found.count_of(car)
      == (old found).count_of(car) + if is_expected(query, car) { @copies(car) } else { 0 }
  }

  // Nothing below a box that misses the area is looked at.
  claim if not @box.may_match(query) { Query.matches never called and Page.search never called }

  if not @box.may_match(query) { return }
  match @entries {
    :leaf(cars) => found.append(cars.filter(car => query.matches(car)))
    :branch(pages) => for at, page in pages {
      invariant every car: Car {
        found.count_of(car)
          == (old found).count_of(car)
            + if is_expected(query, car) { pages[..at].sum(done => done.copies(car)) } else { 0 }
      }

      page.search(query, edit found)
    }
  }
}

// The smallest radius that takes in the cars that are wanted, or the whole one if there are too
// few.
pub fn Page.reach(self, wanted: Nearest) -> Radius {
  claim result <= wanted.circle.radius

  var reach = Reach<read Page>.new(wanted)
  reach.add_page(@box, self)
  while reach.next_page() is some(page) {
    match page.entries {
      :leaf(cars) => for car in cars { reach.add_car(car) }
      :branch(pages) => for child in pages { reach.add_page(child.box, child) }
    }
  }

  reach.radius
}

// Adds a car to the tree that has this root, and tightens the boxes above it.
pub fn Page.insert(edit self, car: Car, present: Present, layout: Layout) {
  claim every other: Car {
    @copies(other) == (old self).copies(other) + Int(other == car)
  }

  claim @is_tightened(present)
  claim if (old self).is_balanced(layout) { @is_balanced(layout) }

  sibling = @insert_below(car, present, layout) else return
  first = replace(edit self, Page.at_time(:leaf([]), 0))
  self = Page.at_best_time(:branch([first, sibling]), present)
}

// If this page overflows, it keeps some of its entries, and returns a new page with the rest.
fn Page.insert_below(edit self, car: Car, present: Present, layout: Layout) -> Page? {
  claim every other: Car {
    @copies(other) + (if result is some(sibling) { sibling.copies(other) } else { 0 })
      == (old self).copies(other) + Int(other == car)
  }

  claim @is_tightened(present)
  spec height = (old @entries).levels()
  claim if (old self).is_balanced(layout) {
    @entries.is_balanced(layout, height)
      and if result is some(sibling) { sibling.entries.is_balanced(layout, height) }
  }

  match edit @entries {
    :leaf(cars) => cars.push(car)
    :branch(pages) => {
      var at = cheapest_page(pages, car, present)

      // Cars that are out of step can make a box huge, so it goes where a removal looks last.
      if not present.suits(present.now, car.time) {
        move_to_end(edit pages, at)
        at = pages.size - 1
      }

      if pages[at].insert_below(car, present, layout) is some(sibling) { pages.push(sibling) }
    }
  }

  prove if (old self).is_balanced(layout) { @entries.has_balanced_pages(layout, height) }
  prove every other: Car {
    @entries.copies(other) == (old self).copies(other) + Int(other == car)
  }

  var sibling: Page? = none
  if @entries.size() > @entries.capacity(layout) {
    time = @entries.box_at_best_time(present).time
    sibling = Page.at_best_time(@entries.split(time, present.horizon_from(time)), present)
  }

  @box = @entries.box_at_best_time(present)
  sibling
}

fn move_to_end(edit pages: List<Page>, at: Size) {
  require at < pages.size
  claim pages == (old pages).without(at) + [(old pages)[at]]
  claim every car: Car {
    pages.sum(page => page.entries.copies(car)) == (old pages).sum(page => page.entries.copies(car))
  }

  pages.push(pages.remove(at))
}

fn cheapest_page(pages: [Page], car: Car, present: Present) -> Size {
  pages.find_min_by(page => placement.cost_to_join(page.box, car, present).sort_key())
    else panic("a branch has at least one page")
}

// Removes and returns the entries for a new page, going by their boxes from `time` until `horizon`
// later.
fn Entries.split(edit self, time: Time, horizon: Time) -> Entries {
  claim every car: Car { @copies(car) + result.copies(car) == (old self).copies(car) }
  claim @size() + result.size() == (old self).size()
  claim if (old self).size() >= 4 { @size() >= 2 and result.size() >= 2 }
  spec height = (old self).levels()
  claim every layout: Layout {
    if (old self).has_balanced_pages(layout, height) {
      @has_balanced_pages(layout, height) and result.has_balanced_pages(layout, height)
    }
  }

  match edit self {
    :leaf(cars) => {
      cut = placement.best_cut(cars.map(car => Bounds.of_car(car, time)), horizon)
      cars.sort_by(car => cut.order.key(Bounds.of_car(car, time)))
      :leaf(cars.split_off(cut.at))
    }
    :branch(pages) => {
      cut = placement.best_cut(pages.map(page => page.box.at(time)), horizon)
      pages.sort_by(page => cut.order.key(page.box.at(time)))
      :branch(pages.split_off(cut.at))
    }
  }
}

// Takes a car out of the tree that has this root, and tightens the boxes that were above it.
pub fn Page.remove(edit self, car: Car, present: Present, layout: Layout) {
  proved require @copies(car) > 0
  claim every other: Car {
    @copies(other) == (old self).copies(other) - Int(other == car)
  }

  claim if (old self).is_balanced(layout) { @is_balanced(layout) }

  var orphans = List<Car>()
  _ = @remove_below(car, present, layout, edit orphans)
  if @entries is :branch([only]) { self = copy only }  // The tree gets one level lower.

  spec pruned = self
  for at, orphan in orphans {
    invariant every other: Car {
      @copies(other) == pruned.copies(other) + orphans[..at].count_of(other)
    }

    invariant if (old self).is_balanced(layout) { @is_balanced(layout) }

    @insert(orphan, present, layout)
  }
}

// Returns whether the car was here. A page that's left nearly empty is dissolved, and its cars are
// added to `orphans`, to be inserted again wherever they now fit best.
fn Page.remove_below(
  edit self,
  car: Car,
  present: Present,
  layout: Layout,
  edit orphans: List<Car>,
) -> Bool {
  claim result == ((old self).copies(car) > 0)
  claim if result { @is_tightened(present) } else { self == old self and orphans == old orphans }
  claim every other: Car {
    @copies(other) + orphans.count_of(other) + Int(result and other == car)
      == (old self).copies(other) + (old orphans).count_of(other)
  }

  claim if (old self).is_balanced(layout) {
    @entries.is_balanced_but_one(layout, (old @entries).levels())
  }

  claim if not (old @box).holds(car) { remove_from_one never called }

  if not @box.holds(car) { return false }
  match edit @entries {
    :leaf(cars) => {
      at = cars.find(car) else return false
      _ = cars.swap_remove(at)
    }
    :branch(pages) => {
      at = remove_from_one(edit pages, car, present, layout, edit orphans) else return false

      // Dissolving a page only moves its cars. Saying so makes the proof much quicker.
      spec (kept, earlier) = (pages, orphans)
      if pages[at].entries.is_nearly_empty(layout) { dissolve(edit pages, at, edit orphans) }
      prove every other: Car {
        pages.sum(page => page.entries.copies(other)) + orphans.count_of(other)
          == kept.sum(page => page.copies(other)) + earlier.count_of(other)
      }
    }
  }

  @box = @entries.box_at_best_time(present)
  true
}

// Boxes overlap, so this may have to look in several pages. Returns the one that had the car.
fn remove_from_one(
  edit pages: List<Page>,
  car: Car,
  present: Present,
  layout: Layout,
  edit orphans: List<Car>,
) -> Size? {
  claim (result is not none) == ((old pages).sum(page => page.copies(car)) > 0)
  claim if result is some(at) { at < pages.size }
  claim if result is none { pages == old pages }
  claim every other: Car {
    pages.sum(page => page.copies(other))
        + orphans.count_of(other)
        + Int(result is not none and other == car)
      == (old pages).sum(page => page.copies(other)) + (old orphans).count_of(other)
  }

  claim pages.size == (old pages).size
  claim if result is some(at) {
    pages == (old pages).with_item_at(at, pages[at])
      and if (old pages)[at].is_balanced(layout) {
        pages[at].entries.is_balanced_but_one(layout, (old pages)[at].entries.levels())
      }
  }

  for at in 0..pages.size {
    invariant pages == old pages and orphans == old orphans

    if pages[at].remove_below(car, present, layout, edit orphans) { return at }
  }

  none
}

fn dissolve(edit pages: List<Page>, at: Size, edit orphans: List<Car>) {
  require at < pages.size
  claim pages == (old pages).without(at)
  claim every car: Car {
    pages.sum(page => page.copies(car)) + orphans.count_of(car)
      == (old pages).sum(page => page.copies(car)) + (old orphans).count_of(car)
  }

  pages.remove(at).list_cars(edit orphans)
}

// Adds every car below this page to `cars`.
pub fn Page.list_cars(self, edit cars: List<Car>) {
  claim every car: Car {
    cars.count_of(car) == (old cars).count_of(car) + @copies(car)
  }

  match @entries {
    :leaf(own) => cars.extend(own)
    :branch(pages) => for at, page in pages {
      invariant every car: Car {
        cars.count_of(car) == (old cars).count_of(car) + pages[..at].sum(done => done.copies(car))
      }

      page.list_cars(edit cars)
    }
  }
}

// The smallest box around the entries at `time`.
fn Entries.box_at(self, time: Time) -> Bounds {
  claim every car: Car {
    if @copies(car) > 0 { result.holds(car) }
  }

  claim result == union_at(@boxes(time), time)

  var box = Bounds.empty(time)
  match self {
    :leaf(cars) => for at, next in cars {
      invariant every car in cars[..at] { box.holds(car) }
      invariant box == union_at(@boxes(time)[..at], time)

      box = box.union(Bounds.of_car(next, time))
    }
    :branch(pages) => for at, page in pages {
      invariant every car: Car {
        if pages[..at].sum(done => done.copies(car)) > 0 { box.holds(car) }
      }

      invariant box == union_at(@boxes(time)[..at], time)

      box = box.union(page.box.at(time))
    }
  }

  box
}

// The smallest box around the entries, at the time that `present` chooses for them.
fn Entries.box_at_best_time(self, present: Present) -> Bounds {
  claim every car: Car {
    if @copies(car) > 0 { result.holds(car) }
  }

  claim result == union_at(@boxes(result.time), result.time)
  claim result.time == present.now or not present.is_in_step(@own_time(present), present.now)

  present.best_box(@own_time(present), is_leaf: self is :leaf(_), time => @box_at(time))
}

fn Entries.own_time(self, present: Present) -> Time {
  present.own_time(@size(), at => @time_at(at))
}

fn Entries.time_at(self, at: Size) -> Time {
  match self {
    :leaf(cars) => cars[at].time
    :branch(pages) => pages[at].box.time
  }
}

// How far apart in time cars can be and still share a page of the tree that has this root.
pub fn Page.leeway(self, layout: Layout) -> Time {
  leeway_of(@box, layout.horizon, place => @leaf_box(place))
}

// The box of the leaf that's reached by taking this place in each branch.
fn Page.leaf_box(self, place: Place) -> Bounds {
  :branch(pages) = @entries else return @box
  pages[place.among(pages.size)].leaf_box(place)
}

// The number of levels. Every leaf is equally deep.
pub fn Page.height(self) -> Size {
  claim result == @entries.levels()

  if @entries is :branch([first, ..]) { first.height() + 1 } else { 1 }
}

pub fn Entries.size(self) -> Size {
  match self {
    :leaf(cars) => cars.size
    :branch(pages) => pages.size
  }
}

fn Entries.capacity(self, layout: Layout) -> Size {
  match self {
    :leaf(_) => layout.cars_per_page()
    :branch(_) => layout.links_per_page()
  }
}

// This is well under what a split leaves, so that a page isn't split and dissolved over and over.
fn Entries.is_nearly_empty(self, layout: Layout) -> Bool { @size() < max(@capacity(layout) / 4, 2) }
