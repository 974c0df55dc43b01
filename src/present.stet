// Decides which time each page's box is for. This only affects speed.
//
// A box is only small near the time of its cars' reports, since they soon spread out. So cars that
// reported at very different times are kept in different pages, and each page's box is for its own
// cars' time. Otherwise a pause in the feed, or a few wrong clocks, would make every box huge.
import ./bounds { Bounds }
import ./box_size { extent, predicted_area, spread }
import ./cars { Time, max_time }

// `now` is the time that most cars are reporting, and two times that are within `leeway` of each
// other are in step. `horizon` is how far ahead of now queries look.
pub data Present { now: Time, leeway: Time, horizon: Time }

pub fn Present.is_in_step(self, first: Time, second: Time) -> Bool {
  (first - second).abs() <= @leeway
}

// Chooses a page's box. That's for now, unless the page's own time is out of step with now.
// `box_at` gives the smallest box around the page's entries at a time.
pub fn Present.best_box(self, own_time: Time, is_leaf: Bool, box_at: fn(Time) -> Bounds) -> Bounds {
  if @is_in_step(own_time, @now) { return box_at(@now) }
  own = box_at(own_time)

  // A branch's box is made of its pages' boxes, and those only grow away from their own time.
  if not is_leaf { return own }

  // Cars that are dated ahead never suit a page that's for now, so they weren't grouped for now.
  if own_time > @now { return own }

  // Silent cars may have been put together for where they are now, and not for where they were.
  current = box_at(@now)
  if predicted_area(own, @horizon) < predicted_area(current, @horizon) { own } else { current }
}

// A page's own time, given that of each of its entries. This goes by three of them, so that one
// with a wrong or an old time doesn't decide.
pub fn Present.own_time(self, size: Size, time_at: fn(Size) -> Time) -> Time {
  if size == 0 { return @now }
  median(sample(timed_entries, place => time_at(place.among(size))))
}

// A car that's no more than this many leeways behind is still predicted to be among the others.
const leeways_to_stray = 16

// True if a page with this time can take a car with that one, and stay small.
pub fn Present.suits(self, page_time: Time, car_time: Time) -> Bool {
  @is_in_step(page_time, car_time)
    or (@is_in_step(page_time, @now) and 0 <= @now - car_time <= leeways_to_stray * @leeway)
}

// How far ahead of a page with this time queries look.
pub fn Present.horizon_from(self, time: Time) -> Time { max(@horizon, @now - time) }

// How far apart in time cars can be and still share a page, given the root's box and a way to find
// a leaf's. Pages are made to stay small until the horizon. If that's short, they last until the
// fleet's cars could have crossed half of a leaf.
pub fn leeway_of(root: Bounds, horizon: Time, leaf_box: fn(Place) -> Bounds) -> Time {
  if spread(root) <= 0.0 { return max_time }
  [first, middle, last] = sample(measured_leaves, place => extent(leaf_box(place)))
  smallest = min(min(first, middle), last)
  max(horizon, (smallest / spread(root) / 2.0).to_int_clamped(0, max_time))
}

// ## Sampling a page

// A place among a page's entries. The two middles differ if there's an even number of those.
pub type Place = first | lower_middle | upper_middle | last

pub fn Place.among(self, size: Size) -> Size {
  match self {
    :first => 0
    :lower_middle => (size - 1) / 2
    :upper_middle => size / 2
    :last => size - 1
  }
}

// Either middle would do, but the choice shapes the tree, and so the counts that `check` prints.
const timed_entries: [Place; 3] = [:first, :upper_middle, :last]
const measured_leaves: [Place; 3] = [:first, :lower_middle, :last]

fn sample<T: Plain>(places: [Place; 3], measure: fn(Place) -> T) -> [T; 3] {
  [measure(places[0]), measure(places[1]), measure(places[2])]
}

// ## The fleet's time

// The clock is read this often in a round of reports. So even if 1 in 100 is wrong, and those all
// come together, it gets only one of them.
const readings_per_round = 64

// The fleet's time, which goes by the middle one of the last three reports that were read.
pub type FleetClock { readings: [Time; 3], reports_to_skip: Size = 0 }

pub fn FleetClock.new(now: Time) -> FleetClock { FleetClock { readings: [now; 3] } }

pub fn FleetClock.now(self) -> Time { median(@readings) }

pub fn FleetClock.hear(edit self, time: Time, fleet_size: Size) {
  if @reports_to_skip > 0 {
    @reports_to_skip -= 1
    return
  }

  @readings = [@readings[1], @readings[2], time]
  @reports_to_skip = fleet_size / readings_per_round
}

fn median(times: [Time; 3]) -> Time {
  [first, second, third] = times
  max(min(first, second), min(max(first, second), third))
}

test "the fleet's time passes over a run of wrong reports, and follows a pause" {
  var clock = FleetClock(100)
  wrong_from = each(0..100)
  for at in 0..6400 {
    clock.hear(if wrong_from <= at < wrong_from + 64 { 9999 } else { 100 }, 6400)
    expect clock.now() == 100
  }

  for _ in 0..202 { clock.hear(28_800, 6400) }
  expect clock.now() == 28_800
}
