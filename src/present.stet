// The time that the tree is arranged for. This only affects speed.
//
// A box is only small near the time of its cars' reports, since they soon spread out. So cars that
// reported at very different times are kept in different pages, and each page's box is for its own
// cars' time. Otherwise a pause in the feed, or a few wrong clocks, would make every box huge.
import ./cars { Time }

// `now` is the time that most cars are reporting, and two times that are within `leeway` of each
// other are in step. `horizon` is how far ahead of now queries look.
pub data Present { now: Time, leeway: Time, horizon: Time }

pub fn Present.is_in_step(self, first: Time, second: Time) -> Bool {
  (first - second).abs() <= @leeway
}

// A car that's no more than this many leeways behind is still predicted to be among the others.
const leeways_to_stray = 16

// True if a page with this time can take a car with that one, and stay small.
pub fn Present.suits(self, page_time: Time, car_time: Time) -> Bool {
  @is_in_step(page_time, car_time)
    or (@is_in_step(page_time, @now) and 0 <= @now - car_time <= leeways_to_stray * @leeway)
}

// How far ahead of a page with this time queries look.
pub fn Present.horizon_from(self, time: Time) -> Time { max(@horizon, @now - time) }

// The clock is read this often in a round of reports. So even if 1 in 100 is wrong, and those all
// come together, it gets only one of them.
const readings_per_round = 64

// The fleet's time, which goes by the middle one of the last three reports that were read.
pub type FleetClock { readings: [Time; 3], reports_to_skip: Size = 0 }

pub fn FleetClock.new(now: Time) -> FleetClock { FleetClock { readings: [now; 3] } }

pub fn FleetClock.now(self) -> Time { middle(@readings) }

pub fn FleetClock.hear(edit self, time: Time, fleet_size: Size) {
  if @reports_to_skip > 0 {
    @reports_to_skip -= 1
    return
  }

  @readings = [@readings[1], @readings[2], time]
  @reports_to_skip = fleet_size / readings_per_round
}

pub fn middle(times: [Time; 3]) -> Time {
  [first, second, third] = times
  max(min(first, second), min(max(first, second), third))
}

test "the fleet's time passes over a run of wrong reports, and follows a pause" {
  var clock = FleetClock(100)
  wrong_from = each(0..100)
  for at in 0..6400 {
    clock.hear(if wrong_from <= at < wrong_from + 64 { 9999 } else { 100 }, 6400)
    expect clock.now() == 100
  }

  for _ in 0..202 { clock.hear(28_800, 6400) }
  expect clock.now() == 28_800
}
