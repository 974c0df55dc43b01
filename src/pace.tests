// However a fleet's reports are dated, the tree stays quick. These count the work, not the time.
import random
import ./areas { Area, Query }
import ./cars { Car, Time }
import ./index { Change, Index }
import ./layout { Layout }
import ./traffic
import ./tree { Page }

const fleet_size = 6000
const pages_of_31 = Layout { page_size: 1024, horizon: 120 }
const start = 1_800_000_000

// The entries that a removal looks at, and whether it finds the car.
fn work_to_find(page: Page, car: Car) -> (Int, Bool) {
  if not page.box.holds(car) { return (0, false) }
  match page.entries {
    :leaf(cars) => (cars.size, cars.has(car))
    :branch(pages) => {
      var total = pages.size
      for child in pages {
        (work, is_found) = work_to_find(child, car)
        total += work
        if is_found { return (total, true) }
      }

      (total, false)
    }
  }
}

// The entries that a query looks at.
fn work_to_search(page: Page, query: Query) -> Int {
  if not page.box.may_match(query) { return 0 }
  :branch(pages) = page.entries else return page.entries.size()
  pages.size + pages.sum(child => work_to_search(child, query))
}

// The work of the last two rounds of reports, and of queries all over the island at the end.
data Work { feed: Int, queries: Int }

// Drives the fleet for a while. `date` gives each report its time, or drops it.
fn work_of(seconds: Time, last_time: Time, date: fn(Car) -> Time?) -> Work {
  var index = Index.new(pages_of_31), feed = 0
  traffic.drive(fleet_size, seconds, 1, change => {
    :report(car) = change else {
      _ = index.apply(change)
      return
    }

    time = date(car) else return
    if car.time >= seconds - 10 and index.latest.get(car.id) is some(known) {
      feed += work_to_find(index.root, known).0
    }

    _ = index.apply(:report(Car { ..car, time }))
  })

  var rng = random.new(1), queries = 0
  for _ in 0..200 {
    area = Area.around(rng.below(50_000), rng.below(27_000), 500)
    queries += work_to_search(index.root, Query { area, time: last_time + 120 })
  }

  Work { feed, queries }
}

// As likely to be minutes as to be days or years.
fn any_span(edit rng: random.Rng) -> Int { 30 + rng.below(1 << rng.between(6, 30)) }

fn expect_about_usual(work: Work) {
  usual = work_of(15, start + 15, car => start + car.time)
  expect work.feed <= 2 * usual.feed and work.queries <= 2 * usual.queries
}

// Every car reports, and after the pause they all go on, but for 1 in `silent_one_in`.
fn work_after(pause: Int, silent_one_in: Int) -> Work {
  work_of(15, start + pause + 15, car => {
    if car.time < 5 { return start + car.time }
    if (car.id + 1) % silent_one_in == 0 { none } else { start + pause + car.time }
  })
}

test "after a pause of any length, the feed and queries take at most twice the work" (seed: u32) {
  var rng = random.new(seed)
  expect_about_usual(work_after(any_span(edit rng), each(fleet_size + 1, 21)))
}

test "after a night when few cars reported, the feed and queries take at most twice the work" {
  (night, one_in) = (each(400, 2500), each(101, 1001))
  expect_about_usual(work_of(night + 10, start + night + 10, car => {
    if 5 <= car.time < night and car.id % one_in > 0 { none } else { start + car.time }
  }))
}

test "with 1 car in 11 silent for ten minutes, the feed and queries take at most twice the work" {
  set_time_limit(120s)
  expect_about_usual(work_of(600, start + 600, car => {
    if car.time >= 5 and car.id % 11 == 0 { none } else { start + car.time }
  }))
}

type WrongClock = stopped | ahead | behind | in_milliseconds | each_its_own

// The cars with wrong clocks are spread through the feed, or report one after another.
fn work_with(kind: WrongClock, edit rng: random.Rng) -> Work {
  (error, are_together) = (any_span(edit rng), rng.chance(0.5))
  errors = List.filled_by(fleet_size, _ => any_span(edit rng) * (2 * rng.below(2) - 1))
  work_of(15, start + 15, car => {
    time = start + car.time
    is_wrong = if are_together { car.id < 300 and car.id % 5 == 2 } else { car.id % 101 == 0 }
    if not is_wrong { return time }
    match kind {
      :stopped => start - error
      :ahead => time + error
      :behind => time - error
      :in_milliseconds => time * 1000
      :each_its_own => time + errors[car.id]
    }
  })
}

test "with 1 clock in 100 wrong by any amount, the feed and queries take at most twice the work" (
  kind: WrongClock,
  seed: u32,
) {
  var rng = random.new(seed)
  expect_about_usual(work_with(kind, edit rng))
}
