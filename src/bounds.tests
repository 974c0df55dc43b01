import ./areas { Rectangle }

const westbound = Car { id: 1, time: 100, x: 0, y: 0, vx: -2, vy: 0 }
const eastbound = Car { id: 2, time: 90, x: 0, y: 5, vx: 1, vy: 0 }

fn both_at(time: Time) -> Bounds {
  Bounds.of_car(westbound, time).union(Bounds.of_car(eastbound, time))
}

test "a box grows as fast as its cars spread" {
  expect both_at(100).x == Span { low: 0, high: 10, min_speed: -2, max_speed: 1 }
  expect both_at(100).at(220).x == Span { low: -240, high: 130, min_speed: -2, max_speed: 1 }
  expect both_at(100).at(80).x == Span { low: -20, high: 50, min_speed: -2, max_speed: 1 }
}

test "a query skips a box until it may have arrived" {
  area = Rectangle { west: 130, south: 0, east: 200, north: 9 }
  expect not both_at(100).may_match(Query { area: :rectangle(area), time: 219 })
  expect both_at(100).may_match(Query { area: :rectangle(area), time: 220 })
}

test "a query skips a box that's just clear of it, on any side" {
  (x, y) = (each(-241, -240, 130, 131), each(-1, 0, 5, 6))
  spot = Query { area: :rectangle(Rectangle { west: x, south: y, east: x, north: y }), time: 220 }
  expect both_at(100).may_match(spot) == (-240 <= x <= 130 and 0 <= y <= 5)
}

test "an empty box holds nothing, and adds nothing" (car: Car, made: Time, time: Time) {
  empty = Bounds.empty(made).at(time)
  expect not empty.holds(car)
  expect empty.union(Bounds.of_car(car, time)) == Bounds.of_car(car, time)
}
