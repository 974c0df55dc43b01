import ./cars { max_speed, max_time }
import ./samples { parked }

test "a rectangle includes its edges" {
  query = Query { area: :rectangle(Rectangle { west: 0, south: 10, east: 5, north: 20 }), time: 0 }
  expect query.matches(parked(1, each(0, 5), each(10, 20)))
  expect not query.matches(parked(1, each(-1, 6), 15))
  expect not query.matches(parked(1, 3, each(9, 21)))
}

test "a circle includes its edge, but not its outline's corners" {
  query = Query { area: :circle(Circle { x: 100, y: 100, radius: 5 }), time: 0 }
  expect query.matches(parked(1, 103, 96)) and query.matches(parked(1, 95, 100))
  expect not query.matches(parked(1, 104, 104))
}

test "a car that has driven as far as it can is outside the largest circle" {
  car = Car { id: 1, time: 0, x: max_coordinate, y: 0, vx: max_speed, vy: -max_speed }
  circle = Area.circle(Circle { x: 0, y: 0, radius: max_coordinate })
  expect Query { area: circle, time: 0 }.matches(car)
  expect not Query { area: circle, time: max_time }.matches(car)
}
