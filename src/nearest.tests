import ./cars { max_coordinate }
import ./samples { parked }

const at_origin = Nearest {
  circle: Circle { x: 0, y: 0, radius: max_coordinate },
  time: 0,
  since: 0,
  count: 9,
}

test "a distance is rounded up, however slightly it's over" {
  (x, y, distance) = each(
    (0, 0, 0),
    (1, -1, 2),
    (-300, 400, 500),
    (999_999_999, 0, 999_999_999),
    (999_999_999, 1, 1_000_000_000),
  )

  expect at_origin.distance(parked(1, x, y)) == distance
}

test "the exact distance decides before the id, even where a float couldn't tell" {
  cars = [parked(1, 999_999_999, 1), parked(3, 0, 999_999_999), parked(2, -999_999_999, 0)]
  expect at_origin.choose(cars).map(car => car.id) == [2, 3, 1]
}

test "a silent car doesn't use up a place" {
  cars = [Car { ..parked(1, 0, 0), time: 4 }, Car { ..parked(2, 7, 7), time: 5 }]
  expect Nearest { ..at_origin, since: 5, count: 1 }.choose(cars) == [cars[1]]
}
