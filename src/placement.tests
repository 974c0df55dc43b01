import ./cars { Car, Coordinate, Speed }
import ./samples { as_of }

fn driving(x: Coordinate, vx: Speed) -> Bounds {
  Bounds.of_car(Car { id: 0, time: 0, x, y: 0, vx, vy: 0 }, 0)
}

test "a car joins a further page that goes its way, unless only the present matters" {
  oncoming = driving(0, -10).union(driving(100, -10))
  alongside = driving(300, 10).union(driving(400, 10))
  car = Car { id: 0, time: 0, x: 50, y: 0, vx: 10, vy: 0 }
  (horizon, cheaper, dearer) = each((120, alongside, oncoming), (0, oncoming, alongside))
  expect cost_to_join(cheaper, car, as_of(0, horizon)).sort_key()
    < cost_to_join(dearer, car, as_of(0, horizon)).sort_key()
}

test "two-way traffic is split by direction, and parked cars by place" {
  traffic = [driving(0, 9), driving(10, -9), driving(20, 9), driving(30, -9), driving(40, 9)]
  expect best_cut(traffic, 120) == Cut { order: :x_speed, at: 2 }

  parked = [driving(900, 0), driving(0, 0), driving(10, 0), driving(910, 0), driving(20, 0)]
  expect best_cut(parked, 120) == Cut { order: :x, at: 3 }
}

test "a cut leaves neither page nearly empty" (cars: List<Car>, time: Time, horizon: Time) {
  if cars.size < 2 { return }
  cut = best_cut(cars.map(car => Bounds.of_car(car, time)), horizon)
  expect 3 * cut.at >= cars.size and 3 * (cars.size - cut.at) >= cars.size
}
