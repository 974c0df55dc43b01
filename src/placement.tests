import ./samples { as_of, driving, parked }

fn box_of(car: Car) -> Bounds { Bounds.of_car(car, 0) }

test "a car joins a further page that goes its way, unless only the present matters" {
  oncoming = box_of(driving(1, 0, -10)).union(box_of(driving(2, 100, -10)))
  alongside = box_of(driving(3, 300, 10)).union(box_of(driving(4, 400, 10)))
  car = driving(5, 50, 10)
  (horizon, cheaper, dearer) = each((120, alongside, oncoming), (0, oncoming, alongside))
  expect cost_to_join(cheaper, car, as_of(0, horizon)).sort_key()
    < cost_to_join(dearer, car, as_of(0, horizon)).sort_key()
}

test "two-way traffic is split by direction, and parked cars by place" {
  speeds = [9, -9, 9, -9, 9]
  moving = List.filled_by(5, id => driving(id, 10 * id, speeds[id]))
  expect best_cut(moving.map(box_of), 120) == Cut { order: :x_speed, at: 2 }

  places = [900, 0, 10, 910, 20]
  standing = List.filled_by(5, id => parked(id, places[id]))
  expect best_cut(standing.map(box_of), 120) == Cut { order: :x, at: 3 }
}

test "a cut leaves neither page nearly empty" (cars: List<Car>, time: Time, horizon: Time) {
  if cars.size < 2 { return }
  cut = best_cut(cars.map(car => Bounds.of_car(car, time)), horizon)
  expect 3 * cut.at >= cars.size and 3 * (cars.size - cut.at) >= cars.size
}
