// Made-up cars on an island the size of Singapore, in metres and seconds.
import random
import ./cars { Car, CarId, Time }
import ./index { Change }

const island_width = 50_000
const island_height = 27_000
const top_speed = 18  // along each axis, which makes about 90 km/h on a diagonal
const seconds_between_reports = 5

// What may happen to a car between two of its reports.
const chance_of_turn = 0.15
const chance_of_hire = 0.01
const chance_of_drop_off = 0.05

type Taxi { car: Car, is_free: Bool }

// Calls `send` with all that the cars report in the first `seconds`. A seed always gives the same.
pub fn drive<E>(fleet_size: Size, seconds: Time, seed: Int, send: fn(Change) fails E) {
  var rng = random.new(seed)
  var taxis = List.filled_by(fleet_size, id => Taxi { car: new_car(edit rng, id), is_free: true })
  for now in 0..seconds {
    // The cars take turns, so that a few of them report in each second.
    for id in now % seconds_between_reports..fleet_size by seconds_between_reports {
      edit taxi = taxis[id]
      taxi.car = driven(edit rng, taxi.car, now)
      was_free = taxi.is_free
      taxi.is_free = if was_free {
        not rng.chance(chance_of_hire)
      } else {
        rng.chance(chance_of_drop_off)
      }

      has_reported = now >= seconds_between_reports
      if taxi.is_free {
        send(:report(taxi.car))
      } else if was_free and has_reported {
        send(:remove(id))
      }
    }
  }
}

// Each coordinate is the sum of two draws, which crowds the middle of the island.
fn new_car(edit rng: random.Rng, id: CarId) -> Car {
  x = rng.below(island_width / 2) + rng.below(island_width / 2)
  y = rng.below(island_height / 2) + rng.below(island_height / 2)
  Car { id, time: 0, x, y, vx: any_speed(edit rng), vy: any_speed(edit rng) }
}

fn any_speed(edit rng: random.Rng) -> Int { rng.between(-top_speed, top_speed) }

fn driven(edit rng: random.Rng, car: Car, now: Time) -> Car {
  point = car.position_at(now)
  (vx, vy) = if rng.chance(chance_of_turn) {
    (any_speed(edit rng), any_speed(edit rng))
  } else {
    (car.vx, car.vy)
  }

  Car {
    id: car.id,
    time: now,
    x: point.x,
    y: point.y,
    vx: away_from_coast(point.x, vx, island_width),
    vy: away_from_coast(point.y, vy, island_height),
  }
}

// Turns a car around if it would be in the sea by its next report.
fn away_from_coast(position: Int, speed: Int, island_size: Int) -> Int {
  if 0 <= position + speed * seconds_between_reports <= island_size { speed } else { -speed }
}

test "a car turns up where it said it would, and only a car that has reported is removed" (
  seed: u8,
) {
  var last = Map<CarId, Car>(), removals = 0
  drive(40, 600, seed, change => match change {
    :report(car) => {
      if last.get(car.id) is some(before) {
        expect before.position_at(car.time) == car.position_at(car.time)
      }

      last[car.id] = car
    }
    :remove(id) => {
      expect last.swap_remove(id) is not none
      removals += 1
    }
  })

  expect removals > 0 and last.size > 20
}
