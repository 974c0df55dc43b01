// Which car is kept for which pickup.
import ./cars { CarId }

pub type PickupId = Int where it >= 0

pub type Bookings {
  pub readonly cars: Map<PickupId, CarId>,
  pub readonly pickups: Map<CarId, PickupId>,
}
  claim every pickup, car in @cars { @pickups.get(car) == pickup }
  claim every car, pickup in @pickups { @cars.get(pickup) == car }

pub fn Bookings.new() -> Bookings { Bookings { cars: Map(), pickups: Map() } }

pub fn Bookings.add(edit self, pickup: PickupId, car: CarId) {
  proved require not @cars.has(pickup) and not @pickups.has(car)

  @cars[pickup] = car
  @pickups[car] = pickup
}

// Returns the car that the pickup had.
pub fn Bookings.remove(edit self, pickup: PickupId) -> CarId? {
  car = try @cars.swap_remove(pickup)
  _ = @pickups.swap_remove(car)
  car
}

// No car is booked for two pickups, and no pickup has two cars.
pub proof fn nothing_is_shared(bookings: Bookings, first: Int, second: Int) {
  require 0 <= first < second <= Int.max_value()
  claim if bookings.cars.get(first) is some(car) { bookings.cars.get(second) != car }
  claim if bookings.pickups.get(first) is some(pickup) { bookings.pickups.get(second) != pickup }
}
