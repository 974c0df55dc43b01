// All that the index knows about one car. The journal records each change as the car's new status,
// so a single query can use it without knowing what came before.
import ./bookings { PickupId }
import ./cars { Car, CarId }

pub type Status =
  | free(Car)
  | missing(CarId)
  | booked(PickupId, Car)
  | booked_but_missing(PickupId, CarId)  // it was removed, and its booking stands

pub fn Status.of(id: CarId, entry: Car?, pickup: PickupId?) -> Status {
  claim result.entry() == entry and result.pickup() == pickup

  match (entry, pickup) {
    (some(car), none) => :free(car)
    (none, none) => :missing(id)
    (some(car), some(booking)) => :booked(booking, car)
    (none, some(booking)) => :booked_but_missing(booking, id)
  }
}

pub fn Status.car_id(self) -> CarId {
  match self {
    :free(car) | :booked(_, car) => car.id
    :missing(id) | :booked_but_missing(_, id) => id
  }
}

// The car's latest report.
pub fn Status.entry(self) -> Car? {
  match self {
    :free(car) | :booked(_, car) => car
    :missing(_) | :booked_but_missing(_, _) => none
  }
}

pub fn Status.pickup(self) -> PickupId? {
  match self {
    :free(_) | :missing(_) => none
    :booked(pickup, _) | :booked_but_missing(pickup, _) => pickup
  }
}

// A car's status after some changes. The last one that names it decides.
pub spec fn status_after(changes: [Status], id: CarId, earlier: Status) -> Status {
  last = changes.last() else return earlier
  if last.car_id() == id { last } else { status_after(changes[..changes.size - 1], id, earlier) }
}
