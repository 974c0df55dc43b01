// All that the index knows about one car. The journal records each change as the car's new status,
// so a single query can use it without knowing what came before.
import ./cars { Car, CarId }

pub type Status = free(Car) | missing(CarId)

pub fn Status.of(id: CarId, entry: Car?) -> Status {
  if entry is some(car) { :free(car) } else { :missing(id) }
}

pub fn Status.car_id(self) -> CarId {
  match self {
    :free(car) => car.id
    :missing(id) => id
  }
}

// The car's latest report.
pub fn Status.entry(self) -> Car? {
  match self {
    :free(car) => car
    :missing(_) => none
  }
}

// A car's status after some changes. The last one that names it decides.
pub spec fn status_after(changes: [Status], id: CarId, earlier: Status) -> Status {
  last = changes.last() else return earlier
  if last.car_id() == id { last } else { status_after(changes[..changes.size - 1], id, earlier) }
}
