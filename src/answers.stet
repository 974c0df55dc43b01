// What's printed in answer to a request.
import ./cars { Car, CarId, Point, Time }
import ./draft { Reply }
import ./index { Outcome }
import ./nearest { Nearest }
import ./status { Status }
import ./summary { Summary }

pub spec fn outcome_line(outcome: Outcome) -> [u8] {
  match outcome {
    :ok => "ok\n".bytes
    :stale => "stale\n".bytes
    :missing => "missing\n".bytes
  }
}

pub spec fn booking_line(booked: CarId?) -> [u8] {
  if booked is some(id) { "booked {id}\n".bytes } else { "none\n".bytes }
}

pub spec fn reply_line(reply: Reply) -> [u8] {
  match reply {
    :outcome(outcome) => outcome_line(outcome)
    :booking(booked) => booking_line(booked)
  }
}

pub spec fn status_line(status: Status, time: Time) -> [u8] {
  car = status.entry() else return "missing\n".bytes
  Point { x, y } = car.position_at(time)
  if status.pickup() is some(pickup) {
    "booked {pickup} {x} {y}\n".bytes
  } else {
    "free {x} {y}\n".bytes
  }
}

// The number of cars, and then each one's id and its straight-line prediction.
pub spec fn listing(cars: [Car], time: Time) -> [u8] {
  "found {cars.size}\n".bytes + cars.flat_map(car => car_line(car, time))
}

spec fn car_line(car: Car, time: Time) -> [u8] {
  elapsed = time - car.time
  "{car.id} {car.x + car.vx * elapsed} {car.y + car.vy * elapsed}\n".bytes
}

// The same, with each car's distance.
pub spec fn ranking(cars: [Car], wanted: Nearest) -> [u8] {
  "found {cars.size}\n".bytes + cars.flat_map(car => ranked_line(car, wanted))
}

spec fn ranked_line(car: Car, wanted: Nearest) -> [u8] {
  point = car.position_at(wanted.time)
  "{car.id} {point.x} {point.y} {wanted.distance(car)}\n".bytes
}

pub fn add_reply(edit out: Text, reply: Reply) {
  claim out.bytes == old out.bytes + reply_line(reply)

  match reply {
    :outcome(outcome) => out.add("{outcome.name}\n")
    :booking(some(id)) => out.add("booked {id}\n")
    :booking(none) => out.add("none\n")
  }
}

pub fn add_status(edit out: Text, status: Status, time: Time) {
  claim out.bytes == old out.bytes + status_line(status, time)

  match status {
    :free(car) => {
      point = car.position_at(time)
      out.add("free {point.x} {point.y}\n")
    }
    :booked(pickup, car) => {
      point = car.position_at(time)
      out.add("booked {pickup} {point.x} {point.y}\n")
    }
    :missing(_) | :booked_but_missing(_, _) => out.add("missing\n")
  }
}

// The count comes first, so that a program knows how many lines to read.
pub fn add_cars(edit out: Text, cars: [Car], time: Time) {
  claim out.bytes == old out.bytes + listing(cars, time)

  out.add("found {cars.size}\n")
  for at, car in cars {
    invariant out.bytes
      == old out.bytes
        + "found {cars.size}\n".bytes
        + cars[..at].flat_map(done => car_line(done, time))

    point = car.position_at(time)
    out.add("{car.id} {point.x} {point.y}\n")
  }
}

pub fn add_nearest(edit out: Text, cars: [Car], wanted: Nearest) {
  claim out.bytes == old out.bytes + ranking(cars, wanted)

  out.add("found {cars.size}\n")
  for at, car in cars {
    invariant out.bytes
      == old out.bytes
        + "found {cars.size}\n".bytes
        + cars[..at].flat_map(done => ranked_line(done, wanted))

    point = car.position_at(wanted.time)
    out.add("{car.id} {point.x} {point.y} {wanted.distance(car)}\n")
  }
}

pub fn summary_text(summary: Summary) -> Text {
  ending = if summary.is_clean { "clean" } else { "unfinished" }
  """
    cars {summary.cars}
    pages {summary.pages}
    height {summary.height}
    journal {summary.journaled} {ending}
    bookings {summary.bookings}

    """
}
