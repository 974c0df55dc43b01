// What's printed in answer to a request.
import ./cars { Car, Time }
import ./index { Outcome }
import ./store { Summary }

pub fn add_outcome(edit out: Text, outcome: Outcome) { out.add("{outcome.name}\n") }

// The count comes first, so that a program knows how many lines to read.
pub fn add_cars(edit out: Text, cars: [Car], time: Time) {
  out.add("found {cars.size}\n")
  for car in cars {
    point = car.position_at(time)
    out.add("{car.id} {point.x} {point.y}\n")
  }
}

pub fn summary_text(summary: Summary) -> Text {
  ending = if summary.is_clean { "clean" } else { "unfinished" }
  """
    cars {summary.cars}
    pages {summary.pages}
    height {summary.height}
    journal {summary.journaled} {ending}

    """
}
