// Decides which page a car joins, and how a full page is split, by how the boxes will grow. These
// choices only affect speed, so they can use floats: any of them gives the same answers.
import ./bounds { Bounds }
import ./box_size { extent, predicted_area, spread }
import ./cars { Car, Time }
import ./present { Present }

// The cost of adding a car to a page, whose time may or may not suit the car's.
pub type Cost =
  // How much the predicted area grows, and to break a tie, how large that was.
  | suited(added_area: F64, area: F64)
  // How many times over the box would grow by the car's time. That's least for a page that has such
  // cars already, so they gather there and leave the other boxes small.
  | unsuited(growth_factor: F64)

// Any page whose time suits the car beats any other.
pub fn Cost.sort_key(self) -> (Int, F64, F64) {
  match self {
    :suited(added_area, area) => (0, added_area, area)
    :unsuited(growth_factor) => (1, growth_factor, 0.0)
  }
}

pub fn cost_to_join(page: Bounds, car: Car, present: Present) -> Cost {
  joined = page.union(Bounds.of_car(car, page.time))
  if present.suits(page.time, car.time) {
    horizon = present.horizon_from(page.time)
    area = predicted_area(page, horizon)
    return :suited(predicted_area(joined, horizon) - area, area)
  }

  gap = F64((car.time - page.time).abs())
  usual_extent = extent(page) + spread(joined) * F64(present.horizon)
  :unsuited(gap * spread(joined) / usual_extent)
}

pub type Order = x | y | x_speed | y_speed

pub fn Order.key(self, box: Bounds) -> Int {
  match self {
    :x => box.x.low + box.x.high
    :y => box.y.low + box.y.high
    :x_speed => box.x.min_speed + box.x.max_speed
    :y_speed => box.y.min_speed + box.y.max_speed
  }
}

// Sort the entries in this order, and move those from `at` on to a new page.
pub data Cut { order: Order, at: Size }

// Finds the cut whose two pages have the least predicted area. Each gets about two fifths or more
// of the entries, whose boxes must all be for the same time.
pub fn best_cut(boxes: [Bounds], horizon: Time) -> Cut {
  require boxes.size >= 2
  claim if boxes.size >= 4 { 2 <= result.at <= boxes.size - 2 }

  fewest = min((2 * boxes.size).ceil_div(5), boxes.size / 2)
  var best = Cut { order: :x, at: fewest }, least = F64.infinity()
  for order in Order.all {
    sorted = boxes.sorted_by(box => order.key(box))
    first = running_areas(sorted, horizon)
    last = running_areas(sorted.reversed(), horizon)
    for at in fewest..=boxes.size - fewest {
      area = first[at - 1] + last[boxes.size - at - 1]
      if area < least { (best, least) = (Cut { order, at }, area) }
    }
  }

  best
}

// The predicted area of the first box, of the first two together, and so on.
fn running_areas(boxes: [Bounds], horizon: Time) -> List<F64> {
  var areas = List<F64>(), together = boxes[0]
  for box in boxes {
    together = together.union(box)
    areas.push(predicted_area(together, horizon))
  }

  areas
}
