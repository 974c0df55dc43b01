// Which cars are the nearest to a pickup.
import ./areas { Circle, Query, Radius, is_expected }
import ./cars { Car, Time }

pub type Count = Int where 1 <= it <= 1_000_000_000

// Asks for the `count` cars that are expected nearest to the circle's center at `time`, of those
// inside it that have reported at `since` or later.
pub data Nearest { circle: Circle, time: Time, since: Time, count: Count = 1 }

// ## What a check of every car would list, for proofs

pub spec fn Nearest.considers(self, car: Car) -> Bool {
  is_expected(Query { area: :circle(@circle), time: @time }, car) and car.time >= @since
}

// The square of the car's exact distance.
pub spec fn Nearest.square_of(self, car: Car) -> Int {
  opaque

  dx = car.x + car.vx * (@time - car.time) - @circle.x
  dy = car.y + car.vy * (@time - car.time) - @circle.y
  dx * dx + dy * dy
}

// True if `first` is nearer than `second`, or is as near and doesn't have a higher id.
pub spec fn Nearest.prefers(self, first: Car, second: Car) -> Bool {
  @square_of(first) < @square_of(second)
    or (@square_of(first) == @square_of(second) and first.id <= second.id)
}

// True if `found` is nearest first, and has no more cars than were asked for.
pub spec fn Nearest.is_ranking(self, found: [Car]) -> Bool {
  found.size <= @count and every at in 1..found.size { @prefers(found[at - 1], found[at]) }
}

// The check of one car. If it's free and considered, it's listed once, unless the list is full of
// cars that come before it. Otherwise it isn't listed.
pub spec fn Nearest.is_right_about(self, car: Car, is_free: Bool, found: [Car]) -> Bool {
  if is_free and @considers(car) {
    found.count_of(car) == 1
      or (found.count_of(car) == 0
        and found.size == @count
        and every chosen in found { @prefers(chosen, car) })
  } else {
    found.count_of(car) == 0
  }
}

// True if `found` has the first of these cars that have reported lately.
spec fn Nearest.is_choice(self, near: [Car], found: [Car]) -> Bool {
  @is_ranking(found)
    and every car: Car {
      found.count_of(car) <= if car.time >= @since { near.count_of(car) } else { 0 }
    }
    and every car: Car {
      if car.time >= @since and found.count_of(car) < near.count_of(car) {
        found.size == @count and every chosen in found { @prefers(chosen, car) }
      }
    }
}

// ## Choosing

// The `near` query with the same center and time, and this radius.
pub fn Nearest.near(self, radius: Radius) -> Query {
  Query { area: :circle(Circle { ..@circle, radius }), time: @time }
}

// Finds the cars that are wanted, given a `search` that lists the free cars in an area. It looks
// within `reach` first, and only searches the whole circle if that leaves a place to fill.
pub fn Nearest.find<E>(self, reach: Radius, search: fn(Query) -> List<Car> fails E) -> List<Car> {
  proved require reach <= @circle.radius

  found = @choose_within(reach, search(@near(reach)))
  if @is_settled(found, reach) { return found }
  @choose_within(@circle.radius, search(@near(@circle.radius)))
}

// True if the cars that were chosen within this radius leave no place for one that's further out.
fn Nearest.is_settled(self, found: [Car], radius: Radius) -> Bool {
  found.size == @count or radius == @circle.radius
}

// `near` has the free cars that are within this radius.
fn Nearest.choose_within(self, radius: Radius, near: [Car]) -> List<Car> {
  claim @is_ranking(result)

  // A choice that's settled within a smaller radius is right about the cars outside it too.
  spec are_inside = radius <= @circle.radius
    and every car: Car { near.count_of(car) == 0 or is_expected(@near(radius), car) }

  claim every car: Car, is_free: Bool {
    if are_inside
        and @is_settled(result, radius)
        and near.count_of(car) == Int(is_free and is_expected(@near(radius), car)) {
      @is_right_about(car, is_free, result)
    }
  }

  found = @choose(near)
  prove every car: Car {
    is_expected(@near(radius), car) == (@square_of(car) <= radius * radius)
  }

  prove every chosen in found { near.count_of(chosen) > 0 }
  found
}

// Chooses among the cars that `near` finds.
fn Nearest.choose(self, near: [Car]) -> List<Car> {
  claim @is_choice(near, result)

  var found = near.filter(car => car.time >= @since)
  found.sort_by(car => (@squared_distance(car), car.id))
  prove every j in 0..found.size {
    every i in 0..j { @prefers(found[i], found[j]) }
  }

  found.truncate(@count)
  found
}

// Rounded up to a whole unit. The car has to be inside the circle.
pub fn Nearest.distance(self, car: Car) -> Int {
  claim result >= 0 and @square_of(car) <= result * result
  claim result == 0 or (result - 1) * (result - 1) < @square_of(car)

  root_rounded_up(Int(@squared_distance(car)))
}

fn Nearest.squared_distance(self, car: Car) -> i128 {
  claim never panics
  claim result == @square_of(car)

  point = car.position_at(@time)
  (dx, dy) = (i128(point.x - @circle.x), i128(point.y - @circle.y))
  dx * dx + dy * dy
}

fn root_rounded_up(square: Int) -> Int {
  root = square.isqrt()
  if root * root < square { root + 1 } else { root }
}
