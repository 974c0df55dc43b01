// A bounding box whose edges move.
import ./areas { Query, is_expected }
import ./cars { Car, Position, Speed, Time, max_position, max_speed }

// A box along one axis: where its cars are, and how fast they go.
pub data Span { low: Position, high: Position, min_speed: Speed, max_speed: Speed }

// The box as it was at `time`. From then on, each low edge moves at its span's `min_speed`, and
// each high edge at its `max_speed`.
pub data Bounds { time: Time, x: Span, y: Span }

// This is inside out, so it holds nothing, and adding a span to it gives that span.
const empty_span = Span {
  low: max_position,
  high: -max_position,
  min_speed: max_speed,
  max_speed: -max_speed,
}

pub fn Bounds.empty(time: Time) -> Bounds { Bounds { time, x: empty_span, y: empty_span } }

// The box of one car, which is a moving point.
pub fn Bounds.of_car(car: Car, time: Time) -> Bounds {
  claim result.time == time and result.holds(car)
  claim every other: Bounds {
    if other.time == time and other.holds(car) { other.covers(result) }
  }

  point = car.position_at(time)
  Bounds {
    time,
    x: Span { low: point.x, high: point.x, min_speed: car.vx, max_speed: car.vx },
    y: Span { low: point.y, high: point.y, min_speed: car.vy, max_speed: car.vy },
  }
}

// True if the car is inside the box, and can't outrun any of its edges.
pub fn Bounds.holds(self, car: Car) -> Bool {
  claim never panics

  point = car.position_at(@time)
  @x.holds(point.x, car.vx) and @y.holds(point.y, car.vy)
}

// Where the box is at another time, which may be an earlier one.
pub fn Bounds.at(self, time: Time) -> Bounds {
  claim never panics
  claim result.time == time
  claim every car: Car {
    if @holds(car) { result.holds(car) }
  }

  claim result.x.keeps_pace_with(@x, time - @time) and result.y.keeps_pace_with(@y, time - @time)

  Bounds { time, x: @x.moved(@time, time), y: @y.moved(@time, time) }
}

// The smallest box that holds all that either one does.
pub fn Bounds.union(self, other: Bounds) -> Bounds {
  require other.time == @time
  claim result.time == @time
  claim every car: Car {
    if @holds(car) or other.holds(car) { result.holds(car) }
  }

  Bounds { time: @time, x: @x.union(other.x), y: @y.union(other.y) }
}

// The smallest box around these, as they are at `time`.
pub spec fn union_at(boxes: [Bounds], time: Time) -> Bounds {
  claim result.time == time

  last = boxes.last() else return Bounds.empty(time)
  union_at(boxes[..boxes.size - 1], time).union(last.at(time))
}

// Any box that's around them all is around their union too, so there's no smaller one.
pub proof fn union_is_smallest(boxes: [Bounds], other: Bounds) {
  require every box in boxes { other.covers(box.at(other.time)) }
  claim other.covers(union_at(boxes, other.time))

  if not boxes.is_empty() { union_is_smallest(boxes[..boxes.size - 1], other) }
}

// True if no edge of `inner` is further out than this box's, or moves out faster.
pub spec fn Bounds.covers(self, inner: Bounds) -> Bool {
  @time == inner.time and @x.covers(inner.x) and @y.covers(inner.y)
}

// False only if the query can skip every car that the box holds.
pub fn Bounds.may_match(self, query: Query) -> Bool {
  claim every car: Car {
    if @holds(car) and is_expected(query, car) { result }
  }

  Bounds { x, y, .. } = @at(query.time)
  area = query.area.outline()
  prove every car: Car {
    if is_expected(query, car) { area.contains(car.position_at(query.time)) }
  } by {
    areas.outline_covers(query, car)
  }

  x.low <= area.east and area.west <= x.high and y.low <= area.north and area.south <= y.high
}

// A car that a box holds is between its moving edges at every later time.
pub proof fn stays_inside(bounds: Bounds, car: Car, time: Int) {
  require bounds.holds(car) and time >= bounds.time
  claim bounds.x.contains_after(time - bounds.time, car.x + car.vx * (time - car.time))
  claim bounds.y.contains_after(time - bounds.time, car.y + car.vy * (time - car.time))
}

pub spec fn Span.contains_after(self, elapsed: Int, position: Int) -> Bool {
  @low + @min_speed * elapsed <= position <= @high + @max_speed * elapsed
}

spec fn Span.covers(self, inner: Span) -> Bool {
  @low <= inner.low
    and inner.high <= @high
    and @min_speed <= inner.min_speed
    and inner.max_speed <= @max_speed
}

// True if the speeds are the same, and neither edge has moved out further than they could take it.
pub spec fn Span.keeps_pace_with(self, earlier: Span, elapsed: Int) -> Bool {
  (slowest, fastest) = (earlier.min_speed * elapsed, earlier.max_speed * elapsed)
  (@min_speed, @max_speed) == (earlier.min_speed, earlier.max_speed)
    and @low >= min(earlier.low + min(slowest, fastest), max_position)
    and @high <= max(earlier.high + max(slowest, fastest), -max_position)
}

fn Span.holds(self, position: Position, speed: Speed) -> Bool {
  @low <= position <= @high and @min_speed <= speed <= @max_speed
}

fn Span.moved(self, from: Time, to: Time) -> Span {
  claim every position: Position, speed: Speed {
    later = position + speed * (to - from)
    if @holds(position, speed) and -max_position <= later <= max_position {
      result.low <= later <= result.high
    }
  }

  // Going back in time, the fastest car is the one that may have been furthest behind.
  elapsed = to - from
  (low_speed, high_speed) = if elapsed >= 0 {
    (@min_speed, @max_speed)
  } else {
    (@max_speed, @min_speed)
  }

  // No car is ever beyond max_position, so an edge that stops there still holds them all.
  Span {
    ..self,
    low: (@low + low_speed * elapsed).clamp(-max_position, max_position),
    high: (@high + high_speed * elapsed).clamp(-max_position, max_position),
  }
}

fn Span.union(self, other: Span) -> Span {
  Span {
    low: min(@low, other.low),
    high: max(@high, other.high),
    min_speed: min(@min_speed, other.min_speed),
    max_speed: max(@max_speed, other.max_speed),
  }
}
