// The areas that a query can ask about. An area includes its edge.
import ./cars { Car, Coordinate, Point, Time, max_coordinate }

pub type Radius = Int where 0 <= it <= max_coordinate

pub data Rectangle { west: Int, south: Int, east: Int, north: Int }
pub data Circle { x: Coordinate, y: Coordinate, radius: Radius }
pub type Area = rectangle(Rectangle) | circle(Circle)

// Asks which cars are expected inside the area at that time.
pub data Query { area: Area, time: Time }

// The spec's words: this is the check that a query has to equal, for every car.
pub spec fn is_expected(query: Query, car: Car) -> Bool {
  x = car.x + car.vx * (query.time - car.time)
  y = car.y + car.vy * (query.time - car.time)
  match query.area {
    :rectangle(r) => r.west <= x <= r.east and r.south <= y <= r.north
    :circle(c) => (x - c.x) * (x - c.x) + (y - c.y) * (y - c.y) <= c.radius * c.radius
  }
}

pub fn Query.matches(self, car: Car) -> Bool {
  claim never panics
  claim result == is_expected(self, car)

  point = car.position_at(@time)
  proof outline_covers(self, car)

  // Testing the outline first also keeps the circle's squares from overflowing.
  if not @area.outline().contains(point) { return false }
  :circle(circle) = @area else return true
  (dx, dy) = (point.x - circle.x, point.y - circle.y)
  dx * dx + dy * dy <= circle.radius * circle.radius
}

// The rectangle with these opposite corners.
pub fn Area.between(x1: Coordinate, y1: Coordinate, x2: Coordinate, y2: Coordinate) -> Area {
  claim result is :rectangle(rectangle) and every point: Point {
    rectangle.contains(point)
      == ((x1 <= point.x <= x2 or x2 <= point.x <= x1)
        and (y1 <= point.y <= y2 or y2 <= point.y <= y1))
  }

  :rectangle(Rectangle {
    west: min(x1, x2),
    south: min(y1, y2),
    east: max(x1, x2),
    north: max(y1, y2),
  })
}

pub fn Area.around(x: Coordinate, y: Coordinate, radius: Radius) -> Area {
  claim result is :circle(circle) and (circle.x, circle.y, circle.radius) == (x, y, radius)

  :circle(Circle { x, y, radius })
}

// The smallest rectangle around the area.
pub fn Area.outline(self) -> Rectangle {
  match self {
    :rectangle(rectangle) => rectangle
    :circle(Circle { x, y, radius }) => Rectangle {
      west: x - radius,
      south: y - radius,
      east: x + radius,
      north: y + radius,
    }
  }
}

pub fn Rectangle.contains(self, point: Point) -> Bool {
  @west <= point.x <= @east and @south <= point.y <= @north
}

pub proof fn outline_covers(query: Query, car: Car) {
  claim if is_expected(query, car) { query.area.outline().contains(car.position_at(query.time)) }

  if query.area is :circle(circle) {
    point = car.position_at(query.time)
    within_radius(point.x - circle.x, point.y - circle.y, circle.radius)
  }
}

proof fn within_radius(dx: Int, dy: Int, radius: Int) {
  require radius >= 0
  claim if dx * dx + dy * dy <= radius * radius {
    -radius <= dx <= radius and -radius <= dy <= radius
  }
}
