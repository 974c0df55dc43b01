// A car's report, and where it puts the car at another time. All numbers are whole units.

// These limits keep every prediction exact in 64 bits. Times can be Unix seconds or milliseconds.
pub const max_coordinate = 1_000_000_000
pub const max_speed = 1_000_000
pub const max_time = 4_000_000_000_000

// No prediction is further than this from 0.
pub const max_position = max_coordinate + max_speed * max_time

pub type CarId = Int where it >= 0
pub type Time = Int where 0 <= it <= max_time
pub type Coordinate = Int where -max_coordinate <= it <= max_coordinate
pub type Speed = Int where -max_speed <= it <= max_speed
pub type Position = Int where -max_position <= it <= max_position

// At `time` the car was at (x, y), and it moves by (vx, vy) in each unit of time.
pub data Car { id: CarId, time: Time, x: Coordinate, y: Coordinate, vx: Speed, vy: Speed }

pub data Point { x: Position, y: Position }

pub fn Car.position_at(self, time: Time) -> Point {
  claim never panics
  claim result.x == @x + @vx * (time - @time) and result.y == @y + @vy * (time - @time)

  elapsed = time - @time
  Point { x: @x + @vx * elapsed, y: @y + @vy * elapsed }
}

test "a car moves along a straight line, before and after its report" {
  car = Car { id: 1, time: 100, x: 10, y: 20, vx: 3, vy: -2 }
  expect car.position_at(100) == Point { x: 10, y: 20 }
  expect car.position_at(220) == Point { x: 370, y: -220 }
  expect car.position_at(90) == Point { x: -20, y: 40 }
}
