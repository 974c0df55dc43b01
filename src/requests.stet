// The lines that `run` reads. They're the commands of the same names, without the folder.
import ./areas { Area, Circle, Query, Radius }
import ./bookings { PickupId }
import ./cars { Car, CarId, Coordinate, Speed, Time }
import ./draft { Update }
import ./index { Change }
import ./nearest { Count, Nearest }

// No request comes near this. It keeps a stream with no newlines from filling the memory.
pub const max_line_bytes = 4096

pub type Request = update(Update) | query(Query) | nearest(Nearest) | where(CarId, Time)

pub table BadLine | message: Str {
  unknown         | "expected report, remove, near, within, nearest, book, assign, release or where"
  report_usage    | "expected report CAR TIME X Y VX VY"
  remove_usage    | "expected remove CAR"
  near_usage      | "expected near TIME X Y RADIUS"
  within_usage    | "expected within TIME X1 Y1 X2 Y2"
  nearest_usage   | "expected nearest TIME X Y RADIUS SINCE COUNT"
  book_usage      | "expected book PICKUP TIME X Y RADIUS SINCE"
  assign_usage    | "expected assign PICKUP CAR"
  release_usage   | "expected release PICKUP"
  where_usage     | "expected where CAR TIME"
  not_a_number    | "expected whole numbers that fit in 64 bits"
  bad_car         | "CAR can't be negative"
  bad_pickup      | "PICKUP can't be negative"
  bad_time        | "TIME must be 0 to 4000000000000"
  bad_coordinate  | "a coordinate must be -1000000000 to 1000000000"
  bad_speed       | "VX and VY must be -1000000 to 1000000"
  bad_radius      | "RADIUS must be 0 to 1000000000"
  bad_since       | "SINCE must be 0 to 4000000000000"
  bad_count       | "COUNT must be 1 to 1000000000"
  too_long        | "the line is too long"
  unfinished      | "the line has no newline, so it may have been cut short"
}

pub fn parse(line: [u8]) -> Request {
  claim never panics

  if line.size > max_line_bytes { fail BadLine.too_long }
  match line.words().list() {
    ["report", id, time, x, y, vx, vy] => :update(:change(:report(Car {
      id: car_id(id),
      time: moment(time),
      x: coordinate(x),
      y: coordinate(y),
      vx: speed(vx),
      vy: speed(vy),
    })))
    ["remove", id] => :update(:change(:remove(car_id(id))))
    ["near", time, x, y, distance] => :query(Query {
      time: moment(time),
      area: Area.around(coordinate(x), coordinate(y), radius(distance)),
    })
    ["within", time, x1, y1, x2, y2] => :query(Query {
      time: moment(time),
      area: Area.between(coordinate(x1), coordinate(y1), coordinate(x2), coordinate(y2)),
    })
    ["nearest", time, x, y, distance, oldest, most] => :nearest(Nearest {
      time: moment(time),
      circle: Circle { x: coordinate(x), y: coordinate(y), radius: radius(distance) },
      since: since(oldest),
      count: count(most),
    })
    ["book", pickup, time, x, y, distance, oldest] => :update(:book(pickup_id(pickup), Nearest {
      time: moment(time),
      circle: Circle { x: coordinate(x), y: coordinate(y), radius: radius(distance) },
      since: since(oldest),
    }))
    ["assign", pickup, id] => :update(:assign(pickup_id(pickup), car_id(id)))
    ["release", pickup] => :update(:release(pickup_id(pickup)))
    ["where", id, time] => :where(car_id(id), moment(time))
    ["report", ..] => fail BadLine.report_usage
    ["remove", ..] => fail BadLine.remove_usage
    ["near", ..] => fail BadLine.near_usage
    ["within", ..] => fail BadLine.within_usage
    ["nearest", ..] => fail BadLine.nearest_usage
    ["book", ..] => fail BadLine.book_usage
    ["assign", ..] => fail BadLine.assign_usage
    ["release", ..] => fail BadLine.release_usage
    ["where", ..] => fail BadLine.where_usage
    else => fail BadLine.unknown
  }
}

fn number(word: [u8]) -> Int { word.to_int() else fail BadLine.not_a_number }
fn car_id(word: [u8]) -> CarId { CarId.of(number(word)) else fail BadLine.bad_car }
fn pickup_id(word: [u8]) -> PickupId { PickupId.of(number(word)) else fail BadLine.bad_pickup }
fn moment(word: [u8]) -> Time { Time.of(number(word)) else fail BadLine.bad_time }
fn speed(word: [u8]) -> Speed { Speed.of(number(word)) else fail BadLine.bad_speed }
fn radius(word: [u8]) -> Radius { Radius.of(number(word)) else fail BadLine.bad_radius }
fn since(word: [u8]) -> Time { Time.of(number(word)) else fail BadLine.bad_since }
fn count(word: [u8]) -> Count { Count.of(number(word)) else fail BadLine.bad_count }

fn coordinate(word: [u8]) -> Coordinate {
  Coordinate.of(number(word)) else fail BadLine.bad_coordinate
}

// The line that asks for this change.
pub fn line_for(change: Change) -> Text {
  match change {
    :report(car) => "report {car.id} {car.time} {car.x} {car.y} {car.vx} {car.vy}\n"
    :remove(id) => "remove {id}\n"
  }
}

test "a change reads back from its line" (change: Change) {
  expect parse(line_for(change)) == :update(:change(change))
}

test "queries are read, whatever the spaces" {
  expect parse(" near  5\t-1 2 30\r") == :query(Query { area: Area.around(-1, 2, 30), time: 5 })
  expect parse("within 5 3 4 1 2") == :query(Query { area: Area.between(1, 2, 3, 4), time: 5 })
  expect parse("nearest 1 2 3 4 5 6")
    == :nearest(Nearest { time: 1, circle: Circle { x: 2, y: 3, radius: 4 }, since: 5, count: 6 })
}

test "a bad line is refused with its reason" {
  expect parse("hello") fails BadLine.unknown
  expect parse("report 1 2 3 4 5") fails BadLine.report_usage
  expect parse("remove 1 2") fails BadLine.remove_usage
  expect parse("near") fails BadLine.near_usage
  expect parse("within 1 2 3 4") fails BadLine.within_usage
  expect parse(each("remove 1.5", "remove 9223372036854775808")) fails BadLine.not_a_number
  expect parse("remove -1") fails BadLine.bad_car
  expect parse("near 4000000000001 0 0 0") fails BadLine.bad_time
  expect parse("near 0 0 -1000000001 0") fails BadLine.bad_coordinate
  expect parse("report 1 2 3 4 5 1000001") fails BadLine.bad_speed
  expect parse("near 0 0 0 -1") fails BadLine.bad_radius
  expect parse("nearest 1 2 3 4 5") fails BadLine.nearest_usage
  expect parse("nearest 0 0 0 0 {each(-1, 4_000_000_000_001)} 1") fails BadLine.bad_since
  expect parse("nearest 0 0 0 0 0 {each(0, 1_000_000_001)}") fails BadLine.bad_count
  expect parse("book 1 2 3 4 5") fails BadLine.book_usage
  expect parse(each("assign 1", "assign 1 2 3")) fails BadLine.assign_usage
  expect parse("release") fails BadLine.release_usage
  expect parse("where 1") fails BadLine.where_usage
  expect parse(each("book -1 0 0 0 0 0", "assign -1 0", "release -1")) fails BadLine.bad_pickup
  expect parse("book 1 0 0 0 0 -1") fails BadLine.bad_since
  expect parse(each("where -1 0", "assign 0 -1")) fails BadLine.bad_car
  expect parse("assign 0 9223372036854775808") fails BadLine.not_a_number
  expect parse("remove 1".pad_end(max_line_bytes + 1)) fails BadLine.too_long
}
