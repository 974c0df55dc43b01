// The fixed-size, little-endian records that pages and the journal are made of.
import crc
import ./bounds { Bounds, Span }
import ./cars { Car, CarId, Coordinate, Position, Speed, Time }
import ./layout { car_bytes, link_bytes }

// The file isn't as it was written, somewhere at or after `offset`.
pub data Damaged { offset: Int }

Damaged is Shown {
  fn text(self) -> LogLine { "the index is damaged near byte {@offset}" }
}

pub const checksum_bytes = 4

// Each file has a random salt, and the checksum covers the offset too. So bytes that are left from
// another file, or that were written in the wrong place, don't pass.
pub fn checksum(salt: u32, offset: Size, bytes: [u8]) -> u32 {
  claim result == checksum_of(salt, offset, bytes)

  crc.crc32c(crc.crc32c(salt, u64(offset).le_bytes()), bytes)
}

pub spec fn checksum_of(salt: u32, offset: Int, bytes: [u8]) -> u32 {
  opaque

  crc.crc32c_of(crc.crc32c_of(salt, eight_bytes(offset)), bytes)
}

pub spec fn car_record(car: Car) -> [u8] {
  claim result.size == car_bytes

  eight_bytes(car.id)
    + eight_bytes(car.time)
    + four_bytes(car.x)
    + four_bytes(car.y)
    + four_bytes(car.vx)
    + four_bytes(car.vy)
}

pub fn put_car(edit out: List<u8>, car: Car) {
  claim out == old out + car_record(car)

  for number in [car.id, car.time] { put_i64(edit out, number) }
  for number in [car.x, car.y, car.vx, car.vy] { put_i32(edit out, number) }
}

// The readers return none if a number is out of its range.
pub fn read_car(bytes: [u8]) -> Car? {
  require bytes.size == car_bytes
  claim never panics
  claim every car: Car {
    if bytes == car_record(car) { result == car }
  }

  Car {
    id: try CarId.of(i64_at(bytes, 0)),
    time: try Time.of(i64_at(bytes, 8)),
    x: try Coordinate.of(i32_at(bytes, 16)),
    y: try Coordinate.of(i32_at(bytes, 20)),
    vx: try Speed.of(i32_at(bytes, 24)),
    vy: try Speed.of(i32_at(bytes, 28)),
  }
}

// What a branch stores about each of its pages. It has the box, so that a query can skip the page
// without reading it.
pub data Link { page_number: u32, box: Bounds }

pub spec fn link_record(link: Link) -> [u8] {
  claim result.size == link_bytes

  four_bytes(link.page_number)
    + eight_bytes(link.box.time)
    + span_record(link.box.x)
    + span_record(link.box.y)
}

spec fn span_record(span: Span) -> [u8] {
  claim result.size == 24

  eight_bytes(span.low)
    + eight_bytes(span.high)
    + four_bytes(span.min_speed)
    + four_bytes(span.max_speed)
}

pub fn put_link(edit out: List<u8>, link: Link) {
  claim out == old out + link_record(link)

  out.put_le32(link.page_number)
  put_i64(edit out, link.box.time)
  for span in [link.box.x, link.box.y] {
    for position in [span.low, span.high] { put_i64(edit out, position) }
    for speed in [span.min_speed, span.max_speed] { put_i32(edit out, speed) }
  }
}

pub fn read_link(bytes: [u8]) -> Link? {
  require bytes.size == link_bytes
  claim never panics
  claim every link: Link {
    if bytes == link_record(link) { result == link }
  }

  time = try Time.of(i64_at(bytes, 4))
  box = Bounds { time, x: try read_span(bytes[12..36]), y: try read_span(bytes[36..60]) }
  Link { page_number: bytes.load_le32(0), box }
}

fn read_span(bytes: [u8]) -> Span? {
  claim every span: Span {
    if bytes == span_record(span) { result == span }
  }

  Span {
    low: try Position.of(i64_at(bytes, 0)),
    high: try Position.of(i64_at(bytes, 8)),
    min_speed: try Speed.of(i32_at(bytes, 16)),
    max_speed: try Speed.of(i32_at(bytes, 20)),
  }
}

// Negative numbers are stored in two's complement.
pub spec fn four_bytes(number: Int) -> [u8] {
  opaque

  claim result.size == 4 and result.load_le32(0) == u32.wrap(number)

  u32.wrap(number).le_bytes()
}

pub spec fn eight_bytes(number: Int) -> [u8] {
  opaque

  claim result.size == 8 and result.load_le64(0) == u64.wrap(number)

  u64.wrap(number).le_bytes()
}

pub fn put_i64(edit out: List<u8>, number: Int) {
  claim out == old out + eight_bytes(number)

  out.put_le64(u64.wrap(number))
}

fn put_i32(edit out: List<u8>, number: Int) {
  claim out == old out + four_bytes(number)

  out.put_le32(u32.wrap(i32(number)))
}

pub fn i64_at(bytes: [u8], at: Size) -> Int { Int.wrap(bytes.load_le64(at)) }
fn i32_at(bytes: [u8], at: Size) -> Int { i32.wrap(bytes.load_le32(at)) }

test "a car and a link read back as they were written" (car: Car, link: Link) {
  var out = List<u8>()
  put_car(edit out, car)
  put_link(edit out, link)
  expect read_car(out[..car_bytes]) == car and read_link(out[car_bytes..]) == link
}

expect read_car([0xff; car_bytes]) is none and read_link([0xff; link_bytes]) is none
