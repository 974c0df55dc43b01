// How large a box is, and how fast it grows. These only affect speed, so they can use floats.
import ./bounds { Bounds, Span }
import ./cars { Time }

// The box's average area from its own time until `horizon` later. A query in that period has to
// read a page about in proportion to this.
pub fn predicted_area(box: Bounds, horizon: Time) -> F64 {
  (width, height) = (length(box.x), length(box.y))
  (wider, higher) = (growth(box.x, horizon), growth(box.y, horizon))
  width * height + (width * higher + height * wider) / 2.0 + wider * higher / 3.0
}

// A box's width plus its height, and how fast that grows.
pub fn extent(box: Bounds) -> F64 { length(box.x) + length(box.y) }
pub fn spread(box: Bounds) -> F64 { growth(box.x, 1) + growth(box.y, 1) }

// This counts both ends, so that cars along one street still have an area to compare.
fn length(span: Span) -> F64 { F64(span.high - span.low + 1) }

fn growth(span: Span, horizon: Time) -> F64 { F64(span.max_speed - span.min_speed) * F64(horizon) }
