// Works out how far a search has to reach to find the nearest cars, by visiting the nearest pages
// first. This only affects speed: a search that finds too few is made again with the whole radius.
import ./areas { Radius }
import ./bounds { Bounds, Span }
import ./cars { Car }
import ./nearest { Nearest }

// `P` is whatever the caller needs to open a page.
pub type Reach<P> {
  wanted: Nearest,
  pub readonly radius: Radius,        // enough cars have been seen within this, or it's the limit
  pages: Heap<(Radius, P)> = Heap(),  // yet to be visited, each with its box's distance
  distances: Heap<Radius> = Heap(),   // of the nearest cars so far, with the furthest on top
}

pub fn Reach.new<P>(wanted: Nearest) -> Reach<P> { Reach { wanted, radius: wanted.circle.radius } }

pub fn Reach.add_car(edit self, car: Car) {
  claim @radius <= old @radius

  if car.time < @wanted.since or not @wanted.near(@radius).matches(car) { return }
  @distances.push(@wanted.distance(car), (a, b) => a > b)
  if @distances.size > @wanted.count { @distances.pop((a, b) => a > b) }
  if @distances.size == @wanted.count and @distances.peek() is some(furthest) {
    @radius = min(@radius, furthest)
  }
}

pub fn Reach.add_page(edit self, box: Bounds, take page: P) {
  Bounds { x, y, .. } = box.at(@wanted.time)
  (dx, dy) = (gap(x, @wanted.circle.x), gap(y, @wanted.circle.y))
  if dx > @radius or dy > @radius { return }
  distance = (dx * dx + dy * dy).isqrt()
  if distance < @radius { @pages.push((distance, page), (a, b) => a.0 < b.0) }
}

// The nearest page that's left, unless none of them could make the radius smaller.
pub fn Reach.next_page(edit self) -> P? {
  (distance, page) = try @pages.pop((a, b) => a.0 < b.0)
  if distance < @radius { page } else { none }
}

fn gap(span: Span, place: Int) -> Int { max(max(span.low - place, place - span.high), 0) }
