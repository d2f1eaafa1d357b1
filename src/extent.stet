// Finds the box around a map, for --extent.
import ./antimeridian { is_stretched }
import ./bounds { Bounds }
import ./globe { Angle, Point, degree }
import ./order { judge }
import ./vertex { Vertex }

const half_globe = 180 * degree
const whole_globe = 360 * degree

// A stretch of longitudes that doesn't cross the antimeridian.
pub data Span { west: Angle, east: Angle } where west <= east

// Where a map lies. `points` leaves out the positions that are malformed, swapped or out of range.
// `spans` are the longitudes that its lines and rings pass over between those points.
pub data Footprint { points: List<Point> = [], spans: List<Span> = [] }

// An unsplit crossing counts only by its ends. An edge that overlaps the last span only widens it,
// so a line or a ring seldom needs more than one.
pub fn Footprint.add_edge(edit self, a: Point, b: Point) {
  if is_stretched(a, b) { return }
  (west, east) = (min(a.longitude, b.longitude), max(a.longitude, b.longitude))
  if edit @spans.last() is some(last) and west <= last.east and last.west <= east {
    last = Span { west: min(last.west, west), east: max(last.east, east) }
  } else {
    @spans.push(Span { west, east })
  }
}

// Adds what a ring passes over besides its edges. A mask of the world passes over every longitude,
// though its long edges are unsplit crossings.
pub fn Footprint.add_ring(edit self, ring: [Vertex?]) {
  if is_world_mask(ring) { @spans.push(Span { west: -half_globe, east: half_globe }) }
}

fn is_world_mask(ring: [Vertex?]) -> Bool {
  ring.all(vertex => vertex?.point is some(point) and point.longitude.abs() == half_globe)
    and ring.any(vertex => vertex?.point?.longitude == -half_globe)
    and ring.any(vertex => vertex?.point?.longitude == half_globe)
}

pub fn Footprint.append(edit self, take other: Footprint) {
  @points.append(other.points)
  @spans.append(other.spans)
}

spec fn covers(box: Bounds, span: Span) -> Bool {
  if box.west > box.east {
    span.east <= box.east or box.west <= span.west
  } else {
    box.west <= span.west and span.east <= box.east
  }
}

spec fn Footprint.fits_in(self, box: Bounds) -> Bool {
  @points.all(point => box.contains(point)) and @spans.all(span => covers(box, span))
}

spec fn Footprint.reaches(self, longitude: Int) -> Bool {
  @points.any(point => point.longitude == longitude)
}

spec fn Footprint.is_split(self) -> Bool { @reaches(-180 * degree) and @reaches(180 * degree) }

pub fn Footprint.extent(self) -> Bounds? {
  claim (result is none) == @points.is_empty()

  // Rule 10. With the extent as the park, no point is swapped or outside it.
  claim every point in @points { judge(point.longitude, point.latitude, result) is none }

  // There's no margin.
  claim if result is some(box) {
    @points.any(point => point.latitude == box.south)
      and @points.any(point => point.latitude == box.north)
      and (@reaches(box.west) or @spans.any(span => span.west == box.west))
      and (@reaches(box.east) or @spans.any(span => span.east == box.east))
  }

  // Rule 4. A map that fits in half the globe, or is split, gets the narrowest box that it fits in.
  claim every other: Bounds {
    if result is some(box) and @fits_in(other) and (other.width() <= 180 * degree or @is_split()) {
      box.width() <= other.width()
    }
  }

  // No other box crosses the antimeridian, and none that does cuts through a span.
  claim if result is some(box) and box.west > box.east {
    @fits_in(box) and (box.width() <= 180 * degree or @is_split())
  }

  plain = try plain_box(@points)
  if plain.width() <= half_globe { return plain }

  // The plain box would stretch a park at the antimeridian, or a feature that's split there, around
  // the globe. Any other wide map keeps it.
  dots = @points.map(point => Span { west: point.longitude, east: point.longitude })
  prove every other: Bounds {
    if @fits_in(other)
        and (other.width() <= half_globe or @is_split())
        and other.width() < plain.width() {
      is_gap(left_out_by(other), dots + @spans)
        and left_out_by(other).width() == whole_globe - other.width()
    }
  }

  gap = widest_gap(dots + @spans) else return plain
  crossing = Bounds { ..plain, west: gap.east, east: gap.west }
  if crossing.width() <= half_globe or plain.width() == whole_globe { crossing } else { plain }
}

// From the least longitude and latitude to the greatest.
fn plain_box(points: [Point]) -> Bounds? {
  claim (result is none) == points.is_empty()
  claim if result is some(box) {
    points.all(
      point => box.west <= point.longitude <= box.east and box.south <= point.latitude <= box.north
    )
      and points.any(point => point.longitude == box.west)
      and points.any(point => point.latitude == box.south)
      and points.any(point => point.longitude == box.east)
      and points.any(point => point.latitude == box.north)
  }

  Bounds {
    west: try points.min_by(point => point.longitude)?.longitude,
    south: try points.min_by(point => point.latitude)?.latitude,
    east: try points.max_by(point => point.longitude)?.longitude,
    north: try points.max_by(point => point.latitude)?.latitude,
  }
}

spec fn is_gap(gap: Span, spans: [Span]) -> Bool {
  gap.west < gap.east
    and spans.all(span => span.east <= gap.west or gap.east <= span.west)
    and spans.any(span => span.east <= gap.west)
    and spans.any(span => gap.east <= span.west)
}

// The longitudes outside a box that crosses or touches the antimeridian.
spec fn left_out_by(box: Bounds) -> Span {
  if box.west > box.east { return Span { west: box.east, east: box.west } }
  if box.east == half_globe { return Span { west: -half_globe, east: box.west } }
  Span { west: box.east, east: half_globe }
}

// The widest stretch that's between two spans and in none. Of two as wide, it's the western one.
fn widest_gap(take spans: List<Span>) -> Span? {
  claim if result is some(gap) {
    is_gap(gap, old spans)
      and (old spans).any(span => span.east == gap.west)
      and (old spans).any(span => span.west == gap.east)
  }

  claim every other: Span {
    if is_gap(other, old spans) { result is some(gap) and gap.width() >= other.width() }
  }

  spans.sort_by_int(span => span.west)
  var reach = try spans.first()?.east
  var widest: Span? = none
  for i, span in spans {
    invariant spans[..i].all(each => each.east <= reach)
      and spans[..max(i, 1)].any(each => each.east == reach)

    // The spans are sorted, so no later one can reach back into a gap that's been found.
    invariant if widest is some(gap) {
      is_gap(gap, spans)
        and spans.any(each => each.east == gap.west)
        and spans.any(each => each.west == gap.east)
    }

    invariant every other: Span {
      if is_gap(other, spans) and spans[..i].any(each => other.east <= each.west) {
        widest is some(gap) and gap.width() >= other.width()
      }
    }

    if span.west - reach > (widest?.width() else 0) {
      widest = Span { west: reach, east: span.west }
    }

    reach = max(reach, span.east)
  }

  widest
}

fn Span.width(self) -> Int { @east - @west }
