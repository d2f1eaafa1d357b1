// Finds the box around a map, for --extent.
import ./bounds { Bounds }
import ./globe { Angle, Point, degree }

const half_globe = 180 * degree
const whole_globe = 360 * degree

// A stretch of longitudes that doesn't cross the antimeridian.
pub data Span { west: Angle, east: Angle } where west <= east

// Where a map lies. `points` leaves out the positions that are malformed, swapped or out of range.
// `spans` are the longitudes that its lines and rings pass over between those points.
pub data Footprint { points: List<Point> = [], spans: List<Span> = [] }

// An edge that overlaps the last span only widens it, so a line or a ring seldom needs more than
// one.
pub fn Footprint.add_edge(edit self, a: Point, b: Point) {
  (west, east) = (min(a.longitude, b.longitude), max(a.longitude, b.longitude))
  if edit @spans.last() is some(last) and west <= last.east and last.west <= east {
    last = Span { west: min(last.west, west), east: max(last.east, east) }
  } else {
    @spans.push(Span { west, east })
  }
}

pub fn Footprint.append(edit self, take other: Footprint) {
  @points.append(other.points)
  @spans.append(other.spans)
}

// Returns none if there are no points.
pub fn Footprint.extent(self) -> Bounds? {
  plain = try plain_box(@points)
  if plain.width() <= half_globe { return plain }

  // The plain box would stretch a park at the antimeridian, or a feature that's split there, around
  // the globe. Any other wide map keeps it.
  dots = @points.map(point => Span { west: point.longitude, east: point.longitude })
  gap = widest_gap(dots + @spans) else return plain
  crossing = Bounds { ..plain, west: gap.east, east: gap.west }
  if crossing.width() <= half_globe or plain.width() == whole_globe { crossing } else { plain }
}

// From the least longitude and latitude to the greatest.
fn plain_box(points: [Point]) -> Bounds? {
  Bounds {
    west: try points.min_by(point => point.longitude)?.longitude,
    south: try points.min_by(point => point.latitude)?.latitude,
    east: try points.max_by(point => point.longitude)?.longitude,
    north: try points.max_by(point => point.latitude)?.latitude,
  }
}

// The widest stretch that's between two spans and in none. Of two as wide, it's the western one.
fn widest_gap(take spans: List<Span>) -> Span? {
  spans.sort_by_int(span => span.west)
  var reach = try spans.first()?.west
  var widest: Span? = none
  for span in spans {
    if span.west - reach > (widest?.width() else 0) {
      widest = Span { west: reach, east: span.west }
    }

    reach = max(reach, span.east)
  }

  widest
}

fn Span.width(self) -> Int { @east - @west }
