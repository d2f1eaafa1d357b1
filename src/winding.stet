// Which way a loop of points runs, on the flat map of longitude and latitude that RFC 7946 uses.
part proofs/winding

import ./globe { Angle, Latitude, Point }

spec fn cross(a: Point, b: Point) -> Int { a.longitude * b.latitude - b.longitude * a.latitude }

spec fn swept(path: [Point]) -> Int {
  if path.size < 2 { return 0 }
  swept(path[..path.size - 1]) + cross(path[path.size - 2], path[path.size - 1])
}

// The shoelace formula. The last point is joined to the first, which adds nothing if they're equal.
pub spec fn twice_area(points: [Point]) -> Int {
  if points.size == 0 { 0 } else { swept(points) + cross(points[points.size - 1], points[0]) }
}

// The most that rounding an edge's ends to whole units can add to twice the area, or take from it.
spec fn edge_slack(a: Point, b: Point) -> Int {
  (a.longitude - b.longitude).abs() + (a.latitude - b.latitude).abs() + 1
}

spec fn path_slack(path: [Point]) -> Int {
  if path.size < 2 { return 0 }
  path_slack(path[..path.size - 1]) + edge_slack(path[path.size - 2], path[path.size - 1])
}

// Whether the loop is so thin that rounding its points could have turned it around.
pub spec fn is_sliver(points: [Point]) -> Bool {
  last = points.last() else return true
  twice_area(points).abs() <= path_slack(points) + edge_slack(last, points[0])
}

// `twice_area` is positive if the loop runs counterclockwise, and negative if it runs clockwise.
pub data Measures { twice_area: i128, is_thin: Bool }

pub fn measure(points: [Point]) -> Measures {
  claim result.twice_area == twice_area(points)
  claim result.is_thin == is_sliver(points)

  var previous = points.last() else return Measures { twice_area: 0, is_thin: true }
  var total: i128 = 0, slack: i128 = 0
  for at, point in points {
    invariant previous == points[if at == 0 { points.size - 1 } else { at - 1 }]
    invariant total
      == if at == 0 {
        0
      } else {
        swept(points[..at]) + cross(points[points.size - 1], points[0])
      }

    invariant slack
      == if at == 0 {
        0
      } else {
        path_slack(points[..at]) + edge_slack(points[points.size - 1], points[0])
      }

    term = i128(previous.longitude) * point.latitude - i128(point.longitude) * previous.latitude
    total = total.checked_add(term) else panic("a ring has fewer than five billion points")
    slack += (previous.longitude - point.longitude).abs()
      + (previous.latitude - point.latitude).abs()
      + 1
    previous = point
  }

  Measures { twice_area: total, is_thin: -slack <= total <= slack }
}

pub fn Measures.unsigned_twice_area(self) -> i128 {
  claim result == Int(@twice_area).abs()

  if @twice_area >= 0 { return @twice_area }
  i128(0).checked_sub(@twice_area) else panic("a ring has fewer than five billion points")
}

// A place before it was rounded, in units that are some number of times finer than a Point's.
pub spec data Unrounded { longitude: Int, latitude: Int }

pub spec fn rounds_to(place: Unrounded, point: Point, scale: Int) -> Bool {
  2 * (place.longitude - scale * point.longitude).abs() <= scale
    and 2 * (place.latitude - scale * point.latitude).abs() <= scale
}

spec fn exact_cross(a: Unrounded, b: Unrounded) -> Int {
  a.longitude * b.latitude - b.longitude * a.latitude
}

spec fn exactly_swept(path: [Unrounded]) -> Int {
  if path.size < 2 { return 0 }
  exactly_swept(path[..path.size - 1]) + exact_cross(path[path.size - 2], path[path.size - 1])
}

// However many places a loop was written with, it runs the same way as its rounded points, unless
// they're a sliver.
pub proof fn rounding_turns_only_slivers(places: [Unrounded], points: [Point], scale: Int) {
  require scale > 0, places.size == points.size > 0
  require every i in 0..points.size { rounds_to(places[i], points[i], scale) }

  spec exact = exactly_swept(places) + exact_cross(places[places.size - 1], places[0])
  claim is_sliver(points)
    or (exact > 0 and twice_area(points) > 0)
    or (exact < 0 and twice_area(points) < 0)

  last = points.size - 1
  path_error(places, points, scale)
  edge_error(places[last], places[0], points[last], points[0], scale)
  sign_survives(
    exact,
    twice_area(points),
    path_slack(points) + edge_slack(points[last], points[0]),
    scale * scale,
  )
}

// The formula's sign is the right way round, for a lot of any size, anywhere on the globe.
pub proof fn east_then_north_is_counterclockwise(
  west: Angle,
  south: Latitude,
  east: Angle,
  north: Latitude,
) {
  require west < east, south < north

  claim twice_area([
    Point { longitude: west, latitude: south },
    Point { longitude: east, latitude: south },
    Point { longitude: east, latitude: north },
    Point { longitude: west, latitude: north },
    Point { longitude: west, latitude: south },
  ]) > 0
}

// Reversing a backward ring, as the report asks, always mends it.
pub proof fn reversing_turns_it_around(points: [Point], reversed: [Point]) {
  require is_reverse(points, reversed)

  claim twice_area(reversed) == -twice_area(points)

  reversed_sweep(points, reversed)
}

pub spec fn is_reverse(a: [Point], b: [Point]) -> Bool {
  a.size == b.size and every i in 0..a.size { a[i] == b[a.size - 1 - i] }
}

proof fn reversed_sweep(path: [Point], reversed: [Point]) {
  require is_reverse(path, reversed)

  claim swept(reversed) == -swept(path)

  if path.size >= 2 {
    reversed_sweep(path[..path.size - 1], reversed[1..])
    sweep_from_front(reversed)
  }
}

proof fn sweep_from_front(path: [Point]) {
  require path.size >= 2

  claim swept(path) == cross(path[0], path[1]) + swept(path[1..])

  if path.size > 2 { sweep_from_front(path[..path.size - 1]) }
}
