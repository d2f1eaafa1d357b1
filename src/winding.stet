// Which way a loop of points runs, on the flat map of longitude and latitude that RFC 7946 uses.
import ./globe { Angle, Latitude, Point }

pub type Winding = counterclockwise | clockwise | flat

spec fn cross(a: Point, b: Point) -> Int { a.longitude * b.latitude - b.longitude * a.latitude }

spec fn swept(path: [Point]) -> Int {
  if path.size < 2 { return 0 }
  swept(path[..path.size - 1]) + cross(path[path.size - 2], path[path.size - 1])
}

// The shoelace formula. The last point is joined to the first, which adds nothing if they're equal.
pub spec fn twice_area(points: [Point]) -> Int {
  if points.size == 0 { 0 } else { swept(points) + cross(points[points.size - 1], points[0]) }
}

pub fn winding_of(points: [Point]) -> Winding {
  claim (result is :counterclockwise) == (twice_area(points) > 0)
  claim (result is :clockwise) == (twice_area(points) < 0)

  var previous = points.last() else return :flat
  var total: i128 = 0
  for at, point in points {
    invariant previous == points[if at == 0 { points.size - 1 } else { at - 1 }]
    invariant total
      == if at == 0 {
        0
      } else {
        swept(points[..at]) + cross(points[points.size - 1], points[0])
      }

    term = i128(previous.longitude) * point.latitude - i128(point.longitude) * previous.latitude
    total = total.checked_add(term) else panic("a ring has fewer than five billion points")
    previous = point
  }

  if total > 0 { :counterclockwise } else if total < 0 { :clockwise } else { :flat }
}

// The formula's sign is the right way round, for a lot of any size, anywhere on the globe.
pub proof fn east_then_north_is_counterclockwise(
  west: Angle,
  south: Latitude,
  east: Angle,
  north: Latitude,
) {
  require west < east, south < north

  claim twice_area([
    Point { longitude: west, latitude: south },
    Point { longitude: east, latitude: south },
    Point { longitude: east, latitude: north },
    Point { longitude: west, latitude: north },
    Point { longitude: west, latitude: south },
  ]) > 0
}

// Reversing a backward ring, as the report asks, always mends it.
pub proof fn reversing_turns_it_around(points: [Point], reversed: [Point]) {
  require is_reverse(points, reversed)

  claim twice_area(reversed) == -twice_area(points)

  reversed_sweep(points, reversed)
}

pub spec fn is_reverse(a: [Point], b: [Point]) -> Bool {
  a.size == b.size and every i in 0..a.size { a[i] == b[a.size - 1 - i] }
}

proof fn reversed_sweep(path: [Point], reversed: [Point]) {
  require is_reverse(path, reversed)

  claim swept(reversed) == -swept(path)

  if path.size >= 2 {
    reversed_sweep(path[..path.size - 1], reversed[1..])
    sweep_from_front(reversed)
  }
}

proof fn sweep_from_front(path: [Point]) {
  require path.size >= 2

  claim swept(path) == cross(path[0], path[1]) + swept(path[1..])

  if path.size > 2 { sweep_from_front(path[..path.size - 1]) }
}
