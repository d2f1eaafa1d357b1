// Finds edges that should have been cut at the antimeridian (RFC 7946, section 3.1.9). Only two
// neighbors in one line or ring make an edge, so the parts of a split feature are never joined.
import ./globe { Point, degree }
import ./position { Position }
import ./problem { Problem }

// Whether the edge is drawn the long way around the globe, when the short way is across the
// antimeridian.
pub fn is_stretched(a: Point, b: Point) -> Bool {
  // A part that keeps to one side is never blamed, even where it touches the antimeridian.
  claim if a.longitude >= 0 and b.longitude >= 0 { not result }
  claim if a.longitude <= 0 and b.longitude <= 0 { not result }

  // Unless it stays at one pole, it's just the edges that would be shorter the other way around.
  claim if (a.latitude + b.latitude).abs() == 180 * degree {
    not result
  } else {
    result == (360 * degree - (a.longitude - b.longitude).abs() < (a.longitude - b.longitude).abs())
  }

  // An edge along a pole has no length, and a ring around the pole needs one.
  if a.latitude == b.latitude and a.latitude.abs() == 90 * degree { return false }
  (a.longitude - b.longitude).abs() > 180 * degree
}

pub fn has_stretched_edge(path: [Point]) -> Bool {
  claim result == any i in 1..path.size { is_stretched(path[i - 1], path[i]) }

  for i in 1..path.size {
    if is_stretched(path[i - 1], path[i]) { return true }
  }

  false
}

pub fn stretched_edge(start: Position, end: Position) -> Problem {
  edge = "the edge from {start.text()} to {end.text()}"
  message = "{edge} goes the long way around the globe: to cross the antimeridian, split it there"
  Problem { offset: end.offset, kind: :unsplit_crossing, message }
}
