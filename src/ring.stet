// The rules for a polygon's rings (RFC 7946, section 3.1.6). The check and the repair both go by
// these.
part proofs/ring

import ./antimeridian { has_stretched_edge, is_stretched }
import ./bounds { Bounds }
import ./globe { Point }
import ./marks { edge_marks, is_called_backward, is_finely_written, is_judged, point_of, points_of }
import ./number { have_same_value, is_same_value }
import ./position { Position }
import ./problem { Problem }
import ./syntax { Value }
import ./vertex { Vertex, are_read, points_are_read }
import ./winding { measure, twice_area }

pub const min_ring_positions = 4

// A polygon's first ring is its outer one, and the rest are holes.
pub type Role = outer | hole

// Takes the numbers of a ring's two ends.
pub spec fn has_gap(first: [[u8]], last: [[u8]]) -> Bool {
  first.size != last.size or any i in 0..first.size { not have_same_value(first[i], last[i]) }
}

pub spec fn is_backward(role: Role, points: [Point]) -> Bool {
  if role is :outer { twice_area(points) < 0 } else { twice_area(points) > 0 }
}

// Takes a ring's two ends. The problem is placed at the last.
pub fn closure_problem(first: Position, last: Position) -> Problem? {
  // A gap in any number, even the altitude, is an error, and nothing else here is.
  claim has_gap(first.numbers, last.numbers)
    == (result is some(found) and found.kind.severity is :error)
  claim has_gap(first.numbers, last.numbers)
    == (result is some(found) and found.kind is :unclosed_ring)
  claim if first.numbers == last.numbers { result is none }

  if not is_same_position(first, last) {
    message = "the ring isn't closed: it starts at {first.text()} but ends at {last.text()}"
    return Problem { offset: last.offset, kind: :unclosed_ring, message }
  }

  if first.numbers == last.numbers { return none }
  message = "the ring's ends are equal, but should be written alike: {first.text()}, {last.text()}"
  Problem { offset: last.offset, kind: :ring_ends_spelling, message }
}

fn is_same_position(a: Position, b: Position) -> Bool {
  if a.numbers.size != b.numbers.size { return false }
  for i, written in a.numbers {
    if not is_same_value(written, b.numbers[i]) { return false }
  }

  true
}

// How a ring runs, given its role.
pub type Direction =
  | unjudged  // Another of the ring's problems is in the way.
  | too_thin  // Rounding could have turned it around.
  | flat
  | forward(twice_area: i128)
  | backward(twice_area: i128)

// It's positive, whichever way the ring runs.
pub fn Direction.twice_area(self) -> i128? {
  match self {
    :forward(area) | :backward(area) => area
    :unjudged | :too_thin | :flat => none
  }
}

// `items` and `park` are what the vertices were read from.
pub fn direction_of(
  ring: [Vertex?],
  role: Role,
  items: ProofOnly<[Value]>,
  park: ProofOnly<Bounds?>,
) -> Direction {
  proved require are_read(ring, items, park)
  claim (result is :unjudged | :too_thin) == not is_judged(items, park)
  claim (result is :backward(_)) == is_called_backward(items, role, park)
  claim if is_judged(items, park) {
    area = twice_area(points_of(items, park)).abs()
    if area == 0 { result is :flat } else { result.twice_area() == area }
  }

  if ring.size < min_ring_positions { return :unjudged }
  var points = List<Point>()
  points.reserve(ring.size)
  proof points_are_read(ring, items, park)
  for i, vertex in ring {
    invariant points.size == i and every j in 0..i { ring[j]?.point == points[j] }
    invariant points == ring[..i].filter_map(each => each?.point)

    points.push(vertex?.point else return :unjudged)
  }

  proof edges_are_read(points, items, park)

  // Stretched around the globe, a ring runs the opposite way to the one that its author meant.
  if has_stretched_edge(points) { return :unjudged }

  measures = measure(points)
  if measures.is_thin and has_rounded_position(ring, items, park) { return :too_thin }
  if measures.twice_area == 0 { return :flat }
  area = measures.unsigned_twice_area()
  if (measures.twice_area > 0) == (role is :outer) { :forward(area) } else { :backward(area) }
}

fn has_rounded_position(
  ring: [Vertex?],
  items: ProofOnly<[Value]>,
  park: ProofOnly<Bounds?>,
) -> Bool {
  proved require are_read(ring, items, park), every vertex in ring { vertex is not none }
  claim result == items.any(item => is_finely_written(item))

  ring.any(vertex => vertex is some(found) and found.position.is_rounded())
}

// `offset` is where the ring begins.
pub fn direction_problem(offset: Size, role: Role, direction: Direction) -> Problem? {
  claim (result is some(found) and found.kind is :backward_ring) == (direction is :backward(_))
  claim if result is some(found) { found.kind.severity is :warning }

  match direction {
    :unjudged | :forward(_) => none
    :too_thin => {
      message = "the ring is too thin to tell which way it runs"
      Problem { offset, kind: :flat_ring, message }
    }
    :flat => {
      message = "the ring has no direction: it encloses no area, or crosses itself"
      Problem { offset, kind: :flat_ring, message }
    }
    :backward(_) => {
      message = match role {
        :outer => "the outer ring runs clockwise, but should run counterclockwise"
        :hole => "this hole runs counterclockwise, but should run clockwise"
      }

      Problem { offset, kind: :backward_ring, message }
    }
  }
}
