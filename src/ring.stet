// The rules for a polygon's rings (RFC 7946, section 3.1.6).
import ./globe { Point }
import ./number { have_same_value, is_same_value }
import ./position { Position }
import ./problem { Problem }
import ./winding { twice_area, winding_of }

// A polygon's first ring is its outer one, and the rest are holes.
pub type Role = outer | hole

// Takes the numbers of a ring's two ends.
pub spec fn has_gap(first: [[u8]], last: [[u8]]) -> Bool {
  first.size != last.size or any i in 0..first.size { not have_same_value(first[i], last[i]) }
}

pub spec fn is_backward(role: Role, points: [Point]) -> Bool {
  if role is :outer { twice_area(points) < 0 } else { twice_area(points) > 0 }
}

// Takes a ring's two ends. The problem is placed at the last.
pub fn closure_problem(first: Position, last: Position) -> Problem? {
  // A gap in any number, even the altitude, is an error, and nothing else here is.
  claim has_gap(first.numbers, last.numbers)
    == (result is some(found) and found.kind.severity is :error)
  claim has_gap(first.numbers, last.numbers)
    == (result is some(found) and found.kind is :unclosed_ring)
  claim if first.numbers == last.numbers { result is none }

  if not is_same_position(first, last) {
    message = "the ring isn't closed: it starts at {first.text()} but ends at {last.text()}"
    return Problem { offset: last.offset, kind: :unclosed_ring, message }
  }

  if first.numbers == last.numbers { return none }
  message = "the ring's ends are equal, but should be written alike: {first.text()}, {last.text()}"
  Problem { offset: last.offset, kind: :ring_ends_spelling, message }
}

fn is_same_position(a: Position, b: Position) -> Bool {
  if a.numbers.size != b.numbers.size { return false }
  for i, written in a.numbers {
    if not is_same_value(written, b.numbers[i]) { return false }
  }

  true
}

// `offset` is where the ring begins.
pub fn direction_problem(offset: Size, role: Role, points: [Point]) -> Problem? {
  claim (result is some(found) and found.kind is :backward_ring) == is_backward(role, points)
  claim if result is some(found) { found.kind.severity is :warning }

  match (role, winding_of(points)) {
    (:outer, :counterclockwise) | (:hole, :clockwise) => none
    (:outer, :clockwise) => {
      message = "the outer ring runs clockwise, but should run counterclockwise"
      Problem { offset, kind: :backward_ring, message }
    }
    (:hole, :counterclockwise) => {
      message = "this hole runs counterclockwise, but should run clockwise"
      Problem { offset, kind: :backward_ring, message }
    }
    (_, :flat) => {
      message = "the ring has no direction: it encloses no area, or crosses itself"
      Problem { offset, kind: :flat_ring, message }
    }
  }
}

// For a ring that rounding could have turned around.
pub fn sliver_problem(offset: Size) -> Problem {
  Problem { offset, kind: :flat_ring, message: "the ring is too thin to tell which way it runs" }
}
