// What a report has to say about closure, direction, swaps and the antimeridian. This is only for
// claims. Each part of a map is judged by itself, so nothing here can join two of them.
import ./anatomy { Part, is_position, numbers_of }
import ./antimeridian { is_stretched }
import ./bounds { Bounds }
import ./globe { Angle, Point, angle_of, is_finer_than_unit, point_at }
import ./order { Fault, judge }
import ./problem { Kind, Problem }
import ./ring { Role, has_gap, is_backward }
import ./syntax { Value }
import ./winding { is_sliver }

// A problem without its wording.
pub data Mark { kind: Kind, offset: Size }

pub spec fn is_marked(kind: Kind) -> Bool {
  kind is :unclosed_ring | :backward_ring | :swapped | :out_of_range | :outside_park
    | :unsplit_crossing
}

pub spec fn marks_in(problems: [Problem]) -> [Mark] {
  problems.flat_map(problem => mark_if(is_marked(problem.kind), problem.kind, problem.offset))
}

spec fn mark_if(condition: Bool, kind: Kind, offset: Size) -> [Mark] {
  if condition { [Mark { kind, offset }] } else { [] }
}

pub spec fn marks_due(parts: [Part], park: Bounds?) -> [Mark] {
  parts.flat_map(part => part_marks(part, park))
}

pub spec fn part_marks(part: Part, park: Bounds?) -> [Mark] {
  positions = part.positions
  place_marks(positions, park) + match part.form {
    :points => []
    :line => edge_marks(positions, park)
    :ring(role) => closure_marks(positions)
      + edge_marks(positions, park)
      + direction_marks(part.offset, role, positions, park)
  }
}

pub spec fn angle_at(position: Value, axis: Int) -> Angle? {
  angle_of(try numbers_of(position).get(axis))
}

pub spec fn fault_of(value: Value, park: Bounds?) -> Fault? {
  if is_position(value) { judge(angle_at(value, 0), angle_at(value, 1), park) } else { none }
}

// Where a position is, unless it's malformed, swapped or out of range.
pub spec fn point_of(value: Value, park: Bounds?) -> Point? {
  if not is_position(value) or fault_of(value, park)?.kind == :swapped { return none }
  point_at(angle_at(value, 0), angle_at(value, 1))
}

pub spec fn points_of(positions: [Value], park: Bounds?) -> [Point] {
  positions.filter_map(position => point_of(position, park))
}

// The points that count toward a map's extent.
pub spec fn points_due(parts: [Part], park: Bounds?) -> [Point] {
  parts.flat_map(part => points_of(part.positions, park))
}

// Neighbors with the same fault are marked once, at the first.
pub spec fn place_marks(positions: [Value], park: Bounds?) -> [Mark] {
  last = positions.last() else return []
  earlier = positions[..positions.size - 1]
  fault = fault_of(last, park) else return place_marks(earlier, park)
  is_repeat = earlier.last() is some(previous) and fault_of(previous, park) == fault
  place_marks(earlier, park) + mark_if(not is_repeat, fault.kind, last.offset)
}

// An edge joins two neighbors, and is marked at the second.
pub spec fn edge_marks(positions: [Value], park: Bounds?) -> [Mark] {
  if positions.size < 2 { return [] }
  (start, end) = (positions[positions.size - 2], positions[positions.size - 1])
  crosses =
    point_of(start, park) is some(a) and point_of(end, park) is some(b) and is_stretched(a, b)
  edge_marks(positions[..positions.size - 1], park)
    + mark_if(crosses, :unsplit_crossing, end.offset)
}

pub spec fn closure_marks(positions: [Value]) -> [Mark] {
  (some(first), some(last)) = (positions.first(), positions.last()) else return []
  is_open =
    is_position(first) and is_position(last) and has_gap(numbers_of(first), numbers_of(last))
  mark_if(is_open, :unclosed_ring, last.offset)
}

pub spec fn is_finely_written(position: Value) -> Bool {
  numbers = numbers_of(position)
  numbers.size >= 2 and (is_finer_than_unit(numbers[0]) or is_finer_than_unit(numbers[1]))
}

// A ring's direction isn't judged while it's too short, has a position with no point or an unsplit
// crossing, or if rounding could have turned it around. A ring that's judged may still be flat.
pub spec fn is_judged(ring: [Value], park: Bounds?) -> Bool {
  points = points_of(ring, park)
  is_too_thin = is_sliver(points) and ring.any(position => is_finely_written(position))
  points.size == ring.size >= 4 and edge_marks(ring, park).size == 0 and not is_too_thin
}

pub spec fn is_called_backward(ring: [Value], role: Role, park: Bounds?) -> Bool {
  is_judged(ring, park) and is_backward(role, points_of(ring, park))
}

pub spec fn direction_marks(offset: Size, role: Role, positions: [Value], park: Bounds?) -> [Mark] {
  mark_if(is_called_backward(positions, role, park), :backward_ring, offset)
}

pub proof fn marks_keep_kind(problems: [Problem], kind: Kind) {
  require is_marked(kind)

  claim problems.any(problem => problem.kind == kind)
    == marks_in(problems).any(mark => mark.kind == kind)

  if problems.size > 0 { marks_keep_kind(problems[..problems.size - 1], kind) }
}

pub proof fn reordering_keeps_marks(a: [Problem], b: [Problem]) {
  require is_permutation(a, b)

  claim is_permutation(marks_in(a), marks_in(b))

  prove every mark: Mark { marks_in(a).count_of(mark) == marks_in(b).count_of(mark) } by {
    // Each side counts problems, and a count doesn't depend on their order.
    count_marks(a, mark)
    count_marks(b, mark)
  }
}

proof fn count_marks(problems: [Problem], mark: Mark) {
  claim marks_in(problems).count_of(mark) == problems.count(
    problem => is_marked(mark.kind) and problem.kind == mark.kind and problem.offset == mark.offset
  )
}
