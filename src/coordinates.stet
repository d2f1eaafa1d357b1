// Checks a geometry's "coordinates" (RFC 7946, section 3.1).
part proofs/coordinates

import ./anatomy { Part, is_position, items_of, part_of, parts_of_shape, rings_of }
import ./antimeridian { is_stretched, stretched_edge }
import ./bounds { Bounds }
import ./extent { Footprint }
import ./marks {
  closure_marks, edge_marks, marks_due, marks_in, part_marks, place_marks, points_due, points_of,
}
import ./position { malformed_position }
import ./problem { Kind, Problem, wrong_value }
import ./ring { Role, closure_problem, direction_of, direction_problem, min_ring_positions }
import ./structure {
  are_positions, has_shape, has_structure_error, is_line, is_polygon, is_ring, tracks_structure,
}
import ./syntax { Value }
import ./vertex { Vertex, are_read, is_read, vertex_of }

// `depth` is how many arrays enclose each number.
pub table Shape | depth: Int | example: Str {
  point         | 1          | "[x, y]"
  points        | 2          | "[[x, y], …]"
  line          | 2          | "[[x, y], …]"
  lines         | 3          | "[[[x, y], …], …]"
  polygon       | 3          | "[[[x, y], …], …]"
  polygons      | 4          | "[[[[x, y], …], …], …]"
}

const min_line_positions = 2

pub data Checked { problems: List<Problem>, footprint: Footprint }

type Checker { park: Bounds?, problems: List<Problem> = [], footprint: Footprint = Footprint {} }

pub fn check(coordinates: Value, shape: Shape, park: Bounds?) -> Checked {
  claim marks_in(result.problems) == marks_due(parts_of_shape(coordinates, shape), park)
  claim has_structure_error(result.problems) == not has_shape(coordinates, shape)
  claim result.footprint.points == points_due(parts_of_shape(coordinates, shape), park)

  var checker = Checker { park }
  checker.check_shape(coordinates, shape)
  Checked { problems: checker.problems, footprint: checker.footprint }
}

fn Checker.check_shape(edit self, coordinates: Value, shape: Shape) {
  claim marks_in(@problems)
    == marks_in(old @problems) + marks_due(parts_of_shape(coordinates, shape), @park)
  claim tracks_structure(old @problems, @problems, has_shape(coordinates, shape))
  claim @footprint.points
    == old @footprint.points + points_due(parts_of_shape(coordinates, shape), @park)

  parts = @read_array(coordinates, `"coordinates"`) else return
  if parts.is_empty() { return }  // Section 3.1 allows this, as a geometry with no place.

  // A missing or extra pair of brackets is one mistake, and not one for each position.
  if uniform_depth(coordinates) is some(depth) and depth != shape.depth {
    proof misnested_shape_is_unmarked(coordinates, shape, depth, @park)
    proof misnested_shape_is_unsound(coordinates, shape, depth)
    message = "these arrays are nested {depth} deep, but this type needs {shape.example}"
    return @add(coordinates.offset, :wrong_nesting, message)
  }

  match shape {
    :point => _ = @check_positions([coordinates])
    :points => _ = @check_positions(parts)
    :line => @check_line(coordinates)
    :lines => for i, line in parts {
      invariant marks_in(@problems)
        == marks_in(old @problems) + marks_due(parts[..i].map(each => part_of(each, :line)), @park)
      invariant tracks_structure(old @problems, @problems, parts[..i].all(each => is_line(each)))
      invariant @footprint.points
        == old @footprint.points + points_due(parts[..i].map(each => part_of(each, :line)), @park)

      @check_line(line)
    }
    :polygon => @check_polygon(coordinates)
    :polygons => for i, polygon in parts {
      invariant marks_in(@problems)
        == marks_in(old @problems) + marks_due(parts[..i].flat_map(each => rings_of(each)), @park)
      invariant tracks_structure(old @problems, @problems, parts[..i].all(each => is_polygon(each)))
      invariant @footprint.points
        == old @footprint.points + points_due(parts[..i].flat_map(each => rings_of(each)), @park)

      @check_polygon(polygon)
    }
  }
}

// How many arrays enclose each number, if there are only numbers and they're all equally deep.
fn uniform_depth(value: Value) -> Int? {
  claim if result is some(depth) { depth >= 0 and has_depth(value, depth) }

  if value.content is :number(_) { return 0 }
  :array(items) = value.content else return none
  depth = try uniform_depth(try items.first())
  if not items[1..].all(item => uniform_depth(item) == depth) { return none }
  depth.checked_add(1) else panic("the parser limits nesting")
}

fn Checker.check_line(edit self, line: Value) {
  claim marks_in(@problems) == marks_in(old @problems) + part_marks(part_of(line, :line), @park)
  claim tracks_structure(old @problems, @problems, is_line(line))
  claim @footprint.points == old @footprint.points + points_of(items_of(line), @park)

  items = @read_array(line, "a line") else return
  @check_length(line, "a line", items.size, min_line_positions)
  @check_edges(@check_positions(items), proof_only(items))
}

fn Checker.check_polygon(edit self, polygon: Value) {
  claim marks_in(@problems) == marks_in(old @problems) + marks_due(rings_of(polygon), @park)
  claim tracks_structure(old @problems, @problems, is_polygon(polygon))
  claim @footprint.points == old @footprint.points + points_due(rings_of(polygon), @park)

  rings = @read_array(polygon, "a polygon") else return
  for index, ring in rings {
    invariant marks_in(@problems)
      == marks_in(old @problems) + marks_due(rings_of(polygon)[..index], @park)
    invariant tracks_structure(old @problems, @problems, rings[..index].all(each => is_ring(each)))
    invariant @footprint.points
      == old @footprint.points + points_due(rings_of(polygon)[..index], @park)

    @check_ring(ring, if index == 0 { :outer } else { :hole })
  }
}

fn Checker.check_ring(edit self, ring: Value, role: Role) {
  claim marks_in(@problems)
    == marks_in(old @problems) + part_marks(part_of(ring, :ring(role)), @park)
  claim tracks_structure(old @problems, @problems, is_ring(ring))
  claim @footprint.points == old @footprint.points + points_of(items_of(ring), @park)

  items = @read_array(ring, "a ring") else return
  @check_length(ring, "a ring", items.size, min_ring_positions)
  vertices = @check_positions(items)
  @check_closure(vertices, proof_only(items))
  @check_edges(vertices, proof_only(items))
  direction = direction_of(vertices, role, proof_only(items), proof_only(@park))
  if direction_problem(ring.offset, role, direction) is some(problem) { @problems.push(problem) }
  @footprint.add_ring(vertices)
}

// Here and below, `items` are the values that the vertices were read from.
fn Checker.check_closure(edit self, vertices: [Vertex?], items: ProofOnly<[Value]>) {
  proved require are_read(vertices, items, @park)
  claim marks_in(@problems) == marks_in(old @problems) + closure_marks(items)
  claim tracks_structure(old @problems, @problems, true)

  // An end that can't be read is an error already.
  if vertices.first() is some(some(first)) and vertices.last() is some(some(last)) {
    if closure_problem(first.position, last.position) is some(problem) { @problems.push(problem) }
  }
}

fn Checker.check_edges(edit self, vertices: [Vertex?], items: ProofOnly<[Value]>) {
  proved require are_read(vertices, items, @park)
  claim marks_in(@problems) == marks_in(old @problems) + edge_marks(items, @park)
  claim tracks_structure(old @problems, @problems, true)

  for i in 1..vertices.size {
    invariant marks_in(@problems)
      == marks_in(old @problems) + edge_marks(items[..min(i, items.size)], @park)
    invariant tracks_structure(old @problems, @problems, true)

    (some(start), some(end)) = (vertices[i - 1], vertices[i]) else continue
    (some(a), some(b)) = (start.point, end.point) else continue
    if is_stretched(a, b) { @problems.push(stretched_edge(start.position, end.position)) }
    @footprint.add_edge(a, b)
  }
}

fn Checker.check_length(edit self, value: Value, subject: Str, count: Int, minimum: Int) {
  if count >= minimum { return }
  message = "{subject} needs at least {minimum} positions, but this has {count}"
  @add(value.offset, :too_few_positions, message)
}

// An item that isn't a position is none in the result.
fn Checker.check_positions(edit self, items: [Value]) -> List<Vertex?> {
  from items
  claim are_read(result, items, @park)
  claim marks_in(@problems) == marks_in(old @problems) + place_marks(items, @park)
  claim tracks_structure(old @problems, @problems, are_positions(items))
  claim @footprint.points == old @footprint.points + points_of(items, @park)

  var vertices = List<Vertex?>()
  vertices.reserve(items.size)
  @footprint.points.reserve(items.size)
  for i, item in items {
    invariant are_read(vertices, items[..i], @park)
      and marks_in(@problems) == marks_in(old @problems)
    invariant tracks_structure(old @problems, @problems, are_positions(items[..i]))
    invariant @footprint.points == old @footprint.points + points_of(items[..i], @park)

    vertices.push(@read_vertex(item))
  }

  // A whole trail is often swapped, so neighbors with the same fault make one problem.
  for i, vertex in vertices {
    invariant marks_in(@problems) == marks_in(old @problems) + place_marks(items[..i], @park)
    invariant tracks_structure(old @problems, @problems, are_positions(items))

    first = vertex else continue
    fault = first.fault else continue
    if i > 0 and vertices[i - 1]?.fault == fault { continue }
    count = vertices[i..].find_where(next => next?.fault != fault) else (vertices.size - i)
    @problems.push(fault.problem(first.position, count))
  }

  vertices
}

fn Checker.read_vertex(edit self, value: Value) -> Vertex? {
  from value
  claim is_read(result, value, @park)
  claim marks_in(@problems) == marks_in(old @problems)
  claim tracks_structure(old @problems, @problems, is_position(value))
  claim @footprint.points == old @footprint.points + points_of([value], @park)

  vertex = vertex_of(value, @park) else {
    @problems.push(malformed_position(value))
    return none
  }

  if vertex.position.length_problem() is some(problem) { @problems.push(problem) }
  if vertex.point is some(point) { @footprint.points.push(point) }
  vertex
}

fn Checker.read_array(edit self, value: Value, subject: Str) -> [Value]? {
  from value

  if value.content is :array(items) { return items }
  @problems.push(wrong_value(value, subject, "an array"))
  none
}

fn Checker.add(edit self, offset: Size, kind: Kind, take message: Text) {
  @problems.push(Problem { offset, kind, message })
}
