// Judges one position. The check and the repair both go by this.
import ./anatomy { is_position, numbers_of }
import ./bounds { Bounds }
import ./globe { Point, point_at, read_angle }
import ./marks { fault_of, point_of, points_of }
import ./order { Fault, judge }
import ./position { Position, position_of }
import ./syntax { Value }

// A position, and what's wrong with where it is. `point` is none if it's swapped or out of range,
// so that one mistake doesn't lead to false reports about the shape.
pub data Vertex { position: Position, fault: Fault?, point: Point? }

// Returns none if the value isn't a position. It's inline because the check calls it for each one.
pub inline fn vertex_of(value: Value, park: Bounds?) -> Vertex? {
  from value
  claim is_read(result, value, park)

  position = try position_of(value)
  (first, second) = (read_angle(position.numbers[0]), read_angle(position.numbers[1]))
  fault = judge(first, second, park)
  point = if fault?.kind == :swapped { none } else { point_at(first, second) }
  Vertex { position, fault, point }
}

pub spec fn is_read(vertex: Vertex?, value: Value, park: Bounds?) -> Bool {
  (vertex is not none) == is_position(value)
    and vertex?.fault == fault_of(value, park)
    and vertex?.point == point_of(value, park)
    and if vertex is some(found) {
      found.position.offset == value.offset and found.position.numbers == numbers_of(value)
    } else {
      true
    }
}

pub spec fn are_read(vertices: [Vertex?], values: [Value], park: Bounds?) -> Bool {
  vertices.size == values.size
    and every i in 0..values.size { is_read(vertices[i], values[i], park) }
}

pub proof fn points_are_read(vertices: [Vertex?], values: [Value], park: Bounds?) {
  require are_read(vertices, values, park)

  claim vertices.filter_map(vertex => vertex?.point) == points_of(values, park)

  if values.size > 0 {
    points_are_read(vertices[..values.size - 1], values[..values.size - 1], park)
  }
}
