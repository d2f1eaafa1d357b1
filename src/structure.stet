// What RFC 7946 asks of a map's structure, whatever its positions are. This is only for claims, and
// shares no code with the walk that it describes.
import ./anatomy { is_position, items_of }
import ./coordinates { Shape }
import ./marks { is_marked }
import ./problem { Problem }
import ./syntax { Value }

// Marks account for every other error.
pub spec fn is_structure_error(problem: Problem) -> Bool {
  problem.kind.severity is :error and not is_marked(problem.kind)
}

pub spec fn has_structure_error(problems: [Problem]) -> Bool {
  problems.any(problem => is_structure_error(problem))
}

// A step that took the problems from `before` to `after` added an error of structure just if what
// it looked at is unsound.
pub spec fn tracks_structure(before: [Problem], after: [Problem], is_sound: Bool) -> Bool {
  has_structure_error(after) == (has_structure_error(before) or not is_sound)
}

pub spec fn are_positions(values: [Value]) -> Bool { values.all(value => is_position(value)) }

pub spec fn is_line(value: Value) -> Bool {
  items_of(value).size >= 2 and are_positions(items_of(value))
}

pub spec fn is_ring(value: Value) -> Bool {
  items_of(value).size >= 4 and are_positions(items_of(value))
}

pub spec fn is_polygon(value: Value) -> Bool {
  value.content is :array(rings) and rings.all(ring => is_ring(ring))
}

pub spec fn has_shape(coordinates: Value, shape: Shape) -> Bool {
  :array(items) = coordinates.content else return false
  items.size == 0 or match shape {
    :point => is_position(coordinates)
    :points => are_positions(items)
    :line => is_line(coordinates)
    :lines => items.all(line => is_line(line))
    :polygon => is_polygon(coordinates)
    :polygons => items.all(polygon => is_polygon(polygon))
  }
}
