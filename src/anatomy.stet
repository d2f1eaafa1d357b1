// Where a map's positions, lines and rings are, in RFC 7946's terms. This is only for claims, and
// shares no code with the walk that it describes.
import ./coordinates { Shape }
import ./ring { Role }
import ./syntax { Value }

pub spec fn items_of(value: Value) -> [Value] {
  if value.content is :array(items) { items } else { [] }
}

pub spec fn is_position(value: Value) -> Bool {
  items_of(value).size >= 2 and every item in items_of(value) { item.content is :number(_) }
}

pub spec fn numbers_of(position: Value) -> [[u8]] {
  items_of(position).map(item => if item.content is :number(written) { written.bytes } else { [] })
}

pub type Form = points | line | ring(Role)

// Some positions that belong together. A feature that's split at the antimeridian has several
// parts. In a malformed map, `positions` may have values that aren't positions.
pub spec data Part { form: Form, offset: Size, positions: List<Value> }

pub spec fn part_of(array: Value, form: Form) -> Part {
  Part { form, offset: array.offset, positions: items_of(array) }
}

// The first ring is the outer one, and the rest are holes.
pub spec fn rings_of(polygon: Value) -> [Part] {
  rings = items_of(polygon)
  range_list(0, rings.size).map(i => part_of(rings[i], :ring(if i == 0 { :outer } else { :hole })))
}

pub spec fn parts_of_shape(coordinates: Value, shape: Shape) -> [Part] {
  match shape {
    :point => [Part { form: :points, offset: coordinates.offset, positions: [coordinates] }]
    :points => [part_of(coordinates, :points)]
    :line => [part_of(coordinates, :line)]
    :lines => items_of(coordinates).map(line => part_of(line, :line))
    :polygon => rings_of(coordinates)
    :polygons => items_of(coordinates).flat_map(polygon => rings_of(polygon))
  }
}
