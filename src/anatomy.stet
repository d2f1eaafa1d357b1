// Where a map's positions, lines and rings are, in RFC 7946's terms. This is only for claims, and
// shares no code with the walk that it describes.
import ./coordinates { Shape }
import ./ring { Role }
import ./syntax { Value }

// This is how a proof knows that a walk down the tree ends.
pub spec fn value_count(value: Value) -> Int {
  opaque

  claim result > 0

  match value.content {
    :array(items) => 1 + items.sum(item => value_count(item))
    :object(members) => 1 + members.sum(member => value_count(member.value))
    else => 1
  }
}

pub spec fn items_of(value: Value) -> [Value] {
  claim result.sum(item => value_count(item)) < value_count(value)

  if value.content is :array(items) { items } else { [] }
}

pub spec fn is_position(value: Value) -> Bool {
  items_of(value).size >= 2 and every item in items_of(value) { item.content is :number(_) }
}

pub spec fn numbers_of(position: Value) -> [[u8]] {
  items_of(position).map(item => if item.content is :number(written) { written.bytes } else { [] })
}

pub type Form = points | line | ring(Role)

// Some positions that belong together. A feature that's split at the antimeridian has several
// parts. In a malformed map, `positions` may have values that aren't positions.
pub spec data Part { form: Form, offset: Size, positions: List<Value> }

pub spec fn part_of(array: Value, form: Form) -> Part {
  Part { form, offset: array.offset, positions: items_of(array) }
}

// The first ring is the outer one, and the rest are holes.
pub spec fn rings_of(polygon: Value) -> [Part] {
  rings = items_of(polygon)
  range_list(0, rings.size).map(i => part_of(rings[i], :ring(if i == 0 { :outer } else { :hole })))
}

pub spec fn parts_of_shape(coordinates: Value, shape: Shape) -> [Part] {
  match shape {
    :point => [Part { form: :points, offset: coordinates.offset, positions: [coordinates] }]
    :points => [part_of(coordinates, :points)]
    :line => [part_of(coordinates, :line)]
    :lines => items_of(coordinates).map(line => part_of(line, :line))
    :polygon => rings_of(coordinates)
    :polygons => items_of(coordinates).flat_map(polygon => rings_of(polygon))
  }
}

// If an object repeats a name, the last counts.
pub spec fn member_of(object: Value, name: [u8]) -> Value? {
  claim if result is some(value) { value_count(value) < value_count(object) }

  :object(members) = object.content else return none
  members[try members.find_last_where(member => member.name == name)].value
}

// An object is still looked into if its type is in the wrong case, which is an error of its own.
pub spec fn is_a(object: Value, title: [u8]) -> Bool {
  member_of(object, "type") is some(value)
    and value.content is :string(written)
    and title.equals_no_case_ascii(written)
}

pub spec fn shape_of(geometry: Value) -> Shape? {
  if is_a(geometry, "Point") { return :point }
  if is_a(geometry, "MultiPoint") { return :points }
  if is_a(geometry, "LineString") { return :line }
  if is_a(geometry, "MultiLineString") { return :lines }
  if is_a(geometry, "Polygon") { return :polygon }
  if is_a(geometry, "MultiPolygon") { :polygons } else { none }
}

// All the parts in an object, at any depth. One that's in a list of features and has no type is
// taken for a Feature.
pub spec fn parts_in(object: Value, is_listed_feature: Bool) -> [Part] {
  decreases 2 * value_count(object)

  if is_a(object, "FeatureCollection") {
    features = member_of(object, "features") else return []
    parts_in_all(items_of(features), true)
  } else if is_a(object, "GeometryCollection") {
    geometries = member_of(object, "geometries") else return []
    parts_in_all(items_of(geometries), false)
  } else if is_a(object, "Feature") or (is_listed_feature and member_of(object, "type") is none) {
    geometry = member_of(object, "geometry") else return []
    parts_in(geometry, false)
  } else if shape_of(object) is some(shape) and member_of(object, "coordinates") is some(value) {
    parts_of_shape(value, shape)
  } else {
    []
  }
}

pub spec fn parts_in_all(objects: [Value], are_features: Bool) -> [Part] {
  decreases 2 * objects.sum(object => value_count(object)) + 1

  last = objects.last() else return []
  parts_in_all(objects[..objects.size - 1], are_features) + parts_in(last, are_features)
}
