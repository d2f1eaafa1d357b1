// What RFC 7946 asks of a map's structure, whatever its positions are. This is only for claims, and
// shares no code with the walk that it describes.
import ./anatomy { is_a, is_position, items_of, member_of, numbers_of, shape_of, value_count }
import ./bounds { are_edges }
import ./coordinates { Shape }
import ./marks { is_marked }
import ./objects { Family }
import ./problem { Problem }
import ./syntax { Member, Value }

// Marks account for every other error.
pub spec fn is_structure_error(problem: Problem) -> Bool {
  problem.kind.severity is :error and not is_marked(problem.kind)
}

pub spec fn has_structure_error(problems: [Problem]) -> Bool {
  problems.any(problem => is_structure_error(problem))
}

// A step that took the problems from `before` to `after` added an error of structure just if what
// it looked at isn't right.
pub spec fn tracks_structure(before: [Problem], after: [Problem], is_right: Bool) -> Bool {
  has_structure_error(after) == (has_structure_error(before) or not is_right)
}

pub spec fn are_positions(values: [Value]) -> Bool { values.all(value => is_position(value)) }

pub spec fn is_line(value: Value) -> Bool {
  items_of(value).size >= 2 and are_positions(items_of(value))
}

pub spec fn is_ring(value: Value) -> Bool {
  items_of(value).size >= 4 and are_positions(items_of(value))
}

pub spec fn is_polygon(value: Value) -> Bool {
  value.content is :array(rings) and rings.all(ring => is_ring(ring))
}

pub spec fn has_shape(coordinates: Value, shape: Shape) -> Bool {
  :array(items) = coordinates.content else return false
  items.size == 0 or match shape {
    :point => is_position(coordinates)
    :points => are_positions(items)
    :line => is_line(coordinates)
    :lines => items.all(line => is_line(line))
    :polygon => is_polygon(coordinates)
    :polygons => items.all(polygon => is_polygon(polygon))
  }
}

pub spec fn is_bbox(value: Value) -> Bool {
  numbers = numbers_of(value)
  half = numbers.size / 2
  is_position(value)
    and numbers.size >= 4
    and numbers.size % 2 == 0
    and are_edges([numbers[0], numbers[1], numbers[half], numbers[half + 1]])
}

// The sort of object whose type is written exactly so.
pub spec fn family_of(object: Value) -> Family? {
  value = try member_of(object, "type")
  :string(title) = value.content else return none
  if title == "FeatureCollection" { return :feature_collection }
  if title == "Feature" { return :feature }
  is_geometry = title == "Point"
    or title == "MultiPoint"
    or title == "LineString"
    or title == "MultiLineString"
    or title == "Polygon"
    or title == "MultiPolygon"
    or title == "GeometryCollection"
  if is_geometry { :geometry } else { none }
}

// `wanted` is none at the top of a map, where any object may stand.
pub spec fn has_right_type(object: Value, wanted: Family?) -> Bool {
  family_of(object) is not none and (wanted is none or family_of(object) == wanted)
}

// Section 7.1 keeps these names for one sort of object.
spec fn reserved_for(name: [u8]) -> Family? {
  if name == "coordinates" or name == "geometries" { return :geometry }
  if name == "geometry" or name == "properties" { return :feature }
  if name == "features" { :feature_collection } else { none }
}

// None of GeoJSON's own names is misplaced or repeated.
pub spec fn has_right_names(members: [Member], family: Family) -> Bool {
  last = members.last() else return true
  earlier = members[..members.size - 1]
  owner = reserved_for(last.name)
  is_own = owner is not none or last.name == "type" or last.name == "id" or last.name == "bbox"
  has_right_names(earlier, family)
    and (owner is none or owner == family)
    and not (is_own and earlier.any(member => member.name == last.name))
}

pub spec fn has_id_and_properties(feature: Value) -> Bool {
  member_of(feature, "id")?.content is none | some(:string(_) | :number(_))
    and member_of(feature, "properties")?.content is some(:object(_) | :null)
}

pub spec fn is_sound(object: Value, wanted: Family?) -> Bool {
  decreases 2 * value_count(object)

  :object(members) = object.content else return false
  family = family_of(object) else return false
  if not (has_right_type(object, wanted) and has_right_names(members, family)) { return false }
  if member_of(object, "bbox") is some(bbox) and not is_bbox(bbox) { return false }
  if is_a(object, "FeatureCollection") {
    list = member_of(object, "features") else return false
    list.content is :array(_) and are_sound(items_of(list), :feature)
  } else if is_a(object, "GeometryCollection") {
    list = member_of(object, "geometries") else return false
    list.content is :array(_) and are_sound(items_of(list), :geometry)
  } else if is_a(object, "Feature") {
    geometry = member_of(object, "geometry") else return false
    has_id_and_properties(object) and (geometry.content is :null or is_sound(geometry, :geometry))
  } else {
    shape_of(object) is some(shape)
      and member_of(object, "coordinates") is some(value)
      and has_shape(value, shape)
  }
}

pub spec fn are_sound(objects: [Value], wanted: Family?) -> Bool {
  decreases 2 * objects.sum(object => value_count(object)) + 1

  last = objects.last() else return true
  are_sound(objects[..objects.size - 1], wanted) and is_sound(last, wanted)
}
