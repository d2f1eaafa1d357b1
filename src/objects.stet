// Checks GeoJSON's objects and their members (RFC 7946, sections 3 and 7).
import ./anatomy { is_a, items_of, member_of, parts_in, parts_in_all, parts_of_shape }
import ./bbox { bbox_problem }
import ./bounds { Bounds }
import ./coordinates { Shape }
import ./extent { Footprint }
import ./marks { marks_due, marks_in, points_due }
import ./problem { Kind, Problem, excerpt, wrong_value }
import ./structure {
  are_sound, family_of, has_id_and_properties, has_right_names, has_right_type, has_shape,
  has_structure_error, is_sound, tracks_structure,
}
import ./syntax { Member, Value }

pub type Family = geometry | feature | feature_collection

table ObjectType      | title: Str           | family: Family {
  point               | "Point"              | :geometry
  multi_point         | "MultiPoint"         | :geometry
  line_string         | "LineString"         | :geometry
  multi_line_string   | "MultiLineString"    | :geometry
  polygon             | "Polygon"            | :geometry
  multi_polygon       | "MultiPolygon"       | :geometry
  geometry_collection | "GeometryCollection" | :geometry
  feature             | "Feature"            | :feature
  feature_collection  | "FeatureCollection"  | :feature_collection
}

// Where an object stands, which decides the family that it must belong to.
table Slot           | subject: Str | family: Family? {
  top                | "a map"      | none
  feature            | "a feature"  | :feature
  geometry           | "a geometry" | :geometry
  collected_geometry | "a geometry" | :geometry
}

// The only family that may have a member of this name (section 7.1).
table owner_of(name: Str) -> Family? {
  "coordinates" or "geometries" => :geometry
  "geometry" or "properties"    => :feature
  "features"                    => :feature_collection
  else                          => none
}

// Any other member is foreign (section 6.1), and isn't looked at.
fn is_defined(name: Str) -> Bool { name is "type" | "id" | "bbox" or owner_of(name) is not none }

// What a feature is known by. `name` is its property of that name.
pub data Feature { number: Int, name: read Value?, id: read Value? }

// A geometry whose coordinates have a problem, and the feature that it's in, if any.
pub data Flawed { coordinates: read Value, shape: Shape, feature: Feature? = none }

// `flawed` is in the order of the file.
pub data Checked {
  problems: List<Problem>,
  feature_count: Int,
  flawed: List<Flawed>,
  footprint: Footprint,
  has_other_crs: Bool,  // whether any crs that was warned of may not be WGS 84
}

type Checker {
  park: Bounds?,
  problems: List<Problem> = [],
  feature_count: Int = 0,
  flawed: List<Flawed> = [],
  footprint: Footprint = Footprint {},  // an object's points are the last when it's finished
  has_other_crs: Bool = false,
}

// How many of each the walk had found at some moment.
data Progress { features: Int, problems: Size, flawed: Size }

fn Checker.progress(self) -> Progress {
  Progress { features: @feature_count, problems: @problems.size, flawed: @flawed.size }
}

pub fn check(root: Value, park: Bounds?) -> Checked {
  claim marks_in(result.problems) == marks_due(parts_in(root, false), park)
  claim has_structure_error(result.problems) == not is_sound(root, none)
  claim result.footprint.points == points_due(parts_in(root, false), park)

  var checker = Checker { park }
  start = checker.progress()
  if is_feature(checker.check_object(root, :top), :top) { checker.finish_feature(root, start) }

  Checked {
    problems: checker.problems,
    feature_count: checker.feature_count,
    flawed: checker.flawed,
    footprint: checker.footprint,
    has_other_crs: checker.has_other_crs,
  }
}

// Returns the type that the object was checked as.
fn Checker.check_object(edit self, object: Value, slot: Slot) -> ObjectType? {
  from object

  claim marks_in(@problems)
    == marks_in(old @problems) + marks_due(parts_in(object, slot is :feature), @park)
  claim tracks_structure(old @problems, @problems, is_sound(object, slot.family))
  claim @footprint.points
    == old @footprint.points + points_due(parts_in(object, slot is :feature), @park)
  claim @problems.size >= old @problems.size and @flawed.size >= old @flawed.size

  :object(members) = object.content else {
    @problems.push(wrong_value(object, slot.subject, "an object"))
    return none
  }

  object_type = try @read_type(object, slot)
  @check_names(members, object_type)
  first_point = @footprint.points.size
  match object_type {
    :feature_collection => @check_collection(object, "features", :feature)
    :geometry_collection => @check_collection(object, "geometries", :collected_geometry)
    :feature => @check_feature(object)
    :point => @check_coordinates(object, :point)
    :multi_point => @check_coordinates(object, :points)
    :line_string => @check_coordinates(object, :line)
    :multi_line_string => @check_coordinates(object, :lines)
    :polygon => @check_coordinates(object, :polygon)
    :multi_polygon => @check_coordinates(object, :polygons)
  }

  if object.get("bbox") is some(bbox) {
    points = @footprint.points[first_point..]
    if bbox_problem(bbox, points) is some(problem) { @problems.push(problem) }
  }

  object_type
}

// A type that's misplaced or in the wrong case is reported but still returned, so that the
// technician learns of the object's other problems in the same run.
fn Checker.read_type(edit self, object: Value, slot: Slot) -> ObjectType? {
  claim every known: ObjectType {
    (result == known)
      == (is_a(object, known.title)
        or (known is :feature and slot is :feature and member_of(object, "type") is none))
  }

  claim tracks_structure(old @problems, @problems, has_right_type(object, slot.family))
  claim if family_of(object) is some(family) { result is some(known) and known.family == family }

  claim marks_in(@problems) == marks_in(old @problems)

  value = @required(object, "type") else return if slot is :feature { :feature } else { none }
  :string(written) = value.content else {
    @problems.push(wrong_value(value, `"type"`, "a string"))
    return none
  }

  found = ObjectType.all.first_where(known => known.title.equals_no_case_ascii(written)) else {
    @add(value.offset, :wrong_type, "\"{excerpt(written)}\" isn't a GeoJSON type")
    return none
  }

  if written != found.title {
    @add(value.offset, :wrong_type, "\"{written}\" must be written \"{found.title}\"")
  }

  if slot.family is some(family) and family != found.family {
    @add(value.offset, :wrong_type, "{slot.subject} belongs here, but this is a {found.title}")
  }

  if slot is :collected_geometry and found is :geometry_collection {
    @add(value.offset, :nested_collection, "a GeometryCollection shouldn't be inside another")
  }

  found
}

fn Checker.check_names(edit self, members: [Member], object_type: ObjectType) {
  claim marks_in(@problems) == marks_in(old @problems)
  claim tracks_structure(old @problems, @problems, has_right_names(members, object_type.family))

  var seen = Set<Text>()
  for i, member in members {
    invariant every known: Text {
      seen.has(known) == (is_defined(known) and members[..i].any(each => each.name == known))
    }

    invariant tracks_structure(
      old @problems,
      @problems,
      has_right_names(members[..i], object_type.family),
    )

    name = member.name
    if name == "crs" {
      message = `"crs" is obsolete, and coordinates are always WGS 84 longitude and latitude`
      @add(member.offset, :obsolete_crs, message)
      if not is_null_or_wgs84(member.value) { @has_other_crs = true }
    }

    if not is_defined(name) { continue }
    if owner_of(name) is some(owner) and owner != object_type.family {
      @add(member.offset, :forbidden_member, "a {object_type.title} can't have \"{name}\"")
    }

    // This is an error because the earlier value goes unchecked, and some programs would use it.
    if seen.has(name) {
      @add(member.offset, :repeated_member, "\"{name}\" is repeated, and only the last is checked")
    }

    seen.add(name)
  }
}

fn is_null_or_wgs84(crs: Value) -> Bool {
  if crs.content is :null { return true }
  name = crs.get("properties")?.get("name") else return false
  name.content is :string(text) and (text.ends_with("CRS84") or text.ends_with(":4326"))
}

fn Checker.check_collection(edit self, object: Value, name: Str, slot: Slot) {
  from object

  claim marks_in(@problems)
    == marks_in(old @problems)
      + if member_of(object, name) is some(list) {
        marks_due(parts_in_all(items_of(list), slot is :feature), @park)
      } else {
        []
      }

  claim @problems.size >= old @problems.size and @flawed.size >= old @flawed.size

  claim tracks_structure(
    old @problems,
    @problems,
    member_of(object, name) is some(list)
      and list.content is :array(items)
      and are_sound(items, slot.family),
  )

  claim @footprint.points
    == old @footprint.points
      + if member_of(object, name) is some(list) {
        points_due(parts_in_all(items_of(list), slot is :feature), @park)
      } else {
        []
      }

  list = @required(object, name) else return
  :array(items) =
    list.content else return @problems.push(wrong_value(list, "\"{name}\"", "an array"))

  for index, item in items {
    invariant marks_in(@problems)
      == marks_in(old @problems) + marks_due(parts_in_all(items[..index], slot is :feature), @park)
    invariant tracks_structure(old @problems, @problems, are_sound(items[..index], slot.family))
    invariant @footprint.points
      == old @footprint.points + points_due(parts_in_all(items[..index], slot is :feature), @park)

    start = @progress()
    if is_feature(@check_object(item, slot), slot) { @finish_feature(item, start) }
  }
}

// Whether the report calls an object a feature. A FeatureCollection never is one, so that the
// features in it keep their names.
table is_feature(checked_as: ObjectType?, slot: Slot) -> Bool {
  some(:feature)            | _        => true
  some(:feature_collection) | _        => false
  _                         | :feature => true
  _                         | _        => false
}

// Counts the feature, and names it in the problems and geometries that were found since its start.
fn Checker.finish_feature(edit self, object: Value, start: Progress) {
  from object
  require start.problems <= @problems.size, start.flawed <= @flawed.size
  claim marks_in(@problems) == marks_in(old @problems)
  claim tracks_structure(old @problems, @problems, true)

  @feature_count = start.features  // One that's misplaced inside this one is just part of it.
  @feature_count += 1
  if @problems.size == start.problems { return }

  name = object.get("properties")?.get("name")
  feature = Feature { number: @feature_count, name, id: object.get("id") }
  label = feature.label()
  for edit problem in @problems[start.problems..] { problem.feature = label }
  for edit geometry in @flawed[start.flawed..] { geometry.feature = feature }
}

// For example: feature 3 "Duck pond" (id 17)
pub fn Feature.label(self) -> Text {
  var label = "feature {@number}"
  if @name is some(name) and name.content is :string(text) { label.add(" \"{excerpt(text)}\"") }
  if @id is some(id) {
    if id.content is :string(text) { label.add(" (id \"{excerpt(text)}\")") }
    if id.content is :number(written) { label.add(" (id {excerpt(written)})") }
  }

  label
}

fn Checker.check_feature(edit self, feature: Value) {
  from feature

  claim marks_in(@problems)
    == marks_in(old @problems)
      + if member_of(feature, "geometry") is some(geometry) {
        marks_due(parts_in(geometry, false), @park)
      } else {
        []
      }

  claim @problems.size >= old @problems.size and @flawed.size >= old @flawed.size

  claim tracks_structure(
    old @problems,
    @problems,
    has_id_and_properties(feature)
      and member_of(feature, "geometry") is some(geometry)
      and (geometry.content is :null or is_sound(geometry, :geometry)),
  )

  claim @footprint.points
    == old @footprint.points
      + if member_of(feature, "geometry") is some(geometry) {
        points_due(parts_in(geometry, false), @park)
      } else {
        []
      }

  if feature.get("id") is some(id) and id.content is not :string(_) | :number(_) {
    @problems.push(wrong_value(id, `"id"`, "a string or a number"))
  }

  if @required(feature, "properties") is some(properties) {
    if properties.content is not :object(_) | :null {
      @problems.push(wrong_value(properties, `"properties"`, "an object or null"))
    }
  }

  if @required(feature, "geometry") is some(geometry) and geometry.content is not :null {
    _ = @check_object(geometry, :geometry)
  }
}

fn Checker.check_coordinates(edit self, geometry: Value, shape: Shape) {
  from geometry

  claim marks_in(@problems)
    == marks_in(old @problems)
      + if member_of(geometry, "coordinates") is some(value) {
        marks_due(parts_of_shape(value, shape), @park)
      } else {
        []
      }

  claim tracks_structure(
    old @problems,
    @problems,
    member_of(geometry, "coordinates") is some(value) and has_shape(value, shape),
  )

  claim @footprint.points
    == old @footprint.points
      + if member_of(geometry, "coordinates") is some(value) {
        points_due(parts_of_shape(value, shape), @park)
      } else {
        []
      }

  value = @required(geometry, "coordinates") else return
  checked = coordinates.check(value, shape, @park)
  if not checked.problems.is_empty() { @flawed.push(Flawed { coordinates: value, shape }) }
  @problems.append(checked.problems)
  @footprint.append(checked.footprint)
}

// Reports the member if it's missing.
fn Checker.required(edit self, object: Value, name: Str) -> read Value? {
  from object
  claim identical(result, member_of(object, name))
  claim marks_in(@problems) == marks_in(old @problems)
  claim tracks_structure(old @problems, @problems, result is not none)

  value = object.get(name)
  if value is none {
    @add(object.offset, :missing_member, "this object has no \"{name}\"")
  }

  value
}

fn Checker.add(edit self, offset: Size, kind: Kind, take message: Text) {
  @problems.push(Problem { offset, kind, message })
}
