import ./helpers { collection, feature, geometry, geometry_collection, kinds, messages }
import ./validate { validate }

const bench = geometry("Point", "[1, 2]")

test "any GeoJSON object may be the whole map" {
  expect kinds(bench) == []
  expect kinds(feature(bench)) == []
  expect kinds(collection([])) == []
  expect kinds(collection([feature("null"), feature(geometry_collection([bench]))])) == []
  expect messages("[]") == "1: a map must be an object, but this is an array"
}

test "the type must be one of the nine, spelled exactly" {
  expect messages(`{}`) == `1: this object has no "type"`
  expect messages(`{"type": 7}`) == `10: "type" must be a string, but this is a number`
  expect messages(`{"type": "Circle"}`) == `10: "Circle" isn't a GeoJSON type`
  expect messages(geometry("point", "[1, 2]")) == `10: "point" must be written "Point"`
}

test "an object must be of the sort that belongs where it is" {
  expect messages(collection([bench])) == "10: a feature belongs here, but this is a Point"
  expect messages(collection(["null"])) == "1: a feature must be an object, but this is null"
  expect kinds(feature(feature(bench))) == [:wrong_type]
  expect kinds(feature("false")) == [:wrong_value]
  expect kinds(geometry_collection([feature(bench)])) == [:wrong_type]
  expect kinds(geometry_collection(["null"])) == [:wrong_value]
  expect kinds(geometry_collection([geometry_collection([bench])])) == [:nested_collection]
}

test "an object with a bad type is still checked, where it's plain what was meant" {
  expect kinds(`{"type": "POINT"}`) == [:missing_member, :wrong_type]
  expect kinds(collection([`{"properties": 1, "geometry": null}`]))
    == [:missing_member, :wrong_value]
}

test "each type has its required members" {
  expect messages(`{"type": "Feature"}`)
    == "1: this object has no \"properties\"\n1: this object has no \"geometry\""
  expect messages(`{"type": "FeatureCollection"}`) == `1: this object has no "features"`
  expect messages(`{"type": "GeometryCollection"}`) == `1: this object has no "geometries"`
  expect messages(`{"type": "Polygon"}`) == `1: this object has no "coordinates"`
  expect kinds(`{"type": "FeatureCollection", "features": {}}`) == [:wrong_value]
}

fn feature_with(member: Str) -> Text {
  "\{{member}, \"type\": \"Feature\", \"properties\": \{}, \"geometry\": null}"
}

test "an id is a string or a number" {
  expect kinds(feature_with(each(`"id": 7`, `"id": "b7"`))) == []
  expect kinds(feature_with(each(`"id": null`, `"id": [7]`))) == [:wrong_value]
}

test "a member that defines another type is forbidden" {
  expect messages(feature_with(`"coordinates": []`)) == `2: a Feature can't have "coordinates"`
  expect kinds(feature_with(each(`"geometries": []`, `"features": []`))) == [:forbidden_member]
  expect kinds(`{"type": "Point", "coordinates": [1, 2], "properties": {}}`) == [:forbidden_member]
  expect kinds(`{"type": "FeatureCollection", "features": [], "geometry": null}`)
    == [:forbidden_member]
}

test "foreign members are left alone, apart from crs" {
  expect kinds(feature_with(`"centerline": {"type": "Polygon"}, "centerline": 1`)) == []
  expect kinds(feature_with(`"crs": {}`)) == [:obsolete_crs]
}

test "one geometry's member is foreign to another" {
  expect kinds(`{"type": "Point", "coordinates": [1, 2], "geometries": [7]}`) == []
  expect kinds(`{"type": "GeometryCollection", "geometries": [], "coordinates": [1, 100]}`) == []
}

test "a repeated member can't hide a problem" {
  expect kinds(feature_with(`"geometry": {"type": "Polygon"}`)) == [:repeated_member]
  expect kinds(feature_with(`"\u0074ype": "Point"`)) == [:repeated_member]
}

test "the deepest map that can be read can be checked" {
  var map = geometry("Point", "[]")
  for _ in 0..255 { map = geometry_collection([map]) }
  expect kinds(map) == List.filled(254, Kind.nested_collection)
}

// Objects inside one another, whether they belong there or not.
type Nest = bench | feature(Nest) | features(List<Nest>) | geometries(List<Nest>)

// Each object begins a line and has a problem on it. `owners` has the feature that each line is in.
type NestedMap { text: Text = "", owners: List<Text?> = [], feature_count: Int = 0 }

fn NestedMap.add(edit self, nest: Nest, around: Text?, is_listed: Bool) {
  id = @owners.size
  var owner = around
  if around is none and (nest is :feature(_) or (is_listed and nest is not :features(_))) {
    @feature_count += 1
    owner = "feature {@feature_count} (id {id})"
  }

  @text.add("{if id > 0 { "\n" } else { "" }}\{\"crs\": null, \"id\": {id}, \"type\": ")
  @owners.push(owner)
  match nest {
    :bench => @text.add(`"Point", "coordinates": [1, 2]`)
    :feature(inner) => {
      @text.add(`"Feature", "properties": null, "geometry": `)
      @add(inner, owner, is_listed: false)
    }
    :features(items) => {
      @text.add(`"FeatureCollection", "features": `)
      @add_all(items, owner, are_listed: true)
    }
    :geometries(items) => {
      @text.add(`"GeometryCollection", "geometries": `)
      @add_all(items, owner, are_listed: false)
    }
  }

  @text.add("}")
}

fn NestedMap.add_all(edit self, items: [Nest], around: Text?, are_listed: Bool) {
  @text.add("[")
  for i, item in items {
    if i > 0 { @text.add(",") }
    @add(item, around, is_listed: are_listed)
  }

  @text.add("]")
}

test "however objects are nested, each problem names the feature that it's in" (nest: Nest) {
  var map = NestedMap {}
  map.add(nest, none, is_listed: false)
  report = validate(map.text)
  expect report.findings.count(found => found.problem.kind is :obsolete_crs) == map.owners.size
  for found in report.findings {
    expect found.problem.feature == map.owners[found.place.line - 1]
  }

  expect report.feature_count == map.feature_count
}
