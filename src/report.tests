import ./helpers { collection, feature, geometry, geometry_collection }
import ./validate { validate }

fn printed(map: Str) -> Text {
  var lines = List<Text>()
  validate(map).each_line("map", line => lines.push(line))
  lines.join("\n")
}

test "problems come in the order of the file, each with its feature, line, column and path" {
  map = collection([
    feature("null"),
    `{"geometry": 1, "crs": 2, "type": "Feature", "id": 17, "properties": {"name": "Café"}}`,
    "null",
    `{"id": "é", "type": "Feature", "properties": null, "geometry": {"type": "Point"}}`,
  ])
  expect printed(map) == """
    map:3:14: error: feature 2 "Café" (id 17): a geometry must be an object, but this is a number [wrong-value]
        at features[1].geometry
    map:3:17: warning: feature 2 "Café" (id 17): "crs" is obsolete, and coordinates are always WGS 84 longitude and latitude [obsolete-crs]
        at features[1].crs
    map:4:1: error: feature 3: a feature must be an object, but this is null [wrong-value]
        at features[2]
    map:5:64: error: feature 4 (id "é"): this object has no "coordinates" [missing-member]
        at features[3].geometry
    map: failed: 4 features, 3 errors, 1 warning
    """
}

test "a problem outside every feature names none" {
  map = `{"type": "FeatureCollection", "features": [{"type": "Feature"}], "geometry": null}`
  expect validate(map).findings.map(found => found.problem.feature)
    == ["feature 1", "feature 1", none]
}

test "a name can't control the terminal, forge a line or swamp the report" {
  name = `\u001b[2J\nok\u202e` + "é".repeat(100)
  expect printed("\{\"type\": \"Feature\", \"properties\": \{\"name\": \"{name}\"}}") == """
    map:1:1: error: feature 1 "�[2J�ok�{"é".repeat(52)}…": this object has no "geometry" [missing-member]
    map: failed: 1 feature, 1 error, 0 warnings
    """
}

fn named(name: Str, shape: Str) -> Text {
  "\{\"type\": \"Feature\", \"properties\": \{\"name\": \"{name}\"}, \"geometry\": {shape}}"
}

test "when one map is pasted into another, a problem still names its own feature" {
  pasted = collection([named("Bench", "null"), named("Pond", "7")])
  expect printed(collection([pasted, named("Lawn", "7")])) == """
    map:2:10: error: a feature belongs here, but this is a FeatureCollection [wrong-type]
        at features[0].type
    map:4:65: error: feature 2 "Pond": a geometry must be an object, but this is a number [wrong-value]
        at features[0].features[1].geometry
    map:6:65: error: feature 3 "Lawn": a geometry must be an object, but this is a number [wrong-value]
        at features[1].geometry
    map: failed: 3 features, 3 errors, 0 warnings
    """
}

test "a feature that's in a GeometryCollection by mistake is still named" {
  report = validate(geometry_collection([named("Pond", "7")]))
  expect report.findings.map(found => found.problem.feature) == List.filled(2, `feature 1 "Pond"`)
  expect report.feature_count == 1
}

test "a trail that's been flattened into one position doesn't swamp the report" {
  numbers = List.filled(1_000, "47.6, -122.3").join(", ")
  expect printed(geometry("Point", "[{numbers}]")) == """
    map:1:34: warning: a position should have at most 3 numbers, but this has 2000 [long-position]
        at coordinates
    map:1:34: error: [47.6, -122.3, 47.6, -122.3, …] looks swapped: its latitude is impossible, and longitude goes first [swapped]
        at coordinates
    map: failed: 0 features, 1 error, 1 warning
    """
}
