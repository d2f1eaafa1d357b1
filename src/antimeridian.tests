import ./helpers { collection, feature, geometry, kinds, messages }
import ./validate { validate }

// These are the examples in section 3.1.9.
const split_line = "[[[170.0, 45.0], [180.0, 45.0]], [[-180.0, 45.0], [-170.0, 45.0]]]"
const west_part = "[[[180.0, 40.0], [180.0, 50.0], [170.0, 50.0], [170.0, 40.0], [180.0, 40.0]]]"

const east_part =
  "[[[-170.0, 40.0], [-170.0, 50.0], [-180.0, 50.0], [-180.0, 40.0], [-170.0, 40.0]]]"

test "a split feature is one valid feature" {
  shape = each(
    geometry("MultiLineString", split_line),
    geometry("MultiPolygon", "[{west_part}, {east_part}]"),
    geometry("MultiPoint", "[[179, 0], [-179, 0]]"),
  )
  report = validate(collection([feature(shape)]))
  expect report.findings == [] and report.feature_count == 1
}

test "each part of a split feature has its own direction" {
  backward = "[[[-170, 40], [-180, 40], [-180, 50], [-170, 50], [-170, 40]]]"
  report = validate(geometry("MultiPolygon", "[{west_part}, {backward}]"))
  expect report.findings.map(found => (found.problem.kind, found.place.path))
    == [(:backward_ring, "coordinates[1][0]")]
}

test "a line that crosses without a split is a warning" {
  expect messages(geometry("LineString", "[[179, 5], [-179, 5]]"))
    == "50: the edge from [179, 5] to [-179, 5] goes the long way around the globe: to cross the antimeridian, split it there"
  merged = geometry("LineString", "[[179, 5], [180, 5], [-180, 5], [-179, 5]]")
  expect kinds(merged) == [:unsplit_crossing] and validate(merged).passes()
}

test "a ring that crosses without a split isn't given the direction of its stretched shape" {
  ring = "[[[179, 0], [-179, 0], [-179, 1], [179, 1], [179, 0]]]"
  expect kinds(geometry("Polygon", ring)) == [:unsplit_crossing, :unsplit_crossing]
}

test "180 doesn't close a ring that starts at -180" {
  expect kinds(geometry("Polygon", "[[[-180, 0], [-179, 0], [-179, 1], [180, 0]]]"))
    == [:unclosed_ring, :unsplit_crossing]
}

test "the prime meridian, half the globe and a ring around a pole need no split" {
  expect kinds(geometry("LineString", "[[-1, 51], [1, 51], [-90, 0], [90, 0]]")) == []
  cap = "[[[-180, -90], [180, -90], [180, -80], [0, -80], [-180, -80], [-180, -90]]]"
  expect kinds(geometry("Polygon", cap)) == []
}

test "no edge is made up across a position that can't be placed" {
  expect kinds(geometry("LineString", "[[179, 0], [0, 100], [-179, 0]]")) == [:swapped]
}
