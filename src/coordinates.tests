import ./helpers { geometry, kinds, messages }

const square = "[[0, 0], [4, 0], [4, 4], [0, 4], [0, 0]]"

table Sample | title: Str        | coordinates: Text {
  point      | "Point"           | "[1, 2]"
  points     | "MultiPoint"      | "[[1, 2], [3, 4, 120.5]]"
  line       | "LineString"      | "[[1, 2], [3, 4]]"
  lines      | "MultiLineString" | "[[[1, 2], [3, 4]], [[5, 6], [7, 8]]]"
  polygon    | "Polygon"         | "[{square}]"
  polygons   | "MultiPolygon"    | "[[{square}], [{square}]]"
}

test "each type takes its own shape of array, or an empty one" (sample: Sample) {
  expect kinds(geometry(sample.title, sample.coordinates)) == []
  expect kinds(geometry(sample.title, "[]")) == []
  expect kinds(geometry(sample.title, each("null", "1", `"1, 2"`, `{}`))) == [:wrong_value]
}

test "a missing or extra pair of brackets is one problem" (sample: Sample) {
  expect kinds(geometry(sample.title, "[{sample.coordinates}]")) == [:wrong_nesting]
  expect messages(geometry("Polygon", square))
    == "36: these arrays are nested 2 deep, but this type needs [[[x, y], …], …]"
}

test "a position is two or three numbers" {
  expect kinds(geometry("Point", "[1]")) == [:short_position]
  expect kinds(geometry("Point", "[1, 2, 3, 4]")) == [:long_position]
  expect messages(geometry("Point", `[1, "2"]`))
    == "38: a coordinate must be a number, but this is a string"
  expect kinds(geometry("MultiPoint", "[[], [1, 2], 3, [1, 2, null]]"))
    == [:short_position, :wrong_value, :wrong_value]
}

test "a line has two positions or more, and a ring four" {
  expect messages(geometry("LineString", "[[1, 2]]"))
    == "39: a line needs at least 2 positions, but this has 1"
  expect kinds(geometry("MultiLineString", "[[], [[1, 2], [3, 4]], 5]"))
    == [:too_few_positions, :wrong_value]
  expect messages(geometry("Polygon", "[[[0, 0], [1, 1], [0, 0]]]"))
    == "37: a ring needs at least 4 positions, but this has 3"
  expect kinds(geometry("Polygon", "[[[0, 0], [1, 0], [1, 1], [0, 0]]]")) == []
  expect kinds(geometry("MultiPolygon", "[[{square}, []], null, [null]]"))
    == [:too_few_positions, :wrong_value, :wrong_value]
}
