import ./helpers { collection, feature, geometry, kinds, messages }

fn with_bbox(bbox: Str, object: Str) -> Text { "\{\"bbox\": {bbox}, {object[1..]}" }

const trail = geometry("LineString", "[[1, 2], [3, 4]]")

test "a bbox is two corners, southwest first" {
  expect kinds(with_bbox(each("[1, 2, 3, 4]", "[1, 2, -100, 3, 4, 250]"), trail)) == []
  expect kinds(with_bbox(each("null", `[1, 2, 3, "4"]`), trail)) == [:wrong_value]
  expect kinds(with_bbox(each("[]", "[1, 2]", "[1, 2, 3, 4, 5]"), trail)) == [:bad_bbox]
  expect kinds(with_bbox(each("[1, 2, 3, 91]", "[-181, 2, 3, 4]"), trail)) == [:bad_bbox]
  expect messages(with_bbox("[1, 4, 3, 2]", trail))
    == "10: a bbox must not have its south above its north"
}

test "a bbox should cover its own object, and needn't cover any other" {
  bench = with_bbox("[9, 9, 9, 9]", feature(geometry("Point", "[9, 9]")))
  map = collection([feature(trail), bench, feature(trail)])
  expect kinds(with_bbox("[1, 2, 9, 9]", map)) == []
  expect messages(with_bbox("[2, 2, 9, 9]", map))
    == "10: the bbox leaves out 2 positions that it should cover"
}

test "a bbox with no width doesn't go all the way around the globe" {
  expect kinds(with_bbox("[9, 9, 9, 9]", geometry("Point", each("[8, 9]", "[180, 9]"))))
    == [:bbox_too_small]
}

test "a swapped position isn't held against the bbox" {
  expect kinds(with_bbox("[-123, 47, -122, 48]", geometry("Point", "[47.6, -122.3]"))) == [:swapped]
}

test "a bbox across the antimeridian covers a split feature, and not the rest of the globe" {
  split = geometry("MultiLineString", "[[[178, -17], [180, -17]], [[-180, -17], [-179, -17]]]")
  expect kinds(with_bbox(each("[177, -20, -178, -16]", "[-180, -20, 180, -16]"), split)) == []
  expect kinds(with_bbox("[-178, -20, 177, -16]", split)) == [:bbox_too_small]
  expect kinds(with_bbox("[177, -20, -178, -16]", geometry("Point", "[0, -17]")))
    == [:bbox_too_small]
}
