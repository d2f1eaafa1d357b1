import ./helpers { bounds_of, geometry, kinds, messages }

fn point(numbers: Str) -> Text { geometry("Point", "[{numbers}]") }

test "an impossible latitude is evidence of a swap" {
  expect messages(point("47.6, -122.3"))
    == "34: [47.6, -122.3] looks swapped: its latitude is impossible, and longitude goes first"
  expect kinds(point(each("0, 90.000001", "-90, 180", "90, -180"))) == [:swapped]
}

test "a position that's possible as it's written isn't called swapped" {
  expect kinds(point(each("51.5, -0.1", "-0.1, 51.5", "180, 90", "-180, -90", "0, 0, 8848"))) == []
}

test "an impossible position isn't called swapped if reversing wouldn't mend it" {
  numbers = each("120, 95", "181, 0", "0, -181", "500000, 4649776", "1e999, 0")
  expect kinds(point(numbers)) == [:out_of_range]
}

test "neighbors with the same fault are one problem, at the first of them" {
  line = geometry("MultiPoint", "[[1, 91], [2, 92], [3, 93], [4, 4], [5, 95], [200, 0], [201, 0]]")
  expect messages(line) == """
    40: [1, 91] looks swapped: its latitude is impossible, and longitude goes first (3 positions in a row)
    75: [5, 95] looks swapped: its latitude is impossible, and longitude goes first
    84: [200, 0] is out of range: longitude is -180 to 180, and latitude -90 to 90 (2 positions in a row)
    """
  expect kinds(geometry("LineString", "[[1, 91], null, [2, 92]]"))
    == [:swapped, :wrong_value, :swapped]
}

test "a swapped ring must still be closed" {
  expect kinds(geometry("Polygon", "[[[1, 91], [2, 91], [2, 92], [1, 92]]]"))
    == [:swapped, :unclosed_ring]
}

test "a point that fits the park only when reversed is swapped" {
  london = bounds_of("-0.2,51.4,0.1,51.6")
  expect kinds(point(each("-0.1, 51.5", "-0.2, 51.4", "0.1, 51.6")), london) == []
  expect kinds(point(each("51.5, -0.1", "51.4, -0.2")), london) == [:swapped]
  expect kinds(point(each("2.3, 48.9", "48.9, 2.3", "0.100001, 51.5")), london) == [:outside_park]
}

test "a point that fits the park both ways round isn't swapped" {
  expect kinds(point(each("31, 30", "30, 31")), bounds_of("29,29,32,32")) == []
}

test "a park may cross the antimeridian" {
  fiji = bounds_of("177,-20,-178,-16")
  expect kinds(point(each("178, -17", "180, -17", "-180, -17", "-179, -17")), fiji) == []
  expect kinds(point(each("0, -17", "176, -17", "-177, -17")), fiji) == [:outside_park]
  expect kinds(point("-17, 178"), fiji) == [:swapped]
  expect kinds(point("-180, 0"), bounds_of("170,-1,180,1")) == []
}

test "the park's evidence keeps a swapped ring from being called backward" {
  swapped = geometry("Polygon", "[[[51, 0], [51, 1], [52, 1], [51, 0]]]")
  expect kinds(swapped) == [:backward_ring]
  expect kinds(swapped, bounds_of("0,50,2,53")) == [:swapped]
  expect kinds(swapped, bounds_of("10,10,11,11")) == [:backward_ring, :outside_park]
}
