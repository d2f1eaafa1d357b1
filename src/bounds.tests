import ./helpers { bounds_of }

test "bounds are written as west, south, east and north" {
  expect bounds_of("179.80,-1.7e1,-179.8,-0.0").text() == "179.8,-17,-179.8,0"
}

test "bounds that are written read back the same" (bounds: Bounds) {
  expect bounds_of(bounds.text()) == bounds
}
