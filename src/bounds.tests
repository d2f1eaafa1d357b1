test "bounds are written as west, south, east and north" {
  expect Bounds.from_numbers(["179.80", "-1.7e1", "-179.8", "-0.0"]).text() == "179.8,-17,-179.8,0"
}

test "bounds that are written read back the same" (bounds: Bounds) {
  expect Bounds.from_numbers(bounds.text().split(',').list()) == bounds
}
