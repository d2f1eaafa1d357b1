test "up to 12 decimal places are read exactly" (angle: Angle) {
  expect read_angle("{angle}e-12") == angle
}

test "later places are rounded, and nothing beyond 180 degrees is an angle" {
  expect read_angle("-122.3") == -122_300_000_000_000
  expect read_angle("180.00000000000006") == 180 * degree
  expect read_angle("1e-999") == 0
  expect read_angle(each("180.000000000001", "-181", "4649776", "1e300", "1e999")) is none
}
