test "up to 12 decimal places are read exactly" (angle: Angle) {
  expect read_angle("{angle}e-12") == angle
}

test "later places are rounded, and nothing beyond 180 degrees is an angle" {
  expect read_angle("-122.3") == -122_300_000_000_000
  expect read_angle("180.00000000000006") == 180 * degree
  expect read_angle("1e-999") == 0
  expect read_angle(each("180.000000000001", "-181", "4649776", "1e300", "1e999")) is none
}

// Read by way of a float, the first was out of range.
test read_angle {
  "180.000000000000499"                    => 180_000_000_000_000
  "-90.000000000000499"                    => -90_000_000_000_000
  "180.0000000000005"                      => none
  "0.0000000000005"                        => 1
  "-0.0000000000005"                       => -1
  "0.00000000000049999999999999999999"     => 0
  "0.000000000000000000000000000000018e34" => 180_000_000_000_000
  "0e99999999999999999999"                 => 0
  "1e-99999999999999999999"                => 0
  "1e99999999999999999999"                 => none
}

test "it takes the same spellings as std's floats, and gives the same values" {
  pieces = ["", "+", "-", ".", "0", "17", "e", "E", " ", "x"]
  var texts: List<Text> = [""]
  for _ in 0..5 {
    texts = texts.flat_map(text => pieces.map(piece => text + piece))
  }

  for text in texts {
    units = text.to_float().map(degrees => (degrees * 1e12).round())
    expect read_angle(text) == units?.to_int(low: -180 * degree, high: 180 * degree)
  }
}

test write_angle {
  0                   => "0"
  1                   => "0.000000000001"
  -500_000_000_000    => "-0.5"
  10_000_000_000_000  => "10"
  -180 * degree       => "-180"
  179_999_999_999_999 => "179.999999999999"
}
