// Whole maps. Each is built with known mistakes, so the right report is known without the code.
import tasks
import ./helpers { bounds_of }
import ./planted { Mistake, Park, Plan, Polygons }
import ./repair { repair }
import ./report { Repairs }
import ./syntax { Value }

const park = bounds_of("177,-20,-178,-16")

fn expect_planted_report(plan: Plan) {
  map = plan.write()
  report = validate(map.text, map.bounds.map(bounds_of))
  found = report.findings.map(finding => Mistake {
    kind: finding.problem.kind,
    feature: finding.problem.feature,
    line: finding.line,
    column: finding.column,
    path: finding.path,
  })

  expect found == map.mistakes
  expect report.feature_count == map.feature_count
  expect report.passes() == map.passes()
  expect report.footprint.extent()?.text() == map.extent
}

test "in a map of any shape, each mistake has its feature, line, column and path" (plan: Plan) {
  expect_planted_report(plan)
}

test "among many MultiPolygons, each mistake is in its own feature, and nothing else is reported" (
  features: List<Polygons>,
  site: Park,
  knows_park: Bool,
) {
  expect_planted_report(Plan.of_multi_polygons(features, site, knows_park))
}

test "a part of any shape is checked, however many come before it" {
  expect_planted_report(Plan.crowded(each(Park.all), knows_park: each(false, true)))
}

const sample: [u8] = embed "../examples/park.geojson"

test "a damaged map gets a report, and doesn't hang the checker" (place: u16, new_byte: u8?) {
  var map = copy sample
  index = Int(place) % map.size
  if new_byte is some(byte) { map[index] = byte } else { map.truncate(index) }
  _ = tasks.isolated(
    limits: tasks.Limits { cpu: :total(1s), memory: 1 << 28 },
    () => validate(map, park).findings.size,
  )
}

const odd_values: List<Text> = [
  "null",
  "true",
  "7",
  "1e999",
  `"Point"`,
  `"Feature"`,
  `"GeometryCollection"`,
  "[]",
  "[[]]",
  "[1]",
  "[1, 2]",
  "[[1, 2]]",
  "[[[1, 2], 3]]",
  `{}`,
  `{"type": "Polygon"}`,
]

// Damage to one byte seldom gets past the parser, so this damages the tree.
test "with any one value replaced, a map is still checked, and each problem is in its feature" {
  text = sample.utf8() else panic("the sample is UTF-8")
  for (start, end) in spans(syntax.parse(text), text) {
    for odd in odd_values {
      for finding in validate("{text[..start]}{odd}{text[end..]}", park).findings {
        expect finding.problem.kind is not :not_json
        if finding.path.strip_prefix("features[")?.cut(']') is some((index, _)) {
          number = (index.to_int() else panic("a path's index is a number")) + 1
          expect finding.problem.feature?.starts_with("feature {number}") == true
        } else {
          is_lone_feature = text[start..].starts_with(`"FeatureCollection"`) and odd == `"Feature"`
          expect finding.problem.feature == if is_lone_feature { "feature 1" } else { none }
        }
      }
    }
  }
}

test "with any one value replaced, a map's repair keeps every byte, and is final" {
  text = sample.utf8() else panic("the sample is UTF-8")
  for (start, end) in spans(syntax.parse(text), text) {
    for odd in odd_values {
      expect_harmless_repair("{text[..start]}{odd}{text[end..]}", park)
    }
  }
}

test "in a map of any shape, a repair keeps every byte, and is final" (plan: Plan) {
  map = plan.write()
  bounds = map.bounds.map(bounds_of)
  expect_harmless_repair(map.text, bounds)
}

fn expect_harmless_repair(map: Str, bounds: Bounds?) {
  first = repair(map, bounds) else panic("the map is JSON")
  var added = List.filled(256, 0)
  for byte in first.bytes { added[byte] += 1 }
  for byte in map.bytes { added[byte] -= 1 }
  expect added.min() == 0 and added['['] == first.repairs.closed
  if first.repairs == Repairs {} { expect first.bytes == map.bytes }

  second = repair(first.bytes, bounds) else panic("the copy is JSON")
  expect second.bytes == first.bytes and second.repairs == Repairs {}
}

// Where this value starts and ends, and each one inside it.
fn spans(value: Value, text: Str) -> List<(Int, Int)> {
  inner: List<(Int, Int)> = match value.content {
    :array(items) => items.flat_map(item => spans(item, text))
    :object(members) => members.flat_map(member => spans(member.value, text))
    else => []
  }

  // Read from here, the text stops being JSON just after the value.
  var end = text.size
  _ = syntax.parse(text[value.offset..]) catch e { end = value.offset + e.offset }
  [(value.offset, end)] + inner
}

const huge_values: List<Text> = [
  "\"{"é".repeat(1_000)}\"",
  "1{"0".repeat(1_000)}",
  "179.{"9".repeat(1_000)}",
  "[{"-17, 179, ".repeat(200)}0]",
  "[{"-179, -17, ".repeat(200)}0]",
  "[{"[-17, 179], ".repeat(200)}0]",
  "\{\"{"é".repeat(1_000)}\": 0}",
]

test "whichever value is huge, each line of the report stays short" {
  text = sample.utf8() else panic("the sample is UTF-8")
  for (start, end) in spans(syntax.parse(text), text) {
    for huge in huge_values {
      validate("{text[..start]}{huge}{text[end..]}", park)
        .each_line("map", line => { expect line.char_count() <= 500 })
    }
  }
}
