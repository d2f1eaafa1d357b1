// Whole maps. Each is built with known mistakes, so the right report is known without the code.
import tasks
import ./helpers { bounds_of }
import ./planted { Mistake, Park, Plan, Polygons }
import ./sample { odd_values, sample, sample_park, with_one_value_replaced }

fn expect_planted_report(plan: Plan) {
  map = plan.write()
  report = validate(map.text, map.bounds.map(bounds_of))
  found = report.findings.map(finding => Mistake {
    kind: finding.problem.kind,
    feature: finding.problem.feature,
    line: finding.place.line,
    column: finding.place.column,
    path: finding.place.path,
  })

  expect found == map.mistakes
  expect report.feature_count == map.feature_count
  expect report.passes() == map.passes()
  expect report.footprint.extent()?.text() == map.extent
}

test "in a map of any shape, each mistake has its feature, line, column and path" (plan: Plan) {
  expect_planted_report(plan)
}

test "among many MultiPolygons, each mistake is in its own feature, and nothing else is reported" (
  features: List<Polygons>,
  park: Park,
  knows_park: Bool,
) {
  expect_planted_report(Plan.of_multi_polygons(features, park, knows_park))
}

test "a part of any shape is checked, however many come before it" {
  expect_planted_report(Plan.crowded(each(Park.all), knows_park: each(false, true)))
}

test "a damaged map gets a report, and doesn't hang the checker" (place: u16, new_byte: u8?) {
  var map = copy sample.bytes
  index = Int(place) % map.size
  if new_byte is some(byte) { map[index] = byte } else { map.truncate(index) }
  _ = tasks.isolated(
    limits: tasks.Limits { cpu: :total(1s), memory: 1 << 28 },
    () => validate(map, sample_park).findings.size,
  )
}

// Damage to one byte seldom gets past the parser, so this damages the tree.
test "with any one value replaced, a map is still checked, and each problem is in its feature" {
  lone_feature = sample.replace(`"FeatureCollection"`, `"Feature"`)
  for map in with_one_value_replaced(odd_values) {
    for finding in validate(map, sample_park).findings {
      expect finding.problem.kind is not :not_json
      if finding.place.path.strip_prefix("features[")?.cut(']') is some((index, _)) {
        number = (index.to_int() else panic("a path's index is a number")) + 1
        expect finding.problem.feature?.starts_with("feature {number}") == true
      } else {
        expect finding.problem.feature == if map == lone_feature { "feature 1" } else { none }
      }
    }
  }
}

const huge_values: List<Text> = [
  "\"{"é".repeat(1_000)}\"",
  "1{"0".repeat(1_000)}",
  "179.{"9".repeat(1_000)}",
  "[{"-17, 179, ".repeat(200)}0]",
  "[{"-179, -17, ".repeat(200)}0]",
  "[{"[-17, 179], ".repeat(200)}0]",
  "\{\"{"é".repeat(1_000)}\": 0}",
]

test "whichever value is huge, each line of the report stays short" {
  for map in with_one_value_replaced(huge_values) {
    validate(map, sample_park).each_line("map", line => { expect line.char_count() <= 500 })
  }
}
