// These tests run the real main on a simulated machine. The other main_*.tests files do the same
// for --repair and --extent.
import server/scenarios { CommandResult, run_command, start_command, write_file }
import ./planted { Plan }

pub const good = `{"type": "Point", "coordinates": [-122.3, 47.6]}`
pub const good_report = "good: passed: 0 features, 0 errors, 0 warnings\n"

pub const cut = "\{\n  \"type\": \"Point\","
pub const cut_report = """
  cut:2:19: error: expected a name in double quotes, but found the end of the file [not-json]
  cut: failed: 0 features, 1 error, 0 warnings

  """

// Runs the scene on a machine that has the files good and cut.
pub fn with_tool(scene: fn()) {
  scenarios.run(main, autostart: false, files: [("good", good), ("cut", cut)], scene)
}

test "a map is read from a file or from standard input" with scenarios {
  with_tool(() => {
    expect run_command("good") == CommandResult { stdout: good_report }
    for arguments in ["", "-"] {
      expect run_command(arguments, input: good)
        == CommandResult { stdout: good_report.replace("good", "<stdin>") }
    }
  })
}

test "every file is checked, and the worst decides the exit code" with scenarios {
  with_tool(() => {
    expect run_command("cut good")
      == CommandResult { exit_code: 1, stdout: cut_report + good_report }
    expect run_command("lost cut good") == CommandResult {
      exit_code: 2,
      stdout: cut_report + good_report,
      stderr: "parkcheck: \"lost\": no such file or folder\n",
    }
  })
}

test "each planted mistake is printed, and only an error gives exit code 1" (plan: Plan)
    with scenarios {
  map = plan.write()
  with_tool(() => {
    write_file("map", map.text)
    result = run_command(if map.bounds is some(edges) { "--bounds {edges} map" } else { "map" })
    expect result.exit_code == (if map.passes() { 0 } else { 1 }) and result.stderr == ""

    var lines = result.stdout.lines().reversed()
    for mistake in map.mistakes {
      severity = if mistake.is_error() { "error" } else { "warning" }
      feature = mistake.feature.map(label => "{label}: ") else ""
      headline = lines.pop() else ""
      expect headline.starts_with("map:{mistake.line}:{mistake.column}: {severity}: {feature}")
      expect headline.ends_with(" [{mistake.kind.code()}]")
      expect lines.pop() == "    at {mistake.path}"
    }

    errors = map.mistakes.count(mistake => mistake.is_error())
    counts = [
      map.feature_count.with_noun("feature"),
      errors.with_noun("error"),
      (map.mistakes.size - errors).with_noun("warning"),
    ]
    expect lines == ["map: {if map.passes() { "passed" } else { "failed" }}: {counts.join(", ")}"]
  })
}

test "mistakes in types, members and nesting are each named, with their feature" with scenarios {
  map = """
    \{"type":"FeatureCollection","features":[
    \{"type":"Feature","id":7,"properties":\{"name":"Bench"},"geometry":\{"type":"point","coordinates":[-122.3,47.6]}},
    \{"type":"Feature","geometry":null},
    \{"type":"Feature","id":null,"coordinates":[],"properties":\{"name":"Gate"},"geometry":\{"type":"Point","coordinates":[-122.3,47.6]}},
    \{"type":"Feature","id":"a","id":"b","properties":\{"name":"Pond"},"geometry":\{"type":"Polygon","coordinates":[[-122.3,47.6],[-122.29,47.6],[-122.29,47.61],[-122.3,47.6]]}}
    ]}

    """
  stdout = """
    members.geojson:2:75: error: feature 1 "Bench" (id 7): "point" must be written "Point" [wrong-type]
        at features[0].geometry.type
    members.geojson:3:1: error: feature 2: this object has no "properties" [missing-member]
        at features[1]
    members.geojson:4:24: error: feature 3 "Gate": "id" must be a string or a number, but this is null [wrong-value]
        at features[2].id
    members.geojson:4:29: error: feature 3 "Gate": a Feature can't have "coordinates" [forbidden-member]
        at features[2].coordinates
    members.geojson:5:28: error: feature 4 "Pond" (id "b"): "id" is repeated, and only the last is checked [repeated-member]
        at features[3].id
    members.geojson:5:109: error: feature 4 "Pond" (id "b"): these arrays are nested 2 deep, but this type needs [[[x, y], …], …] [wrong-nesting]
        at features[3].geometry.coordinates
    members.geojson: failed: 4 features, 6 errors, 0 warnings

    """
  with_tool(() => {
    write_file("members.geojson", map)
    expect run_command("members.geojson") == CommandResult { exit_code: 1, stdout }
  })
}

test "bad bboxes, long positions and nested collections are each named" with scenarios {
  map = """
    \{"type":"FeatureCollection","features":[
    \{"type":"Feature","bbox":[-122.31,47.6,-122.3,47.61],"properties":\{"name":"Trail"},"geometry":\{"type":"LineString","coordinates":[[-122.31,47.6],[-122.3,47.62,40,1]]}},
    \{"type":"Feature","bbox":[-122.3,47.61,-122.3,47.6],"properties":\{"name":"Bench"},"geometry":\{"type":"Point","coordinates":[-122.3,47.6]}},
    \{"type":"Feature","properties":null,"geometry":\{"type":"GeometryCollection","geometries":[\{"type":"GeometryCollection","geometries":[]}]}}
    ]}

    """
  stdout = """
    boxes.geojson:2:26: warning: feature 1 "Trail": the bbox leaves out 1 position that it should cover [bbox-too-small]
        at features[0].bbox
    boxes.geojson:2:146: warning: feature 1 "Trail": a position should have at most 3 numbers, but this has 4 [long-position]
        at features[0].geometry.coordinates[1]
    boxes.geojson:3:26: error: feature 2 "Bench": a bbox must not have its south above its north [bad-bbox]
        at features[1].bbox
    boxes.geojson:4:99: warning: feature 3: a GeometryCollection shouldn't be inside another [nested-collection]
        at features[2].geometry.geometries[0].type
    boxes.geojson: failed: 3 features, 1 error, 3 warnings

    """
  with_tool(() => {
    write_file("boxes.geojson", map)
    expect run_command("boxes.geojson") == CommandResult { exit_code: 1, stdout }
  })
}

test "a byte order mark is only a warning" with scenarios {
  with_tool(() => {
    write_file("marked", "\u{feff}{good}")
    stdout = """
      marked:1:1: warning: the file begins with a byte order mark, which some programs refuse [byte-order-mark]
      marked: passed: 0 features, 0 errors, 1 warning

      """
    expect run_command("marked") == CommandResult { stdout }
  })
}

test "text that isn't UTF-8 is an error at its first bad byte" with scenarios {
  with_tool(() => {
    write_file("latin", concat(["[\n\"é Caf", [0xe9], "\"]"]))
    stdout = """
      latin:2:7: error: this byte isn't UTF-8, so save the file as UTF-8 [not-json]
      latin: failed: 0 features, 1 error, 0 warnings

      """
    expect run_command("latin") == CommandResult { exit_code: 1, stdout }
  })
}

test "--bounds gives the park's edges" with scenarios {
  with_tool(() => {
    expect run_command("--bounds -123,47,-122,48 good") == CommandResult { stdout: good_report }
    stdout = """
      <stdin>:1:34: error: [51.5, -0.1] looks swapped: it's in the park only when reversed, and longitude goes first [swapped]
          at coordinates
      <stdin>: failed: 0 features, 1 error, 0 warnings

      """
    expect run_command("--bounds=-1,51,1,52", input: good.replace("-122.3, 47.6", "51.5, -0.1"))
      == CommandResult { exit_code: 1, stdout }
  })
}

test "--bounds holds for every file" with scenarios {
  with_tool(() => {
    result = run_command("--bounds 47,-1,48,1 good - good", input: good)
    expect result.stdout.count("[outside-park]") == 3
  })
}

table WrongBounds | edges: Str        | reason: Str {
  too_few         | "1,2,3"           | "must be four numbers"
  too_many        | "1,2,3,4,5,6"     | "must be four numbers"
  word            | "1,2,nan,4"       | "must have longitudes"
  latitude_first  | "47,-123,48,-122" | "must have longitudes"
  upside_down     | "1,4,3,2"         | "must not have its south above its north"
}

test "bounds that make no sense stop the run" (wrong: WrongBounds) with scenarios {
  with_tool(() => {
    result = run_command("--bounds {wrong.edges} good")
    expect result.exit_code == 2 and result.stdout == ""
    expect result.stderr.contains("--bounds {wrong.reason}")
  })
}

test "bounds whose west and east seem to be mixed up get a note" with scenarios {
  with_tool(() => {
    expect run_command("--bounds -122,47,-123,48 good").stderr.contains("over half the globe")
    expect run_command("--bounds 179,47,-122,48 good") == CommandResult { stdout: good_report }
  })
}

test "the command line is explained" with scenarios {
  with_tool(() => {
    expect run_command("--help").stdout.contains("usage: parkcheck")
    expect not run_command("--help").stdout.contains("standard input or output")
    expect run_command("--merge good").exit_code == 2
    expect run_command("--extent=1 good").exit_code == 2
  })
}

test "a reader that goes away ends the tool with 141" with scenarios {
  with_tool(() => {
    process = start_command("good")
    process.close_output()
    expect process.wait_for_exit(1m) == 141
  })
}
