// These tests run the real main on a simulated machine.
import server/scenarios {
  CommandResult, check_concurrent, main_host, power_loss, read_file, run_command, set_disk_fault,
  start_command, write_file,
}
import ./planted { Plan }

const good = `{"type": "Point", "coordinates": [-122.3, 47.6]}`
const good_report = "good: passed: 0 features, 0 errors, 0 warnings\n"

const cut = "\{\n  \"type\": \"Point\","
const cut_report = """
  cut:2:19: error: expected a name in double quotes, but found the end of the file [not-json]
  cut: failed: 0 features, 1 error, 0 warnings

  """

fn with_tool(scene: fn()) {
  scenarios.run(main, autostart: false, files: [("good", good), ("cut", cut)], scene)
}

test "a map is read from a file or from standard input" with scenarios {
  with_tool(() => {
    expect run_command("good") == CommandResult { stdout: good_report }
    for arguments in ["", "-"] {
      expect run_command(arguments, input: good)
        == CommandResult { stdout: good_report.replace("good", "<stdin>") }
    }
  })
}

test "every file is checked, and the worst decides the exit code" with scenarios {
  with_tool(() => {
    expect run_command("cut good")
      == CommandResult { exit_code: 1, stdout: cut_report + good_report }
    expect run_command("lost cut good") == CommandResult {
      exit_code: 2,
      stdout: cut_report + good_report,
      stderr: "parkcheck: \"lost\": no such file or folder\n",
    }
  })
}

test "each planted mistake is printed, and only an error gives exit code 1" (plan: Plan)
    with scenarios {
  map = plan.write()
  with_tool(() => {
    write_file("map", map.text)
    result = run_command(if map.bounds is some(edges) { "--bounds {edges} map" } else { "map" })
    expect result.exit_code == (if map.passes() { 0 } else { 1 }) and result.stderr == ""

    var lines = result.stdout.lines().reversed()
    for mistake in map.mistakes {
      severity = if mistake.is_error() { "error" } else { "warning" }
      feature = mistake.feature.map(label => "{label}: ") else ""
      headline = lines.pop() else ""
      expect headline.starts_with("map:{mistake.line}:{mistake.column}: {severity}: {feature}")
      expect headline.ends_with(" [{mistake.kind.code()}]")
      expect lines.pop() == "    at {mistake.path}"
    }

    errors = map.mistakes.count(mistake => mistake.is_error())
    counts = [
      map.feature_count.with_noun("feature"),
      errors.with_noun("error"),
      (map.mistakes.size - errors).with_noun("warning"),
    ]
    expect lines == ["map: {if map.passes() { "passed" } else { "failed" }}: {counts.join(", ")}"]
  })
}

test "a byte order mark is only a warning" with scenarios {
  with_tool(() => {
    write_file("marked", "\u{feff}{good}")
    stdout = """
      marked:1:1: warning: the file begins with a byte order mark, which some programs refuse [byte-order-mark]
      marked: passed: 0 features, 0 errors, 1 warning

      """
    expect run_command("marked") == CommandResult { stdout }
  })
}

test "text that isn't UTF-8 is an error at its first bad byte" with scenarios {
  with_tool(() => {
    write_file("latin", concat(["[\n\"é Caf", [0xe9], "\"]"]))
    stdout = """
      latin:2:7: error: this byte isn't UTF-8, so save the file as UTF-8 [not-json]
      latin: failed: 0 features, 1 error, 0 warnings

      """
    expect run_command("latin") == CommandResult { exit_code: 1, stdout }
  })
}

test "--bounds gives the park's edges" with scenarios {
  with_tool(() => {
    expect run_command("--bounds -123,47,-122,48 good") == CommandResult { stdout: good_report }
    stdout = """
      <stdin>:1:34: error: [51.5, -0.1] looks swapped: it's in the park only when reversed, and longitude goes first [swapped]
          at coordinates
      <stdin>: failed: 0 features, 1 error, 0 warnings

      """
    expect run_command("--bounds=-1,51,1,52", input: good.replace("-122.3, 47.6", "51.5, -0.1"))
      == CommandResult { exit_code: 1, stdout }
  })
}

test "--bounds holds for every file" with scenarios {
  with_tool(() => {
    result = run_command("--bounds 47,-1,48,1 good - good", input: good)
    expect result.stdout.count("[outside-park]") == 3
  })
}

table WrongBounds | edges: Str        | reason: Str {
  too_few         | "1,2,3"           | "must be four numbers"
  too_many        | "1,2,3,4,5,6"     | "must be four numbers"
  word            | "1,2,nan,4"       | "must have longitudes"
  latitude_first  | "47,-123,48,-122" | "must have longitudes"
  upside_down     | "1,4,3,2"         | "must not have its south above its north"
}

test "bounds that make no sense stop the run" (wrong: WrongBounds) with scenarios {
  with_tool(() => {
    result = run_command("--bounds {wrong.edges} good")
    expect result.exit_code == 2 and result.stdout == ""
    expect result.stderr.contains("--bounds {wrong.reason}")
  })
}

test "bounds whose west and east seem to be mixed up get a note" with scenarios {
  with_tool(() => {
    expect run_command("--bounds -122,47,-123,48 good").stderr.contains("over half the globe")
    expect run_command("--bounds 179,47,-122,48 good") == CommandResult { stdout: good_report }
  })
}

test "the command line is explained" with scenarios {
  with_tool(() => {
    expect run_command("--help").stdout.contains("usage: parkcheck")
    expect not run_command("--help").stdout.contains("standard input or output")
    expect run_command("--merge good").exit_code == 2
    expect run_command("--extent=1 good").exit_code == 2
  })
}

test "a reader that goes away ends the tool with 141" with scenarios {
  with_tool(() => {
    process = start_command("good")
    process.close_output()
    expect process.wait_for_exit(1m) == 141
  })
}

const no_repairs = "repaired: 0 positions swapped back, 0 rings closed, 0 rings reversed\n"
const copy_report = good_report.replace("good", "new")

test "a map that needs nothing is copied exactly, from a file or standard input" with scenarios {
  (arguments, name) = each(("good", "good"), ("", "<stdin>"), ("-", "<stdin>"))
  with_tool(() => {
    expect run_command("--repair new {arguments}", input: good)
      == CommandResult { stdout: "{name}: {no_repairs}{copy_report}" }
    expect read_file("new") == good
  })
}

table Refusal    | arguments: Str                 | exit_code: Int | reason: Str {
  two_maps       | "--repair new good good"       | 2              | "only one map"
  input_twice    | "--repair new - -"             | 2              | "only one map"
  dash           | "--repair - good"              | 2              | "--repair: - isn't accepted"
  lost_map       | "--repair new lost"            | 2              | `"lost": no such file`
  wrong_bounds   | "--repair new --bounds 1 good" | 2              | "--bounds must be"
  same_file      | "--repair good good"           | 2              | `"good": it already exists`
  taken          | "--repair cut good"            | 2              | `"cut": it already exists`
  taken_not_json | "--repair good cut"            | 2              | `"good": it already exists`
  no_folder      | "--repair missing/new"         | 3              | `"missing/new": no such file`
}

fn file_names() -> List<Text> {
  var names = List<Text>()
  main_host().edit_disk(disk => { names = disk.files.keys() })
  names
}

test "a repair that can't be made only says why, and leaves the files alone" with scenarios {
  refusal = each(Refusal.all)
  with_tool(() => {
    before = file_names()
    result = run_command(refusal.arguments, input: good)
    expect result.exit_code == refusal.exit_code and result.stdout == ""
    expect result.stderr.contains(refusal.reason)
    expect file_names() == before and read_file("good") == good and read_file("cut") == cut
  })
}

test "a map that isn't JSON gets its usual report, and no copy" with scenarios {
  with_tool(() => {
    expect run_command("--repair new cut") == CommandResult { exit_code: 1, stdout: cut_report }
    expect read_file("new") is none
  })
}

test "a full or failing disk leaves no part of a copy" with scenarios {
  fault: scenarios.DiskFault = each(:full, :error, :error_after(0))
  with_tool(() => {
    before = file_names()
    set_disk_fault(fault)
    result = run_command("--repair new good")
    expect result.exit_code == 3 and result.stdout == "" and result.stderr.contains("new")
    expect file_names() == before
  })
}

test "a whole copy counts as written, even if its folder can't be synced" with scenarios {
  with_tool(() => {
    set_disk_fault(:error_after(1))
    result = run_command("--repair new good")
    expect result.exit_code == 0 and result.stdout == "good: {no_repairs}{copy_report}"
    expect result.stderr.contains("a power cut") and read_file("new") == good
  })
}

test "a copy survives a power cut" with scenarios {
  with_tool(() => {
    expect run_command("--repair new good").exit_code == 0
    power_loss()
    expect read_file("new") == good
  })
}

test "of two runs that want the same copy, one is refused" with scenarios {
  other = each(good, "[]")
  with_tool(() => check_concurrent("--repair new good", "--repair new", second_input: other))
}

test "a park is repaired, its copy is never replaced, and needs no more repair" with scenarios {
  map = """
    \{"type":"FeatureCollection","features":[
    \{"type":"Feature","properties":\{"name":"Bench"},"geometry":\{"type":"Point","coordinates":[-16.81,179.95]}},
    \{"type":"Feature","properties":\{"name":"Reef"},"geometry":\{"type":"MultiPolygon","coordinates":[[[[179.9,-16.8],[180,-16.7],[180,-16.8],[179.9,-16.8]]],[[[-180,-16.8],[-179.9,-16.8],[-180,-16.7],[-180,-16.8]]]]}},
    \{"type":"Feature","properties":\{"name":"Lawn"},"geometry":\{"type":"Polygon","coordinates":[[[179.91,-16.83],[179.92,-16.83],[179.92,-16.82],[179.91,-16.82]]]}},
    \{"type":"Feature","properties":\{"name":"Pond"},"geometry":\{"type":"Polygon","coordinates":[[[179.93,-16.83],[179.93,-16.82],[179.94,-16.82],[179.93,-16.83]]]}}
    ]}

    """
  stdout = """
    park.geojson:2:90: repaired: feature 1 "Bench": 1 position swapped back [swapped]
        at features[0].geometry.coordinates
    park.geojson:4:141: repaired: feature 3 "Lawn": ring closed [unclosed-ring]
        at features[2].geometry.coordinates[0][3]
    park.geojson: repaired: 1 position swapped back, 1 ring closed, 2 rings reversed
    fixed.geojson: passed: 4 features, 0 errors, 0 warnings

    """
  with_tool(() => {
    write_file("park.geojson", map)
    expect run_command("--bounds 179.8,-17,-179.8,-16.6 --repair fixed.geojson park.geojson")
      == CommandResult { stdout }
    fixed = read_file("fixed.geojson")
    expect read_file("park.geojson") == map

    refused = run_command("--repair fixed.geojson park.geojson")
    expect refused.exit_code == 2 and refused.stdout == ""
    expect refused.stderr.contains("fixed.geojson") and read_file("fixed.geojson") == fixed

    expect run_command("--bounds 179.8,-17,-179.8,-16.6 --repair again.geojson fixed.geojson")
      == CommandResult {
        stdout: "fixed.geojson: {no_repairs}again.geojson: passed: 4 features, 0 errors, 0 warnings\n",
      }

    expect read_file("again.geojson") == fixed
  })
}

test "a trail in doubt is left alone, and the copy is kept though it fails" with scenarios {
  map = """
    \{"type":"FeatureCollection","features":[
    \{"type":"Feature","properties":\{"name":"Towpath"},"geometry":\{"type":"LineString","coordinates":[[51.5,-0.1],[51.55,-0.1],[51.7,-0.1]]}},
    \{"type":"Feature","properties":\{"name":"Avenue"},"geometry":\{"type":"LineString","coordinates":[[-0.1,51.5],[51.51,-0.1,12],[-0.1,51.52],[51.53,-0.10]]}},
    \{"type":"Feature","properties":\{"name":"Green"},"geometry":\{"type":"Polygon","coordinates":[[[51.5,-0.1],[51.5,0],[51.55,0]],[[51.51,-0.02],[51.52,-0.02],[51.51,-0.01],[51.51,-0.02]]]}}
    ]}

    """
  stdout = """
    london.geojson: repaired: 0 positions swapped back, 0 rings closed, 0 rings reversed
    out.geojson:2:98: error: feature 1 "Towpath": [51.5, -0.1] looks swapped: it's in the park only when reversed, and longitude goes first (2 positions in a row) [swapped]
        at features[0].geometry.coordinates[0]
    out.geojson:2:123: warning: feature 1 "Towpath": [51.7, -0.1] is outside the park's bounds [outside-park]
        at features[0].geometry.coordinates[2]
    out.geojson:3:109: error: feature 2 "Avenue": [51.51, -0.1, 12] looks swapped: it's in the park only when reversed, and longitude goes first [swapped]
        at features[1].geometry.coordinates[1]
    out.geojson:3:138: error: feature 2 "Avenue": [51.53, -0.10] looks swapped: it's in the park only when reversed, and longitude goes first [swapped]
        at features[1].geometry.coordinates[3]
    out.geojson:4:93: error: feature 3 "Green": a ring needs at least 4 positions, but this has 3 [too-few-positions]
        at features[2].geometry.coordinates[0]
    out.geojson:4:94: error: feature 3 "Green": [51.5, -0.1] looks swapped: it's in the park only when reversed, and longitude goes first (3 positions in a row) [swapped]
        at features[2].geometry.coordinates[0][0]
    out.geojson:4:115: error: feature 3 "Green": the ring isn't closed: it starts at [51.5, -0.1] but ends at [51.55, 0] [unclosed-ring]
        at features[2].geometry.coordinates[0][2]
    out.geojson:4:127: error: feature 3 "Green": [51.51, -0.02] looks swapped: it's in the park only when reversed, and longitude goes first (4 positions in a row) [swapped]
        at features[2].geometry.coordinates[1][0]
    out.geojson: failed: 3 features, 7 errors, 1 warning

    """
  with_tool(() => {
    write_file("london.geojson", map)
    result = run_command("--bounds -0.2,51.4,0.1,51.6 --repair out.geojson london.geojson")
    expect result.exit_code == 1 and result.stdout == stdout
    expect note_words(result.stderr) == ["widen"] and read_file("out.geojson") == map
  })
}

test "rings that seem to be in the wrong order keep their warnings" with scenarios {
  map = """
    \{"type":"FeatureCollection","features":[
    \{"type":"Feature","properties":\{"name":"Lake"},"geometry":\{"type":"Polygon","coordinates":[[[0,0],[0,9],[9,9],[9,0],[0,0]],[[1,1],[2,1],[2,2],[1,1]]]}},
    \{"type":"Feature","properties":\{"name":"Mere"},"geometry":\{"type":"Polygon","coordinates":[[[1,1],[2,2],[2,1],[1,1]],[[0,0],[9,0],[9,9],[0,9],[0,0]]]}}
    ]}

    """
  stdout = """
    lakes.geojson: repaired: 0 positions swapped back, 0 rings closed, 2 rings reversed
    out.geojson:3:92: warning: feature 2 "Mere": the outer ring runs clockwise, but should run counterclockwise [backward-ring]
        at features[1].geometry.coordinates[0]
    out.geojson:3:118: warning: feature 2 "Mere": this hole runs counterclockwise, but should run clockwise [backward-ring]
        at features[1].geometry.coordinates[1]
    out.geojson: passed: 2 features, 0 errors, 2 warnings

    """
  with_tool(() => {
    write_file("lakes.geojson", map)
    expect run_command("--repair out.geojson lakes.geojson") == CommandResult { stdout }
  })
}

test "two swapped benches are left alone until the bounds hold both" with scenarios {
  map = """
    \{"type":"FeatureCollection","features":[
    \{"type":"Feature","properties":\{"name":"Bench"},"geometry":\{"type":"Point","coordinates":[51.505,-0.11]}},
    \{"type":"Feature","properties":\{"name":"North bench"},"geometry":\{"type":"Point","coordinates":[51.5101,-0.11]}},
    \{"type":"Feature","properties":\{"name":"Lawn"},"geometry":\{"type":"Polygon","coordinates":[[[-0.115,51.502],[-0.11,51.502],[-0.11,51.504]]]}}
    ]}

    """
  narrow = """
    benches.geojson:4:124: repaired: feature 3 "Lawn": ring closed [unclosed-ring]
        at features[2].geometry.coordinates[0][2]
    benches.geojson: repaired: 0 positions swapped back, 1 ring closed, 0 rings reversed
    fixed.geojson:2:90: error: feature 1 "Bench": [51.505, -0.11] looks swapped: it's in the park only when reversed, and longitude goes first [swapped]
        at features[0].geometry.coordinates
    fixed.geojson:3:96: warning: feature 2 "North bench": [51.5101, -0.11] is outside the park's bounds [outside-park]
        at features[1].geometry.coordinates
    fixed.geojson: failed: 3 features, 1 error, 1 warning

    """
  wide = """
    benches.geojson:2:90: repaired: feature 1 "Bench": 1 position swapped back [swapped]
        at features[0].geometry.coordinates
    benches.geojson:3:96: repaired: feature 2 "North bench": 1 position swapped back [swapped]
        at features[1].geometry.coordinates
    benches.geojson:4:124: repaired: feature 3 "Lawn": ring closed [unclosed-ring]
        at features[2].geometry.coordinates[0][2]
    benches.geojson: repaired: 2 positions swapped back, 1 ring closed, 0 rings reversed
    wider.geojson: passed: 3 features, 0 errors, 0 warnings

    """
  with_tool(() => {
    write_file("benches.geojson", map)
    result = run_command("--bounds -0.12,51.5,-0.1,51.51 --repair fixed.geojson benches.geojson")
    expect result.exit_code == 1 and result.stdout == narrow
    expect note_words(result.stderr) == ["widen"]
    expect run_command("--bounds -0.13,51.49,-0.09,51.52 --repair wider.geojson benches.geojson")
      == CommandResult { stdout: wide }
  })
}

// For each line, the words in it that tell the notes on doubtful swaps apart.
fn note_words(stderr: Str) -> List<Text> {
  stderr.lines()
    .map(line => ["widen", "crs", "overlap"].filter(word => line.contains(word)).join(" "))
}

test "a stray gate doesn't stop the swap of an impossible latitude" with scenarios {
  map = """
    \{"type":"FeatureCollection","crs":\{"type":"name","properties":\{"name":"urn:ogc:def:crs:OGC:1.3:CRS84"}},"features":[
    \{"type":"Feature","properties":\{"name":"Bench"},"geometry":\{"type":"Point","coordinates":[47.605,-122.3]}},
    \{"type":"Feature","properties":\{"name":"Gate"},"geometry":\{"type":"Point","coordinates":[-122.32,47.605]}}
    ]}

    """
  stdout = """
    seattle.geojson:2:90: repaired: feature 1 "Bench": 1 position swapped back [swapped]
        at features[0].geometry.coordinates
    seattle.geojson: repaired: 1 position swapped back, 0 rings closed, 0 rings reversed
    fixed.geojson:1:29: warning: "crs" is obsolete, and coordinates are always WGS 84 longitude and latitude [obsolete-crs]
        at crs
    fixed.geojson:3:89: warning: feature 2 "Gate": [-122.32, 47.605] is outside the park's bounds [outside-park]
        at features[1].geometry.coordinates
    fixed.geojson: passed: 2 features, 0 errors, 2 warnings

    """
  with_tool(() => {
    write_file("seattle.geojson", map)
    expect run_command(
      "--bounds -122.31,47.6,-122.295,47.612 --repair fixed.geojson seattle.geojson"
    ) == CommandResult { stdout }
  })
}

test "a doubt is only noted once a copy is saved" with scenarios {
  with_tool(() => {
    write_file("map", `{"type": "MultiPoint", "coordinates": [[51.5, 0], [53, 0]]}`)
    unsaved = run_command("--bounds -1,51,1,52 --repair missing/new map")
    expect unsaved.exit_code == 3 and not unsaved.stderr.contains("widen")
    expect run_command("--bounds -1,51,1,52 map").stderr == ""
    expect note_words(run_command("--bounds -1,51,1,52 --repair new map").stderr) == ["widen"]
  })
}

test "a map in meters has no position swapped" with scenarios {
  map = """
    \{"type":"FeatureCollection","crs":\{"type":"name","properties":\{"name":"Site grid in meters"}},"features":[
    \{"type":"Feature","properties":\{"name":"Bench"},"geometry":\{"type":"Point","coordinates":[40,120]}},
    \{"type":"Feature","properties":\{"name":"Bed"},"geometry":\{"type":"Polygon","coordinates":[[[10,10],[10,20],[20,20],[10,10]]]}}
    ]}

    """
  stdout = """
    grid.geojson: repaired: 0 positions swapped back, 0 rings closed, 1 ring reversed
    fixed.geojson:1:29: warning: "crs" is obsolete, and coordinates are always WGS 84 longitude and latitude [obsolete-crs]
        at crs
    fixed.geojson:2:90: error: feature 1 "Bench": [40, 120] looks swapped: its latitude is impossible, and longitude goes first [swapped]
        at features[0].geometry.coordinates
    fixed.geojson: failed: 2 features, 1 error, 1 warning

    """
  with_tool(() => {
    write_file("grid.geojson", map)
    result = run_command("--repair fixed.geojson grid.geojson")
    expect result.exit_code == 1 and result.stdout == stdout
    expect note_words(result.stderr) == ["crs"]
  })
}

test "a trail isn't bent in a park whose longitudes and latitudes overlap" with scenarios {
  map = """
    \{"type":"FeatureCollection","features":[
    \{"type":"Feature","properties":\{"name":"Trail"},"geometry":\{"type":"LineString","coordinates":[[30.505,30.54],[30.52,30.505],[30.51,30.545]]}}
    ]}

    """
  stdout = """
    egypt.geojson: repaired: 0 positions swapped back, 0 rings closed, 0 rings reversed
    fixed.geojson:2:111: error: feature 1 "Trail": [30.52, 30.505] looks swapped: it's in the park only when reversed, and longitude goes first [swapped]
        at features[0].geometry.coordinates[1]
    fixed.geojson: failed: 1 feature, 1 error, 0 warnings

    """
  with_tool(() => {
    write_file("egypt.geojson", map)
    result = run_command("--bounds 30.5,30.51,30.53,30.55 --repair fixed.geojson egypt.geojson")
    expect result.exit_code == 1 and result.stdout == stdout
    expect note_words(result.stderr) == ["overlap"] and read_file("fixed.geojson") == map
  })
}

test "each rule gives one note, and only if it puts a swap in doubt" with scenarios {
  (positions, words) = each(
    ("[25, 10], [26, 10], [50, 50], [60, 60]", "widen, crs, overlap"),
    ("[25, 10]", "crs, overlap"),
    ("[25, 100], [50, 50]", "crs"),
    ("[10, 25], [50, 50]", ""),
  )
  posts = `{"type": "MultiPoint", "crs": {}, "coordinates": [` + positions + "]}"
  map = `{"type": "GeometryCollection", "geometries": [` + "{posts}, {posts}]}"
  with_tool(() => {
    result = run_command("--bounds 0,5,20,30 --repair new", input: map)
    expect note_words(result.stderr).join(", ") == words and read_file("new") == map
    expect result.exit_code == if words == "" { 0 } else { 1 }
  })
}

test "a hole that surrounds its outer ring keeps the warning, whichever is backward"
    with scenarios {
  map = """
    \{"type":"FeatureCollection","features":[
    \{"type":"Feature","properties":\{"name":"Pond"},"geometry":\{"type":"Polygon","coordinates":[[[1,1],[2,2],[2,1],[1,1]],[[0,0],[0,9],[9,9],[9,0],[0,0]]]}},
    \{"type":"Feature","properties":\{"name":"Pools"},"geometry":\{"type":"MultiPolygon","coordinates":[[[[1,1],[2,1],[2,2],[1,1]],[[0,0],[9,0],[9,9],[0,9],[0,0]]],[[[20,0],[20,9],[29,9],[29,0],[20,0]],[[21,1],[22,2],[22,1],[21,1]]]]}}
    ]}

    """
  stdout = """
    ponds.geojson: repaired: 0 positions swapped back, 0 rings closed, 1 ring reversed
    fixed.geojson:2:92: warning: feature 1 "Pond": the outer ring runs clockwise, but should run counterclockwise [backward-ring]
        at features[0].geometry.coordinates[0]
    fixed.geojson:3:125: warning: feature 2 "Pools": this hole runs counterclockwise, but should run clockwise [backward-ring]
        at features[1].geometry.coordinates[0][1]
    fixed.geojson: passed: 2 features, 0 errors, 2 warnings

    """
  with_tool(() => {
    write_file("ponds.geojson", map)
    expect run_command("--repair fixed.geojson ponds.geojson") == CommandResult { stdout }
  })
}

test "rings that can't be closed are reported in the copy" with scenarios {
  map = """
    \{"type":"MultiPolygon","coordinates":[[[[10, 0], [10, 1],  [11.50, 1]]],[[[170,0],[170,10],[-170,10],[-170,0]]],[[[0,0],[1,1]]]]}

    """
  stdout = """
    <stdin>:1:60: repaired: ring closed [unclosed-ring]
        at coordinates[0][0][2]
    <stdin>: repaired: 0 positions swapped back, 1 ring closed, 1 ring reversed
    out.geojson:1:102: warning: the edge from [170, 10] to [-170, 10] goes the long way around the globe: to cross the antimeridian, split it there [unsplit-crossing]
        at coordinates[1][0][2]
    out.geojson:1:112: error: the ring isn't closed: it starts at [170, 0] but ends at [-170, 0] [unclosed-ring]
        at coordinates[1][0][3]
    out.geojson:1:124: error: a ring needs at least 4 positions, but this has 2 [too-few-positions]
        at coordinates[2][0]
    out.geojson:1:131: error: the ring isn't closed: it starts at [0, 0] but ends at [1, 1] [unclosed-ring]
        at coordinates[2][0][1]
    out.geojson: failed: 0 features, 3 errors, 1 warning

    """
  with_tool(() => {
    expect run_command("--repair out.geojson", input: map) == CommandResult { exit_code: 1, stdout }
    expect read_file("out.geojson")
      == map.replace("[10, 1],  [11.50, 1]", "[11.50, 1],  [10, 1],  [10, 0]")
  })
}

test "a map that's cut short isn't repaired" with scenarios {
  map = """
    \{"type":"Point","coordinates":[47.6,-122.3}

    """
  stdout = """
    cut.geojson:1:43: error: expected a comma or ], but found '}' [not-json]
    cut.geojson: failed: 0 features, 1 error, 0 warnings

    """
  with_tool(() => {
    write_file("cut.geojson", map)
    expect run_command("--repair out.geojson cut.geojson") == CommandResult { exit_code: 1, stdout }
    expect read_file("out.geojson") is none
  })
}

test "a copy in a missing folder is named in the error" with scenarios {
  with_tool(() => {
    map = `{"type":"Point","coordinates":[47.6,-122.3]}` + "\n"
    result = run_command("--repair missing/out.geojson", input: map)
    expect result.exit_code == 3 and result.stdout == ""
    expect result.stderr.contains("missing/out.geojson")
  })
}

test "a map's extent can be given as its bounds" with scenarios {
  map = """
    \{"type":"FeatureCollection","features":[
    \{"type":"Feature","properties":\{"name":"Bench"},"geometry":\{"type":"Point","coordinates":[-122.3,47.612]}},
    \{"type":"Feature","properties":\{"name":"Trail"},"geometry":\{"type":"LineString","coordinates":[[-122.31,47.605,40],[-122.302,47.608,55]]}},
    \{"type":"Feature","properties":\{"name":"Lawn"},"geometry":\{"type":"Polygon","coordinates":[[[-122.3,47.60],[-122.295,47.60],[-122.295,47.604],[-122.3,47.60]]]}}
    ]}

    """
  summary = "park.geojson: passed: 3 features, 0 errors, 0 warnings\n"
  with_tool(() => {
    write_file("park.geojson", map)
    expect run_command("--extent park.geojson")
      == CommandResult { stdout: "park.geojson: extent: -122.31,47.6,-122.295,47.612\n{summary}" }
    expect run_command("--bounds -122.31,47.6,-122.295,47.612 park.geojson")
      == CommandResult { stdout: summary }
  })
}

test "an extent leaves out bad positions, and after a repair it's the copy's" with scenarios {
  map = """
    \{"type":"FeatureCollection","features":[
    \{"type":"Feature","properties":\{"name":"Bench"},"geometry":\{"type":"Point","coordinates":[47.7,-122.4]}},
    \{"type":"Feature","properties":\{"name":"Posts"},"geometry":\{"type":"MultiPoint","coordinates":[[-122.31,47.61],[550200,5272000],[-122.5],[-122.3,47.62]]}},
    \{"type":"Feature","properties":\{"name":"Lawn"},"geometry":\{"type":"Polygon","coordinates":[[[-122.3,47.6],[-122.29,47.6],[-122.29,47.605],[-122.3,47.605]]]}}
    ]}

    """
  checked = """
    survey.geojson:2:90: error: feature 1 "Bench": [47.7, -122.4] looks swapped: its latitude is impossible, and longitude goes first [swapped]
        at features[0].geometry.coordinates
    survey.geojson:3:112: error: feature 2 "Posts": [550200, 5272000] is out of range: longitude is -180 to 180, and latitude -90 to 90 [out-of-range]
        at features[1].geometry.coordinates[1]
    survey.geojson:3:129: error: feature 2 "Posts": a position needs both a longitude and a latitude [short-position]
        at features[1].geometry.coordinates[2]
    survey.geojson:4:139: error: feature 3 "Lawn": the ring isn't closed: it starts at [-122.3, 47.6] but ends at [-122.3, 47.605] [unclosed-ring]
        at features[2].geometry.coordinates[0][3]
    survey.geojson: extent: -122.31,47.6,-122.29,47.62
    survey.geojson: failed: 3 features, 4 errors, 0 warnings

    """
  repaired = """
    survey.geojson:2:90: repaired: feature 1 "Bench": 1 position swapped back [swapped]
        at features[0].geometry.coordinates
    survey.geojson:4:139: repaired: feature 3 "Lawn": ring closed [unclosed-ring]
        at features[2].geometry.coordinates[0][3]
    survey.geojson: repaired: 1 position swapped back, 1 ring closed, 0 rings reversed
    fixed.geojson:3:112: error: feature 2 "Posts": [550200, 5272000] is out of range: longitude is -180 to 180, and latitude -90 to 90 [out-of-range]
        at features[1].geometry.coordinates[1]
    fixed.geojson:3:129: error: feature 2 "Posts": a position needs both a longitude and a latitude [short-position]
        at features[1].geometry.coordinates[2]
    fixed.geojson: extent: -122.4,47.6,-122.29,47.7
    fixed.geojson: failed: 3 features, 2 errors, 0 warnings

    """
  with_tool(() => {
    write_file("survey.geojson", map)
    expect run_command("--extent survey.geojson") == CommandResult { exit_code: 1, stdout: checked }
    expect run_command("--extent --repair fixed.geojson survey.geojson")
      == CommandResult { exit_code: 1, stdout: repaired }
  })
}

test "a position that's only outside the park counts toward the extent" with scenarios {
  map = """
    \{"type":"FeatureCollection","features":[
    \{"type":"Feature","properties":\{"name":"Bench"},"geometry":\{"type":"Point","coordinates":[13.35,52.514]}},
    \{"type":"Feature","properties":\{"name":"Fountain"},"geometry":\{"type":"Point","coordinates":[52.512,13.36]}},
    \{"type":"Feature","properties":\{"name":"Gate"},"geometry":\{"type":"Point","coordinates":[13.3777,52.5163]}}
    ]}

    """
  stdout = """
    garden.geojson:3:93: error: feature 2 "Fountain": [52.512, 13.36] looks swapped: it's in the park only when reversed, and longitude goes first [swapped]
        at features[1].geometry.coordinates
    garden.geojson:4:89: warning: feature 3 "Gate": [13.3777, 52.5163] is outside the park's bounds [outside-park]
        at features[2].geometry.coordinates
    garden.geojson: extent: 13.35,52.514,13.3777,52.5163
    garden.geojson: failed: 3 features, 1 error, 1 warning

    """
  with_tool(() => {
    write_file("garden.geojson", map)
    expect run_command("--bounds 13.33,52.5,13.37,52.52 --extent garden.geojson")
      == CommandResult { exit_code: 1, stdout }
  })
}

test "an extent is rounded, and ignores bboxes and foreign members" with scenarios {
  map = """
    \{"type":"GeometryCollection","bbox":[-20,-20,20,20],"centre":\{"type":"Point","coordinates":[15,15]},"geometries":[
    \{"type":"Point","coordinates":[-5.00e-1,-0.0000000000004]},
    \{"type":"LineString","coordinates":[[1E1,0.25],[2,1.2345678901235]]}
    ]}

    """
  stdout = """
    <stdin>: extent: -0.5,0,10,1.234567890124
    <stdin>: passed: 0 features, 0 errors, 0 warnings

    """
  with_tool(() => {
    expect run_command("--extent", input: map) == CommandResult { stdout }
  })
}

test "a mask of the world gets every longitude, and a reef that isn't split doesn't"
    with scenarios {
  mask = """
    \{"type":"Polygon","coordinates":[[[-180,-85],[180,-85],[180,85],[-180,85],[-180,-85]],
    [[-122.31,47.6],[-122.31,47.61],[-122.3,47.61],[-122.31,47.6]]]}

    """
  world = """
    \{"type":"Polygon","coordinates":[[[-180,-85],[180,-85],[180,85],[-180,85],[-180,-85]]]}

    """
  reef = """
    \{"type":"Polygon","coordinates":[[[179.9,-16.8],[180,-16.8],[-180,-16.8],[-179.9,-16.8],[-180,-16.7],[180,-16.7],[179.9,-16.8]]]}

    """
  stdout = """
    mask.geojson:1:46: warning: the edge from [-180, -85] to [180, -85] goes the long way around the globe: to cross the antimeridian, split it there [unsplit-crossing]
        at coordinates[0][1]
    mask.geojson:1:65: warning: the edge from [180, 85] to [-180, 85] goes the long way around the globe: to cross the antimeridian, split it there [unsplit-crossing]
        at coordinates[0][3]
    mask.geojson: extent: -180,-85,180,85
    mask.geojson: passed: 0 features, 0 errors, 2 warnings
    world.geojson:1:46: warning: the edge from [-180, -85] to [180, -85] goes the long way around the globe: to cross the antimeridian, split it there [unsplit-crossing]
        at coordinates[0][1]
    world.geojson:1:65: warning: the edge from [180, 85] to [-180, 85] goes the long way around the globe: to cross the antimeridian, split it there [unsplit-crossing]
        at coordinates[0][3]
    world.geojson: extent: -180,-85,180,85
    world.geojson: passed: 0 features, 0 errors, 2 warnings
    reef.geojson:1:61: warning: the edge from [180, -16.8] to [-180, -16.8] goes the long way around the globe: to cross the antimeridian, split it there [unsplit-crossing]
        at coordinates[0][2]
    reef.geojson:1:102: warning: the edge from [-180, -16.7] to [180, -16.7] goes the long way around the globe: to cross the antimeridian, split it there [unsplit-crossing]
        at coordinates[0][5]
    reef.geojson: extent: 179.9,-16.8,-179.9,-16.7
    reef.geojson: passed: 0 features, 0 errors, 2 warnings

    """
  with_tool(() => {
    write_file("mask.geojson", mask)
    write_file("world.geojson", world)
    write_file("reef.geojson", reef)
    expect run_command("--extent mask.geojson world.geojson reef.geojson")
      == CommandResult { stdout }
  })
}

test "each map that can be read gets its own extent" with scenarios {
  empty = """
    \{"type":"FeatureCollection","bbox":[1,2,3,4],"features":[
    \{"type":"Feature","properties":\{"name":"Planned bench"},"geometry":null}
    ]}

    """
  stdout = """
    one.geojson: extent: 151.217,-33.864,151.217,-33.864
    one.geojson: passed: 0 features, 0 errors, 0 warnings
    empty.geojson: extent: none
    empty.geojson: passed: 1 feature, 0 errors, 0 warnings
    cut.geojson:2:1: error: expected a comma or }, but found the end of the file [not-json]
    cut.geojson: extent: none
    cut.geojson: failed: 0 features, 1 error, 0 warnings

    """
  with_tool(() => {
    write_file("one.geojson", `{"type":"Point","coordinates":[151.2170,-33.8640,12]}` + "\n")
    write_file("empty.geojson", empty)
    write_file("cut.geojson", `{"type":"Point","coordinates":[1,2]` + "\n")
    result = run_command("--extent one.geojson empty.geojson missing.geojson cut.geojson")
    expect result.exit_code == 2 and result.stdout == stdout
    expect result.stderr.contains("missing.geojson")
  })
}

test "a map that isn't JSON has no extent, even in a repair" with scenarios {
  stdout = cut_report.replace("cut: failed", "cut: extent: none\ncut: failed")
  with_tool(() => {
    expect run_command("--extent --repair new cut") == CommandResult { exit_code: 1, stdout }
    expect read_file("new") is none
  })
}

test "--extent only adds its line, just before the summary" (plan: Plan, repairs: Bool)
    with scenarios {
  map = plan.write()
  options = (map.bounds.map(edges => "--bounds {edges} ") else "")
    + if repairs { "--repair new " } else { "" }
  with_tool(() => {
    write_file("map", map.text)
    plain = run_command("{options}map")
    plain_copy = read_file("new")
    main_host().edit_disk(disk => { _ = disk.files.swap_remove("new") })

    result = run_command("--extent {options}map")
    var lines = result.stdout.lines()
    added = lines.remove(lines.size - 2)
    expect CommandResult { ..result, stdout: "{lines.join("\n")}\n" } == plain
    expect read_file("new") == plain_copy
    if repairs {
      expect run_command("--extent {options.replace("--repair new ", "")}new").stdout
        .lines()
        .has(added)
    } else {
      expect added == "map: extent: {map.extent else "none"}"
    }
  })
}
