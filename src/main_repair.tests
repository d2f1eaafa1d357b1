// The command with --repair: what it prints, and how it saves the copy.
import server/scenarios {
  CommandResult, check_concurrent, main_host, power_loss, read_file, run_command, set_disk_fault,
  write_file,
}
import ./main { cut, cut_report, good, good_report, with_tool }

const no_repairs = "repaired: 0 positions swapped back, 0 rings closed, 0 rings reversed\n"
const copy_report = good_report.replace("good", "new")

test "a map that needs nothing is copied exactly, from a file or standard input" with scenarios {
  (arguments, name) = each(("good", "good"), ("", "<stdin>"), ("-", "<stdin>"))
  with_tool(() => {
    expect run_command("--repair new {arguments}", input: good)
      == CommandResult { stdout: "{name}: {no_repairs}{copy_report}" }
    expect read_file("new") == good
  })
}

test "a park is repaired, its copy is never replaced, and needs no more repair" with scenarios {
  map = """
    \{"type":"FeatureCollection","features":[
    \{"type":"Feature","properties":\{"name":"Bench"},"geometry":\{"type":"Point","coordinates":[-16.81,179.95]}},
    \{"type":"Feature","properties":\{"name":"Reef"},"geometry":\{"type":"MultiPolygon","coordinates":[[[[179.9,-16.8],[180,-16.7],[180,-16.8],[179.9,-16.8]]],[[[-180,-16.8],[-179.9,-16.8],[-180,-16.7],[-180,-16.8]]]]}},
    \{"type":"Feature","properties":\{"name":"Lawn"},"geometry":\{"type":"Polygon","coordinates":[[[179.91,-16.83],[179.92,-16.83],[179.92,-16.82],[179.91,-16.82]]]}},
    \{"type":"Feature","properties":\{"name":"Pond"},"geometry":\{"type":"Polygon","coordinates":[[[179.93,-16.83],[179.93,-16.82],[179.94,-16.82],[179.93,-16.83]]]}}
    ]}

    """
  stdout = """
    park.geojson:2:90: repaired: feature 1 "Bench": 1 position swapped back [swapped]
        at features[0].geometry.coordinates
    park.geojson:4:141: repaired: feature 3 "Lawn": ring closed [unclosed-ring]
        at features[2].geometry.coordinates[0][3]
    park.geojson: repaired: 1 position swapped back, 1 ring closed, 2 rings reversed
    fixed.geojson: passed: 4 features, 0 errors, 0 warnings

    """
  with_tool(() => {
    write_file("park.geojson", map)
    expect run_command("--bounds 179.8,-17,-179.8,-16.6 --repair fixed.geojson park.geojson")
      == CommandResult { stdout }
    fixed = read_file("fixed.geojson")
    expect read_file("park.geojson") == map

    refused = run_command("--repair fixed.geojson park.geojson")
    expect refused.exit_code == 2 and refused.stdout == ""
    expect refused.stderr.contains("fixed.geojson") and read_file("fixed.geojson") == fixed

    expect run_command("--bounds 179.8,-17,-179.8,-16.6 --repair again.geojson fixed.geojson")
      == CommandResult {
        stdout: "fixed.geojson: {no_repairs}again.geojson: passed: 4 features, 0 errors, 0 warnings\n",
      }

    expect read_file("again.geojson") == fixed
  })
}

test "rings that can't be closed are reported in the copy" with scenarios {
  map = """
    \{"type":"MultiPolygon","coordinates":[[[[10, 0], [10, 1],  [11.50, 1]]],[[[170,0],[170,10],[-170,10],[-170,0]]],[[[0,0],[1,1]]]]}

    """
  stdout = """
    <stdin>:1:60: repaired: ring closed [unclosed-ring]
        at coordinates[0][0][2]
    <stdin>: repaired: 0 positions swapped back, 1 ring closed, 1 ring reversed
    out.geojson:1:102: warning: the edge from [170, 10] to [-170, 10] goes the long way around the globe: to cross the antimeridian, split it there [unsplit-crossing]
        at coordinates[1][0][2]
    out.geojson:1:112: error: the ring isn't closed: it starts at [170, 0] but ends at [-170, 0] [unclosed-ring]
        at coordinates[1][0][3]
    out.geojson:1:124: error: a ring needs at least 4 positions, but this has 2 [too-few-positions]
        at coordinates[2][0]
    out.geojson:1:131: error: the ring isn't closed: it starts at [0, 0] but ends at [1, 1] [unclosed-ring]
        at coordinates[2][0][1]
    out.geojson: failed: 0 features, 3 errors, 1 warning

    """
  with_tool(() => {
    expect run_command("--repair out.geojson", input: map) == CommandResult { exit_code: 1, stdout }
    expect read_file("out.geojson")
      == map.replace("[10, 1],  [11.50, 1]", "[11.50, 1],  [10, 1],  [10, 0]")
  })
}

test "flat rings, slivers and the spelling of a ring's ends are left for the copy's report"
    with scenarios {
  map = """
    \{"type":"FeatureCollection","features":[
    \{"type":"Feature","properties":\{"name":"Hedge"},"geometry":\{"type":"Polygon","coordinates":[[[0,0],[1,1],[2,2],[0,0]],[[0,0],[9,0],[9,9],[0,0]]]}},
    \{"type":"Feature","properties":\{"name":"Sliver"},"geometry":\{"type":"Polygon","coordinates":[[[0,0],[1,1.0000000000009],[2,2],[0,0]]]}},
    \{"type":"Feature","properties":\{"name":"Twins"},"geometry":\{"type":"Polygon","coordinates":[[[0,0],[0,5],[5,5],[0.0,0]],[[0,0],[5,5],[0,5],[0,0]]]}}
    ]}

    """
  stdout = """
    beds.geojson: repaired: 0 positions swapped back, 0 rings closed, 3 rings reversed
    fixed.geojson:2:93: warning: feature 1 "Hedge": the ring has no direction: it encloses no area, or crosses itself [flat-ring]
        at features[0].geometry.coordinates[0]
    fixed.geojson:3:94: warning: feature 2 "Sliver": the ring is too thin to tell which way it runs [flat-ring]
        at features[1].geometry.coordinates[0]
    fixed.geojson:4:114: warning: feature 3 "Twins": the ring's ends are equal, but should be written alike: [0.0, 0], [0, 0] [ring-ends-spelling]
        at features[2].geometry.coordinates[0][3]
    fixed.geojson: passed: 3 features, 0 errors, 3 warnings

    """
  with_tool(() => {
    write_file("beds.geojson", map)
    expect run_command("--repair fixed.geojson beds.geojson") == CommandResult { stdout }
  })
}

test "a copy keeps a byte order mark and a CR LF, and columns count characters" with scenarios {
  map = """
    \u{feff}\{"type":"Feature","id":"c-1","properties":\{"name":"Café"},"geometry":\{"type":"Point","coordinates":[47.60,-122.3]}}\r

    """
  stdout = """
    marked.geojson:1:100: repaired: feature 1 "Café" (id "c-1"): 1 position swapped back [swapped]
        at geometry.coordinates
    marked.geojson: repaired: 1 position swapped back, 0 rings closed, 0 rings reversed
    fixed.geojson:1:1: warning: the file begins with a byte order mark, which some programs refuse [byte-order-mark]
    fixed.geojson: passed: 1 feature, 0 errors, 1 warning

    """
  with_tool(() => {
    write_file("marked.geojson", map)
    expect run_command("--repair fixed.geojson marked.geojson") == CommandResult { stdout }
    expect read_file("fixed.geojson") == map.replace("47.60,-122.3", "-122.3,47.60")
  })
}

test "a map that isn't JSON gets its usual report, and no copy" with scenarios {
  with_tool(() => {
    expect run_command("--repair new cut") == CommandResult { exit_code: 1, stdout: cut_report }
    expect read_file("new") is none
  })
}

table Refusal    | arguments: Str                 | exit_code: Int | reason: Str {
  two_maps       | "--repair new good good"       | 2              | "only one map"
  input_twice    | "--repair new - -"             | 2              | "only one map"
  dash           | "--repair - good"              | 2              | "--repair: - isn't accepted"
  lost_map       | "--repair new lost"            | 2              | `"lost": no such file`
  wrong_bounds   | "--repair new --bounds 1 good" | 2              | "--bounds must be"
  same_file      | "--repair good good"           | 2              | `"good": it already exists`
  taken          | "--repair cut good"            | 2              | `"cut": it already exists`
  taken_not_json | "--repair good cut"            | 2              | `"good": it already exists`
  no_folder      | "--repair missing/new"         | 3              | `"missing/new": no such file`
}

fn file_names() -> List<Text> {
  var names = List<Text>()
  main_host().edit_disk(disk => { names = disk.files.keys() })
  names
}

test "a repair that can't be made only says why, and leaves the files alone" with scenarios {
  refusal = each(Refusal.all)
  with_tool(() => {
    before = file_names()
    result = run_command(refusal.arguments, input: good)
    expect result.exit_code == refusal.exit_code and result.stdout == ""
    expect result.stderr.contains(refusal.reason)
    expect file_names() == before and read_file("good") == good and read_file("cut") == cut
  })
}

test "a full or failing disk leaves no part of a copy" with scenarios {
  fault: scenarios.DiskFault = each(:full, :error, :error_after(0))
  with_tool(() => {
    before = file_names()
    set_disk_fault(fault)
    result = run_command("--repair new good")
    expect result.exit_code == 3 and result.stdout == "" and result.stderr.contains("new")
    expect file_names() == before
  })
}

test "a whole copy counts as written, even if its folder can't be synced" with scenarios {
  with_tool(() => {
    set_disk_fault(:error_after(1))
    result = run_command("--repair new good")
    expect result.exit_code == 0 and result.stdout == "good: {no_repairs}{copy_report}"
    expect result.stderr.contains("a power cut") and read_file("new") == good
  })
}

test "a copy survives a power cut" with scenarios {
  with_tool(() => {
    expect run_command("--repair new good").exit_code == 0
    power_loss()
    expect read_file("new") == good
  })
}

test "of two runs that want the same copy, one is refused" with scenarios {
  other = each(good, "[]")
  with_tool(() => check_concurrent("--repair new good", "--repair new", second_input: other))
}
