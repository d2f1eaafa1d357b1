// The command with --extent.
import server/scenarios { CommandResult, main_host, read_file, run_command, write_file }
import ./main { cut_report, with_tool }
import ./planted { Plan }

test "a map's extent can be given as its bounds" with scenarios {
  map = """
    \{"type":"FeatureCollection","features":[
    \{"type":"Feature","properties":\{"name":"Bench"},"geometry":\{"type":"Point","coordinates":[-122.3,47.612]}},
    \{"type":"Feature","properties":\{"name":"Trail"},"geometry":\{"type":"LineString","coordinates":[[-122.31,47.605,40],[-122.302,47.608,55]]}},
    \{"type":"Feature","properties":\{"name":"Lawn"},"geometry":\{"type":"Polygon","coordinates":[[[-122.3,47.60],[-122.295,47.60],[-122.295,47.604],[-122.3,47.60]]]}}
    ]}

    """
  summary = "park.geojson: passed: 3 features, 0 errors, 0 warnings\n"
  with_tool(() => {
    write_file("park.geojson", map)
    expect run_command("--extent park.geojson")
      == CommandResult { stdout: "park.geojson: extent: -122.31,47.6,-122.295,47.612\n{summary}" }
    expect run_command("--bounds -122.31,47.6,-122.295,47.612 park.geojson")
      == CommandResult { stdout: summary }
  })
}

test "an extent leaves out bad positions, and after a repair it's the copy's" with scenarios {
  map = """
    \{"type":"FeatureCollection","features":[
    \{"type":"Feature","properties":\{"name":"Bench"},"geometry":\{"type":"Point","coordinates":[47.7,-122.4]}},
    \{"type":"Feature","properties":\{"name":"Posts"},"geometry":\{"type":"MultiPoint","coordinates":[[-122.31,47.61],[550200,5272000],[-122.5],[-122.3,47.62]]}},
    \{"type":"Feature","properties":\{"name":"Lawn"},"geometry":\{"type":"Polygon","coordinates":[[[-122.3,47.6],[-122.29,47.6],[-122.29,47.605],[-122.3,47.605]]]}}
    ]}

    """
  checked = """
    survey.geojson:2:90: error: feature 1 "Bench": [47.7, -122.4] looks swapped: its latitude is impossible, and longitude goes first [swapped]
        at features[0].geometry.coordinates
    survey.geojson:3:112: error: feature 2 "Posts": [550200, 5272000] is out of range: longitude is -180 to 180, and latitude -90 to 90 [out-of-range]
        at features[1].geometry.coordinates[1]
    survey.geojson:3:129: error: feature 2 "Posts": a position needs both a longitude and a latitude [short-position]
        at features[1].geometry.coordinates[2]
    survey.geojson:4:139: error: feature 3 "Lawn": the ring isn't closed: it starts at [-122.3, 47.6] but ends at [-122.3, 47.605] [unclosed-ring]
        at features[2].geometry.coordinates[0][3]
    survey.geojson: extent: -122.31,47.6,-122.29,47.62
    survey.geojson: failed: 3 features, 4 errors, 0 warnings

    """
  repaired = """
    survey.geojson:2:90: repaired: feature 1 "Bench": 1 position swapped back [swapped]
        at features[0].geometry.coordinates
    survey.geojson:4:139: repaired: feature 3 "Lawn": ring closed [unclosed-ring]
        at features[2].geometry.coordinates[0][3]
    survey.geojson: repaired: 1 position swapped back, 1 ring closed, 0 rings reversed
    fixed.geojson:3:112: error: feature 2 "Posts": [550200, 5272000] is out of range: longitude is -180 to 180, and latitude -90 to 90 [out-of-range]
        at features[1].geometry.coordinates[1]
    fixed.geojson:3:129: error: feature 2 "Posts": a position needs both a longitude and a latitude [short-position]
        at features[1].geometry.coordinates[2]
    fixed.geojson: extent: -122.4,47.6,-122.29,47.7
    fixed.geojson: failed: 3 features, 2 errors, 0 warnings

    """
  with_tool(() => {
    write_file("survey.geojson", map)
    expect run_command("--extent survey.geojson") == CommandResult { exit_code: 1, stdout: checked }
    expect run_command("--extent --repair fixed.geojson survey.geojson")
      == CommandResult { exit_code: 1, stdout: repaired }
  })
}

test "a position that's only outside the park counts toward the extent" with scenarios {
  map = """
    \{"type":"FeatureCollection","features":[
    \{"type":"Feature","properties":\{"name":"Bench"},"geometry":\{"type":"Point","coordinates":[13.35,52.514]}},
    \{"type":"Feature","properties":\{"name":"Fountain"},"geometry":\{"type":"Point","coordinates":[52.512,13.36]}},
    \{"type":"Feature","properties":\{"name":"Gate"},"geometry":\{"type":"Point","coordinates":[13.3777,52.5163]}}
    ]}

    """
  stdout = """
    garden.geojson:3:93: error: feature 2 "Fountain": [52.512, 13.36] looks swapped: it's in the park only when reversed, and longitude goes first [swapped]
        at features[1].geometry.coordinates
    garden.geojson:4:89: warning: feature 3 "Gate": [13.3777, 52.5163] is outside the park's bounds [outside-park]
        at features[2].geometry.coordinates
    garden.geojson: extent: 13.35,52.514,13.3777,52.5163
    garden.geojson: failed: 3 features, 1 error, 1 warning

    """
  with_tool(() => {
    write_file("garden.geojson", map)
    expect run_command("--bounds 13.33,52.5,13.37,52.52 --extent garden.geojson")
      == CommandResult { exit_code: 1, stdout }
  })
}

test "an extent is rounded, and ignores bboxes and foreign members" with scenarios {
  map = """
    \{"type":"GeometryCollection","bbox":[-20,-20,20,20],"centre":\{"type":"Point","coordinates":[15,15]},"geometries":[
    \{"type":"Point","coordinates":[-5.00e-1,-0.0000000000004]},
    \{"type":"LineString","coordinates":[[1E1,0.25],[2,1.2345678901235]]}
    ]}

    """
  stdout = """
    <stdin>: extent: -0.5,0,10,1.234567890124
    <stdin>: passed: 0 features, 0 errors, 0 warnings

    """
  with_tool(() => {
    expect run_command("--extent", input: map) == CommandResult { stdout }
  })
}

test "bounds that cover over half the globe get their note, and don't widen the extent"
    with scenarios {
  map = """
    \{"type":"FeatureCollection","features":[
    \{"type":"Feature","properties":\{"name":"Ridge trail"},"geometry":\{"type":"MultiLineString","coordinates":[[[179.9,-16.8],[180,-16.79]],[[-180,-16.79],[-179.95,-16.78]]]}}
    ]}

    """
  stdout = """
    ridge.geojson: extent: 179.9,-16.8,-179.95,-16.78
    ridge.geojson: passed: 1 feature, 0 errors, 0 warnings

    """
  with_tool(() => {
    write_file("ridge.geojson", map)
    result = run_command("--bounds 179.8,-17,170,-16.6 --extent ridge.geojson")
    expect result.exit_code == 0 and result.stdout == stdout
    expect result.stderr.contains("over half the globe")
  })
}

test "a mask of the world gets every longitude, and a reef that isn't split doesn't"
    with scenarios {
  mask = """
    \{"type":"Polygon","coordinates":[[[-180,-85],[180,-85],[180,85],[-180,85],[-180,-85]],
    [[-122.31,47.6],[-122.31,47.61],[-122.3,47.61],[-122.31,47.6]]]}

    """
  world = """
    \{"type":"Polygon","coordinates":[[[-180,-85],[180,-85],[180,85],[-180,85],[-180,-85]]]}

    """
  reef = """
    \{"type":"Polygon","coordinates":[[[179.9,-16.8],[180,-16.8],[-180,-16.8],[-179.9,-16.8],[-180,-16.7],[180,-16.7],[179.9,-16.8]]]}

    """
  stdout = """
    mask.geojson:1:46: warning: the edge from [-180, -85] to [180, -85] goes the long way around the globe: to cross the antimeridian, split it there [unsplit-crossing]
        at coordinates[0][1]
    mask.geojson:1:65: warning: the edge from [180, 85] to [-180, 85] goes the long way around the globe: to cross the antimeridian, split it there [unsplit-crossing]
        at coordinates[0][3]
    mask.geojson: extent: -180,-85,180,85
    mask.geojson: passed: 0 features, 0 errors, 2 warnings
    world.geojson:1:46: warning: the edge from [-180, -85] to [180, -85] goes the long way around the globe: to cross the antimeridian, split it there [unsplit-crossing]
        at coordinates[0][1]
    world.geojson:1:65: warning: the edge from [180, 85] to [-180, 85] goes the long way around the globe: to cross the antimeridian, split it there [unsplit-crossing]
        at coordinates[0][3]
    world.geojson: extent: -180,-85,180,85
    world.geojson: passed: 0 features, 0 errors, 2 warnings
    reef.geojson:1:61: warning: the edge from [180, -16.8] to [-180, -16.8] goes the long way around the globe: to cross the antimeridian, split it there [unsplit-crossing]
        at coordinates[0][2]
    reef.geojson:1:102: warning: the edge from [-180, -16.7] to [180, -16.7] goes the long way around the globe: to cross the antimeridian, split it there [unsplit-crossing]
        at coordinates[0][5]
    reef.geojson: extent: 179.9,-16.8,-179.9,-16.7
    reef.geojson: passed: 0 features, 0 errors, 2 warnings

    """
  with_tool(() => {
    write_file("mask.geojson", mask)
    write_file("world.geojson", world)
    write_file("reef.geojson", reef)
    expect run_command("--extent mask.geojson world.geojson reef.geojson")
      == CommandResult { stdout }
  })
}

test "each map that can be read gets its own extent" with scenarios {
  empty = """
    \{"type":"FeatureCollection","bbox":[1,2,3,4],"features":[
    \{"type":"Feature","properties":\{"name":"Planned bench"},"geometry":null}
    ]}

    """
  stdout = """
    one.geojson: extent: 151.217,-33.864,151.217,-33.864
    one.geojson: passed: 0 features, 0 errors, 0 warnings
    empty.geojson: extent: none
    empty.geojson: passed: 1 feature, 0 errors, 0 warnings
    cut.geojson:2:1: error: expected a comma or }, but found the end of the file [not-json]
    cut.geojson: extent: none
    cut.geojson: failed: 0 features, 1 error, 0 warnings

    """
  with_tool(() => {
    write_file("one.geojson", `{"type":"Point","coordinates":[151.2170,-33.8640,12]}` + "\n")
    write_file("empty.geojson", empty)
    write_file("cut.geojson", `{"type":"Point","coordinates":[1,2]` + "\n")
    result = run_command("--extent one.geojson empty.geojson missing.geojson cut.geojson")
    expect result.exit_code == 2 and result.stdout == stdout
    expect result.stderr.contains("missing.geojson")
  })
}

test "a map that isn't JSON has no extent, even in a repair" with scenarios {
  stdout = cut_report.replace("cut: failed", "cut: extent: none\ncut: failed")
  with_tool(() => {
    expect run_command("--extent --repair new cut") == CommandResult { exit_code: 1, stdout }
    expect read_file("new") is none
  })
}

test "--extent only adds its line, just before the summary" (plan: Plan, repairs: Bool)
    with scenarios {
  map = plan.write()
  options = (map.bounds.map(edges => "--bounds {edges} ") else "")
    + if repairs { "--repair new " } else { "" }
  with_tool(() => {
    write_file("map", map.text)
    plain = run_command("{options}map")
    plain_copy = read_file("new")
    main_host().edit_disk(disk => { _ = disk.files.swap_remove("new") })

    result = run_command("--extent {options}map")
    var lines = result.stdout.lines()
    added = lines.remove(lines.size - 2)
    expect CommandResult { ..result, stdout: "{lines.join("\n")}\n" } == plain
    expect read_file("new") == plain_copy
    if repairs {
      expect run_command("--extent {options.replace("--repair new ", "")}new").stdout
        .lines()
        .has(added)
    } else {
      expect added == "map: extent: {map.extent else "none"}"
    }
  })
}
