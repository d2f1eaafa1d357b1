// The command with --repair, on maps where a repair would be a guess.
import server/scenarios { CommandResult, read_file, run_command, write_file }
import ./helpers { geometry_collection }
import ./main { with_tool }

// For each line, the words in it that tell the notes on doubtful swaps apart.
fn note_words(stderr: Str) -> List<Text> {
  stderr.lines()
    .map(line => ["widen", "crs", "overlap"].filter(word => line.contains(word)).join(" "))
}

test "a trail with a position that isn't surely right is left alone, with no note" with scenarios {
  map = """
    \{"type":"FeatureCollection","features":[
    \{"type":"Feature","properties":\{"name":"Old trail"},"geometry":\{"type":"LineString","coordinates":[[47.6,-122.3],[47.61,-12.23]]}},
    \{"type":"Feature","properties":\{"name":"New trail"},"geometry":\{"type":"LineString","coordinates":[[47.6,-122.3],[-122.31,47.61]]}}
    ]}

    """
  stdout = """
    trails.geojson:3:100: repaired: feature 2 "New trail": 1 position swapped back [swapped]
        at features[1].geometry.coordinates[0]
    trails.geojson: repaired: 1 position swapped back, 0 rings closed, 0 rings reversed
    fixed.geojson:2:100: error: feature 1 "Old trail": [47.6, -122.3] looks swapped: its latitude is impossible, and longitude goes first [swapped]
        at features[0].geometry.coordinates[0]
    fixed.geojson: failed: 2 features, 1 error, 0 warnings

    """
  with_tool(() => {
    write_file("trails.geojson", map)
    expect run_command("--repair fixed.geojson trails.geojson")
      == CommandResult { exit_code: 1, stdout }
  })
}

test "one stray position stops every weak swap, and the copy is kept though it fails"
    with scenarios {
  map = """
    \{"type":"FeatureCollection","features":[
    \{"type":"Feature","properties":\{"name":"Towpath"},"geometry":\{"type":"LineString","coordinates":[[51.5,-0.1],[51.55,-0.1],[51.7,-0.1]]}},
    \{"type":"Feature","properties":\{"name":"Avenue"},"geometry":\{"type":"LineString","coordinates":[[-0.1,51.5],[51.51,-0.1,12],[-0.1,51.52],[51.53,-0.10]]}},
    \{"type":"Feature","properties":\{"name":"Green"},"geometry":\{"type":"Polygon","coordinates":[[[51.5,-0.1],[51.5,0],[51.55,0]],[[51.51,-0.02],[51.52,-0.02],[51.51,-0.01],[51.51,-0.02]]]}}
    ]}

    """
  stdout = """
    london.geojson: repaired: 0 positions swapped back, 0 rings closed, 0 rings reversed
    out.geojson:2:98: error: feature 1 "Towpath": [51.5, -0.1] looks swapped: it's in the park only when reversed, and longitude goes first (2 positions in a row) [swapped]
        at features[0].geometry.coordinates[0]
    out.geojson:2:123: warning: feature 1 "Towpath": [51.7, -0.1] is outside the park's bounds [outside-park]
        at features[0].geometry.coordinates[2]
    out.geojson:3:109: error: feature 2 "Avenue": [51.51, -0.1, 12] looks swapped: it's in the park only when reversed, and longitude goes first [swapped]
        at features[1].geometry.coordinates[1]
    out.geojson:3:138: error: feature 2 "Avenue": [51.53, -0.10] looks swapped: it's in the park only when reversed, and longitude goes first [swapped]
        at features[1].geometry.coordinates[3]
    out.geojson:4:93: error: feature 3 "Green": a ring needs at least 4 positions, but this has 3 [too-few-positions]
        at features[2].geometry.coordinates[0]
    out.geojson:4:94: error: feature 3 "Green": [51.5, -0.1] looks swapped: it's in the park only when reversed, and longitude goes first (3 positions in a row) [swapped]
        at features[2].geometry.coordinates[0][0]
    out.geojson:4:115: error: feature 3 "Green": the ring isn't closed: it starts at [51.5, -0.1] but ends at [51.55, 0] [unclosed-ring]
        at features[2].geometry.coordinates[0][2]
    out.geojson:4:127: error: feature 3 "Green": [51.51, -0.02] looks swapped: it's in the park only when reversed, and longitude goes first (4 positions in a row) [swapped]
        at features[2].geometry.coordinates[1][0]
    out.geojson: failed: 3 features, 7 errors, 1 warning

    """
  with_tool(() => {
    write_file("london.geojson", map)
    result = run_command("--bounds -0.2,51.4,0.1,51.6 --repair out.geojson london.geojson")
    expect result.exit_code == 1 and result.stdout == stdout
    expect note_words(result.stderr) == ["widen"] and read_file("out.geojson") == map
  })
}

test "two swapped benches are left alone until the bounds hold both" with scenarios {
  map = """
    \{"type":"FeatureCollection","features":[
    \{"type":"Feature","properties":\{"name":"Bench"},"geometry":\{"type":"Point","coordinates":[51.505,-0.11]}},
    \{"type":"Feature","properties":\{"name":"North bench"},"geometry":\{"type":"Point","coordinates":[51.5101,-0.11]}},
    \{"type":"Feature","properties":\{"name":"Lawn"},"geometry":\{"type":"Polygon","coordinates":[[[-0.115,51.502],[-0.11,51.502],[-0.11,51.504]]]}}
    ]}

    """
  narrow = """
    benches.geojson:4:124: repaired: feature 3 "Lawn": ring closed [unclosed-ring]
        at features[2].geometry.coordinates[0][2]
    benches.geojson: repaired: 0 positions swapped back, 1 ring closed, 0 rings reversed
    fixed.geojson:2:90: error: feature 1 "Bench": [51.505, -0.11] looks swapped: it's in the park only when reversed, and longitude goes first [swapped]
        at features[0].geometry.coordinates
    fixed.geojson:3:96: warning: feature 2 "North bench": [51.5101, -0.11] is outside the park's bounds [outside-park]
        at features[1].geometry.coordinates
    fixed.geojson: failed: 3 features, 1 error, 1 warning

    """
  wide = """
    benches.geojson:2:90: repaired: feature 1 "Bench": 1 position swapped back [swapped]
        at features[0].geometry.coordinates
    benches.geojson:3:96: repaired: feature 2 "North bench": 1 position swapped back [swapped]
        at features[1].geometry.coordinates
    benches.geojson:4:124: repaired: feature 3 "Lawn": ring closed [unclosed-ring]
        at features[2].geometry.coordinates[0][2]
    benches.geojson: repaired: 2 positions swapped back, 1 ring closed, 0 rings reversed
    wider.geojson: passed: 3 features, 0 errors, 0 warnings

    """
  with_tool(() => {
    write_file("benches.geojson", map)
    result = run_command("--bounds -0.12,51.5,-0.1,51.51 --repair fixed.geojson benches.geojson")
    expect result.exit_code == 1 and result.stdout == narrow
    expect note_words(result.stderr) == ["widen"]
    expect run_command("--bounds -0.13,51.49,-0.09,51.52 --repair wider.geojson benches.geojson")
      == CommandResult { stdout: wide }
  })
}

test "a stray gate doesn't stop the swap of an impossible latitude" with scenarios {
  map = """
    \{"type":"FeatureCollection","crs":\{"type":"name","properties":\{"name":"urn:ogc:def:crs:OGC:1.3:CRS84"}},"features":[
    \{"type":"Feature","properties":\{"name":"Bench"},"geometry":\{"type":"Point","coordinates":[47.605,-122.3]}},
    \{"type":"Feature","properties":\{"name":"Gate"},"geometry":\{"type":"Point","coordinates":[-122.32,47.605]}}
    ]}

    """
  stdout = """
    seattle.geojson:2:90: repaired: feature 1 "Bench": 1 position swapped back [swapped]
        at features[0].geometry.coordinates
    seattle.geojson: repaired: 1 position swapped back, 0 rings closed, 0 rings reversed
    fixed.geojson:1:29: warning: "crs" is obsolete, and coordinates are always WGS 84 longitude and latitude [obsolete-crs]
        at crs
    fixed.geojson:3:89: warning: feature 2 "Gate": [-122.32, 47.605] is outside the park's bounds [outside-park]
        at features[1].geometry.coordinates
    fixed.geojson: passed: 2 features, 0 errors, 2 warnings

    """
  with_tool(() => {
    write_file("seattle.geojson", map)
    expect run_command(
      "--bounds -122.31,47.6,-122.295,47.612 --repair fixed.geojson seattle.geojson"
    ) == CommandResult { stdout }
  })
}

test "a map in meters has no position swapped" with scenarios {
  map = """
    \{"type":"FeatureCollection","crs":\{"type":"name","properties":\{"name":"Site grid in meters"}},"features":[
    \{"type":"Feature","properties":\{"name":"Bench"},"geometry":\{"type":"Point","coordinates":[40,120]}},
    \{"type":"Feature","properties":\{"name":"Bed"},"geometry":\{"type":"Polygon","coordinates":[[[10,10],[10,20],[20,20],[10,10]]]}}
    ]}

    """
  stdout = """
    grid.geojson: repaired: 0 positions swapped back, 0 rings closed, 1 ring reversed
    fixed.geojson:1:29: warning: "crs" is obsolete, and coordinates are always WGS 84 longitude and latitude [obsolete-crs]
        at crs
    fixed.geojson:2:90: error: feature 1 "Bench": [40, 120] looks swapped: its latitude is impossible, and longitude goes first [swapped]
        at features[0].geometry.coordinates
    fixed.geojson: failed: 2 features, 1 error, 1 warning

    """
  with_tool(() => {
    write_file("grid.geojson", map)
    result = run_command("--repair fixed.geojson grid.geojson")
    expect result.exit_code == 1 and result.stdout == stdout
    expect note_words(result.stderr) == ["crs"]
  })
}

test "a trail isn't bent in a park whose longitudes and latitudes overlap" with scenarios {
  map = """
    \{"type":"FeatureCollection","features":[
    \{"type":"Feature","properties":\{"name":"Trail"},"geometry":\{"type":"LineString","coordinates":[[30.505,30.54],[30.52,30.505],[30.51,30.545]]}}
    ]}

    """
  stdout = """
    egypt.geojson: repaired: 0 positions swapped back, 0 rings closed, 0 rings reversed
    fixed.geojson:2:111: error: feature 1 "Trail": [30.52, 30.505] looks swapped: it's in the park only when reversed, and longitude goes first [swapped]
        at features[0].geometry.coordinates[1]
    fixed.geojson: failed: 1 feature, 1 error, 0 warnings

    """
  with_tool(() => {
    write_file("egypt.geojson", map)
    result = run_command("--bounds 30.5,30.51,30.53,30.55 --repair fixed.geojson egypt.geojson")
    expect result.exit_code == 1 and result.stdout == stdout
    expect note_words(result.stderr) == ["overlap"] and read_file("fixed.geojson") == map
  })
}

test "a geometry with no swap is repaired, whatever is in doubt" with scenarios {
  map = """
    \{"type":"FeatureCollection","crs":\{},"features":[
    \{"type":"Feature","properties":\{"name":"Posts"},"geometry":\{"type":"MultiPoint","coordinates":[[25,10],[50,50]]}},
    \{"type":"Feature","properties":\{"name":"Bed"},"geometry":\{"type":"Polygon","coordinates":[[[1,6],[2,6],[2,7]]]}}
    ]}

    """
  stdout = """
    posts.geojson:3:104: repaired: feature 2 "Bed": ring closed [unclosed-ring]
        at features[1].geometry.coordinates[0][2]
    posts.geojson: repaired: 0 positions swapped back, 1 ring closed, 0 rings reversed
    fixed.geojson:1:29: warning: "crs" is obsolete, and coordinates are always WGS 84 longitude and latitude [obsolete-crs]
        at crs
    fixed.geojson:2:96: error: feature 1 "Posts": [25, 10] looks swapped: it's in the park only when reversed, and longitude goes first [swapped]
        at features[0].geometry.coordinates[0]
    fixed.geojson:2:104: warning: feature 1 "Posts": [50, 50] is outside the park's bounds [outside-park]
        at features[0].geometry.coordinates[1]
    fixed.geojson: failed: 2 features, 1 error, 2 warnings

    """
  with_tool(() => {
    write_file("posts.geojson", map)
    result = run_command("--bounds 0,5,20,30 --repair fixed.geojson posts.geojson")
    expect result.exit_code == 1 and result.stdout == stdout
    expect note_words(result.stderr) == ["widen", "crs", "overlap"]
  })
}

test "each rule gives one note, and only if it puts a swap in doubt" with scenarios {
  (positions, words) = each(
    ("[25, 10], [26, 10], [50, 50], [60, 60]", "widen, crs, overlap"),
    ("[25, 10]", "crs, overlap"),
    ("[25, 100], [50, 50]", "crs"),
    ("[10, 25], [50, 50]", ""),
  )
  posts = `{"type": "MultiPoint", "crs": {}, "coordinates": [` + positions + "]}"
  map = geometry_collection([posts, posts])
  with_tool(() => {
    result = run_command("--bounds 0,5,20,30 --repair new", input: map)
    expect note_words(result.stderr).join(", ") == words and read_file("new") == map
    expect result.exit_code == if words == "" { 0 } else { 1 }
  })
}

test "a doubt is only noted once a copy is saved" with scenarios {
  with_tool(() => {
    write_file("map", `{"type": "MultiPoint", "coordinates": [[51.5, 0], [53, 0]]}`)
    unsaved = run_command("--bounds -1,51,1,52 --repair missing/new map")
    expect unsaved.exit_code == 3 and not unsaved.stderr.contains("widen")
    expect run_command("--bounds -1,51,1,52 map").stderr == ""
    expect note_words(run_command("--bounds -1,51,1,52 --repair new map").stderr) == ["widen"]
  })
}

test "rings that seem to be in the wrong order keep their warnings" with scenarios {
  map = """
    \{"type":"FeatureCollection","features":[
    \{"type":"Feature","properties":\{"name":"Lake"},"geometry":\{"type":"Polygon","coordinates":[[[0,0],[0,9],[9,9],[9,0],[0,0]],[[1,1],[2,1],[2,2],[1,1]]]}},
    \{"type":"Feature","properties":\{"name":"Mere"},"geometry":\{"type":"Polygon","coordinates":[[[1,1],[2,2],[2,1],[1,1]],[[0,0],[9,0],[9,9],[0,9],[0,0]]]}}
    ]}

    """
  stdout = """
    lakes.geojson: repaired: 0 positions swapped back, 0 rings closed, 2 rings reversed
    out.geojson:3:92: warning: feature 2 "Mere": the outer ring runs clockwise, but should run counterclockwise [backward-ring]
        at features[1].geometry.coordinates[0]
    out.geojson:3:118: warning: feature 2 "Mere": this hole runs counterclockwise, but should run clockwise [backward-ring]
        at features[1].geometry.coordinates[1]
    out.geojson: passed: 2 features, 0 errors, 2 warnings

    """
  with_tool(() => {
    write_file("lakes.geojson", map)
    expect run_command("--repair out.geojson lakes.geojson") == CommandResult { stdout }
  })
}

test "a hole that surrounds its outer ring keeps the warning, whichever is backward"
    with scenarios {
  map = """
    \{"type":"FeatureCollection","features":[
    \{"type":"Feature","properties":\{"name":"Pond"},"geometry":\{"type":"Polygon","coordinates":[[[1,1],[2,2],[2,1],[1,1]],[[0,0],[0,9],[9,9],[9,0],[0,0]]]}},
    \{"type":"Feature","properties":\{"name":"Pools"},"geometry":\{"type":"MultiPolygon","coordinates":[[[[1,1],[2,1],[2,2],[1,1]],[[0,0],[9,0],[9,9],[0,9],[0,0]]],[[[20,0],[20,9],[29,9],[29,0],[20,0]],[[21,1],[22,2],[22,1],[21,1]]]]}}
    ]}

    """
  stdout = """
    ponds.geojson: repaired: 0 positions swapped back, 0 rings closed, 1 ring reversed
    fixed.geojson:2:92: warning: feature 1 "Pond": the outer ring runs clockwise, but should run counterclockwise [backward-ring]
        at features[0].geometry.coordinates[0]
    fixed.geojson:3:125: warning: feature 2 "Pools": this hole runs counterclockwise, but should run clockwise [backward-ring]
        at features[1].geometry.coordinates[0][1]
    fixed.geojson: passed: 2 features, 0 errors, 2 warnings

    """
  with_tool(() => {
    write_file("ponds.geojson", map)
    expect run_command("--repair fixed.geojson ponds.geojson") == CommandResult { stdout }
  })
}
