// A slow model of --repair, by the rules in README.md and NOTES.md. It works in whole degrees, and
// shares no code with the check or the repair.
import random { Rng }
import ./bounds { Bounds }
import ./helpers { bounds_of }
import ./repair { repair }
import ./validate { validate }

// Some positions fit the overlapping park both ways round.
table Park    | west: Int | south: Int | east: Int | north: Int {
  plain       | 0         | 21         | 20        | 30
  overlapping | 0         | 5          | 20        | 30
}

fn Park.bounds(self) -> Bounds { bounds_of("{@west},{@south},{@east},{@north}") }

fn Park.has_longitude(self, x: Int) -> Bool { @west <= x <= @east }

fn Park.has_latitude(self, y: Int) -> Bool { @south <= y <= @north }

fn Park.overlaps(self) -> Bool {
  List.filled_by(181, i => i - 90).any(n => @has_longitude(n) and @has_latitude(n))
}

data Number { value: Int, spelling: Text }

// It's malformed if it has only one number.
data Spot { numbers: List<Number>, padding: Text }

// `gaps[i]` comes after `spots[i]`.
data Row { spots: List<Spot>, gaps: List<Text> }

// `depth` is how many arrays enclose each position.
table Sort | title: Str        | depth: Int {
  point    | "Point"           | 0
  points   | "MultiPoint"      | 1
  line     | "LineString"      | 1
  lines    | "MultiLineString" | 2
  polygon  | "Polygon"         | 2
  polygons | "MultiPolygon"    | 3
}

data Geometry { sort: Sort, groups: List<List<Row>> }

fn pick<T: Copy>(edit rng: Rng, choices: [T]) -> T { choices[rng.below(choices.size)] }

fn random_spot(edit rng: Rng, longitudes: [Int], latitudes: [Int], swap_rate: F64) -> Spot {
  var values: List<Int> = [pick(edit rng, longitudes), pick(edit rng, latitudes)]
  if rng.chance(swap_rate) { values.reverse() }
  if rng.chance(0.05) { values.push(7) }
  if rng.chance(0.02) { values[0] = pick(edit rng, [10, 50, 200]) }
  if rng.chance(0.01) { values.truncate(1) }
  numbers = values.map(value => {
    Number { value, spelling: "{value}{pick(edit rng, ["", "", ".0", "e+0"])}" }
  })

  Spot { numbers, padding: pick(edit rng, ["", " ", "\n"]) }
}

fn random_geometry(edit rng: Rng) -> Geometry {
  sort = if rng.chance(0.5) { :polygon } else { pick(edit rng, Sort.all) }
  (longitudes, latitudes) = pick(edit rng, [
    ([0, 1, 2, 4], [21, 22, 25, 30]),
    ([100, 101, 120, 180], [-5, 0, 1, 9]),
    ([-180, -95, 95, 180], [-90, 0, 10, 90]),
  ])

  swap_rate = pick(edit rng, [0.0, 0.0, 0.3, 1.0])
  groups = List.filled_by(if sort.depth < 3 { 1 } else { rng.below(3) }, _ => {
    List.filled_by(if sort.depth < 2 { 1 } else { rng.below(4) }, _ => {
      count = if sort.depth < 1 { 1 } else { rng.below(6) }
      var spots =
        List.filled_by(count, _ => random_spot(edit rng, longitudes, latitudes, swap_rate))
      if count > 1 and rng.chance(0.5) { spots.push(spots[0]) }
      gaps =
        List.filled_by(max(spots.size - 1, 0), _ => copy pick(edit rng, [",", ", ", " ,\r\n\t"]))
      Row { spots, gaps }
    })
  })

  Geometry { sort, groups }
}

fn Spot.x(self) -> Int { @numbers[0].value }

fn Spot.y(self) -> Int { @numbers[1].value }

fn Spot.exchanged(self) -> Spot {
  if @numbers.size < 2 { return self }
  Spot { ..self, numbers: [@numbers[1], @numbers[0]] + @numbers[2..] }
}

fn Spot.is_on_globe(self) -> Bool {
  @numbers.size >= 2 and @x().abs() <= 180 and @y().abs() <= 90
}

fn Spot.is_in(self, park: Park?) -> Bool {
  @is_on_globe() and park is some(known) and known.has_longitude(@x()) and known.has_latitude(@y())
}

fn Spot.is_swapped(self, park: Park?) -> Bool {
  (@exchanged().is_on_globe() and not @is_on_globe())
    or (@exchanged().is_in(park) and not @is_in(park))
}

fn Spot.is_outside(self, park: Park?) -> Bool {
  park is not none and @is_on_globe() and not @is_in(park) and not @is_swapped(park)
}

fn crosses(a: Spot, b: Spot) -> Bool {
  (a.x() - b.x()).abs() > 180 and not (a.y() == b.y() and a.y().abs() == 90)
}

fn Row.is_open(self) -> Bool {
  @spots[0].numbers.map(n => n.value) != @spots[@spots.size - 1].numbers.map(n => n.value)
}

// Twice the area, which is negative if the ring runs the right way, and 0 if that isn't judged.
fn Row.backward_area(self, is_hole: Bool) -> Int {
  if @spots.size < 4 or not @spots.all(spot => spot.is_on_globe()) { return 0 }
  var clockwise_area = 0
  for i, a in @spots {
    b = @spots[(i + 1) % @spots.size]
    if i + 1 < @spots.size and crosses(a, b) { return 0 }
    clockwise_area += (b.x() - a.x()) * (b.y() + a.y())
  }

  if is_hole { -clockwise_area } else { clockwise_area }
}

// A position's group, row and index.
type Place = (Int, Int, Int)

data Changes { swaps: List<Place> = [], closings: List<Place> = [], reversals: Int = 0 }

fn Geometry.spots(self) -> List<Spot> {
  @groups.flat_map(rows => rows.flat_map(row => copy row.spots))
}

// What's known of the whole map, before any repair.
data Context { park: Park?, has_stray: Bool, is_on_grid: Bool }

// A word from the note of each rule that puts this position's swap in doubt.
fn Spot.doubts(self, context: Context) -> List<Text> {
  var words = List<Text>()
  if not @is_swapped(context.park) { return words }
  if @is_on_globe() and context.has_stray { words.push("widen") }
  if context.is_on_grid { words.push("crs") }
  if @is_on_globe() and context.park?.overlaps() == true { words.push("overlap") }
  words
}

fn Geometry.repair(edit self, context: Context) -> Changes {
  var changes = Changes {}
  spots = @spots()
  if spots.any(spot => not spot.doubts(context).is_empty()) { return changes }
  swapped = spots.count(spot => spot.is_swapped(context.park))
  surely_right = spots.count(spot => spot.exchanged().is_swapped(context.park))
  if swapped > 0 and swapped + surely_right < spots.size { return changes }

  has_rings = @sort is :polygon | :polygons
  for g, edit rows in @groups {
    for r, edit row in rows {
      for i, edit spot in row.spots {
        if spot.is_swapped(context.park) {
          spot = spot.exchanged()
          changes.swaps.push((g, r, i))
        }
      }

      last = row.spots.size - 1
      if not has_rings or last < 2 or not row.spots.all(spot => spot.is_on_globe()) { continue }
      if row.is_open() and not crosses(row.spots[last], row.spots[0]) {
        row.spots.push(row.spots[0])
        row.gaps.push(row.gaps[last - 1])
        changes.closings.push((g, r, last))
      }
    }

    areas = List.filled_by(rows.size, r => rows[r].backward_area(is_hole: r > 0))
    if not has_rings or areas.any(area => area.abs() > areas[0].abs() > 0) { continue }
    for r, edit row in rows {
      if areas[r] > 0 and not row.is_open() {
        row.spots.reverse()
        changes.reversals += 1
      }
    }
  }

  changes
}

// A map's text so far, and the lines that list its repairs.
type Page { text: Text = "", listing: List<Text> = [] }

fn Page.add_feature(edit self, index: Int, geometry: Geometry, changes: Changes) {
  depth = geometry.sort.depth
  @text.add(if index == 0 { "\n" } else { ",\n" })
  @text.add(
    `{"type": "Feature", "geometry": {"type": "` + geometry.sort.title + `", "coordinates": `
  )
  if depth >= 3 { @text.add("[") }
  for g, rows in geometry.groups {
    if depth >= 2 {
      @text.add(if g == 0 { "[" } else { ", [" })
    }

    for r, row in rows {
      if depth >= 1 {
        @text.add(if r == 0 { "[ " } else { ",[" })
      }

      for i, spot in row.spots {
        steps = ["[{g}]", "[{r}]", "[{i}]"].last_items(depth).join("")
        if changes.swaps.first() == (g, r, i) {
          @list(index, "{changes.swaps.size.with_noun("position")} swapped back [swapped]", steps)
        }

        if changes.closings.has((g, r, i)) { @list(index, "ring closed [unclosed-ring]", steps) }
        numbers = spot.numbers.map(number => copy number.spelling).join("{spot.padding},")
        @text.add("[{numbers}{spot.padding}]")
        if i < row.gaps.size { @text.add(row.gaps[i]) }
      }

      if depth >= 1 { @text.add(" ]") }
    }

    if depth >= 2 { @text.add("]") }
  }

  @text.add(if depth >= 3 { "]}}" } else { "}}" })
}

// Lists a repair of whatever is written next.
fn Page.list(edit self, index: Int, message: Str, steps: Str) {
  (line, column) = (@text.count("\n") + 1, @text.size - (@text.find_last('\n') else -1))
  @listing.push("map:{line}:{column}: repaired: feature {index + 1}: {message}")
  @listing.push("    at features[{index}].geometry.coordinates{steps}")
}

test "the copy and its listing are the model's, and a second repair changes nothing" (
  seed: u64,
  park: Park?,
) {
  var rng = random.new(seed)

  // A large map nearly always has a position outside the park, so it takes small ones to see a weak
  // swap repaired.
  for size in [1, 1, 1, 2, 2, 2, 3, 5, 20] {
    geometries = List.filled_by(size, _ => random_geometry(edit rng))
    expect_model_repair(geometries, park, is_on_grid: rng.chance(0.2))
  }
}

fn expect_model_repair(geometries: [Geometry], park: Park?, is_on_grid: Bool) {
  spots = geometries.flat_map(geometry => geometry.spots())
  context = Context { park, has_stray: spots.any(spot => spot.is_outside(park)), is_on_grid }
  crs = if is_on_grid { `"crs": {"properties": {"name": "Site grid"}}, ` } else { "" }
  opening = `{"type": "FeatureCollection", ` + crs + `"features": [`
  var before = Page { text: opening }, after = Page { text: opening }
  var swapped = 0, closed = 0, reversed = 0
  for index, original in geometries {
    var mended = copy original
    changes = mended.repair(context)
    before.add_feature(index, original, changes)
    after.add_feature(index, mended, Changes {})
    swapped += changes.swaps.size
    closed += changes.closings.size
    reversed += changes.reversals
  }

  bounds = park?.bounds()
  first = repair(before.text + "]}", bounds) else panic("the map is JSON")
  expect first.bytes.utf8() == after.text + "]}"
  totals = "map: repaired: {swapped.with_noun("position")} swapped back, "
    + "{closed.with_noun("ring")} closed, {reversed.with_noun("ring")} reversed"
  expect first.listing.lines("map") == before.listing + [totals]

  words = Set.of(spots.flat_map(spot => spot.doubts(context)))
  expect first.doubts.size == words.size
  expect words.all(word => first.doubts.any(doubt => doubt.note().contains(word)))
  if words.size > 0 {
    expect validate(first.bytes, bounds).findings.any(found => found.problem.kind is :swapped)
  }

  second = repair(first.bytes, bounds) else panic("the copy is JSON")
  expect second.bytes == first.bytes and second.listing.lines("map").size == 1
}
