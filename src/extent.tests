import ./helpers { geometry }
import ./order { judge }
import ./validate { validate }

fn on_equator(longitudes: [Int]) -> List<Point> {
  longitudes.map(longitude => Point { longitude: longitude * degree, latitude: 0 })
}

// The west and east edges around some points, in whole degrees.
fn sides(longitudes: [Int], spans: [Span] = []) -> (Int, Int)? {
  extent = try Footprint { points: on_equator(longitudes), spans }.extent()
  (extent.west / degree, extent.east / degree)
}

test "a box runs from the least longitude to the greatest" {
  expect sides([]) is none
  expect sides([7]) == (7, 7)
  expect sides([1, -3, 2, 1]) == (-3, 2)
  expect sides([180, 179]) == (179, 180)
  expect sides([90, -90]) == (-90, 90)
  expect sides([151, -122, 0]) == (-122, 151)
}

test "a park at the antimeridian isn't stretched around the globe" {
  expect sides([179, -179]) == (179, -179)
  expect sides([-178, -180, 180, 177]) == (177, -178)
  expect sides([180, -179]) == (180, -179)
  expect sides([179, -180]) == (179, -180)
  expect sides([-180, 180]) == (180, -180)
  expect sides([90, 170, -90]) == (90, -90)
}

test "a split feature isn't stretched around the globe, even in a wide map" {
  expect sides([179, 180, -180, -179, -1, 1]) == (-1, -179)
  expect sides([-180, 0, 180]) == (0, -180)
}

test "a box doesn't cut through a span" {
  (west, east) =
    (Span { west: -180 * degree, east: -10 * degree }, Span { west: 0, east: 180 * degree })
  expect sides([-180, -10, 0, 180], [east, west]) == (0, -10)
  expect sides([-180, 0, 180], [east, Span { ..west, east: 0 }]) == (-180, 180)
}

test "no point is swapped or outside its own extent" (points: List<Point>) {
  extent = Footprint { points }.extent()
  expect (extent is none) == points.is_empty()
  for point in points {
    expect judge(point.longitude, point.latitude, extent) is none
  }
}

// Longitudes are multiples of 30 degrees, so that gaps often tie, or make up just half the globe.
type Step = Int where -6 <= it <= 6

// Tries every pair of longitudes as the west and east edges.
fn slow_sides(longitudes: [Int], edges: [(Int, Int)]) -> (Int, Int)? {
  (least, greatest) = (try longitudes.min(), try longitudes.max())
  var best = (least, greatest), best_width = 361
  for east in longitudes.sorted() {
    for west in longitudes.filter(longitude => longitude > east) {
      holds_all = longitudes.all(longitude => longitude <= east or longitude >= west)
        and edges.all(((a, b)) => max(a, b) <= east or min(a, b) >= west)
      if holds_all and 360 - (west - east) < best_width {
        (best, best_width) = ((west, east), 360 - (west - east))
      }
    }
  }

  crosses = (greatest - least > 180 and best_width <= 180) or (least, greatest) == (-180, 180)
  if crosses { best } else { (least, greatest) }
}

test "the box is the one that a slow search finds" (lone: List<Step>, joined: List<(Step, Step)>) {
  edges = joined.map(((a, b)) => (30 * a, 30 * b))
  longitudes = lone.map(step => 30 * step) + edges.map(edge => edge.0) + edges.map(edge => edge.1)
  spans = edges.map(((a, b)) => Span { west: min(a, b) * degree, east: max(a, b) * degree })
  expect sides(longitudes, spans) == slow_sides(longitudes, edges)
}

fn extent_of(title: Str, coordinates: Str) -> Text? {
  validate(geometry(title, coordinates)).footprint.extent()?.text()
}

test "a split feature's extent crosses the antimeridian, however wide its parts are" {
  expect extent_of("MultiLineString", "[[[170, 45], [180, 45]], [[-180, 45], [-170, 46]]]")
    == "170,45,-170,46"
  expect extent_of("MultiLineString", "[[[10, 0], [180, 0]], [[-180, 0], [-10, 0]]]")
    == "10,0,-10,0"
}

test "an unsplit crossing counts only by its ends" {
  expect extent_of("LineString", "[[179, 5], [-179, 6]]") == "179,5,-179,6"
  expect extent_of("LineString", "[[179, 5], [180, 5], [-180, 5], [-179, 5]]") == "179,5,-179,5"
}

test "a line or a ring that really goes around the globe keeps its width" {
  expect extent_of("LineString", "[[-170, 0], [0, 0], [170, 0]]") == "-170,0,170,0"
  cap = "[[[-180, -90], [180, -90], [180, -80], [0, -80], [-180, -80], [-180, -90]]]"
  expect extent_of("Polygon", cap) == "-180,-90,180,-80"
}

test "a map's lines give the box that a slow search finds" (lines: List<List<Step>>) {
  var longitudes = List<Int>(), edges = List<(Int, Int)>()
  for line in lines {
    for i, step in line {
      longitudes.push(30 * step)
      if i > 0 and (step - line[i - 1]).abs() <= 6 { edges.push((30 * line[i - 1], 30 * step)) }
    }
  }

  written = lines.map(line => "[{line.map(step => "[{30 * step}, 0]").join(", ")}]")
  expect extent_of("MultiLineString", "[{written.join(", ")}]")
    == slow_sides(longitudes, edges).map(((west, east)) => "{west},0,{east},0")
}

// `longitude` is none if the position isn't counted.
table Spot     | longitude: Int? | text: Str {
  west         | -180            | "[-180, 0]"
  east         | 180             | "[180, 0]"
  rounded      | 180             | "[179.9999999999999, 0]"
  near_west    | -179            | "[-179, 0]"
  near_east    | 179             | "[179, 0]"
  middle       | 0               | "[0, 0]"
  swapped      | none            | "[0, 180]"
  out_of_range | none            | "[180, 95]"
  malformed    | none            | "[180]"
}

// A ring on the antimeridian, which may have one other position put in somewhere.
data Loop { sides: List<Bool>, other: Spot?, other_place: u8 }

fn Loop.spots(self) -> List<Spot> {
  var spots = @sides.map(is_east => if is_east { Spot.east } else { Spot.west })
  if @other is some(spot) { spots.insert(Int(@other_place) % (spots.size + 1), spot) }
  spots
}

test "a ring that's all at 180 and -180 passes over every longitude, and a line doesn't" (
  first: Loop,
  second: Loop?,
) {
  title = each("Polygon", "MultiLineString")
  parts = [some(first), second].filter_map(drawn => drawn?.spots())
  var longitudes = List<Int>(), edges = List<(Int, Int)>()
  for spots in parts {
    counted = spots.filter_map(spot => spot.longitude)
    longitudes.extend(counted)
    for i in 1..spots.size {
      (some(a), some(b)) = (spots[i - 1].longitude, spots[i].longitude) else continue
      if (a - b).abs() <= 180 { edges.push((a, b)) }
    }

    if title == "Polygon"
        and counted.size == spots.size
        and Set.of(counted) == Set.of([-180, 180]) {
      edges.push((-180, 180))
    }
  }

  written = parts.map(spots => "[{spots.map(spot => spot.text).join(", ")}]")
  expect extent_of(title, "[{written.join(", ")}]")
    == slow_sides(longitudes, edges).map(((west, east)) => "{west},0,{east},0")
}
