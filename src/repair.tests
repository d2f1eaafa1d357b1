import ./helpers { bounds_of, collection, feature, geometry, geometry_collection, kinds }
import ./planted { Plan }
import ./sample { odd_values, sample_park, with_one_value_replaced }

const london = bounds_of("-0.2,51.4,0.1,51.6")

fn repaired(map: Str, park: Bounds? = none) -> Repaired {
  repair(map, park) else panic("the map is JSON")
}

fn copy_of(map: Str, park: Bounds? = none) -> Text {
  repaired(map, park).bytes.utf8() else panic("the copy is UTF-8")
}

fn listed(map: Str, park: Bounds? = none) -> Text {
  repaired(map, park).listing.lines("map").join("\n")
}

fn expect_repair(title: Str, before: Str, after: Str, park: Bounds? = none) {
  expect copy_of(geometry(title, before), park) == geometry(title, after)
  expect copy_of(geometry(title, after), park) == geometry(title, after)
}

fn expect_no_repair(title: Str, coordinates: Str, park: Bounds? = none) {
  map = geometry(title, coordinates)
  expect copy_of(map, park) == map and repaired(map, park).listing == Listing {}
}

fn expect_harmless_repair(map: Str, park: Bounds?) {
  first = repaired(map, park)
  var added = List.filled(256, 0)
  for byte in first.bytes { added[byte] += 1 }
  for byte in map.bytes { added[byte] -= 1 }
  expect added.min() == 0 and added['['] == first.listing.counts.closed
  if first.listing == Listing {} { expect first.bytes == map.bytes }

  second = repair(first.bytes, park) else panic("the copy is JSON")
  expect second.bytes == first.bytes and second.listing == Listing {}
}

test "with any one value replaced, a map's repair keeps every byte, and is final" {
  for map in with_one_value_replaced(odd_values) { expect_harmless_repair(map, sample_park) }
}

test "in a map of any shape, a repair keeps every byte, and is final" (plan: Plan) {
  map = plan.write()
  expect_harmless_repair(map.text, map.bounds.map(bounds_of))
}

test "a swap moves two numbers as they're written, and leaves the spacing" {
  expect_repair("Point", "[ 47.60 ,\r\n\t-1.223E+2,9 , 1]", "[ -1.223E+2 ,\r\n\t47.60,9 , 1]")
  expect_repair("MultiPoint", "[[51.5,-0], [0, 51.5]]", "[[-0,51.5], [0, 51.5]]", london)
  expect_no_repair("Point", "[51.5, 0]")
}

test "a geometry is swapped back only if each of its other positions is surely right" {
  expect_repair("LineString", "[[47, -122], [-121, 48]]", "[[-122, 47], [-121, 48]]")
  other = each("[47, -89]", "[500, 1]", "[120, 95]", "[47]", "null", `[-122, 47, "high"]`)
  expect_no_repair("LineString", "[[47, -122], {other}]")
  expect_no_repair("MultiLineString", "[[[47, -122], [48, -122]], [{other}, [-122, 47]]]")
  expect_no_repair("MultiPolygon", "[[[{other}]], [[[47, -122]]]]")
}

test "a position that fits the park both ways round, or neither, isn't surely right" {
  park = bounds_of("0,5,120,30")
  expect_repair("LineString", "[[25, 100], [1, 6]]", "[[100, 25], [1, 6]]", park)
  expect_no_repair("LineString", "[[25, 100], {each("[10, 11]", "[40, 41]")}]", park)
}

test "a weak swap in an overlapping park is left, even if the rest is surely right" {
  park = bounds_of("0,5,20,30")
  expect_no_repair("LineString", "[[25, 10], {each("[1, 6]", "[10, 11]", "[40, 41]")}]", park)
}

test "a line that isn't an array doesn't stop the swaps in another" {
  expect_repair("MultiLineString", "[null, [], [[47, -122]]]", "[null, [], [[-122, 47]]]")
}

test "each member of a GeometryCollection is judged by itself" {
  unsure = geometry("MultiPoint", "[[48, -121], [1, 2]]")
  map = geometry_collection([unsure, geometry("Point", "[47, -122]")])
  expect copy_of(map) == map.replace("47, -122", "-122, 47")
}

// In hundredths of a degree. London's bounds reach 15 east and west of its middle, and 10 north and
// south.
type Distance = Int where -16 <= it <= 16

test "a map that's all latitude first is swapped back in full, or not at all" (
  benches: List<(Distance, Distance)>,
) {
  var wrong = List<Text>(), right = List<Text>()
  for (east, north) in benches {
    (longitude, latitude) = ("{east - 5}e-2", "{5150 + north}e-2")
    wrong.push(feature(geometry("Point", "[{latitude}, {longitude}]")))
    right.push(feature(geometry("Point", "[{longitude}, {latitude}]")))
  }

  all_fit = benches.all(((east, north)) => east.abs() <= 15 and north.abs() <= 10)
  expect copy_of(collection(wrong), london) == collection(if all_fit { right } else { wrong })
}

// In steps of 30 degrees, so that edges often meet.
type LongitudeStep = Int where -6 <= it <= 6
type LatitudeStep = Int where -3 <= it <= 3

test "a weak swap is made just if no number is both a longitude and a latitude of the park" (
  west: LongitudeStep,
  east: LongitudeStep,
  a: LatitudeStep,
  b: LatitudeStep,
) {
  (south, north) = (min(a, b), max(a, b))
  park = bounds_of("{30 * west},{30 * south},{30 * east},{30 * north}")

  // These run east from the west edge, and may pass from 6 to -6.
  longitudes = List.filled_by((east - west).floor_mod(13) + 1, i => (west + i + 6) % 13 - 6)
  overlaps = longitudes.any(x => south <= x <= north)
  for x in longitudes {
    for y in south..=north {
      written = geometry("Point", "[{30 * y}, {30 * x}]")
      moved = geometry("Point", "[{30 * x}, {30 * y}]")
      expect copy_of(written, park) == if overlaps and x.abs() <= 3 { written } else { moved }
    }
  }
}

table Crs     | is_trusted: Bool | value: Str {
  unset       | true             | "null"
  crs84       | true             | `{"type": "name", "properties": {"name": "urn:ogc:def:crs:OGC:1.3:CRS84"}}`
  epsg        | true             | `{"properties": {"name": "EPSG:4326"}}`
  escaped     | true             | `{"properties": {"name": "CRS8\u0034"}}`
  grid        | false            | `{"type": "name", "properties": {"name": "Site grid"}}`
  lower_case  | false            | `{"properties": {"name": "crs84"}}`
  padded      | false            | `{"properties": {"name": "CRS84 "}}`
  longer_code | false            | `{"properties": {"name": "EPSG:43260"}}`
  other_code  | false            | `{"properties": {"name": "EPSG:14326"}}`
  renamed     | false            | `{"properties": {"name": "CRS84", "name": "Site grid"}}`
  number      | false            | `{"properties": {"name": 4326}}`
  misplaced   | false            | `{"name": "CRS84", "properties": null}`
  link        | false            | `{"type": "link", "properties": {"href": "CRS84"}}`
  bare        | false            | `"EPSG:4326"`
  empty       | false            | `{}`
  off         | false            | "false"
}

// A crs is put just after the anchor. The check only looks in some objects.
table Holder     | is_checked: Bool | anchor: Str {
  map            | true             | `"FeatureCollection",`
  bench          | true             | `"id": 1,`
  point          | true             | `"Point",`
  later_feature  | true             | `"id": 2,`
  later_geometry | true             | `"MultiPoint",`
  properties     | false            | `"name": "Bench",`
  foreign_member | false            | `"by": "Ann",`
  unknown_type   | false            | `"Spot",`
}

const survey = """
  \{"type": "FeatureCollection", "source": \{"by": "Ann", "year": 2020}, "features": [
    \{"type": "Feature", "id": 1, "properties": \{"name": "Bench", "seats": 3},
      "geometry": \{"type": "Point", "coordinates": [40, 120]}},
    \{"type": "Feature", "id": 2, "geometry": \{"type": "MultiPoint", "coordinates": []}},
    \{"type": "Spot", "coordinates": []}
  ]}
  """

test "a swap is made just if each crs that gets a warning is null or WGS 84" (
  added: List<(Holder, Crs)>,
) {
  // Each is also tried alone, since one that isn't trusted would hide the rest.
  expect_swap_if_trusted(added)
  for one in added { expect_swap_if_trusted([one]) }
}

fn expect_swap_if_trusted(added: [(Holder, Crs)]) {
  var map: Text = survey
  for (holder, crs) in added {
    map = map.replace(holder.anchor, "{holder.anchor} \"crs\": {crs.value},")
  }

  warned = added.filter(((holder, _)) => holder.is_checked)
  expect kinds(map).count(kind => kind is :obsolete_crs) == warned.size
  is_trusted = warned.all(((_, crs)) => crs.is_trusted)
  expect copy_of(map) == if is_trusted { map.replace("40, 120", "120, 40") } else { map }
}

test "repairs are made just where the check looks, whatever else is wrong" {
  map = """
    \{"type": "FeatureCollection", "bbox": [1, 100, 1, 100], "features": [null,
      \{"geometry": \{"type": "point", "coordinates": [1, 100], "coordinates": [47, -122]}},
      \{"type": "Point", "coordinates": [47, -122], "geometries": [{geometry("Point", "[1, 100]")}]},
      \{"type": "Feature", "properties": {geometry("Point", "[1, 100]")}, "geometry": null},
      {feature(geometry("Spot", "[1, 100]"))}, {feature(geometry("Point", "[[1, 100]]"))}
    ]}
    """
  expect copy_of(map) == map.replace("47, -122", "-122, 47")
}

test "a byte order mark is kept, and isn't counted as a column" {
  map = "\u{feff}{geometry("Point", "[47, -122]")}"
  expect copy_of(map) == map.replace("47, -122", "-122, 47")
  expect listed(map).starts_with("map:1:34: ")
}

test "a geometry's swaps get one entry, at the first" {
  lines = geometry("MultiLineString", "[[[-122, 47], [48, -122]], [[-122, 47], [49, -122]]]")
  named = feature(geometry("Point", "[47, -122]")).replace("null", `{"name": "Caf\u00e9\n"}`)
  expect listed(collection([feature("null"), feature(lines), named])) == """
    map:3:110: repaired: feature 2: 2 positions swapped back [swapped]
        at features[1].geometry.coordinates[0][1]
    map:4:105: repaired: feature 3 "Café�": 1 position swapped back [swapped]
        at features[2].geometry.coordinates
    map: repaired: 3 positions swapped back, 0 rings closed, 0 rings reversed
    """
}

test "a ring is closed by a copy of its first position, separated as the last two were" {
  expect_repair(
    "Polygon",
    "[[[0.0 ,0, 7e0],[1,0] ,\r\n\t[1,1]\n]]",
    "[[[0.0 ,0, 7e0],[1,0] ,\r\n\t[1,1] ,\r\n\t[0.0 ,0, 7e0]\n]]",
  )
}

test "any gap is closed, but not ends that are only written differently" {
  last = each("[0,0,1]", "[0,1e-30]")
  expect_repair("Polygon", "[[[0,0],[1,0],[1,1],{last}]]", "[[[0,0],[1,0],[1,1],{last},[0,0]]]")
  expect_no_repair("Polygon", "[[[0,0],[1,0],[1,1],[0.0,-0]]]")
}

test "a ring is left open if it's short, has a bad position or would cross the antimeridian" {
  ring = each(
    "[[0,0],[1,1]]",
    "[[0,0],[1],[1,1]]",
    "[[0,0],[1,0],[1,1],null]",
    "[[0,0],[1,200],[1,1]]",
    "[[200,0],[1,0],[1,1]]",
    "[[-170,0],[0,-9],[170,0]]",
  )
  expect_no_repair("Polygon", "[{ring}]")
  expect_repair(
    "MultiPolygon",
    "[[{ring}], 7, [[[0,0],[1,0],[1,1]]]]",
    "[[{ring}], 7, [[[0,0],[1,0],[1,1],[0,0]]]]",
  )
}

test "a ring is closed despite another crossing, along a pole, or outside the park" {
  (ring, first) = each(
    ("[170,0],[-170,0],[0,9]", "[170,0]"),
    ("[180,-90],[180,-80],[0,-80],[-180,-80],[-180,-90]", "[180,-90]"),
  )
  expect_repair("Polygon", "[[{ring}]]", "[[{ring},{first}]]", london)
}

test "a line is never closed" {
  expect_no_repair("MultiLineString", "[[[0,0],[0,1],[1,1]], []]")
}

test "closing is judged after swapping" {
  expect_repair(
    "Polygon",
    "[[[47,-122],[-121,47],[-121,48],[-122,47]]]",
    "[[[-122,47],[-121,47],[-121,48],[-122,47]]]",
  )
  expect_no_repair("Polygon", "[[[0,179],[1,-1],[1,1]], [[100,0],[101,0],[101,1]]]")
  expect_repair("Polygon", "[[[0,170],[9,175],[0,-170]]]", "[[[170,0],[175,9],[-170,0]]]")
}

test "swaps and closings are listed in the order of the original" {
  map = geometry("MultiPolygon", "[\n[[[100,0],[101,0],[101,1]]],\n[[[100,0],[101,0],[1,101]]]]")
  expect listed(map) == """
    map:2:19: repaired: ring closed [unclosed-ring]
        at coordinates[0][0][2]
    map:3:19: repaired: 1 position swapped back [swapped]
        at coordinates[1][0][2]
    map:3:19: repaired: ring closed [unclosed-ring]
        at coordinates[1][0][2]
    map: repaired: 1 position swapped back, 2 rings closed, 0 rings reversed
    """
}

test "reversing moves positions as they're written, and leaves what's between them" {
  expect_repair(
    "Polygon",
    "[[ [0,0],[ 0 ,1.50,3],\n  [1e0,1] , [0.0, 0]\t]]",
    "[[ [0.0, 0],[1e0,1],\n  [ 0 ,1.50,3] , [0,0]\t]]",
  )
}

test "one ring can be swapped back, closed and reversed" {
  (before, after) = ("[[[0,100],[1,100], [1,101]]]", "[[[100,0],[101,1], [100,1], [100,0]]]")
  expect_repair("Polygon", before, after)
  expect listed(geometry("Polygon", before))
    .ends_with("map: repaired: 3 positions swapped back, 1 ring closed, 1 ring reversed")
}

test "a ring isn't reversed if it's left open, or its direction isn't judged" {
  ring = each(
    "[[-170,0],[-10,9],[10,9],[170,0]]",
    "[[170,0],[-170,0],[-170,9],[170,0]]",
    "[[0,0],[0,1],[1],[1,1],[0,0]]",
    "[[0,0],[0,200],[1,1],[0,0]]",
    "[[0,0],[1,1],[2,2],[0,0]]",
    "[[0,0],[1,1.0000000000009],[2,2],[0,0]]",
  )
  expect_no_repair("Polygon", "[{ring}]")
}

test "a geometry whose swaps have an unsure neighbor isn't closed or reversed either" {
  expect_no_repair("MultiPolygon", "[[[[0,0],[0,1],[1,1]]], [[[0,100],[1,100],[1,101]]]]")
}

fn clockwise(side: Int) -> Text { "[[0,0],[0,{side}],[{side},{side}],[0,0]]" }

fn counterclockwise(side: Int) -> Text { "[[0,0],[{side},{side}],[0,{side}],[0,0]]" }

test "no ring is reversed in a polygon whose hole is larger, whichever way the two run" {
  outer = each(clockwise(5), counterclockwise(5))
  mixed_up = "[{outer}, {counterclockwise(1)}, {each(clockwise(6), counterclockwise(6))}]"
  expect_repair(
    "MultiPolygon",
    "[{mixed_up}, [{clockwise(1)}]]",
    "[{mixed_up}, [{counterclockwise(1)}]]",
  )
}

test "a hole and its outer ring are compared after closing, even if one is left open" {
  expect_repair(
    "Polygon",
    "[[[0,0],[0,1],[1,1]], [[0,0],[2,2],[0,2]]]",
    "[{clockwise(1)}, {counterclockwise(2)}]",
  )
  expect_no_repair("Polygon", "[{clockwise(1)}, [[170,0],[10,9],[-10,9],[-170,0]]]")
  expect_no_repair("Polygon", "[[[-170,0],[-10,1],[10,1],[170,0]], {counterclockwise(80)}]")
}

test "rings are reversed if the hole is no larger" {
  side = each(4, 5)
  outer = each(clockwise(5), counterclockwise(5))
  before = "[{outer}, {each(clockwise(side), counterclockwise(side))}]"
  expect_repair("Polygon", before, "[{counterclockwise(5)}, {clockwise(side)}]")
}

test "a ring that's flat, or whose direction isn't judged, is never compared" {
  ring = each(
    "[[170,0],[-170,0],[-170,9],[170,0]]",
    "[[-170,0],[0,-9],[170,0]]",
    "[[0,0],[0,1],[1],[1,1],[0,0]]",
    "[[0,0],[0,200],[1,1],[1,0],[0,0]]",
    "[[0,0],[1,1],[2,2],[0,0]]",
    "[[0,0],[1,1.0000000000009],[2,2],[0,0]]",
  )
  expect_repair("Polygon", "[{ring}, {counterclockwise(80)}]", "[{ring}, {clockwise(80)}]")
  expect_repair(
    "Polygon",
    "[[[0,0],[0,1e-9],[1e-9,0],[0,0]], {ring}]",
    "[[[0,0],[1e-9,0],[0,1e-9],[0,0]], {ring}]",
  )
}

test "each part of a split feature is repaired on its own side" {
  expect_repair(
    "MultiPolygon",
    "[[[[179,0],[180,1],[180,0]]], [[[0,-180],[1,-180],[0,-179]]]]",
    "[[[[179,0],[180,0],[180,1],[179,0]]], [[[-180,0],[-179,0],[-180,1],[-180,0]]]]",
  )
}
