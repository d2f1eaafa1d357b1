// Plans a map with known mistakes, and writes it out. The writer notes each mistake's feature,
// line, column and path as it goes, so the right report is known without any of the checker's code.
import ./problem { Kind }

// A park has a lot on each side of a middle line. Where the longitudes could be latitudes, only the
// park's bounds show that a position is swapped.
pub table Park | edges: Str         | longitudes: [Str; 4]                       | south: Int | hides_swaps: Bool {
  taveuni      | "177,-20,-178,-16" | ["179.5", "180", "-180", "-179.5"]         | -18        | false
  vanua_levu   | "177,-20,-178,-16" | ["177", "177.25", "177.25", "177.2500001"] | -18        | false
  seattle      | "-123,46,-121,49"  | ["-123", "-122", "-122", "-121.5"]         | 47         | false
  greenwich    | "-1,50,1,53"       | ["-0.5", "0", "0", "1e-7"]                 | 51         | true
  nairobi      | "36,-2,37,-1"      | ["36", "36.5", "36.5", "37.0"]             | -2         | true
}

type Lot = west | east
type Corner = Int where 0 <= it < 4  // counterclockwise from the southwest
type Slip = right | swapped | astray | projected

data Spot { lot: Lot, corner: Corner, slip: Slip }
data Line { first: Spot, second: Spot, rest: List<Spot> }
data Ring { start: Spot, is_backward: Bool, is_unclosed: Bool }

pub type Polygons { parts: List<List<Ring>> }

type Shape =
  | point(Spot)
  | points(List<Spot>)
  | line(Line)
  | lines(List<Line>)
  | polygon(List<Ring>)
  | polygons(List<List<Ring>>)
  | collection(List<Geometry>)

type Bbox = whole_park | elsewhere | upside_down

data Geometry { shape: Shape, bbox: Bbox? }
data Feature { geometry: Geometry?, bbox: Bbox?, is_named: Bool }

type Top = geometry(Geometry) | feature(Feature) | features(List<Feature>, Bbox?)

table Layout | gap: Str {
  compact    | ""
  spaced     | " "
  unix       | "\n\t"
  windows    | "\r\n  "
}

pub data Plan { top: Top, park: Park, knows_park: Bool, layout: Layout }

// A generated plan seldom has many rings, so this one has a MultiPolygon in each feature.
pub fn Plan.of_multi_polygons(geometries: [Polygons], park: Park, knows_park: Bool) -> Plan {
  features = geometries.map(polygons => {
    geometry = Geometry { shape: :polygons(polygons.parts), bbox: none }
    Feature { geometry, bbox: none, is_named: false }
  })

  Plan { top: :features(features, none), park, knows_park, layout: :spaced }
}

// Generated plans are small. This one has every sort of line and ring, each of them as a first part
// and as a later one.
pub fn Plan.crowded(park: Park, knows_park: Bool) -> Plan {
  spots = Lot.all.flat_map(lot => Slip.all.map(slip => Spot { lot, corner: 1, slip }))
  lines =
    spots.flat_map(first => spots.map(second => Line { first, second, rest: [second, first] }))
  rings = spots.flat_map(start => List.filled_by(4, i => {
    Ring { start, is_backward: i % 2 == 1, is_unclosed: i >= 2 }
  }))

  polygons = rings.map(outer => [outer] + rings)
  shapes: List<Shape> = [:points(spots + spots), :lines(lines), :polygons(polygons)]
    + spots.map(spot => Shape.point(spot))
    + lines.map(line => Shape.line(line))
    + rings.map(ring => Shape.polygon([ring]))
  parts = shapes.map(shape => Geometry { shape, bbox: :whole_park })
  geometries = parts + [Geometry { shape: :collection(parts), bbox: :elsewhere }]
  features = geometries.map(geometry => Feature { geometry, bbox: none, is_named: true })
  Plan { top: :features(features, :whole_park), park, knows_park, layout: :spaced }
}

pub data Mistake { kind: Kind, feature: Text?, line: Int, column: Int, path: Text }

pub data Planted {
  text: Text,
  bounds: Text?,
  mistakes: List<Mistake>,
  feature_count: Int,
  extent: Text?,
}

pub fn Plan.write(self) -> Planted {
  var writer = Writer { park: @park, knows_park: @knows_park, layout: @layout }
  var feature_count = 0
  match @top {
    :geometry(geometry) => writer.geometry(geometry, "")
    :feature(feature) => {
      writer.feature(feature, 1, "")
      feature_count = 1
    }
    :features(features, bbox) => {
      writer.object("FeatureCollection", bbox, "", (edit out) => {
        out.add(`"features":`)
        out.array(
          features.size,
          ".features",
          (edit to, i, at) => to.feature(features[i], i + 1, at),
        )
      })

      feature_count = features.size
    }
  }

  bounds: Text? = if @knows_park { @park.edges } else { none }
  Planted {
    text: writer.text,
    bounds,
    mistakes: writer.mistakes,
    feature_count,
    extent: writer.extent(),
  }
}

pub fn Mistake.is_error(self) -> Bool {
  @kind is :unclosed_ring | :swapped | :out_of_range | :bad_bbox
}

pub fn Planted.passes(self) -> Bool { not @mistakes.any(mistake => mistake.is_error()) }

type Writer {
  park: Park,
  knows_park: Bool,
  layout: Layout,
  text: Text = "",
  line: Int = 1,
  column: Int = 1,
  label: Text? = none,
  mistakes: List<Mistake> = [],
  placed: List<(F64, F64)> = [],  // the positions so far that a bbox has to cover
  strays: Int = 0,                // those of them that are outside the park
}

fn Writer.add(edit self, text: Str) {
  @text.add(text)
  for c in text.chars {
    (@line, @column) = if c == '\n' { (@line + 1, 1) } else { (@line, @column + 1) }
  }
}

// A mistake in whatever is written next.
fn Writer.here(self, kind: Kind, path: Str) -> Mistake {
  Mistake { kind, feature: @label, line: @line, column: @column, path: path.trim_prefix(".") }
}

fn Writer.note(edit self, kind: Kind, path: Str) { @mistakes.push(@here(kind, path)) }

fn Writer.array(edit self, count: Int, path: Str, item: fn(edit Writer, Int, Str)) {
  @add("[")
  for i in 0..count {
    @add(if i == 0 { @layout.gap } else { ",{@layout.gap}" })
    item(edit self, i, "{path}[{i}]")
  }

  @add("]")
}

// The bbox is written first, though it's checked last.
fn Writer.object(edit self, title: Str, bbox: Bbox?, path: Str, members: fn(edit Writer)) {
  @add("\{\"note\":\"🌳\",{@layout.gap}")
  if bbox is not none { @add(`"bbox":`) }
  too_small = @here(:bbox_too_small, "{path}.bbox")
  if bbox is :upside_down { @note(:bad_bbox, "{path}.bbox") }
  match bbox {
    none => {}
    some(:whole_park) => @add("[{@park.edges}],")
    some(:elsewhere) => @add("[100,80,101,81],")
    some(:upside_down) => @add("[100,81,101,80],")
  }

  (index, placed, strays) = (@mistakes.size, @placed.size, @strays)
  members(edit self)
  @add(",{@layout.gap}\"type\":\"{title}\"}")
  if (bbox is :whole_park and @strays > strays) or (bbox is :elsewhere and @placed.size > placed) {
    @mistakes.insert(index, too_small)
  }
}

fn Writer.feature(edit self, feature: Feature, number: Int, path: Str) {
  @label = "feature {number}" + if feature.is_named { ` "Café" (id 7)` } else { "" }
  @object("Feature", feature.bbox, path, (edit out) => {
    out.add(`"geometry":`)
    if feature.geometry is some(shape) {
      out.geometry(shape, "{path}.geometry")
    } else {
      out.add("null")
    }

    out.add(
      if feature.is_named { `,"id":7,"properties":{"name":"Café"}` } else { `,"properties":null` }
    )
  })

  @label = none
}

table title_of(shape: Shape) -> Str {
  :point(_)      => "Point"
  :points(_)     => "MultiPoint"
  :line(_)       => "LineString"
  :lines(_)      => "MultiLineString"
  :polygon(_)    => "Polygon"
  :polygons(_)   => "MultiPolygon"
  :collection(_) => "GeometryCollection"
}

fn Writer.geometry(edit self, geometry: Geometry, path: Str) {
  @object(title_of(geometry.shape), geometry.bbox, path, (edit out) => {
    name = if geometry.shape is :collection(_) { "geometries" } else { "coordinates" }
    out.add("\"{name}\":")
    out.shape(geometry.shape, "{path}.{name}")
  })

  // This is reported at the type, which was the last thing written.
  if geometry.shape is :collection(_) and path.contains("geometries") {
    nested = @here(:nested_collection, "{path}.type")
    @mistakes.push(Mistake { ..nested, column: @column - `"GeometryCollection"}`.size })
  }
}

fn Writer.shape(edit self, shape: Shape, path: Str) {
  match shape {
    :point(spot) => @position(spot, none, path)
    :points(spots) => @array(spots.size, path, (edit out, i, at) => {
      out.position(spots[i], spots.get(i - 1), at)
    })
    :line(line) => @trail(line, path)
    :lines(lines) => @array(lines.size, path, (edit out, i, at) => out.trail(lines[i], at))
    :polygon(rings) => @polygon(rings, path)
    :polygons(parts) => @array(parts.size, path, (edit out, i, at) => out.polygon(parts[i], at))
    :collection(parts) => @array(parts.size, path, (edit out, i, at) => out.geometry(parts[i], at))
  }
}

// Only a step within one line crosses the antimeridian, and never the gap between two parts.
fn Writer.trail(edit self, line: Line, path: Str) {
  spots = [line.first, line.second] + line.rest
  @array(spots.size, path, (edit out, i, at) => {
    crossing = out.here(:unsplit_crossing, at)
    out.position(spots[i], spots.get(i - 1), at)
    if out.park is :taveuni and spots.get(i - 1) is some(before) and before.lot != spots[i].lot {
      if out.is_placed(before.slip) and out.is_placed(spots[i].slip) { out.mistakes.push(crossing) }
    }
  })
}

fn Writer.polygon(edit self, rings: [Ring], path: Str) {
  @array(rings.size, path, (edit out, i, at) => out.ring(rings[i], is_hole: i > 0, at))
}

fn Writer.ring(edit self, ring: Ring, is_hole: Bool, path: Str) {
  // A swap that goes unnoticed mirrors the ring.
  slip = ring.start.slip
  if @is_placed(slip) and ring.is_backward != (slip is :swapped) { @note(:backward_ring, path) }

  turn = if is_hole == ring.is_backward { 1 } else { 3 }
  @array(if ring.is_unclosed { 4 } else { 5 }, path, (edit out, i, at) => {
    if ring.is_unclosed and i == 3 { out.note(:unclosed_ring, at) }
    spot = Spot { ..ring.start, corner: (ring.start.corner + i * turn) % 4 }
    out.position(spot, if i == 0 { none } else { ring.start }, at)
  })
}

fn Writer.position(edit self, spot: Spot, before: Spot?, path: Str) {
  if @report_of(spot.slip) is some(kind) and before?.slip != spot.slip { @note(kind, path) }
  x = @park.longitudes[2 * Int(spot.lot) + Int(spot.corner is 1 | 2)]
  y = @park.south + Int(spot.corner >= 2)
  numbers: List<Text> = match spot.slip {
    :right => [x, "{y}"]
    :swapped => ["{y}", x]
    :astray => [x, "{y + 10}"]
    :projected => [x, "{y + 4_649_776}"]
  }

  @add("[{numbers.join(", ")}]")
  if @is_placed(spot.slip) {
    degrees = numbers.map(number => number.to_float() else panic("a park has only numbers"))
    @placed.push((degrees[0], degrees[1]))
    if spot.slip is not :right { @strays += 1 }
  }
}

// Only Taveuni's lots cross the antimeridian, and there the negative longitudes are the eastern
// ones.
fn Writer.extent(self) -> Text? {
  eastward = @placed.map(place => place.0).sorted_by(x => (@park is :taveuni and x < 0.0, x))
  northward = @placed.map(place => place.1)
  edges = [try eastward.first(), try northward.min(), try eastward.last(), try northward.max()]
  edges.map(edge => edge.to_fixed(7).without_trailing_zeros()).join(",")
}

fn Writer.report_of(self, slip: Slip) -> Kind? {
  match slip {
    :right => none
    :swapped => if @knows_park or not @park.hides_swaps { :swapped } else { none }
    :astray => if @knows_park { :outside_park } else { none }
    :projected => :out_of_range
  }
}

fn Writer.is_placed(self, slip: Slip) -> Bool { @report_of(slip) is not :swapped | :out_of_range }
