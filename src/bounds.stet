// A box on the globe, written as RFC 7946 writes a bbox (section 5).
import ./globe { Angle, Latitude, Point, angle_of, degree, point_at, read_angle, write_angle }

// It runs east from `west` to `east`, so if `west` is the greater, it crosses the antimeridian.
pub data Bounds { west: Angle, south: Latitude, east: Angle, north: Latitude } where south <= north

pub table BadBounds | message: Str {
  wrong_count       | "must be four numbers: west, south, east and north"
  bad_corner        | "must have longitudes from -180 to 180, each before a latitude from -90 to 90"
  upside_down       | "must not have its south above its north"
}

// Whether these are west, south, east and north edges on the globe.
pub spec fn are_edges(numbers: [[u8]]) -> Bool {
  numbers.size == 4
    and angle_of(numbers[0]) is not none
    and angle_of(numbers[2]) is not none
    and angle_of(numbers[1]) is some(south)
    and angle_of(numbers[3]) is some(north)
    and -90 * degree <= south <= north <= 90 * degree
}

// Takes degrees as they were written.
pub fn Bounds.from_numbers(numbers: [Str]) -> Bounds {
  claim succeeds == are_edges(numbers)

  // West stays west even if it's the greater, so a park is never turned inside out.
  claim if succeeds {
    angle_of(numbers[0]) == result.west
      and angle_of(numbers[1]) == result.south
      and angle_of(numbers[2]) == result.east
      and angle_of(numbers[3]) == result.north
  }

  [west, south, east, north] = numbers else fail BadBounds.wrong_count
  low = point_at(read_angle(west), read_angle(south)) else fail BadBounds.bad_corner
  high = point_at(read_angle(east), read_angle(north)) else fail BadBounds.bad_corner
  if low.latitude > high.latitude { fail BadBounds.upside_down }
  Bounds { west: low.longitude, south: low.latitude, east: high.longitude, north: high.latitude }
}

// In the form that --bounds takes.
pub fn Bounds.text(self) -> Text {
  [@west, @south, @east, @north].map(edge => write_angle(edge)).join(",")
}

pub fn Bounds.crosses_antimeridian(self) -> Bool { @west > @east }

pub fn Bounds.width(self) -> Int {
  claim 0 <= result <= 360 * degree
  claim (@west + result - @east).floor_mod(360 * degree) == 0
  claim (result == 360 * degree) == (@west == -180 * degree and @east == 180 * degree)

  @east - @west + if @crosses_antimeridian() { 360 * degree } else { 0 }
}

// The edges count as inside.
pub fn Bounds.contains(self, point: Point) -> Bool {
  // Walking east from the west edge, you reach the point no later than the east edge.
  claim result
    == (@south <= point.latitude <= @north
      and (point.longitude - @west).floor_mod(360 * degree) <= @width())

  // A box across the antimeridian holds its own two sides, and none of the globe between them.
  claim if @west > @east and @south <= point.latitude <= @north {
    result == not (@east < point.longitude < @west)
  }

  // Any other box holds nothing beyond its edges, even if it has no width.
  claim if @west <= @east
      and @south <= point.latitude <= @north
      and point.longitude.abs() < 180 * degree {
    result == (@west <= point.longitude <= @east)
  }

  // 180 and -180 are the same line.
  is_on_antimeridian = point.longitude.abs() == 180 * degree
  @south <= point.latitude <= @north
    and (@spans(point.longitude) or (is_on_antimeridian and @spans(-point.longitude)))
}

// Whether some number is both one of its longitudes and one of its latitudes.
pub fn Bounds.overlaps_its_reverse(self) -> Bool {
  claim result == any number: Latitude { @contains(Point { longitude: number, latitude: number }) }

  @spans(@south) or @south <= @west <= @north
}

fn Bounds.spans(self, longitude: Angle) -> Bool {
  if @crosses_antimeridian() {
    longitude >= @west or longitude <= @east
  } else {
    @west <= longitude <= @east
  }
}
