// Places on the globe. Angles are whole numbers, so that geometry on them is exact.
import ./number { has_more_places, read_rounded, value_of }

// One unit is 10^-12 of a degree, or about a ten-thousandth of a millimeter.
pub const degree = 1_000_000_000_000

// What a longitude may be.
pub type Angle = Int where -180 * degree <= it <= 180 * degree
pub type Latitude = Int where -90 * degree <= it <= 90 * degree

pub data Point { longitude: Angle, latitude: Latitude }

// The angle that's written, to the nearest unit, if it's a number from -180 to 180.
pub spec fn angle_of(written: [u8]) -> Angle? {
  opaque

  units = (try value_of(written)).rounded(12)
  if units.abs() <= 180 * degree { some(units) } else { none }
}

pub fn read_angle(written: Str) -> Angle? {
  claim result == angle_of(written)

  Angle.of(try read_rounded(written, places: 12, limit: 180 * degree))
}

type Degrees = Decimal(12)

// In degrees, as a plain decimal with no trailing zeros.
pub fn write_angle(angle: Angle) -> Text { Degrees.units(angle).text().without_trailing_zeros() }

// Whether an angle is written more finely than it's read.
pub spec fn is_finer_than_unit(written: [u8]) -> Bool {
  opaque

  value_of(written) is some(value) and value.exponent < -12
}

pub fn is_rounded(written: Str) -> Bool {
  claim result == is_finer_than_unit(written)

  has_more_places(written, 12)
}

// Returns none if there's no such place.
pub fn point_at(longitude: Angle?, latitude: Angle?) -> Point? {
  // The claims about swaps rely on this function, so it mustn't mix the two up itself.
  claim if result is some(point) { longitude == point.longitude and latitude == point.latitude }
  claim (result is not none)
    == (longitude is not none and latitude is some(angle) and angle.abs() <= 90 * degree)

  Point { longitude: try longitude, latitude: try Latitude.of(try latitude) }
}
