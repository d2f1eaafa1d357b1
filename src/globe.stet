// Places on the globe. Angles are whole numbers, so that geometry on them is exact.

// One unit is 10^-12 of a degree, or about a ten-thousandth of a millimeter.
pub const degree = 1_000_000_000_000

// What a longitude may be.
pub type Angle = Int where -180 * degree <= it <= 180 * degree
pub type Latitude = Int where -90 * degree <= it <= 90 * degree

pub data Point { longitude: Angle, latitude: Latitude }

// Reads degrees, to the nearest unit. Returns none for what isn't a number from -180 to 180.
pub fn read_angle(written: Str) -> Angle? {
  // A float is precise to a small part of a unit here, so up to 12 decimal places are read exactly.
  degrees = try written.to_float()
  Angle.of(try (degrees * F64(degree)).round().to_int())
}

// Returns none if there's no such place.
pub fn point_at(longitude: Angle?, latitude: Angle?) -> Point? {
  // The claims about swaps rely on this function, so it mustn't mix the two up itself.
  claim if result is some(point) { longitude == point.longitude and latitude == point.latitude }

  Point { longitude: try longitude, latitude: try Latitude.of(try latitude) }
}
