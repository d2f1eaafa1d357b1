// Judges a position's range, and whether its longitude and latitude are swapped.
import ./globe { Angle, degree, point_at }
import ./position { Position }
import ./problem { Kind, Problem }

pub type Fault = impossible_latitude | off_globe

spec fn is_on_globe(longitude: Angle?, latitude: Angle?) -> Bool {
  longitude is not none and latitude is some(angle) and -90 * degree <= angle <= 90 * degree
}

// Takes a position's first two numbers, each of which is none if it's beyond 180 degrees.
pub fn judge(first: Angle?, second: Angle?) -> Fault? {
  claim (result is none) == is_on_globe(first, second)
  claim (result == :impossible_latitude)
    == (not is_on_globe(first, second) and is_on_globe(second, first))

  if point_at(first, second) is not none { return none }
  if point_at(second, first) is not none { :impossible_latitude } else { :off_globe }
}

// `count` positions in a row have this fault, starting with `position`.
pub fn Fault.problem(self, position: Position, count: Int) -> Problem {
  (kind, finding): (Kind, Str) = match self {
    :impossible_latitude =>
      (:swapped, "looks swapped: its latitude is impossible, and longitude goes first")
    :off_globe =>
      (:out_of_range, "is out of range: longitude is -180 to 180, and latitude -90 to 90")
  }

  var message = "{position.text()} {finding}"
  if count > 1 { message.add(" ({count.with_commas()} positions in a row)") }

  Problem { offset: position.offset, kind, message }
}
