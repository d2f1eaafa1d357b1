// Judges where a position is, and whether its longitude and latitude are swapped.
import ./bounds { Bounds }
import ./globe { Angle, degree, point_at }
import ./position { Position }
import ./problem { Kind, Problem }

pub table Fault       | kind: Kind    | finding: Str {
  impossible_latitude | :swapped      | "looks swapped: its latitude is impossible, and longitude goes first"
  fits_reversed       | :swapped      | "looks swapped: it's in the park only when reversed, and longitude goes first"
  off_globe           | :out_of_range | "is out of range: longitude is -180 to 180, and latitude -90 to 90"
  outside_park        | :outside_park | "is outside the park's bounds"
}

// What's known of the order of a position's two numbers, for a repair to go by.
pub type Order =
  | strong_swap   // Its latitude is impossible.
  | weak_swap     // Only the bounds say that it's swapped.
  | surely_right  // It would be called swapped if it were reversed.
  | unsure

pub fn Order.is_swap(self) -> Bool { self is :strong_swap | :weak_swap }

pub spec fn is_on_globe(longitude: Angle?, latitude: Angle?) -> Bool {
  longitude is not none and latitude is some(angle) and -90 * degree <= angle <= 90 * degree
}

spec fn is_in_park(longitude: Angle?, latitude: Angle?, park: Bounds?) -> Bool {
  park is some(bounds) and point_at(longitude, latitude) is some(point) and bounds.contains(point)
}

pub spec fn has_swap_evidence(first: Angle?, second: Angle?, park: Bounds?) -> Bool {
  (not is_on_globe(first, second) and is_on_globe(second, first))
    or (not is_in_park(first, second, park) and is_in_park(second, first, park))
}

// Takes a position's first two numbers, each of which is none if it's beyond 180 degrees.
pub fn judge(first: Angle?, second: Angle?, park: Bounds?) -> Fault? {
  // It's called swapped just when there's one of the two kinds of evidence.
  claim (result is some(fault) and fault.kind is :swapped) == has_swap_evidence(first, second, park)

  // Nobody is told to reverse a position that's right, or to move one off the globe.
  claim (result is none)
    == if park is none { is_on_globe(first, second) } else { is_in_park(first, second, park) }
  claim if result is some(fault) and fault.kind is :swapped { is_on_globe(second, first) }

  claim if not is_on_globe(first, second) {
    result is some(fault) and fault.kind.severity is :error
  }

  reversed = point_at(second, first)
  point = point_at(first, second) else {
    return if reversed is none { :off_globe } else { :impossible_latitude }
  }

  bounds = try park
  if bounds.contains(point) { return none }
  if reversed is some(other) and bounds.contains(other) { :fits_reversed } else { :outside_park }
}

// `count` positions in a row have this fault, starting with `position`.
pub fn Fault.problem(self, position: Position, count: Int) -> Problem {
  var message = "{position.text()} {@finding}"
  if count > 1 { message.add(" ({count.with_commas()} positions in a row)") }

  Problem { offset: position.offset, kind: @kind, message }
}
