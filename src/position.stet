// A position as the file has it (RFC 7946, section 3.1.1).
import ./anatomy { is_position, numbers_of }
import ./globe { is_rounded }
import ./problem { Problem, excerpt, wrong_value }
import ./syntax { Value }

// The numbers are as they were written: longitude, latitude and perhaps altitude.
pub data Position { offset: Size, numbers: List<Str> } where numbers.size >= 2

pub fn position_of(value: Value) -> Position? {
  claim (result is not none) == is_position(value)
  claim if result is some(position) {
    position.offset == value.offset and position.numbers == numbers_of(value)
  }

  var numbers = List<Str>()
  numbers.reserve(value.items().size)
  for item in value.items() {
    :number(written) = item.content else return none
    numbers.push(written)
  }

  if numbers.size < 2 { return none }
  Position { offset: value.offset, numbers }
}

// Says why a value isn't a position.
pub fn malformed_position(value: Value) -> Problem {
  proved require not is_position(value)

  :array(items) = value.content else return wrong_value(value, "a position", "an array")
  if items.first_where(item => item.content is not :number(_)) is some(other) {
    return wrong_value(other, "a coordinate", "a number")
  }

  message = "a position needs both a longitude and a latitude"
  Problem { offset: value.offset, kind: :short_position, message }
}

pub fn Position.length_problem(self) -> Problem? {
  if @numbers.size <= 3 { return none }
  message = "a position should have at most 3 numbers, but this has {@numbers.size}"
  Problem { offset: @offset, kind: :long_position, message }
}

pub fn Position.is_rounded(self) -> Bool { is_rounded(@numbers[0]) or is_rounded(@numbers[1]) }

// A whole trail may have been flattened into one position.
const max_numbers_shown = 4

pub fn Position.text(self) -> Text {
  var shown = @numbers.first_items(max_numbers_shown).map(excerpt)
  if @numbers.size > max_numbers_shown { shown.push("…") }
  "[{shown.join(", ")}]"
}
