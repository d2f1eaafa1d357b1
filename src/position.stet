// A position as the file has it (RFC 7946, section 3.1.1).
import ./globe { is_rounded }
import ./problem { excerpt }

// The numbers are as they were written: longitude, latitude and perhaps altitude.
pub data Position { offset: Size, numbers: List<Str> } where numbers.size >= 2

pub fn Position.is_rounded(self) -> Bool { is_rounded(@numbers[0]) or is_rounded(@numbers[1]) }

// A whole trail may have been flattened into one position.
const max_numbers_shown = 4

pub fn Position.text(self) -> Text {
  var shown = @numbers.first_items(max_numbers_shown).map(excerpt)
  if @numbers.size > max_numbers_shown { shown.push("…") }
  "[{shown.join(", ")}]"
}
