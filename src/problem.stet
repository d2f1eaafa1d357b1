// What can be wrong with a map, and how much it matters.
import ./syntax { Value }

// An error fails the map, and a warning doesn't.
pub type Severity = error | warning

pub table Kind       | severity: Severity {
  not_json           | :error
  byte_order_mark    | :warning
  wrong_type         | :error
  missing_member     | :error
  wrong_value        | :error
  forbidden_member   | :error
  repeated_member    | :error
  obsolete_crs       | :warning
  nested_collection  | :warning
  wrong_nesting      | :error
  short_position     | :error
  long_position      | :warning
  too_few_positions  | :error
  unclosed_ring      | :error
  ring_ends_spelling | :warning
  swapped            | :error
  out_of_range       | :error
  backward_ring      | :warning
  flat_ring          | :warning
  unsplit_crossing   | :warning
  outside_park       | :warning
  bad_bbox           | :error
  bbox_too_small     | :warning
}

// `offset` is where the value at fault begins, in bytes from the start of the text. `feature`
// names the feature that the value is in, if it's in one.
pub data Problem { offset: Size, kind: Kind, message: Text, feature: Text? = none }

// The name that the report shows, such as not-json.
pub fn Kind.code(self) -> Text { @name.replace("_", "-") }

// `subject` is what the value is to a reader, such as "a feature".
pub fn wrong_value(value: Value, subject: Str, expected: Str) -> Problem {
  message = "{subject} must be {expected}, but this is {value.description()}"
  Problem { offset: value.offset, kind: :wrong_value, message }
}

const max_excerpt_chars = 60

// Shortens text from the file, so that one huge value can't swamp the report.
pub fn excerpt(text: Str) -> Text {
  start = text.first_chars(max_excerpt_chars)
  if start.size < text.size { "{start}…" } else { start }
}
