// The example map, and copies of it in which one value is replaced.
import ./helpers { bounds_of }
import ./syntax { Value }

const sample_bytes: [u8] = embed "../examples/park.geojson"
pub const sample: Str = sample_bytes.utf8() else panic("the sample is UTF-8")
pub const sample_park = bounds_of("177,-20,-178,-16")

pub const odd_values: List<Text> = [
  "null",
  "true",
  "7",
  "1e999",
  `"Point"`,
  `"Feature"`,
  `"GeometryCollection"`,
  "[]",
  "[[]]",
  "[1]",
  "[1, 2]",
  "[[1, 2]]",
  "[[[1, 2], 3]]",
  `{}`,
  `{"type": "Polygon"}`,
]

// Has a map for each of the sample's values, at any depth, and each replacement.
pub fn with_one_value_replaced(replacements: [Text]) -> List<Text> {
  spans(syntax.parse(sample), sample).flat_map(((start, end)) => {
    replacements.map(value => "{sample[..start]}{value}{sample[end..]}")
  })
}

// Where this value starts and ends, and each one inside it.
fn spans(value: Value, text: Str) -> List<(Int, Int)> {
  inner: List<(Int, Int)> = match value.content {
    :array(items) => items.flat_map(item => spans(item, text))
    :object(members) => members.flat_map(member => spans(member.value, text))
    else => []
  }

  // Read from here, the text stops being JSON just after the value.
  var end = text.size
  _ = syntax.parse(text[value.offset..]) catch e { end = value.offset + e.offset }
  [(value.offset, end)] + inner
}
