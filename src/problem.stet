// What can be wrong with a map, and how much it matters.

// An error fails the map, and a warning doesn't.
pub type Severity = error | warning

pub table Kind    | severity: Severity {
  not_json        | :error
  byte_order_mark | :warning
}

// `offset` is where the value at fault begins, in bytes from the start of the text.
pub data Problem { offset: Size, kind: Kind, message: Text }

// The name that the report shows, such as not-json.
pub fn Kind.code(self) -> Text { @name.replace("_", "-") }
