// Where something is in a map's file, and the lines that show a person the way there.
import printf
import ./cursor { Cursor, place_after }
import ./problem { Kind }
import ./syntax { Value }

pub data Place { line: Int, column: Int, path: Text }

pub spec fn Place.is_at(self, offset: Size, text: [u8]) -> Bool {
  offset <= text.size and (@line, @column) == place_after(text[..offset])
}

spec fn is_counted_in(cursor: Cursor, text: [u8]) -> Bool {
  cursor.offset <= text.size and (cursor.line, cursor.column) == place_after(text[..cursor.offset])
}

// Moves the cursor on to the offset. `root` is the text's tree, if it could be parsed.
pub fn place_of(offset: Size, edit cursor: Cursor, text: [u8], root: read Value?) -> Place {
  proved require is_counted_in(cursor, text), cursor.offset <= offset
  claim is_counted_in(cursor, text) and cursor.offset == offset
  claim result.is_at(offset, text)

  if offset > text.size { panic("a value's offset is within the text") }
  cursor.advance(text, offset)
  Place { line: cursor.line, column: cursor.column, path: root?.path_to(offset) else "" }
}

// What's said about a place. `status` is a word such as "error" or "repaired".
pub data Remark { status: Str, feature: Str?, message: Str, kind: Kind }

// Names in the map are other people's text, so they're made safe for a terminal.
pub fn Place.each_line<E>(self, file_name: Str, remark: Remark, show: fn(Str) fails E) {
  var headline = "{file_name}:{@line}:{@column}: {remark.status}: "
  if remark.feature is some(feature) { headline.add("{feature}: ") }
  headline.add("{remark.message} [{remark.kind.code()}]")
  show(printf.replace_control_chars(headline))
  if not @path.is_empty() { show(printf.replace_control_chars("    at {@path}")) }
}
