// Turns byte offsets into lines and columns. It only moves forward, so that a map that's all on one
// line is read once, however many problems it has.

// Both count from 1. A column counts characters, and not bytes.
pub type Cursor {
  pub readonly offset: Size = 0,
  pub readonly line: Int = 1,
  pub readonly column: Int = 1,
}
  claim 1 <= @line <= @offset + 1, 1 <= @column <= @offset + 1

pub fn Cursor.new() -> Cursor { Cursor {} }

// The line and the column that come after some text.
pub spec fn place_after(text: [u8]) -> (Int, Int) {
  last_line = text[(text.find_last('\n') else -1) + 1..]
  (1 + text.count_of('\n'), 1 + last_line.count(byte => byte < 0x80 or byte >= 0xc0))
}

pub fn Cursor.advance(edit self, text: [u8], offset: Size) {
  require @offset <= offset <= text.size
  claim @offset == offset
  claim if old (@line, @column) == place_after(text[..old @offset]) {
    (@line, @column) == place_after(text[..offset])
  }

  var passed = text[@offset..offset]
  if passed.find_last('\n') is some(last_break) {
    @line += passed.count(byte => byte == '\n')
    @column = 1
    passed = passed[last_break + 1..]
  }

  @column += passed.count(byte => not is_continuation(byte))
  @offset = offset
}

// Whether this byte of UTF-8 belongs to a character that began earlier.
fn is_continuation(byte: u8) -> Bool { 0x80 <= byte < 0xc0 }
