// Turns byte offsets into lines and columns. It only moves forward, so that a map that's all on one
// line is read once, however many problems it has.

// Both count from 1. A column counts characters, and not bytes.
pub type Cursor {
  pub readonly offset: Size = 0,
  pub readonly line: Int = 1,
  pub readonly column: Int = 1,
}

pub fn Cursor.new() -> Cursor { Cursor {} }

pub fn Cursor.advance(edit self, text: [u8], offset: Size) {
  require @offset <= offset <= text.size

  for byte in text[@offset..offset] {
    if byte == '\n' {
      @line += 1
      @column = 1
    } else if not is_continuation(byte) {
      @column += 1
    }
  }

  @offset = offset
}

// Whether this byte of UTF-8 belongs to a character that began earlier.
fn is_continuation(byte: u8) -> Bool { 0x80 <= byte < 0xc0 }
