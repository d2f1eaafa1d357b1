// A map's file, as both the check and the repair read it.
import ./syntax { SyntaxError, Value }

const byte_order_mark: [u8; 3] = [0xef, 0xbb, 0xbf]

// `mark` is the byte order mark, or is empty. Editors don't show it, so offsets and columns are
// counted in `text`, which comes after it.
pub data Source { mark: [u8], text: [u8] }

pub fn Source.new(file: [u8]) -> Source {
  claim result.text == (file.strip_prefix(byte_order_mark) else file)
  claim result.mark + result.text == file

  text = file.strip_prefix(byte_order_mark) else file
  Source { mark: file[..file.size - text.size], text }
}

pub fn Source.read_tree(self) -> Value {
  text = @text.utf8() else {
    offset = @text.find_invalid_utf8() else panic("text that isn't UTF-8 has an invalid byte")
    fail SyntaxError { offset, message: "this byte isn't UTF-8, so save the file as UTF-8" }
  }

  syntax.parse(text)
}
