// Writes a map's copy. Each of its bytes is taken from the original, so no number is ever reworded.
import ./mend { Chain, Group }
import ./source { Source }
import ./syntax { Value }

// Offsets are in `text`, which has been copied as far as `done`.
pub type Writer { text: [u8], done: Size = 0, bytes: List<u8> }

pub fn Writer.new(source: Source) -> Writer {
  Writer { text: source.text, bytes: copy source.mark }
}

// Geometries must come in the order of the file.
pub fn Writer.add_geometry(edit self, groups: [Group]) {
  for group in groups {
    for chain in group {
      if chain.is_changed() { @add_chain(chain) }
    }
  }
}

// A chain that was changed has no malformed position.
fn Writer.add_chain(edit self, chain: Chain) {
  if chain.positions.size < chain.slots.size { panic("no position is lost") }
  for i, slot in chain.slots {
    @add_span(@done, slot)
    @add_position(chain.positions[i])
    @done = @end_of_position(slot)
  }

  for added in chain.positions[chain.slots.size..] {
    [.., previous, last] = chain.slots else panic("a ring that was closed has a last edge")
    @add_span(@end_of_position(previous), last)
    @add_position(added)
  }
}

pub fn Writer.finish(take self) -> List<u8> {
  @add_span(@done, @text.size)
  @bytes
}

// Its first two numbers may have been exchanged, and the spacing around them stays.
fn Writer.add_position(edit self, position: Value) {
  [first, second, ..] = position.items() else panic("a position has two numbers")
  left = min(first.offset, second.offset)
  right = max(first.offset, second.offset)
  @add_span(position.offset, left)
  @add_span(first.offset, @end_of_number(first.offset))
  @add_span(@end_of_number(left), right)
  @add_span(second.offset, @end_of_number(second.offset))
  @add_span(@end_of_number(right), @end_of_position(position.offset))
}

fn Writer.add_span(edit self, start: Int, end: Int) {
  @bytes.extend(@text.slice(start, end) else panic("values are in order, and within the text"))
}

const number_chars = ascii_set("0123456789+-.eE")
const position_chars = ascii_set_where(c => c != ']')

fn Writer.end_of_number(self, offset: Size) -> Size { @skip(offset, number_chars) }

fn Writer.end_of_position(self, offset: Size) -> Size { @skip(offset, position_chars) + 1 }

fn Writer.skip(self, offset: Size, set: AsciiSet) -> Size {
  if offset > @text.size { panic("a value's offset is within the text") }
  @text.skip(offset, set)
}
