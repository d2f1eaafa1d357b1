import scan

table Piece | text: Str {
  letter    | "a"
  accent    | "é"
  tree      | "🌳"
  newline   | "\n"
  crlf      | "\r\n"
}

test "it agrees with the scan library, wherever it stops" (steps: List<List<Piece>>) {
  parts = steps.map(pieces => pieces.map(piece => piece.text).join(""))
  text = parts.join("")
  var cursor = Cursor.new()
  for part in parts {
    cursor.advance(text, cursor.offset + part.size)
    expect scan.Position { line: cursor.line, column: cursor.column }
      == scan.position(text, cursor.offset)
  }
}
