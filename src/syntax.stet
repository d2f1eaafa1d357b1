// Reads JSON (RFC 8259) into a tree. Unlike std's json, it keeps where each value is in the file,
// which a report needs.
import json
import scan { Scanner }

// `offset` is where the value begins, in bytes from the start of the text.
pub data Value { offset: Size, content: Content }

pub type Content =
  | null
  | bool(Bool)
  | number(Str)  // as it was written
  | string(Text)
  | array(List<Value>)
  | object(List<Member>)

// `offset` is where the member's name begins.
pub data Member { offset: Size, name: Text, value: Value }

pub data SyntaxError { offset: Size, message: Text }

// If an object repeats the name, this finds the last, as most readers of JSON do.
pub fn Value.get(self, name: Str) -> read Value? {
  :object(members) = @content else return none
  member = try members.last_where(each => each.name == name)
  member.value
}

// It's empty if this isn't an array.
pub fn Value.items(self) -> [Value] {
  if @content is :array(items) { items } else { [] }
}

// The way down to the value or the name that begins at `offset`, such as features[2].geometry. It's
// empty for this value itself.
pub fn Value.path_to(self, offset: Size) -> Text {
  var path = ""
  @add_path_to(offset, edit path)
  path.trim_prefix(".")
}

fn Value.add_path_to(self, offset: Size, edit path: Text) {
  if @content is :array(items) {
    index = items.partition_point(item => item.offset <= offset) - 1
    item = items.get(index) else return
    path.add("[{index}]")
    item.add_path_to(offset, edit path)
  } else if @content is :object(members) {
    member = members.get(members.partition_point(each => each.offset <= offset) - 1) else return
    path.add(".{member.name}")
    member.value.add_path_to(offset, edit path)
  }
}

// Says what sort of value this is, for a message.
pub fn Value.description(self) -> Str {
  match @content {
    :null => "null"
    :bool(truth) => if truth { "true" } else { "false" }
    :number(_) => "a number"
    :string(_) => "a string"
    :array(_) => "an array"
    :object(_) => "an object"
  }
}

// RFC 8259 lets a reader limit nesting. A map's own structure takes fewer than ten levels.
const max_nesting = 512

const whitespace = ascii_set(" \t\r\n")
const digits = ascii_set("0123456789")
const hex_digits = ascii_set("0123456789abcdefABCDEF")
const short_escapes = ascii_set(`"\/bfnrt`)
const string_stops = ascii_set_where(c => c < ' ' or c == '"' or c == '\\')

pub fn parse(text: Str) -> Value {
  var input = scan.new(text)
  root = parse_value(edit input) catch TooDeep {} {
    fail error_here(input, "values are nested more than {max_nesting} deep")
  }

  input.skip_while(whitespace)
  if not input.is_at_end() { fail unexpected(input, "the end of the file") }
  root
}

fn parse_value(edit input: Scanner) -> Value {
  max_depth max_nesting

  input.skip_while(whitespace)
  offset = input.offset()
  content: Content = match input.peek_byte() {
    some('{') => :object(parse_members(edit input))
    some('[') => :array(parse_items(edit input))
    some('"') => :string(parse_string(edit input))
    some('-' | '0'..='9') => :number(parse_number(edit input))
    else => parse_keyword(edit input)
  }

  Value { offset, content }
}

fn parse_members(edit input: Scanner) -> List<Member> {
  var members = List<Member>()
  expect_mark(edit input, "\{", "an object")
  if eat_mark(edit input, "}") { return members }
  loop {
    input.skip_while(whitespace)
    offset = input.offset()
    if input.peek_byte() != '"' { fail unexpected(input, "a name in double quotes") }
    name = parse_string(edit input)
    expect_mark(edit input, ":", "a colon")
    members.push(Member { offset, name, value: parse_value(edit input) })
    if eat_mark(edit input, "}") { return members }
    expect_mark(edit input, ",", "a comma or }")
  }
}

fn parse_items(edit input: Scanner) -> List<Value> {
  var items = List<Value>()
  expect_mark(edit input, "[", "an array")
  if eat_mark(edit input, "]") { return items }
  loop {
    items.push(parse_value(edit input))
    if eat_mark(edit input, "]") { return items }
    expect_mark(edit input, ",", "a comma or ]")
  }
}

fn parse_string(edit input: Scanner) -> Text {
  start = input.offset()
  expect_mark(edit input, `"`, "a string")
  loop {
    _ = input.eat_until_one_of(string_stops)
    if input.eat(`"`) { break }
    if not input.eat(`\`) { fail unexpected(input, "the string's closing quote") }
    skip_escape(edit input)
  }

  json.unquote(input.text_since(start)) else panic("the loop accepts only JSON strings")
}

// Skips what follows a backslash.
fn skip_escape(edit input: Scanner) {
  if input.eat("u") {
    for _ in 0..4 {
      expect_one_of(edit input, hex_digits, `four hex digits after \u`)
    }
  } else {
    expect_one_of(edit input, short_escapes, `an escape such as \n or \\`)
  }
}

fn parse_number(edit input: Scanner) -> Str {
  start = input.offset()
  _ = input.eat("-")
  if not input.eat("0") { expect_digits(edit input) }
  if input.eat(".") { expect_digits(edit input) }
  if input.eat("e") or input.eat("E") {
    _ = input.eat("+") or input.eat("-")
    expect_digits(edit input)
  }

  input.text_since(start)
}

fn parse_keyword(edit input: Scanner) -> Content {
  if input.eat("null") { return :null }
  if input.eat("true") { return :bool(true) }
  if input.eat("false") { return :bool(false) }
  fail unexpected(input, "a value")
}

// The Scanner's own `eat_token` skips more kinds of whitespace than JSON allows.
fn eat_mark(edit input: Scanner, mark: Str) -> Bool {
  input.skip_while(whitespace)
  input.eat(mark)
}

fn expect_mark(edit input: Scanner, mark: Str, expected: Str) {
  if not eat_mark(edit input, mark) { fail unexpected(input, expected) }
}

fn expect_digits(edit input: Scanner) {
  if input.eat_while(digits).is_empty() { fail unexpected(input, "a digit") }
}

fn expect_one_of(edit input: Scanner, set: AsciiSet, expected: Str) {
  if not (input.peek_byte() is some(byte) and set.has(byte)) { fail unexpected(input, expected) }
  _ = input.next()
}

fn unexpected(input: Scanner, expected: Str) -> SyntaxError {
  found: Text = match input.peek() {
    none => "the end of the file"
    some('\n' | '\r') => "the end of the line"
    some(c) if '!' <= c <= '~' => "'{c}'"
    some(c) => "the character U+{Int(c).hex(4).upper_ascii()}"
  }

  error_here(input, "expected {expected}, but found {found}")
}

fn error_here(input: Scanner, take message: Text) -> SyntaxError {
  SyntaxError { offset: input.offset(), message }
}
