import json { Sample }

fn outcome(text: Str) -> Text {
  _ = parse(text) catch e { return "{e.offset}: {e.message}" }
  "ok"
}

fn compact(value: Value) -> Text {
  match value.content {
    :null => "null"
    :bool(truth) => "{truth}"
    :number(written) => written
    :string(text) => json.quote(text)
    :array(items) => "[" + items.map(compact).join(",") + "]"
    :object(members) => {
      pairs = members.map(member => "{json.quote(member.name)}:{compact(member.value)}")
      "\{" + pairs.join(",") + "}"
    }
  }
}

test "values keep their offsets, and numbers their spelling" {
  root = parse(` {"\u00e9": [1.50, null]}`)
  expect root.offset == 1
  :object([member]) = root.content else panic("expected one member")
  expect (member.offset, member.value.offset) == (2, 12)
  expect member.name == "é"
  expect member.value.content == :array([
    Value { offset: 13, content: :number("1.50") },
    Value { offset: 19, content: :null },
  ])
}

test "a path leads to the value or the name at an offset" {
  root = parse(`{"a": [0, [1, {"b": 2}]], "c": 3}`)
  expect root.path_to(0) == ""
  expect root.path_to(each(1, 6)) == "a"
  expect root.path_to(7) == "a[0]"
  expect root.path_to(10) == "a[1]"
  expect root.path_to(20) == "a[1][1].b"
  expect root.path_to(26) == "c"
}

test "a mistake is reported where it is" {
  expect outcome("") == "0: expected a value, but found the end of the file"
  expect outcome("[1,]") == "3: expected a value, but found ']'"
  expect outcome("[1 2]") == "3: expected a comma or ], but found '2'"
  expect outcome("[1,2}") == "4: expected a comma or ], but found '}'"
  expect outcome("[01]") == "2: expected a comma or ], but found '1'"
  expect outcome("[1.]") == "3: expected a digit, but found ']'"
  expect outcome("[NaN]") == "1: expected a value, but found 'N'"
  expect outcome(`{a:1}`) == "1: expected a name in double quotes, but found 'a'"
  expect outcome(`{"a" 1}`) == "5: expected a colon, but found '1'"
  expect outcome(`{"a":1]`) == "6: expected a comma or }, but found ']'"
  expect outcome(`{} {}`) == "3: expected the end of the file, but found '\{'"
  expect outcome("\"a\nb\"")
    == "2: expected the string's closing quote, but found the end of the line"
  expect outcome(`"\x"`) == `2: expected an escape such as \n or \\, but found 'x'`
  expect outcome(`"\u12"`) == `5: expected four hex digits after \u, but found '"'`
  expect outcome("[“a”]") == "1: expected a value, but found the character U+201C"
}

test "nesting is limited, so that it can't overflow the stack" {
  expect outcome("[".repeat(512) + "]".repeat(512)) == "ok"
  expect outcome("[".repeat(100_000)) == "512: values are nested more than 512 deep"
}

test "it reads what std's json writes" (sample: Sample) {
  written = sample.tree().json()
  expect compact(parse(json.pretty(written))) == written
}

fn std_accepts(text: Str) -> Bool {
  _ = json.parse_with(text, json.Options { allow_duplicates: true }) catch _ { return false }
  true
}

test "with any one character changed, it accepts just what std's json does" {
  sample = `{"a\n\ud83c\udf33": [-0.5e+10, 10, true], "b": {}, "c": [null,false]}`
  for at in 0..sample.size {
    for code in u8(0)..128 {
      changed = "{sample[..at]}{Char(code)}{sample[at + 1..]}"
      expect (outcome(changed) == "ok") == std_accepts(changed)
    }

    expect outcome(sample[..at]) != "ok"
  }
}
