// The format that book.txt and the notes share: a `key: value` on each line.
import unicode

pub data Field { line: Int, key: Text, value: Text }

// What's wrong with a file, and the line that it's on, if it's on just one.
pub data Mistake { line: Int? = none, message: Text }

pub fn Mistake.describe(self) -> Text {
  if @line is some(line) { "line {line}: {@message}" } else { @message }
}

pub fn Field.mistake(self, message: Str) -> Mistake { Mistake { line: @line, message } }

// Windows editors put this at the start of a file.
const byte_order_mark = "\u{feff}"

// The line is `key: value`, give or take spaces, and isn't a comment. Only claims use this, but
// a spec function's text may be too long for `unicode.trim`.
fn line_says(line: Str, key: Str, value: Str) -> Bool {
  not unicode.trim(line).starts_with("#")
    and unicode.trim(line).cut(':') is (left, some(right))
    and unicode.trim(left) == key
    and unicode.trim(right) == value
}

pub spec fn says(contents: [u8], key: Str, value: Str) -> Bool {
  contents.utf8() is some(text)
    and any line in text.trim_prefix(byte_order_mark).lines() { line_says(line, key, value) }
}

// A line gives this value for the key, and no line gives another.
pub spec fn says_only(contents: [u8], key: Str, value: Str) -> Bool {
  every given: Text { says(contents, key, given) == (given == value) }
}

pub spec fn has(fields: [Field], key: Str, value: Str) -> Bool {
  any field in fields { field.key == key and field.value == value }
}

// Returns none for a blank line, or a comment, which is a line that begins with #.
fn parse_line(number: Int, whole_line: Str) -> Field? {
  line = unicode.trim(whole_line)
  if line.is_empty() or line.starts_with("#") { return none }
  (key, some(value)) = line.cut(':')
    else fail Mistake { line: number, message: "expected `key: value`" }

  Field { line: number, key: unicode.trim(key), value: unicode.trim(value) }
}

// Whether one line is `key: value`, even if others have mistakes or aren't UTF-8.
pub fn has_line(contents: [u8], key: Str, value: Str) -> Bool {
  claim if says(contents, key, value) { result }

  text = contents.utf8_lossy()
  for index, line in text.trim_prefix(byte_order_mark).lines() {
    parsed = parse_line(index + 1, line) catch _ { continue }
    if parsed is some(field) and field.key == key and field.value == value { return true }
  }

  false
}

pub fn parse(contents: [u8]) -> List<Field> {
  claim if succeeds {
    every field in result { says(contents, field.key, field.value) }
  }

  claim if succeeds {
    every key: Text {
      every value: Text {
        if says(contents, key, value) { has(result, key, value) }
      }
    }
  }

  text = contents.utf8() else fail Mistake { message: "it isn't saved as UTF-8" }
  var fields = List<Field>()
  lines = text.trim_prefix(byte_order_mark).lines()
  for index, line in lines {
    invariant every key: Text {
      every value: Text {
        every done in 0..index {
          if line_says(lines[done], key, value) { has(fields, key, value) }
        }
      }
    }

    if parse_line(index + 1, line) is some(field) { fields.push(field) }
  }

  fields
}

test "comments, blank lines and Windows line ends are skipped" {
  expect parse("\u{feff}# a comment\r\n\r\n unit :  ውሃ \r\nx: a: b")
    == [Field { line: 3, key: "unit", value: "ውሃ" }, Field { line: 4, key: "x", value: "a: b" }]
}

expect parse("a: b\nc") fails Mistake { line: some(2), .. }
expect parse([0xff, 0xfe]) fails Mistake { line: none, .. }
expect has_line("\u{feff}a: b\r\nc", "a", "b")
