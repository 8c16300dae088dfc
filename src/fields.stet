// The format that book.txt and the notes share: a `key: value` on each line.
import unicode

pub data Field { line: Int, key: Text, value: Text }

// What's wrong with a file, and the line that it's on, if it's on just one.
pub data Mistake { line: Int? = none, message: Text }

pub fn Mistake.describe(self) -> Text {
  if @line is some(line) { "line {line}: {@message}" } else { @message }
}

pub fn Field.mistake(self, message: Str) -> Mistake { Mistake { line: @line, message } }

// Windows editors put this at the start of a file.
const byte_order_mark = "\u{feff}"

// Skips blank lines, and comments, which are lines that begin with #.
pub fn parse(contents: [u8]) -> List<Field> {
  text = contents.utf8() else fail Mistake { message: "it isn't saved as UTF-8" }
  var fields = List<Field>()
  for index, whole_line in text.trim_prefix(byte_order_mark).lines() {
    line = unicode.trim(whole_line)
    if line.is_empty() or line.starts_with("#") { continue }
    (key, some(value)) = line.cut(':')
      else fail Mistake { line: index + 1, message: "expected `key: value`" }

    fields.push(Field { line: index + 1, key: unicode.trim(key), value: unicode.trim(value) })
  }

  fields
}

test "comments, blank lines and Windows line ends are skipped" {
  expect parse("\u{feff}# a comment\r\n\r\n unit :  ውሃ \r\nx: a: b")
    == [Field { line: 3, key: "unit", value: "ውሃ" }, Field { line: 4, key: "x", value: "a: b" }]
}

expect parse("a: b\nc") fails Mistake { line: some(2), .. }
expect parse([0xff, 0xfe]) fails Mistake { line: none, .. }
