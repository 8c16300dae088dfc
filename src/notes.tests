import ./helpers { id }

fn complaint(name: Str, text: Str) -> Text {
  _ = parse(id(name), text) catch mistake { return mistake.describe() }
  "accepted"
}

test "a revision is substantive and has words, unless its note says otherwise" {
  expect parse(id("om/leaf.2"), "source: am/leaf.3.svg\napproved: no")
    == Note { source: id("am/leaf.3"), is_approved: false, is_minor: false, has_words: true }
  expect parse(id("om/leaf.2"), "words: no\nchange: minor\napproved: yes\nsource: original")
    == Note { source: none, is_approved: true, is_minor: true, has_words: false }
}

test "a note that's unclear is refused" {
  expect complaint("am/text.1", "approved: yes") == "it has no `source:` line"
  expect complaint("am/text.1", "source: original") == "it has no `approved:` line"
  expect complaint("am/text.1", "approved: not yet") == "line 1: approved has to be yes or no"
  expect complaint("am/text.1", "approved: no\napproved: yes") == "line 2: approved is given twice"
  expect complaint("am/text.1", "change: small") == "line 1: change has to be minor or substantive"
  expect complaint("am/text.1", "words: no") == "line 1: only a drawing can be without words"
  expect complaint("am/text.1", "aproved: yes")
    == "line 1: expected source, approved, change or words, but found \"aproved\""
  expect complaint("om/text.1", "source: am")
    == "line 1: source has to be original, or a revision such as am/text.1"
}

test "answers come from answers or text, and the rest from the same part in another language" {
  source = each("am/answers.1", "am/text.1", "om/text.1")
  expect complaint("om/answers.1", "source: {source}\napproved: yes") == "accepted"
  expect complaint("am/answers.1", "source: original")
    == "line 1: answers have to name the text or the answers that they were made from"
  expect complaint("om/text.1", "source: am/answers.1") == "line 1: text can't be made from answers"
  expect complaint("om/leaf.1", "source: am/root.1") == "line 1: leaf can't be made from root"
  expect complaint("am/text.2", "source: am/text.1")
    == "line 1: source has to be what it was made from, and not another revision of itself"
}

type Key = source | approved | change | words
type Value = original | yes | no | minor | substantive
type Style = plain | spaced | windows | comment
data Line { key: Key, value: Value, style: Style }

fn Line.text(self) -> Text {
  match @style {
    :plain => "{@key.name}:{@value.name}\n"
    :spaced => "\t{@key.name} :\u{a0}{@value.name}  \n\n"
    :windows => "{@key.name}: {@value.name}\r\n"
    :comment => " # {@key.name}: {@value.name}\n"
  }
}

table fits(key: Key, value: Value) -> Bool {
  :source             | :original              => true
  :approved or :words | :yes or :no            => true
  :change             | :minor or :substantive => true
  _                   | _                      => false
}

// The claims on `parse` would hold even if it refused every note.
test "one more line is accepted if it's a comment, or has a new key and a value that fits" {
  style = each(Style.all)
  extra = Line { key: each(Key.all), value: each(Value.all), style }
  var lines: List<Line> = [
    Line { key: :source, value: :original, style: :plain },
    Line { key: :approved, value: :no, style: :windows },
  ]

  lines.insert(each(0..3), extra)
  is_good = style is :comment or (extra.key is :change | :words and fits(extra.key, extra.value))
  text = lines.map(line => line.text()).join("")
  expect (complaint("am/leaf.1", text) == "accepted") == is_good
  if is_good {
    said = if style is :comment { none } else { some(extra.value) }
    expect parse(id("am/leaf.1"), text)
      == Note { source: none, is_approved: false, is_minor: said == :minor, has_words: said != :no }
  }
}
