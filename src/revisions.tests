test "a name gives the language, the part, the revision and the extension" {
  leaf = Id { series: Series { language: "om", part: :drawing("leaf") }, number: 12 }
  expect parse_name("om/leaf.12.svg") == (leaf, ".svg")
  expect parse_name("om/leaf.012.svg.gz") == (leaf, ".svg.gz")
  expect parse_name("om/leaf.12") == (leaf, "")
  expect leaf.label() == "om/leaf.12"
  expect parse_name("am/text.1.md") is some((text, _)) and text.series.part is :text
  expect parse_name("am/answers.1.md") is some((answers, _)) and answers.series.part is :answers
}

test "other names aren't revisions" {
  expect parse_name(
    each(
      "text.1.md",
      "am/text.md",
      "am/text.0.md",
      "am/text.-1.md",
      "am/text.1.",
      "am/text.3.1.md",
      "am/text.1 copy.md",
      "am/text.1.md~",
      "am/old/text.1.md",
      "am/text.1.a/b",
      "../text.1.md",
      "am/text.99999999999999999999.md",
    )
  ) is none
}

// The claims would let `parse_name` refuse every name.
test "any revision's name reads back" (number: Number) {
  part = each(Part.text, Part.answers, Part.drawing("ቅጠል"), Part.drawing("Text"))
  id = Id { series: Series { language: each("am", "Am", "ti-ER_2"), part }, number }
  extension: Text = each("", ".note", ".mp3", ".svg.gz")
  expect parse_name(id.label() + extension) == (id, extension)
}
