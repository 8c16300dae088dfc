import ./helpers { history_of }

// `changes` add to a unit that's translated from Amharic.
fn strays_with(changes: [Str]) -> List<Stray> {
  var lines: List<Str> = ["am/text.1 original", "om/text.1 am/text.1"]
  lines.extend(changes)
  misfiled(history_of(lines), ["am", "om", "ti"])
}

test "a folder that differs from an edition's only in case is a stray, with or without a note" {
  name = each("Am/text.1", "Am/text.2", "AM/leaf.1")
  expect strays_with(["{name} original {each("", "unclear", "deleted")}"])
    == [:lookalike(name, "am")]
  expect strays_with(["Ti/text.1 am/text.1"]) == [:lookalike("Ti/text.1", "ti")]
}

test "two folders of sources that look alike are both strays" {
  expect strays_with(["en/text.1 original", "En/text.2 original"])
    == [:lookalike("en/text.1", "En"), :lookalike("En/text.2", "en")]
}

test "other folders may hold sources, and book.txt may list editions that look alike" {
  expect strays_with(["en/text.1 original", "en/text.2 original", "art/leaf.1 original"]).is_empty()
  expect misfiled(history_of(["am/text.1 original", "Am/text.1 am/text.1"]), ["am", "Am"])
    .is_empty()
}
