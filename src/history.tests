import ./helpers { history_of, id }

// Tigrinya is translated by way of Afaan Oromo. `changes` add to that, or replace part of it.
fn relayed(changes: [Str]) -> History {
  var lines: List<Str> = ["am/text.1 original", "om/text.1 am/text.1", "ti/text.1 om/text.1"]
  lines.extend(changes)
  history_of(lines)
}

fn flaws_with(changes: [Str]) -> List<Flaw> { relayed(changes).trace(id("ti/text.1")).flaws }

fn flaw(name: Str, take reason: Reason) -> Flaw { Flaw { at: id(name), reason } }

test "a chain is followed to its original" {
  expect relayed([]).trace(id("ti/text.1"))
    == Trace { chain: [id("ti/text.1"), id("om/text.1"), id("am/text.1")], flaws: [] }
}

test "a substantive revision anywhere along the chain makes it stale, even as a draft" {
  language = each("am", "om", "ti")
  expect flaws_with(["{language}/text.2 original {each("", "draft", "deleted")}"])
    == [flaw("{language}/text.1", :revised(2))]
}

test "minor revisions don't, and nor do those of other languages and parts" {
  expect flaws_with([
    "am/text.2 original minor",
    "am/text.3 original minor draft",
    "om/text.2 am/text.2 minor",
    "en/text.2 am/text.1",
    "am/answers.2 am/text.1",
  ]).is_empty()
}

test "a minor revision doesn't hide a substantive one before it" {
  expect flaws_with(["am/text.3 original minor", "am/text.2 original"])
    == [flaw("am/text.1", :revised(2))]
}

test "a revision that's missing or unclear counts as substantive" {
  expect flaws_with([
    each(
      "am/text.3 original minor",
      "am/text.9000000000000000000 original minor",
      "am/text.2 original minor unclear",
    ),
  ]) == [flaw("am/text.1", :revised(2))]
}

test "every flaw along the chain is reported" {
  expect flaws_with(["om/text.1 am/text.1 draft", "am/text.2 original"])
    == [flaw("om/text.1", :unapproved), flaw("am/text.1", :revised(2))]
}

test "a source needs its note, but not its file" {
  expect flaws_with(["am/text.1 original deleted"]).is_empty()
  expect flaws_with(["om/text.1 am/text.7"]) == [flaw("am/text.7", :missing)]
  expect flaws_with(["om/text.1 am/text.1 unclear"]) == [flaw("om/text.1", :unclear("has no note"))]
}

test "sources that go round in a circle are caught" {
  expect flaws_with(["am/text.1 om/text.1"]) == [flaw("om/text.1", :circular)]
}
