import ./helpers { history_of, keeps_of }
import ./outline { Unit }

// A unit that's complete in three languages. `changes` add to that, or replace part of it.
fn plants(changes: [Str], kept: [Str] = []) -> Material {
  var lines: List<Str> = [
    "am/text.1 original",
    "om/text.1 am/text.1",
    "ti/text.1 om/text.1",
    "am/answers.1 am/text.1",
    "om/answers.1 am/answers.1",
    "ti/answers.1 am/answers.1",
    "am/leaf.1 original wordless",
  ]

  lines.extend(changes)
  Material {
    unit: Unit { name: "plants", drawings: ["leaf"], keeps: keeps_of(kept) },
    history: history_of(lines),
  }
}

fn blocked(changes: [Str], kept: [Str] = []) -> Text {
  blockers(plants(changes, kept), "ti").join("\n")
}

fn remarks(changes: [Str], kept: [Str] = []) -> Text {
  material = plants(changes, kept)
  chapter = editions.make_chapter(material, "ti") else panic("the unit is blocked")
  passed_over(material, "ti", chapter).join("\n")
}

expect blocked([]) == "" and remarks([]) == ""

test "a stale translation is shown with its chain, and the revision that it missed" {
  expect blocked(["am/text.2 original"]) == """
    stale: ti/text.1 comes by way of om/text.1 from am/text.1, which had a substantive revision in am/text.2
    stale: ti/answers.1 comes by way of am/answers.1 from am/text.1, which had a substantive revision in am/text.2
    """
  expect blocked(["om/text.3 am/text.1 minor"])
    == "maybe stale: ti/text.1 comes from om/text.1, which was revised in om/text.2, which isn't there"
  expect blocked(["om/text.2 am/text.1 unclear"])
    == "maybe stale: ti/text.1 comes from om/text.1, which was revised in om/text.2, which has no note"
}

test "each other flaw has its own words" {
  expect blocked(["ti/text.1 om/text.1 draft"]) == "unapproved: ti/text.1 isn't approved"
  expect blocked(["ti/text.1 om/text.4"])
    == "missing: ti/text.1 comes from om/text.4, which isn't there"
  expect blocked(["ti/text.1 om/text.1 deleted"]) == "missing: ti/text.1 has a note, but no file"
  expect blocked(["ti/text.1 om/text.1 unclear"]) == "unclear: ti/text.1 has no note"
  expect blocked(["om/text.1 ti/text.1"]) == "circular: ti/text.1 is among its own sources"
  expect blockers(plants([]), "so")
    == ["missing: there's no so/text", "missing: there's no so/answers"]
}

test "a mismatch names both source revisions" {
  expect blocked(["am/text.2 original minor", "ti/text.1 am/text.2"])
    == "mismatched: ti/text.1 goes back to am/text.2, but ti/answers.1 to am/text.1"
}

test "a draft that isn't in the way isn't called a blocker" {
  expect blocked(["ti/text.2 om/text.1 minor draft", "ti/answers.1 am/answers.1 draft"])
    == "unapproved: ti/answers.1 isn't approved"
}

test "a drawing's blocker says why it can't be shared, unless the language has its own" {
  expect blocked(["am/leaf.2 original minor"])
    == "missing: there's no ti/leaf\nlabeled: am/leaf.2 has words, so it can't be shared"
  expect blocked(["om/leaf.1 am/leaf.1 unclear"])
    == "missing: there's no ti/leaf\nunclear: om/leaf.1 has no note"
  expect blocked(["am/leaf.1 original"])
    == "missing: there's no ti/leaf\nlabeled: am/leaf.1 has words, so it can't be shared"
  expect blocked(["am/leaf.1 original wordless draft"])
    == "missing: there's no ti/leaf\nunapproved: am/leaf.1 isn't approved"
  expect blocked(["ti/leaf.1 am/leaf.1", "am/leaf.2 original"])
    == "stale: ti/leaf.1 comes from am/leaf.1, which had a substantive revision in am/leaf.2"
}

fn rivals(names: Str) -> Text { "originals: more than one folder has an original ({names})" }

test "an original is current, approved or not, until it has a substantive revision" {
  expect blocked(["en/text.1 original {each("", "draft", "deleted")}"])
    == rivals("am/text.1, en/text.1")
  expect blocked(["en/text.1 original", "en/text.2 original minor", "en/text.3 am/text.1 minor"])
    == rivals("am/text.1, en/text.2")
  expect blocked(["en/text.1 original", "en/text.2 am/text.1 draft"]) == ""
}

test "an unclear or skipped revision doesn't free a rival, but a clear one after it does" {
  lines: List<Str> = [
    "en/text.1 original",
    each("en/text.2 original unclear", "en/text.3 am/text.1 minor"),
  ]

  expect blocked(lines) == rivals("am/text.1, en/text.1")
  expect blocked(lines + ["en/text.4 am/text.1"]) == ""
}

test "an unclear original is a rival until a clear substantive revision, and ends no earlier one" {
  unclear: List<Str> = ["en/text.2 original unclear noted"]
  expect blocked(unclear) == rivals("am/text.1, en/text.2")
  expect blocked(unclear + ["en/text.3 am/text.1 minor"]) == rivals("am/text.1, en/text.2")
  expect blocked(unclear + ["en/text.3 am/text.1"]) == ""
  expect blocked(["en/text.1 original", "en/text.2 am/text.1 unclear noted"])
    == rivals("am/text.1, en/text.1")
}

test "a drawing for one region is usable if it names the one that it replaces" {
  expect blocked(["ti/leaf.1 original"]) == rivals("am/leaf.1, ti/leaf.1")
  expect blocked(["ti/leaf.1 am/leaf.1"]) == ""
}

test "rival originals come after the strays and before the other blockers, in the book's order" {
  var material = plants([
    "om/leaf.1 original wordless",
    "ti/root.1 original",
    "art/root.1 original",
    "so/text.1 original",
    "en/text.4 original",
    "ti/text.1 om/text.1 draft",
  ])

  material.unit.drawings = ["root", "leaf"]
  material.strays.push("text.2.note")
  expect blockers(material, "ti") == [
    describe_stray("text.2.note"),
    rivals("am/text.1, en/text.4, so/text.1"),
    rivals("art/root.1, ti/root.1"),
    rivals("am/leaf.1, om/leaf.1"),
    "unapproved: ti/text.1 isn't approved",
  ]
}

test "what a complete unit passed over is explained" {
  expect remarks(["ti/text.2 om/text.1 minor draft"]) == "unapproved: ti/text.2 isn't approved"
  expect remarks(["am/text.2 original minor", "ti/text.2 am/text.2 minor"])
    == "mismatched: ti/text.2 goes back to am/text.2, but ti/answers.1 to am/text.1"
  expect remarks(["ti/leaf.1 am/leaf.1 wordless", "am/leaf.2 original wordless"])
    == "stale: ti/leaf.1 comes from am/leaf.1, which had a substantive revision in am/leaf.2"
  expect remarks(["am/leaf.2 original minor wordless draft"])
    == "unapproved: am/leaf.2 isn't approved"
}

test "a kept revision is the one whose blockers are shown" {
  name = each("ti/text.7", "ti/answers.7", "ti/leaf.7")
  expect blocked([], [name]) == "missing: {name} isn't there"
  expect blocked(["am/leaf.1 original"], ["ti/leaf.1"]) == "missing: ti/leaf.1 isn't there"
  expect blocked(["ti/text.2 om/text.1"], ["ti/text.1"])
    == "stale: ti/text.1 had a substantive revision in ti/text.2"
  expect blocked(["ti/text.1 om/text.1 empty", "ti/text.2 om/text.1 minor draft"], ["ti/text.1"])
    == "missing: ti/text.1 has a note, but its file is empty"
}

test "a kept part's other revisions aren't passed over, but its partner's may be" {
  expect remarks(["ti/text.2 om/text.1 minor draft"], ["ti/text.1"]) == ""
  expect remarks(["ti/leaf.1 am/leaf.1", "ti/leaf.2 am/leaf.1 minor draft"], ["ti/leaf.1"]) == ""
  expect remarks(["ti/answers.2 am/answers.1 minor draft"], ["ti/text.1"])
    == "unapproved: ti/answers.2 isn't approved"
  expect remarks(["am/leaf.2 original minor wordless draft"], ["am/leaf.1"])
    == "unapproved: am/leaf.2 isn't approved"
}

test "a mismatch is told of the kept revision" {
  newer: List<Str> = ["am/text.2 original minor", "ti/text.2 am/text.2 minor"]
  both = newer + ["ti/answers.2 ti/text.2 minor"]
  line = "mismatched: ti/text.1 goes back to am/text.1, but ti/answers.2 to am/text.2"
  expect remarks(newer, ["ti/text.1"]) == ""
  expect remarks(both, ["ti/text.1"]) == line
  expect blocked(both, ["ti/text.1", "ti/answers.2"]) == line
}

fn unused_with(changes: [Str], kept: [Str] = []) -> Text {
  languages = ["am", "om", "ti"].map(code => Language { code, name: code })
  unused(plants(changes, kept), languages).map(id => id.label()).join(" ")
}

test "another folder's part is unused unless an edition comes from it or shares it" {
  expect unused_with(["fr/text.1 original", "en/text.1 fr/text.1", "am/text.1 en/text.1"]) == ""
  expect unused_with(["en/text.1 original", "en/answers.1 en/text.1", "am/text.1 en/text.1"])
    == "en/answers.1"
  expect unused_with(["so/text.1 am/text.1", "so/text.2 am/text.1"]) == "so/text.2"
  expect unused_with(["art/leaf.1 original wordless"]) == "art/leaf.1"
  expect unused_with([
    "am/leaf.1 en/leaf.1 wordless draft",
    "en/leaf.1 original wordless deleted",
    "fr/leaf.1 en/leaf.1 wordless deleted",
    "so/leaf.1 fr/leaf.1 wordless",
  ]) == ""
}

test "a drawing isn't shared by an edition that keeps its own" {
  lines: List<Str> = [
    "am/leaf.1 en/leaf.1 wordless draft",
    "en/leaf.1 original wordless deleted",
    "so/leaf.1 en/leaf.1 wordless",
  ]
  expect unused_with(lines, ["am/leaf.1", "om/leaf.1"]) == ""
  expect unused_with(lines, ["am/leaf.1", "om/leaf.1", "ti/leaf.1"]) == "so/leaf.1"
}
