import ./helpers { history_of, keeps_of }
import ./outline { Unit }

fn material_of(lines: [Str], kept: [Str]) -> Material {
  Material { unit: Unit { name: "plants", keeps: keeps_of(kept) }, history: history_of(lines) }
}

// Returns the text and the answers that are chosen for Afaan Oromo.
fn pair_from(lines: [Str], kept: [Str] = []) -> Text {
  var all_lines: List<Str> = [
    "am/text.1 original",
    "am/answers.1 am/text.1",
    "am/text.2 original minor",
    "am/answers.2 am/text.2 minor",
  ]

  all_lines.extend(lines)
  pair = choose_pair(material_of(all_lines, kept), "om") else return "none"
  "{pair.text.id.label()} {pair.answers.id.label()}"
}

test "answers may be translated, or written from the translated text" {
  expect pair_from(["om/text.1 am/text.1", "om/answers.1 {each("am/answers.1", "om/text.1")}"])
    == "om/text.1 om/answers.1"
}

test "another language's text or answers never stand in" {
  expect pair_from([each("om/text.1 am/text.1", "om/answers.1 am/answers.1")]) == "none"
}

test "text and answers from different source revisions aren't paired, however minor the change" {
  expect pair_from(["om/text.1 am/text.1", "om/answers.1 am/answers.2"]) == "none"
  expect pair_from(["om/text.1 am/text.2", "om/answers.1 am/answers.1"]) == "none"
}

test "an older revision is chosen when only it has a partner" {
  first: List<Str> = ["om/text.1 am/text.1", "om/answers.1 am/answers.1"]
  text = "om/text.2 am/text.2 minor"
  answers = "om/answers.2 am/answers.2 minor"
  expect pair_from(first + [each(text, answers)]) == "om/text.1 om/answers.1"
  expect pair_from(first + [text, answers]) == "om/text.2 om/answers.2"
}

test "an older revision stands in for a minor one that can't be used, but not a substantive one" {
  first: List<Str> = ["om/text.1 am/text.1", "om/answers.1 am/answers.1"]
  state = each("draft", "deleted")
  expect pair_from(first + ["om/text.2 am/text.1 minor {state}"]) == "om/text.1 om/answers.1"
  expect pair_from(first + ["om/text.2 am/text.1 {state}"]) == "none"
}

test "revision 10 is newer than revision 9" {
  expect pair_from(["om/text.10 am/text.1 minor", "om/text.9 am/text.1", "om/answers.1 om/text.9"])
    == "om/text.10 om/answers.1"
}

const two_pairs: List<Str> = [
  "om/text.1 am/text.1",
  "om/answers.1 am/answers.1",
  "om/text.2 am/text.2 minor",
  "om/answers.2 am/answers.2 minor",
]

test "a kept text or kept answers get the newest partner from the same source revision" {
  lines = two_pairs + ["om/text.3 am/text.1 minor", "om/answers.3 am/answers.1 minor"]
  expect pair_from(two_pairs, [each("om/text.1", "om/answers.1")]) == "om/text.1 om/answers.1"
  expect pair_from(lines, ["om/text.1"]) == "om/text.1 om/answers.3"
  expect pair_from(lines, ["om/answers.1"]) == "om/text.3 om/answers.1"
  expect pair_from(lines, ["om/text.1", "om/answers.1"]) == "om/text.1 om/answers.1"
  expect pair_from(lines, ["om/text.1", "om/answers.2"]) == "none"
}

test "a kept revision has to be usable, and no other stands in for it" {
  expect pair_from(two_pairs, [each("om/text.7", "om/answers.7")]) == "none"
  flawed = each(
    "om/text.1 am/text.1 draft",
    "om/text.1 am/text.1 deleted",
    "om/text.1 am/text.1 empty",
    "om/text.1 am/text.1 unclear",
    "om/text.2 am/text.2",
    "am/text.2 original",
  )

  expect pair_from(two_pairs + [flawed]) == "om/text.2 om/answers.2"
  expect pair_from(two_pairs + [flawed], ["om/text.1"]) == "none"
}

expect pair_from(two_pairs, ["am/text.1", "ti/answers.1"]) == "om/text.2 om/answers.2"

fn leaf_from(lines: [Str], kept: [Str] = []) -> Text {
  pick = choose_drawing(material_of(lines, kept), "ti", "leaf") else return "none"
  pick.id.label()
}

test "only a drawing without words is shared" {
  expect leaf_from(["am/leaf.1 original wordless"]) == "am/leaf.1"
  expect leaf_from(["am/leaf.1 original"]) == "none"
  expect leaf_from(["am/root.1 original wordless"]) == "none"
}

test "a shared drawing has to be approved and up to date too" {
  expect leaf_from(["am/leaf.1 original wordless draft"]) == "none"
  expect leaf_from(["am/leaf.1 original wordless", "am/leaf.2 original"]) == "none"
}

test "labels that were added to a wordless drawing make it unshareable" {
  expect leaf_from(["art/leaf.1 original wordless deleted", "am/leaf.1 art/leaf.1"]) == "none"
}

test "a language's own drawing comes first, until it falls behind its source" {
  labeled: List<Str> = ["am/leaf.1 original wordless", "ti/leaf.1 am/leaf.1"]
  expect leaf_from(labeled) == "ti/leaf.1"
  expect leaf_from(labeled + [each("am/leaf.2 original", "am/leaf.2 original wordless")]) == "none"
}

test "the choice among shared drawings doesn't depend on the order that they were found in" {
  var lines: List<Str> = [
    "om/leaf.1 original wordless",
    "am/leaf.1 original wordless",
    "am/leaf.2 original wordless minor",
  ]

  if each(false, true) { lines.reverse() }
  expect leaf_from(lines) == "am/leaf.2"
}

test "a wordless drawing that was made from a labeled one is shared once the labels are gone" {
  made: List<Str> = ["am/leaf.1 original", "om/leaf.1 am/leaf.1 wordless"]
  expect leaf_from(made) == "none"
  expect leaf_from(made + ["am/leaf.2 original wordless minor draft"]) == "om/leaf.1"
}

test "any folder's newest revision stops the sharing unless it says it has no words, usable or not" {
  folder = each("am", "en", "ti")
  state = each("art/leaf.1", "art/leaf.2 draft", "art/leaf.2 deleted")
  lines: List<Str> = ["art/leaf.1 original wordless", "art/leaf.2 original wordless"]
  expect leaf_from(lines + ["{folder}/leaf.1 {state} wordless"]) == "art/leaf.2"
  expect leaf_from(lines + ["{folder}/leaf.1 {state} {each("", "wordless unclear")}"]) == "none"
}

test "a kept drawing is the only one for its edition, and is nothing to the others" {
  shared: List<Str> = ["am/leaf.1 original wordless", "am/leaf.2 original wordless minor"]
  own: List<Str> = ["ti/leaf.1 am/leaf.1 wordless", "ti/leaf.2 am/leaf.1 wordless minor"]
  expect leaf_from(shared + own, ["ti/leaf.1"]) == "ti/leaf.1"
  expect leaf_from(shared + own + ["ti/leaf.1 am/leaf.1 wordless draft"], ["ti/leaf.1"]) == "none"
  expect leaf_from(shared, ["ti/leaf.1"]) == "none"
  expect leaf_from(shared, [each("am/leaf.1", "am/leaf.7", "ti/root.1")]) == "am/leaf.2"
}
