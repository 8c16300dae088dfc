import ./helpers { keeps_of }

fn complaint(text: Str) -> Text {
  _ = parse(text) catch mistake { return mistake.describe() }
  "accepted"
}

test "editions and units keep their order, and a drawing belongs to the unit above it" {
  text = "edition: om Afaan Oromo\nedition: am\nunit: ውሃ\nunit: plants\ndrawing: leaf\n"
  expect parse(text) == Outline {
    languages: [Language { code: "om", name: "Afaan Oromo" }, Language { code: "am", name: "am" }],
    units: [Unit { name: "ውሃ" }, Unit { name: "plants", drawings: ["leaf"] }],
  }
}

test "a mistake is reported with its line" {
  expect complaint("unit: a") == "it lists no edition"
  expect complaint("edition: am") == "it lists no unit"
  expect complaint("edition: am\nedition: am Amharic") == "line 2: the edition am is listed twice"
  expect complaint("unit: a\nunit: a") == "line 2: the unit a is listed twice"
  expect complaint("unit: a\ndrawing: b\ndrawing: b") == "line 3: the drawing b is listed twice"
  expect complaint("drawing: b") == "line 1: a drawing has to come after its unit"
  expect complaint("unit: a\ndrawing: text") == "line 2: a drawing can't be named text"
  expect complaint("units: a")
    == "line 1: expected edition, unit, drawing, keep, folder or skip, but found \"units\""
}

test "a folder or skip line may stand anywhere, even between a unit and its drawing" {
  var lines: List<Text> = ["edition: am", "unit: plants", "drawing: leaf"]
  lines.insert(each(0..=3), "folder: en")
  lines.insert(each(0..=4), "skip: drafts")
  expect parse(lines.join("\n")) == Outline {
    languages: [Language { code: "am", name: "am" }],
    units: [Unit { name: "plants", drawings: ["leaf"] }],
    folders: ["en"],
    skipped: ["drafts"],
  }
}

test "a folder can't be listed twice for one place, whichever line comes first" {
  expect complaint("folder: en\nfolder: en") == "line 2: the folder en is listed twice"
  expect complaint("skip: a\nskip: a") == "line 2: the folder a is skipped twice"
  expect complaint(each("edition: am Amharic\nfolder: am", "folder: am\nedition: am Amharic"))
    == "line 2: am can't be listed as both an edition and a folder"
  expect complaint(each("unit: a\nskip: a", "skip: a\nunit: a"))
    == "line 2: a can't be both a unit and skipped"
  expect complaint("edition: am\nunit: a\nfolder: a\nskip: am\nfolder: b\nskip: b") == "accepted"
}

test "a name can't lead to another folder" {
  key = each("edition", "unit", "drawing", "folder", "skip")
  name = each("", "..", "a/b", "a\\b", "a.b")
  expect complaint("unit: a\n{key}: {name}")
    == "line 2: \"{name}\" isn't a name, which has only letters, digits, - and _"
}

test "a keep line may stand anywhere under its unit, even above its drawing and its edition" {
  var lines: List<Text> = ["unit: water", "drawing: drop", "edition: am", "edition: om"]
  lines.insert(each(1..=4), "keep: om/drop.2")
  lines.append([
    "keep: am/drop.1",
    "keep: om/answers.03",
    "unit: soil",
    "unit: air",
    "keep: om/answers.1",
  ])
  expect parse(lines.join("\n")).units == [
    Unit {
      name: "water",
      drawings: ["drop"],
      keeps: keeps_of(["om/drop.2", "am/drop.1", "om/answers.3"]),
    },
    Unit { name: "soil" },
    Unit { name: "air", keeps: keeps_of(["om/answers.1"]) },
  ]
}

// `lines` begin at line 5, under a unit that has no drawing.
fn keep_complaint(lines: Str) -> Text {
  complaint(
    "edition: am\nunit: water\ndrawing: drop\nunit: soil\n{lines}\nfolder: art\nunit: air\ndrawing: wind"
  )
}

test "a keep line has to name one of its unit's parts in an edition's folder, and only once" {
  expect keep_complaint("keep: am/text.1") == "accepted"
  expect complaint("edition: am\nkeep: am/text.1\nunit: a")
    == "line 2: a keep line has to come after its unit"
  folder = each("art", "Am", "ti")
  expect keep_complaint("keep: {folder}/text.1") == "line 5: {folder} isn't an edition"
  part = each("drop", "wind", "Text")
  expect keep_complaint("keep: am/{part}.1") == "line 5: the unit soil has no drawing {part}"
  expect keep_complaint("keep: am/text.1\n# again\nkeep: am/text.{each(1, 2)}")
    == "line 7: am/text is kept twice"
}

test "a keep line has just a revision, with no extension" {
  value = each(
    "",
    "text.1",
    "am/text",
    "am/text.0",
    "am/text.-1",
    "am/text.+1",
    "am/text.1.",
    "am/text.1.md",
    "am/text.1.note",
    "soil/am/text.1",
    "am / text.1",
    "am/text.1 am/answers.1",
    "am/text.99999999999999999999",
  )
  expect keep_complaint("keep: {value}") == "line 5: keep has to name a revision, such as om/text.1"
}
