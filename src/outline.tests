fn complaint(text: Str) -> Text {
  _ = parse(text) catch mistake { return mistake.describe() }
  "accepted"
}

test "editions and units keep their order, and a drawing belongs to the unit above it" {
  text = "edition: om Afaan Oromo\nedition: am\nunit: ውሃ\nunit: plants\ndrawing: leaf\n"
  expect parse(text) == Outline {
    languages: [Language { code: "om", name: "Afaan Oromo" }, Language { code: "am", name: "am" }],
    units: [Unit { name: "ውሃ" }, Unit { name: "plants", drawings: ["leaf"] }],
  }
}

test "a mistake is reported with its line" {
  expect complaint("unit: a") == "it lists no edition"
  expect complaint("edition: am") == "it lists no unit"
  expect complaint("edition: am\nedition: am Amharic") == "line 2: the edition am is listed twice"
  expect complaint("unit: a\nunit: a") == "line 2: the unit a is listed twice"
  expect complaint("unit: a\ndrawing: b\ndrawing: b") == "line 3: the drawing b is listed twice"
  expect complaint("drawing: b") == "line 1: a drawing has to come after its unit"
  expect complaint("unit: a\ndrawing: text") == "line 2: a drawing can't be named text"
  expect complaint("units: a")
    == "line 1: expected edition, unit, drawing, folder or skip, but found \"units\""
}

test "a folder or skip line may stand anywhere, even between a unit and its drawing" {
  var lines: List<Text> = ["edition: am", "unit: plants", "drawing: leaf"]
  lines.insert(each(0..=3), "folder: en")
  lines.insert(each(0..=4), "skip: drafts")
  expect parse(lines.join("\n")) == Outline {
    languages: [Language { code: "am", name: "am" }],
    units: [Unit { name: "plants", drawings: ["leaf"] }],
    folders: ["en"],
    skipped: ["drafts"],
  }
}

test "a folder can't be listed twice for one place, whichever line comes first" {
  expect complaint("folder: en\nfolder: en") == "line 2: the folder en is listed twice"
  expect complaint("skip: a\nskip: a") == "line 2: the folder a is skipped twice"
  expect complaint(each("edition: am Amharic\nfolder: am", "folder: am\nedition: am Amharic"))
    == "line 2: am can't be listed as both an edition and a folder"
  expect complaint(each("unit: a\nskip: a", "skip: a\nunit: a"))
    == "line 2: a can't be both a unit and skipped"
  expect complaint("edition: am\nunit: a\nfolder: a\nskip: am\nfolder: b\nskip: b") == "accepted"
}

test "a name can't lead to another folder" {
  key = each("edition", "unit", "drawing", "folder", "skip")
  name = each("", "..", "a/b", "a\\b", "a.b")
  expect complaint("unit: a\n{key}: {name}")
    == "line 2: \"{name}\" isn't a name, which has only letters, digits, - and _"
}
