import ./helpers { history_of, id }
import ./outline { Language, Unit }

// A book whose one unit is complete in Tigrinya. `changes` add to that, or replace part of it.
fn book_with(changes: [Str]) -> Book {
  var lines: List<Str> = [
    "am/text.1 original",
    "am/answers.1 am/text.1",
    "ti/text.1 am/text.1",
    "ti/answers.1 am/answers.1",
    "art/leaf.1 original wordless",
  ]

  lines.extend(changes)
  unit = Unit { name: "plants", drawings: ["leaf"] }
  Book {
    languages: [Language { code: "ti", name: "Tigrinya" }],
    materials: [Material { unit, history: history_of(lines) }],
  }
}

// The Tigrinya edition, as it was staged before any changes.
fn tigrinya() -> Staged {
  var staged = Staged { record: Record.new("ti"), kinds: Map(), digests: Map() }
  staged.kinds["record.txt"] = :file
  staged.kinds["01-plants"] = :folder
  for name in ["ti/text.1", "ti/answers.1", "art/leaf.1"] {
    path = "01-plants/{id(name).series.part.label()}.md"
    chain = book_with([]).materials[0].history.trace(id(name)).chain

    // The Amharic answers had lost their file by then.
    sources = chain[1..].map(source => {
      Link { id: source, digest: if source == id("am/answers.1") { none } else { "aa" } }
    })

    staged.record.add(Entry { path, id: id(name), digest: "aa", sources })
    staged.kinds[path] = :file
    staged.digests[path] = "aa"
  }

  staged
}

// `edited` has the files in the unit's folder whose bytes have changed.
fn findings_for(book: Book, staged: Staged, edited: [Str] = []) -> List<Finding> {
  var in_book = Digests()
  for path in paths_to_compare(book, staged.record) {
    in_book[path] = if edited.has(path.trim_prefix("plants/")) { "bb" } else { "aa" }
  }

  judge(book, staged, in_book)
}

fn shown(book: Book, staged: Staged, edited: [Str] = []) -> List<Text> {
  findings_for(book, staged, edited).sorted_by(finding => finding.path).map(finding => {
    words = match finding.problem {
      :blocker(line) => line
      :edited(link) => "edited {link.label()}"
      :replacement(other) => "replacement {other.label()}"
      else => "{finding.problem}"
    }

    "{finding.path.trim_prefix("01-plants/")} {words}"
  })
}

fn found_with(changes: [Str], edited: [Str] = []) -> List<Text> {
  shown(book_with(changes), tigrinya(), edited)
}

expect found_with([]).is_empty()

test "the folder has to hold just what was recorded" {
  var staged = tigrinya()
  staged.digests["01-plants/text.md"] = "bb"
  staged.kinds["01-plants/leaf.md"] = each(:link, :folder)
  _ = staged.digests.swap_remove("01-plants/leaf.md")
  _ = staged.digests.swap_remove("01-plants/answers.md")
  _ = staged.kinds.swap_remove("01-plants/answers.md")
  staged.kinds["01-plants/record.txt"] = each(:file, :link, :pipe)
  staged.kinds["spare"] = :folder
  expect shown(book_with([]), staged)
    == ["answers.md missing", "leaf.md altered", "record.txt extra", "text.md altered"]
}

test "a file that book.txt has moved is dropped, and isn't judged any further" {
  var book = book_with(["am/text.2 original"]), staged = tigrinya()
  book.materials.insert(0, Material { unit: Unit { name: "soil" }, history: History {} })
  book.materials[1].strays.push("a.note")
  staged.digests["01-plants/text.md"] = "bb"
  expect shown(book, staged, edited: ["am/text.1.md"]) == [
    "answers.md dropped",
    "leaf.md dropped",
    "text.md altered",
    "text.md dropped",
    "01-soil/answers added",
    "01-soil/text added",
    "02-plants stray: a.note isn't the note of a revision of anything that book.txt lists",
    "02-plants/answers added",
    "02-plants/leaf added",
    "02-plants/text added",
  ]
}

test "a drawing can be dropped or added by itself" {
  var book = book_with([])
  book.materials[0].unit.drawings = ["root"]
  expect shown(book, tigrinya()) == ["leaf.md dropped", "root added"]
}

test "each edit along the recorded chain is found, wherever today's notes lead" {
  changes: List<Str> = ["ti/text.1 am/text.1 {each("", "deleted")}"]
  expect found_with(changes, edited: ["am/text.1.md", "ti/answers.1.md"])
    == ["answers.md edited ti/answers.1", "answers.md edited am/text.1", "text.md edited am/text.1"]

  expect found_with(["en/text.1 original", "am/text.1 en/text.1", "ti/text.1 en/text.1"], edited: [
    "en/text.1.md", "am/text.1.md",
  ]) == ["answers.md edited am/text.1", "text.md edited am/text.1"]
}

test "a file that's deleted or empty, then or now, isn't an edit" {
  gone = "am/text.1 original {each("deleted", "empty")}"
  expect found_with([gone], edited: ["am/text.1.md", "am/answers.1.md"]).is_empty()
}

test "an unclear revision is edited too, unless one of its files has the recorded bytes" {
  var book = book_with([])
  book.materials[0].history.put(id("ti/text.1"), helpers.unclear("has two files", ["a", "b"]))
  unclear: Text = "text.md unclear: ti/text.1 has two files"
  expect shown(book, tigrinya(), edited: [each("a", "b")]) == [unclear]
  expect shown(book, tigrinya(), edited: ["a", "b"]) == ["text.md edited ti/text.1", unclear]
}

test "the staged revision is the one that's judged, and its file may be gone" {
  expect found_with(["ti/text.1 am/text.1 {each("deleted", "empty")}"]).is_empty()
  expect found_with(["ti/text.2 am/text.1 minor draft"]).is_empty()
  expect found_with(["ti/text.1 am/text.1 draft", "ti/text.2 am/text.1 minor"])
    == ["text.md unapproved: ti/text.1 isn't approved", "text.md replacement ti/text.2"]
}

test "a replacement is named only if the unit is complete, and leaves the edition fit" {
  newer = "ti/leaf.1 art/leaf.1 wordless"
  expect found_with([newer]) == ["leaf.md replacement ti/leaf.1"]
  expect is_fit(findings_for(book_with([newer]), tigrinya()))
  expect found_with([newer, "ti/text.1 am/text.1 deleted"]).is_empty()
}

fn labeled(name: Str) -> Text { "leaf.md labeled: {name} has words, so it can't be shared" }

test "each revision that prevents sharing is named once, by folder and then number" {
  expect found_with(["art/leaf.1 original"]) == [labeled("art/leaf.1")]
  expect found_with(["art/leaf.1 original", "art/leaf.2 original minor wordless"])
    == [labeled("art/leaf.1"), "leaf.md replacement art/leaf.2"]
  expect found_with([
    "om/leaf.1 art/leaf.1 wordless unclear",
    "art/leaf.2 original minor",
    "art/leaf.1 original",
    "am/leaf.9 art/leaf.1",
    "am/leaf.10 art/leaf.1 draft",
  ]) == ["am/leaf.10", "art/leaf.1", "art/leaf.2", "om/leaf.1"].map(name => labeled(name))
  expect found_with(["art/leaf.1 original unclear"])
    == ["leaf.md unclear: art/leaf.1 has no note", labeled("art/leaf.1")]
}

test "answers are mismatched only while both they and their text are sound" {
  moved: List<Str> = ["am/text.2 original minor", "ti/text.1 am/text.2 {each("", "deleted")}"]
  expect found_with(moved)
    == ["answers.md mismatched: ti/text.1 goes back to am/text.2, but ti/answers.1 to am/text.1"]

  expect found_with(moved + ["ti/text.1 am/text.2 draft"])
    == ["text.md unapproved: ti/text.1 isn't approved"]
  expect found_with(moved + ["ti/answers.1 am/answers.1 draft"])
    == ["answers.md unapproved: ti/answers.1 isn't approved"]
}

expect found_with(["en/leaf.1 original wordless"])
  == ["01-plants originals: more than one folder has an original (art/leaf.1, en/leaf.1)"]
