import file_details
import system { FakeDisk }
import ./helpers { id, unclear }
import ./history { Revision, Unclear }
import ./notes { Note }

const approved = Note { source: none, is_approved: true }

fn disk_with_book() -> FakeDisk {
  var disk = FakeDisk.new()
  listed = "edition: am\nunit: plants\ndrawing: leaf\nunit: water\nfolder: new\nskip: soil"
  disk.files["book/book.txt"] = copy listed.bytes
  disk.files["book/plants/am/text.1.md"] = copy "Plants need light.".bytes
  disk.files["book/plants/am/text.1.note"] = copy "source: original\napproved: yes".bytes
  disk
}

with Fs, Disk, FileInfo, FileControl = disk_with_book()

fn surveyed() -> Survey { survey(io.Folder.open_to_read("book")) }

fn revision(name: Str) -> Revision? { surveyed().book.materials[0].history.get(id(name)) }

test "a file is matched with its note, and a unit with no folder has no revisions" {
  expect revision("am/text.1") == :noted(approved, :present("am/text.1.md"))
  expect surveyed().book.materials[1].history.series.is_empty()
  expect surveyed().ignored.is_empty()
}

test "a note outlives its file" {
  io.remove("book/plants/am/text.1.md")
  expect revision("am/text.1") == :noted(approved, :deleted)
}

test "an empty file is never a revision's file, but one byte is enough" {
  io.save("book/plants/am/text.1.md", "")
  expect revision("am/text.1") == :noted(approved, :empty)
  io.save("book/plants/am/text.1.odt", "")
  expect revision("am/text.1") == :noted(approved, :empty)
  io.save("book/plants/am/text.1.odt", "\n")
  expect revision("am/text.1") == :noted(approved, :present("am/text.1.odt"))
}

test "a revision is unclear without one good note" {
  contents = each("", "Plants need water.")
  files: List<Text> = if contents == "" { [] } else { ["am/text.2.md"] }
  io.save("book/plants/am/text.2.md", contents)
  expect revision("am/text.2") == unclear("has no note", files)
  io.save("book/plants/am/text.2.note", "approved: maybe")
  expect revision("am/text.2")
    == unclear("has a mistake in its note (line 1: approved has to be yes or no)", files)
  io.save("book/plants/am/text.1.md.note", "")
  expect revision("am/text.1") == unclear(
    "has more than one note (am/text.1.md.note, am/text.1.note)",
    ["am/text.1.md"],
    says_original: true,
  )
}

test "an approval isn't guessed to be for one of two files" {
  io.save("book/plants/am/text.01.odt", "Plants need water.")
  expect revision("am/text.1") == unclear(
    "has more than one file (am/text.01.odt, am/text.1.md)",
    ["am/text.01.odt", "am/text.1.md"],
    says_original: true,
  )
}

// Each way that an editor, a backup or a memory stick may change a note's ending.
fn altered_note_ending() -> Text {
  each("", ".md") + each(".NOTE", ".Note", ".note.txt", ".note.bak", ".NOTE.TXT", ".note.old.gz")
}

test "a note with an altered ending is neither a revision's file, nor trusted as its note" {
  if each(false, true) { io.remove("book/plants/am/text.1.md") }
  if each(false, true) { io.remove("book/plants/am/text.1.note") }
  io.save("book/plants/am/text.1{altered_note_ending()}", "source: original\napproved: yes")
  expect revision("am/text.1") is some(:unclear(_))
}

test "a note with an altered ending is still a stray if it fits nothing" {
  path = "am/{each("TEXT.2", "text2", "root.1")}{altered_note_ending()}"
  Fs.files["book/plants/{path}"] = []
  expect surveyed().book.materials[0].strays == [path]
}

test "a file isn't a note just because that word is in its path" {
  io.rename("book/plants/am/text.1.md", "book/plants/am/text.1.footnote")
  Fs.files["book/plants/{each("note", "am/note.md", "am/footnote.md")}"] = []
  expect revision("am/text.1") == :noted(approved, :present("am/text.1.footnote"))
  expect surveyed().book.materials[0].strays.is_empty()
  Fs.files["book/plants/my.note.files/a.md"] = []
  expect surveyed() fails misfiling.Refusal { misfiled: [:folder("plants/my.note.files")] }
}

const trusted_endings: List<Text> = [
  ".md", ".gz", ".parts", ".tabak", ".tmp-2", ".footnote", ".not",
]

const partial_endings: List<Text> = [".part", ".crdownload", ".tmp", ".bak"]
const note_endings: List<Text> = [".note", ".note-old", ".note_2", ".notes", ".notebook"]

// Saves a file for am/text.1, with up to two of these endings, in any case. Returns its path and
// its endings.
fn save_under_any(endings: [Text], contents: Str) -> (Text, List<Text>) {
  var chosen = List<Text>(), path = "am/text.1"
  capitals = each(0, 1, 10)
  for _ in 0..each(0..=2) {
    ending = endings[each(0..endings.size)]
    chosen.push(ending)
    cut = min(capitals + 1, ending.size)
    path += ending[..cut].upper_ascii() + ending[cut..]
  }

  Fs.files["book/plants/{path}"] = copy contents.bytes
  (path, chosen)
}

test "a revision's only file can be staged just if its last ending is a trusted one" {
  if each(false, true) {
    io.save("book/plants/am/text.1.md", "")
  } else {
    io.remove("book/plants/am/text.1.md")
  }

  contents = each("", "Plants ne")
  (path, endings) = save_under_any(trusted_endings + partial_endings, contents)
  expect revision("am/text.1")
    == if contents == "" {
      :noted(approved, :empty)
    } else if endings.last() is some(last) and partial_endings.has(last) {
      unclear("has only a partial or backup file ({path})", [path], says_original: true)
    } else {
      :noted(approved, :present(path))
    }
}

test "a file with any ending that begins with note is a second note, and never the revision's file" {
  io.remove("book/plants/am/text.1.md")
  io.rename("book/plants/am/text.1.note", "book/plants/am/text.01.note")
  (path, endings) = save_under_any(note_endings + [".md", ".bak"], each("", "approved: yes"))
  if endings.any(ending => note_endings.has(ending)) {
    expect revision("am/text.1")
      == unclear("has more than one note (am/text.01.note, {path})", [], says_original: true)
  }
}

test "such an ending makes no note of a name that isn't a revision's" {
  path = each("", "plants/", "plants/am/") + each("meeting.notes", "meeting.2024.notes")
  Fs.files["book/{path}"] = []
  expect surveyed().ignored == [path] and surveyed().book.materials[0].strays.is_empty()
}

test "a partial file is only mentioned as one if nothing else makes its revision unclear" {
  io.save("book/plants/am/text.1.md.part", "")
  expect revision("am/text.1") == :noted(approved, :present("am/text.1.md"))
  io.save("book/plants/am/text.1.md.part", "Plants ne")
  expect revision("am/text.1") is some(:unclear(Unclear {
    problem: "has more than one file (am/text.1.md, am/text.1.md.part)",
    ..,
  }))

  io.remove("book/plants/am/text.1.md")
  io.save("book/plants/am/text.1.note", "source: original")
  expect revision("am/text.1") is some(:unclear(Unclear {
    problem: "has a mistake in its note (it has no `approved:` line)",
    ..,
  }))

  io.remove("book/plants/am/text.1.note")
  expect revision("am/text.1") is some(:unclear(Unclear { problem: "has no note", .. }))
}

test "a link isn't followed" {
  io.remove("book/plants/am/text.1.md")
  file_details.make_symlink("../../book.txt", "book/plants/am/text.1.md")
  file_details.make_symlink("plants", "book/water")
  expect revision("am/text.1")
    == unclear("has something that isn't a plain file (am/text.1.md)", [], says_original: true)
  expect surveyed().ignored == ["water"]
}

test "a note that fits nothing is a stray, other such files are listed, and hidden ones aren't" {
  for path in [
    "plants/am/txet.2.note",
    "plants/text.2.note",
    "plants/am/text 2.md",
    "plants/am/old/text.2.note",
    "plants/am/._text.1.note",
    "plants/am/.DS_Store",
    "plants/.drafts/text.2.note",
    "soil/am/text.1.note",
    ".git/config",
    "minutes.txt",
  ] {
    Fs.files["book/{path}"] = []
  }

  expect surveyed().book.materials[0].strays
    == ["am/old/text.2.note", "am/txet.2.note", "text.2.note"]
  expect surveyed().ignored == ["minutes.txt", "soil", "plants/am/old", "plants/am/text 2.md"]
}

test "a note anywhere in a unit's folder is a revision or a stray, or gets the book refused" {
  var path = ""
  for _ in 0..each(0..5) { path.add(each("am/", "new/", "text.3.pages/")) }
  path.add("text.2.note")
  Fs.files["book/plants/{path}"] = []
  if path.starts_with("text.3.pages/") {
    expect surveyed() fails misfiling.Refusal { misfiled: [:folder("plants/text.3.pages")] }
  } else if path.count("/") == 1 {
    expect revision(path) is not none
  } else {
    expect surveyed().book.materials[0].strays.has(path)
  }
}

// What a note may have on a line of its own. Only the first two make it an original's.
table Line   | bytes: List<u8> {
  original   | concat(["source: original"])
  spaced     | concat(["\tsource :original \r"])
  comment    | concat(["# source: original"])
  misspelled | concat(["source: originals"])
  wrong_key  | concat(["change: original"])
  translated | concat(["source: new/text.1"])
  approved   | concat(["approved: yes"])
  no_colon   | concat(["approved"])
  not_utf8   | ['#', 0xe9]
}

table Ending  | text: Str {
  bare        | ""
  other       | ".odt"
  backup      | ".md.bak"
  note        | ".note"
  long_note   | ".md.note"
  note_backup | ".note.bak"
  upper_note  | ".NOTE"
}

type Thing = file(List<Line>) | link | folder

// Puts something at a path in the unit on plants, and returns whether it's a `.note` file that
// has the line `source: original`.
fn put_thing(path: Str, thing: Thing) -> Bool {
  at = system.any_path("book/plants/{path}")
  match thing {
    :file(lines) => io.save(at, lines.flat_map(line => line.bytes + ['\n']))
    :link => file_details.make_symlink("../new/text.1.note", at)
    :folder => io.make_folders(at)
  }

  path.ends_with(".note") and thing is :file(lines) and lines.any(it => it is :original | :spaced)
}

fn has_rivals() -> Bool {
  not surveyed().book.materials[0].rival_originals().is_empty()
}

test "whatever is beside it, a revision is a rival just if a note of its own says original" (
  is_drawing: Bool,
  note: List<Line>,
  extras: Map<Ending, Thing>,
) {
  part = if is_drawing { "leaf" } else { "text" }
  Fs.files["book/plants/new/{part}.1.note"] = copy "source: original\napproved: yes".bytes
  var is_original = put_thing("am/{part}.1.note", :file(note))
  expect has_rivals() == is_original
  for ending, thing in extras {
    if put_thing("am/{part}.01{ending.text}", thing) { is_original = true }
    expect has_rivals() == is_original
  }
}

test "a note that the disk won't give up is a failure, and not a blocker" {
  Fs.denied = ["book/plants/am/text.1.note"]
  expect surveyed() fails io.Error { reason: :denied, .. }
}
