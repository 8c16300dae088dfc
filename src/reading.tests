import file_details
import system { FakeDisk }
import ./helpers { id }
import ./notes { Note }

const approved = Note { source: none, is_approved: true }

fn disk_with_book() -> FakeDisk {
  var disk = FakeDisk.new()
  listed = "edition: am\nunit: plants\ndrawing: leaf\nunit: water\nfolder: new\nskip: soil"
  disk.files["book/book.txt"] = copy listed.bytes
  disk.files["book/plants/am/text.1.md"] = copy "Plants need light.".bytes
  disk.files["book/plants/am/text.1.note"] = copy "source: original\napproved: yes".bytes
  disk
}

with Fs, Disk, FileInfo, FileControl = disk_with_book()

fn surveyed() -> Survey { survey(io.Folder.open_to_read("book")) }

fn revision(name: Str) -> Revision? { surveyed().book.materials[0].history.get(id(name)) }

test "a file is matched with its note, and a unit with no folder has no revisions" {
  expect revision("am/text.1") == :noted(approved, :present("am/text.1.md"))
  expect surveyed().book.materials[1].history.series.is_empty()
  expect surveyed().ignored.is_empty()
}

test "a note outlives its file" {
  io.remove("book/plants/am/text.1.md")
  expect revision("am/text.1") == :noted(approved, :deleted)
}

test "an empty file is never a revision's file, but one byte is enough" {
  io.save("book/plants/am/text.1.md", "")
  expect revision("am/text.1") == :noted(approved, :empty)
  io.save("book/plants/am/text.1.odt", "")
  expect revision("am/text.1") == :noted(approved, :empty)
  io.save("book/plants/am/text.1.odt", "\n")
  expect revision("am/text.1") == :noted(approved, :present("am/text.1.odt"))
}

test "a revision is unclear without one good note" {
  contents = each("", "Plants need water.")
  files: List<Text> = if contents == "" { [] } else { ["am/text.2.md"] }
  io.save("book/plants/am/text.2.md", contents)
  expect revision("am/text.2") == :unclear("has no note", files)
  io.save("book/plants/am/text.2.note", "approved: maybe")
  expect revision("am/text.2")
    == :unclear("has a mistake in its note (line 1: approved has to be yes or no)", files)
  io.save("book/plants/am/text.1.md.note", "")
  expect revision("am/text.1")
    == :unclear("has more than one note (am/text.1.md.note, am/text.1.note)", ["am/text.1.md"])
}

test "an approval isn't guessed to be for one of two files" {
  io.save("book/plants/am/text.01.odt", "Plants need water.")
  expect revision("am/text.1")
    == :unclear("has more than one file (am/text.01.odt, am/text.1.md)", [
      "am/text.01.odt", "am/text.1.md",
    ])
}

// Each way that an editor, a backup or a memory stick may change a note's ending.
fn altered_note_ending() -> Text {
  each("", ".md") + each(".NOTE", ".Note", ".note.txt", ".note.bak", ".NOTE.TXT", ".note.old.gz")
}

test "a note with an altered ending is neither a revision's file, nor trusted as its note" {
  if each(false, true) { io.remove("book/plants/am/text.1.md") }
  if each(false, true) { io.remove("book/plants/am/text.1.note") }
  io.save("book/plants/am/text.1{altered_note_ending()}", "source: original\napproved: yes")
  expect revision("am/text.1") is some(:unclear(_, _))
}

test "a note with an altered ending is still a stray if it fits nothing" {
  path = "am/{each("TEXT.2", "text2", "root.1")}{altered_note_ending()}"
  Fs.files["book/plants/{path}"] = []
  expect surveyed().book.materials[0].strays == [path]
}

test "a file isn't a note just because that word is in its path" {
  io.rename("book/plants/am/text.1.md", "book/plants/am/text.1.notebook")
  Fs.files["book/plants/{each("note", "am/note.md", "am/footnote.md")}"] = []
  expect revision("am/text.1") == :noted(approved, :present("am/text.1.notebook"))
  expect surveyed().book.materials[0].strays.is_empty()
  Fs.files["book/plants/my.note.files/a.md"] = []
  expect surveyed() fails Refusal { misfiled: [:folder("plants/my.note.files")] }
}

test "a link isn't followed" {
  io.remove("book/plants/am/text.1.md")
  file_details.make_symlink("../../book.txt", "book/plants/am/text.1.md")
  file_details.make_symlink("plants", "book/water")
  expect revision("am/text.1")
    == :unclear("has something that isn't a plain file (am/text.1.md)", [])
  expect surveyed().ignored == ["water"]
}

test "a note that fits nothing is a stray, other such files are listed, and hidden ones aren't" {
  for path in [
    "plants/am/txet.2.note",
    "plants/text.2.note",
    "plants/am/text 2.md",
    "plants/am/old/text.2.note",
    "plants/am/._text.1.note",
    "plants/am/.DS_Store",
    "plants/.drafts/text.2.note",
    "soil/am/text.1.note",
    ".git/config",
    "minutes.txt",
  ] {
    Fs.files["book/{path}"] = []
  }

  expect surveyed().book.materials[0].strays
    == ["am/old/text.2.note", "am/txet.2.note", "text.2.note"]
  expect surveyed().ignored == ["minutes.txt", "soil", "plants/am/old", "plants/am/text 2.md"]
}

test "a note anywhere in a unit's folder is a revision or a stray, or gets the book refused" {
  var path = ""
  for _ in 0..each(0..5) { path.add(each("am/", "new/", "text.3.pages/")) }
  path.add("text.2.note")
  Fs.files["book/plants/{path}"] = []
  if path.starts_with("text.3.pages/") {
    expect surveyed() fails Refusal { misfiled: [:folder("plants/text.3.pages")] }
  } else if path.count("/") == 1 {
    expect revision(path) is not none
  } else {
    expect surveyed().book.materials[0].strays.has(path)
  }
}

test "a note that the disk won't give up is a failure, and not a blocker" {
  Fs.denied = ["book/plants/am/text.1.note"]
  expect surveyed() fails io.Error { reason: :denied, .. }
}
