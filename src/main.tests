// What the tests in end_to_end/ share. That folder has a file for each subject, and each test there
// calls `with_book` to run the real main on a simulated machine.
import server/scenarios { CommandResult, main_host, run_command, write_file }
import ./helpers { digest_of, with_checksum }

// Saves a revision's file, which holds its own path, and its note. `more` has the note's lines
// after the source and the approval.
pub fn add_revision(path: Str, source: Str, more: Str = "", approved: Str = "yes") {
  write_file("book/{path}", path)
  write_file("book/{path.cut_last('.').0}.note", "source: {source}\napproved: {approved}\n{more}")
}

// The book that a test starts from. All of its revisions are approved.
pub data Sample {
  outline: Text,  // what book.txt says
  // Each text gets answers beside it. The Amharic is the original, and the rest translate it.
  texts: List<Text> = [],
  drawings: List<Text> = [],  // originals without words
}

// Both editions are complete, and share the leaf.
pub const oromo_book = Sample {
  outline: "edition: am Amharic\nedition: om Afaan Oromo\nfolder: en\nfolder: ti\n"
    + "unit: plants\ndrawing: leaf\n",
  texts: ["plants/am/text.1.md", "plants/om/text.1.odt"],
  drawings: ["plants/am/leaf.1.svg"],
}

// Both editions are complete, unless `more` asks for more. It has the last lines of book.txt.
pub fn tigrinya_book(more: Str = "") -> Sample {
  Sample {
    outline: "edition: am Amharic\nedition: ti Tigrinya\nunit: plants\n{more}",
    texts: ["plants/am/text.1.md", "plants/ti/text.1.md"],
  }
}

pub const three_editions =
  "edition: am Amharic\nedition: om Afaan Oromo\nedition: ti Tigrinya\nfolder: art\n"

// Tigrinya has nothing yet, and the other two editions are complete.
pub const two_unit_book = Sample {
  outline: "{three_editions}unit: plants\nunit: water\ndrawing: drop\n",
  texts: ["plants/am/text.1.md", "plants/om/text.1.md", "water/am/text.1.md", "water/om/text.1.md"],
  drawings: ["water/art/drop.1.md"],
}

// Runs a test's commands on a machine that has the sample in the folder `book`.
pub fn with_book(sample: Sample, scene: fn()) {
  scenarios.run(main, autostart: false, () => {
    write_file("book/book.txt", sample.outline)
    for path in sample.texts {
      folder = path.cut_last('/').0
      is_original = folder.ends_with("/am")
      add_revision(path, if is_original { "original" } else { "am/text.1" })
      add_revision("{folder}/answers.1.md", if is_original { "am/text.1" } else { "am/answers.1" })
    }

    for path in sample.drawings { add_revision(path, "original", "words: no") }
    scene()
  })
}

// Expects the book to be refused for just these reasons, with nothing previewed or staged.
pub fn expect_refused(reasons: [Text]) {
  expect run_command(each("book", "book --out press")) == CommandResult {
    exit_code: 2,
    stderr: reasons.map(reason => "editions: {reason}\n").join(""),
  }

  expect files_in("press").is_empty()
}

pub fn unlisted(path: Str) -> Text { "{path} is a folder that book.txt doesn't list" }

// Returns each file below the folder, with what it holds.
pub fn files_in(folder: Str) -> List<Text> {
  main_host()
    .edit_disk(disk => {
      disk.files.filter_map((path, contents) => {
        "{try path.strip_prefix("{folder}/")} = {contents.utf8_lossy()}"
      })
    })
    .sorted()
}

// A record as `files_in` shows it. Each line has a staged file, and then the files along its chain.
pub fn record_of(code: Str, lines: [Str]) -> Text {
  var body = "edition: {code}\n\n"
  for line in lines {
    words = line.words().list()
    body += "file: 01-plants/{words[0]}\n"
    for file in words[1..] {
      body += "revision: {file.cut_last('.').0} {digest_of("plants/{file}")}\n"
    }

    body += "\n"
  }

  "{code}/record.txt = {with_checksum(body)}"
}

// What `files_in` shows of an Amharic edition that has the unit on plants, with its leaf.
pub fn staged_amharic(leaf_chain: Str = "am/leaf.1.svg") -> List<Text> {
  [
    "am/01-plants/answers.md = plants/am/answers.1.md",
    "am/01-plants/leaf.svg = plants/am/leaf.1.svg",
    "am/01-plants/text.md = plants/am/text.1.md",
    record_of("am", [
      "text.md am/text.1.md",
      "answers.md am/answers.1.md am/text.1.md",
      "leaf.svg {leaf_chain}",
    ]),
  ]
}
