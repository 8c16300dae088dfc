// These tests run the real main on a simulated machine.
import file_details
import io
import sim
import server/scenarios { CommandResult, main_host, run_command, write_file }
import ./helpers { digest_of, with_checksum }

// Saves a revision's file, which holds its own path, and its note. `more` has the note's lines
// after the source and the approval.
pub fn add_revision(path: Str, source: Str, more: Str = "", approved: Str = "yes") {
  write_file("book/{path}", path)
  write_file("book/{path.cut_last('.').0}.note", "source: {source}\napproved: {approved}\n{more}")
}

// The book that a test starts from. All of its revisions are approved.
pub data Sample {
  outline: Text,  // what book.txt says
  // Each text gets answers beside it. The Amharic is the original, and the rest translate it.
  texts: List<Text> = [],
  drawings: List<Text> = [],  // originals without words
}

// Both editions are complete, and share the leaf.
pub const oromo_book = Sample {
  outline: "edition: am Amharic\nedition: om Afaan Oromo\nfolder: en\nfolder: ti\n"
    + "unit: plants\ndrawing: leaf\n",
  texts: ["plants/am/text.1.md", "plants/om/text.1.odt"],
  drawings: ["plants/am/leaf.1.svg"],
}

// Both editions are complete, unless `more` asks for more. It has the last lines of book.txt.
pub fn tigrinya_book(more: Str = "") -> Sample {
  Sample {
    outline: "edition: am Amharic\nedition: ti Tigrinya\nunit: plants\n{more}",
    texts: ["plants/am/text.1.md", "plants/ti/text.1.md"],
  }
}

// Runs a test's commands on a machine that has the sample in the folder `book`.
pub fn with_book(sample: Sample, scene: fn()) {
  scenarios.run(main, autostart: false, () => {
    write_file("book/book.txt", sample.outline)
    for path in sample.texts {
      folder = path.cut_last('/').0
      is_original = folder.ends_with("/am")
      add_revision(path, if is_original { "original" } else { "am/text.1" })
      add_revision("{folder}/answers.1.md", if is_original { "am/text.1" } else { "am/answers.1" })
    }

    for path in sample.drawings { add_revision(path, "original", "words: no") }
    scene()
  })
}

// Saves an approved substantive revision of the original text at `path`, and expects that to block
// both editions for this one reason.
fn expect_stray(path: Str, reason: Str) {
  with_book(oromo_book, () => {
    write_file("book/{path}.md", "")
    write_file("book/{path}.note", "source: original\napproved: yes\n")
    outcome = run_command("book --out press")
    expect outcome.exit_code == 1 and files_in("press").is_empty()
    expect outcome.stdout.count("blocked\n  plants\n    stray: {reason}\n\n") == 2
  })
}

// Expects the book to be refused for just these reasons, with nothing previewed or staged.
pub fn expect_refused(reasons: [Text]) {
  expect run_command(each("book", "book --out press")) == CommandResult {
    exit_code: 2,
    stderr: reasons.map(reason => "editions: {reason}\n").join(""),
  }

  expect files_in("press").is_empty()
}

pub fn unlisted(path: Str) -> Text { "{path} is a folder that book.txt doesn't list" }

test "a revision in a misspelled folder gets the book refused" with scenarios {
  (path, folder) = each(
    ("plnts/am/text.2", "plnts"),
    ("Plants/am/text.2", "Plants"),
    ("plants/amh/text.1", "plants/amh"),
    ("plants/amh/text.2", "plants/amh"),
    ("plants/Am/text.2", "plants/Am"),
    ("plants/am /text.2", "plants/am "),
  )

  with_book(tigrinya_book(), () => {
    add_revision("{path}.md", "original")
    expect_refused([unlisted(folder)])
  })
}

test "a folder is accepted just where book.txt lists it, whatever it holds" with scenarios {
  (place, listed) = each(("", ["plants", "water", "drafts"]), ("water/", ["am", "ti", "en"]))

  // One of these begins with a Cyrillic letter.
  name = each("water", "drafts", "am", "en", "Water", "Am", "amh", "am ", "\u{430}m", "am.old")
  holding: Str? = each(none, some("text.1.md"), some("am/text.2.note"))
  with_book(tigrinya_book("unit: water\nfolder: en\nskip: drafts\n"), () => {
    main_host().run_function(() => io.make_folders(system.any_path("book/{place}{name}")))
    if holding is some(file) { write_file("book/{place}{name}/{file}", "source: original") }
    if listed.has(name) {
      // The unit on water isn't finished.
      outcome = run_command("book")
      expect outcome.exit_code == 1 and outcome.stderr == ""
    } else {
      expect_refused([unlisted("{place}{name}")])
    }
  })
}

test "every unlisted folder, and every note beside book.txt, is named at once" with scenarios {
  with_book(tigrinya_book("unit: water\n"), () => {
    for path in ["plants/amh/a", "plants/om/a", "water/\u{1b}[2J/a", "TEXT.2.NOTE.bak", "z.note"] {
      write_file("book/{path}", "")
    }

    // What can't be read doesn't hide the rest.
    main_host().run_function(() => {
      file_details.chmod("book/plants/am/text.1.note", 0)
      file_details.chmod("book/plants/amh", 0)
    })

    expect_refused([
      "TEXT.2.NOTE.bak is a note beside book.txt",
      unlisted("plants/amh"),
      unlisted("plants/om"),
      unlisted("water/\\x1b[2J"),
      "z.note is a note beside book.txt",
    ])
  })
}

test "hidden names, links and what's deeper or skipped don't get the book refused" with scenarios {
  with_book(tigrinya_book("skip: drafts\n"), () => {
    for path in [".git/a", "._text.1.note", "plants/.old/a", "plants/am/old/a", "drafts/a.note"] {
      write_file("book/{path}", "")
    }

    main_host().run_function(() => {
      file_details.chmod("book/drafts", 0)
      file_details.make_symlink("plants", "book/plnts")
      file_details.make_symlink("plants/am/text.1.note", "book/text.1.note")
      file_details.make_symlink("am", "book/plants/amh")
    })

    outcome = run_command("book")
    expect outcome.exit_code == 0
    expect outcome.stdout.ends_with(
      "book.txt:\n  drafts\n  plnts\n  text.1.note\n  plants/am/old\n  plants/amh\n\n"
        + "Complete editions: 2 of 2\n"
    )
  })
}

test "a revision whose own name is wrong blocks its unit" with scenarios {
  name = each("am/Text.2", "am/text2", "am/text.1.1", "text.2")
  expect_stray(
    "plants/{name}",
    "{name}.note isn't the note of a revision of anything that book.txt lists",
  )
}

test "a revision that's saved a folder too deep blocks its unit" with scenarios {
  expect_stray(
    "plants/am/new/text.2",
    "am/new/text.2.note isn't the note of a revision of anything that book.txt lists",
  )
}

test "wherever a revision is saved, the book is refused or the preview shows a change"
    with scenarios {
  folder = each("", "plants/", "plant/") + each("", "amh/", "en/", "am/new/")
  (part, words) = each(("text", "yes"), ("leaf", "no"))
  (first, last) = each((1, 1), (1, 2), (2, 2))
  ending = each("md", "note")
  with_book(oromo_book, () => {
    earlier = run_command("book").stdout
    for number in first..=last {
      write_file(
        "book/{folder}{part}.{number}.{ending}",
        "source: original\napproved: yes\nwords: {words}",
      )
    }

    outcome = run_command("book")
    is_listed = folder is "plants/" | "plants/en/" | "plants/am/new/"
    if is_listed or (folder == "" and ending == "md") {
      expect outcome.stderr == "" and outcome.stdout != earlier
    } else {
      expect outcome.exit_code == 2 and outcome.stdout == ""
    }
  })
}

test "a misspelled option exits with 2, and stages nothing" with scenarios {
  with_book(oromo_book, () => {
    outcome = run_command("book --otu press")
    expect outcome.exit_code == 2 and outcome.stdout == "" and outcome.stderr.contains("--otu")
    expect files_in("press").is_empty()
  })
}

test "a book that's missing or has a wrong book.txt exits with 2" with scenarios {
  with_book(oromo_book, () => {
    expect run_command("nothing")
      == CommandResult { exit_code: 2, stderr: "editions: nothing: no such file or folder\n" }

    write_file("book/book.txt", "edition: am Amharic\n")
    expect run_command("book")
      == CommandResult { exit_code: 2, stderr: "editions: book.txt: it lists no unit\n" }
  })
}

// Returns each file below the folder, with what it holds.
pub fn files_in(folder: Str) -> List<Text> {
  main_host()
    .edit_disk(disk => {
      disk.files.filter_map((path, contents) => {
        "{try path.strip_prefix("{folder}/")} = {contents.utf8_lossy()}"
      })
    })
    .sorted()
}

// A record as `files_in` shows it. Each line has a staged file, and then the files along its chain.
pub fn record_of(code: Str, lines: [Str]) -> Text {
  var body = "edition: {code}\n\n"
  for line in lines {
    words = line.words().list()
    body += "file: 01-plants/{words[0]}\n"
    for file in words[1..] {
      body += "revision: {file.cut_last('.').0} {digest_of("plants/{file}")}\n"
    }

    body += "\n"
  }

  "{code}/record.txt = {with_checksum(body)}"
}

pub fn staged_amharic(leaf_chain: Str = "am/leaf.1.svg") -> List<Text> {
  [
    "am/01-plants/answers.md = plants/am/answers.1.md",
    "am/01-plants/leaf.svg = plants/am/leaf.1.svg",
    "am/01-plants/text.md = plants/am/text.1.md",
    record_of("am", [
      "text.md am/text.1.md",
      "answers.md am/answers.1.md am/text.1.md",
      "leaf.svg {leaf_chain}",
    ]),
  ]
}

pub const three_editions =
  "edition: am Amharic\nedition: om Afaan Oromo\nedition: ti Tigrinya\nfolder: art\n"

// Tigrinya has nothing yet, and the other two editions are complete.
pub const two_unit_book = Sample {
  outline: "{three_editions}unit: plants\nunit: water\ndrawing: drop\n",
  texts: ["plants/am/text.1.md", "plants/om/text.1.md", "water/am/text.1.md", "water/om/text.1.md"],
  drawings: ["water/art/drop.1.md"],
}
