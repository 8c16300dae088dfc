// A wrong command or a misfiled folder gets the book refused, and a stray note blocks its unit.
import file_details
import io
import system
import server/scenarios { CommandResult, main_host, run_command, write_file }
import ../main {
  Sample, add_revision, expect_refused, files_in, oromo_book, tigrinya_book, unlisted, with_book,
}

test "a misspelled option exits with 2, and stages nothing" with scenarios {
  with_book(oromo_book, () => {
    outcome = run_command("book --otu press")
    expect outcome.exit_code == 2 and outcome.stdout == "" and outcome.stderr.contains("--otu")
    expect files_in("press").is_empty()
  })
}

test "a book that's missing or has a wrong book.txt exits with 2" with scenarios {
  with_book(oromo_book, () => {
    expect run_command("nothing")
      == CommandResult { exit_code: 2, stderr: "editions: nothing: no such file or folder\n" }

    write_file("book/book.txt", "edition: am Amharic\n")
    expect run_command("book")
      == CommandResult { exit_code: 2, stderr: "editions: book.txt: it lists no unit\n" }
  })
}

test "a revision in a misspelled folder gets the book refused" with scenarios {
  (path, folder) = each(
    ("plnts/am/text.2", "plnts"),
    ("Plants/am/text.2", "Plants"),
    ("plants/amh/text.1", "plants/amh"),
    ("plants/amh/text.2", "plants/amh"),
    ("plants/Am/text.2", "plants/Am"),
    ("plants/am /text.2", "plants/am "),
  )

  with_book(tigrinya_book(), () => {
    add_revision("{path}.md", "original")
    expect_refused([unlisted(folder)])
  })
}

test "a folder is accepted just where book.txt lists it, whatever it holds" with scenarios {
  (place, listed) = each(("", ["plants", "water", "drafts"]), ("water/", ["am", "ti", "en"]))

  // One of these begins with a Cyrillic letter.
  name = each("water", "drafts", "am", "en", "Water", "Am", "amh", "am ", "\u{430}m", "am.old")
  holding: Str? = each(none, some("text.1.md"), some("am/text.2.note"))
  with_book(tigrinya_book("unit: water\nfolder: en\nskip: drafts\n"), () => {
    main_host().run_function(() => io.make_folders(system.any_path("book/{place}{name}")))
    if holding is some(file) { write_file("book/{place}{name}/{file}", "source: original") }
    if listed.has(name) {
      // The unit on water isn't finished.
      outcome = run_command("book")
      expect outcome.exit_code == 1 and outcome.stderr == ""
    } else {
      expect_refused([unlisted("{place}{name}")])
    }
  })
}

test "every unlisted folder, and every note beside book.txt, is named at once" with scenarios {
  with_book(tigrinya_book("unit: water\n"), () => {
    for path in ["plants/amh/a", "plants/om/a", "water/\u{1b}[2J/a", "TEXT.2.NOTE.bak", "z.note"] {
      write_file("book/{path}", "")
    }

    // What can't be read doesn't hide the rest.
    main_host().run_function(() => {
      file_details.chmod("book/plants/am/text.1.note", 0)
      file_details.chmod("book/plants/amh", 0)
    })

    expect_refused([
      "TEXT.2.NOTE.bak is a note beside book.txt",
      unlisted("plants/amh"),
      unlisted("plants/om"),
      unlisted("water/\\x1b[2J"),
      "z.note is a note beside book.txt",
    ])
  })
}

test "hidden names, links and what's deeper or skipped don't get the book refused" with scenarios {
  with_book(tigrinya_book("skip: drafts\n"), () => {
    for path in [".git/a", "._text.1.note", "plants/.old/a", "plants/am/old/a", "drafts/a.note"] {
      write_file("book/{path}", "")
    }

    main_host().run_function(() => {
      file_details.chmod("book/drafts", 0)
      file_details.make_symlink("plants", "book/plnts")
      file_details.make_symlink("plants/am/text.1.note", "book/text.1.note")
      file_details.make_symlink("am", "book/plants/amh")
    })

    outcome = run_command("book")
    expect outcome.exit_code == 0
    expect outcome.stdout.ends_with(
      "book.txt:\n  drafts\n  plnts\n  text.1.note\n  plants/am/old\n  plants/amh\n\n"
        + "Complete editions: 2 of 2\n"
    )
  })
}

// Saves an approved substantive revision of the original text at `path`, and expects that to block
// both editions for this one reason.
fn expect_stray(path: Str, reason: Str) {
  with_book(oromo_book, () => {
    write_file("book/{path}.md", "")
    write_file("book/{path}.note", "source: original\napproved: yes\n")
    outcome = run_command("book --out press")
    expect outcome.exit_code == 1 and files_in("press").is_empty()
    expect outcome.stdout.count("blocked\n  plants\n    stray: {reason}\n\n") == 2
  })
}

test "a revision whose own name is wrong blocks its unit" with scenarios {
  name = each("am/Text.2", "am/text2", "am/text.1.1", "text.2")
  expect_stray(
    "plants/{name}",
    "{name}.note isn't the note of a revision of anything that book.txt lists",
  )
}

test "a revision that's saved a folder too deep blocks its unit" with scenarios {
  expect_stray(
    "plants/am/new/text.2",
    "am/new/text.2.note isn't the note of a revision of anything that book.txt lists",
  )
}

test "wherever a revision is saved, the book is refused or the preview shows a change"
    with scenarios {
  folder = each("", "plants/", "plant/") + each("", "amh/", "en/", "am/new/")
  (part, words) = each(("text", "yes"), ("leaf", "no"))
  (first, last) = each((1, 1), (1, 2), (2, 2))
  ending = each("md", "note")
  with_book(oromo_book, () => {
    earlier = run_command("book").stdout
    for number in first..=last {
      write_file(
        "book/{folder}{part}.{number}.{ending}",
        "source: original\napproved: yes\nwords: {words}",
      )
    }

    outcome = run_command("book")
    is_listed = folder is "plants/" | "plants/en/" | "plants/am/new/"
    if is_listed or (folder == "" and ending == "md") {
      expect outcome.stderr == "" and outcome.stdout != earlier
    } else {
      expect outcome.exit_code == 2 and outcome.stdout == ""
    }
  })
}

test "each stray is named in every edition, before that edition's own blockers" with scenarios {
  sample = Sample {
    outline: "edition: am Amharic\nedition: om Afaan Oromo\nunit: plants\n",
    texts: ["plants/am/text.1.md", "plants/om/text.1.md"],
  }

  with_book(sample, () => {
    for path in ["am/old/text.2.note", "am/txet.2.NOTE.bak"] {
      write_file("book/plants/{path}", "source: original\napproved: yes\n")
    }

    write_file("book/plants/om/text.1.assets/photo.png", "photo")
    expect run_command("book --out press") == CommandResult {
      exit_code: 1,
      stdout: """
        Amharic (am): blocked
          plants
            stray: am/old/text.2.note isn't the note of a revision of anything that book.txt lists
            stray: am/txet.2.NOTE.bak isn't the note of a revision of anything that book.txt lists

        Afaan Oromo (om): blocked
          plants
            stray: am/old/text.2.note isn't the note of a revision of anything that book.txt lists
            stray: am/txet.2.NOTE.bak isn't the note of a revision of anything that book.txt lists
            unclear: om/text.1 has something that isn't a plain file (om/text.1.assets)

        Ignored, since they're links or fit nothing in book.txt:
          plants/am/old

        Complete editions: 0 of 2
        Nothing was staged.

        """,
    }

    expect files_in("press").is_empty()
  })
}

test "a note's backup beside book.txt is enough to get the book refused" with scenarios {
  with_book(tigrinya_book(), () => {
    write_file("book/TEXT.2.NOTE.bak", "source: original\n")
    expect_refused(["TEXT.2.NOTE.bak is a note beside book.txt"])
  })
}
