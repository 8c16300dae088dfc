// These tests run the real main on a simulated machine.
import server/scenarios { CommandResult, run_command, write_file }

// Adds a revision of the unit on plants. The file holds its own name.
fn add_revision(name: Str, source: Str, more: Str = "approved: yes") {
  write_file("book/plants/{name}", name)
  write_file("book/plants/{name.cut_last('.').0}.note", "source: {source}\n{more}\n")
}

// Runs a test's commands on a book whose two editions are complete.
fn with_book(scene: fn()) {
  scenarios.run(main, autostart: false, () => {
    write_file(
      "book/book.txt",
      "edition: am Amharic\nedition: om Afaan Oromo\nunit: plants\ndrawing: leaf\n",
    )

    add_revision("am/text.1.md", "original")
    add_revision("am/answers.1.md", "am/text.1")
    add_revision("am/leaf.1.svg", "original", "approved: yes\nwords: no")
    add_revision("om/text.1.odt", "am/text.1")
    add_revision("om/answers.1.md", "am/answers.1")
    scene()
  })
}

test "the preview shows where each file of a complete edition comes from" with scenarios {
  with_book(() => {
    expect run_command("book") == CommandResult {
      stdout: """
        Amharic (am): complete
          01-plants/text.md <- am/text.1
          01-plants/answers.md <- am/answers.1 <- am/text.1
          01-plants/leaf.svg <- am/leaf.1

        Afaan Oromo (om): complete
          01-plants/text.odt <- om/text.1 <- am/text.1
          01-plants/answers.md <- om/answers.1 <- am/answers.1 <- am/text.1
          01-plants/leaf.svg <- am/leaf.1 (shared, no words)

        Complete editions: 2 of 2

        """,
    }
  })
}

test "the preview shows blockers, what was passed over and what was ignored" with scenarios {
  with_book(() => {
    add_revision("am/leaf.2.svg", "original")
    add_revision("am/text.2.md", "original", "approved: no\nchange: minor")
    write_file("book/plants/om/\u{1b}[2J", "")
    expect run_command("book") == CommandResult {
      exit_code: 1,
      stdout: """
        Amharic (am): complete
          01-plants/text.md <- am/text.1
          01-plants/answers.md <- am/answers.1 <- am/text.1
          01-plants/leaf.svg <- am/leaf.2
            passed over, unapproved: am/text.2 isn't approved

        Afaan Oromo (om): blocked
          plants
            missing: there's no om/leaf
            labeled: am/leaf.2 has words, so it can't be shared

        Ignored, since they're links or fit nothing in book.txt:
          plants/om/\u{fffd}[2J

        Complete editions: 1 of 2

        """,
    }
  })
}

test "a book that's missing or has a wrong book.txt exits with 2" with scenarios {
  with_book(() => {
    expect run_command("nothing")
      == CommandResult { exit_code: 2, stderr: "editions: nothing: no such file or folder\n" }

    write_file("book/book.txt", "edition: am Amharic\n")
    expect run_command("book")
      == CommandResult { exit_code: 2, stderr: "editions: book.txt: it lists no unit\n" }
  })
}
