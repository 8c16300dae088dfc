// Empty files, partial files, backups and notes, none of which is ever staged.
import io
import system
import server/scenarios { CommandResult, main_host, run_command, write_file }
import ../main {
  Sample, add_revision, files_in, oromo_book, staged_amharic, tigrinya_book, with_book,
}

test "an empty file blocks its edition" with scenarios {
  with_book(tigrinya_book(), () => {
    write_file("book/plants/ti/text.1.md", "")
    expect run_command("book --out press") == CommandResult {
      exit_code: 1,
      stdout: """
        Amharic (am): complete
          01-plants/text.md <- am/text.1
          01-plants/answers.md <- am/answers.1 <- am/text.1

        Tigrinya (ti): blocked
          plants
            missing: ti/text.1 has a note, but its file is empty

        Complete editions: 1 of 2
        Staged: am

        """,
    }

    expect files_in("press").all(file => file.starts_with("am/"))
  })
}

test "emptying any revision's file does what deleting it does, but for the words" with scenarios {
  // These are sources, shared drawings, minor and substantive revisions, and one of two files.
  path = each(
    "am/text.1.md",
    "am/answers.1.md",
    "am/leaf.1.svg",
    "am/leaf.2.svg",
    "om/text.1.odt",
    "om/text.2.md",
    "om/answers.1.md",
    "om/answers.2.md",
    "om/answers.2.odt",
  )

  change = each("minor", "substantive")
  with_book(oromo_book, () => {
    add_revision("plants/am/leaf.2.svg", "original", "words: no\nchange: {change}")
    add_revision("plants/om/text.2.md", "am/text.1", "change: {change}")
    add_revision("plants/om/answers.2.md", "am/answers.1", "change: {change}")
    write_file("book/plants/{path}", "")
    emptied = run_command("book --out emptied")
    main_host().run_function(() => io.remove(system.any_path("book/plants/{path}")))
    expect run_command("book --out deleted")
      == CommandResult { ..emptied, stdout: emptied.stdout.replace("its file is empty", "no file") }
    expect files_in("emptied") == files_in("deleted")
  })
}

test "an empty file with no note still counts as a substantive revision" with scenarios {
  with_book(tigrinya_book(), () => {
    write_file("book/plants/am/text.2.md", "")
    outcome = run_command("book --out press")
    expect outcome.exit_code == 1 and files_in("press").is_empty()
    expect outcome.stdout.contains("which was revised in am/text.2, which has no note\n")
  })
}

test "a note's backup isn't staged in place of a text that has no file" with scenarios {
  with_book(oromo_book, () => {
    for name in ["text.2.note", "text.2.note.bak"] {
      write_file("book/plants/om/{name}", "source: am/text.1\napproved: yes\nchange: minor")
    }

    expect run_command("book --out press").exit_code == 1
    expect files_in("press") == staged_amharic()
  })
}

test "any ending that begins with note makes a note, but only in a revision's name" with scenarios {
  with_book(tigrinya_book("edition: om Afaan Oromo\n"), () => {
    for name in ["om/text.1.note", "om/text.1.note-old", "ti/text.1.Notes"] {
      write_file("book/plants/{name}", "source: am/text.1\napproved: yes\n")
    }

    add_revision("plants/om/answers.1.md", "am/answers.1")
    main_host().run_function(() => io.remove("book/plants/ti/text.1.note"))
    for path in ["meeting.notes", "plants/am/meeting.notes"] {
      write_file("book/{path}", "minutes")
    }

    expect run_command("book --out press") == CommandResult {
      exit_code: 1,
      stdout: """
        Amharic (am): complete
          01-plants/text.md <- am/text.1
          01-plants/answers.md <- am/answers.1 <- am/text.1

        Tigrinya (ti): blocked
          plants
            unclear: ti/text.1 has a note whose name doesn't end in .note (ti/text.1.Notes)

        Afaan Oromo (om): blocked
          plants
            unclear: om/text.1 has more than one note (om/text.1.note, om/text.1.note-old)

        Ignored, since they're links or fit nothing in book.txt:
          meeting.notes
          plants/am/meeting.notes

        Complete editions: 1 of 3
        Staged: am

        """,
    }
  })
}

test "half a download blocks its edition, and those that are translated from it" with scenarios {
  with_book(tigrinya_book("edition: om Afaan Oromo\n"), () => {
    add_revision("plants/om/text.1.md", "am/text.1")
    add_revision("plants/om/answers.1.md", "am/answers.1")
    add_revision("plants/ti/text.1.md", "om/text.1")
    write_file("book/plants/om/text.1.md", "")
    write_file("book/plants/om/text.1.md.part", "half")
    expect run_command("book --out press") == CommandResult {
      exit_code: 1,
      stdout: """
        Amharic (am): complete
          01-plants/text.md <- am/text.1
          01-plants/answers.md <- am/answers.1 <- am/text.1

        Tigrinya (ti): blocked
          plants
            unclear: ti/text.1 comes from om/text.1, which has only a partial or backup file (om/text.1.md.part)

        Afaan Oromo (om): blocked
          plants
            unclear: om/text.1 has only a partial or backup file (om/text.1.md.part)

        Complete editions: 1 of 3
        Staged: am

        """,
    }
  })
}

test "answers and drawings aren't taken from a partial or backup file either" with scenarios {
  (name, source, file) = each(
    ("om/leaf.1", "am/leaf.1", "om/leaf.1.svg.CRDOWNLOAD"),
    ("om/leaf.1", "am/leaf.1", "om/leaf.1.tmp"),
    ("om/answers.2", "am/answers.1", "om/answers.2.md.bak"),
  )

  with_book(oromo_book, () => {
    write_file("book/plants/{file}", file)
    write_file("book/plants/{name}.note", "source: {source}\napproved: yes\n")
    outcome = run_command("book --out press")
    expect outcome.exit_code == 1 and files_in("press") == staged_amharic()
    expect outcome.stdout.contains(
      "(om): blocked\n  plants\n    unclear: {name} has only a partial or backup file ({file})\n\n"
    )
  })
}

test "a name that only resembles a note's or a backup's is staged, or else ignored" with scenarios {
  with_book(Sample { outline: "edition: am Amharic\nunit: plants\n" }, () => {
    add_revision("plants/am/text.1.footnote", "original")
    write_file("book/plants/am/answers.1.bak.md", "answers")
    write_file("book/plants/am/answers.1.note", "source: am/text.1\napproved: yes\n")
    write_file("book/plants/am/answers.1.md.part", "")
    for name in ["meeting.2024.notes", "text.1.note~", "txet.2.note-old"] {
      write_file("book/plants/am/{name}", "source: original\n")
    }

    expect run_command("book --out press") == CommandResult {
      stdout: """
        Amharic (am): complete
          01-plants/text.footnote <- am/text.1
          01-plants/answers.bak.md <- am/answers.1 <- am/text.1

        Ignored, since they're links or fit nothing in book.txt:
          plants/am/meeting.2024.notes
          plants/am/text.1.note~
          plants/am/txet.2.note-old

        Complete editions: 1 of 1
        Staged: am

        """,
    }

    [answers, text, record] = files_in("press") else panic("three files are staged")
    expect answers == "am/01-plants/answers.bak.md = answers"
    expect text == "am/01-plants/text.footnote = plants/am/text.1.footnote"
    expect record.starts_with("am/record.txt = edition: am\n")
  })
}
