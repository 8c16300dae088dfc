// A unit is blocked while a text or a drawing has originals in two folders.
import server/scenarios { CommandResult, run_command, write_file }
import ../main { add_revision, oromo_book, tigrinya_book, with_book }

test "a translation with no note doesn't block others whose source joined the book late"
    with scenarios {
  with_book(oromo_book, () => {
    add_revision("plants/en/text.7.md", "original")
    add_revision("plants/am/text.1.md", "en/text.7")
    write_file("book/plants/ti/text.1.md", "")
    outcome = run_command("book --out press")
    expect outcome.exit_code == 0 and outcome.stdout.ends_with("Staged: am, om\n")
  })
}

test "a translation that's wrongly called an original blocks its unit in every edition"
    with scenarios {
  with_book(tigrinya_book("drawing: leaf\n"), () => {
    add_revision("plants/am/text.2.md", "original")
    add_revision("plants/am/answers.1.md", "am/text.2")
    add_revision("plants/ti/text.1.md", "original")
    add_revision("plants/ti/answers.1.md", "ti/text.1")
    add_revision("plants/am/leaf.1.svg", "original")
    add_revision("plants/ti/leaf.1.svg", "original")
    expect run_command("book") == CommandResult {
      exit_code: 1,
      stdout: """
        Amharic (am): blocked
          plants
            originals: more than one folder has an original (am/text.2, ti/text.1)
            originals: more than one folder has an original (am/leaf.1, ti/leaf.1)

        Tigrinya (ti): blocked
          plants
            originals: more than one folder has an original (am/text.2, ti/text.1)
            originals: more than one folder has an original (am/leaf.1, ti/leaf.1)

        Complete editions: 0 of 2

        """,
    }
  })
}

test "a false original keeps its rival while the true one's next revision has no note"
    with scenarios {
  with_book(tigrinya_book(), () => {
    write_file("book/plants/am/text.2.md", "am/text.2.md")
    add_revision("plants/ti/text.1.md", "original")
    add_revision("plants/ti/answers.1.md", "ti/text.1")
    expect run_command("book") == CommandResult {
      exit_code: 1,
      stdout: """
        Amharic (am): blocked
          plants
            originals: more than one folder has an original (am/text.1, ti/text.1)
            unclear: am/text.2 has no note
            maybe stale: am/answers.1 comes from am/text.1, which was revised in am/text.2, which has no note

        Tigrinya (ti): blocked
          plants
            originals: more than one folder has an original (am/text.1, ti/text.1)

        Complete editions: 0 of 2

        """,
    }
  })
}

test "a backup beside the true original doesn't let a false one through" with scenarios {
  with_book(tigrinya_book(), () => {
    add_revision("plants/am/text.2.md", "original")
    add_revision("plants/am/answers.1.md", "am/text.2")
    add_revision("plants/ti/text.1.md", "original")
    add_revision("plants/ti/answers.1.md", "ti/text.1")
    for number in 1..=2 { write_file("book/plants/am/text.{number}.md.bak", "backup") }
    expect run_command("book --out press") == CommandResult {
      exit_code: 1,
      stdout: """
        Amharic (am): blocked
          plants
            originals: more than one folder has an original (am/text.2, ti/text.1)
            unclear: am/text.2 has more than one file (am/text.2.md, am/text.2.md.bak)
            unclear: am/answers.1 comes from am/text.2, which has more than one file (am/text.2.md, am/text.2.md.bak)

        Tigrinya (ti): blocked
          plants
            originals: more than one folder has an original (am/text.2, ti/text.1)

        Complete editions: 0 of 2
        Nothing was staged.

        """,
    }
  })
}

test "a drawing is still an original if its note has a mistake elsewhere" with scenarios {
  with_book(tigrinya_book("drawing: leaf\n"), () => {
    write_file("book/plants/am/leaf.1.svg", "am/leaf.1.svg")
    write_file("book/plants/am/leaf.1.note", "approved: yse\nsource: original\n")
    add_revision("plants/ti/leaf.1.svg", "original")
    expect run_command("book") == CommandResult {
      exit_code: 1,
      stdout: """
        Amharic (am): blocked
          plants
            originals: more than one folder has an original (am/leaf.1, ti/leaf.1)
            unclear: am/leaf.1 has a mistake in its note (line 1: approved has to be yes or no)

        Tigrinya (ti): blocked
          plants
            originals: more than one folder has an original (am/leaf.1, ti/leaf.1)

        Complete editions: 0 of 2

        """,
    }
  })
}
