// When an edition may have another folder's drawing.
import server/scenarios { CommandResult, run_command }
import ../main { add_revision, files_in, staged_amharic, tigrinya_book, with_book }

test "a bare drawing isn't shared while another folder has it with labels" with scenarios {
  with_book(tigrinya_book("folder: art\ndrawing: leaf\n"), () => {
    add_revision("plants/art/leaf.1.svg", "original", "words: no")
    add_revision("plants/am/leaf.1.svg", "art/leaf.1")
    expect run_command("book --out press") == CommandResult {
      exit_code: 1,
      stdout: """
        Amharic (am): complete
          01-plants/text.md <- am/text.1
          01-plants/answers.md <- am/answers.1 <- am/text.1
          01-plants/leaf.svg <- am/leaf.1 <- art/leaf.1

        Tigrinya (ti): blocked
          plants
            missing: there's no ti/leaf
            labeled: am/leaf.1 has words, so it can't be shared

        Complete editions: 1 of 2
        Staged: am

        """,
    }

    expect files_in("press") == staged_amharic("am/leaf.1.svg art/leaf.1.svg")
  })
}

test "a bare drawing doesn't stand in for labeled ones that have gone stale" with scenarios {
  with_book(tigrinya_book("folder: art\ndrawing: leaf\n"), () => {
    add_revision("plants/art/leaf.1.svg", "original", "words: no")
    add_revision("plants/am/leaf.1.svg", "art/leaf.1")
    add_revision("plants/ti/leaf.1.svg", "am/leaf.1")
    add_revision("plants/art/leaf.2.svg", "original", "words: no")
    expect run_command("book --out press") == CommandResult {
      exit_code: 1,
      stdout: """
        Amharic (am): blocked
          plants
            stale: am/leaf.1 comes from art/leaf.1, which had a substantive revision in art/leaf.2

        Tigrinya (ti): blocked
          plants
            stale: ti/leaf.1 comes by way of am/leaf.1 from art/leaf.1, which had a substantive revision in art/leaf.2

        Complete editions: 0 of 2
        Nothing was staged.

        """,
    }
  })
}

test "a drawing is shared once its labels are gone, and an edition's own may be bare"
    with scenarios {
  with_book(tigrinya_book("drawing: leaf\nfolder: art\ndrawing: root\n"), () => {
    add_revision("plants/art/leaf.1.svg", "original", "words: no")
    add_revision("plants/am/leaf.1.svg", "art/leaf.1")
    add_revision("plants/am/leaf.2.svg", "art/leaf.1", "words: no")
    add_revision("plants/art/root.1.svg", "original", "words: no")
    add_revision("plants/am/root.1.svg", "art/root.1")
    add_revision("plants/ti/root.1.svg", "art/root.1", "words: no")
    expect run_command("book") == CommandResult {
      stdout: """
        Amharic (am): complete
          01-plants/text.md <- am/text.1
          01-plants/answers.md <- am/answers.1 <- am/text.1
          01-plants/leaf.svg <- am/leaf.2 <- art/leaf.1
          01-plants/root.svg <- am/root.1 <- art/root.1

        Tigrinya (ti): complete
          01-plants/text.md <- ti/text.1 <- am/text.1
          01-plants/answers.md <- ti/answers.1 <- am/answers.1 <- am/text.1
          01-plants/leaf.svg <- am/leaf.2 <- art/leaf.1 (shared, no words)
          01-plants/root.svg <- ti/root.1 <- art/root.1

        Complete editions: 2 of 2

        """,
    }
  })
}
