// What the preview shows of complete editions, blocked ones and what was left out.
import server/scenarios { CommandResult, run_command, write_file }
import ../main { Sample, add_revision, oromo_book, tigrinya_book, two_unit_book, with_book }

test "the preview shows where each file of a complete edition comes from" with scenarios {
  with_book(oromo_book, () => {
    expect run_command("book") == CommandResult {
      stdout: """
        Amharic (am): complete
          01-plants/text.md <- am/text.1
          01-plants/answers.md <- am/answers.1 <- am/text.1
          01-plants/leaf.svg <- am/leaf.1

        Afaan Oromo (om): complete
          01-plants/text.odt <- om/text.1 <- am/text.1
          01-plants/answers.md <- om/answers.1 <- am/answers.1 <- am/text.1
          01-plants/leaf.svg <- am/leaf.1 (shared, no words)

        Complete editions: 2 of 2

        """,
    }
  })
}

test "the preview shows blockers, what was passed over and what was ignored" with scenarios {
  with_book(oromo_book, () => {
    add_revision("plants/am/leaf.2.svg", "original")
    add_revision("plants/am/text.2.md", "original", "change: minor", approved: "no")
    write_file("book/plants/om/\u{1b}[2J", "")
    expect run_command("book") == CommandResult {
      exit_code: 1,
      stdout: """
        Amharic (am): complete
          01-plants/text.md <- am/text.1
          01-plants/answers.md <- am/answers.1 <- am/text.1
          01-plants/leaf.svg <- am/leaf.2
            passed over, unapproved: am/text.2 isn't approved

        Afaan Oromo (om): blocked
          plants
            missing: there's no om/leaf
            labeled: am/leaf.2 has words, so it can't be shared

        Ignored, since they're links or fit nothing in book.txt:
          plants/om/\u{fffd}[2J

        Complete editions: 1 of 2

        """,
    }
  })
}

test "what was passed over in a later unit is shown under that unit" with scenarios {
  with_book(oromo_book, () => {
    write_file(
      "book/book.txt",
      "edition: am\nfolder: om\nunit: plants\ndrawing: leaf\nunit: water\n",
    )
    add_revision("water/am/text.1.md", "original")
    add_revision("water/am/text.2.md", "original", "change: minor", approved: "no")
    add_revision("water/am/answers.1.md", "am/text.1")
    expect run_command("book") == CommandResult {
      stdout: """
        am (am): complete
          01-plants/text.md <- am/text.1
          01-plants/answers.md <- am/answers.1 <- am/text.1
          01-plants/leaf.svg <- am/leaf.1
          02-water/text.md <- am/text.1
          02-water/answers.md <- am/answers.1 <- am/text.1
            passed over, unapproved: am/text.2 isn't approved

        Not used by any edition, so check that they're in the right folder:
          plants: om/answers.1, om/text.1

        Complete editions: 1 of 1

        """,
    }
  })
}

test "a book of two units is previewed as it's staged" with scenarios {
  with_book(two_unit_book, () => {
    expect run_command("book --out press") == CommandResult {
      exit_code: 1,
      stdout: """
        Amharic (am): complete
          01-plants/text.md <- am/text.1
          01-plants/answers.md <- am/answers.1 <- am/text.1
          02-water/text.md <- am/text.1
          02-water/answers.md <- am/answers.1 <- am/text.1
          02-water/drop.md <- art/drop.1 (shared, no words)

        Afaan Oromo (om): complete
          01-plants/text.md <- om/text.1 <- am/text.1
          01-plants/answers.md <- om/answers.1 <- am/answers.1 <- am/text.1
          02-water/text.md <- om/text.1 <- am/text.1
          02-water/answers.md <- om/answers.1 <- am/answers.1 <- am/text.1
          02-water/drop.md <- art/drop.1 (shared, no words)

        Tigrinya (ti): blocked
          plants
            missing: there's no ti/text
            missing: there's no ti/answers
          water
            missing: there's no ti/text
            missing: there's no ti/answers

        Complete editions: 2 of 3
        Staged: am, om

        """,
    }
  })
}

test "a listed source may begin at any revision, and a skipped folder isn't read" with scenarios {
  with_book(tigrinya_book("folder: en\nskip: drafts\n"), () => {
    add_revision("plants/en/text.3.md", "original")
    add_revision("plants/am/text.2.md", "en/text.3")
    add_revision("plants/am/answers.1.md", "am/text.2")
    add_revision("plants/ti/text.1.md", "am/text.2")
    add_revision("drafts/am/text.1.md", "original")
    expect run_command("book") == CommandResult {
      stdout: """
        Amharic (am): complete
          01-plants/text.md <- am/text.2 <- en/text.3
          01-plants/answers.md <- am/answers.1 <- am/text.2 <- en/text.3

        Tigrinya (ti): complete
          01-plants/text.md <- ti/text.1 <- am/text.2 <- en/text.3
          01-plants/answers.md <- ti/answers.1 <- am/answers.1 <- am/text.2 <- en/text.3

        Ignored, since they're links or fit nothing in book.txt:
          drafts

        Complete editions: 2 of 2

        """,
    }
  })
}

test "a revision in a listed folder that no edition uses is named in the preview" with scenarios {
  with_book(oromo_book, () => {
    add_revision("plants/en/text.1.md", "am/text.1")
    add_revision("plants/en/text.2.md", "am/text.1")
    outcome = run_command("book")
    expect outcome.exit_code == 0
    expect outcome.stdout.ends_with(
      "\n\nNot used by any edition, so check that they're in the right folder:\n"
        + "  plants: en/text.2\n\nComplete editions: 2 of 2\n"
    )
  })
}

test "a book.txt from Windows is read, and a unit may be named in Ethiopic" with scenarios {
  sample = Sample {
    outline: "\u{feff}edition: am Amharic\r\nedition: om Afaan Oromo\r\nfolder: so\r\n"
      + "# the first unit\r\nunit: ውሃ\r\n",
    texts: ["ውሃ/am/text.1.md", "ውሃ/om/text.1.md"],
  }

  with_book(sample, () => {
    add_revision("ውሃ/am/text.2.md", "original", "change: minor")
    add_revision("ውሃ/om/answers.2.md", "am/answers.1", "change: minor", approved: "no")
    add_revision("ውሃ/so/text.1.md", "am/text.1")
    expect run_command("book") == CommandResult {
      stdout: """
        Amharic (am): complete
          01-ውሃ/text.md <- am/text.1
          01-ውሃ/answers.md <- am/answers.1 <- am/text.1
            passed over, mismatched: am/text.2 goes back to am/text.2, but am/answers.1 to am/text.1

        Afaan Oromo (om): complete
          01-ውሃ/text.md <- om/text.1 <- am/text.1
          01-ውሃ/answers.md <- om/answers.1 <- am/answers.1 <- am/text.1
            passed over, unapproved: om/answers.2 isn't approved

        Not used by any edition, so check that they're in the right folder:
          ውሃ: so/text.1

        Complete editions: 2 of 2

        """,
    }
  })
}

test "a circle of sources and a skipped number are each shown under their unit" with scenarios {
  sample = Sample {
    ..two_unit_book,
    outline: "edition: am Amharic\nedition: om Afaan Oromo\nfolder: ti\nunit: plants\nunit: water\n",
    drawings: [],
  }

  with_book(sample, () => {
    add_revision("plants/om/text.1.md", "ti/text.1")
    add_revision("plants/ti/text.1.md", "om/text.1")
    add_revision("water/am/answers.3.md", "am/text.1", "change: minor")
    expect run_command("book") == CommandResult {
      exit_code: 1,
      stdout: """
        Amharic (am): complete
          01-plants/text.md <- am/text.1
          01-plants/answers.md <- am/answers.1 <- am/text.1
          02-water/text.md <- am/text.1
          02-water/answers.md <- am/answers.3 <- am/text.1

        Afaan Oromo (om): blocked
          plants
            circular: om/text.1 is among its own sources
          water
            maybe stale: om/answers.1 comes from am/answers.1, which was revised in am/answers.2, which isn't there

        Complete editions: 1 of 2

        """,
    }
  })
}
