// What `keep` lines do to the preview, staging and a check.
import server/scenarios { CommandResult, run_command, write_file }
import ../main {
  Sample, add_revision, expect_refused, files_in, three_editions, tigrinya_book, with_book,
}

fn texts_in(unit: Str) -> List<Text> { ["am", "om", "ti"].map(code => "{unit}/{code}/text.1.md") }

test "a kept revision is staged for its edition alone, and only settles a check's replacements"
    with scenarios {
  sample = Sample {
    outline: "{three_editions}unit: water\nkeep: om/text.1\nunit: soil\n",
    texts: texts_in("water") + texts_in("soil"),
  }

  with_book(sample, () => {
    add_revision("water/om/text.2.md", "am/text.1", "change: minor")
    add_revision("soil/om/text.2.md", "am/text.1", "change: minor")
    add_revision("water/ti/text.2.md", "om/text.2", "change: minor")
    expect run_command("book --out press") == CommandResult {
      stdout: """
        Amharic (am): complete
          01-water/text.md <- am/text.1
          01-water/answers.md <- am/answers.1 <- am/text.1
          02-soil/text.md <- am/text.1
          02-soil/answers.md <- am/answers.1 <- am/text.1

        Afaan Oromo (om): complete
          01-water/text.md <- om/text.1 <- am/text.1 (kept)
          01-water/answers.md <- om/answers.1 <- am/answers.1 <- am/text.1
          02-soil/text.md <- om/text.2 <- am/text.1
          02-soil/answers.md <- om/answers.1 <- am/answers.1 <- am/text.1

        Tigrinya (ti): complete
          01-water/text.md <- ti/text.2 <- om/text.2 <- am/text.1
          01-water/answers.md <- ti/answers.1 <- am/answers.1 <- am/text.1
          02-soil/text.md <- ti/text.1 <- am/text.1
          02-soil/answers.md <- ti/answers.1 <- am/answers.1 <- am/text.1

        Complete editions: 3 of 3
        Staged: am, om, ti

        """,
    }

    expect files_in("press").has("om/01-water/text.md = water/om/text.1.md")
    no_findings = CommandResult {
      stdout: "Amharic (am): fit to print\n\nAfaan Oromo (om): fit to print\n\n"
        + "Tigrinya (ti): fit to print\n\nFit to print: 3 of 3\n",
    }

    expect run_command("book --check press") == no_findings

    write_file("book/book.txt", "{three_editions}unit: water\nkeep: ti/text.1\nunit: soil\n")
    expect run_command("book --check press") == CommandResult {
      stdout: """
        Amharic (am): fit to print

        Afaan Oromo (om): fit to print
          01-water/text.md
            replacement: om/text.2 would be staged now

        Tigrinya (ti): fit to print
          01-water/text.md
            replacement: ti/text.1 would be staged now

        Fit to print: 3 of 3

        """,
    }

    // The unit isn't complete, so nothing would be staged.
    write_file("book/book.txt", "{three_editions}unit: water\nkeep: om/text.7\nunit: soil\n")
    expect run_command("book --check press") == no_findings
  })
}

test "the preview marks what's kept, even if it's the newest, but not where it's shared"
    with scenarios {
  kept = each(1, 2)
  sample = Sample {
    outline: "unit: water\nkeep: am/drop.{kept}\nkeep: om/answers.1\ndrawing: drop\n"
      + "keep: am/text.1\nedition: am Amharic\nedition: om Afaan Oromo\n",
    texts: ["water/am/text.1.md", "water/om/text.1.md"],
    drawings: ["water/am/drop.1.md"],
  }

  with_book(sample, () => {
    add_revision("water/am/drop.2.md", "original", "words: no\nchange: minor")
    add_revision("water/om/answers.2.md", "am/answers.1", "change: minor")
    add_revision("water/om/answers.3.md", "am/answers.1", "change: minor", approved: "no")
    expect run_command("book") == CommandResult {
      stdout: """
        Amharic (am): complete
          01-water/text.md <- am/text.1 (kept)
          01-water/answers.md <- am/answers.1 <- am/text.1
          01-water/drop.md <- am/drop.{kept} (kept)

        Afaan Oromo (om): complete
          01-water/text.md <- om/text.1 <- am/text.1
          01-water/answers.md <- om/answers.1 <- am/answers.1 <- am/text.1 (kept)
          01-water/drop.md <- am/drop.2 (shared, no words)

        Complete editions: 2 of 2

        """,
    }
  })
}

test "an edition is blocked if a kept revision or its file isn't there" with scenarios {
  sample = Sample {
    outline: "{three_editions}unit: water\ndrawing: drop\nkeep: om/text.7\nkeep: ti/drop.1\n",
    texts: texts_in("water"),
    drawings: ["water/am/drop.1.md"],
  }

  with_book(sample, () => {
    write_file("book/water/ti/drop.1.note", "source: am/drop.1\napproved: yes\nwords: no\n")
    add_revision("water/ti/drop.2.md", "am/drop.1", "words: no\nchange: minor")
    expect run_command("book --out press") == CommandResult {
      exit_code: 1,
      stdout: """
        Amharic (am): complete
          01-water/text.md <- am/text.1
          01-water/answers.md <- am/answers.1 <- am/text.1
          01-water/drop.md <- am/drop.1

        Afaan Oromo (om): blocked
          water
            missing: om/text.7 isn't there

        Tigrinya (ti): blocked
          water
            missing: ti/drop.1 has a note, but no file

        Complete editions: 1 of 3
        Staged: am

        """,
    }

    expect files_in("press").all(file => file.starts_with("am/"))
  })
}

test "a wrong keep line gets the book refused, with its line's number" with scenarios {
  (lines, reason) = each(
    ("keep: ti/text.1\nkeep: ti/text.2", "line 5: ti/text is kept twice"),
    ("drawing: drop\nkeep: art/drop.1\nfolder: art", "line 5: art isn't an edition"),
    (
      "drawing: drop\nunit: soil\n# for the reprint\nkeep: am/drop.1",
      "line 7: the unit soil has no drawing drop",
    ),
  )

  with_book(tigrinya_book(lines), () => expect_refused(["book.txt: {reason}"]))
}
