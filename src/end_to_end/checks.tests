// What --check says of a staged folder, and when it gives no report.
import file_details
import io
import system
import server/scenarios { CommandResult, main_host, run_command, write_file }
import ../main {
  Sample, add_revision, files_in, oromo_book, three_editions, two_unit_book, unlisted, with_book,
}

// Stages the two complete editions of `two_unit_book` in the folder `press`.
fn stage() {
  expect run_command("book --out press").stdout.ends_with("Staged: am, om\n")
}

test "a staged folder is checked again as the book and the folder change" with scenarios {
  with_book(two_unit_book, () => {
    stage()

    // Minor revisions leave it fit.
    write_file("book/plants/am/text.1.md", "")
    add_revision("plants/am/text.2.md", "original", "change: minor")
    add_revision("plants/am/answers.2.md", "am/text.2", "change: minor")
    write_file("press/am/.DS_Store", "x")
    write_file("press/letter.txt", "Dear printer\n")
    expect run_command("book --check press") == CommandResult {
      stdout: """
        Amharic (am): fit to print
          01-plants/answers.md
            replacement: am/answers.2 would be staged now
          01-plants/text.md
            replacement: am/text.2 would be staged now

        Afaan Oromo (om): fit to print

        Tigrinya (ti): not staged

        Fit to print: 2 of 2

        """,
    }

    // Files are edited in place, in the book and at the press.
    add_revision("plants/om/text.1.md", "am/text.2")
    write_file("book/water/am/text.1.md", "edited")
    write_file("press/om/02-water/text.md", "retyped")
    write_file("press/om/02-water/old/text.md", "spare")
    expect run_command("book --check press") == CommandResult {
      exit_code: 1,
      stdout: """
        Amharic (am): not fit to print
          01-plants/answers.md
            replacement: am/answers.2 would be staged now
          01-plants/text.md
            replacement: am/text.2 would be staged now
          02-water/answers.md
            edited: am/text.1 changed without a new number
          02-water/text.md
            edited: am/text.1 changed without a new number

        Afaan Oromo (om): not fit to print
          01-plants/answers.md
            mismatched: om/text.1 goes back to am/text.2, but om/answers.1 to am/text.1
          02-water/answers.md
            edited: am/text.1 changed without a new number
          02-water/old/text.md
            extra: it wasn't staged
          02-water/text.md
            altered: it isn't what was staged
            edited: am/text.1 changed without a new number

        Tigrinya (ti): not staged

        Fit to print: 0 of 2

        """,
    }

    // Those edits are undone, but now the notes stand in the way.
    add_revision("plants/om/text.1.md", "am/text.1")
    add_revision("water/am/text.1.md", "original")
    write_file("press/om/02-water/text.md", "water/om/text.1.md")
    write_file("book/plants/om/answers.1.note", "source: am/answers.1\napproved: no\n")
    add_revision("water/am/text.2.md", "original")
    add_revision("water/am/answers.2.md", "am/text.2")
    add_revision("water/am/drop.1.md", "art/drop.1")
    expect run_command("book --check press") == CommandResult {
      exit_code: 1,
      stdout: """
        Amharic (am): not fit to print
          01-plants/answers.md
            replacement: am/answers.2 would be staged now
          01-plants/text.md
            replacement: am/text.2 would be staged now
          02-water/answers.md
            stale: am/answers.1 had a substantive revision in am/answers.2
            stale: am/answers.1 comes from am/text.1, which had a substantive revision in am/text.2
            replacement: am/answers.2 would be staged now
          02-water/drop.md
            labeled: am/drop.1 has words, so it can't be shared
            replacement: am/drop.1 would be staged now
          02-water/text.md
            stale: am/text.1 had a substantive revision in am/text.2
            replacement: am/text.2 would be staged now

        Afaan Oromo (om): not fit to print
          01-plants/answers.md
            unapproved: om/answers.1 isn't approved
          02-water/answers.md
            stale: om/answers.1 comes from am/answers.1, which had a substantive revision in am/answers.2
            stale: om/answers.1 comes by way of am/answers.1 from am/text.1, which had a substantive revision in am/text.2
          02-water/drop.md
            labeled: am/drop.1 has words, so it can't be shared
          02-water/old/text.md
            extra: it wasn't staged
          02-water/text.md
            stale: om/text.1 comes from am/text.1, which had a substantive revision in am/text.2

        Tigrinya (ti): not staged

        Fit to print: 0 of 2

        """,
    }

    // One unit makes way for another, and the first gets a false original.
    write_file("book/book.txt", "{three_editions}unit: plants\nunit: soil\nskip: water\n")
    add_revision("plants/om/answers.1.md", "am/answers.1")
    add_revision("plants/ti/text.1.md", "original")
    expect run_command("book --check press") == CommandResult {
      exit_code: 1,
      stdout: """
        Amharic (am): not fit to print
          01-plants
            originals: more than one folder has an original (am/text.2, ti/text.1)
          02-soil/answers
            added: book.txt now asks for it
          02-soil/text
            added: book.txt now asks for it
          02-water/answers.md
            dropped: book.txt no longer puts it here
          02-water/drop.md
            dropped: book.txt no longer puts it here
          02-water/text.md
            dropped: book.txt no longer puts it here

        Afaan Oromo (om): not fit to print
          01-plants
            originals: more than one folder has an original (am/text.2, ti/text.1)
          02-soil/answers
            added: book.txt now asks for it
          02-soil/text
            added: book.txt now asks for it
          02-water/answers.md
            dropped: book.txt no longer puts it here
          02-water/drop.md
            dropped: book.txt no longer puts it here
          02-water/old/text.md
            extra: it wasn't staged
          02-water/text.md
            dropped: book.txt no longer puts it here

        Tigrinya (ti): not staged

        Fit to print: 0 of 2

        """,
    }
  })
}

// Expects these findings against the Amharic edition, and none against the other.
fn expect_amharic_unfit(findings: Str) {
  expect run_command("book --check press") == CommandResult {
    exit_code: 1,
    stdout: "Amharic (am): not fit to print\n{findings}\n\nAfaan Oromo (om): fit to print\n\n"
      + "Tigrinya (ti): not staged\n\nFit to print: 1 of 2\n",
  }
}

test "a link is never followed, even to the very files that were staged" with scenarios {
  with_book(two_unit_book, () => {
    stage()
    main_host().run_function(() => {
      io.rename("press/am/01-plants", "press/am/.plants")
      file_details.make_symlink(".plants", "press/am/01-plants")
      io.remove("press/am/02-water/drop.md")
      file_details.make_symlink("../../om/02-water/drop.md", "press/am/02-water/drop.md")
    })

    expect_amharic_unfit("""
        01-plants
          extra: it wasn't staged
        01-plants/answers.md
          missing: it isn't in the folder
        01-plants/text.md
          missing: it isn't in the folder
        02-water/drop.md
          altered: it isn't what was staged
      """)
  })
}

test "a folder in a file's place is an alteration, and what it holds is extra" with scenarios {
  with_book(two_unit_book, () => {
    stage()
    main_host().run_function(() => io.remove("press/am/01-plants/text.md"))
    write_file("press/am/01-plants/text.md/\u{1b}[2J\n", "")
    expect_amharic_unfit("""
        01-plants/text.md
          altered: it isn't what was staged
        01-plants/text.md/\u{fffd}[2J\u{fffd}
          extra: it wasn't staged
      """)
  })
}

test "an edit is found even if its note is lost, and a new extension isn't one" with scenarios {
  with_book(two_unit_book, () => {
    stage()
    main_host().run_function(() => {
      io.rename("book/water/am/text.1.md", "book/water/am/text.1.odt")
      io.remove("book/plants/om/text.1.note")
    })

    write_file("book/plants/om/text.1.md", "edited")
    expect run_command("book --check press").stdout == """
      Amharic (am): fit to print

      Afaan Oromo (om): not fit to print
        01-plants/text.md
          edited: om/text.1 changed without a new number
          unclear: om/text.1 has no note

      Tigrinya (ti): not staged

      Fit to print: 1 of 2

      """
  })
}

test "a draft is no rival in a check until it has a note that calls it an original" with scenarios {
  with_book(two_unit_book, () => {
    stage()
    write_file("book/plants/ti/text.1.md", "a draft")
    expect run_command("book --check press").exit_code == 0

    write_file("book/plants/ti/text.1.note", "source: original\napproved: yes\n")
    write_file("book/plants/ti/text.1.note.bak", "source: am/text.1\napproved: yes\n")
    expect run_command("book --check press") == CommandResult {
      exit_code: 1,
      stdout: """
        Amharic (am): not fit to print
          01-plants
            originals: more than one folder has an original (am/text.1, ti/text.1)

        Afaan Oromo (om): not fit to print
          01-plants
            originals: more than one folder has an original (am/text.1, ti/text.1)

        Tigrinya (ti): not staged

        Fit to print: 0 of 2

        """,
    }
  })
}

test "a file that a check can't read is named, and there's no report" with scenarios {
  path = each("book/water/art/drop.1.md", "press/om/record.txt", "press/om/02-water/text.md")
  with_book(two_unit_book, () => {
    stage()
    main_host().run_function(() => file_details.chmod(system.any_path(path), 0))
    expect_no_report("book --check press", "{path}: access is denied")
  })
}

test "a check that's run during staging finds all of the editions or none" with scenarios {
  with_book(oromo_book, () => scenarios.check_concurrent("book --out press", "book --check press"))
}

// Expects the check to end with just this message, and to change nothing.
fn expect_no_report(arguments: Str, message: Str) {
  earlier = main_host().edit_disk(disk => disk.files)
  expect run_command(arguments) == CommandResult { exit_code: 2, stderr: "editions: {message}\n" }
  expect main_host().edit_disk(disk => disk.files) == earlier
}

test "a check can't be combined with staging" with scenarios {
  with_book(two_unit_book, () => {
    stage()
    outcome = run_command("book --check press {each("--out", "-o")} again")
    expect outcome.exit_code == 2 and outcome.stdout == "" and files_in("again").is_empty()
    expect outcome.stderr.contains("--out and --check can't be given together")
  })
}

test "there's no report on a refused book, or on a folder that can't be judged" with scenarios {
  with_book(two_unit_book, () => {
    stage()
    expect_no_report("book --check nothing", "nothing: no such file or folder")
    expect_no_report("book --check press/am/01-plants", "press/am/01-plants holds no edition")

    write_file("press/om/record.txt", "edition: om\n")
    expect_no_report("book --check press", "press/om has a damaged record.txt")
    main_host().run_function(() => io.copy_file("press/am/record.txt", "press/om/record.txt"))
    expect_no_report("book --check press", "press/om has another edition's record.txt")
    main_host().run_function(() => io.remove("press/om/record.txt"))
    expect_no_report("book --check press", "press/om has no record.txt")
    main_host().run_function(() => io.rename("press/om", "press/art"))
    expect_no_report("book --check press", "press/art is the folder of no edition in book.txt")

    write_file("book/plants/amh/text.2.md", "")
    expect_no_report("book --check press", unlisted("plants/amh"))
  })
}

test "there's no report if a link stands in for an edition's folder" with scenarios {
  with_book(two_unit_book, () => {
    stage()
    main_host().run_function(() => {
      io.rename("press/om", "press/.om")
      file_details.make_symlink(".om", "press/om")
    })

    expect_no_report("book --check press", "press/om is a link in place of an edition's folder")
  })
}

test "a stray and a lost file are both reported, but not if a record is misplaced" with scenarios {
  sample = Sample {
    outline: "edition: am Amharic\nedition: om Afaan Oromo\nunit: plants\n",
    texts: ["plants/am/text.1.md"],
  }

  with_book(sample, () => {
    expect run_command("book --out press").stdout.ends_with("Staged: am\n")
    write_file("book/plants/text.2.note", "source: original\napproved: yes\n")
    main_host().run_function(() => io.remove("press/am/01-plants/answers.md"))
    expect run_command("book --check press") == CommandResult {
      exit_code: 1,
      stdout: """
        Amharic (am): not fit to print
          01-plants
            stray: text.2.note isn't the note of a revision of anything that book.txt lists
          01-plants/answers.md
            missing: it isn't in the folder

        Afaan Oromo (om): not staged

        Fit to print: 0 of 1

        """,
    }

    main_host().run_function(() => {
      io.make_folders("press/om")
      io.copy_file("press/am/record.txt", "press/om/record.txt")
    })

    expect_no_report("book --check press", "press/om has another edition's record.txt")
  })
}
