// What --out copies, what it refuses, and what it leaves if something goes wrong.
import file_details
import io
import sim
import server/scenarios { CommandResult, main_host, run_command, write_file }
import ../main { add_revision, files_in, oromo_book, record_of, staged_amharic, with_book }

test "the complete editions are copied after the preview, and the book is left alone"
    with scenarios {
  with_book(oromo_book, () => {
    book_before = files_in("book")
    expect run_command("book --out press")
      == CommandResult { stdout: run_command("book").stdout + "Staged: am, om\n" }
    expect files_in("press")
      == staged_amharic() + [
        "om/01-plants/answers.md = plants/om/answers.1.md",
        "om/01-plants/leaf.svg = plants/am/leaf.1.svg",
        "om/01-plants/text.odt = plants/om/text.1.odt",
        record_of("om", [
          "text.odt om/text.1.odt am/text.1.md",
          "answers.md om/answers.1.md am/answers.1.md am/text.1.md",
          "leaf.svg am/leaf.1.svg",
        ]),
      ]

    expect files_in("book") == book_before
  })
}

test "nothing of a blocked edition is copied" with scenarios {
  with_book(oromo_book, () => {
    add_revision("plants/om/answers.1.md", "am/answers.1", approved: "no")
    expect run_command("book --out press").exit_code == 1
    expect files_in("press") == staged_amharic()

    add_revision("plants/am/text.2.md", "original")
    outcome = run_command("book --out later")
    expect outcome.exit_code == 1 and outcome.stdout.ends_with("0 of 2\nNothing was staged.\n")
    expect files_in("later").is_empty()
  })
}

fn out_exists(out: Str) -> Text {
  "editions: --out has to be a new folder: \"{out}\": it already exists\n"
}

test "staging refuses a folder that's in use, or inside the book" with scenarios {
  with_book(oromo_book, () => {
    write_file("press/cover.txt", "mine")
    outcome = run_command("book --out press")
    expect outcome.exit_code == 2
    expect outcome.stderr == out_exists("press")
    expect files_in("press") == ["cover.txt = mine"]
    expect run_command("book --out {each("book", "book/press")}") == CommandResult {
      exit_code: 2,
      stderr: "editions: --out can't be inside the book's folder\n",
    }

    expect files_in("book/press").is_empty()
  })
}

test "an empty folder is refused just when a full one is, and a new one in it is staged"
    with scenarios {
  with_book(oromo_book, () => {
    main_host().run_function(() => io.make_folders("press"))
    expect run_command("book --out press") == CommandResult {
      exit_code: 2,
      stdout: run_command("book").stdout,
      stderr: out_exists("press"),
    }

    expect files_in("press").is_empty()
    expect run_command("book --out press/first").exit_code == 0

    // With no complete edition, nothing is staged and nothing is refused.
    main_host().run_function(() => io.make_folders("empty"))
    add_revision("plants/am/text.2.md", "original")
    outcome = run_command("book --out {each("empty", "press")}")
    expect outcome.exit_code == 1 and outcome.stderr == ""
  })
}

test "a file that can't be read is named, and nothing is staged" with scenarios {
  with_book(oromo_book, () => {
    main_host().run_function(() => file_details.chmod("book/plants/om/text.1.odt", 0))
    outcome = run_command("book --out press")
    expect outcome.exit_code == 2
    expect outcome.stderr == "editions: book/plants/om/text.1.odt: access is denied\n"
    expect files_in("press").is_empty()
  })
}

test "a source that can't be read for the record is named too" with scenarios {
  with_book(oromo_book, () => {
    add_revision("plants/en/text.1.md", "original")
    add_revision("plants/am/text.1.md", "en/text.1")
    main_host().run_function(() => file_details.chmod("book/plants/en/text.1.md", 0))
    expect run_command("book").exit_code == 0
    outcome = run_command("book --out press")
    expect outcome.exit_code == 2
    expect outcome.stderr == "editions: book/plants/en/text.1.md: access is denied\n"
    expect files_in("press").is_empty()
  })
}

test "whatever fails, the editions are staged whole or not at all" with scenarios {
  with_book(oromo_book, () => scenarios.check_all_or_nothing("book --out press"))
}

// More than a run makes to stage `oromo_book`.
const file_operations = 300

test "whenever a file is emptied, it's staged as if before or after the run, or the run fails"
    with scenarios {
  // These are an edition's own file, a drawing that's copied twice, and a source that isn't copied.
  path = "book/plants/{each("om/text.1.odt", "am/leaf.1.svg", "en/text.1.md")}"
  operation = each(1..=file_operations)
  with_book(oromo_book, () => {
    add_revision("plants/en/text.1.md", "original")
    add_revision("plants/am/text.1.md", "en/text.1")
    if_later = (run_command("book --out whole"), files_in("whole"))
    (outcome, emptying) = sim.pause_at_file_operation(
      operation,
      1m,
      () => run_command("book --out press"),
      _ => write_file(path, ""),
    )

    if operation == file_operations { expect emptying is none }
    if outcome.exit_code == 2 {
      expect outcome.stderr.starts_with("editions: {path}") and files_in("press").is_empty()
    } else {
      if_earlier = (run_command("book --out emptied"), files_in("emptied"))
      expect [if_earlier, if_later].has((outcome, files_in("press")))
    }
  })
}

type Occupant = empty_folder | file | link_to_empty_folder | broken_link

// Fails if the name is taken.
fn occupy_press(occupant: Occupant) {
  match occupant {
    :empty_folder => file_details.make_folder("press", 0o2770)
    :file => io.save_new("press", "mine")
    :link_to_empty_folder => file_details.make_symlink("elsewhere", "press")
    :broken_link => file_details.make_symlink("nowhere", "press")
  }
}

test "whatever is at --out is left as it is, even if it's put there during the run" with scenarios {
  occupant = each(Occupant.all)
  operation = each(1..=file_operations)
  with_book(oromo_book, () => {
    main_host().run_function(() => io.make_folders("elsewhere"))
    (outcome, made) = sim.pause_at_file_operation(
      operation,
      1m,
      () => run_command("book --out press"),
      _ => main_host().run_function(() => {
        occupy_press(occupant) catch io.Error { reason: :exists, .. } { return none }
        some(file_details.metadata("press", follow: false))
      }),
    )

    if made is some(some(earlier)) {
      expect outcome.exit_code == 2 and outcome.stderr == out_exists("press")
      expect main_host().run_function(() => file_details.metadata("press", follow: false))
        == earlier
      expect files_in("press").is_empty() and files_in("elsewhere").is_empty()
    } else {
      expect outcome.exit_code == 0 and operation > 1
    }
  })
}

test "two runs at once act as if one ran after the other" with scenarios {
  second = each("book --out press", "book")
  with_book(oromo_book, () => scenarios.check_concurrent("book --out press", second, busy: [
    "busy",
  ]))
}
