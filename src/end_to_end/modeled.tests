// Compares what the command stages, and what a check then says, with the slow model.
import io
import server/scenarios { main_host, run_command, write_file }
import ../helpers { digest_of, with_checksum }
import ../main { Sample, files_in, with_book }
import ../model

type UnitName = water | plants | soil

// Somebody saves a revision in one of the book's units.
data Save { unit: UnitName, step: model.Step }

// A long list of random steps nearly always blocks everything.
type FewSaves = List<Save> where it.size <= 8

// The units aren't in alphabetical order, and two of them have drawings with the same names.
table drawings_of(unit: UnitName) -> List<model.Part> {
  :water  => [:root, :leaf]
  :plants => [:leaf, :root]
  :soil   => []
}

// This varies with every part of the name, so a copy that takes another file's extension shows.
fn extension_of(unit: UnitName, name: model.Name) -> Text {
  extensions: List<Text> = [".md", ".odt", ".svg.gz", ""]
  extensions[(Int(unit) + Int(name.language) + Int(name.part) + name.number) % extensions.size]
}

fn file_of(unit: UnitName, row: model.Row) -> Text {
  ending = if row.is_partial { ".part" } else { "" }
  "book/{unit.name}/{row.name.path()}{extension_of(unit, row.name)}{ending}"
}

// Each file holds its own unit and name.
fn write_unit(unit: UnitName, world: model.World) {
  for row in world.rows {
    path = "{unit.name}/{row.name.path()}"
    note = [
      "source: {row.source.map(source => source.path()) else "original"}",
      "approved: {if row.is_approved { "yes" } else { "no" }}",
      "change: {if row.is_minor { "minor" } else { "substantive" }}",
      "words: {if row.has_words { "yes" } else { "no" }}",
    ]

    if row.has_file {
      write_file(file_of(unit, row), if row.is_empty { "" } else { path })
    }

    if row.has_note { write_file("book/{path}.note", note.join("\n")) }
    if row.has_spare_note {
      ending = [".note.bak", ".note-old", ".md.NOTES"][(Int(unit) + row.name.number) % 3]
      write_file("book/{path}{ending}", note.join("\n"))
    }
  }
}

// `worlds` has one for each of the first few units.
fn write_units(worlds: [model.World]) {
  for at, world in worlds { write_unit(UnitName.all[at], world) }
}

fn outline_of(worlds: [model.World]) -> Text {
  var lines: List<Text> = ["edition: ti", "edition: am", "edition: om"]
  for at, world in worlds {
    lines.push("unit: {UnitName.all[at].name}")
    for name in world.kept { lines.push("keep: {name.path()}") }
    for part in world.drawings { lines.push("drawing: {part.name}") }
  }

  lines.join("\n")
}

// The lines of a record that follow a file's path.
fn recorded_chain(unit: UnitName, world: model.World, name: model.Name) -> Text {
  world.chain(name)
    .map(link => {
      digest = if world.has_bytes(link) { " {digest_of("{unit.name}/{link.path()}")}" } else { "" }
      "revision: {link.path()}{digest}\n"
    })
    .join("")
}

// Puts "blocked" in place of each run of the blockers that the model has no words for.
fn without_blockers(report: Str) -> List<Text> {
  var lines = List<Text>()
  for line in report.lines() {
    word = line.cut(':').0.trim()
    if word is not "stale" | "maybe stale" | "unapproved" | "unclear" | "missing" | "circular" {
      lines.push(line)
    } else if lines.last() != "    blocked" {
      lines.push("    blocked")
    }
  }

  lines
}

// The lines of a check's report about one unit of an edition that was staged from `earlier`.
fn modeled_findings(
  unit: UnitName,
  names: [model.Name],
  earlier: model.World,
  today: model.World,
  edited: [model.Name],
) -> List<Text> {
  folder = "  0{Int(unit) + 1}-{unit.name}"
  var lines = today.rival_originals().map(rivals => {
    listed = rivals.map(name => name.path()).join(", ")
    "    originals: more than one folder has an original ({listed})"
  })

  if not lines.is_empty() { lines.insert(0, folder) }
  for name in names.sorted_by(name => name.part.name) {
    findings = today.findings(earlier, edited, names[0], name)
    if not findings.is_empty() {
      lines.push("{folder}/{name.part.name}{extension_of(unit, name)}")
      lines.append(findings.map(finding => "    {finding}"))
    }
  }

  lines
}

// Checks the report on a folder that was staged from `earlier`, and that it changes no file.
fn expect_checked_as_modeled(
  earlier: [model.World],
  today: [model.World],
  edited: [(UnitName, model.Name)],
) {
  var expected = List<Text>(), staged_count = 0, fit_count = 0
  for language in [model.Language.ti, :am, :om] {
    title = "{language.name} ({language.name})"
    chapters = earlier.filter_map(world => world.edition(language))
    if chapters.size < earlier.size {
      expected.append(["{title}: not staged", ""])
      continue
    }

    var lines = List<Text>()
    for at, names in chapters {
      unit = UnitName.all[at]
      in_unit = edited.filter(change => change.0 == unit).map(change => change.1)
      lines.append(modeled_findings(unit, names, earlier[at], today[at], in_unit))
    }

    if earlier == today and edited.is_empty() { expect lines.is_empty() }
    is_fit = lines.all(line => not line.starts_with("    ") or line.contains("replacement:"))
    expected.push("{title}: {if is_fit { "fit" } else { "not fit" }} to print")
    expected.append(lines + [""])
    staged_count += 1
    if is_fit { fit_count += 1 }
  }

  files_before = main_host().edit_disk(disk => disk.files)
  outcome = run_command("book --check press")
  expect without_blockers(outcome.stdout)
    == expected + ["Fit to print: {fit_count} of {staged_count}"]
  expect outcome.exit_code == if fit_count == staged_count { 0 } else { 1 }
  expect main_host().edit_disk(disk => disk.files) == files_before
}

// Returns the places that the preview marks in a complete edition.
fn marked_as_kept(preview: Str, code: Str) -> List<Text> {
  (_, some(rest)) =
    preview.cut_text("{code} ({code}): complete\n") else panic("{code} isn't complete")
  rest.cut_text("\n\n").0
    .lines()
    .filter(line => line.ends_with(" (kept)"))
    .map(line => "{line.trim().cut(' ').0}")
}

// Checks every staged file's place and contents, the records, what's marked as kept, which units
// are said to block each edition, and that the folder is then fit to print.
fn expect_staged_as_modeled(worlds: [model.World]) {
  with_book(Sample { outline: outline_of(worlds) }, () => {
    write_units(worlds)
    outcome = run_command("book --out press")
    var expected = List<Text>(), exit_code = 0
    for language in model.Language.all {
      code = language.name
      var files = List<Text>(), blocked = List<Text>(), kept = List<Text>()
      var record = "edition: {code}\n\n"
      for at, world in worlds {
        unit = UnitName.all[at]
        names = world.edition(language) else {
          blocked.push("  {unit.name}")
          continue
        }

        for name in names {
          place = "0{at + 1}-{unit.name}/{name.part.name}{extension_of(unit, name)}"
          files.push("{code}/{place} = {unit.name}/{name.path()}")
          if name.language == language and world.kept.has(name) { kept.push(place) }
          record += "file: {place}\n{recorded_chain(unit, world, name)}\n"
        }
      }

      if blocked.is_empty() {
        expect outcome.stdout.contains("{code} ({code}): complete\n")
        expect marked_as_kept(outcome.stdout, code) == kept
        expected.append(files)
        expected.push("{code}/record.txt = {with_checksum(record)}")
      } else {
        (_, some(rest)) = outcome.stdout.cut_text("{code} ({code}): blocked\n")
          else panic("{code} isn't shown as blocked")

        report = rest.cut_text("\n\n").0
        expect report.lines().filter(line => not line.starts_with("    ")).join("\n")
          == blocked.join("\n")
        expect blocked.all(heading => report.contains("{heading}\n    "))
        exit_code = 1
      }
    }

    expect files_in("press") == expected.sorted()
    expect outcome.exit_code == exit_code
    if not expected.is_empty() { expect_checked_as_modeled(worlds, worlds, []) }
  })
}

fn finished_units() -> List<model.World> {
  UnitName.all.map(unit => model.World.new(drawings_of(unit)))
}

test "what's staged matches the model, and the rest have blockers" (
  last_unit: UnitName,
  saves: FewSaves,
) with scenarios {
  var worlds = finished_units()
  for save in saves {
    // A drawing that the unit doesn't list would be a stray, and those have their own tests.
    edit world = worlds[Int(save.unit)]
    if world.parts().has(save.step.part) { world.apply(save.step) }
  }

  expect_staged_as_modeled(worlds[..Int(last_unit) + 1])
}

test "one revision anywhere in a book of several units is staged as the model says" with scenarios {
  var worlds = finished_units()
  edit world = worlds[each(0..3)]
  part = each(model.Part.all)
  if world.parts().has(part) {
    language = each(model.Language.all)
    is_minor = each(false, true)
    world.apply(model.Step { ..model.plain_step(language, part, :am), is_minor })
  }

  expect_staged_as_modeled(worlds)
}

type FewKeeps = List<(UnitName, model.Keep)> where it.size <= 4

test "a book with keep lines is staged as the model says" (keeps: FewKeeps) with scenarios {
  var worlds = UnitName.all.map(unit => model.World.with_minor_revisions(drawings_of(unit)))
  for (unit, keep) in keeps {
    // A part that the unit lacks gets the book refused, which has its own test.
    edit world = worlds[Int(unit)]
    if world.parts().has(keep.part) { world.keep(keep) }
  }

  expect_staged_as_modeled(worlds)
}

// What happens to a unit after staging. `row` picks one of its revisions.
type Event = save(model.Step) | slip(row: u8, model.Slip) | rewrite(row: u8) | keep(model.Keep)
type FewEvents = List<(UnitName, Event)> where it.size <= 6

// Stages a book whose Amharic texts have a minor revision that nothing uses yet, and checks the
// folder after these events.
fn expect_events_checked_as_modeled(events: [(UnitName, Event)]) {
  var earlier = finished_units()
  for edit world in earlier {
    world.apply(model.Step { ..model.plain_step(:am, :text, :am), is_minor: true })
  }

  var today = copy earlier, edited = List<(UnitName, model.Name)>()
  for (unit, event) in events {
    edit world = today[Int(unit)]
    match event {
      :save(step) => if world.parts().has(step.part) { world.apply(step) }
      :keep(keep) => if world.parts().has(keep.part) { world.keep(keep) }
      :slip(row, slip) => world.slip(Int(row) % world.rows.size, slip)
      :rewrite(row) => edited.push((unit, world.rows[Int(row) % world.rows.size].name))
    }
  }

  with_book(Sample { outline: outline_of(earlier) }, () => {
    write_units(earlier)
    expect run_command("book --out press").exit_code == 0
    main_host().run_function(() => io.remove_tree("book"))
    write_file("book/book.txt", outline_of(today))
    write_units(today)
    for (unit, name) in edited {
      world = today[Int(unit)]
      if world.has_bytes(name) and world.rows.first_where(row => row.name == name) is some(row) {
        write_file(file_of(unit, row), "edited")
      }
    }

    expect_checked_as_modeled(earlier, today, edited)
  })
}

test "a check matches the model, whatever has happened to the book" (events: FewEvents)
    with scenarios {
  expect_events_checked_as_modeled(events)
}

test "one slip or edit in any of a unit's revisions is reported as the model says" with scenarios {
  row = u8(each(0..12))
  events = model.Slip.all.map(slip => Event.slip(row, slip)) + [Event.rewrite(row)]
  expect_events_checked_as_modeled([(:water, each(events))])
}

test "a revision that's kept after staging is reported as the model says" with scenarios {
  (language, part) =
    (each(model.Language.all), each(model.Part.text, model.Part.answers, model.Part.leaf))
  step = model.Step { ..model.plain_step(language, part, :am), is_minor: true, is_wordless: true }
  keep = model.Keep { language, part, age: each(-1..=1) }
  expect_events_checked_as_modeled([(:water, :save(step)), (:water, :keep(keep))])
}
