import ./helpers { history_of, history_of_rows, id }
import ./model
import ./notes { Note }

// `changes` add to a unit that's translated from Amharic.
fn strays_with(changes: [Str]) -> List<Stray> {
  var lines: List<Str> = ["am/text.1 original", "om/text.1 am/text.1"]
  lines.extend(changes)
  misfiled(history_of(lines), ["am", "om", "ti"])
}

test "a folder that differs from an edition's only in case is a stray, with or without a note" {
  name = each("Am/text.1", "Am/text.2", "AM/leaf.1")
  expect strays_with(["{name} original {each("", "unclear", "deleted")}"])
    == [:lookalike(name, "am")]
  expect strays_with(["Ti/text.1 am/text.1"]) == [:lookalike("Ti/text.1", "ti")]
}

test "an accented letter looks alike however it was typed, but not like the bare letter" {
  expect looks_like("caf\u{e9}", each("cafe\u{301}", "CAF\u{c9}"))
  expect not looks_like("caf\u{e9}", each("caf\u{e9}", "cafe"))
}

test "two folders of sources that look alike are both strays" {
  expect strays_with(["en/text.1 original", "En/text.2 original"])
    == [:lookalike("en/text.1", "En"), :lookalike("En/text.2", "en")]
}

test "other folders may hold sources, and book.txt may list editions that look alike" {
  expect strays_with(["en/text.1 original", "en/text.2 original", "art/leaf.1 original"]).is_empty()
  expect misfiled(history_of(["am/text.1 original", "Am/text.1 am/text.1"]), ["am", "Am"])
    .is_empty()
}

test "a revision with nothing before it in an unlisted folder may follow another folder's" {
  // The last of these folders begins with a Cyrillic letter.
  name = "{each("amh", "ma", "Amharic", "\u{430}m")}/text.{each(2, 3)}"
  expect strays_with(["{name} original {each("", "unclear")}"]) is [:sequel(found, _)]
    and found == id(name)
}

test "a misfiled revision is still a stray once it has been revised or translated" {
  expect strays_with([
    "am/text.2 original",
    "amh/text.3 original",
    each("amh/text.4 original minor", "om/text.2 amh/text.3"),
  ]) == [:sequel(id("amh/text.3"), id("am/text.2"))]
}

test "a source may join the book at any revision, and so may an edition" {
  expect strays_with(["en/text.7 original", "am/text.1 en/text.{each(6, 7)}"]).is_empty()
  expect strays_with([each("art/leaf.3 original wordless", "ti/text.2 am/text.1")]).is_empty()
}

test "a revision that would fill a gap is a stray, even if the one before the gap is unclear" {
  expect strays_with(["am/text.1 original unclear", "amh/text.2 original", "am/text.3 original"])
    == [:sequel(id("amh/text.2"), id("am/text.1"))]
}

fn world_after(steps: [model.Step]) -> model.World {
  var world = model.World.new([:root, :leaf])
  for step in steps { world.apply(step) }
  world
}

test "no mishap in the editions makes a stray of the late source that they all come from" (
  steps: List<model.Step>,
) {
  rows = world_after(steps).rows
  late = 1 + (rows.map(row => row.name.number).max() else panic("a world has rows"))
  var made = history_of_rows(rows)
  for row in rows.filter(row => row.source is none) {
    source = id("en/{row.name.part.name}.{late}")
    made.put(source, :noted(Note { source: none, is_approved: true }, none))
    if made.get(id(row.name.path())) is some(:noted(note, file)) {
      made.put(id(row.name.path()), :noted(Note { ..note, source }, file))
    }
  }

  expect misfiled(made, ["am", "om", "ti"]) == []
}

test "misfiling a later revision gives a stray, or else lets nothing stale be used" (
  steps: List<model.Step>,
  choice: Size,
) {
  world = world_after(steps)
  later = world.rows.filter(row => {
    world.rows.any(other => other.name == model.Name { ..row.name, number: row.name.number - 1 })
  })

  if later.is_empty() { return }
  moved = later[choice % later.size].name
  wrong = id("amh/{moved.part.name}.{moved.number}")
  filed = history_of_rows(world.rows)
  var made = history_of_rows(world.rows.filter(row => row.name != moved))
  made.put(wrong, filed.get(id(moved.path())) else panic("it's one of the rows"))
  wrongly_usable = world.rows.filter(row => {
    found_at = if row.name == moved { wrong } else { id(row.name.path()) }
    made.trace(found_at).flaws.is_empty() and world.good_original(row.name) is none
  })

  expect wrongly_usable.is_empty() or not misfiled(made, ["am", "om", "ti"]).is_empty()
}
