import ./explaining
import ./helpers { history_of }
import ./model
import ./outline { Unit }

const amharic = Language { code: "am", name: "Amharic" }

fn finished_unit(name: Str) -> Material {
  Material {
    unit: Unit { name, drawings: ["root", "leaf"] },
    history: history_of([
      "am/text.1 original",
      "am/answers.1 am/text.1",
      "am/leaf.1 original",
      "art/root.1 original wordless",
    ]),
  }
}

fn finished_book() -> Book {
  Book { languages: [amharic], materials: [finished_unit("plants"), finished_unit("food")] }
}

test "an edition has every unit and drawing, in the book's order" {
  edition = assemble(finished_book(), amharic) else panic("the edition is blocked")
  expect edition.chapters.map(chapter => chapter.unit) == ["plants", "food"]
  expect edition.chapters[1].picks().map(pick => pick.file)
    == ["am/text.1.md", "am/answers.1.md", "art/root.1.md", "am/leaf.1.md"]
}

test "one blocked unit blocks the edition" {
  var book = finished_book()
  edit material = book.materials[each(0, 1)]
  match each(0..3) {
    0 => material.unit.drawings.push("flower")
    1 => material.strays.push("am/txet.2.md.note")
    else => material.history.put(helpers.id("am/answers.1"), helpers.unclear("has no note"))
  }

  expect assemble(book, amharic) is none
}

fn material_of(world: model.World) -> Material {
  kept = world.kept.map(name => name.path())
  Material {
    unit: Unit {
      name: "plants",
      drawings: world.drawings.map(part => part.name),
      keeps: helpers.keeps_of(kept.map(name => name[..])),
    },
    history: helpers.history_of_rows(world.rows),
  }
}

test "after each step, every language's files match the model's" (steps: List<model.Step>) {
  var world = model.World.new([:root, :leaf])
  for step in steps {
    world.apply(step)
    material = material_of(world)
    expect material.rival_originals().map(ids => ids.map(id => id.label()))
      == world.rival_originals().map(names => names.map(name => name.path()))

    for language in model.Language.all {
      chapter = make_chapter(material, language.name)
      expect chapter.map(made => made.picks().map(pick => pick.id.label()))
        == world.edition(language).map(names => names.map(name => name.path()))
      expect explaining.blockers(material, language.name).is_empty() == (chapter is not none)
    }
  }
}

fn chosen_in(world: model.World, language: model.Language) -> List<Text>? {
  chapter = try make_chapter(material_of(world), language.name)
  chapter.picks().map(pick => pick.id.label())
}

// Compares each edition with the model's. It also has to have all that's kept for it, and be the
// same without the other editions' keep lines.
fn expect_kept_as_modeled(world: model.World) {
  material = material_of(world)
  for language in model.Language.all {
    chosen = chosen_in(world, language)
    expect chosen == world.edition(language).map(names => names.map(name => name.path()))
    expect explaining.blockers(material, language.name).is_empty() == (chosen is not none)

    own = world.kept.filter(name => name.language == language)
    if chosen is some(labels) { expect own.all(name => labels.has(name.path())) }
    expect chosen == chosen_in(model.World { ..world, kept: own }, language)
  }
}

test "as revisions are saved and kept, every language's files match the model's" (
  steps: List<(model.Step, model.Keep?)>,
) {
  var world = model.World.with_minor_revisions([:root, :leaf])
  for (step, keep) in steps {
    if keep is some(line) { world.keep(line) }
    expect_kept_as_modeled(world)
    world.apply(step)
    expect_kept_as_modeled(world)
  }
}

test "any two keep lines are followed as the model says" {
  var world = model.World.with_minor_revisions([:leaf])
  for _ in 0..2 {
    world.keep(model.Keep {
      language: each(model.Language.all),
      part: each(world.parts()),
      age: each(-1..=1),
    })
  }

  expect_kept_as_modeled(world)
}

test "after each step, the complete editions all go back to the same folders' originals" (
  steps: List<model.Step>,
) {
  var world = model.World.new([:root, :leaf])
  for step in steps {
    world.apply(step)
    material = material_of(world)
    origins = model.Language.all
      .filter_map(language => make_chapter(material, language.name))
      .map(chapter => chapter.picks().map(pick => pick.original.series))

    expect origins.all(found => found == origins[0])
  }
}
