// Puts the chosen files together as whole editions.
import ./choosing { Pair, Pick }
import ./materials { Material }
import ./outline { Language }
import ./revisions { Id }

pub data Book { languages: List<Language>, materials: List<Material> }

// One unit of one edition.
pub data Chapter { unit: Text, pair: Pair, drawings: List<Pick> }

// Only `assemble` makes one, so an edition with something missing can't be staged.
pub type Edition { pub readonly language: Language, pub readonly chapters: List<Chapter> }

pub spec fn Chapter.files(self) -> [Pick] { [@pair.text, @pair.answers] + @drawings }

pub fn Chapter.picks(self) -> List<Pick> {
  claim result == @files()

  [@pair.text, @pair.answers] + @drawings
}

pub spec fn is_complete(material: Material, language: Text, chapter: Chapter) -> Bool {
  chapter.unit == material.unit.name
    and material.is_in_order()
    and choosing.is_fit_pair(material, language, chapter.pair)
    and chapter.drawings.size == material.unit.drawings.size
    and every at, name in material.unit.drawings {
      choosing.is_fit_drawing(material, language, name, chapter.drawings[at])
    }
}

// No other files that could have been used should have come before the chapter's.
pub spec fn is_best(material: Material, language: Text, chapter: Chapter) -> Bool {
  (every other: Pair {
    if choosing.is_fit_pair(material, language, other) { choosing.is_as_new(chapter.pair, other) }
  })
    and every at, name in material.unit.drawings {
      every other: Pick {
        if choosing.is_fit_drawing(material, language, name, other) {
          at < chapter.drawings.size
            and choosing.is_as_good(language, chapter.drawings[at].id, other.id)
        }
      }
    }
}

// The unit has files that would complete it, whichever of them is chosen.
pub spec fn can_be_completed(material: Material, language: Text) -> Bool {
  material.is_in_order()
    and (any pair: Pair { choosing.is_fit_pair(material, language, pair) })
    and every name in material.unit.drawings {
      any pick: Pick { choosing.is_fit_drawing(material, language, name, pick) }
    }
}

pub spec fn Book.is_well_named(self) -> Bool {
  outline.are_named_apart(@languages)
    and every material in @materials { material.unit.is_well_named() }
}

pub spec fn Book.has_fair_sources(self) -> Bool {
  every material in @materials { material.history.has_fair_sources() }
}

pub spec fn Book.is_ready_in(self, language: Language) -> Bool {
  every material in @materials { can_be_completed(material, language.code) }
}

pub spec fn Book.has_edition(self, edition: Edition) -> Bool {
  edition.chapters.size == @materials.size and every at, material in @materials {
    is_complete(material, edition.language.code, edition.chapters[at])
      and is_best(material, edition.language.code, edition.chapters[at])
  }
}

// `complete` has an edition for just those languages that can have one, in book.txt's order.
pub spec fn Book.yields(self, complete: [Edition]) -> Bool {
  complete.map(edition => edition.language) == @languages.filter(language => @is_ready_in(language))
    and every edition in complete { @has_edition(edition) }
}

pub fn make_chapter(material: Material, language: Text) -> Chapter? {
  claim if result is some(chapter) { is_complete(material, language, chapter) }
  claim if result is some(chapter) { is_best(material, language, chapter) }
  claim (result is not none) == can_be_completed(material, language)

  if not material.strays.is_empty() or not material.rival_originals().is_empty() { return none }
  pair = try choosing.choose_pair(material, language)
  var drawings = List<Pick>()
  for name in material.unit.drawings {
    drawings.push(try choosing.choose_drawing(material, language, name))
  }

  Chapter { unit: material.unit.name, pair, drawings }
}

// Returns none if any unit is blocked.
pub fn assemble(book: Book, language: Language) -> Edition? {
  claim if result is some(edition) { edition.language == language and book.has_edition(edition) }
  claim (result is not none) == book.is_ready_in(language)

  var chapters = List<Chapter>()
  for material in book.materials { chapters.push(try make_chapter(material, language.code)) }
  Edition { language, chapters }
}

pub fn assemble_complete(book: Book) -> List<Edition> {
  claim book.yields(result)

  book.languages.filter_map(language => assemble(book, language))
}

// In any two complete editions, each of a unit's files goes back to the same folder's original.
pub proof fn editions_share_originals(
  book: Book,
  first: Edition,
  second: Edition,
  unit: Int,
  file: Int,
) {
  require book.has_fair_sources(), book.has_edition(first), book.has_edition(second)
  require 0 <= unit < book.materials.size, 0 <= file < first.chapters[unit].files().size
  claim first.chapters[unit].files()[file].original.series
    == second.chapters[unit].files()[file].original.series

  history = book.materials[unit].history
  one = first.chapters[unit]
  other = second.chapters[unit]
  choosing.origins_agree(history, one.pair.text, other.pair.text)
  if file >= 2 {
    choosing.origins_agree(history, one.drawings[file - 2], other.drawings[file - 2])
  }
}

// An edition has each revision that's kept for it, and no other file for that part.
pub proof fn editions_have_what_is_kept(book: Book, edition: Edition, unit: Int, kept: Id) {
  require book.has_edition(edition), 0 <= unit < book.materials.size
  require kept.series.language == edition.language.code
  require book.materials[unit].unit.keeps.get(kept.series) == kept.number
  claim every pick in edition.chapters[unit].files() {
    if pick.id.series.part == kept.series.part { pick.id == kept }
  }

  claim if book.materials[unit].parts().has(kept.series.part) {
    any pick in edition.chapters[unit].files() { pick.id == kept }
  }
}
