// Puts the chosen files together as whole editions.
import ./choosing { Pair, Pick }
import ./history { History }
import ./outline { Language, Unit }
import ./strays { Stray }

// What was found for one unit. Any stray blocks it.
pub data Material { unit: Unit, history: History, strays: List<Stray> = [] }

pub data Book { languages: List<Language>, materials: List<Material> }

// One unit of one edition.
pub data Chapter { unit: Text, pair: Pair, drawings: List<Pick> }

// Only `assemble` makes one, so an edition with something missing can't be staged.
pub type Edition { pub readonly language: Language, pub readonly chapters: List<Chapter> }

pub fn Chapter.picks(self) -> List<Pick> { [@pair.text, @pair.answers] + @drawings }

pub spec fn is_complete(material: Material, language: Text, chapter: Chapter) -> Bool {
  chapter.unit == material.unit.name
    and material.strays.is_empty()
    and choosing.is_fit_pair(material.history, language, chapter.pair)
    and chapter.drawings.size == material.unit.drawings.size
    and every at, name in material.unit.drawings {
      choosing.is_fit_drawing(material.history, language, name, chapter.drawings[at])
    }
}

pub fn make_chapter(material: Material, language: Text) -> Chapter? {
  claim if result is some(chapter) { is_complete(material, language, chapter) }

  if not material.strays.is_empty() { return none }
  pair = try choosing.choose_pair(material.history, language)
  var drawings = List<Pick>()
  for name in material.unit.drawings {
    drawings.push(try choosing.choose_drawing(material.history, language, name))
  }

  Chapter { unit: material.unit.name, pair, drawings }
}

// Returns none if any unit is blocked.
pub fn assemble(book: Book, language: Language) -> Edition? {
  claim if result is some(edition) {
    edition.language == language
      and edition.chapters.size == book.materials.size
      and every at, material in book.materials {
        is_complete(material, language.code, edition.chapters[at])
      }
  }

  var chapters = List<Chapter>()
  for material in book.materials { chapters.push(try make_chapter(material, language.code)) }
  Edition { language, chapters }
}

pub fn assemble_complete(book: Book) -> List<Edition> {
  book.languages.filter_map(language => assemble(book, language))
}
