// Where each chosen file goes in its edition's folder.
import ./choosing { Pick }
import ./editions { Book, Chapter, Edition }
import ./outline
import ./revisions { Part }

// `from` is a path in the book's folder, and `to` is one in the edition's.
pub data Placement { pick: Pick, from: Text, to: Text }

// The rules, for the claims. They take a path apart, where the code puts one together.

// The file's name is the part's, with any extension.
spec fn is_file_for(file: [u8], part: Part) -> Bool {
  file.cut('.').0 == part.label() and not file.has('/')
}

// The folder's name is the unit's, after its place in the book.
spec fn is_folder_for(folder: [u8], index: Int, unit: Text) -> Bool {
  folder.cut('-') is (number, some(name)) and parsed_int(number) == index + 1 and name == unit
}

// `path` is NUMBER-UNIT/PART.EXTENSION.
pub spec fn is_place_for(path: [u8], index: Int, unit: Text, part: Part) -> Bool {
  path.cut('/') is (folder, some(file))
    and is_folder_for(folder, index, unit)
    and is_file_for(file, part)
}

// `to` is the place for a file of this chapter, within the edition's own folder.
pub spec fn belongs_at(edition: Edition, index: Int, pick: Pick, to: [u8]) -> Bool {
  edition.chapters.get(index) is some(chapter)
    and to.cut('/') is (code, some(rest))
    and code == edition.language.code
    and is_place_for(rest, index, chapter.unit, pick.id.series.part)
}

pub spec fn is_well_named(chapter: Chapter) -> Bool {
  outline.is_plain(chapter.unit) and every j, pick in chapter.files() {
    outline.is_plain(pick.id.series.part.label()) and every i in 0..j {
      chapter.files()[i].id.series.part.label() != pick.id.series.part.label()
    }
  }
}

pub spec fn are_well_named(complete: [Edition]) -> Bool {
  outline.are_named_apart(complete.map(edition => edition.language)) and every edition in complete {
    every chapter in edition.chapters { is_well_named(chapter) }
  }
}

// The editions get their names from book.txt.
pub proof fn names_carry_over(book: Book, complete: [Edition]) {
  require book.is_well_named(), book.yields(complete)
  claim are_well_named(complete)
}

// Which file of which chapter of which edition.
pub data Slot { edition: Int, chapter: Int, file: Int }

pub spec fn goes_to(complete: [Edition], slot: Slot, to: [u8]) -> Bool {
  complete.get(slot.edition) is some(edition)
    and edition.chapters.get(slot.chapter) is some(chapter)
    and chapter.files().get(slot.file) is some(pick)
    and belongs_at(edition, slot.chapter, pick, to)
}

// No staged file ever takes another's place.
pub proof fn places_differ(complete: [Edition], first: Slot, second: Slot, to: Text) {
  require are_well_named(complete), goes_to(complete, first, to), goes_to(complete, second, to)
  claim first == second
}

// The revision's number is dropped, so that a text can always refer to its drawing as leaf.svg.
fn staged_name(pick: Pick) -> Text {
  claim if outline.is_plain(pick.id.series.part.label()) {
    is_file_for(result, pick.id.series.part)
  }

  (_, extension) = revisions.parse_name(pick.file) else panic("a file is named for its revision")
  "{pick.id.series.part.label()}{extension}"
}

// The folders are numbered, and with the same number of digits, so they sort in the book's order.
fn folder_name(unit: Text, index: Int, unit_count: Int) -> Text {
  require 0 <= index < unit_count
  claim is_folder_for(result, index, unit)
  claim if outline.is_plain(unit) { not result.has('/') }

  digits = max("{unit_count}".size, 2)
  number = (index + 1).zero_pad(digits)
  "{number}-{unit}"
}

// The folder that one of the book's units would be staged in.
pub fn unit_folder(book: Book, index: Int) -> Text {
  folder_name(book.materials[index].unit.name, index, book.materials.size)
}

fn place(chapter: Chapter, folder: Str, pick: Pick) -> Placement {
  claim result.pick == pick and result.from == "{chapter.unit}/{pick.file}"
  claim if outline.is_plain(pick.id.series.part.label()) and not folder.has('/') {
    result.to.cut('/') is (first, some(file))
      and first == folder
      and is_file_for(file, pick.id.series.part)
  }

  Placement { pick, from: "{chapter.unit}/{pick.file}", to: "{folder}/{staged_name(pick)}" }
}

pub fn place_chapter(edition: Edition, index: Int) -> List<Placement> {
  require 0 <= index < edition.chapters.size
  spec unit = edition.chapters[index].unit
  claim result.map(placement => placement.pick) == edition.chapters[index].files()
  claim every placement in result {
    placement.from == "{unit}/{placement.pick.file}"
      and if outline.is_plain(unit) and outline.is_plain(placement.pick.id.series.part.label()) {
        is_place_for(placement.to, index, unit, placement.pick.id.series.part)
      }
  }

  chapter = edition.chapters[index]
  folder = folder_name(chapter.unit, index, edition.chapters.size)
  chapter.picks().map(pick => place(chapter, folder, pick))
}
