// What it means to be fit to print, for the claims. Nothing here is run.
import ./editions { Book }
import ./hashing { Digests }
import ./history { History }
import ./inspecting { Staged }
import ./layout
import ./materials { Material }
import ./records { Entry, Link, Place, Record }
import ./revisions { Id, Part }

pub spec fn is_unaltered(staged: Staged) -> Bool {
  every _, entry in staged.record.entries { staged.digests.get(entry.path) == entry.digest }
}

pub spec fn has_nothing_extra(staged: Staged) -> Bool {
  every path, kind in staged.kinds {
    kind is :folder
      or path == "record.txt"
      or any _, entry in staged.record.entries { entry.path == path }
  }
}

pub spec fn has_part(material: Material, part: Part) -> Bool {
  match part {
    :text | :answers => true
    :drawing(name) => material.unit.drawings.has(name)
  }
}

pub spec fn is_place_in(book: Book, index: Int, place: Place) -> Bool {
  book.materials.get(index) is some(material)
    and place.folder == layout.unit_folder(book, index)
    and has_part(material, place.part)
}

pub spec fn is_asked_for(book: Book, place: Place) -> Bool {
  any index in 0..book.materials.size { is_place_in(book, index, place) }
}

pub spec fn has_nothing_dropped(book: Book, record: Record) -> Bool {
  every place, _ in record.entries { is_asked_for(book, place) }
}

// If the revision had a file then and has any now, one of them has the same digest.
pub spec fn is_unedited(material: Material, link: Link, in_book: Digests) -> Bool {
  if link.digest is some(digest) and not material.paths_of(link.id).is_empty() {
    any path in material.paths_of(link.id) { in_book.get(path) == digest }
  }
}

pub spec fn have_same_original(history: History, first: Id, second: Id) -> Bool {
  any original: Id {
    history.goes_back_to(first, original) and history.goes_back_to(second, original)
  }
}

// The entry's revision meets the rules for staging, whether or not the book still has its file.
pub spec fn meets_rules(history: History, record: Record, entry: Entry) -> Bool {
  history.has_sound_chain(entry.id)
    and (if entry.id.series.language != record.code {
      history.note_of(entry.id.series, entry.id.number) is some(note)
        and not note.has_words
        and history.is_bare_everywhere(entry.id.series.part)
    })
    and if entry.id.series.part is :answers
        and record.entries.get(Place { ..entry.place(), part: :text }) is some(text)
        and history.has_sound_chain(text.id) {
          have_same_original(history, text.id, entry.id)
        }
}

pub spec fn is_filled(material: Material, record: Record, place: Place, in_book: Digests) -> Bool {
  record.entries.get(place) is some(entry)
    and meets_rules(material.history, record, entry)
    and is_unedited(material, Link { id: entry.id, digest: entry.digest }, in_book)
    and every link in entry.sources { is_unedited(material, link, in_book) }
}

pub spec fn has_unit(material: Material, record: Record, folder: Text, in_book: Digests) -> Bool {
  material.is_in_order() and every place: Place {
    if place.folder == folder and has_part(material, place.part) {
      is_filled(material, record, place, in_book)
    }
  }
}

pub spec fn is_fit_to_print(book: Book, staged: Staged, in_book: Digests) -> Bool {
  is_unaltered(staged)
    and has_nothing_extra(staged)
    and has_nothing_dropped(book, staged.record)
    and every index, material in book.materials {
      has_unit(material, staged.record, layout.unit_folder(book, index), in_book)
    }
}

// The record has this revision in the unit's folder, and nothing along its chain has been edited.
pub spec fn has_copy(
  material: Material,
  record: Record,
  folder: Text,
  id: Id,
  in_book: Digests,
) -> Bool {
  record.entries.get(Place { folder, part: id.series.part }) is some(entry)
    and entry.id == id
    and is_unedited(material, Link { id: entry.id, digest: entry.digest }, in_book)
    and every link in entry.sources { is_unedited(material, link, in_book) }
}

pub spec fn has_chosen(record: Record, folder: Text, chosen: [Id]) -> Bool {
  every id in chosen {
    record.entries.get(Place { folder, part: id.series.part }) is some(entry) and entry.id == id
  }
}

// The record has the very revisions that would be staged for the unit today.
pub spec fn has_fresh_unit(
  material: Material,
  record: Record,
  folder: Text,
  in_book: Digests,
) -> Bool {
  editions.make_chapter(material, record.code) is some(chapter)
    and every pick in chapter.files() { has_copy(material, record, folder, pick.id, in_book) }
}

pub spec fn is_freshly_staged(book: Book, staged: Staged, in_book: Digests) -> Bool {
  is_unaltered(staged)
    and has_nothing_extra(staged)
    and has_nothing_dropped(book, staged.record)
    and every index, material in book.materials {
      has_fresh_unit(material, staged.record, layout.unit_folder(book, index), in_book)
    }
}

// A check asks nothing of a revision that staging doesn't.
pub proof fn staging_meets_rules(
  material: Material,
  record: Record,
  place: Place,
  in_book: Digests,
) {
  require has_fresh_unit(material, record, place.folder, in_book), has_part(material, place.part)
  claim is_filled(material, record, place, in_book)

  chapter = editions.make_chapter(material, record.code) else return
  prove material.history.goes_back_to(chapter.pair.text.id, chapter.pair.text.original)

  if place.part is :drawing(name) and material.unit.drawings.find(name) is some(at) {
    prove material.history.goes_back_to(chapter.drawings[at].id, chapter.drawings[at].original)
  }
}
