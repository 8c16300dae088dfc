// Reads a book's folder, in which each revision is UNIT/LANGUAGE/PART.NUMBER.EXTENSION.
import io
import ./editions { Book }
import ./materials { Material }
import ./misfiling
import ./outline
import ./reading_units { read_material }

// `ignored` has the paths that aren't part of the book, in case one was meant to be.
pub data Survey { book: Book, ignored: List<Text> }

// It has the history that was read for its unit, and the strays that were found there.
spec fn was_surveyed(material: Material) -> Bool {
  any read_material(_, _, _) returned found { identical(material, found) }
}

// Fails if book.txt has a mistake, something is misfiled, or the disk fails. Any other mistake only
// blocks what it touches.
pub fn survey(folder: io.Folder) -> Survey {
  // The book has the editions and the units that were read from book.txt, in the same order.
  claim if succeeds {
    any outline.parse(_) returned listed {
      result.book.languages == listed.languages
        and result.book.materials.size == listed.units.size
        and every at, unit in listed.units { result.book.materials[at].unit == unit }
    }
  }

  claim if succeeds {
    any outline.parse(_) returned listed { misfiling.had_nothing_unlisted(listed) }
  }

  claim if succeeds {
    result.book.is_well_named() and result.book.has_fair_sources()
  }

  claim if succeeds {
    every material in result.book.materials { was_surveyed(material) }
  }

  listed = outline.parse(folder.read(outline.file_name))
  var ignored = misfiling.check_folders(folder, listed), materials = List<Material>()
  for at, unit in listed.units {
    invariant materials.size == at and every i in 0..at { materials[i].unit == listed.units[i] }

    materials.push(read_material(folder, unit, edit ignored))
  }

  Survey { book: Book { languages: listed.languages, materials }, ignored }
}
