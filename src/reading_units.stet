// Lists one unit's folder, and sorts what's there into revisions, strays and what's ignored.
import io
import ./history { History }
import ./materials { Material }
import ./naming { is_hidden, is_misplaced_note }
import ./notes
import ./outline { Unit }
import ./reading_revisions {
  has_no_empty_file, is_named_for, read_revision, was_original_line_heeded, was_read_as,
}
import ./revisions { Id }

// Lists what's in the unit's folder and in its languages' folders, apart from those folders. A
// deeper folder stands for all that's in it, except for its notes.
fn list_unit(folder: io.Folder) -> List<io.Entry> {
  folder.walk(enter: below => not is_hidden(below)).filter(entry => {
    not is_hidden(entry.name) and match entry.name.count("/") {
      0 => entry.stat.kind is not :folder
      1 => true
      else => is_misplaced_note(entry.name)
    }
  })
}

// The revision that a path in the unit's folder is named for, if book.txt lists its part.
spec fn listed_revision(unit: Unit, path: Str) -> Id? {
  (id, _) = try revisions.parse_name(path)
  match id.series.part {
    :text | :answers => id
    :drawing(name) => if unit.drawings.has(name) { id } else { none }
  }
}

// The path's revision is in the history, and a note that has no such revision is a stray.
spec fn is_accounted_for(material: Material, path: Str) -> Bool {
  match listed_revision(material.unit, path) {
    some(id) => material.history.get(id) is not none
    none => not path.ends_with(notes.suffix) or not material.strays.is_empty()
  }
}

pub fn read_material(book: io.Folder, unit: Unit, edit ignored: List<Text>) -> Material {
  claim if succeeds {
    every id: Id {
      if result.history.get(id) is some(revision) { was_read_as(id, revision) }
    }
  }

  claim if succeeds {
    every id: Id {
      if result.history.get(id) is some(revision) {
        any list_unit(_) returned found { has_no_empty_file(revision, found) }
      }
    }
  }

  // Nothing that's found in the folder is overlooked, if it could make something stale.
  claim if succeeds {
    result.unit == unit and every list_unit(_) returned found {
      every entry in found { is_accounted_for(result, entry.name) }
    }
  }

  // No original is overlooked either, so none can free its rival.
  claim if succeeds {
    list_unit never called or any list_unit(_) returned found {
      every entry in found {
        if listed_revision(unit, entry.name) is some(id) {
          result.history.get(id) is some(revision)
            and was_original_line_heeded(id, revision.counts_as_original(), entry)
        }
      }
    }
  }

  var material = Material { unit, history: History {} }
  if book.stat(unit.name)?.kind is not some(:folder) { return material }

  folder = book.subfolder(unit.name)
  var by_revision = Map<Id, List<io.Entry>>()
  listing = list_unit(folder)
  for at, entry in listing {
    invariant every i in 0..at {
      match listed_revision(unit, listing[i].name) {
        some(id) => by_revision.get(id) is some(entries) and entries.has(listing[i])
        none => not is_misplaced_note(listing[i].name) or not material.strays.is_empty()
      }
    }

    invariant every id, entries in by_revision {
      every found in entries { is_named_for(found.name, id) and listing.has(found) }
    }

    if naming.revision_at(unit, entry.name) is some(id) {
      by_revision.get_or_insert(id, []).push(entry)
    } else if is_misplaced_note(entry.name) {
      material.strays.push(entry.name)
    } else {
      ignored.push("{unit.name}/{entry.name}")
    }
  }

  for id, entries in by_revision {
    invariant every done, _ in by_revision {
      _rest.has(done) or material.history.get(done) is not none
    }

    invariant every done: Id {
      if material.history.get(done) is some(revision) {
        was_read_as(done, revision) and has_no_empty_file(revision, listing)
      }
    }

    invariant every done, its_entries in by_revision {
      if material.history.get(done) is some(revision) {
        every entry in its_entries {
          was_original_line_heeded(done, revision.counts_as_original(), entry)
        }
      }
    }

    material.history.put(id, read_revision(folder, id, entries))
  }

  material
}
