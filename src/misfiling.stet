// Refuses a book that has a folder or a note where book.txt has no place for one.
import io
import ./naming { is_hidden, is_misplaced_note }
import ./outline { Outline }

// What could be or hold a revision under the wrong name, which would make nothing stale.
pub type Misfiled =
  | folder(path: Text)  // book.txt doesn't list it.
  | note(path: Text)    // It's beside book.txt.

pub data Refusal { misfiled: List<Misfiled> }

// No name in a listing has a slash, but the prover has to be told.
spec fn is_visible_folder(entry: io.Entry) -> Bool {
  entry.stat.kind is :folder and not entry.name.starts_with(".") and not entry.name.has('/')
}

// The unit's folder was listed, and each folder in it was an edition's or had a `folder:` line.
spec fn had_only_listed_folders(listed: Outline, unit: Str) -> Bool {
  any io.Folder.list(_, path) returned entries {
    path == unit and every entry in entries {
      if is_visible_folder(entry) {
        listed.folders.has(entry.name)
          or any language in listed.languages { language.code == entry.name }
      }
    }
  }
}

// A folder beside book.txt is such a unit's, or else it's skipped.
spec fn is_in_place(listed: Outline, entry: io.Entry) -> Bool {
  if is_visible_folder(entry) {
    if listed.units.any(unit => unit.name == entry.name) {
      had_only_listed_folders(listed, entry.name)
    } else {
      listed.skipped.has(entry.name)
    }
  }
}

pub spec fn had_nothing_unlisted(listed: Outline) -> Bool {
  any io.Folder.list(_, path) returned entries {
    path == "" and every entry in entries { is_in_place(listed, entry) }
  }
}

fn unlisted_in_unit(book: io.Folder, listed: Outline, unit: Str) -> List<Misfiled> {
  claim if succeeds and result.is_empty() { had_only_listed_folders(listed, unit) }

  book.list(unit)
    .filter(entry => entry.stat.kind is :folder and not is_hidden(entry.name))
    .filter(entry => not outline.is_edition(listed.languages, entry.name))
    .filter(entry => not listed.folders.has(entry.name))
    .map(entry => Misfiled.folder("{unit}/{entry.name}"))
}

// Fails with all that's misfiled, or else returns the names beside book.txt that are ignored.
pub fn check_folders(book: io.Folder, listed: Outline) -> List<Text> {
  claim if succeeds { had_nothing_unlisted(listed) }

  var ignored = List<Text>(), misfiled = List<Misfiled>()
  entries = book.list()
  for at, entry in entries {
    invariant if misfiled.is_empty() {
      every i in 0..at { is_in_place(listed, entries[i]) }
    }

    if is_hidden(entry.name) { continue }
    match entry.stat.kind {
      :folder if listed.has_unit(entry.name) =>
        misfiled.append(unlisted_in_unit(book, listed, entry.name))
      :folder if not listed.skipped.has(entry.name) => misfiled.push(:folder(entry.name))
      :folder | :link => ignored.push(entry.name)
      _ if is_misplaced_note(entry.name) => misfiled.push(:note(entry.name))
      _ if entry.name == outline.file_name => {}
      else => ignored.push(entry.name)
    }
  }

  if not misfiled.is_empty() { fail Refusal { misfiled } }
  ignored
}
