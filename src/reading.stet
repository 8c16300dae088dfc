// Reads a book's folder, in which each revision is UNIT/LANGUAGE/PART.NUMBER.EXTENSION.
import io
import ./editions { Book, Material }
import ./history { History, Revision }
import ./notes
import ./outline { Unit }
import ./revisions { Id }
import ./strays

// `ignored` has the paths that aren't part of the book, in case one was meant to be.
pub data Survey { book: Book, ignored: List<Text> }

fn is_hidden(path: Str) -> Bool { path.starts_with(".") or path.contains("/.") }

fn is_note(entry: io.Entry) -> Bool { entry.name.ends_with(notes.suffix) }

// Returns the revision that this path in the unit's folder belongs to.
fn revision_at(unit: Unit, path: Str) -> Id? {
  (id, _) = try revisions.parse_name(path)
  if id.series.part is :drawing(name) and not unit.drawings.has(name) { return none }
  id
}

// `entries` are all those that are named for this revision.
fn read_revision(folder: io.Folder, id: Id, entries: [io.Entry]) -> Revision {
  if entries.first_where(entry => entry.stat.kind is not :file) is some(odd) {
    return :unclear("has something that isn't a plain file ({odd.name})")
  }

  files = entries.filter(entry => not is_note(entry)).map(entry => entry.name)
  note_files = entries.filter(is_note).map(entry => entry.name)
  if files.size > 1 {
    return :unclear("has more than one file ({files.join(", ")})")
  }

  if note_files.size > 1 {
    return :unclear("has more than one note ({note_files.join(", ")})")
  }

  note_file = note_files.first() else return :unclear("has no note")
  contents = folder.read(note_file)
  note = notes.parse(id, contents) catch mistake {
    return :unclear("has a mistake in its note ({mistake.describe()})")
  }

  :noted(note, files.first())
}

fn read_material(book: io.Folder, unit: Unit, edit ignored: List<Text>) -> Material {
  var material = Material { unit, history: History {} }
  if book.stat(unit.name)?.kind is not some(:folder) { return material }

  folder = book.subfolder(unit.name)
  var by_revision = Map<Id, List<io.Entry>>()
  for entry in folder.walk(enter: below => not is_hidden(below) and not below.has('/')) {
    is_language_folder = entry.stat.kind is :folder and not entry.name.has('/')
    if is_hidden(entry.name) or is_language_folder { continue }
    if revision_at(unit, entry.name) is some(id) {
      by_revision.get_or_insert(id, []).push(entry)
    } else if is_note(entry) {
      material.strays.push(:note(entry.name))
    } else {
      ignored.push("{unit.name}/{entry.name}")
    }
  }

  for id, entries in by_revision { material.history.put(id, read_revision(folder, id, entries)) }
  material
}

// Fails if book.txt has a mistake, or the disk does. Any other mistake only blocks what it touches.
pub fn survey(folder: io.Folder) -> Survey {
  contents = outline.parse(folder.read(outline.file_name))
  var ignored = List<Text>(), materials = List<Material>(), unlisted = List<Text>()
  for entry in folder.list() {
    if is_hidden(entry.name) or entry.stat.kind is :file { continue }
    is_unit = entry.stat.kind is :folder and contents.units.any(unit => unit.name == entry.name)
    if is_unit { continue }
    ignored.push(entry.name)
    if entry.stat.kind is :folder { unlisted.push(entry.name) }
  }

  codes = contents.languages.map(language => language.code)
  for unit in contents.units {
    var material = read_material(folder, unit, edit ignored)
    material.strays.append(strays.misfiled(material.history, codes))
    for name in unlisted {
      if strays.looks_like(name, unit.name) {
        material.strays.push(:lookalike("{name}/", unit.name))
      }
    }

    materials.push(material)
  }

  Survey { book: Book { languages: contents.languages, materials }, ignored }
}
