// Reads one revision from all that's named for it, and says why if it's unclear.
import io
import ./fields
import ./history { Revision, Unclear }
import ./naming { role_of }
import ./notes
import ./revisions { Id }

pub spec fn is_named_for(path: Str, id: Id) -> Bool {
  revisions.parse_name(path) is some((named, _)) and named == id
}

// A revision's name marks its file as a note, a partial file or a backup.
spec fn is_marked(path: Str) -> Bool {
  name = path.lower_ascii()
  name.contains(".note")
    or name.ends_with(".part")
    or name.ends_with(".crdownload")
    or name.ends_with(".tmp")
    or name.ends_with(".bak")
}

// If the revision has a note, it was read from a note that's named for it, and its file is named
// for it too. Its source is one that its part can come from.
pub spec fn was_read_as(id: Id, revision: Revision) -> Bool {
  if revision is :noted(note, file) {
    (if file is :present(path) { is_named_for(path, id) and not is_marked(path) })
      and notes.is_fair_source(id.series.part, note.source)
      and any io.Folder.read(_, path, _) returned contents {
        is_named_for(path, id)
          and path.ends_with(notes.suffix)
          and notes.is_read_from(note, contents)
      }
  }
}

// If the revision has a file that could be staged, that was listed as having something in it.
pub spec fn has_no_empty_file(revision: Revision, entries: [io.Entry]) -> Bool {
  if revision is :noted(_, :present(path)) {
    any entry in entries { entry.name == path and entry.stat.size > 0 }
  }
}

// If the entry is a `.note` file of a text or a drawing, it was read. And if it has the line
// `source: original`, the revision counts as one, whatever else is in that note or beside it.
pub spec fn was_original_line_heeded(id: Id, is_original: Bool, entry: io.Entry) -> Bool {
  if id.series.part is not :answers and entry.stat.kind is :file and entry.name.ends_with(".note") {
    any io.Folder.read(_, path, _) returned contents {
      path == entry.name and if fields.says(contents, "source", "original") { is_original }
    }
  }
}

// Why a revision can't be trusted, such as "has no note".
type Doubt { problem: Text }

fn files_among(entries: [io.Entry]) -> List<io.Entry> {
  entries.filter(entry => role_of(entry) is :trusted_file | :partial_file)
}

fn paths_of(entries: [io.Entry]) -> List<Text> { entries.map(entry => entry.name) }

// Fails with a Doubt if the revision is unclear.
fn read_clear(folder: io.Folder, id: Id, entries: [io.Entry]) -> Revision {
  proved require every entry in entries { is_named_for(entry.name, id) }
  claim if succeeds {
    was_read_as(id, result) and has_no_empty_file(result, entries)
  }

  claim if succeeds {
    every entry in entries {
      was_original_line_heeded(id, result.counts_as_original(), entry)
    }
  }

  if entries.first_where(entry => role_of(entry) is :link_or_folder) is some(odd) {
    fail Doubt { problem: "has something that isn't a plain file ({odd.name})" }
  }

  files = files_among(entries)
  if files.size > 1 {
    fail Doubt { problem: "has more than one file ({paths_of(files).join(", ")})" }
  }

  note_files = entries.filter(entry => role_of(entry) is :note | :altered_note)
  if note_files.size > 1 {
    fail Doubt { problem: "has more than one note ({paths_of(note_files).join(", ")})" }
  }

  note_file = note_files.first() else fail Doubt { problem: "has no note" }
  if role_of(note_file) is :altered_note {
    fail Doubt { problem: "has a note whose name doesn't end in {notes.suffix} ({note_file.name})" }
  }

  contents = folder.read(note_file.name)
  note = notes.parse(id, contents) catch mistake {
    fail Doubt { problem: "has a mistake in its note ({mistake.describe()})" }
  }

  file = files.first() else {
    is_emptied = entries.any(entry => role_of(entry) is :empty_file)
    return :noted(note, if is_emptied { :empty } else { :deleted })
  }

  if role_of(file) is :partial_file {
    fail Doubt { problem: "has only a partial or backup file ({file.name})" }
  }

  :noted(note, :present(file.name))
}

// Whether any `.note` file of an unclear revision calls it an original. Answers never are one.
fn says_original(folder: io.Folder, id: Id, entries: [io.Entry]) -> Bool {
  if id.series.part is :answers { return false }

  var is_said = false
  for at, entry in entries {
    invariant every done in 0..at { was_original_line_heeded(id, is_said, entries[done]) }

    if role_of(entry) is :note and fields.has_line(folder.read(entry.name), "source", "original") {
      is_said = true
    }
  }

  is_said
}

// `entries` are all those that are named for this revision.
pub fn read_revision(folder: io.Folder, id: Id, entries: [io.Entry]) -> Revision {
  proved require every entry in entries { is_named_for(entry.name, id) }
  claim if succeeds {
    was_read_as(id, result) and has_no_empty_file(result, entries)
  }

  claim if succeeds {
    every entry in entries {
      was_original_line_heeded(id, result.counts_as_original(), entry)
    }
  }

  read_clear(folder, id, entries) catch Doubt(doubt) {
    :unclear(Unclear {
      problem: doubt.problem,
      files: paths_of(files_among(entries)),
      says_original: says_original(folder, id, entries),
    })
  }
}
