// What a file in the book counts as, going by its name and its listing. Nothing is read here.
import io
import ./notes
import ./outline { Unit }
import ./revisions { Id }

// What something that's named for a revision is to that revision.
pub type Role =
  | link_or_folder  // or anything else that isn't a plain file
  | note            // Only these are read.
  | altered_note    // It's named like text.1.NOTE, text.1.note.bak or text.1.note-old.
  | empty_file      // It counts as deleted, but with no note it still shows there's a revision.
  | partial_file    // It's named as a download that isn't finished, or as a backup.
  | trusted_file    // Only these are staged.

const partial_suffixes: List<Text> = [".part", ".crdownload", ".tmp", ".bak"]

pub fn is_hidden(path: Str) -> Bool { path.starts_with(".") or path.contains("/.") }

// Returns the revision that this path in the unit's folder is named for.
pub fn revision_at(unit: Unit, path: Str) -> Id? {
  (id, _) = try revisions.parse_name(path)
  if id.series.part is :drawing(name) and not unit.drawings.has(name) { return none }
  id
}

// The entry is named for a revision.
pub fn role_of(entry: io.Entry) -> Role {
  if entry.stat.kind is not :file { return :link_or_folder }
  if entry.name.ends_with(notes.suffix) { return :note }

  name = entry.name.lower_ascii()
  if name.contains(notes.suffix) { return :altered_note }
  if entry.stat.size <= 0 { return :empty_file }
  if partial_suffixes.any(suffix => name.ends_with(suffix)) { :partial_file } else { :trusted_file }
}

// Whether a path that's named for no revision is a note all the same. TEXT.2.NOTE and
// text2.note.bak are, but there an ending that only begins with the word isn't, as in
// meeting.notes.
pub fn is_misplaced_note(path: Str) -> Bool {
  if path.ends_with(notes.suffix) { return true }

  file = (path.cut_last('/').1 else path).lower_ascii()
  file.ends_with(notes.suffix) or file.contains("{notes.suffix}.")
}
