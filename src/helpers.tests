import codec
import sha256
import ./history { File, History, Revision, Unclear }
import ./model
import ./notes { Note }
import ./outline { Keeps }
import ./revisions { Id }

pub fn id(name: Str) -> Id {
  (revisions.parse_name(name) else panic("{name} isn't a revision")).0
}

pub fn keeps_of(names: [Str]) -> Keeps { Map.of(names, name => (id(name).series, id(name).number)) }

pub fn unclear(problem: Str, files: [Text] = [], says_original: Bool = false) -> Revision {
  :unclear(Unclear { problem, files, says_original })
}

// Each line is a revision, its source, and any of the words draft, minor, wordless, deleted,
// empty and unclear, as in "om/text.2 am/text.1 minor". An unclear one has no note, unless the line
// also says noted.
pub fn history_of(lines: [Str]) -> History {
  var made = History {}
  for line in lines {
    words = line.words().list()
    note = Note {
      source: if words[1] == "original" { none } else { id(words[1]) },
      is_approved: not words.has("draft"),
      is_minor: words.has("minor"),
      has_words: not words.has("wordless"),
    }

    var file = File.present("{words[0]}.md")
    if words.has("deleted") { file = :deleted }
    if words.has("empty") { file = :empty }
    made.put(
      id(words[0]),
      if words.has("unclear") {
        problem = if words.has("noted") { "has more than one note" } else { "has no note" }
        says_original = words.has("noted") and note.source is none
        unclear(problem, ["{words[0]}.md"], says_original)
      } else {
        :noted(note, file)
      },
    )
  }

  made
}

pub fn history_of_rows(rows: [model.Row]) -> History {
  lines = rows.map(row => {
    var line = "{row.name.path()} {row.source.map(source => source.path()) else "original"}"
    if not row.is_approved { line += " draft" }
    if row.is_minor { line += " minor" }
    if not row.has_words { line += " wordless" }
    if not row.has_file { line += " deleted" }
    if row.is_empty { line += " empty" }
    if not row.is_clear() { line += " unclear" }
    if row.has_note { line += " noted" }
    line
  })

  history_of(lines.map(line => line[..]))
}

pub fn digest_of(contents: Str) -> Text { codec.hex(sha256.sha256(contents)) }

// Ends the text of a record.
pub fn with_checksum(body: Str) -> Text { "{body}checksum: {digest_of(body)}\n" }
