import ./history { History }
import ./notes { Note }
import ./revisions { Id }

pub fn id(name: Str) -> Id {
  (revisions.parse_name(name) else panic("{name} isn't a revision")).0
}

// Each line is a revision, its source, and any of the words draft, minor, wordless, deleted and
// unclear, as in "om/text.2 am/text.1 minor".
pub fn history_of(lines: [Str]) -> History {
  var made = History {}
  for line in lines {
    words = line.words().list()
    note = Note {
      source: if words[1] == "original" { none } else { id(words[1]) },
      is_approved: not words.has("draft"),
      is_minor: words.has("minor"),
      has_words: not words.has("wordless"),
    }

    file: Text? = if words.has("deleted") { none } else { "{words[0]}.md" }
    made.put(
      id(words[0]),
      if words.has("unclear") { :unclear("has no note") } else { :noted(note, file) },
    )
  }

  made
}
