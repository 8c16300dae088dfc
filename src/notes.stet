// The note beside each file, which names its source and says whether it's approved.
import ./fields { Field, Mistake }
import ./revisions { Id, Part }

// What a note leaves out is taken to be whatever lets less be staged.
pub data Note {
  source: Id?,  // none for an original
  is_approved: Bool,
  is_minor: Bool = false,  // it says what the revision before it said
  has_words: Bool = true,
}

pub const suffix = ".note"

// Whether the value of a `source:` line stands for this source.
spec fn names(value: Str, source: Id?) -> Bool {
  match source {
    none => value == "original"
    some(id) => revisions.parse_name(value) is some((named, _)) and named == id
  }
}

// `note` is approved, minor or without words just where the file says so, and has the source that
// the file names.
pub spec fn is_read_from(note: Note, contents: [u8]) -> Bool {
  note.is_approved == fields.says_only(contents, "approved", "yes")
    and note.is_minor == fields.says_only(contents, "change", "minor")
    and note.has_words == not fields.says_only(contents, "words", "no")
    and (any value: Text { fields.says(contents, "source", value) })
    and every value: Text {
      if fields.says(contents, "source", value) { names(value, note.source) }
    }
}

// Answers always lead back to a text, and nothing else is made from another part.
pub spec fn is_fair_source(part: Part, source: Id?) -> Bool {
  id = source else return part is not :answers
  if part is :answers { id.series.part is :answers | :text } else { id.series.part == part }
}

fn may_come_from(part: Part, source: Part) -> Bool {
  source == part or (part is :answers and source is :text)
}

fn parse_source(id: Id, field: Field) -> Id? {
  claim if succeeds {
    names(field.value, result) and is_fair_source(id.series.part, result)
  }

  part = id.series.part
  if field.value == "original" {
    // Answers have to lead back to their unit's text, so they're never an original.
    if part is not :answers { return none }
    fail field.mistake("answers have to name the text or the answers that they were made from")
  }

  (source, _) = revisions.parse_name(field.value)
    else fail field.mistake("source has to be original, or a revision such as am/text.1")

  if source.series == id.series {
    fail field.mistake("source has to be what it was made from, and not another revision of itself")
  }

  if not may_come_from(part, source.series.part) {
    fail field.mistake("{part.label()} can't be made from {source.series.part.label()}")
  }

  source
}

// Returns true for the first word, and false for the second.
fn parse_choice(field: Field, first: Str, second: Str) -> Bool {
  if field.value != first and field.value != second {
    fail field.mistake("{field.key} has to be {first} or {second}")
  }

  field.value == first
}

// Reads the note of the revision `id`.
pub fn parse(id: Id, contents: [u8]) -> Note {
  claim if succeeds { is_read_from(result, contents) }
  claim if succeeds { is_fair_source(id.series.part, result.source) }
  claim if succeeds and not result.has_words { id.series.part is :drawing(_) }

  var note = Note { source: none, is_approved: false }, keys = Set<Text>()
  given = fields.parse(contents)
  for at, field in given {
    invariant every key: Text {
      keys.has(key) == any i in 0..at { given[i].key == key }
    }

    invariant every j in 0..at {
      every i in 0..j { given[i].key != given[j].key }
    }

    invariant note.is_approved == fields.has(given[..at], "approved", "yes")
    invariant note.is_minor == fields.has(given[..at], "change", "minor")
    invariant note.has_words == not fields.has(given[..at], "words", "no")
    invariant every i in 0..at {
      if given[i].key == "source" {
        names(given[i].value, note.source) and is_fair_source(id.series.part, note.source)
      }
    }

    if keys.has(field.key) { fail field.mistake("{field.key} is given twice") }
    keys.add(field.key)
    match field.key {
      "source" => note.source = parse_source(id, field)
      "approved" => note.is_approved = parse_choice(field, "yes", "no")
      "change" => note.is_minor = parse_choice(field, "minor", "substantive")
      "words" => note.has_words = parse_choice(field, "yes", "no")
      else => {
        fail field.mistake("expected source, approved, change or words, but found \"{field.key}\"")
      }
    }

    if not note.has_words and id.series.part is not :drawing(_) {
      fail field.mistake("only a drawing can be without words")
    }
  }

  // No key is given twice, so whatever a line says for a key is all that's said for it.
  prove fields.says(contents, "approved", "yes") == fields.says_only(contents, "approved", "yes")
  prove fields.says(contents, "change", "minor") == fields.says_only(contents, "change", "minor")
  prove fields.says(contents, "words", "no") == fields.says_only(contents, "words", "no")

  for key in ["source", "approved"] {
    if not keys.has(key) { fail Mistake { message: "it has no `{key}:` line" } }
  }

  prove given.first_where(field => field.key == "source") is some(field)
    and fields.says(contents, "source", field.value)

  note
}
