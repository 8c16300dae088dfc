// The note beside each file, which names its source and says whether it's approved.
import ./fields { Field, Mistake }
import ./revisions { Id, Part }

// What a note leaves out is taken to be whatever lets less be staged.
pub data Note {
  source: Id?,  // none for an original
  is_approved: Bool,
  is_minor: Bool = false,  // it says what the revision before it said
  has_words: Bool = true,
}

pub const suffix = ".note"

fn may_come_from(part: Part, source: Part) -> Bool {
  source == part or (part is :answers and source is :text)
}

fn parse_source(id: Id, field: Field) -> Id? {
  part = id.series.part
  if field.value == "original" {
    // Answers have to lead back to their unit's text, so they're never an original.
    if part is not :answers { return none }
    fail field.mistake("answers have to name the text or the answers that they were made from")
  }

  (source, _) = revisions.parse_name(field.value)
    else fail field.mistake("source has to be original, or a revision such as am/text.1")

  if source.series == id.series {
    fail field.mistake("source has to be what it was made from, and not another revision of itself")
  }

  if not may_come_from(part, source.series.part) {
    fail field.mistake("{part.label()} can't be made from {source.series.part.label()}")
  }

  source
}

// Returns true for the first word, and false for the second.
fn parse_choice(field: Field, first: Str, second: Str) -> Bool {
  if field.value != first and field.value != second {
    fail field.mistake("{field.key} has to be {first} or {second}")
  }

  field.value == first
}

// Reads the note of the revision `id`.
pub fn parse(id: Id, contents: [u8]) -> Note {
  var note = Note { source: none, is_approved: false }, keys = Set<Text>()
  for field in fields.parse(contents) {
    if keys.has(field.key) { fail field.mistake("{field.key} is given twice") }
    keys.add(field.key)
    match field.key {
      "source" => note.source = parse_source(id, field)
      "approved" => note.is_approved = parse_choice(field, "yes", "no")
      "change" => note.is_minor = parse_choice(field, "minor", "substantive")
      "words" => note.has_words = parse_choice(field, "yes", "no")
      else => {
        fail field.mistake("expected source, approved, change or words, but found \"{field.key}\"")
      }
    }

    if not note.has_words and id.series.part is not :drawing(_) {
      fail field.mistake("only a drawing can be without words")
    }
  }

  for key in ["source", "approved"] {
    if not keys.has(key) { fail Mistake { message: "it has no `{key}:` line" } }
  }

  note
}
