// How the revisions within a unit are named. om/text.2.md is revision 2 of its text in Afaan Oromo.
import ./outline

pub type Part = text | answers | drawing(Text)

// All the revisions of one part in one language.
pub data Series { language: Text, part: Part }

// Revisions are counted from 1. An Int has room to count past any of them.
pub type Number = Int where 1 <= it < Int.max_value()

pub data Id { series: Series, number: Number }

pub fn Part.label(self) -> Text {
  match self {
    :text => "text"
    :answers => "answers"
    :drawing(name) => name
  }
}

pub fn Id.label(self) -> Text { "{@series.language}/{@series.part.label()}.{@number}" }

fn part_named(name: Str) -> Part {
  match name {
    "text" => :text
    "answers" => :answers
    else => :drawing(name)
  }
}

// Added to a name, it leaves that name whole, and leads to no other folder.
pub spec fn is_ending(extension: [u8]) -> Bool {
  (extension.size == 0 or extension[0] == '.') and not extension.has('/')
}

// The name is LANGUAGE/PART.NUMBER for this revision, letter for letter, before any extension.
spec fn spells(name: [u8], id: Id) -> Bool {
  name.cut('/') is (language, some(file))
    and file.cut('.') is (part, some(rest))
    and language == id.series.language
    and parsed_int(rest.cut('.').0) == id.number
    and match id.series.part {
      :text => part == "text"
      :answers => part == "answers"
      :drawing(drawing) => part == drawing and part != "text" and part != "answers"
    }
}

// Reads LANGUAGE/PART.NUMBER, with or without an extension. Returns the extension with its dot.
pub fn parse_name(name: Str) -> (Id, Text)? {
  claim if result is some((id, _)) { spells(name, id) }
  claim if result is some((_, extension)) { is_ending(extension) }

  (language, some(file)) = name.cut('/') else return none
  (part, some(rest)) = file.cut('.') else return none
  if not outline.is_name(language) or not outline.is_name(part) or rest.has('/') { return none }
  digits = rest.cut('.').0
  extension = rest[digits.size..]

  // text.3.1.md is more likely meant to follow revision 3 than to be it.
  if not extension.split('.').list()[1..].all(is_extension) { return none }
  number = try Number.of(try digits.parse_digits(10))
  (Id { series: Series { language, part: part_named(part) }, number }, extension)
}

fn is_extension(text: Str) -> Bool {
  outline.is_name(text) and not text.bytes.all(b => b.is_digit())
}
