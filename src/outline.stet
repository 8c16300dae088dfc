// book.txt, which says what editions there are and what each has to contain.
import unicode
import ./fields { Field, Mistake }
import ./revisions { Number, Series }

// `code` names the language's folders, and `name` is for people.
pub data Language { code: Text, name: Text }
pub data Unit { name: Text, drawings: List<Text> = [], keeps: Keeps = Map() }

// For each part that's kept for an edition, the one revision in its folder that it may have.
pub type Keeps = Map<Series, Number>

pub data Outline {
  languages: List<Language>,
  units: List<Unit>,
  folders: List<Text> = [],  // any unit may have these, besides the editions'
  skipped: List<Text> = [],  // these may stand beside book.txt, and aren't read
}

pub const file_name = "book.txt"

// Names become parts of paths, in which a dot or a slash would mean something else.
pub spec fn is_plain(name: [u8]) -> Bool {
  name.size > 0 and not name.has('.') and not name.has('/')
}

// Each edition can have a folder to itself.
pub spec fn are_named_apart(languages: [Language]) -> Bool {
  every j, language in languages {
    is_plain(language.code) and every i in 0..j { languages[i].code != language.code }
  }
}

// The unit can have a folder, and each of its parts a name to itself there.
pub spec fn Unit.is_well_named(self) -> Bool {
  is_plain(@name) and every j, name in @drawings {
    is_plain(name)
      and name != "text"
      and name != "answers"
      and every i in 0..j { @drawings[i] != name }
  }
}

pub fn is_name(text: Str) -> Bool {
  claim if result { is_plain(text) }

  // Dots and slashes are ruled out by name, so that the claim doesn't rest on Unicode's tables.
  not text.is_empty()
    and not text.has('.')
    and not text.has('/')
    and text.char_list().all(c => unicode.is_letter(c) or unicode.is_digit(c) or c is '-' | '_')
}

fn checked_name(field: Field, name: Str) -> Text {
  if not is_name(name) {
    fail field.mistake("\"{name}\" isn't a name, which has only letters, digits, - and _")
  }

  name
}

pub fn is_edition(languages: [Language], code: Str) -> Bool {
  languages.any(language => language.code == code)
}

pub fn Outline.has_unit(self, name: Str) -> Bool { @units.any(unit => unit.name == name) }

fn edition_and_folder(field: Field, name: Str) -> Mistake {
  field.mistake("{name} can't be listed as both an edition and a folder")
}

fn unit_and_skipped(field: Field, name: Str) -> Mistake {
  field.mistake("{name} can't be both a unit and skipped")
}

fn Outline.add_language(edit self, field: Field) {
  (first_word, rest) = field.value.cut(' ')
  code = checked_name(field, first_word)
  if is_edition(@languages, code) { fail field.mistake("the edition {code} is listed twice") }
  if @folders.has(code) { fail edition_and_folder(field, code) }
  @languages.push(Language { code, name: unicode.trim(rest else first_word) })
}

fn Outline.add_unit(edit self, field: Field) {
  name = checked_name(field, field.value)
  if @has_unit(name) { fail field.mistake("the unit {name} is listed twice") }
  if @skipped.has(name) { fail unit_and_skipped(field, name) }
  @units.push(Unit { name })
}

fn Outline.add_drawing(edit self, field: Field) {
  name = checked_name(field, field.value)
  if name is "text" | "answers" { fail field.mistake("a drawing can't be named {name}") }
  edit unit = @units.last() else fail field.mistake("a drawing has to come after its unit")
  if unit.drawings.has(name) { fail field.mistake("the drawing {name} is listed twice") }
  unit.drawings.push(name)
}

fn Outline.add_folder(edit self, field: Field) {
  name = checked_name(field, field.value)
  if @folders.has(name) { fail field.mistake("the folder {name} is listed twice") }
  if is_edition(@languages, name) { fail edition_and_folder(field, name) }
  @folders.push(name)
}

fn Outline.add_skipped(edit self, field: Field) {
  name = checked_name(field, field.value)
  if @skipped.has(name) { fail field.mistake("the folder {name} is skipped twice") }
  if @has_unit(name) { fail unit_and_skipped(field, name) }
  @skipped.push(name)
}

spec fn count_units(lines: [Field]) -> Int { lines.count(line => line.key == "unit") }

spec fn names(line: Field, series: Series, number: Int) -> Bool {
  revisions.parse_name(line.value) is some((id, _)) and id.series == series and id.number == number
}

// One of the first `done` lines is a keep line for this revision, under the unit at `index`.
spec fn asks_to_keep(lines: [Field], done: Int, index: Int, series: Series, number: Int) -> Bool {
  any at in 0..done {
    lines.get(at) is some(line)
      and line.key == "keep"
      and count_units(lines[..at]) == index + 1
      and names(line, series, number)
  }
}

// Each unit keeps just what the first `done` lines ask it to.
spec fn keep_as_asked(units: [Unit], lines: [Field], done: Int) -> Bool {
  every index, unit in units {
    every series: Series {
      every number: Number {
        (unit.keeps.get(series) == number) == asks_to_keep(lines, done, index, series, number)
      }
    }
  }
}

// `unit_count` is how many units were listed above the line.
fn Outline.add_keep(edit self, field: Field, unit_count: Int) {
  if unit_count == 0 { fail field.mistake("a keep line has to come after its unit") }
  some((id, "")) = revisions.parse_name(field.value)
    else fail field.mistake("keep has to name a revision, such as om/text.1")

  Series { language, part } = id.series
  if not is_edition(@languages, language) { fail field.mistake("{language} isn't an edition") }
  edit unit = @units[unit_count - 1]
  if part is :drawing(name) and not unit.drawings.has(name) {
    fail field.mistake("the unit {unit.name} has no drawing {name}")
  }

  if unit.keeps.has(id.series) {
    fail field.mistake("{language}/{part.label()} is kept twice")
  }

  unit.keeps[id.series] = id.number
}

// `lines` are those that the outline was read from.
fn Outline.add_keeps(edit self, lines: [Field]) {
  proved require every unit in @units { unit.is_well_named() and unit.keeps.is_empty() }
  claim if succeeds { keep_as_asked(@units, lines, lines.size) }
  claim if succeeds {
    @languages == old @languages and every unit in @units { unit.is_well_named() }
  }

  var unit_count = 0
  for at, field in lines {
    invariant unit_count == count_units(lines[..at]) and keep_as_asked(@units, lines, at)

    if field.key == "unit" { unit_count += 1 }
    if field.key == "keep" { @add_keep(field, unit_count) }
  }
}

pub fn parse(contents: [u8]) -> Outline {
  claim if succeeds {
    are_named_apart(result.languages) and every unit in result.units { unit.is_well_named() }
  }

  claim if succeeds {
    any fields.parse(_) returned lines { keep_as_asked(result.units, lines, lines.size) }
  }

  var outline = Outline { languages: [], units: [] }
  lines = fields.parse(contents)
  for field in lines {
    invariant every unit in outline.units { unit.is_well_named() and unit.keeps.is_empty() }

    match field.key {
      "edition" => outline.add_language(field)
      "unit" => outline.add_unit(field)
      "drawing" => outline.add_drawing(field)
      "keep" => {}
      "folder" => outline.add_folder(field)
      "skip" => outline.add_skipped(field)
      else => {
        fail field.mistake(
          "expected edition, unit, drawing, keep, folder or skip, but found \"{field.key}\""
        )
      }
    }
  }

  // These come last, since an edition or a drawing may be listed below the line that names it.
  outline.add_keeps(lines)
  if outline.languages.is_empty() { fail Mistake { message: "it lists no edition" } }
  if outline.units.is_empty() { fail Mistake { message: "it lists no unit" } }
  outline
}
