// A slow, plain version of SPEC.md for one unit of a book. It calls none of the program's code.

pub type Language = am | om | ti
pub type Part = text | answers | leaf | root
pub data Name { language: Language, part: Part, number: Int }

pub data Row {
  name: Name,
  source: Name?,
  is_approved: Bool = true,
  is_minor: Bool = false,
  has_words: Bool = true,
  has_file: Bool = true,
  is_empty: Bool = false,
  is_partial: Bool = false,  // Its file is named as a download that isn't finished.
  has_note: Bool = true,
  has_spare_note: Bool = false,  // A copy of a note lies beside it, under another ending.
}

pub fn Row.is_clear(self) -> Bool {
  @has_note and not @has_spare_note and not (@is_partial and @has_file and not @is_empty)
}

pub data World { drawings: List<Part>, rows: List<Row>, kept: List<Name> = [] }

pub type Mishap =
  | draft
  | deleted
  | emptied
  | partial
  | no_note
  | spare_note
  | skips_a_number
  | overwrites
  | lost_source

// Somebody saves a revision, made from the newest one in `from`. If that's its own language, it's
// an original, or answers that are written from the text.
pub data Step {
  language: Language,
  part: Part,
  from: Language,
  is_minor: Bool,
  is_wordless: Bool,
  mishap: Mishap?,
}

pub fn Name.path(self) -> Text { "{@language.name}/{@part.name}.{@number}" }

pub fn Part.is_drawing(self) -> Bool { self is :leaf | :root }

pub fn World.parts(self) -> List<Part> { [Part.text, Part.answers] + @drawings }

// Every edition starts out complete, with Tigrinya translated by way of Afaan Oromo. It shares the
// leaf, which has no words, and has its own root.
pub fn World.new(drawings: [Part]) -> World {
  var world = World { drawings, rows: [] }
  for part in copy world.parts() {
    world.apply(Step { ..plain_step(:am, part, :am), is_wordless: part is :leaf })
    world.apply(Step { ..plain_step(:om, part, :am), is_wordless: part is :leaf })
    if part is not :leaf { world.apply(plain_step(:ti, part, :om)) }
  }

  world
}

// Each revision of a new world has been followed by a minor one, so either could be kept.
pub fn World.with_minor_revisions(drawings: [Part]) -> World {
  var world = World.new(drawings)
  for row in copy world.rows {
    source = row.source.map(name => Name { ..name, number: 2 })
    world.rows.push(Row { ..row, name: Name { ..row.name, number: 2 }, source, is_minor: true })
  }

  world
}

// An approved, substantive revision with words.
pub fn plain_step(language: Language, part: Part, from: Language) -> Step {
  Step { language, part, from, is_minor: false, is_wordless: false, mishap: none }
}

fn World.newest(self, language: Language, part: Part) -> Int {
  in_series = @rows.filter(row => row.name.language == language and row.name.part == part)
  in_series.map(row => row.name.number).max() else 0
}

fn World.source_for(self, step: Step) -> Name? {
  if step.from == step.language and step.part is not :answers { return none }
  part = if step.from == step.language { Part.text } else { step.part }
  newest = @newest(step.from, part)
  number = if step.mishap == :lost_source or newest == 0 { newest + 1 } else { newest }
  Name { language: step.from, part, number }
}

pub fn World.apply(edit self, step: Step) {
  newest = @newest(step.language, step.part)
  number = match step.mishap {
    some(:skips_a_number) => newest + 2
    some(:overwrites) if newest > 0 => newest
    else => newest + 1
  }

  row = Row {
    name: Name { language: step.language, part: step.part, number },
    source: @source_for(step),
    is_approved: step.mishap != :draft,
    is_minor: step.is_minor,
    has_words: not (step.part.is_drawing() and step.is_wordless),
    has_file: step.mishap != :deleted,
    is_empty: step.mishap == :emptied,
    is_partial: step.mishap == :partial,
    has_note: step.mishap != :no_note,
    has_spare_note: step.mishap == :spare_note,
  }

  @rows.retain(other => other.name != row.name)
  @rows.push(row)
}

// Somebody writes a `keep` line in place of any earlier one for that edition and part. It names the
// newest revision, one of the two before that, or the next, which isn't there yet.
pub data Keep { language: Language, part: Part, age: Age }
pub type Age = Int where -1 <= it <= 2

pub fn World.keep(edit self, keep: Keep) {
  number = max(@newest(keep.language, keep.part) - keep.age, 1)
  @kept.retain(name => name.language != keep.language or name.part != keep.part)
  @kept.push(Name { language: keep.language, part: keep.part, number })
}

// The edition has some other revision kept for this part.
fn World.is_ruled_out(self, language: Language, name: Name) -> Bool {
  @kept.any(kept => kept.language == language and kept.part == name.part and kept != name)
}

fn World.noted(self, name: Name) -> Row? {
  @rows.first_where(row => row.name == name and row.is_clear())
}

fn World.is_revised(self, name: Name) -> Bool {
  for number in name.number + 1..=@newest(name.language, name.part) {
    if not (@noted(Name { ..name, number }) is some(row) and row.is_minor) { return true }
  }

  false
}

fn World.is_clearly_revised(self, name: Name) -> Bool {
  @rows.any(row => {
    row.name.language == name.language
      and row.name.part == name.part
      and row.name.number > name.number
      and row.is_clear()
      and not row.is_minor
  })
}

// Returns the original, if everything from `name` back to it is approved and hasn't been revised.
pub fn World.good_original(self, name: Name, depth: Int = 0) -> Name? {
  row = try @noted(name)
  if depth > @rows.size or not row.is_approved or @is_revised(name) { return none }
  if row.source is some(source) { @good_original(source, depth + 1) } else { name }
}

// The revision and its sources, for one that has a good original.
pub fn World.chain(self, name: Name) -> List<Name> {
  if @noted(name)?.source is some(source) { [name] + @chain(source) } else { [name] }
}

pub fn World.has_bytes(self, name: Name) -> Bool {
  @rows.any(row => row.name == name and row.has_file and not row.is_empty)
}

// For each part that has current originals in several languages, returns each one's newest. An
// unclear revision is one too, so long as it has a note that says so.
pub fn World.rival_originals(self) -> List<List<Name>> {
  current = @rows
    .filter(row => row.has_note and row.source is none and not @is_clearly_revised(row.name))
    .map(row => row.name)

  by_part = @parts().map(part => {
    Language.all.filter_map(language => {
      current
        .filter(name => name.part == part and name.language == language)
        .max_by(name => name.number)
    })
  })

  by_part.filter(names => names.size > 1)
}

// Returns the text, the answers and the drawings of an edition, or none if it's blocked.
pub fn World.edition(self, language: Language) -> List<Name>? {
  if not @rival_originals().is_empty() { return none }
  usable = @rows
    .filter(row => row.has_file and not row.is_empty and @good_original(row.name) is not none)
    .filter(row => not @is_ruled_out(language, row.name))

  own = usable.map(row => row.name).filter(name => name.language == language)
  var pairs = List<(Name, Name)>()
  for text in own.filter(name => name.part is :text) {
    for answers in own.filter(name => name.part is :answers) {
      if @good_original(text) == @good_original(answers) { pairs.push((text, answers)) }
    }
  }

  (text, answers) = try pairs.max_by(pair => (pair.0.number, pair.1.number))
  var names: List<Name> = [text, answers]
  for part in @drawings {
    is_labeled = @rows.any(row => {
      row.name.part == part
        and row.name.number == @newest(row.name.language, part)
        and (row.has_words or not row.is_clear())
    })

    allowed = usable.filter(row => {
      row.name.part == part
        and (row.name.language == language or (not row.has_words and not is_labeled))
    })

    names.push(try allowed.map(row => row.name).min_by(name => {
      (name.language != language, Int(name.language), -name.number)
    }))
  }

  names
}

// Somebody changes a revision that's already there.
pub type Slip =
  | approval
  | words
  | change
  | lost_note
  | spare_note
  | deleted
  | emptied
  | partial
  | newest_source

// Each slip is undone by making it again, except that a source stays the newest.
pub fn World.slip(edit self, at: Int, slip: Slip) {
  var row = copy @rows[at]
  match slip {
    :approval => row.is_approved = not row.is_approved
    :words => row.has_words = not (row.has_words and row.name.part.is_drawing())
    :change => row.is_minor = not row.is_minor
    :lost_note => row.has_note = not (row.has_note and row.has_file)
    :spare_note => row.has_spare_note = not row.has_spare_note
    :deleted => row.has_file = not (row.has_file and row.has_note)
    :emptied => row.is_empty = not row.is_empty
    :partial => row.is_partial = not row.is_partial
    :newest_source => if row.source is some(source) {
      row.source = Name { ..source, number: max(@newest(source.language, source.part), 1) }
    }
  }

  @rows[at] = row
}

// What a check should say of `name`, which was staged from `earlier` along with `text`.
// `edited` has the revisions whose bytes have changed. The preview's blockers are just "blocked".
pub fn World.findings(self, earlier: World, edited: [Name], text: Name, name: Name) -> List<Text> {
  var lines = earlier.chain(name)
    .filter(link => edited.has(link) and earlier.has_bytes(link) and @has_bytes(link))
    .map(link => "edited: {link.path()} changed without a new number")

  if @good_original(name) is none { lines.push("blocked") }
  if name.language != text.language {
    for row in @rows.sorted_by(row => (Int(row.name.language), row.name.number)) {
      if row.name.part == name.part
          and (row.has_words or not row.is_clear())
          and (row.name == name or row.name.number == @newest(row.name.language, name.part)) {
        lines.push("labeled: {row.name.path()} has words, so it can't be shared")
      }
    }
  }

  if name.part is :answers
      and @good_original(text) is some(first)
      and @good_original(name) is some(second)
      and first != second {
    lines.push(
      "mismatched: {text.path()} goes back to {first.path()}, but {name.path()} to {second.path()}"
    )
  }

  for chosen in @edition(text.language) else [] {
    if chosen.part == name.part and chosen != name {
      lines.push("replacement: {chosen.path()} would be staged now")
    }
  }

  lines
}
