// Every revision of one unit, in every language, and the chains of sources that link them.
// The rules that its claims refer to are in history_rules.stet.
part history_rules

import ./notes { Note }
import ./revisions { Id, Number, Part, Series }

// `path` is in the unit's folder.
pub type File = present(path: Text) | deleted | empty

pub type Revision =
  // A note still records its revision after the file is deleted.
  | noted(Note, file: File)
  | unclear(Unclear)

// A revision that exists, but can't be trusted.
pub data Unclear {
  problem: Text,                // such as "has no note"
  files: List<Text> = [],       // the paths of its plain files that aren't empty
  says_original: Bool = false,  // one of its `.note` files has the line `source: original`
}

pub data History { series: Map<Series, Map<Number, Revision>> = Map() }

// Why something that was made from the revision `at`, or that revision itself, can't be used.
pub data Flaw { at: Id, reason: Reason }

pub type Reason =
  | missing
  | unclear(problem: Text)
  | unapproved
  | revised(in_revision: Number)
  | circular

// `chain` has a revision, its source, that one's source and so on, as far as they can be followed.
pub data Trace { chain: List<Id>, flaws: List<Flaw> }

pub fn History.put(edit self, id: Id, take revision: Revision) {
  claim @get(id) == old revision
  claim every other: Id { other == id or @get(other) == (old self).get(other) }

  @series.get_or_insert(id.series, Map()).put(id.number, revision)
}

pub fn History.get(self, id: Id) -> read Revision? { (try @series.get(id.series)).get(id.number) }

// Newest first.
pub fn History.ids_in(self, series: Series) -> List<Id> {
  claim every id in result { id.series == series and @get(id) is not none }
  claim every id: Id {
    if id.series == series and @get(id) is not none { result.has(id) }
  }

  claim every j in 0..result.size {
    every i in 0..j { result[i].number >= result[j].number }
  }

  numbered = @series.get(series) else return []
  numbered.keys().sorted().reversed().map(number => Id { series, number })
}

// In alphabetical order of language.
pub fn History.series_of(self, part: Part) -> List<Series> {
  claim every series in result { series.part == part }
  claim every series, _ in @series {
    if series.part == part { result.has(series) }
  }

  claim every j in 0..result.size {
    every i in 0..j {
      result[i].language <= result[j].language and result[i] != result[j]
    }
  }

  @series.keys().filter(series => series.part == part).sorted_by(series => series.language)
}

fn History.is_original(self, id: Id) -> Bool {
  match @get(id) {
    some(:noted(note, _)) => note.source is none
    some(:unclear(unclear)) => unclear.says_original
    none => false
  }
}

fn History.is_substantive(self, id: Id) -> Bool {
  @get(id) is some(:noted(note, _)) and not note.is_minor
}

pub fn History.is_wordless(self, id: Id) -> Bool {
  @get(id) is some(:noted(note, _)) and not note.has_words
}

// Whether any folder's newest revision of the drawing has words, or is unclear and so may have.
pub fn History.is_labeled(self, part: Part) -> Bool {
  claim result == not @is_bare_everywhere(part)

  @series_of(part).any(series => @newest_in(series) is some(newest) and not @is_wordless(newest))
}

pub fn History.newest_in(self, series: Series) -> Id? {
  claim every id: Id { (result == id) == (id.series == series and @is_newest(id)) }

  @ids_in(series).first()
}

// Returns each folder's newest revision of the part.
pub fn History.newest_of(self, part: Part) -> List<Id> {
  claim every id in result { id.series.part == part and @is_newest(id) }
  claim every id: Id {
    if id.series.part == part and @is_newest(id) { result.has(id) }
  }

  @series_of(part).filter_map(series => @newest_in(series))
}

// Returns the revisions that keep this drawing from being shared, by folder and then number.
// They're among itself and each folder's newest.
pub fn History.labels_against(self, drawing: Id) -> List<Id> {
  claim result.is_empty()
    == (@is_bare_everywhere(drawing.series.part)
      and if @get(drawing) is not none {
        @note_of(drawing.series, drawing.number) is some(note) and not note.has_words
      })

  var ids = @newest_of(drawing.series.part)
  if @get(drawing) is not none { ids.push_unique(drawing) }
  labeled = ids.filter(id => not @is_wordless(id))
  prove labeled.is_empty() == every id: Id {
    if ids.has(id) { @is_wordless(id) }
  }

  labeled.sorted_by(id => (id.series.language, id.number))
}

// Returns the first revision after `id` that isn't known to be minor. That may be one that's
// missing, if there's a later one.
fn History.next_substantive(self, id: Id) -> Number? {
  claim (result is none) == @is_up_to_date(id)

  numbered = try @series.get(id.series)
  last = try numbered.keys().max()
  for later in id.number + 1..last + 1 {
    if not (numbered.get(later) is some(:noted(note, _)) and note.is_minor) { return later }
  }

  none
}

// Returns the newest original that isn't known to have had a substantive revision. One that's
// unclear or skipped may be an original itself, so it doesn't free a rival.
fn History.current_original(self, series: Series) -> Id? {
  claim if result is some(id) { id.series == series and @is_current_original(id) }
  claim every id: Id {
    if id.series == series and @is_current_original(id) {
      result is some(newest) and newest.number >= id.number
    }
  }

  // A substantive revision is a revision of all the older ones.
  newest = try @ids_in(series).first_where(id => @is_original(id) or @is_substantive(id))
  if @is_original(newest) { newest } else { none }
}

// If more than one folder has a current original of the part, returns each one's newest, in
// alphabetical order of folder.
pub fn History.rival_originals(self, part: Part) -> List<Id>? {
  claim (result is none) == @has_one_origin(part)

  originals = @series_of(part).filter_map(series => @current_original(series))
  prove if originals.size > 1 {
    originals[0].series != originals[1].series
      and @is_current_original(originals[0])
      and @is_current_original(originals[1])
  }

  if originals.size > 1 { originals } else { none }
}

// Follows the sources from `start`, and reports all that's wrong along the way.
pub fn History.trace(self, start: Id) -> Trace {
  claim result.chain.first() == start
  claim result.flaws.is_empty() == @is_sound(result.chain)

  // It finds the sound chain from `start` whenever there is one.
  claim every sound: List<Id> {
    if @is_sound(sound) and sound[0] == start { result.chain == sound }
  }

  prove every sound: List<Id> {
    every j in 0..sound.size {
      every i in 0..j {
        if @is_sound(sound) { sound[i] != sound[j] }
      }
    }
  } by {
    never_repeats(self, sound, i, j)
  }

  var chain = List<Id>(), flaws = List<Flaw>(), at = start
  loop {
    invariant (chain.first() else at) == start
    invariant flaws.is_empty()
      == every i in 0..chain.size { @is_sound_link(chain[i], chain.get(i + 1) else at) }
    invariant every sound: List<Id> {
      if @is_sound(sound) and sound[0] == start {
        chain.size < sound.size and chain == sound[..chain.size] and at == sound[chain.size]
      }
    }

    chain.push(at)
    note = match @get(at) {
      some(:noted(found, _)) => found
      some(:unclear(unclear)) => {
        flaws.push(Flaw { at, reason: :unclear(unclear.problem) })
        break
      }
      none => {
        flaws.push(Flaw { at, reason: :missing })
        break
      }
    }

    if not note.is_approved { flaws.push(Flaw { at, reason: :unapproved }) }
    if @next_substantive(at) is some(later) { flaws.push(Flaw { at, reason: :revised(later) }) }
    source = note.source else break
    if chain.has(source) {
      flaws.push(Flaw { at: source, reason: :circular })
      break
    }

    at = source
  }

  Trace { chain, flaws }
}

// Returns the original that the revision goes back to, if nothing is wrong along the way.
pub fn History.sound_original(self, id: Id) -> Id? {
  claim every original: Id { (result == original) == @goes_back_to(id, original) }

  traced = @trace(id)
  if traced.flaws.is_empty() { traced.chain.last() } else { none }
}
