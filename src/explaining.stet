// Says why a unit is blocked, and what was passed over or isn't used. It decides nothing.
import ./choosing
import ./editions { Chapter }
import ./history { Flaw, History }
import ./materials { Material }
import ./outline { Language }
import ./revisions { Id, Series }

// Begins a sentence about the revision `at`, with how `chain` leads to it.
fn subject(chain: [Id], at: Id) -> Text {
  if at == chain[0] { return at.label() }

  position = chain.find(at) else panic("a flaw is on its own chain")
  between = chain[1..position].map(id => id.label())
  route = if between.is_empty() { "" } else { " by way of {between.join(" and ")}" }
  "{chain[0].label()} comes{route} from {at.label()}, which"
}

fn describe(history: History, chain: [Id], flaw: Flaw) -> Text {
  who = subject(chain, flaw.at)
  match flaw.reason {
    :missing => "missing: {who} isn't there"
    :unclear(problem) => "unclear: {who} {problem}"
    :unapproved => "unapproved: {who} isn't approved"
    :circular => "circular: {who} is among its own sources"
    :revised(number) => {
      later = Id { ..flaw.at, number }
      match history.get(later) {
        some(:noted(_, _)) => "stale: {who} had a substantive revision in {later.label()}"
        some(:unclear(unclear)) =>
          "maybe stale: {who} was revised in {later.label()}, which {unclear.problem}"
        none => "maybe stale: {who} was revised in {later.label()}, which isn't there"
      }
    }
  }
}

// Goes by the notes alone, so it says nothing about the revision's file.
pub fn why_unsound(history: History, id: Id) -> List<Text> {
  claim result.is_empty() == history.has_sound_chain(id)

  traced = history.trace(id)
  prove if traced.flaws.is_empty() {
    history.goes_back_to(id, traced.chain[traced.chain.size - 1])
  }

  traced.flaws.map(flaw => describe(history, traced.chain, flaw))
}

// Returns nothing if the revision is usable.
fn why_unusable(history: History, id: Id) -> List<Text> {
  var reasons = why_unsound(history, id)
  match history.get(id) {
    some(:noted(_, :deleted)) => reasons.push("missing: {id.label()} has a note, but no file")
    some(:noted(_, :empty)) =>
      reasons.push("missing: {id.label()} has a note, but its file is empty")
    else => {}
  }

  reasons
}

// Only the edition's first choice is explained, since that's the one that somebody would mend.
fn why_not_own(material: Material, own: Series) -> List<Text> {
  first = material.choices_in(own).first()
    else return ["missing: there's no {own.language}/{own.part.label()}"]

  why_unusable(material.history, first)
}

pub fn describe_labeled(id: Id) -> Text { "labeled: {id.label()} has words, so it can't be shared" }

fn why_not_shared(history: History, drawing: Id) -> List<Text> {
  if history.get(drawing) is some(:noted(note, _)) and note.has_words {
    return [describe_labeled(drawing)]
  }

  why_unusable(history, drawing)
}

pub fn describe_mismatch(text: Id, text_original: Id, answers: Id, answers_original: Id) -> Text {
  "mismatched: {text.label()} goes back to {text_original.label()}, "
    + "but {answers.label()} to {answers_original.label()}"
}

fn why_not_paired(material: Material, language: Text) -> List<Text> {
  text_series = Series { language, part: :text }
  answer_series = Series { language, part: :answers }
  texts = choosing.candidates(material, text_series)
  all_answers = choosing.candidates(material, answer_series)

  // When just one side has nothing usable, the other side isn't in the way.
  var reasons = List<Text>()
  if texts.is_empty() or not all_answers.is_empty() {
    reasons.append(why_not_own(material, text_series))
  }

  if all_answers.is_empty() or not texts.is_empty() {
    reasons.append(why_not_own(material, answer_series))
  }

  if texts.first() is some(text)
      and all_answers.first() is some(answers)
      and text.original != answers.original {
    reasons.push(describe_mismatch(text.id, text.original, answers.id, answers.original))
  }

  reasons
}

fn why_no_drawing(material: Material, own: Series) -> List<Text> {
  history = material.history
  var reasons = why_not_own(material, own)
  if material.choices_in(own).is_empty() {
    for newest in history.newest_of(own.part) { reasons.append(why_not_shared(history, newest)) }
  }

  reasons
}

fn describe_stray(path: Text) -> Text {
  "stray: {path} isn't the note of a revision of anything that {outline.file_name} lists"
}

fn describe_rivals(originals: List<Id>) -> Text {
  labels = originals.map(id => id.label())
  "originals: more than one folder has an original ({labels.join(", ")})"
}

// What blocks the unit in every edition.
pub fn why_not_in_order(material: Material) -> List<Text> {
  claim result.is_empty() == material.is_in_order()

  material.strays.map(describe_stray) + material.rival_originals().map(describe_rivals)
}

// Returns nothing if the unit is complete in this language.
pub fn blockers(material: Material, language: Text) -> List<Text> {
  var reasons = why_not_in_order(material)
  if choosing.choose_pair(material, language) is none {
    reasons.append(why_not_paired(material, language))
  }

  for name in material.unit.drawings {
    if choosing.choose_drawing(material, language, name) is none {
      reasons.append(why_no_drawing(material, Series { language, part: :drawing(name) }))
    }
  }

  reasons
}

// Says why a complete unit doesn't use the files that one would expect it to.
pub fn passed_over(material: Material, language: Text, chapter: Chapter) -> List<Text> {
  history = material.history
  var reasons = why_not_paired(material, language)
  for pick in chapter.drawings {
    own = Series { ..pick.id.series, language }
    if not history.ids_in(own).is_empty() { reasons.append(why_not_own(material, own)) }
    if pick.id.series != own and history.newest_in(pick.id.series) is some(newest) {
      reasons.append(why_unusable(history, newest))
    }
  }

  reasons
}

// Returns the newest revision of each part that no edition has, comes from or shares. Its folder
// may be a new language's, or the wrong one for it.
pub fn unused(material: Material, languages: [Language]) -> List<Id> {
  var starts = List<Id>()
  for language in languages {
    for series, _ in material.history.series {
      if series.language == language.code { starts.append(material.history.ids_in(series)) }
    }

    for name in material.unit.drawings {
      if choosing.choose_drawing(material, language.code, name) is some(pick) {
        starts.push(pick.id)
      }
    }
  }

  var used = Set<Series>()
  for start in starts {
    used.extend(material.history.trace(start).chain.map(id => id.series))
  }

  material.history.series.keys()
    .filter(series => not used.has(series))
    .map(series => material.history.newest_in(series) else panic("every series has a revision"))
}
