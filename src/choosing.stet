// Chooses the files that make up one unit in one language.
import ./history { History, keeps_its_part }
import ./materials { Material }
import ./revisions { Id, Series }

// A revision that may be staged. `file` is its path in the unit's folder, and `chain` leads from
// `id` to `original`.
pub data Pick { id: Id, file: Text, chain: List<Id>, original: Id }

pub data Pair { text: Pick, answers: Pick }

pub spec fn is_usable(history: History, pick: Pick) -> Bool {
  history.get(pick.id) is some(:noted(_, :present(file)))
    and file == pick.file
    and pick.chain.first() == pick.id
    and pick.chain.last() == pick.original
    and history.is_sound(pick.chain)
}

// If the revision's part is kept for this language's edition, it's the very one that's kept.
pub spec fn is_as_kept(material: Material, language: Text, id: Id) -> Bool {
  if material.unit.keeps.get(Series { language, part: id.series.part }) is some(number) {
    id.series.language == language and id.number == number
  }
}

pub spec fn is_fit_pair(material: Material, language: Text, pair: Pair) -> Bool {
  pair.text.id.series == Series { language, part: :text }
    and pair.answers.id.series == Series { language, part: :answers }
    and is_usable(material.history, pair.text)
    and is_usable(material.history, pair.answers)
    and pair.text.original == pair.answers.original
    and is_as_kept(material, language, pair.text.id)
    and is_as_kept(material, language, pair.answers.id)
}

pub spec fn is_fit_drawing(material: Material, language: Text, name: Text, pick: Pick) -> Bool {
  pick.id.series.part == :drawing(name)
    and is_usable(material.history, pick)
    and is_as_kept(material, language, pick.id)
    and material.history.note_of(pick.id.series, pick.id.number) is some(note)
    and if pick.id.series.language != language {
      not note.has_words and material.history.is_bare_everywhere(:drawing(name))
    }
}

// The text decides which pair is newer, and the answers only break a tie.
pub spec fn is_as_new(pair: Pair, other: Pair) -> Bool {
  if pair.text.id.number == other.text.id.number {
    pair.answers.id.number >= other.answers.id.number
  } else {
    pair.text.id.number > other.text.id.number
  }
}

// A language's own drawings come first, and then the others' in alphabetical order. Within one
// language, the newest does.
pub spec fn is_as_good(language: Text, drawing: Id, other: Id) -> Bool {
  if drawing.series.language == other.series.language { return drawing.number >= other.number }
  drawing.series.language == language
    or (other.series.language != language and drawing.series.language < other.series.language)
}

fn pick_if_usable(history: History, id: Id) -> Pick? {
  claim if result is some(pick) { pick.id == id and is_usable(history, pick) }
  claim every pick: Pick {
    if pick.id == id and is_usable(history, pick) { result == pick }
  }

  :noted(_, :present(file)) = try history.get(id) else return none
  traced = history.trace(id)
  if not traced.flaws.is_empty() { return none }
  Pick { id, file, chain: traced.chain, original: traced.chain[traced.chain.size - 1] }
}

// Newest first.
fn usable_in(history: History, series: Series) -> List<Pick> {
  claim every pick in result { pick.id.series == series and is_usable(history, pick) }
  claim every pick: Pick {
    if pick.id.series == series and is_usable(history, pick) { result.has(pick) }
  }

  claim every j in 0..result.size {
    every i in 0..j { result[i].id.number >= result[j].id.number }
  }

  history.ids_in(series).filter_map(id => pick_if_usable(history, id))
}

spec fn is_candidate(material: Material, series: Series, pick: Pick) -> Bool {
  pick.id.series == series
    and is_usable(material.history, pick)
    and is_as_kept(material, series.language, pick.id)
}

// What an edition may have of a part from its own folder, newest first.
pub fn candidates(material: Material, own: Series) -> List<Pick> {
  claim every pick in result { is_candidate(material, own, pick) }
  claim every pick: Pick {
    if is_candidate(material, own, pick) { result.has(pick) }
  }

  claim every j in 0..result.size {
    every i in 0..j { result[i].id.number >= result[j].id.number }
  }

  material.choices_in(own).filter_map(id => pick_if_usable(material.history, id))
}

// Returns the newest text that has answers from the same source revision, and the newest of those.
pub fn choose_pair(material: Material, language: Text) -> Pair? {
  claim if result is some(pair) { is_fit_pair(material, language, pair) }

  // If any pair is fit, one is chosen, and no fit pair is newer.
  claim every other: Pair {
    if is_fit_pair(material, language, other) { result is some(pair) and is_as_new(pair, other) }
  }

  all_answers = candidates(material, Series { language, part: :answers })
  texts = candidates(material, Series { language, part: :text })
  prove every other: Pair {
    if is_fit_pair(material, language, other) {
      texts.has(other.text) and all_answers.has(other.answers)
    }
  }

  for at, text in texts {
    invariant every other: Pair {
      if is_fit_pair(material, language, other) {
        every i in 0..at { texts[i] != other.text }
      }
    }

    if all_answers.first_where(each => each.original == text.original) is some(answers) {
      prove every other: Pair {
        if is_fit_pair(material, language, other) and other.text.id.number == text.id.number {
          other.text == text
        }
      }

      return Pair { text, answers }
    }
  }

  none
}

// Returns the language's own drawing if that's usable. Otherwise it returns one without words,
// unless one of its own is kept, or some folder shows that the drawing is meant to have labels.
pub fn choose_drawing(material: Material, language: Text, name: Text) -> Pick? {
  claim if result is some(pick) { is_fit_drawing(material, language, name, pick) }

  // If any drawing is fit, one is chosen, and no fit drawing should have come before it.
  claim every other: Pick {
    if is_fit_drawing(material, language, name, other) {
      result is some(pick) and is_as_good(language, pick.id, other.id)
    }
  }

  own = Series { language, part: :drawing(name) }
  if candidates(material, own).first() is some(pick) { return pick }
  if material.unit.keeps.has(own) or material.history.is_labeled(:drawing(name)) { return none }
  choose_shared(material.history, name)
}

// Returns the newest usable drawing without words, from the first language that has one.
fn choose_shared(history: History, name: Text) -> Pick? {
  claim if result is some(pick) {
    pick.id.series.part == :drawing(name) and is_shareable(history, pick)
  }

  claim every other: Pick {
    if other.id.series.part == :drawing(name) and is_shareable(history, other) {
      result is some(pick)
        and pick.id.series.language <= other.id.series.language
        and (pick.id.series != other.id.series or pick.id.number >= other.id.number)
    }
  }

  all_series = history.series_of(:drawing(name))
  for at, series in all_series {
    invariant every other: Pick {
      if is_shareable(history, other) {
        every i in 0..at { all_series[i] != other.id.series }
      }
    }

    if newest_shareable(history, series) is some(pick) { return pick }
  }

  none
}

fn newest_shareable(history: History, series: Series) -> Pick? {
  claim if result is some(pick) { pick.id.series == series and is_shareable(history, pick) }
  claim every other: Pick {
    if other.id.series == series and is_shareable(history, other) {
      result is some(pick) and pick.id.number >= other.id.number
    }
  }

  usable_in(history, series).first_where(pick => history.is_wordless(pick.id))
}

spec fn is_shareable(history: History, pick: Pick) -> Bool {
  is_usable(history, pick)
    and history.note_of(pick.id.series, pick.id.number) is some(note)
    and not note.has_words
}

// If two editions' files come from different revisions of one original, then all the revisions
// between those were minor.
pub proof fn editions_agree(history: History, first: Pick, second: Pick, between: Int) {
  require is_usable(history, first), is_usable(history, second)
  require first.original.series == second.original.series
  require first.original.number < between <= second.original.number
  claim history.note_of(first.original.series, between) is some(note) and note.is_minor
}

// Usable files of one part all go back to the one folder that has its original.
pub proof fn origins_agree(history: History, first: Pick, second: Pick) {
  require history.has_fair_sources(), history.has_one_origin(first.id.series.part)
  require is_usable(history, first), is_usable(history, second)
  require first.id.series.part is not :answers, first.id.series.part == second.id.series.part
  claim first.original.series == second.original.series

  // Both chains end at a current original of that same part.
  keeps_its_part(history, first.chain, first.chain.size - 1)
  keeps_its_part(history, second.chain, second.chain.size - 1)
}
