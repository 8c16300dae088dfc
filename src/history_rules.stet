// The rules about a history, and their lemmas, for the claims. Nothing here is run.
part of history

pub spec fn History.note_of(self, series: Series, number: Int) -> Note? {
  if not 1 <= number < Int.max_value() { return none }
  :noted(note, _) = try (try @series.get(series)).get(number) else return none
  note
}

// Every revision after this one, up to the last that there is, has a note that calls it minor.
pub spec fn History.is_up_to_date(self, id: Id) -> Bool {
  numbered = @series.get(id.series) else return true
  every last, _ in numbered {
    every later in id.number + 1..last + 1 {
      @note_of(id.series, later) is some(note) and note.is_minor
    }
  }
}

pub spec fn History.is_newest(self, id: Id) -> Bool {
  @get(id) is not none and every other: Id {
    if other.series == id.series and @get(other) is not none { other.number <= id.number }
  }
}

// In each folder that has the part, its last revision has a note that says it has no words.
pub spec fn History.is_bare_everywhere(self, part: Part) -> Bool {
  every id: Id {
    if id.series.part == part and @is_newest(id) {
      @note_of(id.series, id.number) is some(note) and not note.has_words
    }
  }
}

// This is only for the rule against two originals.
pub spec fn Revision.counts_as_original(self) -> Bool {
  match self {
    :noted(note, _) => note.source is none
    :unclear(unclear) => unclear.says_original
  }
}

// It's an original, and no later revision has a clear note that makes it substantive.
pub spec fn History.is_current_original(self, id: Id) -> Bool {
  @get(id) is some(revision) and revision.counts_as_original() and every later: Id {
    if later.series == id.series and later.number > id.number {
      if @note_of(later.series, later.number) is some(later_note) { later_note.is_minor }
    }
  }
}

// The part has a current original in one folder at most.
pub spec fn History.has_one_origin(self, part: Part) -> Bool {
  every first: Id {
    every second: Id {
      if first.series.part == part
          and @is_current_original(first)
          and second.series.part == part
          and @is_current_original(second) {
        first.series == second.series
      }
    }
  }
}

pub spec fn History.is_sound_link(self, id: Id, source: Id?) -> Bool {
  @note_of(id.series, id.number) is some(note)
    and note.source == source
    and note.is_approved
    and @is_up_to_date(id)
}

// The chain follows the notes to an original, and all of it is approved and up to date.
pub spec fn History.is_sound(self, chain: [Id]) -> Bool {
  chain.size > 0 and every at in 0..chain.size { @is_sound_link(chain[at], chain.get(at + 1)) }
}

// A sound chain leads from the revision to this original.
pub spec fn History.goes_back_to(self, id: Id, original: Id) -> Bool {
  any chain: List<Id> {
    @is_sound(chain) and chain.first() == id and chain.last() == original
  }
}

pub spec fn History.has_sound_chain(self, id: Id) -> Bool {
  any original: Id { @goes_back_to(id, original) }
}

pub spec fn History.has_fair_sources(self) -> Bool {
  every id: Id {
    if @get(id) is some(:noted(note, _)) { notes.is_fair_source(id.series.part, note.source) }
  }
}

// A text only comes from texts, and a drawing from the same drawing.
pub proof fn keeps_its_part(history: History, chain: [Id], at: Int) {
  require history.has_fair_sources(), history.is_sound(chain), 0 <= at < chain.size
  require chain[0].series.part is not :answers
  claim chain[at].series.part == chain[0].series.part
  decreases at

  if at > 0 { keeps_its_part(history, chain, at - 1) }
}

// A chain that came back to a revision would go round for ever, and never reach an original.
proof fn never_repeats(history: History, chain: [Id], first: Int, second: Int) {
  require history.is_sound(chain), 0 <= first < second < chain.size
  claim chain[first] != chain[second]
  decreases chain.size - second

  // One revision has one source, so a repeat here would mean another one step further on.
  prove history.is_sound_link(chain[first], chain.get(first + 1))
    and history.is_sound_link(chain[second], chain.get(second + 1))

  if second + 1 < chain.size { never_repeats(history, chain, first + 1, second + 1) }
}
