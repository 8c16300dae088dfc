// Finds what could be a substantive revision under the wrong name. Such a revision would make
// nothing stale, so its unit is blocked until somebody has looked at it.
import unicode
import ./history { History }
import ./revisions { Id, Series }

pub type Stray =
  | note(path: Text)                    // It fits nothing in book.txt.
  | lookalike(path: Text, meant: Text)  // Its folder's name is nearly `meant`.
  | sequel(id: Id, earlier: Id)         // It has nothing before it, and could follow `earlier`.

// Whether the names differ, but only in case, or in how an accented letter was typed.
pub fn looks_like(name: Str, other: Str) -> Bool {
  name != other and unicode.name_key(name) == unicode.name_key(other)
}

// A revision's folder is an edition's, or else it looks like no edition and no other folder.
pub spec fn has_no_lookalike(history: History, editions: [Text]) -> Bool {
  every id: Id {
    if history.get(id) is not none and not editions.has(id.series.language) {
      not editions.any(code => looks_like(id.series.language, code))
        and not history.series.keys().any(other => looks_like(id.series.language, other.language))
    }
  }
}

// Any folder may hold sources, so one that isn't an edition's is only a stray if it seems to be
// another's under the wrong name. `editions` has the codes that book.txt lists.
pub fn misfiled(history: History, editions: [Text]) -> List<Stray> {
  claim if result.is_empty() { has_no_lookalike(history, editions) }

  all_series = history.series.keys()
  all_series
    .filter(series => not editions.has(series.language))
    .filter_map(series => why_misfiled(history, editions, series))
}

fn why_misfiled(history: History, editions: [Text], series: Series) -> Stray? {
  first = Id { series, number: try (try history.series.get(series)).keys().min() }
  if editions.first_where(code => looks_like(series.language, code)) is some(code) {
    return :lookalike(first.label(), code)
  }

  all_series = history.series.keys()
  if all_series.first_where(each => looks_like(series.language, each.language)) is some(other) {
    return :lookalike(first.label(), other.language)
  }

  :sequel(first, try nearest_to_follow(history, first))
}

// `first` is the first revision of its part in its folder. Returns the nearest one that it could be
// meant to follow in another folder.
fn nearest_to_follow(history: History, first: Id) -> Id? {
  history.series_of(first.series.part)
    .flat_map(series => history.ids_in(series))
    .filter(id => could_follow(history, first, id))
    .max_by(id => id.number)
}

fn could_follow(history: History, first: Id, other: Id) -> Bool {
  if other.number >= first.number { return false }

  // What was made from its own folder doesn't count, so a source may join the book at any revision.
  chain = history.trace(other).chain
  if chain.any(at => at.series == first.series) { return false }
  if history.is_original(chain[chain.size - 1]) { return true }

  // The chain is broken, so `other` may have come from that folder too, and can't be used anyway.
  // But if `first` does belong after it, a later revision there could have made `first` stale.
  history.ids_in(other.series).any(id => id.number >= first.number)
}
