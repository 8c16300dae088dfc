// Judges a staged edition against today's book.
import ./editions { Book }
import ./explaining
import ./fitness
import ./hashing { Digests }
import ./history { History }
import ./inspecting { Staged }
import ./layout
import ./materials { Material }
import ./records { Entry, Link, Place, Record }
import ./revisions { Id }

pub type Problem =
  | missing
  | altered
  | dropped
  | edited(Id)
  | blocker(line: Text)  // It's in the preview's words.
  | replacement(Id)
  | extra
  | added

// `path` is in the edition's folder.
pub data Finding { path: Text, problem: Problem }

pub fn is_fit(findings: [Finding]) -> Bool {
  findings.all(finding => finding.problem is :replacement(_))
}

fn findings_at(path: Str, problems: [Problem]) -> List<Finding> {
  problems.map(problem => Finding { path, problem })
}

fn missing_or_altered(staged: Staged) -> List<Finding> {
  claim is_fit(result) == fitness.is_unaltered(staged)
  claim is_fit(result) == result.is_empty()

  staged.record.entries.values()
    .filter(entry => staged.digests.get(entry.path) != entry.digest)
    .map(entry => {
      Finding {
        path: entry.path,
        problem: if staged.kinds.has(entry.path) { :altered } else { :missing },
      }
    })
}

fn extras(staged: Staged) -> List<Finding> {
  claim is_fit(result) == fitness.has_nothing_extra(staged)
  claim is_fit(result) == result.is_empty()

  recorded = staged.record.paths()
  staged.kinds.keys()
    .filter(path => staged.kinds.get(path) != :folder)
    .filter(path => path != records.file_name and not recorded.has(path))
    .map(path => Finding { path, problem: :extra })
}

fn places_in(material: Material, folder: Text) -> List<Place> {
  claim every place: Place {
    result.has(place) == (place.folder == folder and fitness.has_part(material, place.part))
  }

  material.parts().map(part => Place { folder, part })
}

fn wanted_places(book: Book) -> Set<Place> {
  claim every place: Place { result.has(place) == fitness.is_asked_for(book, place) }

  var wanted = Set<Place>()
  for index, material in book.materials {
    invariant every place: Place {
      wanted.has(place) == any done in 0..index { fitness.is_place_in(book, done, place) }
    }

    wanted.extend(places_in(material, layout.unit_folder(book, index)))
  }

  wanted
}

fn dropped(book: Book, record: Record) -> List<Finding> {
  claim is_fit(result) == fitness.has_nothing_dropped(book, record)
  claim is_fit(result) == result.is_empty()

  wanted = wanted_places(book)
  record.entries.values()
    .filter(entry => not wanted.has(entry.place()))
    .map(entry => Finding { path: entry.path, problem: :dropped })
}

// The paths in the book's folder whose digests `judge` needs.
pub fn paths_to_compare(book: Book, record: Record) -> List<Text> {
  var paths = List<Text>()
  for index, material in book.materials {
    for place in places_in(material, layout.unit_folder(book, index)) {
      entry = record.entries.get(place) else continue
      for link in entry.chain() {
        if link.digest is not none { paths.append(material.paths_of(link.id)) }
      }
    }
  }

  paths
}

// The revision had a file then and has one now, but none with the same bytes.
fn is_edited(material: Material, link: Link, in_book: Digests) -> Bool {
  claim result == not fitness.is_unedited(material, link, in_book)

  digest = link.digest else return false
  paths = material.paths_of(link.id)
  not paths.is_empty() and paths.all(path => in_book.get(path) != digest)
}

// Returns nothing unless both are sound, and go back to different revisions.
fn mismatch(history: History, text: Id, answers: Id) -> Text? {
  text_original = try history.sound_original(text)
  answers_original = try history.sound_original(answers)
  if text_original == answers_original { return none }
  explaining.describe_mismatch(text, text_original, answers, answers_original)
}

// Why the entry's revision couldn't be staged today, even if the book still had its file.
fn blockers(history: History, record: Record, entry: Entry) -> List<Text> {
  claim result.is_empty() == fitness.meets_rules(history, record, entry)

  var lines = explaining.why_unsound(history, entry.id)
  if entry.id.series.language != record.code {
    lines.append(history.labels_against(entry.id).map(explaining.describe_labeled))
  }

  if entry.id.series.part is :answers
      and record.entries.get(Place { ..entry.place(), part: :text }) is some(text)
      and mismatch(history, text.id, entry.id) is some(line) {
    lines.push(line)
  }

  lines
}

// `chosen` has the revisions that would be staged for the unit today.
fn judge_place(
  material: Material,
  record: Record,
  place: Place,
  chosen: [Id],
  in_book: Digests,
) -> List<Finding> {
  claim is_fit(result) == fitness.is_filled(material, record, place, in_book)
  claim if is_fit(result) and fitness.has_chosen(record, place.folder, chosen) { result.is_empty() }

  entry = record.entries.get(place) else return [Finding { path: place.label(), problem: :added }]
  edited = entry.chain().filter(link => is_edited(material, link, in_book))
  var problems = edited.map(link => Problem.edited(link.id))
  problems.append(blockers(material.history, record, entry).map(line => Problem.blocker(line)))
  if chosen.first_where(id => id.series.part == place.part) is some(id) and id != entry.id {
    problems.push(:replacement(id))
  }

  findings_at(entry.path, problems)
}

fn judge_unit(material: Material, record: Record, folder: Text, in_book: Digests) -> List<Finding> {
  claim is_fit(result) == fitness.has_unit(material, record, folder, in_book)
  claim if fitness.has_fresh_unit(material, record, folder, in_book) { result.is_empty() }

  spec is_fresh = fitness.has_fresh_unit(material, record, folder, in_book)
  chosen: List<Id> = match editions.make_chapter(material, record.code) {
    some(chapter) => chapter.picks().map(pick => pick.id)
    none => []
  }

  prove if is_fresh { fitness.has_chosen(record, folder, chosen) }

  var findings =
    findings_at(folder, explaining.why_not_in_order(material).map(line => Problem.blocker(line)))
  places = places_in(material, folder)
  for at, place in places {
    invariant is_fit(findings)
      == (material.is_in_order()
        and every done in 0..at { fitness.is_filled(material, record, places[done], in_book) })

    invariant if is_fresh { findings.is_empty() }

    prove if is_fresh { fitness.is_filled(material, record, place, in_book) } by {
      fitness.staging_meets_rules(material, record, place, in_book)
    }

    findings.append(judge_place(material, record, place, chosen, in_book))
  }

  findings
}

// `in_book` has the digests of `paths_to_compare`. The findings for any one path are in the order
// in which they're reported.
pub fn judge(book: Book, staged: Staged, in_book: Digests) -> List<Finding> {
  claim is_fit(result) == fitness.is_fit_to_print(book, staged, in_book)
  claim if fitness.is_freshly_staged(book, staged, in_book) { result.is_empty() }

  var findings = missing_or_altered(staged) + extras(staged) + dropped(book, staged.record)
  spec was_fit = is_fit(findings)
  for index, material in book.materials {
    invariant is_fit(findings)
      == (was_fit and every done in 0..index {
        fitness.has_unit(
          book.materials[done],
          staged.record,
          layout.unit_folder(book, done),
          in_book,
        )
      })

    findings.append(judge_unit(material, staged.record, layout.unit_folder(book, index), in_book))
  }

  findings
}
