// The report of what each complete edition holds, and what blocks the others.
import ./editions { Book, Edition }
import ./explaining
import ./layout { Placement }
import ./outline { Keeps, Language }
import ./reading { Survey }
import ./reports

fn describe_placement(placement: Placement, keeps: Keeps, language: Language) -> Text {
  pick = placement.pick
  chain = pick.chain.map(id => id.label()).join(" <- ")
  remark = if pick.id.series.language != language.code {
    " (shared, no words)"
  } else if keeps.has(pick.id.series) {
    " (kept)"
  } else {
    ""
  }

  "  {placement.to} <- {chain}{remark}"
}

fn describe_complete(book: Book, edition: Edition) -> List<Text> {
  language = edition.language
  var lines: List<Text> = [reports.heading(language, "complete")]
  for index, chapter in edition.chapters {
    material = book.materials[index]
    for placement in layout.place_chapter(edition, index) {
      lines.push(describe_placement(placement, material.unit.keeps, language))
    }

    for reason in explaining.passed_over(material, language.code, chapter) {
      lines.push("    passed over, {reason}")
    }
  }

  lines
}

fn describe_blocked(book: Book, language: Language) -> List<Text> {
  var lines: List<Text> = [reports.heading(language, "blocked")]
  for material in book.materials {
    reasons = explaining.blockers(material, language.code)
    if not reasons.is_empty() { lines.push("  {material.unit.name}") }
    for reason in reasons { lines.push("    {reason}") }
  }

  lines
}

fn describe_unused(book: Book) -> List<Text> {
  book.materials.filter_map(material => {
    labels = explaining.unused(material, book.languages).map(id => id.label())
    if labels.is_empty() { none } else { some("  {material.unit.name}: {labels.join(", ")}") }
  })
}

// `complete` has the editions that could be assembled from the survey's book.
pub fn describe(survey: Survey, complete: [Edition]) -> Text {
  book = survey.book
  var lines = List<Text>()
  for language in book.languages {
    lines.append(match complete.first_where(edition => edition.language == language) {
      some(edition) => describe_complete(book, edition)
      none => describe_blocked(book, language)
    })

    lines.push("")
  }

  unused = describe_unused(book)
  if not unused.is_empty() {
    lines.push("Not used by any edition, so check that they're in the right folder:")
    lines.append(unused)
    lines.push("")
  }

  if not survey.ignored.is_empty() {
    lines.push("Ignored, since they're links or fit nothing in {outline.file_name}:")
    for path in survey.ignored { lines.push("  {path}") }
    lines.push("")
  }

  lines.push("Complete editions: {complete.size} of {book.languages.size}")
  reports.join_safely(lines)
}
