// Checks each edition in a staged folder against today's book, and words the report.
import io
import ./editions { Book }
import ./fitness
import ./hashing { Digests }
import ./inspecting { Staged }
import ./judging { Finding, Problem }
import ./outline { Language }
import ./reports

pub data Verdict { code: Text, findings: List<Finding> }

pub fn Verdict.is_fit(self) -> Bool { judging.is_fit(@findings) }

spec fn is_verdict_on(verdict: Verdict, book: Book, staged: Staged) -> Bool {
  verdict.code == staged.record.code and any judging.judge(_, _, in_book) returned _ {
    verdict.is_fit() == fitness.is_fit_to_print(book, staged, in_book)
  }
}

// `book` was read from `folder`. Returns a verdict for each edition that's in `press`.
pub fn check(folder: io.Folder, book: Book, press: io.Folder) -> List<Verdict> {
  claim if succeeds {
    last inspecting.inspect returned found
      and result.size == found.size
      and every at, staged in found { is_verdict_on(result[at], book, staged) }
  }

  var in_book = Digests(), verdicts = List<Verdict>()
  inspected = inspecting.inspect(press, book.languages)
  for at, staged in inspected {
    invariant verdicts.size == at
      and every done in 0..at { is_verdict_on(verdicts[done], book, inspected[done]) }

    for path in judging.paths_to_compare(book, staged.record) {
      if not in_book.has(path) { in_book[path] = hashing.digest_of(folder, path) }
    }

    findings = judging.judge(book, staged, in_book)
    verdicts.push(Verdict { code: staged.record.code, findings })
  }

  verdicts
}

fn describe_problem(problem: Problem) -> Text {
  match problem {
    :missing => "missing: it isn't in the folder"
    :altered => "altered: it isn't what was staged"
    :dropped => "dropped: {outline.file_name} no longer puts it here"
    :edited(id) => "edited: {id.label()} changed without a new number"
    :blocker(line) => line
    :replacement(id) => "replacement: {id.label()} would be staged now"
    :extra => "extra: it wasn't staged"
    :added => "added: {outline.file_name} now asks for it"
  }
}

fn describe_edition(language: Language, verdicts: [Verdict]) -> List<Text> {
  verdict = verdicts.first_where(each => each.code == language.code)
    else return [reports.heading(language, "not staged")]

  state = if verdict.is_fit() { "fit to print" } else { "not fit to print" }
  var lines: List<Text> = [reports.heading(language, state)]

  // The sort is stable, so one path's findings stay in their order.
  findings = verdict.findings.sorted_by(finding => finding.path)
  for at, finding in findings {
    if at == 0 or findings[at - 1].path != finding.path { lines.push("  {finding.path}") }
    lines.push("    {describe_problem(finding.problem)}")
  }

  lines
}

pub fn describe(languages: [Language], verdicts: [Verdict]) -> Text {
  var lines = languages.flat_map(language => describe_edition(language, verdicts) + [""])
  lines.push("Fit to print: {verdicts.count(verdict => verdict.is_fit())} of {verdicts.size}")
  reports.join_safely(lines)
}
