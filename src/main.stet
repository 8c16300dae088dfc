// editions BOOK [--out FOLDER | --check FOLDER]
import cli
import error
import io
import system
import ./checking
import ./editions
import ./fields { Mistake }
import ./inspecting
import ./layout
import ./misfiling
import ./outline
import ./preview
import ./reading
import ./staging

// Previews the language editions of the textbook in the folder BOOK, and stages the complete ones.
data Options {
  book: cli.File,
  out: cli.File?,    // copy the complete editions to this new folder
  check: cli.File?,  // say whether the editions that were staged in this folder are fit to print
} where out is none or check is none, "--out and --check can't be given together"

Options is cli.Cli {
  book as "BOOK", out as "-o --out FOLDER", check as "--check FOLDER"
}

type OutIsInBook {}

const exit_blocked_or_unfit: u8 = 1
const exit_failed: u8 = 2

// Files are only written by staging, and only from `preview_and_stage`, whose claims say when.
claim never uses files except [files.read, staging.stage]
claim never uses staging.stage except [preview_and_stage]

// It stages only if there's an --out. Returns whether every edition is complete.
fn preview_and_stage(options: Options) -> Bool {
  // A preview changes nothing.
  claim never uses files except [files.read, staging.stage]
  claim if options.out is none { staging.stage never called }

  // What's previewed and what's staged are the complete editions of the book that was read.
  claim before preview.describe(shown, previewed) {
    last reading.survey returned found and identical(found, shown) and found.book.yields(previewed)
  }

  claim before staging.stage(_, _, staged, _) {
    last reading.survey returned found and found.book.yields(staged)
  }

  // A run that ends well has staged them if it was asked to, and says whether any is missing.
  claim if succeeds {
    last reading.survey returned found
      and result == found.book.languages.all(language => found.book.is_ready_in(language))
      and if options.out is not none
          and found.book.languages.any(language => found.book.is_ready_in(language)) {
            staging.stage returned _
          }
  }

  folder = io.Folder.open_to_read(options.book.path())
  if options.out is some(out) and io.is_within(out.path(), options.book.path()) {
    fail OutIsInBook {}
  }

  survey = reading.survey(folder)
  complete = editions.assemble_complete(survey.book)
  print(preview.describe(survey, complete))
  if options.out is some(out) {
    if complete.is_empty() {
      print("Nothing was staged.\n")
    } else {
      proof layout.names_carry_over(survey.book, complete)
      staging.stage(folder, survey.book, complete, out.path())
      print("Staged: {complete.map(edition => edition.language.code).join(", ")}\n")
    }
  }

  complete.size == survey.book.languages.size
}

// Returns whether every edition in `press` is fit to print.
fn check(book: Path, press: Path) -> Bool {
  claim never uses files except [files.read]

  // What's reported, and what the exit code goes by, are the verdicts against the book that was
  // read.
  claim before checking.check(_, judged, _) {
    last reading.survey returned found and identical(judged, found.book)
  }

  claim before checking.describe(_, shown) { last checking.check returned given and shown == given }
  claim if succeeds {
    last checking.check returned given and result == every verdict in given { verdict.is_fit() }
  }

  folder = io.Folder.open_to_read(book)
  survey = reading.survey(folder)
  verdicts = checking.check(folder, survey.book, io.Folder.open_to_read(press))
  print(checking.describe(survey.book.languages, verdicts))
  verdicts.all(verdict => verdict.is_fit())
}

fn preview_stage_or_check(options: Options) -> Bool {
  // A check changes nothing.
  claim if options.check is not none { staging.stage never called }

  press = options.check else return preview_and_stage(options)
  check(options.book.path(), press.path())
}

fn print(text: Str) { io.with_stdout(add => add(text)) }

fn describe_staging_failure(failure: error.Error) -> Text {
  if failure.code == "exists" { return "--out has to be a new folder: {failure.detail()}" }

  "couldn't stage: {failure.detail()}"
}

fn describe_misfiled(misfiled: misfiling.Misfiled) -> Text {
  match misfiled {
    :folder(path) => "{path} is a folder that {outline.file_name} doesn't list"
    :note(path) => "{path} is a note beside {outline.file_name}"
  }
}

fn main() -> u8 {
  options = cli.read<Options>("editions") catch e { return cli.report(e) }
  is_all_well = preview_stage_or_check(options) catch e {
    messages: List<Text> = match e {
      io.Error(failure) => [failure.unquoted()]
      error.Error(failure) => [describe_staging_failure(failure)]
      Mistake(mistake) => ["{outline.file_name}: {mistake.describe()}"]
      misfiling.Refusal(refusal) => refusal.misfiled.map(describe_misfiled)
      inspecting.Refusal(refusal) => refusal.faults.map(((path, fault)) => "{path} {fault.message}")
      staging.Emptied(emptied) => ["{emptied.path} was emptied before it could be copied"]
      OutIsInBook(_) => ["--out can't be inside the book's folder"]
    }

    for message in messages { Log.line("editions: {system.unquoted_line(message)}") }
    return exit_failed
  }

  if is_all_well { 0 } else { exit_blocked_or_unfit }
}
