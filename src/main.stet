// editions BOOK
import cli
import io
import system
import ./editions
import ./fields { Mistake }
import ./outline
import ./preview
import ./reading

// Previews the language editions of the textbook in the folder BOOK.
data Options { book: cli.File }

Options is cli.Cli { book as "BOOK" }

const exit_blocked: u8 = 1
const exit_bad_input: u8 = 2

// Prints the message on standard error, with any control characters escaped, and returns the code.
fn report_error(exit_code: u8, message: Str) -> u8 {
  io.report(exit_code, "editions: {system.unquoted_line(message)}")
}

// Returns whether every edition is complete.
fn run(options: Options) -> Bool {
  folder = io.Folder.open_to_read(options.book.path())
  survey = reading.survey(folder)
  complete = editions.assemble_complete(survey.book)
  io.with_stdout(add => add(preview.describe(survey, complete)))
  complete.size == survey.book.languages.size
}

fn main() -> u8 {
  options = cli.read<Options>("editions") catch e { return cli.report(e) }
  is_all_complete = run(options) catch e {
    return match e {
      io.Error(failure) => report_error(exit_bad_input, failure.unquoted())
      Mistake(mistake) => report_error(exit_bad_input, "{outline.file_name}: {mistake.describe()}")
    }
  }

  if is_all_complete { 0 } else { exit_blocked }
}
