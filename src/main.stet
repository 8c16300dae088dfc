// editions BOOK
import cli
import io
import system
import ./fields { Mistake }
import ./outline
import ./reading

// Lists the language editions of the textbook in the folder BOOK.
data Options { book: cli.File }

Options is cli.Cli { book as "BOOK" }

const exit_bad_input: u8 = 2

// Prints the message on standard error, with any control characters escaped, and returns the code.
fn report_error(exit_code: u8, message: Str) -> u8 {
  io.report(exit_code, "editions: {system.unquoted_line(message)}")
}

fn main() -> u8 {
  options = cli.read<Options>("editions") catch e { return cli.report(e) }
  survey = reading.survey(io.Folder.open_to_read(options.book.path())) catch e {
    return report_error(exit_bad_input, match e {
      io.Error(failure) => failure.unquoted()
      Mistake(mistake) => "{outline.file_name}: {mistake.describe()}"
    })
  }

  for language in survey.book.languages { Console.print("{language.name} ({language.code})") }
  0
}
