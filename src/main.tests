// These tests run the real main on a simulated machine.
import server/scenarios { CommandResult, run_command, write_file }

test "the editions are listed, unless book.txt is missing or wrong" with scenarios {
  scenarios.run(main, autostart: false, () => {
    expect run_command("book").exit_code == 2
    write_file("book/book.txt", "edition: am Amharic\n")
    expect run_command("book")
      == CommandResult { exit_code: 2, stderr: "editions: book.txt: it lists no unit\n" }

    write_file("book/book.txt", "edition: am Amharic\nunit: plants\n")
    expect run_command("book") == CommandResult { stdout: "Amharic (am)\n" }
  })
}
