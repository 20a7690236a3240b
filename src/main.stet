// The command: it reads an election, has the library count it, and prints the report.
import cli
import io
import system
import /nominate { Election }

// Chooses the nominees from an election in JSON, and prints them with the full count.
data Options {
  file: cli.FileOrDash,  // the election, or - for standard input
  alternates: Bool,      // also say who would replace each nominee, if it withdrew next
}

Options is cli.Cli { file as "FILE" }

fn main() -> u8 {
  options = cli.read<Options>("nominate") catch e { return cli.report(e) }
  source = io.reader_or_stdin(options.file.path()).read_all() catch e { return complain(2, "{e}") }
  election = Election.from_json(source) catch e { return complain(1, "{e}") }
  outcome = nominate.run(election, options.alternates) catch e { return complain(1, "{e}") }
  io.write_stdout(nominate.report_text(election, outcome)) catch e {
    return complain(3, "the report is incomplete: {e}")
  }

  0
}

fn complain(exit_code: u8, message: Str) -> u8 {
  io.report(exit_code, "nominate: {system.unquoted_line(message)}")
}
