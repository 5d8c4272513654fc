// The command: reads the rules and the cases, and prints how each case is decided.
import cli
import io
import printf
import ./cases
import ./drafts
import ./report
import ./rulebook

// Runs a case through linked decision tables, and shows the deciding rows and the near misses.
// Exits with 0 if every table decided, 1 if one couldn't, and 2 for a mistake in the rules or a
// case.
data Options {
  rules: cli.File,     // the file of tables
  inputs: List<Text>,  // the case's inputs, such as weight=2.5
}

Options is cli.Cli { rules as "RULES", inputs as "NAME=VALUE" }

const all_decided: u8 = 0
const some_undecided: u8 = 1
const trouble: u8 = 2

fn run(options: Options) -> u8 {
  book = rulebook.load(io.read_text(options.rules.path()))
  result = book.run(cases.from_arguments(book, options.inputs))
  io.with_stdout(add => add(report.text(book, result, "Case")))
  if result.is_decided() { all_decided } else { some_undecided }
}

fn complain(message: Str) -> u8 {
  io.print_error("decide: {printf.replace_control_chars(message)}")
  trouble
}

fn main() -> u8 {
  options = cli.read<Options>("decide") catch e { return cli.report(e) }
  run(options) catch failure {
    complain(match failure {
      drafts.RulesError(e) => "{options.rules.text()}:{e.line}: {e.message}"
      cases.CaseError(e) => e.message
      io.Error(e) => "{e.unquoted()}"
    })
  }
}
