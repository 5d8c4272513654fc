// The command: reads the rules and the cases, and prints how each case is decided.
import cli
import csv
import io
import printf
import ./cases
import ./drafts
import ./report
import ./rulebook { Rulebook }

// Runs cases through linked decision tables, and shows the deciding rows and the near misses.
// Exits with 0 if every table decided, 1 if one couldn't, and 2 for a mistake in what it's given.
data Options {
  rules: cli.File,         // the file of tables
  inputs: List<Text>,      // one case's inputs, such as weight=2.5
  cases: cli.FileOrDash?,  // a CSV file with a case in each row, or - for standard input
} where inputs.is_empty() or cases is none, "give NAME=VALUE or --cases, but not both"

Options is cli.Cli {
  rules as "RULES", inputs as "NAME=VALUE", cases as "--cases FILE"
}

const trouble: u8 = 2

// How many cases ended each way.
data Tally { decided: Int = 0, failed: Int = 0, unreadable: Int = 0 }

fn Tally.exit_code(self) -> u8 {
  if @unreadable > 0 { trouble } else if @failed > 0 { 1 } else { 0 }
}

fn run_one(book: Rulebook, inputs: [Text]) -> Tally {
  run = book.run(cases.from_arguments(book, inputs))
  io.with_stdout(add => add(report.text(book, run, none)))
  if run.is_decided() { Tally { decided: 1 } } else { Tally { failed: 1 } }
}

// A case with a wrong value is reported, and the rest still run.
fn run_file(book: Rulebook, file: cli.FileOrDash) -> Tally {
  text = io.reader_or_stdin(file.path()).read_all().into_text()
    else fail cases.CaseError { message: "{file.text()}: it isn't UTF-8 text" }
  var reader = cases.open_csv(book, text), tally = Tally {}
  io.with_stdout(
    add => while reader.next() {
      facts = cases.from_row(book, reader) catch e {
        complain("{file.text()}:{reader.line}: {e.message}")
        tally.unreadable += 1
        continue
      }

      run = book.run(facts)
      if run.is_decided() { tally.decided += 1 } else { tally.failed += 1 }
      add(report.text(book, run, cases.name_of_row(reader)))
      add("\n")
    }
  )

  io.print_error("{tally.decided} decided, {tally.failed} failed, {tally.unreadable} unreadable")
  tally
}

fn run_cases(options: Options) -> Tally {
  book = rulebook.load(io.read_text(options.rules.path()))
  if options.cases is some(file) { run_file(book, file) } else { run_one(book, options.inputs) }
}

fn complain(message: Str) {
  io.print_error("decide: {printf.replace_control_chars(message)}")
}

fn main() -> u8 {
  options = cli.read<Options>("decide", reject_repeats: true) catch e { return cli.report(e) }
  tally = run_cases(options) catch failure {
    complain(match failure {
      drafts.RulesError(e) => "{options.rules.text()}:{e.line}: {e.message}"
      cases.CaseError(e) => e.message
      csv.ParseError(e) => "line {e.line} of the cases: {e.kind.message()}"
      io.Error(e) => "{e.unquoted()}"
    })

    return trouble
  }

  tally.exit_code()
}
