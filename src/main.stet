// The command: reads the rules and the cases, and prints how each case is decided.
import cli
import csv
import io
import printf
import ./cases
import ./mistakes
import ./report
import ./rulebook { Rulebook, Run }
import ./sheets { Sheet }
import ./totals { RunningTotal }

// Runs cases through linked decision tables, and shows the deciding rows and the near misses.
// Exits with 0 if every table decided, 1 if one couldn't or the total can't be given, and 2 for a
// mistake in what it's given.
data Options {
  rules: cli.File,  // the file of tables
  inputs: List<Text>,  // one case's inputs, such as weight=2.5
  cases: cli.FileOrDash?,  // a CSV file with a case in each row, or - for standard input
  total: Text?,  // with --cases, end with the sum of this number output over all the cases
}
  where inputs.is_empty() or cases is none, "give NAME=VALUE or --cases, but not both",
    total is none or cases is not none, "--total needs --cases"

Options is cli.Cli {
  rules as "RULES", inputs as "NAME=VALUE", cases as "--cases FILE", total as "--total NAME"
}

// The exit codes, which the functions below return. Where more than one applies, the highest wins.
const success: u8 = 0
const undecided: u8 = 1
const trouble: u8 = 2

// How many of a file's cases ended each way.
data Tally { decided: Int = 0, failed: Int = 0, unreadable: Int = 0 }

fn Tally.count(edit self, run: Run) {
  if run.is_decided() { @decided += 1 } else { @failed += 1 }
}

fn Tally.exit_code(self) -> u8 {
  if @unreadable > 0 { trouble } else if @failed > 0 { undecided } else { success }
}

fn run_cases(options: Options) -> u8 {
  book = rulebook.load(io.read_text(options.rules.path()))
  file = options.cases else return run_one(book, options.inputs)
  run_file(book, file, options.total)
}

fn run_one(book: Rulebook, inputs: [Text]) -> u8 {
  run = book.run(cases.from_arguments(book, inputs))
  io.with_stdout(add => add(report.text(book, run, none)))
  if run.is_decided() { success } else { undecided }
}

fn run_file(book: Rulebook, file: cli.FileOrDash, total_name: Text?) -> u8 {
  var total = total_name.map(name => RunningTotal(book, name))
  text = read_cases(file)
  tally = run_rows(book, cases.open_csv(book, text), file.text(), edit total)
  var exit_code = tally.exit_code()

  // A case that couldn't be read has no part in the total, which would then mislead.
  if total is some(finished) and tally.unreadable == 0 {
    exit_code = max(exit_code, print_total(finished))
  }

  io.print_error("{tally.decided} decided, {tally.failed} failed, {tally.unreadable} unreadable")
  exit_code
}

fn read_cases(file: cli.FileOrDash) -> Text {
  io.reader_or_stdin(file.path()).read_all().into_text()
    else fail cases.CaseError { message: "{file.text()}: it isn't UTF-8 text" }
}

// Prints each case's report as it runs. A row that can't be read as a case is reported, and the
// rest still run.
fn run_rows(book: Rulebook, take sheet: Sheet, file_name: Str, edit total: RunningTotal?) -> Tally {
  var tally = Tally {}
  io.with_stdout(
    add => while sheet.next() is some(record) {
      case = cases.from_row(book, sheet, record) catch cases.CaseError(e) {
        complain("{file_name}:{record.line}: {e.message}")
        tally.unreadable += 1
        continue
      }

      run = book.run(case.facts)
      tally.count(run)
      if edit total is some(so_far) { so_far.add(run.facts) }
      add(report.text(book, run, case.name))
      add("\n")
    }
  )

  tally
}

fn print_total(finished: RunningTotal) -> u8 {
  total = finished.total()
  io.with_stdout(add => add(report.total_line(finished.name, total)))
  if total is :amount(_) { success } else { undecided }
}

fn complain(message: Str) {
  io.print_error("decide: {printf.replace_control_chars(message)}")
}

// cli adds these words to any FileOrDash, but the cases are only read.
fn print_help(lines: [LogLine]) {
  for line in lines {
    Console.print(line.unquoted().trim_suffix(" (- for standard input or output)"))
  }
}

fn main() -> u8 {
  options = cli.read<Options>("decide", reject_repeats: true, prints_help: false) catch e {
    if e.reason is not :help { return cli.report(e) }
    print_help(e.help)
    return success
  }

  run_cases(options) catch failure {
    complain(match failure {
      mistakes.RulesError(e) => "{options.rules.text()}:{e.line}: {e.message}"
      cases.CaseError(e) => e.message
      totals.NameError(e) => e.message
      csv.ParseError(e) => "line {e.line} of the cases: {e.kind.message()}"
      io.Error(e) => "{e.unquoted()}"
    })

    trouble
  }
}
