// Turns what a user gave for a case into facts.
import system
import unicode
import ./conditions { Fact }
import ./rows { Facts }
import ./rulebook { Rulebook }
import ./sheets { Record, Sheet }
import ./values { Field }

pub data CaseError { message: Text }

// Reads arguments such as weight=2.
pub fn from_arguments(book: Rulebook, arguments: [Text]) -> Facts {
  claim if succeeds { book.are_inputs(result) }

  var given = Map<Text, Text>()
  for escaped in arguments {
    // Bytes that aren't UTF-8 arrive as escapes, which would quietly miss the row meant for them.
    argument = system.raw_name_bytes(escaped).into_text()
      else fail CaseError { message: "`{escaped}` isn't UTF-8 text" }
    (name, some(written)) = argument.cut('=')
      else fail CaseError { message: "expected NAME=VALUE, but got `{argument}`" }
    check_is_input(book, name)
    if given.has(name) { fail CaseError { message: "{name} is given twice" } }
    given[name] = written
  }

  facts_from(book, name => given.get(name))
}

// The column of a CSV file that names its cases.
const name_column = "case"

// Reads a CSV file's heading, which has a column for each input that its cases give.
pub fn open_csv(book: Rulebook, text: Str) -> Sheet {
  sheet = Sheet(text)
  if sheet.names.is_empty() { fail CaseError { message: "the file of cases is empty" } }
  for name in sheet.names {
    if name != name_column { check_is_input(book, name) }
  }

  sheet
}

pub data Case { name: Text, facts: Facts }

// A case that isn't given a name is known by its line.
pub fn from_row(book: Rulebook, sheet: Sheet, record: Record) -> Case {
  claim if succeeds { book.are_inputs(result.facts) }

  cells = sheet.cells_of(record) catch sheets.Slip(slip) {
    fail CaseError { message: slip.message }
  }

  name = unicode.trim(cell_under(name_column, sheet.names, cells) else "")
  Case {
    name: if name.is_empty() { "line {record.line}" } else { name },
    facts: facts_from(book, input => cell_under(input, sheet.names, cells)),
  }
}

fn cell_under(name: Str, heading: [Text], cells: [Text]) -> Str? {
  require cells.size == heading.size

  cells[try heading.find(name)]
}

// A misspelled name is refused, since an optional input would quietly be taken as blank.
fn check_is_input(book: Rulebook, name: Str) {
  if book.inputs.has(name) { return }
  names = if book.inputs.is_empty() { "none" } else { book.inputs.keys().join(", ") }
  fail CaseError { message: "`{name}` isn't an input. The rules have {names}" }
}

fn facts_from(book: Rulebook, written_for: fn(Str) -> Text?) -> Facts {
  // An input that's left out is read as an empty one, and each other is read from its own text.
  claim if succeeds {
    every name, field in book.inputs {
      if written_for(name) is some(written) {
        result.get(name) == read_fact(field, unicode.trim(written))
      } else {
        result.get(name) == read_fact(field, "")
      }
    }
  }

  var facts = Facts()
  for name, field in book.inputs {
    written = written_for(name) else ""
    if read_fact(field, unicode.trim(written)) is some(fact) { facts[name] = fact }
  }

  facts
}

// Returns none if the input is missing.
fn read_fact(field: Field, written: Str) -> Fact? {
  // Nothing is never read as a value, and a value is never read as nothing.
  claim if written.is_empty() {
    succeeds and if field.shape == :optional { result is some(:blank) } else { result is none }
  }

  claim if succeeds and not written.is_empty() {
    result is some(:one(value)) and field.kind.parse(written) == value
  }

  claim fails == (not written.is_empty() and field.kind.parse(written) is none)

  if written.is_empty() {
    return if field.shape == :optional { :blank } else { none }
  }

  :one(field.kind.parse(written) else fail CaseError { message: field.refusal(written) })
}
