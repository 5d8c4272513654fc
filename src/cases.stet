// Turns what a user gave for a case into facts.
import unicode
import ./conditions { Fact }
import ./rows { Facts }
import ./rulebook { Rulebook }
import ./values { Field }

pub data CaseError { message: Text }

// Reads arguments such as weight=2.
pub fn from_arguments(book: Rulebook, arguments: [Text]) -> Facts {
  var given = Map<Text, Text>()
  for argument in arguments {
    (name, some(written)) = argument.cut('=')
      else fail CaseError { message: "expected NAME=VALUE, but got `{argument}`" }
    check_is_input(book, name)
    if given.has(name) { fail CaseError { message: "{name} is given twice" } }
    given[name] = written
  }

  facts_from(book, name => given.get(name))
}

// A misspelled name is refused, since an optional input would quietly be taken as blank.
fn check_is_input(book: Rulebook, name: Str) {
  if book.inputs.has(name) { return }
  names = if book.inputs.is_empty() { "none" } else { book.inputs.keys().join(", ") }
  fail CaseError { message: "`{name}` isn't an input. The rules have {names}" }
}

fn facts_from(book: Rulebook, written_for: fn(Str) -> Text?) -> Facts {
  var facts = Facts()
  for name, field in book.inputs {
    written = written_for(name) else ""
    if read_fact(field, unicode.trim(written)) is some(fact) { facts[name] = fact }
  }

  facts
}

// Returns none if the input is missing.
fn read_fact(field: Field, written: Str) -> Fact? {
  // Nothing is never read as a value, and a value is never read as nothing.
  claim if written.is_empty() {
    succeeds and if field.shape == :optional { result is some(:blank) } else { result is none }
  }

  claim if succeeds and not written.is_empty() { result is some(:one(_)) }

  if written.is_empty() {
    return if field.shape == :optional { :blank } else { none }
  }

  :one(field.kind.parse(written) else fail CaseError { message: field.refusal(written) })
}
