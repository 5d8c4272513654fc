// Reads the text in one cell of a table: a test, or a value that a row gives.
import scan { Scanner }
import unicode
import ./conditions { Edge, Pattern, Range, Test }
import ./mistakes { Mistake, mistake }
import ./values { Field, Kind, Value }

// Returns none for `-`, which accepts anything.
pub fn parse_test(cell: Str, field: Field) -> Test? {
  claim if succeeds and result is some(test) { test.has_no_covering_pair() }

  if cell == "-" { return none }
  var scanner = scan.new(cell)
  is_negated = eat_keyword(edit scanner, "not")
  if eat_keyword(edit scanner, "blank") {
    if field.shape != :optional {
      fail mistake("{field.name} can't be blank, since it isn't an optional input")
    }

    expect_end(edit scanner)
    return if is_negated { :is_not_blank } else { :is_blank }
  }

  if eat_keyword(edit scanner, "has") != (field.shape == :list) {
    fail mistake(
      if field.shape == :list {
        "{field.name} is a list, so its tests begin with `has` or `not has`"
      } else {
        "`has` is for lists, and {field.name} isn't one"
      }
    )
  }

  var patterns: List<Pattern> = [read_pattern(edit scanner, field)]
  while eat_comma(edit scanner) { patterns.push(read_pattern(edit scanner, field)) }
  expect_end(edit scanner)
  if conditions.has_covering_pair(patterns) {
    fail mistake(
      "a comma means \"or\", so two of these comparisons leave no value out between them. "
        + "A band goes in brackets, as in [5..10)"
    )
  }

  if is_negated { :none_of(patterns) } else { :any_of(patterns) }
}

pub fn parse_value(cell: Str, field: Field) -> Value {
  var scanner = scan.new(cell)
  value = read_value(edit scanner, field)
  expect_end(edit scanner)
  value
}

fn read_pattern(edit scanner: Scanner, field: Field) -> Pattern {
  if scanner.eat_token("<=") { return below(:including(read_position(edit scanner, field))) }
  if scanner.eat_token("<") { return below(:excluding(read_position(edit scanner, field))) }
  if scanner.eat_token(">=") { return above(:including(read_position(edit scanner, field))) }
  if scanner.eat_token(">") { return above(:excluding(read_position(edit scanner, field))) }
  if scanner.eat_token("[") {
    return :within(read_range(edit scanner, field, includes_low: true))
  }

  if scanner.eat_token("(") {
    return :within(read_range(edit scanner, field, includes_low: false))
  }

  value = read_value(edit scanner, field)
  if scanner.eat_token("..") {
    fail mistake("a range needs brackets that say which ends it includes, as in [1..5)")
  }

  position = value.position() else return :exactly(value)
  :within(Range { low: :including(position), high: :including(position) })
}

fn below(high: Edge) -> Pattern { :within(Range { low: :unbounded, high }) }

fn above(low: Edge) -> Pattern { :within(Range { low, high: :unbounded }) }

// Reads what follows a range's opening bracket.
fn read_range(edit scanner: Scanner, field: Field, includes_low: Bool) -> Range {
  // An empty range would quietly pass its cases on to another row.
  claim if succeeds {
    any position: i128 { result.has(position) }
  }

  low = read_position(edit scanner, field)
  if not scanner.eat_token("..") {
    fail mistake("a range has `..` between its ends, as in [1..5)")
  }

  high = read_position(edit scanner, field)
  includes_high = scanner.eat_token("]")
  if not includes_high and not scanner.eat_token(")") {
    fail mistake("a range ends with `]` to include its end, or `)` to leave it out")
  }

  // Positions are whole, so there's no value between two neighbors, such as a day and the next.
  range = Range { low: edge(low, includes_low), high: edge(high, includes_high) }
  lowest = if includes_low { low } else { low + 1 }
  if not range.has(lowest) { fail mistake("no value can be in this range") }
  range
}

fn edge(position: i128, is_included: Bool) -> Edge {
  if is_included { :including(position) } else { :excluding(position) }
}

fn read_position(edit scanner: Scanner, field: Field) -> i128 {
  if not field.kind.is_ordered() {
    fail mistake("only numbers and dates have ranges, and {field.name} is neither")
  }

  read_value(edit scanner, field).position() else panic("an ordered value has a position")
}

fn read_value(edit scanner: Scanner, field: Field) -> Value {
  text = read_text(edit scanner)
  field.kind.parse(text) else fail mistake(field.refusal(text))
}

// Reads a word, or any text in quotes.
pub fn read_text(edit scanner: Scanner) -> Text {
  if scanner.eat_token("\"") { return read_quoted(edit scanner) }
  word = read_word(edit scanner)
  if word.is_empty() { fail unexpected(scanner, "a value") }
  if looks_like_a_test(word) {
    fail mistake("expected a value, but found `{word}`. If that's the value, put it in quotes")
  }

  word
}

// Taken as text, a mistyped `-` or `blank` would quietly pass its cases on to another row.
fn looks_like_a_test(word: Str) -> Bool {
  word is "not" | "has" or word.equals_no_case_ascii("blank") or word.bytes.all(byte => byte == '-')
}

// Reads what follows an opening quote. As in CSV, two quotes stand for one.
fn read_quoted(edit scanner: Scanner) -> Text {
  var text = ""
  loop {
    text.add(scanner.eat_until('"'))
    if not scanner.eat("\"") { fail mistake("a quote isn't closed") }
    if not scanner.eat("\"") { break }
    text.push('"')
  }

  // A case's values are trimmed, and an empty one is missing, so neither could match.
  if text.is_empty() or unicode.trim(text) != text {
    fail mistake("text can't be empty, or begin or end with a space")
  }

  text
}

pub fn read_word(edit scanner: Scanner) -> Text {
  _ = scanner.skip_to_token()
  (run, _) = unicode.split_prefix_where(scanner.rest, is_in_word)
  word: Text = run.cut_text("..").0
  _ = scanner.eat(word)
  word
}

// A word has few symbols, so that an operator from another language, such as != or *, is refused
// and not taken for text. Many scripts write their vowels as marks, which aren't letters.
fn is_in_word(c: Char) -> Bool {
  unicode.is_letter(c)
    or c is '_' | '-' | '.' | '/'
    or unicode.category(c) is :decimal_number | :nonspacing_mark | :spacing_mark
}

pub fn eat_keyword(edit scanner: Scanner, keyword: Str) -> Bool {
  var ahead = copy scanner
  if read_word(edit ahead) != keyword { return false }
  scanner.eat_token(keyword)
}

// Refuses 1,000, which would otherwise be read as "1 or 0".
pub fn eat_comma(edit scanner: Scanner) -> Bool {
  if not scanner.eat_token(",") { return false }
  if scanner.peek_byte() is some('0'..='9') {
    fail mistake("write a number without commas, and put a space after a comma between values")
  }

  true
}

pub fn expect_end(edit scanner: Scanner) {
  if scanner.skip_to_token() is not none {
    fail mistake("didn't expect `{scanner.rest}`. Text with spaces or symbols goes in quotes")
  }
}

pub fn unexpected(scanner: Scanner, wanted: Str) -> Mistake {
  found = if scanner.is_at_end() { "nothing" } else { "`{scanner.rest}`" }
  mistake("expected {wanted}, but found {found}")
}
