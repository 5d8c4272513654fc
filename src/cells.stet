// Reads the text in one cell of a table: a test, or a value that a row gives.
import scan { Scanner }
import ./conditions { Edge, Pattern, Range, Test }
import ./mistakes { Mistake, mistake }
import ./values { Field, Kind, Value }
import ./words { eat_comma, eat_keyword, expect_end, read_text }

// Returns none for `-`, which accepts anything.
pub fn parse_test(cell: Str, field: Field) -> Test? {
  claim if succeeds and result is some(test) { test.has_no_covering_pair() }

  if cell == "-" { return none }
  var scanner = scan.new(cell)
  is_negated = eat_keyword(edit scanner, "not")
  if eat_keyword(edit scanner, "blank") {
    if field.shape != :optional {
      fail mistake("{field.name} can't be blank, since it isn't an optional input")
    }

    expect_end(edit scanner)
    return if is_negated { :is_not_blank } else { :is_blank }
  }

  if eat_keyword(edit scanner, "has") != (field.shape == :list) {
    fail mistake(
      if field.shape == :list {
        "{field.name} is a list, so its tests begin with `has` or `not has`"
      } else {
        "`has` is for lists, and {field.name} isn't one"
      }
    )
  }

  var patterns: List<Pattern> = [read_pattern(edit scanner, field)]
  while eat_comma(edit scanner) { patterns.push(read_pattern(edit scanner, field)) }
  expect_end(edit scanner)
  if conditions.has_covering_pair(patterns) {
    fail mistake(
      "a comma means \"or\", so two of these comparisons leave no value out between them. "
        + "A band goes in brackets, as in [5..10)"
    )
  }

  if is_negated { :none_of(patterns) } else { :any_of(patterns) }
}

pub fn parse_value(cell: Str, field: Field) -> Value {
  var scanner = scan.new(cell)
  value = read_value(edit scanner, field)
  expect_end(edit scanner)
  value
}

fn read_pattern(edit scanner: Scanner, field: Field) -> Pattern {
  if scanner.eat_token("<=") { return below(:including(read_position(edit scanner, field))) }
  if scanner.eat_token("<") { return below(:excluding(read_position(edit scanner, field))) }
  if scanner.eat_token(">=") { return above(:including(read_position(edit scanner, field))) }
  if scanner.eat_token(">") { return above(:excluding(read_position(edit scanner, field))) }
  if scanner.eat_token("[") {
    return :within(read_range(edit scanner, field, includes_low: true))
  }

  if scanner.eat_token("(") {
    return :within(read_range(edit scanner, field, includes_low: false))
  }

  value = read_value(edit scanner, field)
  if scanner.eat_token("..") {
    fail mistake("a range needs brackets that say which ends it includes, as in [1..5)")
  }

  position = value.position() else return :exactly(value)
  :within(Range { low: :including(position), high: :including(position) })
}

fn below(high: Edge) -> Pattern { :within(Range { low: :unbounded, high }) }

fn above(low: Edge) -> Pattern { :within(Range { low, high: :unbounded }) }

// Reads what follows a range's opening bracket.
fn read_range(edit scanner: Scanner, field: Field, includes_low: Bool) -> Range {
  // An empty range would quietly pass its cases on to another row.
  claim if succeeds {
    any position: i128 { result.has(position) }
  }

  low = read_position(edit scanner, field)
  if not scanner.eat_token("..") {
    fail mistake("a range has `..` between its ends, as in [1..5)")
  }

  high = read_position(edit scanner, field)
  includes_high = scanner.eat_token("]")
  if not includes_high and not scanner.eat_token(")") {
    fail mistake("a range ends with `]` to include its end, or `)` to leave it out")
  }

  // Positions are whole, so there's no value between two neighbors, such as a day and the next.
  range = Range { low: edge(low, includes_low), high: edge(high, includes_high) }
  lowest = if includes_low { low } else { low + 1 }
  if not range.has(lowest) { fail mistake("no value can be in this range") }
  range
}

fn edge(position: i128, is_included: Bool) -> Edge {
  if is_included { :including(position) } else { :excluding(position) }
}

fn read_position(edit scanner: Scanner, field: Field) -> i128 {
  if not field.kind.is_ordered() {
    fail mistake("only numbers and dates have ranges, and {field.name} is neither")
  }

  read_value(edit scanner, field).position() else panic("an ordered value has a position")
}

fn read_value(edit scanner: Scanner, field: Field) -> Value {
  text = read_text(edit scanner)
  field.kind.parse(text) else fail mistake(field.refusal(text))
}
