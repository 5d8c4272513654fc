// Reads a cell such as `= 4.50 + 0.35 * weight`.
import scan { Scanner }
import ./fractions { Operator, Rounding, Step }
import ./mistakes { mistake }
import ./numbers { Number, Places }
import ./terms { Term }
import ./words { read_word, unexpected }

// This also limits how deep a formula nests, and how many digits its steps can have.
const max_characters = 1000

// `written` is what follows the `=`, for reports.
pub data Formula { term: Term, written: Text }

// Doesn't check what the names stand for.
pub fn parse(cell: Str) -> Formula {
  if cell.char_count() > max_characters {
    fail mistake("a formula can have up to {max_characters.with_commas()} characters")
  }

  if has_comma_between_digits(cell) {
    fail mistake("write a number without commas, and put a space after a comma between terms")
  }

  written = cell.trim_prefix("=").trim()
  var scanner = scan.new(written)
  term = read_sum(edit scanner)
  if scanner.skip_to_token() is not none { fail unexpected(scanner, "`+`, `-`, `*` or `/`") }
  Formula { term, written }
}

// Without this, `max(4,50, fee)` would quietly be the greatest of 4, 50 and the fee.
fn has_comma_between_digits(text: [u8]) -> Bool {
  for at in 2..text.size {
    if text[at - 2].is_digit() and text[at - 1] == ',' and text[at].is_digit() { return true }
  }

  false
}

fn read_sum(edit scanner: Scanner) -> Term {
  var sum = read_product(edit scanner)
  while eat_operator(edit scanner, [('+', :plus), ('-', :minus)]) is some(operator) {
    sum = :operation(operator, sum, read_product(edit scanner))
  }

  sum
}

fn read_product(edit scanner: Scanner) -> Term {
  var product = read_factor(edit scanner)
  while eat_operator(edit scanner, [('*', :times), ('/', :divided_by)]) is some(operator) {
    product = :operation(operator, product, read_factor(edit scanner))
  }

  product
}

fn eat_operator(edit scanner: Scanner, choices: [(u8, Operator)]) -> Operator? {
  sign = try scanner.skip_to_token()
  (_, operator) = try choices.first_where(choice => choice.0 == sign)
  before = scanner.text_since(0).bytes.last()
  _ = scanner.next()
  if sign is '-' | '/' and not (is_space(before) and is_space(scanner.peek_byte())) {
    fail mistake("`{Char(sign)}` needs a space on each side, since it can also be part of a name")
  }

  operator
}

fn is_space(byte: u8?) -> Bool { byte is some(' ' | '\t') }

fn read_factor(edit scanner: Scanner) -> Term {
  if scanner.eat_token("(") {
    inner = read_sum(edit scanner)
    expect_sign(edit scanner, ")")
    return inner
  }

  word = read_word(edit scanner)
  if word.is_empty() { fail unexpected(scanner, "a number or a name") }
  if Number.parse(word) is some(number) { return :number(number) }
  if not scanner.eat_token("(") { return :name(word) }
  call = read_arguments(edit scanner, word)
  expect_sign(edit scanner, ")")
  call
}

fn read_arguments(edit scanner: Scanner, function: Str) -> Term {
  match function {
    "min" => read_extreme(edit scanner, :min)
    "max" => read_extreme(edit scanner, :max)
    "round" => read_rounded(edit scanner, :nearest)
    "ceiling" => read_rounded(edit scanner, :ceiling)
    "floor" => read_rounded(edit scanner, :floor)
    else => fail mistake("`{function}` isn't `min`, `max`, `round`, `ceiling` or `floor`")
  }
}

fn read_extreme(edit scanner: Scanner, operator: Operator) -> Term {
  var extreme = read_sum(edit scanner)
  expect_sign(edit scanner, ",")
  loop {
    extreme = :operation(operator, extreme, read_sum(edit scanner))
    if not scanner.eat_token(",") { return extreme }
  }
}

fn read_rounded(edit scanner: Scanner, rounding: Rounding) -> Term {
  inner = read_sum(edit scanner)
  expect_sign(edit scanner, ",")
  word = read_word(edit scanner)
  :rounded(
    inner,
    rounding,
    if rounding == :nearest { parse_places(word) } else { parse_step(word) },
  )
}

// Gives 0.01 for 2.
fn parse_places(word: Str) -> Step {
  if word.parse_digits(10) is some(count) and Places.of(count) is some(places) {
    return Number.from_units(numbers.last_digit_units(places), places)
      else panic("such a step is at most 1")
  }

  fail mistake("the places have to be a plain whole number, from 0 to {numbers.max_digits}")
}

fn parse_step(word: Str) -> Step {
  if Number.parse(word) is some(step) and step.units > 0 { return step }
  fail mistake("the step has to be a plain number above zero")
}

fn expect_sign(edit scanner: Scanner, sign: Str) {
  if not scanner.eat_token(sign) { fail unexpected(scanner, "`{sign}`") }
}
