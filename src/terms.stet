// The parts of a formula, and what they come to for a case.
import ./fractions { Fraction, Operator, Rounding, Step }
import ./numbers { Number, Places }
import ./rows { Facts }

// `round(x, 2)` has a step of 0.01, and `max(a, b, c)` is `max(max(a, b), c)`.
pub type Term =
  | number(Number)
  | name(Text)
  | operation(Operator, Term, Term)
  | rounded(Term, Rounding, Step)

// From left to right, with any repeats.
pub fn Term.names(self) -> List<Text> {
  match self {
    :number(_) => []
    :name(name) => [name]
    :operation(_, left, right) => left.names() + right.names()
    :rounded(inner, _, _) => inner.names()
  }
}

// Returns none if it lacks a value, divides by zero or has too many digits.
pub fn Term.work_out(self, facts: Facts) -> Number? {
  amount = try @evaluate(facts)
  amount.value.to_number(amount.places)
}

pub fn Term.divides_by_zero(self, facts: Facts) -> Bool {
  @names().all(name => number_in(facts, name) is not none) and @evaluate(facts) is none
}

// `places` is the fewest that it would be printed with.
data Amount { value: Fraction, places: Places }

fn Amount.new(number: Number) -> Amount {
  Amount { value: Fraction(number), places: number.places }
}

fn Term.evaluate(self, facts: Facts) -> Amount? {
  match self {
    :number(number) => Amount(number)
    :name(name) => Amount(try number_in(facts, name))
    :operation(operator, left, right) => {
      first = try left.evaluate(facts)
      second = try right.evaluate(facts)
      places = max(first.places, second.places)
      Amount { value: try operator.apply(first.value, second.value), places }
    }
    :rounded(inner, rounding, step) => {
      unrounded = try inner.evaluate(facts)
      Amount { value: unrounded.value.rounded(rounding, step), places: step.places }
    }
  }
}

// Returns none for what's missing or blank.
pub fn number_in(facts: Facts, name: Str) -> Number? {
  if facts.get(name) is some(:one(:number(number))) { number } else { none }
}
