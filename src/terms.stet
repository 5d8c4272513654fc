// The parts of a formula, and what they come to for a case.
import ./arithmetic { Ratio }
import ./fractions { Fraction, Operator, Rounding, Step }
import ./numbers { Number, Places }
import ./rows { Facts }

// `round(x, 2)` has a step of 0.01, and `max(a, b, c)` is `max(max(a, b), c)`.
pub type Term =
  | number(Number)
  | name(Text)
  | operation(Operator, Term, Term)
  | rounded(Term, Rounding, Step)

// From left to right, with any repeats.
pub fn Term.names(self) -> List<Text> {
  claim result == @named()

  match self {
    :number(_) => []
    :name(name) => [name]
    :operation(_, left, right) => left.names() + right.names()
    :rounded(inner, _, _) => inner.names()
  }
}

// Returns none if it lacks a value, divides by zero or has too many digits.
pub fn Term.work_out(self, facts: Facts) -> Number? {
  claim result == @exact_result(facts)

  amount = try @evaluate(facts)
  amount.value.to_number(amount.places)
}

pub fn Term.divides_by_zero(self, facts: Facts) -> Bool {
  claim result == @has_zero_divisor(facts)

  @names().all(name => number_in(facts, name) is not none) and @evaluate(facts) is none
}

// `places` is the fewest that it would be printed with.
data Amount { value: Fraction, places: Places }

fn Amount.new(number: Number) -> Amount {
  Amount { value: Fraction(number), places: number.places }
}

fn Term.evaluate(self, facts: Facts) -> Amount? {
  claim (result is none) == (@exact(facts) is none)
  claim if result is some(amount) {
    @exact(facts) == amount.value.ratio() and amount.places == @places(facts)
  }

  match self {
    :number(number) => Amount(number)
    :name(name) => Amount(try number_in(facts, name))
    :operation(operator, left, right) => {
      first = try left.evaluate(facts)
      second = try right.evaluate(facts)
      places = max(first.places, second.places)
      Amount { value: try operator.apply(first.value, second.value), places }
    }
    :rounded(inner, rounding, step) => {
      unrounded = try inner.evaluate(facts)
      Amount { value: unrounded.value.rounded(rounding, step), places: step.places }
    }
  }
}

// Returns none for what's missing or blank.
pub fn number_in(facts: Facts, name: Str) -> Number? {
  claim result == known_number(facts, name)

  if facts.get(name) is some(:one(:number(number))) { number } else { none }
}

pub spec fn known_number(facts: Facts, name: Str) -> Number? {
  match try facts.get(name) {
    :one(:number(number)) => number
    :one(_) | :many(_) | :blank => none
  }
}

pub spec fn Term.named(self) -> [Text] {
  match self {
    :number(_) => []
    :name(name) => [name]
    :operation(_, left, right) => left.named() + right.named()
    :rounded(inner, _, _) => inner.named()
  }
}

// What the arithmetic gives, with no limit on its digits.
spec fn Term.exact(self, facts: Facts) -> Ratio? {
  match self {
    :number(number) => arithmetic.of_units(number.units)
    :name(name) => arithmetic.of_units((try known_number(facts, name)).units)
    :operation(operator, left, right) => {
      first = try left.exact(facts)
      second = try right.exact(facts)
      if operator == :divided_by and second.top == 0 { return none }
      arithmetic.operate(operator, first, second)
    }
    :rounded(inner, rounding, step) =>
      arithmetic.round(try inner.exact(facts), rounding, step.units)
  }
}

// The most places of any number or named value, where a rounding counts as one number.
spec fn Term.places(self, facts: Facts) -> Places {
  match self {
    :number(number) => number.places
    :name(name) => known_number(facts, name)?.places else 0
    :operation(_, left, right) => max(left.places(facts), right.places(facts))
    :rounded(_, _, step) => step.places
  }
}

pub spec fn Term.exact_result(self, facts: Facts) -> Number? {
  opaque
  (try @exact(facts)).as_number(@places(facts))
}

// With a value for each name, that's the only way for the arithmetic to give nothing.
pub spec fn Term.has_zero_divisor(self, facts: Facts) -> Bool {
  opaque
  @exact(facts) is none and every name in @named() { known_number(facts, name) is not none }
}

// No amount comes of a value that's missing or blank, even if it's multiplied by zero.
pub proof fn nothing_counts_as_zero(term: Term, facts: Facts) {
  claim if any name in term.named() { known_number(facts, name) is none } {
    term.exact(facts) is none and term.exact_result(facts) is none
  }

  match term {
    :operation(_, left, right) => {
      nothing_counts_as_zero(left, facts)
      nothing_counts_as_zero(right, facts)
    }
    :rounded(inner, _, _) => nothing_counts_as_zero(inner, facts)
    :number(_) | :name(_) => {}
  }
}

// A term depends only on what it names.
pub proof fn unnamed_facts_never_matter(term: Term, facts: Facts, others: Facts) {
  require every name in term.named() { facts.get(name) == others.get(name) }
  claim term.exact(facts) == term.exact(others) and term.places(facts) == term.places(others)
  claim term.exact_result(facts) == term.exact_result(others)
  claim term.has_zero_divisor(facts) == term.has_zero_divisor(others)

  match term {
    :operation(_, left, right) => {
      unnamed_facts_never_matter(left, facts, others)
      unnamed_facts_never_matter(right, facts, others)
    }
    :rounded(inner, _, _) => unnamed_facts_never_matter(inner, facts, others)
    :number(_) | :name(_) => {}
  }
}
