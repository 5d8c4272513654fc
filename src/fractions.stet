// Exact fractions of any size, for the steps of a formula.
import big { Integer }
import ./arithmetic { Ratio }
import ./numbers { Number, Places }

// It isn't kept in lowest terms, since a formula is too short for its digits to get out of hand.
pub type Fraction { numerator: Integer, denominator: Integer }
  claim @denominator.value() > 0

pub type Operator = plus | minus | times | divided_by | min | max

// With `nearest`, halves go away from zero.
pub type Rounding = nearest | ceiling | floor

pub type Step = Number where it.units > 0

pub spec fn Fraction.ratio(self) -> Ratio {
  Ratio { top: @numerator.value(), bottom: @denominator.value() }
}

pub fn Fraction.new(number: Number) -> Fraction {
  claim result.ratio() == arithmetic.of_units(number.units)

  from_units(Integer.from_i128(number.units))
}

fn from_units(take units: Integer) -> Fraction {
  Fraction { numerator: units, denominator: Integer.from_i128(numbers.units_in_one) }
}

// Returns none for a division by zero.
pub fn Operator.apply(self, left: Fraction, right: Fraction) -> Fraction? {
  claim (result is none) == (self == :divided_by and right.ratio().top == 0)
  claim if result is some(answer) {
    answer.ratio() == arithmetic.operate(self, left.ratio(), right.ratio())
  }

  match self {
    :plus => left.plus(right)
    :minus => left.plus(right.negated())
    :times => left.times(right)
    :divided_by => left.times(try right.inverted())
    :min => if right.is_below(left) { right } else { left }
    :max => if left.is_below(right) { right } else { left }
  }
}

fn Fraction.plus(self, other: Fraction) -> Fraction {
  Fraction {
    numerator: @numerator.mul(other.denominator).add(other.numerator.mul(@denominator)),
    denominator: @denominator.mul(other.denominator),
  }
}

fn Fraction.times(self, other: Fraction) -> Fraction {
  Fraction {
    numerator: @numerator.mul(other.numerator),
    denominator: @denominator.mul(other.denominator),
  }
}

fn Fraction.negated(self) -> Fraction { Fraction { ..self, numerator: @numerator.neg() } }

// The sign stays in the numerator.
fn Fraction.inverted(self) -> Fraction? {
  if @numerator.is_zero() { return none }
  Fraction { numerator: @denominator.mul_int(@numerator.sign()), denominator: @numerator.abs() }
}

fn Fraction.is_below(self, other: Fraction) -> Bool {
  @numerator.mul(other.denominator).compare(other.numerator.mul(@denominator)) < 0
}

// Rounds to a multiple of the step.
pub fn Fraction.rounded(self, rounding: Rounding, step: Step) -> Fraction {
  claim result.ratio() == arithmetic.round(@ratio(), rounding, step.units)

  step_units = Integer.from_i128(step.units)
  count = @numerator_in_units().div_rounded(@denominator.mul(step_units), mode_of(rounding))
    else panic("a step and a denominator are above zero")
  proof quotient_is_whole_steps(
    count.value(),
    @ratio().top * 10.power(18),
    @ratio().bottom * step.units,
    rounding,
  )
  from_units(count.mul(step_units))
}

table mode_of(rounding: Rounding) -> Round {
  :nearest => :half_up
  :ceiling => :ceiling
  :floor   => :floor
}

// The library's rounding is the one that the claims define.
proof fn quotient_is_whole_steps(quotient: Int, amount: Int, step: Int, rounding: Rounding) {
  require step > 0, big.is_rounded_quotient(quotient, amount, step, mode_of(rounding))
  claim quotient == arithmetic.whole_steps(amount, step, rounding)
}

// Returns none if it needs too many digits on either side of the point.
pub fn Fraction.to_number(self, least_places: Places) -> Number? {
  claim result == @ratio().as_number(least_places)

  division =
    @numerator_in_units().div_rem_floor(@denominator) else panic("a denominator is above zero")
  proof floor_division_is_unique(
    @ratio().top * 10.power(18),
    @ratio().bottom,
    division.quotient.value(),
    division.remainder.value(),
  )
  if not division.remainder.is_zero() { return none }
  Number.from_units(try division.quotient.to_i128(), least_places)
}

proof fn floor_division_is_unique(amount: Int, divisor: Int, quotient: Int, remainder: Int) {
  require 0 <= remainder < divisor, amount == quotient * divisor + remainder
  claim amount.floor_div(divisor) == quotient and amount.floor_mod(divisor) == remainder
}

fn Fraction.numerator_in_units(self) -> Integer { @numerator.mul_int(Int(numbers.units_in_one)) }
