// Draws formulas, and works them out as README.md says to. This calls none of the program's code.
import big { Integer }
import random { Rng }
import ./helpers { pick }

// In lowest terms, with `bottom` above zero.
pub data Ratio { top: Integer, bottom: Integer, places: Int }

fn floor_of(top: Integer, bottom: Integer) -> Integer {
  (top.div_rem_floor(bottom) else panic("the divisor isn't zero")).quotient
}

fn Ratio.new(top: Integer, bottom: Integer, places: Int) -> Ratio {
  common = top.magnitude.gcd(bottom.magnitude).to_integer().mul_int(bottom.sign())
  Ratio { top: floor_of(top, common), bottom: floor_of(bottom, common), places }
}

fn ten_to(power: Int) -> Integer { Integer.from_int(10).pow(power) }

fn decimal(text: Str) -> Ratio {
  places = text.cut('.').1?.size else 0
  digits = Integer.parse_decimal(text.replace(".", "")) else panic("that's a number")
  Ratio(digits, ten_to(places), places)
}

// Gives its steps of 10^-18 and the places to print, or none for too many digits.
pub fn Ratio.fitted(self) -> (i128, Int)? {
  if floor_of(@top.abs(), @bottom).decimal().size > 18 { return none }
  for places in @places..=18 {
    if Ratio(@top.mul(ten_to(places)), @bottom, 0).bottom == ten_to(0) {
      return (try floor_of(@top.mul(ten_to(18)), @bottom).to_i128(), places)
    }
  }

  none
}

pub type Expression =
  | number(Text)
  | name(Text)
  | infix(Expression, Text, Expression)
  | extreme(Text, List<Expression>)
  | rounding(Text, Expression, Text)

pub fn Expression.names(self) -> List<Text> {
  match self {
    :number(_) => []
    :name(name) => [name]
    :infix(left, _, right) => left.names() + right.names()
    :extreme(_, terms) => terms.flat_map(term => term.names())
    :rounding(_, inner, _) => inner.names()
  }
}

// `values` has each name's value as it's printed. Returns none for a division by zero.
pub fn Expression.ratio(self, values: Map<Text, Text>) -> Ratio? {
  match self {
    :number(text) => decimal(text)
    :name(name) => decimal(values.get(name) else panic("every name has a value"))
    :infix(left, sign, right) => operate(try left.ratio(values), sign, try right.ratio(values))
    :extreme(function, terms) => {
      var ratios = List<Ratio>()
      for term in terms { ratios.push(try term.ratio(values)) }
      ratios.sort_with((a, b) => a.top.mul(b.bottom).sub(b.top.mul(a.bottom)).negative)
      places = try ratios.map(ratio => ratio.places).max()
      Ratio { ..ratios[if function == "min" { 0 } else { ratios.size - 1 }], places }
    }
    :rounding(function, inner, argument) => round(function, try inner.ratio(values), argument)
  }
}

fn operate(a: Ratio, sign: Str, b: Ratio) -> Ratio? {
  places = max(a.places, b.places)
  (left, right, bottom) = (a.top.mul(b.bottom), b.top.mul(a.bottom), a.bottom.mul(b.bottom))
  match sign {
    "+" => Ratio(left.add(right), bottom, places)
    "-" => Ratio(left.sub(right), bottom, places)
    "*" => Ratio(a.top.mul(b.top), bottom, places)
    else => if right.is_zero() { none } else { Ratio(left, right, places) }
  }
}

fn round(function: Str, x: Ratio, argument: Str) -> Ratio {
  if function == "round" {
    // Look at the first digit that's dropped, as one would by hand.
    places = argument.to_int() else panic("the places are whole")
    digits = floor_of(x.top.abs().mul(ten_to(places + 1)), x.bottom)
    kept = floor_of(digits.add_int(5), ten_to(1))
    return Ratio(kept.mul_int(x.top.sign()), ten_to(places), places)
  }

  step = decimal(argument)
  steps = Ratio(x.top.mul(step.bottom), x.bottom.mul(step.top), 0)
  goes_up = function == "ceiling" and steps.bottom != ten_to(0)
  count = floor_of(steps.top, steps.bottom).add_int(if goes_up { 1 } else { 0 })
  Ratio(count.mul(step.top), step.bottom, step.places)
}

// Has only the parentheses that it needs.
pub fn Expression.written(self) -> Text {
  match self {
    :number(text) | :name(text) => text
    :infix(left, sign, right) => "{left.grouped(@binding())} {sign} {right.grouped(@binding() + 1)}"
    :extreme(function, terms) => "{function}({terms.map(term => term.written()).join(", ")})"
    :rounding(function, inner, argument) => "{function}({inner.written()}, {argument})"
  }
}

fn Expression.grouped(self, least_binding: Int) -> Text {
  if @binding() < least_binding { "({@written()})" } else { @written() }
}

fn Expression.binding(self) -> Int {
  :infix(_, sign, _) = self else return 3
  if sign is "*" | "/" { 2 } else { 1 }
}

const literals = ["0", "1", "2", "-3", "0.5", "-0.25", "1.50", "0.125", "999999999999999999"]

pub fn draw(edit rng: Rng, names: [Text], depth: Int) -> Expression {
  match rng.below(if depth == 0 { 2 } else { 8 }) {
    0 if not names.is_empty() => :name(names[rng.below(names.size)])
    0 | 1 => :number(pick(edit rng, literals))
    2 => {
      count = 2 + rng.below(2)
      terms = List.filled_by(count, _ => draw(edit rng, names, depth - 1))
      :extreme(pick(edit rng, ["min", "max"]), terms)
    }
    3 => :rounding("round", draw(edit rng, names, depth - 1), pick(edit rng, ["0", "1", "2", "18"]))
    4 => {
      step = pick(edit rng, ["1", "0.50", "0.3", "7"])
      :rounding(pick(edit rng, ["ceiling", "floor"]), draw(edit rng, names, depth - 1), step)
    }
    else => {
      sign = pick(edit rng, ["+", "-", "*", "/"])
      :infix(draw(edit rng, names, depth - 1), sign, draw(edit rng, names, depth - 1))
    }
  }
}
