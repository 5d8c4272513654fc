import ./helpers { largest, number }

fn shown(fraction: Fraction) -> Text {
  if fraction.to_number(0) is some(exact) { "{exact}" } else { "too many digits" }
}

fn worked(left: Str, operator: Operator, right: Str) -> Text {
  shown(operator.apply(Fraction(number(left)), Fraction(number(right))) else return "no answer")
}

fn rounded(text: Str, rounding: Rounding, step: Str) -> Text {
  shown(Fraction(number(text)).rounded(rounding, number(step)))
}

const smallest = "0.000000000000000001"

test "each operator is exact" {
  expect worked("0.1", :plus, "0.2") == "0.3"
  expect worked("0.1", :minus, "0.25") == "-0.15"
  expect worked("-1.5", :times, "-0.5") == "0.75"
  expect worked("1", :divided_by, "-8") == "-0.125"
  expect worked("-2", :min, "1") == "-2"
  expect worked("-2", :max, "1") == "1"
}

test "nothing can be divided by zero" {
  expect worked(each("1", "0"), :divided_by, each("0", "-0.00")) == "no answer"
}

test "a number has up to 18 digits on each side, and is never rounded to fit" {
  sign = each("", "-")
  expect worked(sign + largest, :times, "1") == sign + largest
  expect worked(sign + smallest, :times, "1") == sign + smallest
  expect worked(sign + largest, :plus, sign + smallest) == "too many digits"
  expect worked(sign + largest, :divided_by, smallest) == "too many digits"
  expect worked(sign + smallest, :divided_by, "2") == "too many digits"
}

test "halves go away from zero" {
  sign = each("", "-")
  expect rounded("{sign}2.345", :nearest, "0.01") == "{sign}2.35"
  expect rounded("{sign}2.344999999999999999", :nearest, "0.01") == "{sign}2.34"
  expect rounded("{sign}0.4", :nearest, "1") == "0"
}

test "a ceiling is never below, and a floor never above" {
  (text, floor, ceiling) = each(("7.2", "7", "7.5"), ("-7.2", "-7.5", "-7"), ("1.5", "1.5", "1.5"))
  expect rounded(text, :floor, "0.5") == floor
  expect rounded(text, :ceiling, "0.5") == ceiling
}
