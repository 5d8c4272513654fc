import ./formulas
import ./helpers { largest, number_fact }

fn term(written: Str) -> Term { formulas.parse("= {written}").term }

// `gone` is missing.
fn facts_with(x: Str) -> Facts {
  var facts = Facts()
  facts["x"] = number_fact(x)
  facts["empty"] = :blank
  facts
}

fn worked(written: Str, x: Str = "-2.345") -> Text {
  facts = facts_with(x)
  if term(written).work_out(facts) is some(number) { return "{number}" }
  if term(written).divides_by_zero(facts) { return "divides by zero" }
  needed = term(written).names().filter(name => number_in(facts, name) is none)
  if needed.is_empty() { "too many digits" } else { "needs {needed.join(" ")}" }
}

test "the steps are exact, however many digits they need" {
  expect worked("10 / 3 * 3") == "10"
  expect worked("1 / 3 + 1 / 6") == "0.5"
  expect worked("max(1 / 3, 0.333333333333333333) * 3") == "1.000000000000000000"
  expect worked("min(1 / -3, -1 / 4) * 12") == "-4"
  x = each(largest, "-0.000000000000000001")
  expect worked("x{"*x".repeat(166)}{" / x".repeat(166)}", x) == x
}

test "a result has the most places of any number in it, and more only if it needs them" {
  expect worked("x * -2") == "4.690"
  expect worked("x * 0") == "0.000"
  expect worked("1.5 * 1.5") == "2.25"
  expect worked("1.50 * 2.0") == "3.00"
  expect worked("min(7, 2, 3.0)") == "2.0"
}

test "a rounding counts as one number, with its own places" {
  expect worked("round(x, 2)") == "-2.35"
  expect worked("round(x, 0) + 1") == "-1"
  expect worked("round(5, 2)") == "5.00"
  expect worked("round(2 / 3, 18)") == "0.666666666666666667"
  expect worked("ceiling(x, 0.50)") == "-2.00"
  expect worked("floor(x, 5)") == "-5"
}

test "what's missing or blank isn't zero, even where its value wouldn't matter" {
  name = each("gone", "empty")
  written = each("?", "0 * ?", "? - ?", "max(5, ?)", "round(?, 0)", "1 / ?", "1 / 0 + ?")
  expect worked(written.replace("?", name)).starts_with("needs {name}")
}

test "a division by zero isn't hidden by what's around it" {
  written = each("0 / 0", "1 / (x - x)", "0 * (1 / 0)", "min(1, 1 / 0)", "1 / floor(0.9, 1)")
  expect worked(written) == "divides by zero"
}

test "a result is never rounded to fit" {
  written = each("10 / 3", "999999999999999999 + 1", "round(999999999999999999.5, 0)", "1 / 524288")
  expect worked(written) == "too many digits"
}
