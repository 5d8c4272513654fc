import ./helpers { largest, number }

test "a number prints as it was written" {
  text = each("0", "12", "-3", "4.50", "-0.05", "0.000000000000000001", largest)
  expect "{number(text)}" == text
}

test "anything but plain digits is refused" {
  text = each("", "-", "--1", "+1", ".5", "5.", "1.2.3", "1.-2", "1,000", "1e3", " 1", "1_0", "NaN")
  expect Number.parse(text) is none
}

test "too many digits are refused, and not rounded" {
  expect Number.parse(each("1000000000000000000", "0.0000000000000000001")) is none
}

test "trailing zeros don't change a number's value" {
  expect number("2.000").units == number("2").units
  expect number("-0.0").units == number("0").units
}

test "numbers keep their order and their sums" (a: i32, b: i32) {
  first = number(thousandths(a))
  second = number(thousandths(b))
  expect (first.units < second.units) == (a < b)
  expect "{first.plus(second)}" == thousandths(Int(a) + b)
}

fn thousandths(count: Int) -> Text {
  sign = if count < 0 { "-" } else { "" }
  "{sign}{count.abs() / 1000}.{(count.abs() % 1000).zero_pad(3)}"
}

test "a sum is exact, and has the places of its longest term" {
  expect number("0.1").plus(number("0.2")).units == number("0.3").units
  expect "{number("4.50").plus(number("2"))}" == "6.50"
}

test "amounts that could add up to too many digits are noticed" {
  expect can_be_summed([number(largest), number("-{largest}")])
  expect not can_be_summed([number(largest), number("-5"), number("1")])
  expect not can_be_summed([number("-{largest}"), number("-1")])
}

test "a number gets more places than were asked for only if it needs them" {
  (text, expected) = each(("5", "5.00"), ("0.0000", "0.00"), ("-7.12500", "-7.125"))
  expect Number.from_units(number(text).units, 2) == number(expected)
}

fn sum_of(amounts: [Text]) -> Number? {
  var sum = RunningSum()
  for amount in amounts { sum.add(number(amount)) }
  sum.to_number()
}

test "only the final sum has to fit" {
  (up, down) = each(("", "-"), ("-", ""))
  rise = List.filled(500, up + largest)
  fall = List.filled(499, down + largest)
  expect sum_of(rise + fall) == number(up + largest)
  expect sum_of(rise + fall + [up + "0.000000000000000001"]) is none
  expect sum_of([up + largest, up + "1", down + "1"]) == number(up + largest)
  expect sum_of(rise) is none
}
