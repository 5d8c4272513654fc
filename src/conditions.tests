import ./helpers { number_value }

fn position(text: Str) -> i128 {
  number_value(text).position() else panic("a number has a position")
}

test "a boundary is on the side that the range states" {
  range = Range { low: :excluding(position("2")), high: :including(position("10")) }
  expect not range.has(position(each("1", "2", "2.000", "10.000000000000000001")))
  expect range.has(position(each("2.000000000000000001", "10", "10.0")))
}

test "a missing value isn't zero or false, and isn't anything else either" {
  zero = Pattern.within(Range { low: :including(0), high: :including(0) })
  pattern = each(zero, Pattern.exactly(:boolean(false)))
  test = each(Test.any_of([pattern]), Test.none_of([pattern]))
  expect test.check(none) == :unknown
  expect test.check(Fact.blank) == :fails_test
}

test "only a blank is blank" {
  expect Test.is_blank.check(Fact.blank) == :passes
  expect Test.is_blank.check(Fact.one(number_value("0"))) == :fails_test
  expect Test.is_not_blank.check(Fact.one(:boolean(false))) == :passes
}

test "a list is tested by its items" {
  legal = Pattern.exactly(:text("legal"))
  expect Test.any_of([legal]).check(Fact.many([:text("finance"), :text("legal")])) == :passes
  expect Test.none_of([legal]).check(Fact.many([:text("finance"), :text("legal")])) == :fails_test
  expect Test.any_of([legal]).check(Fact.many([])) == :fails_test
  expect Test.none_of([legal]).check(Fact.many([])) == :passes
}
