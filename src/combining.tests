import ./helpers { number_fact, number_value }

test "each way of combining" {
  given = [number_value("9.50"), number_value("-2"), number_value("10"), number_value("10")]
  expect Combination.sum.combine(given) == number_fact("27.50")
  expect Combination.min.combine(given) == number_fact("-2")
  expect Combination.max.combine(given) == number_fact("10")
  expect Combination.list.combine(given) == :many(copy given[..])
}

expect Combination.sum.combine([]) == number_fact("0")
expect Combination.list.combine([]) == :many([])
