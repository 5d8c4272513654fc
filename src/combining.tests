fn number(text: Str) -> Value { values.Kind.number.parse(text) else panic("that's a number") }

test "each way of combining" {
  given = [number("9.50"), number("-2"), number("10"), number("10")]
  expect Combination.sum.combine(given) == :one(number("27.50"))
  expect Combination.min.combine(given) == :one(number("-2"))
  expect Combination.max.combine(given) == :one(number("10"))
  expect Combination.list.combine(given) == :many(copy given[..])
}

expect Combination.sum.combine([]) == :one(number("0"))
expect Combination.list.combine([]) == :many([])
