// Each answer becomes a test of its own input, which a case passes, fails or leaves missing.
fn standing_with(answers: [Answer]) -> Standing {
  var row = Row { line: 1, conditions: [], outputs: [] }, facts = Facts()
  for index, answer in answers {
    name = "input{index}"
    test = Test.any_of([:exactly(:boolean(true))])
    row.conditions.push(Condition { name, test, written: "true" })
    if answer != :unknown { facts[name] = :one(:boolean(answer == :passes)) }
  }

  row.standing(facts)
}

expect standing_with([]) == :applies
expect standing_with([:passes, :passes]) == :applies
expect standing_with([:passes, :unknown]) == :open
expect standing_with([:passes, :fails_test, :passes]) == :near_miss
expect standing_with([:fails_test, :passes, :fails_test]) == :far_miss

test "a row that fails one test and can't check another has missed, but not nearly" {
  expect standing_with([:unknown, :fails_test]) == :far_miss
  expect standing_with([:fails_test, :unknown]) == :far_miss
}
