test "first takes the first row that applies, whatever comes after it" {
  expect Policy.first.choose([:near_miss, :applies, each(Standing.all)]) == :decided([1])
}

test "first doesn't go past a row that tests something missing" {
  expect Policy.first.choose([:open, :far_miss, :applies, :open]) == :incomplete([0])
  expect Policy.first.choose([:far_miss, :open]) == :incomplete([1])
}

test "single names every row that applies" {
  expect Policy.single.choose([:applies, :open, :applies]) == :conflict([0, 2])
  expect Policy.single.choose([:applies, :applies, :applies]) == :conflict([0, 1, 2])
}

test "single decides only once the other rows are ruled out" {
  expect Policy.single.choose([:near_miss, :applies, :far_miss]) == :decided([1])
  expect Policy.single.choose([:applies, :open]) == :incomplete([1])
}

test "all takes every row that applies, and doesn't leave out an open one" {
  expect Policy.all.choose([:applies, :near_miss, :applies]) == :decided([0, 2])
  expect Policy.all.choose([:applies, :open]) == :incomplete([1])
}

test "when every row misses" {
  expect each(Policy.first, Policy.single).choose([:near_miss, :far_miss]) == :no_match
  expect Policy.all.choose([:near_miss, :far_miss]) == :decided([])
}
