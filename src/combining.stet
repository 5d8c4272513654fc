// How the values that the deciding rows give for one output become its outcome.
import ./conditions { Fact }
import ./numbers { Number, RunningSum }
import ./values { Value }

// `only` is for a table in which just one row decides.
pub type Combination = only | sum | min | max | list

// Whether there's an outcome even if no row applies.
pub fn Combination.allows_no_rows(self) -> Bool { self is :sum | :list }

// Returns none for a sum that has too many digits.
pub fn Combination.combine(self, given: [Value]) -> Fact? {
  require @allows_no_rows() or not given.is_empty()
  claim if result is some(outcome) { @gives(given, outcome) }
  claim (result is none) == @overflows(given)

  match self {
    :only => :one(given[0])
    :sum => :one(:number(try sum_of(given)))
    :min => :one(given.min_by(position_of) else panic("a row applies"))
    :max => :one(given.max_by(position_of) else panic("a row applies"))
    :list => :many(copy given)
  }
}

// Whether this is the outcome of combining these values.
pub spec fn Combination.gives(self, given: [Value], outcome: Fact) -> Bool {
  match self {
    :only => outcome is :one(value) and given.size > 0 and value == given[0]
    :list => outcome is :many(items) and items == given
    :sum => outcome is :one(:number(sum))
      and sum.units == given.sum(value => exact_position(value))
      and sum.places == most_places(given)
    :min => outcome is :one(least)
      and is_first_of_its_equals(given, least)
      and every value in given { exact_position(least) <= exact_position(value) }
    :max => outcome is :one(greatest)
      and is_first_of_its_equals(given, greatest)
      and every value in given { exact_position(greatest) >= exact_position(value) }
  }
}

spec fn most_places(given: [Value]) -> Int {
  last = given.last() else return 0
  max(most_places(given[..given.size - 1]), if last is :number(amount) { amount.places } else { 0 })
}

spec fn is_first_of_its_equals(given: [Value], wanted: Value) -> Bool {
  any at, value in given {
    value == wanted
      and every before in 0..at { exact_position(given[before]) != exact_position(wanted) }
  }
}

// The same values always have the same outcome, down to the places that it's printed with.
pub proof fn outcome_is_unique(
  combination: Combination,
  given: [Value],
  first: Fact,
  second: Fact,
) {
  require combination.gives(given, first), combination.gives(given, second)
  claim first == second
}

// Only the final sum counts, and not those on the way to it.
pub spec fn Combination.overflows(self, given: [Value]) -> Bool {
  self == :sum and not numbers.has_room_for(given.sum(value => exact_position(value)))
}

spec fn exact_position(value: Value) -> Int { value.position() else 0 }

fn position_of(value: Value) -> i128 {
  value.position() else panic("only numbers and dates have a min or a max")
}

fn sum_of(given: [Value]) -> Number? {
  var sum = RunningSum()
  for at, value in given {
    invariant sum.units() == given[..at].sum(each => exact_position(each))

    :number(amount) = value else panic("only numbers have a sum")
    sum.add(amount)
  }

  sum.to_number()
}
