// How the values that the deciding rows give for one output become its outcome.
import ./conditions { Fact }
import ./numbers { Number }
import ./values { Value }

// `only` is for a table in which just one row decides.
pub type Combination = only | sum | min | max | list

// Whether there's an outcome even if no row applies.
pub fn Combination.allows_no_rows(self) -> Bool { self is :sum | :list }

pub fn Combination.combine(self, given: [Value]) -> Fact {
  require @allows_no_rows() or not given.is_empty()
  claim if self == :only { result is :one(value) and value == given[0] }
  claim if self == :list { result is :many(items) and items == given }
  claim if self == :sum {
    result is :one(:number(total)) and total.units == given.sum(value => exact_position(value))
  }

  claim if self is :min | :max { result is :one(value) and given.has(value) }
  claim if self == :min and result is :one(least) {
    every value in given { exact_position(least) <= exact_position(value) }
  }

  claim if self == :max and result is :one(greatest) {
    every value in given { exact_position(greatest) >= exact_position(value) }
  }

  match self {
    :only => :one(given[0])
    :sum => :one(:number(total_of(given)))
    :min => :one(given.min_by(position_of) else panic("a row applies"))
    :max => :one(given.max_by(position_of) else panic("a row applies"))
    :list => :many(copy given)
  }
}

spec fn exact_position(value: Value) -> Int { value.position() else 0 }

fn position_of(value: Value) -> i128 {
  value.position() else panic("only numbers and dates have a min or a max")
}

fn total_of(given: [Value]) -> Number {
  var total = Number.zero()
  for value in given {
    :number(amount) = value else panic("only numbers have a sum")
    total = total.plus(amount)
  }

  total
}
