import ./helpers { number_fact, number_value }
import ./rows { Condition }

// Charges 5 if `heavy` is true, and 2.50 if `fragile` is.
fn fees(policy: Policy, combination: Combination) -> Table {
  Table {
    name: "fees",
    policy,
    outputs: [Output { name: "fee", kind: :number, combination }],
    rows: [row_for("heavy", "5"), row_for("fragile", "2.50")],
  }
}

fn row_for(name: Str, fee: Str) -> Row {
  condition = Condition { name, test: :any_of([:exactly(:boolean(true))]), written: "true" }
  Row { line: 1, conditions: [condition], outputs: [:value(number_value(fee))] }
}

fn parcel(is_heavy: Bool?, is_fragile: Bool?) -> Facts {
  var facts = Facts()
  if is_heavy is some(known) { facts["heavy"] = :one(:boolean(known)) }
  if is_fragile is some(known) { facts["fragile"] = :one(:boolean(known)) }
  facts
}

test "the policy says what two matches come to" {
  both = parcel(true, true)
  expect fees(:first, :only).decide(both).outcomes == [number_fact("5")]
  expect fees(:all, :sum).decide(both).outcomes == [number_fact("7.50")]
  expect fees(:single, :only).decide(both)
    == Decision { standings: [:applies, :applies], verdict: :conflict([0, 1]) }
}

test "a sum doesn't leave out a row whose input is missing" {
  expect fees(:all, :sum).decide(parcel(true, none))
    == Decision { standings: [:applies, :open], verdict: :incomplete([1]) }
}

test "no rows have a sum, but no min or max" {
  neither = parcel(false, false)
  expect fees(:all, :sum).decide(neither).outcomes == [number_fact("0")]
  expect fees(:all, each(Combination.min, Combination.max)).decide(neither).verdict == :no_match
}

test "each output combines its own column, and one that needs a row fails the whole table" {
  var table = fees(:all, :sum)
  table.outputs.push(Output { name: "days", kind: :number, combination: :max })
  table.rows[0].outputs.push(:value(number_value("3")))
  table.rows[1].outputs.push(:value(number_value("4")))
  expect table.decide(parcel(true, true)).outcomes == [number_fact("7.50"), number_fact("4")]
  expect table.decide(parcel(true, false)).outcomes == [number_fact("5"), number_fact("3")]
  expect table.decide(parcel(false, false))
    == Decision { standings: [:near_miss, :near_miss], verdict: :no_match }
}

test "a sum with too many digits fails its table" {
  var table = fees(:all, :sum)
  table.rows[0] = row_for("heavy", "999999999999999997.50")
  expect table.decide(parcel(true, true))
    == Decision { standings: [:applies, :applies], verdict: :unworkable(:too_many_digits(0)) }
}
