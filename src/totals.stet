// Adds up one number output over many cases.
import ./numbers { Number, RunningSum }
import ./rows { Facts }
import ./rulebook { Rulebook }

// The name that can't be totaled and why, in words for the user.
pub data NameError { message: Text }

// `missing` counts the cases that have no amount, because the output's table failed. `counted` has
// each case's amount, for the proofs alone.
pub type RunningTotal {
  pub readonly name: Text,
  sum: RunningSum = RunningSum(),
  missing: Int = 0,
  counted: ProofOnly<List<Number?>> = proof_only([]),
}
  claim @sum.units() == exact_sum(@counted) and @sum.places() == most_places(@counted)
  claim @missing == @counted.count(amount => amount is none)

spec fn exact_sum(amounts: [Number?]) -> Int { amounts.sum(amount => amount?.units else 0) }

spec fn most_places(amounts: [Number?]) -> Int {
  claim every amount in amounts { (amount?.places else 0) <= result }
  claim result == 0 or any amount in amounts { amount?.places == result }

  last = amounts.last() else return 0
  max(most_places(amounts[..amounts.size - 1]), last?.places else 0)
}

spec fn amount_in(facts: Facts, name: Str) -> Number? {
  if facts.get(name) is some(:one(:number(amount))) { amount } else { none }
}

pub type Total = amount(Number) | missing_in(Int) | too_many_digits

pub fn RunningTotal.new(book: Rulebook, name: Str) -> RunningTotal {
  claim if succeeds { result.name == name and result.counted.is_empty() }
  claim succeeds == any table in book.tables {
    any output in table.outputs {
      output.name == name and output.kind is :number and output.combination != :list
    }
  }

  if refusal(book, name) is some(reason) {
    fail NameError { message: "can't total `{name}`, since {reason}" }
  }

  RunningTotal { name }
}

fn refusal(book: Rulebook, name: Str) -> Str? {
  if book.inputs.has(name) { return "it's an input, and not a table's output" }
  for table in book.tables {
    output = table.outputs.first_where(each => each.name == name) else continue
    field = output.field()
    if field.is_single_number() { return none }
    return if field.shape == :list { "it's a list" } else { "it isn't a number" }
  }

  "no table has that output"
}

// Counts a case, given the facts at the end of its run.
pub fn RunningTotal.add(edit self, facts: Facts) {
  claim @name == old @name and @counted == old @counted + [amount_in(facts, @name)]

  @counted = proof_only(@counted + [amount_in(facts, @name)])
  match facts.get(@name) {
    none => @missing += 1
    some(:one(:number(amount))) => @sum.add(amount)
    else => panic("a number output that isn't a list has one number")
  }
}

// A sum of just the other cases would count a missing amount as zero, so none is given.
pub fn RunningTotal.total(self) -> Total {
  spec is_complete = every amount in @counted { amount is not none }
  claim match result {
    :amount(number) => is_complete
      and numbers.has_room_for(number.units)
      and number.units == exact_sum(@counted)
      and number.places == most_places(@counted)
    :missing_in(count) => not is_complete and count == @counted.count(amount => amount is none)
    :too_many_digits => is_complete and not numbers.has_room_for(exact_sum(@counted))
  }

  if @missing > 0 { return :missing_in(@missing) }
  :amount(@sum.to_number() else return :too_many_digits)
}

// The same amounts in any order give the same total, down to its places, or the same failure.
pub proof fn order_never_matters(first: RunningTotal, second: RunningTotal) {
  require is_permutation(first.counted, second.counted)
  claim first.total() == second.total()
}

// If I get a total while some cases lack inputs, I'd get the same one whatever those inputs were.
pub proof fn missing_inputs_never_matter(
  book: Rulebook,
  partial: [Facts],
  fuller: [Facts],
  earlier: RunningTotal,
  later: RunningTotal,
) {
  require earlier.name == later.name
  require earlier.is_over(book, partial), later.is_over(book, fuller), partial.size == fuller.size
  require every at, inputs in partial { rows.fills_in(inputs, fuller[at]) }
  claim if earlier.total() is :amount(_) { later.total() == earlier.total() }

  prove every at, amount in earlier.counted {
    if amount is not none { later.counted[at] == amount }
  } by {
    rulebook.missing_inputs_never_matter(book, partial[at], fuller[at])
  }
}

// Whether this has counted the runs of just these cases.
spec fn RunningTotal.is_over(self, book: Rulebook, cases: [Facts]) -> Bool {
  @counted.size == cases.size and every at, inputs in cases {
    book.are_inputs(inputs)
      and book.run(inputs) returns _
      and @counted[at] == amount_in(book.run(inputs).facts, @name)
  }
}
