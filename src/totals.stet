// Adds up one number output over many cases.
import ./numbers { Number, Total }
import ./rows { Facts }
import ./rulebook { Rulebook }

// The name that can't be totaled and why, in words for the user.
pub data NameError { message: Text }

// `missing` counts the cases that have no amount, because the output's table failed.
pub type GrandTotal { pub readonly name: Text, sum: Total, missing: Int }

pub type Outcome = amount(Number) | missing_in(Int) | too_many_digits

pub fn GrandTotal.new(book: Rulebook, name: Str) -> GrandTotal {
  if refusal(book, name) is some(reason) {
    fail NameError { message: "can't total `{name}`, since {reason}" }
  }

  GrandTotal { name, sum: Total(), missing: 0 }
}

fn refusal(book: Rulebook, name: Str) -> Str? {
  if book.inputs.has(name) { return "it's an input, and not a table's output" }
  for table in book.tables {
    output = table.outputs.first_where(each => each.name == name) else continue
    if output.combination == :list { return "it's a list" }
    return if output.is_numeric { none } else { "it isn't a number" }
  }

  "no table has that output"
}

// Counts a case, given the facts at the end of its run.
pub fn GrandTotal.add(edit self, facts: Facts) {
  match facts.get(@name) {
    none => @missing += 1
    some(:one(:number(amount))) => @sum.add(amount)
    else => panic("a number output that isn't a list has one number")
  }
}

// A sum of just the other cases would count a missing amount as zero, so none is given.
pub fn GrandTotal.outcome(self) -> Outcome {
  if @missing > 0 { return :missing_in(@missing) }
  :amount(@sum.to_number() else return :too_many_digits)
}
