import ./cases

const ledger = """
  input amount: number
  input zone: text

  table ledger: first
  || due: number | day: date | is_paid: boolean | note: text | grade: one of 1, 2 |
  || = amount | 2027-01-31 | true | 5 | 1 |

  table check: single
  || fee: number |
  || 1 |

  table extras: all
  || sum: sum of number | low: min of number | high: max of number |
  || 1 | 2 | 3 |

  table others: all
  || parts: list of number | last: max of date |
  || 1 | 2027-01-31 |
  """

const largest = "999999999999999999.999999999999999999"

fn amount(text: Str) -> Outcome { :amount(Number.parse(text) else panic("that's a number")) }

// The total of `due`, with a case for each amount. An empty one is missing.
fn total_of(amounts: [Str]) -> Outcome {
  book = rulebook.load(ledger)
  var total = GrandTotal(book, "due")
  for each in amounts {
    total.add(book.run(cases.from_arguments(book, ["amount={each}"])).facts)
  }

  total.outcome()
}

test "a number output can be totaled, under any policy" {
  expect GrandTotal(rulebook.load(ledger), each("due", "fee", "sum", "low", "high")).outcome()
    == amount("0")
}

test "any other name is refused" {
  (name, reason) = each(
    (each("amount", "zone"), "it's an input, and not a table's output"),
    ("parts", "it's a list"),
    (each("day", "is_paid", "note", "grade", "last"), "it isn't a number"),
    (each("ledger", "Due", "due ", ""), "no table has that output"),
  )
  expect GrandTotal(rulebook.load(ledger), name) fails NameError {
    message: "can't total `{name}`, since {reason}",
  }
}

test "a total is exact, and has the most places of any amount" {
  expect total_of(["0.1", "0.200", "7"]) == amount("7.300")
  expect total_of(["-1.50", "1.5"]) == amount("0.00")
  expect total_of(["10000000000000001", "0.000000000000000001"])
    == amount("10000000000000001.000000000000000001")
}

test "only the final sum has to fit, in any order" {
  var amounts: List<Str> = [largest, largest, largest]
  amounts.insert(each(0..=3), "-999999999999999999.999999999999999999")
  expect total_of(amounts) == :too_many_digits
  amounts.insert(each(0..=4), "-999999999999999999.999999999999999999")
  expect total_of(amounts) == amount(largest)
}

test "a case without an amount isn't counted as zero" {
  expect total_of([""]) == :missing_in(1)
  expect total_of(["", "4.50", "", "2"]) == :missing_in(2)

  // The missing amount might have brought the sum back within 18 digits.
  expect total_of([largest, largest, ""]) == :missing_in(1)
}
