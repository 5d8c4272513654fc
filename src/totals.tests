// mixed_files.tests also checks the totals of drawn rules and cases against a model.
import server/scenarios { CommandResult }
import ./cases
import ./helpers { largest, number }
import ./main { refused, run_rules, total_fee }

const every_output = """
  input amount: number
  input zone: text

  table ledger: first
  || due: number | day: date | is_paid: boolean | note: text | grade: one of 1, 2 |
  || = amount | 2027-01-31 | true | 5 | 1 |

  table check: single
  || fee: number |
  || 1 |

  table extras: all
  || sum: sum of number | low: min of number | high: max of number |
  || 1 | 2 | 3 |

  table others: all
  || parts: list of number | last: max of date |
  || 1 | 2027-01-31 |
  """

fn amount(text: Str) -> Total { :amount(number(text)) }

// The total of `due`, with a case for each amount. An empty one is missing.
fn total_of(amounts: [Str]) -> Total {
  book = rulebook.load(every_output)
  var running = RunningTotal(book, "due")
  for each in amounts {
    running.add(book.run(cases.from_arguments(book, ["amount={each}"])).facts)
  }

  running.total()
}

test "a number output can be totaled, under any policy" {
  expect RunningTotal(rulebook.load(every_output), each("due", "fee", "sum", "low", "high")).total()
    == amount("0")
}

test "any other name is refused" {
  (name, reason) = each(
    (each("amount", "zone"), "it's an input, and not a table's output"),
    ("parts", "it's a list"),
    (each("day", "is_paid", "note", "grade", "last"), "it isn't a number"),
    (each("ledger", "Due", "due ", ""), "no table has that output"),
  )
  expect RunningTotal(rulebook.load(every_output), name) fails NameError {
    message: "can't total `{name}`, since {reason}",
  }
}

test "a total is exact, and has the most places of any amount" {
  expect total_of(["0.1", "0.200", "7"]) == amount("7.300")
  expect total_of(["-1.50", "1.5"]) == amount("0.00")
  expect total_of(["10000000000000001", "0.000000000000000001"])
    == amount("10000000000000001.000000000000000001")
}

test "only the final sum has to fit, in any order" {
  var amounts: List<Str> = [largest, largest, largest]
  amounts.insert(each(0..=3), "-999999999999999999.999999999999999999")
  expect total_of(amounts) == :too_many_digits
  amounts.insert(each(0..=4), "-999999999999999999.999999999999999999")
  expect total_of(amounts) == amount(largest)
}

test "a case without an amount isn't counted as zero" {
  expect total_of([""]) == :missing_in(1)
  expect total_of(["", "4.50", "", "2"]) == :missing_in(2)

  // The missing amount might have brought the sum back within 18 digits.
  expect total_of([largest, largest, ""]) == :missing_in(1)
}

// Through the command

const postage = """
  input weight: number

  table postage: first
  | weight || fee: number |
  | <= 1 || 4.5 |
  | > 1 || = 4.50 + 0.35 * weight |
  """

const extras = """
  input weight: number
  input zone: text

  table extras: all
  | weight || surcharge: sum of number | parts: list of number |
  | > 2 || 2.50 | 2.50 |
  | > 10 || 6 | 6 |

  table routing: single
  | zone || depot: text |
  | home || north |
  """

const ledger = """
  input amount: number

  table ledger: first
  || due: number |
  || = amount |
  """

test "a total comes after the last report" with scenarios {
  expected = """
    Case (letter): weight = 0.2
      postage (first): fee = 4.5
        decides    row 1, line 5: weight <= 1 => fee = 4.5
        near miss  row 2, line 6: weight = 0.2, and the test is > 1

    Case (book): weight = 2
      postage (first): fee = 5.20
        decides    row 2, line 6: weight > 1 => fee = 4.50 + 0.35 * weight = 5.20
        near miss  row 1, line 5: weight = 2, and the test is <= 1

    Case (lamp): weight = 10.5
      postage (first): fee = 8.175
        decides    row 2, line 6: weight > 1 => fee = 4.50 + 0.35 * weight = 8.175
        near miss  row 1, line 5: weight = 10.5, and the test is <= 1

    Total: fee = 17.875

    """
  expect run_rules(postage, total_fee, file: "case,weight\nletter,0.2\nbook,2\nlamp,10.5\n")
    == CommandResult { stdout: expected, stderr: "3 decided, 0 failed, 0 unreadable\n" }
}

test "the total of no cases is 0" with scenarios {
  expect run_rules(postage, "--cases - --total fee", "weight\n")
    == CommandResult { stdout: "Total: fee = 0\n", stderr: "0 decided, 0 failed, 0 unreadable\n" }
}

test "a total is given even if some other table fails" with scenarios {
  expected = """
    Case (a): weight = 1, zone = home
      extras (all): surcharge = 0, parts = [], as no row applies
        near miss  row 1, line 6: weight = 1, and the test is > 2
        near miss  row 2, line 7: weight = 1, and the test is > 10
      routing (single): depot = north
        decides    row 1, line 11: zone home => depot = north

    Case (b): weight = 3, zone = world
      extras (all): surcharge = 2.50, parts = [2.50]
        decides    row 1, line 6: weight > 2 => surcharge = 2.50, parts = 2.50
        near miss  row 2, line 7: weight = 3, and the test is > 10
      routing (single): FAILED, no row applies
        near miss  row 1, line 11: zone = world, and the test is home

    Case (c): weight = 12, zone = home
      extras (all): surcharge = 8.50, parts = [2.50, 6]
        decides    row 1, line 6: weight > 2 => surcharge = 2.50, parts = 2.50
        decides    row 2, line 7: weight > 10 => surcharge = 6, parts = 6
      routing (single): depot = north
        decides    row 1, line 11: zone home => depot = north

    Total: surcharge = 11.00

    """
  file = "case,weight,zone\na,1,home\nb,3,world\nc,12,home\n"
  expect run_rules(extras, "--cases c.csv --total surcharge", file: file) == CommandResult {
    exit_code: 1,
    stdout: expected,
    stderr: "2 decided, 1 failed, 0 unreadable\n",
  }
}

test "a total fails if its own table does, and doesn't count that case as zero" with scenarios {
  (file, count) = each(("a,2\nb,\n", "1 case"), ("a,\nb,2\nc,\n", "2 cases"))
  result = run_rules(postage, total_fee, file: "case,weight\n{file}")
  expect result.stdout.ends_with("\n\nTotal: FAILED, fee is missing in {count}\n")
  expect result.exit_code == 1
}

const light_parcels = """
  input weight: number
  input zone: one of home, world
  input coupon: optional text

  table postage: single
  | zone | weight || fee: number |
  | home | (0..2] || 4.50 |
  | world | (0..2] || 12 |
  """

test "a total of a file as a spreadsheet exports it" with scenarios {
  expected = """
    Case (Lamp, "tall"): weight = 2, zone = world, coupon is blank
      postage (single): fee = 12
        decides    row 2, line 8: zone world and weight (0..2] => fee = 12
        near miss  row 1, line 7: zone = world, and the test is home

    Case (line 4): weight = 0.5, zone = home, coupon is blank
      postage (single): fee = 4.50
        decides    row 1, line 7: zone home and weight (0..2] => fee = 4.50
        near miss  row 2, line 8: zone = home, and the test is world

    Total: fee = 16.50

    """
  file = "\u{feff} zone ,case,weight\r\nworld,\"Lamp, \"\"tall\"\"\", 2 \r\n\r\nhome,,0.5"
  expect run_rules(light_parcels, total_fee, file: file)
    == CommandResult { stdout: expected, stderr: "2 decided, 0 failed, 0 unreadable\n" }
}

test "a total counts the cases that lack an amount, for whatever reason" with scenarios {
  expected = """
    Case (book): weight = 1, zone = home, coupon is blank
      postage (single): fee = 4.50
        decides    row 1, line 7: zone home and weight (0..2] => fee = 4.50
        near miss  row 2, line 8: zone = home, and the test is world

    Case (anvil): weight = 45, zone = home, coupon is blank
      postage (single): FAILED, no row applies
        near miss  row 1, line 7: weight = 45, and the test is (0..2]

    Case (vase): weight is missing, zone = world, coupon is blank
      postage (single): FAILED, needs weight
        can't tell row 2, line 8: weight is missing, and the test is (0..2]

    Total: FAILED, fee is missing in 2 cases

    """
  file = "case,zone,weight\nbook,home,1\nanvil,home,45\nvase,world,\n"
  expect run_rules(light_parcels, total_fee, file: file) == CommandResult {
    exit_code: 1,
    stdout: expected,
    stderr: "1 decided, 2 failed, 0 unreadable\n",
  }
}

test "broken CSV ends the run, with no total and no count" with scenarios {
  expected = """
    Case (book): weight = 1, zone = home, coupon is blank
      postage (single): fee = 4.50
        decides    row 1, line 7: zone home and weight (0..2] => fee = 4.50
        near miss  row 2, line 8: zone = home, and the test is world


    """
  file = "case,zone,weight\nbook,home,1\nanvil,home,1,000\nvase,world,2\n"
  expect run_rules(light_parcels, total_fee, file: file) == CommandResult {
    exit_code: 2,
    stdout: expected,
    stderr: "decide: line 3 of the cases: a row has a different number of cells than the header\n",
  }
}

// What the ledger prints for a file of these amounts, before any total.
fn ledger_reports(amounts: [Str]) -> Text {
  var reports = ""
  for at, amount in amounts {
    reports += "Case (line {at + 2}): amount = {amount}\n  ledger (first): due = {amount}\n"
    reports += "    decides    row 1, line 5: always => due = amount = {amount}\n\n"
  }

  reports
}

test "a total may pass 18 digits on its way" with scenarios {
  (up, down) = ("999999999999999999", "-999999999999999999")
  amounts = [up, up, down, down, "-0.10"]
  expect run_rules(ledger, "--cases - --total due", "amount\n{amounts.join("\n")}\n")
    == CommandResult {
      stdout: "{ledger_reports(amounts)}Total: due = -0.10\n",
      stderr: "5 decided, 0 failed, 0 unreadable\n",
    }
}

test "a total with too many digits exits with 1, though every case decided" with scenarios {
  amounts = ["999999999999999999.5", "0.5"]
  expect run_rules(ledger, "--cases c.csv --total due", file: "amount\n{amounts.join("\n")}\n")
    == CommandResult {
      exit_code: 1,
      stdout: "{ledger_reports(amounts)}Total: FAILED, due has too many digits\n",
      stderr: "2 decided, 0 failed, 0 unreadable\n",
    }
}

test "a run that exits with 2 prints no total" with scenarios {
  expected = """
    Case (letter): weight = 0.2
      postage (first): fee = 4.5
        decides    row 1, line 5: weight <= 1 => fee = 4.5
        near miss  row 2, line 6: weight = 0.2, and the test is > 1

    Case (lamp): weight = 10.5
      postage (first): fee = 8.175
        decides    row 2, line 6: weight > 1 => fee = 4.50 + 0.35 * weight = 8.175
        near miss  row 1, line 5: weight = 10.5, and the test is <= 1


    """
  result = run_rules(postage, total_fee, file: "case,weight\nletter,0.2\nbook,two\nlamp,10.5\n")
  expect (result.exit_code, result.stdout) == (2, expected)
  expect result.stderr.starts_with("decide: c.csv:3: weight has to be a number")
  expect result.stderr.ends_with("\n2 decided, 0 failed, 1 unreadable\n")

  // Nor does it print a failed one, or one for broken CSV.
  file = each("weight\n\"\"\ntwo\n", "weight\n2\n1,000\n", "weight\n2\n\"3", "")
  without = run_rules(postage, "--cases -", input: file)
  expect without.exit_code == 2
  expect run_rules(postage, "--cases - --total fee", input: file) == without
}

test "what can't be totaled is refused before any case runs" with scenarios {
  (name, reason) = each(
    ("weight", "it's an input, and not a table's output"),
    ("parts", "it's a list"),
    ("depot", "it isn't a number"),
    ("fee", "no table has that output"),
  )
  expect run_rules(extras, "--cases c.csv --total {name}", file: "weight,zone\n3,home\n")
    == refused("can't total `{name}`, since {reason}")
}

test "--total needs --cases, and is given once" with scenarios {
  expect run_rules(postage, each("--total fee", "weight=2 --total fee"))
    == refused("--total needs --cases (see --help)")
  expect run_rules(postage, "--cases - --total fee --total fee", "weight\n2\n")
    == refused("--total was given twice (see --help)")
}
