// Runs the real main on a simulated machine. These are the tests of the command line and of one
// case. Those of any other subject, such as CSV files or totals, are beside that subject's module.
import server/scenarios { CommandResult, run_command }

const postage: [u8] = embed "../examples/postage.rules"
const shipping: [u8] = embed "../examples/shipping.rules"
const parcels: [u8] = embed "../examples/parcels.csv"

pub const discounts = """
  input total: number
  input member: boolean

  table discount: single
  | total     | member || percent: number |
  | [0..100]  | false  || 0               |
  | [0..100]  | true   || 5               |
  | >= 100    | -      || 10              |
  """

// Runs the command on these rules, which are in a.rules. `input` is its standard input, and `file`
// is in c.csv. `rules_path` is the first argument.
pub fn run_rules(
  rules: [u8],
  arguments: Str,
  input: [u8] = [],
  file: [u8] = [],
  rules_path: Str = "a.rules",
) -> CommandResult {
  var result = CommandResult {}
  scenarios.run(main, autostart: false, files: [("a.rules", rules), ("c.csv", file)], () => {
    result = run_command("{rules_path} {arguments}", input: input)
  })

  result
}

pub const total_fee = "--cases c.csv --total fee"

// The lines that give each case and each table's outcome.
pub fn outcomes(result: CommandResult) -> List<Text> {
  result.stdout.lines()
    .filter(line => line.size > 0 and not line.starts_with("    "))
    .map(line => Text(line))
}

pub fn refused(message: Str) -> CommandResult {
  CommandResult { exit_code: 2, stderr: "decide: {message}\n" }
}

test "the first example in README.md" with scenarios {
  expected = """
    Case: weight = 2, zone = home
      postage (single): fee = 4.50
        decides    row 1, line 6: zone home and weight (0..2] => fee = 4.50
        near miss  row 2, line 7: weight = 2, and the test is (2..30]
        near miss  row 3, line 8: zone = home, and the test is world

    """
  expect run_rules(postage, "weight=2 zone=home") == CommandResult { stdout: expected }
}

test "a case goes through tables that feed one another" with scenarios {
  result = run_rules(shipping, "weight=2 zone=world value=500 fragile=yes")
  expect result.exit_code == 0
  expect result.stdout.lines().filter(line => not line.starts_with("    ")) == [
    "Case: weight = 2, zone = world, value = 500, fragile = true, coupon is blank",
    "  sizing (single): size = small",
    "  postage (first): fee = 12.00",
    "  extras (all): surcharge = 8.50, handling = [padding, insurance]",
    "  approval (single): approver = export manager",
    "  weighing (single): freight = 0.00",
    "  bill (first): total = 20.50",
  ]
}

test "the example's cases" with scenarios {
  result = run_rules(shipping, "--cases c.csv", file: parcels)
  expect outcomes(result).filter(line => line.starts_with("  postage")) == [
    "  postage (first): fee = 0.00",
    "  postage (first): fee = 35.00",
    "  postage (first): fee = 35.00",
    "  postage (first): FAILED, needs size",
  ]
  expect outcomes(result).filter(line => line.starts_with("  bill")) == [
    "  bill (first): total = 0.00",
    "  bill (first): total = 43.68",
    "  bill (first): FAILED, needs surcharge",
    "  bill (first): FAILED, needs fee",
  ]
  expect (result.exit_code, result.stderr) == (1, "2 decided, 2 failed, 0 unreadable\n")
}

test "the example's total is given, though two of its parcels fail" with scenarios {
  result = run_rules(shipping, "--cases c.csv --total freight", file: parcels)
  expect (result.exit_code, result.stdout.lines().last()) == (1, some("Total: freight = 15.93"))
}

test "two matches in a single-match table fail, and both are named" with scenarios {
  expected = """
    Case: total = 100.00, member = true
      discount (single): FAILED, rows 2 and 3 both apply
        conflicts  row 2, line 7: total [0..100] and member true => percent = 5
        conflicts  row 3, line 8: total >= 100 => percent = 10
        near miss  row 1, line 6: member = true, and the test is false

    """
  expect run_rules(discounts, "total=100.00 member=true")
    == CommandResult { exit_code: 1, stdout: expected }
}

test "an input that's left out or empty isn't zero or false" with scenarios {
  for (arguments, needed) in [
    ("total=50", "member"),
    ("total=50 member=", "member"),
    ("member=false", "total"),
    ("member=false 'total= '", "total"),
  ] {
    result = run_rules(discounts, arguments)
    expect result.exit_code == 1
    expect result.stdout.contains("discount (single): FAILED, needs {needed}\n")
  }
}

test "a missing input doesn't matter if no row that could apply tests it" with scenarios {
  expect run_rules(discounts, "total=100.01").exit_code == 0
}

test "a leap day on a boundary, a blank under `not`, and a maximum of equal numbers"
    with scenarios {
  rules = """
    input day: date
    input coupon: optional text

    table terms: all
    | day | coupon || due: min of date | fee: max of number |
    | [2028-02-01..2028-02-29] | - || 2028-03-31 | 0.3 |
    | [2028-02-01..2028-02-29) | - || 2028-03-01 | 9 |
    | >= 2028-02-29 | blank || 2028-03-15 | 0.300 |
    | - | not SAVE10 || 2028-03-02 | 7 |
    """
  expected = """
    Case: day = 2028-02-29, coupon is blank
      terms (all): due = 2028-03-15, fee = 0.3
        decides    row 1, line 6: day [2028-02-01..2028-02-29] => due = 2028-03-31, fee = 0.3
        decides    row 3, line 8: day >= 2028-02-29 and coupon blank => due = 2028-03-15, fee = 0.300
        near miss  row 2, line 7: day = 2028-02-29, and the test is [2028-02-01..2028-02-29)
        near miss  row 4, line 9: coupon is blank, and the test is not SAVE10

    """
  expect run_rules(rules, "day=2028-02-29") == CommandResult { stdout: expected }
}

test "a missing input holds up its table, and the table that it feeds" with scenarios {
  rules = """
    input amount: number
    input urgent: boolean

    table notice: first
    | level || days: number |
    | board || 30 |
    | - || 5 |

    table approval: first
    | amount | urgent || level: text |
    | > 1000 | true || board |
    | > 100 | - || manager |
    | <= 100 | - || clerk |
    """
  expected = """
    Case: amount = 5000, urgent is missing
      approval (first): FAILED, needs urgent
        held up    row 2, line 12: amount > 100 => level = manager
        can't tell row 1, line 11: urgent is missing, and the test is true
        near miss  row 3, line 13: amount = 5000, and the test is <= 100
      notice (first): FAILED, needs level
        held up    row 2, line 7: always => days = 5
        can't tell row 1, line 6: level is missing, and the test is board

    """
  expect run_rules(rules, "amount=5000") == CommandResult { exit_code: 1, stdout: expected }
}

test "a list feeds a single-match table, where three rows clash" with scenarios {
  rules = """
    input fragile: boolean
    input value: number

    table extras: all
    | fragile | value || handling: list of text |
    | true | - || padding |
    | - | >= 500 || "insured, signed" |
    | false | < 500 || cooled |

    table approval: single
    | handling || approver: text |
    | has padding || packer |
    | has "insured, signed", cooled || supervisor |
    | not has cooled || clerk |
    | not has padding || nobody |
    """
  expected = """
    Case: fragile = true, value = 500.00
      extras (all): handling = [padding, "insured, signed"]
        decides    row 1, line 6: fragile true => handling = padding
        decides    row 2, line 7: value >= 500 => handling = "insured, signed"
      approval (single): FAILED, rows 1, 2 and 3 all apply
        conflicts  row 1, line 12: handling has padding => approver = packer
        conflicts  row 2, line 13: handling has "insured, signed", cooled => approver = supervisor
        conflicts  row 3, line 14: handling not has cooled => approver = clerk
        near miss  row 4, line 15: handling = [padding, "insured, signed"], and the test is not has padding

    """
  expect run_rules(rules, "fragile=YES value=500.00")
    == CommandResult { exit_code: 1, stdout: expected }
}

test "a case can't forge a line of the report" with scenarios {
  expect run_rules(shipping, "'coupon=a\n\u{1b}b'").stdout.contains("coupon = a\u{fffd}\u{fffd}b\n")
  expect run_rules(discounts, "'member=a\n\u{1b}b'")
    == refused("member has to be true or false, but got `a\u{fffd}\u{fffd}b`")
}

test "a text may have an equals sign or a quote in it" with scenarios {
  expect run_rules(shipping, `'coupon=a="b"'`).stdout.lines()[0].ends_with(`coupon = "a=""b"""`)
}

test "mistakes in the rules or the case exit with 2" with scenarios {
  expect run_rules(discounts, "", rules_path: "nowhere")
    == refused("nowhere: no such file or folder")
  expect run_rules("input a: number\ninput b: nummer", "")
    == refused("a.rules:2: a type is `number`, `date`, `boolean`, `text` or `one of a, b, c`")
  expect run_rules(discounts, "total") == refused("expected NAME=VALUE, but got `total`")
  expect run_rules(discounts, "total=1 total=2") == refused("total is given twice")
  expect run_rules(discounts, "percent=1")
    == refused("`percent` isn't an input. The rules have total, member")
  expect run_rules(discounts, "member=0") == refused("member has to be true or false, but got `0`")
  expect run_rules(discounts, "", rules_path: "").exit_code == 2
}

test "a case is given by arguments or in a file, but not both" with scenarios {
  expect run_rules(discounts, "total=1 --cases -").stderr.contains("but not both")
}

test "a second file of cases is refused, and doesn't take the place of the first" with scenarios {
  input = "weight,zone,value,fragile\n2,home,15,no\n"
  expect run_rules(shipping, "--cases c.csv --cases -", input: input, file: parcels)
    == refused("--cases was given twice (see --help)")
}

test "the help says once that `-` is standard input, and nothing of standard output"
    with scenarios {
  result = run_rules(discounts, each("--help", "-h"))
  expect (result.exit_code, result.stderr) == (0, "")
  expect result.stdout.lines()
    .has("  --cases FILE  a CSV file with a case in each row, or - for standard input")
  expect result.stdout.count("standard") == 1
}
