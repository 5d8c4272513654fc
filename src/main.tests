// These tests run the real main on a simulated machine.
import server/scenarios { CommandResult, run_command }

const shipping: [u8] = embed "../examples/shipping.rules"
const parcels: [u8] = embed "../examples/parcels.csv"

pub const discounts = """
  input total: number
  input member: boolean

  table discount: single
  | total     | member || percent: number |
  | [0..100]  | false  || 0               |
  | [0..100]  | true   || 5               |
  | >= 100    | -      || 10              |
  """

// Runs the command on these rules, which are in a.rules. `input` is its standard input, and `file`
// is in c.csv. `rules_path` is the first argument.
pub fn run_rules(
  rules: [u8],
  arguments: Str,
  input: [u8] = [],
  file: [u8] = [],
  rules_path: Str = "a.rules",
) -> CommandResult {
  var result = CommandResult {}
  scenarios.run(main, autostart: false, files: [("a.rules", rules), ("c.csv", file)], () => {
    result = run_command("{rules_path} {arguments}", input: input)
  })

  result
}

pub const total_fee = "--cases c.csv --total fee"

// The lines that give each case and each table's outcome.
pub fn outcomes(result: CommandResult) -> List<Text> {
  result.stdout.lines()
    .filter(line => line.size > 0 and not line.starts_with("    "))
    .map(line => Text(line))
}

pub fn refused(message: Str) -> CommandResult {
  CommandResult { exit_code: 2, stderr: "decide: {message}\n" }
}

test "a case goes through tables that feed one another" with scenarios {
  result = run_rules(shipping, "weight=2 zone=world value=500 fragile=yes")
  expect result.exit_code == 0
  expect result.stdout.lines().filter(line => not line.starts_with("    ")) == [
    "Case: weight = 2, zone = world, value = 500, fragile = true, coupon is blank",
    "  sizing (single): size = small",
    "  postage (first): fee = 12.00",
    "  extras (all): surcharge = 8.50, handling = [padding, insurance]",
    "  approval (single): approver = export manager",
    "  weighing (single): freight = 0.00",
    "  bill (first): total = 20.50",
  ]
}

test "two matches in a single-match table fail, and both are named" with scenarios {
  expected = """
    Case: total = 100.00, member = true
      discount (single): FAILED, rows 2 and 3 both apply
        conflicts  row 2, line 7: total [0..100] and member true => percent = 5
        conflicts  row 3, line 8: total >= 100 => percent = 10
        near miss  row 1, line 6: member = true, and the test is false

    """
  expect run_rules(discounts, "total=100.00 member=true")
    == CommandResult { exit_code: 1, stdout: expected }
}

test "an input that's left out or empty isn't zero or false" with scenarios {
  for (arguments, needed) in [
    ("total=50", "member"),
    ("total=50 member=", "member"),
    ("member=false", "total"),
    ("member=false 'total= '", "total"),
  ] {
    result = run_rules(discounts, arguments)
    expect result.exit_code == 1
    expect result.stdout.contains("discount (single): FAILED, needs {needed}\n")
  }
}

test "a missing input doesn't matter if no row that could apply tests it" with scenarios {
  expect run_rules(discounts, "total=100.01").exit_code == 0
}

test "a case can't forge a line of the report" with scenarios {
  expect run_rules(shipping, "'coupon=a\n\u{1b}b'").stdout.contains("coupon = a\u{fffd}\u{fffd}b\n")
  expect run_rules(discounts, "'member=a\n\u{1b}b'")
    == refused("member has to be true or false, but got `a\u{fffd}\u{fffd}b`")
}

test "a text may have an equals sign or a quote in it" with scenarios {
  expect run_rules(shipping, `'coupon=a="b"'`).stdout.lines()[0].ends_with(`coupon = "a=""b"""`)
}

test "mistakes in the rules or the case exit with 2" with scenarios {
  expect run_rules(discounts, "", rules_path: "nowhere")
    == refused("nowhere: no such file or folder")
  expect run_rules("input a: number\ninput b: nummer", "")
    == refused("a.rules:2: a type is `number`, `date`, `boolean`, `text` or `one of a, b, c`")
  expect run_rules(discounts, "total") == refused("expected NAME=VALUE, but got `total`")
  expect run_rules(discounts, "total=1 total=2") == refused("total is given twice")
  expect run_rules(discounts, "percent=1")
    == refused("`percent` isn't an input. The rules have total, member")
  expect run_rules(discounts, "member=0") == refused("member has to be true or false, but got `0`")
  expect run_rules(discounts, "", rules_path: "").exit_code == 2
}

test "a band that's written with a comma is refused" with scenarios {
  fees = """
    input weight: number

    table fees: first
    | weight || fee: number |
    | >= 5, < 10 || 4 |
    | - || 9 |
    """
  season = """
    input day: date

    table season: first
    | day || rate: text |
    | 2027-12-25 || closed |
    | not <= 2027-01-31, >= 2027-02-01 || low |
    | - || high |
    """
  review = """
    input weight: number

    table extras: all
    | weight || charges: list of number |
    | > 2 || 3 |

    table review: first
    | charges || check: boolean |
    | has < 10, 20, > 1 || true |
    | - || false |
    """
  message = "a comma means \"or\", so two of these comparisons leave no value out between them. "
    + "A band goes in brackets, as in [5..10)"
  expect run_rules(fees, "weight=100") == refused("a.rules:5: {message}")
  expect run_rules(season, "day=2027-12-25") == refused("a.rules:6: {message}")
  expect run_rules(review, "weight=5") == refused("a.rules:9: {message}")
}

test "a comma still means `or` between comparisons that leave a value out" with scenarios {
  rules = """
    input weight: number

    table fees: first
    | weight || fee: number |
    | < 1, > 10 || 20 |
    | < 5, > 5 || 9 |
    | < 5, [5..10], > 10 || 4 |
    """
  expected = """
    Case: weight = 5
      fees (first): fee = 4
        decides    row 3, line 7: weight < 5, [5..10], > 10 => fee = 4
        near miss  row 1, line 5: weight = 5, and the test is < 1, > 10
        near miss  row 2, line 6: weight = 5, and the test is < 5, > 5

    """
  expect run_rules(rules, "weight=5") == CommandResult { stdout: expected }
}

// Rules with these lines above a catch-all. The first of them is line 6.
fn routes(lines: Str) -> Text {
  """
    input zone: text
    input coupon: optional text

    table route: first
    | zone | coupon || carrier: text |
    {lines}
    | - | - || courier |
    """
}

test "a mistyped `-` or `blank` is refused, and so is a Markdown line" with scenarios {
  (lines, word) = each(
    ("| home | Blank || post |", "Blank"),
    ("| home | -- || post |", "--"),
    ("|---|---||---|\n| home | - || post |", "---"),
  )
  message = "expected a value, but found `{word}`. If that's the value, put it in quotes"
  expect run_rules(routes(lines), "zone=home") == refused("a.rules:6: {message}")
}

test "dashes and `Blank` are text in quotes, and a case gives them without" with scenarios {
  rules = routes("| A-1 | Blanket || post |\n" + `| "--" | "Blank" || "---" |`)
  expected = """
    Case: zone = --, coupon = Blank
      route (first): carrier = ---
        decides    row 2, line 7: zone "--" and coupon "Blank" => carrier = ---
        overruled  row 3, line 8: always => carrier = courier

    """
  expect run_rules(rules, "zone=-- coupon=Blank") == CommandResult { stdout: expected }
}

test "the example's cases" with scenarios {
  result = run_rules(shipping, "--cases c.csv", file: parcels)
  expect outcomes(result).filter(line => line.starts_with("  postage")) == [
    "  postage (first): fee = 0.00",
    "  postage (first): fee = 35.00",
    "  postage (first): fee = 35.00",
    "  postage (first): FAILED, needs size",
  ]
  expect outcomes(result).filter(line => line.starts_with("  bill")) == [
    "  bill (first): total = 0.00",
    "  bill (first): total = 43.68",
    "  bill (first): FAILED, needs surcharge",
    "  bill (first): FAILED, needs fee",
  ]
  expect (result.exit_code, result.stderr) == (1, "2 decided, 2 failed, 0 unreadable\n")
}

test "a case is given by arguments or in a file, but not both" with scenarios {
  expect run_rules(discounts, "total=1 --cases -").stderr.contains("but not both")
}

test "a second file of cases is refused, and doesn't take the place of the first" with scenarios {
  input = "weight,zone,value,fragile\n2,home,15,no\n"
  expect run_rules(shipping, "--cases c.csv --cases -", input: input, file: parcels)
    == refused("--cases was given twice (see --help)")
}

test "an unknown name, a list or a circle in a formula is refused before any case runs"
    with scenarios {
  misspelled = """
    input weight: number

    table postage: first
    | weight || fee: number |
    | <= 2 || 4.50 |
    | - || = 0.35 * wieght |
    """
  listed = """
    input weight: number

    table extras: all
    | weight || charges: list of number |
    | > 2 || = weight * 2 |

    table bill: first
    || total: number |
    || = charges + 1 |
    """
  circular = """
    input weight: number

    table postage: first
    | weight || fee: number |
    | - || = weight - discount |

    table offers: first
    | fee || discount: number |
    | > 10 || 2 |
    | - || 0 |
    """
  expect run_rules(misspelled, "weight=1")
    == refused("a.rules:6: `wieght` is neither an input nor a table's output")
  expect run_rules(listed, "weight=3")
    == refused("a.rules:9: a formula can't use charges, since it isn't a single number")
  expect run_rules(circular, "weight=3")
    == refused("a.rules:3: a table can't feed itself, but postage needs offers needs postage")
}

test "an input or an output can't be named by a number" with scenarios {
  reason = "can't be a name, since a formula would read it as a number"
  budget = """
    # Twice the budget.
    input 2027: number

    table plan: first
    || limit: number |
    || = 2027 * 2 |
    """
  overtime = "input pay: number\n\ntable overtime: first\n|| 1.5: number |\n|| = pay * 3 / 2 |\n"
  expect run_rules(budget, each("2027=5", "")) == refused("a.rules:2: `2027` {reason}")
  expect run_rules(overtime, "pay=20") == refused("a.rules:4: `1.5` {reason}")
}

test "a name may still have digits, and a table's may be a number" with scenarios {
  name = each("plan", "2027")
  rules = "input 401k: number\n\ntable {name}: first\n|| y2027: number |\n|| = 401k * 2 + 2027 |\n"
  expected = """
    Case: 401k = 5
      {name} (first): y2027 = 2037
        decides    row 1, line 5: always => y2027 = 401k * 2 + 2027 = 2037

    """
  expect run_rules(rules, "401k=5") == CommandResult { stdout: expected }
}

test "the help says once that `-` is standard input, and nothing of standard output"
    with scenarios {
  result = run_rules(discounts, each("--help", "-h"))
  expect (result.exit_code, result.stderr) == (0, "")
  expect result.stdout.lines()
    .has("  --cases FILE  a CSV file with a case in each row, or - for standard input")
  expect result.stdout.count("standard") == 1
}
