// How formulas are read, and what the command makes of them. terms.tests has their arithmetic.
import server/scenarios { CommandResult }
import ./main { refused, run_rules }

fn spelled_out(term: Term) -> Text {
  match term {
    :number(number) => "{number}"
    :name(name) => "'{name}'"
    :operation(operator, left, right) =>
      "({spelled_out(left)} {operator.name} {spelled_out(right)})"
    :rounded(inner, rounding, step) => "({spelled_out(inner)} {rounding.name} {step})"
  }
}

// How the formula is read, or why it's refused.
fn reading(written: Str) -> Text {
  formula = parse("= {written}") catch e { return e.message }
  spelled_out(formula.term)
}

test "`*` and `/` come first, and otherwise it goes from left to right" {
  expect reading("1 - 2 - 3 + 4") == "(((1 minus 2) minus 3) plus 4)"
  expect reading("1 / 2 / 3 * 4") == "(((1 divided_by 2) divided_by 3) times 4)"
  expect reading("1+2*-3 - 4 / 5") == "((1 plus (2 times -3)) minus (4 divided_by 5))"
  expect reading("( 1 + 2 ) * ((3))") == "((1 plus 2) times 3)"
}

test "a word is a name unless it reads as a number" {
  word = each("km/h", "a-b", "1/3", "2-1", "-x", "1e3", ".5", "max", "not", "blank", "वज़न")
  expect reading("{word} * -4.50") == "('{word}' times -4.50)"
}

test "`-` and `/` need a space on each side" {
  sign = each("-", "/")
  expect reading(each("a ?2", "a ?b", "a ?(b)", "(a)? b", "(a)?(b)", "a ?").replace("?", sign))
    == "`{sign}` needs a space on each side, since it can also be part of a name"
  expect reading("a\t{sign}\tb") == reading("a {sign} b")
}

test "each function" {
  expect reading("max(a, 1 + 2, 3)") == "(('a' max (1 plus 2)) max 3)"
  expect reading("min (1, 2)") == "(1 min 2)"
  expect reading("round(round,0)") == "('round' nearest 1)"
  expect reading("round(a, 18)") == "('a' nearest 0.000000000000000001)"
  expect reading("ceiling(floor(a, 5), 0.50)") == "(('a' floor 5) ceiling 0.50)"
}

test "places and steps are plain numbers" {
  expect reading("round(a, {each("19", "-1", "-0", "+2", "2.0", "(2)", "b", "")})")
    == "the places have to be a plain whole number, from 0 to 18"
  expect reading("floor(a, {each("0", "0.0", "-1", "(1)", "1/2", "b", "")})")
    == "the step has to be a plain number above zero"
}

test "a comma between two digits is refused, wherever it is" {
  written = each(
    "min(1,000, a)",
    "max(a, 12,500.50)",
    "a * 1,000",
    "4,5",
    "max(1,2)",
    "min(0.5,100)",
    "min(1,2000)",
    "max(a1,2)",
    "max(1,2nd)",
    "round(a * 1.5,2)",
    "ceiling(a, 0,5)",
  )
  expect reading(written)
    == "write a number without commas, and put a space after a comma between terms"
}

test "no other comma needs a space" {
  expect reading("round(weight,2)") == "('weight' nearest 0.01)"
  expect reading("min(1,a,2,-3,(4),5 ,6)") == "((((((1 min 'a') min 2) min -3) min 4) min 5) min 6)"
}

test "anything else is refused" {
  (written, message) = each(
    ("", "expected a number or a name, but found nothing"),
    ("1 +", "expected a number or a name, but found nothing"),
    ("+1", "expected a number or a name, but found `+1`"),
    ("= 1", "expected a number or a name, but found `= 1`"),
    ("2 ** 3", "expected a number or a name, but found `* 3`"),
    ("\"1\"", "expected a number or a name, but found `\"1\"`"),
    ("- a", "expected `+`, `-`, `*` or `/`, but found `a`"),
    ("2(a)", "expected `+`, `-`, `*` or `/`, but found `(a)`"),
    ("5%", "expected `+`, `-`, `*` or `/`, but found `%`"),
    ("1..2", "expected `+`, `-`, `*` or `/`, but found `..2`"),
    ("a)", "expected `+`, `-`, `*` or `/`, but found `)`"),
    ("(a", "expected `)`, but found nothing"),
    ("max(a)", "expected `,`, but found `)`"),
    ("max(a, b,)", "expected a number or a name, but found `)`"),
    ("round(a)", "expected `,`, but found `)`"),
    ("round(a, 1 + 1)", "expected `)`, but found `+ 1)`"),
    ("floor(a, 1, 2)", "expected `)`, but found `, 2)`"),
    ("MAX(a, b)", "`MAX` isn't `min`, `max`, `round`, `ceiling` or `floor`"),
    ("-(a)", "`-` isn't `min`, `max`, `round`, `ceiling` or `floor`"),
  )
  expect reading(written) == message
}

test "a formula has up to 1,000 characters, however deep it nests" {
  expect reading("é".repeat(998)) == "'{"é".repeat(998)}'"
  expect reading("a".repeat(999)) == "a formula can have up to 1,000 characters"
  expect parse("={"(".repeat(499)}a{")".repeat(499)}").term == :name("a")
}

expect parse("=b*  round(a, 1)").written == "b*  round(a, 1)"
expect parse("= b * round(a, 1) + max(2, b, c)").term.names() == ["b", "a", "b", "c"]

// Through the command

test "formulas feed one another and later tests, from anywhere in the file" with scenarios {
  rules = """
    input weight: number
    input value: number

    table approval: single
    | total || approver: text |
    | <= 20 || nobody |
    | > 20 || supervisor |

    table bill: first
    || total: number |
    || = fee + surcharge |

    table extras: all
    | value || surcharge: sum of number |
    | >= 100 || = max(5, value * 0.02) |
    | - || = round(fee * 0.125, 2) |
    | - || 1.985 |

    table postage: first
    | weight || fee: number |
    | <= 30 || = 4.50 + 0.35 * ceiling(weight, 0.5) |
    | - || = weight * 2 |
    """
  expected = """
    Case: weight = 7.2, value = 500
      postage (first): fee = 7.125
        decides    row 1, line 21: weight <= 30 => fee = 4.50 + 0.35 * ceiling(weight, 0.5) = 7.125
        overruled  row 2, line 22: always => fee = weight * 2
      extras (all): surcharge = 12.875
        decides    row 1, line 15: value >= 100 => surcharge = max(5, value * 0.02) = 10.00
        decides    row 2, line 16: always => surcharge = round(fee * 0.125, 2) = 0.89
        decides    row 3, line 17: always => surcharge = 1.985
      bill (first): total = 20.000
        decides    row 1, line 11: always => total = fee + surcharge = 20.000
      approval (single): approver = nobody
        decides    row 1, line 6: total <= 20 => approver = nobody
        near miss  row 2, line 7: total = 20.000, and the test is > 20

    """
  expect run_rules(rules, "weight=7.2 value=500") == CommandResult { stdout: expected }
}

test "a formula is exact, and keeps its places" with scenarios {
  rules = """
    input x: number

    table sums: all
    || results: list of number |
    || = 10 / 3 * 3 |
    || = 10 - 4 - 3 + 2 * (1 + 1) |
    || = 1 / 8 |
    || = x * -2 |
    || = round(x, 2) |
    || = round(2 / 3, 2) + 1 |
    || = round(5, 2) |
    || = ceiling(x, 0.5) |
    || = floor(x, 0.5) |
    || = ceiling(3, 0.50) |
    || = min(7, 2, 3.0) |
    || = 999999999999999999 * 999999999999999999 * 1000 / 999999999999999999 / 1000 |
    """
  expected = """
    Case: x = -2.345
      sums (all): results = [10, 7, 0.125, 4.690, -2.35, 1.67, 5.00, -2.0, -2.5, 3.00, 2.0, 999999999999999999]
        decides    row 1, line 5: always => results = 10 / 3 * 3 = 10
        decides    row 2, line 6: always => results = 10 - 4 - 3 + 2 * (1 + 1) = 7
        decides    row 3, line 7: always => results = 1 / 8 = 0.125
        decides    row 4, line 8: always => results = x * -2 = 4.690
        decides    row 5, line 9: always => results = round(x, 2) = -2.35
        decides    row 6, line 10: always => results = round(2 / 3, 2) + 1 = 1.67
        decides    row 7, line 11: always => results = round(5, 2) = 5.00
        decides    row 8, line 12: always => results = ceiling(x, 0.5) = -2.0
        decides    row 9, line 13: always => results = floor(x, 0.5) = -2.5
        decides    row 10, line 14: always => results = ceiling(3, 0.50) = 3.00
        decides    row 11, line 15: always => results = min(7, 2, 3.0) = 2.0
        decides    row 12, line 16: always => results = 999999999999999999 * 999999999999999999 * 1000 / 999999999999999999 / 1000 = 999999999999999999

    """
  expect run_rules(rules, "x=-2.345") == CommandResult { stdout: expected }
}

test "a formula needs what's missing or blank, and its table tries no other row" with scenarios {
  rules = """
    input zone: text
    input weight: number
    input rate: optional number

    table postage: first
    | zone || fee: number | carrier: text |
    | home || 4.50 | post |
    | europe || = 0 * weight + rate * weight | van |
    | - || = 1 / 0 | courier |

    table bill: first
    || total: number |
    || = fee + 1 |
    """
  expected = """
    Case (flat): zone = home, weight is missing, rate is blank
      postage (first): fee = 4.50, carrier = post
        decides    row 1, line 7: zone home => fee = 4.50, carrier = post
        overruled  row 3, line 9: always => fee = 1 / 0, carrier = courier
        near miss  row 2, line 8: zone = home, and the test is europe
      bill (first): total = 5.50
        decides    row 1, line 13: always => total = fee + 1 = 5.50

    Case (neither): zone = europe, weight is missing, rate is blank
      postage (first): FAILED, needs weight and rate
        held up    row 2, line 8: zone europe => fee = 0 * weight + rate * weight, carrier = van
        held up    row 3, line 9: always => fee = 1 / 0, carrier = courier
        near miss  row 1, line 7: zone = europe, and the test is home
      bill (first): FAILED, needs fee
        held up    row 1, line 13: always => total = fee + 1

    Case (no rate): zone = europe, weight = 0, rate is blank
      postage (first): FAILED, needs rate
        held up    row 2, line 8: zone europe => fee = 0 * weight + rate * weight, carrier = van
        held up    row 3, line 9: always => fee = 1 / 0, carrier = courier
        near miss  row 1, line 7: zone = europe, and the test is home
      bill (first): FAILED, needs fee
        held up    row 1, line 13: always => total = fee + 1

    Case (both): zone = europe, weight = 3, rate = 1.20
      postage (first): fee = 3.60, carrier = van
        decides    row 2, line 8: zone europe => fee = 0 * weight + rate * weight = 3.60, carrier = van
        overruled  row 3, line 9: always => fee = 1 / 0, carrier = courier
        near miss  row 1, line 7: zone = europe, and the test is home
      bill (first): total = 4.60
        decides    row 1, line 13: always => total = fee + 1 = 4.60


    """
  input =
    "case,zone,weight,rate\nflat,home,,\nneither,europe,,\nno rate,europe,0,\nboth,europe,3,1.20\n"
  expect run_rules(rules, "--cases -", input) == CommandResult {
    exit_code: 1,
    stdout: expected,
    stderr: "2 decided, 2 failed, 0 unreadable\n",
  }
}

test "each way that a formula fails, while the other cases still run" with scenarios {
  rules = """
    input cost: number
    input people: number

    table split: all
    | cost || share: sum of number |
    | > 0 || = cost / 3 |
    | - || = cost / people |
    """
  expected = """
    Case (nobody): cost = 10, people = 0
      split (all): FAILED, row 2 divides by zero
        held up    row 1, line 6: cost > 0 => share = cost / 3
        held up    row 2, line 7: always => share = cost / people

    Case (thirds): cost = 10, people = 2
      split (all): FAILED, share has too many digits
        held up    row 1, line 6: cost > 0 => share = cost / 3
        held up    row 2, line 7: always => share = cost / people

    Case (huge): cost = 900000000000000000, people = 1
      split (all): FAILED, share has too many digits
        held up    row 1, line 6: cost > 0 => share = cost / 3
        held up    row 2, line 7: always => share = cost / people

    Case (unknown): cost = 10, people is missing
      split (all): FAILED, needs people
        held up    row 1, line 6: cost > 0 => share = cost / 3
        held up    row 2, line 7: always => share = cost / people

    Case (fine): cost = 9.00, people = 4
      split (all): share = 5.25
        decides    row 1, line 6: cost > 0 => share = cost / 3 = 3.00
        decides    row 2, line 7: always => share = cost / people = 2.25


    """
  input = "case,cost,people\nnobody,10,0\nthirds,10,2\nhuge,900000000000000000,1\nunknown,10,\nfine,9.00,4\n"
  expect run_rules(rules, "--cases -", input) == CommandResult {
    exit_code: 1,
    stdout: expected,
    stderr: "1 decided, 4 failed, 0 unreadable\n",
  }
}

test "names may have `-` and `/`, and a conflict comes before any formula" with scenarios {
  rules = """
    input km/h: number
    input speed-limit: number

    table fines: single
    | km/h || fine: number |
    | <= 100 || = max(0, km/h - speed-limit) * 10 |
    | >= 100 || = km/h / speed-limit * 500 |
    """
  expected = """
    Case (slow): km/h = 62, speed-limit = 50
      fines (single): fine = 120
        decides    row 1, line 6: km/h <= 100 => fine = max(0, km/h - speed-limit) * 10 = 120
        near miss  row 2, line 7: km/h = 62, and the test is >= 100

    Case (edge): km/h = 100, speed-limit is missing
      fines (single): FAILED, rows 1 and 2 both apply
        conflicts  row 1, line 6: km/h <= 100 => fine = max(0, km/h - speed-limit) * 10
        conflicts  row 2, line 7: km/h >= 100 => fine = km/h / speed-limit * 500


    """
  input = "case,km/h,speed-limit\nslow,62,50\nedge,100,\n"
  expect run_rules(rules, "--cases -", input) == CommandResult {
    exit_code: 1,
    stdout: expected,
    stderr: "1 decided, 1 failed, 0 unreadable\n",
  }
}

test "a decimal comma in a formula is refused, with its line" with scenarios {
  rules = """
    input weight: number

    table postage: first
    | weight || fee: number |
    | <= 1 || 4.5 |
    | > 1 || = max(4,50, weight) |
    """
  message = "write a number without commas, and put a space after a comma between terms"
  expect run_rules(rules, "weight=2") == refused("a.rules:6: {message}")
}
