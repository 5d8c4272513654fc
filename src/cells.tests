import server/scenarios { CommandResult }
import ./conditions { Fact }
import ./main { refused, run_rules }
import ./mistakes { Mistake }

const weight = Field { name: "weight", kind: :number }
pub const city = Field { name: "city", kind: :text }

// Returns those of the candidates, which have spaces between them, that pass the cell's test.
fn passing(cell: Str, field: Field, candidates: Str) -> Text {
  test = parse_test(cell, field) else panic("the cell has a test")
  candidates.words()
    .filter(text => {
      value = field.kind.parse(text) else panic("the candidate is valid")
      test.check(Fact.one(value)) == :passes
    })
    .join(" ")
}

fn refusal(cell: Str, field: Field) -> Text {
  _ = parse_test(cell, field) catch e { return e.message }
  "accepted"
}

test "each bracket and comparison puts its boundary on the side that it states" {
  near = "1.99 2 2.01 4.99 5.0 5.01"
  expect passing("[2..5]", weight, near) == "2 2.01 4.99 5.0"
  expect passing("[2..5)", weight, near) == "2 2.01 4.99"
  expect passing("(2..5]", weight, near) == "2.01 4.99 5.0"
  expect passing("( 2.0 .. 5.00 )", weight, near) == "2.01 4.99"
  expect passing("< 2", weight, near) == "1.99"
  expect passing("<=2", weight, near) == "1.99 2"
  expect passing("> 5", weight, near) == "5.01"
  expect passing(">= 5", weight, near) == "5.0 5.01"
  expect passing("5", weight, near) == "5.0"
  expect passing("[-2..-1)", weight, "-2.1 -2 -1.5 -1") == "-2 -1.5"
}

test "dates have ranges too" {
  day = Field { name: "day", kind: :date }
  expect passing("[2026-12-01..2027-01-01)", day, "2026-11-30 2026-12-01 2026-12-31 2027-01-01")
    == "2026-12-01 2026-12-31"
}

test "a range between two neighbors is empty, unless it includes one of them" {
  day = Field { name: "day", kind: :date }
  near = "2026-12-30 2026-12-31 2027-01-01 2027-01-02"
  expect refusal("(2026-12-31..2027-01-01)", day) == "no value can be in this range"
  expect refusal("(0..0.000000000000000001)", weight) == "no value can be in this range"
  expect passing("[2026-12-31..2027-01-01)", day, near) == "2026-12-31"
  expect passing("(2026-12-31..2027-01-01]", day, near) == "2027-01-01"
  expect passing("(2026-12-31..2027-01-02)", day, near) == "2027-01-01"
  expect passing("[2027-01-01..2027-01-01]", day, near) == "2027-01-01"
}

test "commas give alternatives, and `not` rules out all of them" {
  expect passing("< 1, 3, (4..5]", weight, "0 1 3 4 5") == "0 3 5"
  expect passing("not < 1, 3, (4..5]", weight, "0 1 3 4 5") == "1 4"
  expect passing("nottingham, Köln", city, "nottingham tingham Köln köln") == "nottingham Köln"
}

test "an accent that's stored after its letter differs from one that's stored with it" {
  expect passing("Z\u{fc}rich", city, "Z\u{fc}rich Zu\u{308}rich") == "Z\u{fc}rich"
}

test "quotes allow any text" {
  expect parse_value(`"St ""Ives"", not | #"`, city) == :text(`St "Ives", not | #`)
  expect passing(`"-", "blank"`, city, "- blank x") == "- blank"
}

test "the tests for anything, for a blank and for a list" {
  expect parse_test("-", weight) is none
  expect parse_test("blank", Field { ..city, shape: :optional }) == :is_blank
  expect parse_test("not blank", Field { ..city, shape: :optional }) == :is_not_blank
  expect parse_test("not has a", Field { ..city, shape: :list }) == :none_of([:exactly(:text("a"))])
}

test "a test that could be misread is refused" {
  expect refusal("> 1,000", weight).starts_with("write a number without commas")
  expect refusal("1..5", weight).starts_with("a range needs brackets")
  expect refusal(each("[5..1]", "[5..5)", "(5..5]"), weight) == "no value can be in this range"
  expect refusal("[1, 5]", weight).starts_with("a range has `..` between its ends")
  expect refusal("[1..5", weight).starts_with("a range ends with")
  expect refusal(each("10-20", "[1...5]", "heavy"), weight).starts_with("weight has to be a number")
  expect refusal("> 1 < 5", weight).starts_with("didn't expect `< 5`")
  expect refusal("", weight) == "expected a value, but found nothing"
  expect refusal("blank", weight).starts_with("weight can't be blank")
  expect refusal("< b", city).starts_with("only numbers and dates have ranges")
  expect refusal("New York", city).starts_with("didn't expect `York`")
  expect refusal(each("*", "!= a", "a, -", "a, not b"), city).starts_with("expected a value")
  expect refusal(each(`""`, `" a"`), city).starts_with("text can't be empty")
  expect refusal("has a", city).starts_with("`has` is for lists")
  expect refusal("a", Field { ..city, shape: :list }).starts_with("city is a list")
}

// Tries the alternatives alone, and after each of `not`, `has` and `not has`. `nearby` has every
// value from the least that they name to the greatest, so two comparisons can leave out no other.
fn check_alternatives(alternatives: [Text], kind: Kind, nearby: Str) {
  plain = Field { name: "x", kind }
  is_slip = alternatives.any(
    lower => lower.starts_with(">") and alternatives.any(upper => {
      passed = "{passing(lower, plain, nearby)} {passing(upper, plain, nearby)}"
      upper.starts_with("<") and nearby.words().all(value => passed.words().has(value))
    })
  )

  wanted = if is_slip { "a comma means" } else { "accepted" }
  for prefix in ["", "not ", "has ", "not has "] {
    cell = prefix + alternatives.join(", ")
    field = Field { ..plain, shape: if prefix.contains("has") { :list } else { :plain } }
    expect "{cell}: {refusal(cell, field).first_bytes(wanted.size)}" == "{cell}: {wanted}"
  }
}

test "a lower and an upper comparison are refused just if they leave no value out" {
  (kind, nearby) = each(
    (Kind.number, "-0.000000000000000001 0 0.000000000000000001"),
    (Kind.date, "2028-02-28 2028-02-29 2028-03-01"),
    (Kind.date, "9999-12-29 9999-12-30 9999-12-31"),
  )
  ends = nearby.words().list()
  var choices: List<Text> = [ends[1], "[{ends[0]}..{ends[2]}]"]
  for end in ends {
    for sign in ["<", "<=", ">", ">="] { choices.push("{sign} {end}") }
  }

  for first in choices {
    for second in choices {
      check_alternatives([first, second], kind, nearby)
      for third in choices { check_alternatives([first, second, third], kind, nearby) }
    }
  }
}

test "any other test that passes every value, or none, is accepted" {
  day = Field { name: "day", kind: :date }
  zone = Field { name: "zone", kind: :choice(Set.of(["home", "world"])) }
  expect refusal(each("< 5, [5..10], > 10", "< 5, 5, > 5", "<= 5, >= 6"), weight) == "accepted"
  expect refusal(each("> 9999-12-31", "<= 9999-12-31"), day) == "accepted"
  expect refusal("home, world", zone) == "accepted"
  expect refusal("true, false", Field { name: "member", kind: :boolean }) == "accepted"
}

test "a band that's written with a comma is refused" with scenarios {
  fees = """
    input weight: number

    table fees: first
    | weight || fee: number |
    | >= 5, < 10 || 4 |
    | - || 9 |
    """
  season = """
    input day: date

    table season: first
    | day || rate: text |
    | 2027-12-25 || closed |
    | not <= 2027-01-31, >= 2027-02-01 || low |
    | - || high |
    """
  review = """
    input weight: number

    table extras: all
    | weight || charges: list of number |
    | > 2 || 3 |

    table review: first
    | charges || check: boolean |
    | has < 10, 20, > 1 || true |
    | - || false |
    """
  message = "a comma means \"or\", so two of these comparisons leave no value out between them. "
    + "A band goes in brackets, as in [5..10)"
  expect run_rules(fees, "weight=100") == refused("a.rules:5: {message}")
  expect run_rules(season, "day=2027-12-25") == refused("a.rules:6: {message}")
  expect run_rules(review, "weight=5") == refused("a.rules:9: {message}")
}

test "a comma still means `or` between comparisons that leave a value out" with scenarios {
  rules = """
    input weight: number

    table fees: first
    | weight || fee: number |
    | < 1, > 10 || 20 |
    | < 5, > 5 || 9 |
    | < 5, [5..10], > 10 || 4 |
    """
  expected = """
    Case: weight = 5
      fees (first): fee = 4
        decides    row 3, line 7: weight < 5, [5..10], > 10 => fee = 4
        near miss  row 1, line 5: weight = 5, and the test is < 1, > 10
        near miss  row 2, line 6: weight = 5, and the test is < 5, > 5

    """
  expect run_rules(rules, "weight=5") == CommandResult { stdout: expected }
}

test "the end of a cell is never dropped" {
  expect refusal("blank, Oslo", Field { ..city, shape: :optional })
    .starts_with("didn't expect `, Oslo`")
  expect refusal(`"New York`, city) == "a quote isn't closed"
  expect parse_value(each("New York", "Oslo, Bergen"), city) fails Mistake { .. }
  expect parse_value(each("1,000", "5 + 2", "1..5"), weight) fails Mistake { .. }
}
