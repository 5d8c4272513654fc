fn spelled_out(term: Term) -> Text {
  match term {
    :number(number) => "{number}"
    :name(name) => "'{name}'"
    :operation(operator, left, right) =>
      "({spelled_out(left)} {operator.name} {spelled_out(right)})"
    :rounded(inner, rounding, step) => "({spelled_out(inner)} {rounding.name} {step})"
  }
}

// How the formula is read, or why it's refused.
fn reading(written: Str) -> Text {
  formula = parse("= {written}") catch e { return e.message }
  spelled_out(formula.term)
}

test "`*` and `/` come first, and otherwise it goes from left to right" {
  expect reading("1 - 2 - 3 + 4") == "(((1 minus 2) minus 3) plus 4)"
  expect reading("1 / 2 / 3 * 4") == "(((1 divided_by 2) divided_by 3) times 4)"
  expect reading("1+2*-3 - 4 / 5") == "((1 plus (2 times -3)) minus (4 divided_by 5))"
  expect reading("( 1 + 2 ) * ((3))") == "((1 plus 2) times 3)"
}

test "a word is a name unless it reads as a number" {
  word = each("km/h", "a-b", "1/3", "2-1", "-x", "1e3", ".5", "max", "not", "blank", "वज़न")
  expect reading("{word} * -4.50") == "('{word}' times -4.50)"
}

test "`-` and `/` need a space on each side" {
  sign = each("-", "/")
  expect reading(each("a ?2", "a ?b", "a ?(b)", "(a)? b", "(a)?(b)", "a ?").replace("?", sign))
    == "`{sign}` needs a space on each side, since it can also be part of a name"
  expect reading("a\t{sign}\tb") == reading("a {sign} b")
}

test "each function" {
  expect reading("max(a, 1 + 2, 3)") == "(('a' max (1 plus 2)) max 3)"
  expect reading("min (1, 2)") == "(1 min 2)"
  expect reading("round(round,0)") == "('round' nearest 1)"
  expect reading("round(a, 18)") == "('a' nearest 0.000000000000000001)"
  expect reading("ceiling(floor(a, 5), 0.50)") == "(('a' floor 5) ceiling 0.50)"
}

test "places and steps are plain numbers" {
  expect reading("round(a, {each("19", "-1", "-0", "+2", "2.0", "(2)", "b", "")})")
    == "the places have to be a plain whole number, from 0 to 18"
  expect reading("floor(a, {each("0", "0.0", "-1", "(1)", "1/2", "b", "")})")
    == "the step has to be a plain number above zero"
}

test "a comma between two digits is refused, wherever it is" {
  written = each(
    "min(1,000, a)",
    "max(a, 12,500.50)",
    "a * 1,000",
    "4,5",
    "max(1,2)",
    "min(0.5,100)",
    "min(1,2000)",
    "max(a1,2)",
    "max(1,2nd)",
    "round(a * 1.5,2)",
    "ceiling(a, 0,5)",
  )
  expect reading(written)
    == "write a number without commas, and put a space after a comma between terms"
}

test "no other comma needs a space" {
  expect reading("round(weight,2)") == "('weight' nearest 0.01)"
  expect reading("min(1,a,2,-3,(4),5 ,6)") == "((((((1 min 'a') min 2) min -3) min 4) min 5) min 6)"
}

test "anything else is refused" {
  (written, message) = each(
    ("", "expected a number or a name, but found nothing"),
    ("1 +", "expected a number or a name, but found nothing"),
    ("+1", "expected a number or a name, but found `+1`"),
    ("= 1", "expected a number or a name, but found `= 1`"),
    ("2 ** 3", "expected a number or a name, but found `* 3`"),
    ("\"1\"", "expected a number or a name, but found `\"1\"`"),
    ("- a", "expected `+`, `-`, `*` or `/`, but found `a`"),
    ("2(a)", "expected `+`, `-`, `*` or `/`, but found `(a)`"),
    ("5%", "expected `+`, `-`, `*` or `/`, but found `%`"),
    ("1..2", "expected `+`, `-`, `*` or `/`, but found `..2`"),
    ("a)", "expected `+`, `-`, `*` or `/`, but found `)`"),
    ("(a", "expected `)`, but found nothing"),
    ("max(a)", "expected `,`, but found `)`"),
    ("max(a, b,)", "expected a number or a name, but found `)`"),
    ("round(a)", "expected `,`, but found `)`"),
    ("round(a, 1 + 1)", "expected `)`, but found `+ 1)`"),
    ("floor(a, 1, 2)", "expected `)`, but found `, 2)`"),
    ("MAX(a, b)", "`MAX` isn't `min`, `max`, `round`, `ceiling` or `floor`"),
    ("-(a)", "`-` isn't `min`, `max`, `round`, `ceiling` or `floor`"),
  )
  expect reading(written) == message
}

test "a formula has up to 1,000 characters, however deep it nests" {
  expect reading("é".repeat(998)) == "'{"é".repeat(998)}'"
  expect reading("a".repeat(999)) == "a formula can have up to 1,000 characters"
  expect parse("={"(".repeat(499)}a{")".repeat(499)}").term == :name("a")
}

expect parse("=b*  round(a, 1)").written == "b*  round(a, 1)"
expect parse("= b * round(a, 1) + max(2, b, c)").term.names() == ["b", "a", "b", "c"]
