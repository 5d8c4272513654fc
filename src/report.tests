import ./helpers { number_fact }

// Reports on a case with these numbers, without the report's first line.
fn explained(table: Str, inputs: [(Text, Text)]) -> Text {
  book = rulebook.load("input a: number\ninput b: number\n{table}")
  var facts = Facts()
  for (name, written) in inputs { facts[name] = number_fact(written) }

  text(book, book.run(facts), none).lines()[1..].map(line => line[2..]).join("\n")
}

const bands = """
  table band: single
  | a      | b   || band: text |
  | [0..5] | -   || low        |
  | [5..9] | > 1 || "high, ok" |
  | > 9    | 0   || odd        |
  """

test "the deciding row and the near misses, but not a row that fails two tests" {
  expect explained(bands, [("a", "6"), ("b", "2")]) == """
    band (single): band = "high, ok"
      decides    row 2, line 6: a [5..9] and b > 1 => band = "high, ok"
      near miss  row 1, line 5: a = 6, and the test is [0..5]
    """
}

test "a conflict names both rows" {
  expect explained(bands, [("a", "5"), ("b", "2")]) == """
    band (single): FAILED, rows 1 and 2 both apply
      conflicts  row 1, line 5: a [0..5] => band = low
      conflicts  row 2, line 6: a [5..9] and b > 1 => band = "high, ok"
    """
}

test "a later match in a first-match table is overruled" {
  expect explained(bands.replace("single", "first"), [("a", "5"), ("b", "2")]) == """
    band (first): band = low
      decides    row 1, line 5: a [0..5] => band = low
      overruled  row 2, line 6: a [5..9] and b > 1 => band = "high, ok"
    """
}

test "a table that lacks inputs names each of them once" {
  expect explained(bands, []) == """
    band (single): FAILED, needs a and b
      can't tell row 1, line 5: a is missing, and the test is [0..5]
      can't tell row 2, line 6: a is missing, and the test is [5..9]; b is missing, and the test is > 1
      can't tell row 3, line 7: a is missing, and the test is > 9; b is missing, and the test is 0
    """
}

test "a row that applies is held up by one that can't be ruled out" {
  expect explained(bands, [("a", "5")]) == """
    band (single): FAILED, needs b
      held up    row 1, line 5: a [0..5] => band = low
      can't tell row 2, line 6: b is missing, and the test is > 1
    """
}

test "with no match, the near misses are still shown" {
  expect explained(bands, [("a", "-1"), ("b", "1")]) == """
    band (single): FAILED, no row applies
      near miss  row 1, line 5: a = -1, and the test is [0..5]
    """
}

test "a table that combines shows what each row gave" {
  fees = """
    table fees: all
    | a   || fee: sum of number | why: list of text |
    | > 0 || 1.50               | some              |
    | > 5 || 2                  | many              |
    """
  expect explained(fees, [("a", "6")]) == """
    fees (all): fee = 3.50, why = [some, many]
      decides    row 1, line 5: a > 0 => fee = 1.50, why = some
      decides    row 2, line 6: a > 5 => fee = 2, why = many
    """
  expect explained(fees, [("a", "0")])
    .starts_with("fees (all): fee = 0, why = [], as no row applies")
}

const priced = """
  table price: first
  | a   | b   || fee: number |
  | > 0 | -   || =6 / (a - 1) |
  | -   | -   || = b  *  2   |
  | -   | > 0 || = 1 / 0     |
  | 0   | -   || = 1 / 3     |
  """

test "only a deciding row's formula is worked out" {
  expect explained(priced, [("a", "5")]) == """
    price (first): fee = 1.5
      decides    row 1, line 5: a > 0 => fee = 6 / (a - 1) = 1.5
      overruled  row 2, line 6: always => fee = b  *  2
      can't tell row 3, line 7: b is missing, and the test is > 0
      near miss  row 4, line 8: a = 5, and the test is 0
    """
}

test "a formula that fails holds up every row that applies" {
  expect explained(priced, [("a", "1")]) == """
    price (first): FAILED, row 1 divides by zero
      held up    row 1, line 5: a > 0 => fee = 6 / (a - 1)
      held up    row 2, line 6: always => fee = b  *  2
      can't tell row 3, line 7: b is missing, and the test is > 0
      near miss  row 4, line 8: a = 1, and the test is 0
    """
}

test "what's needed comes first, then the first row to divide by zero, then the leftmost output" {
  (cells, outcome) = each(
    (["= 1 / 0 | = 1 / 3", "1 | = b", "= a + b | 1"], "FAILED, needs b and a"),
    (["= 1 / 3 | 1", "1 | = 1 / 0", "= 1 / 0 | 1"], "FAILED, row 2 divides by zero"),
    (["1 | = 1 / 3", "= 1 / 3 | 1", "= 2 / 3 | 1"], "FAILED, x has too many digits"),
    (["1 | = 1 / 3", "= 999999999999999999 | 1", "0 | 1"], "FAILED, x has too many digits"),
    (["1 | = 1 / 3", "= 999999999999999999 | 1", "-1 | 1"], "FAILED, y has too many digits"),
    (["1 | = 1 / 4", "= 999999999999999999 | 1", "-1 | 1"], "x = 999999999999999999, y = 1"),
  )
  table = "table t: all\n|| x: sum of number | y: max of number |\n"
    + cells.map(row => "|| {row} |").join("\n")
  expect explained(table, []).lines()[0] == "t (all): {outcome}"
}
