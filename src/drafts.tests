import random
import ./mixed_rules

fn refusal(text: Str) -> Text {
  _ = parse(text) catch e { return "{e.line}: {e.message}" }
  "accepted"
}

test "declarations, a heading and a row" {
  text = """
    # Fees
    input zone: one of home, "far away"  # where it goes
    input coupon: optional text

    table fees: all
    | zone | coupon    || fee: sum of number | why: list of text |
    | -    | "a | # b" || 2.50               | Köln              |  # a comment | with a bar
    """
  draft = parse(each(text, "\u{feff}{text.replace("\n", "\r\n")}"))
  expect draft.inputs == [
    Input { line: 2, field: Field { name: "zone", kind: :choice(Set.of(["home", "far away"])) } },
    Input { line: 3, field: Field { name: "coupon", kind: :text, shape: :optional } },
  ]

  fee = Output { name: "fee", kind: :number, combination: :sum }
  why = Output { name: "why", kind: :text, combination: :list }
  expect fee.field() == Field { name: "fee", kind: :number }
  expect why.field() == Field { name: "why", kind: :text, shape: :list }
  expect draft.tables == [
    DraftTable {
      line: 5,
      name: "fees",
      policy: :all,
      heading: Heading { line: 6, tested: ["zone", "coupon"], outputs: [fee, why] },
      rows: [DraftRow { line: 7, tests: ["-", `"a | # b"`], outputs: ["2.50", "Köln"] }],
    },
  ]
}

test "a wrong declaration is refused" {
  expect refusal("\nweight: number").starts_with("2: a line has to begin with")
  expect refusal("input weight number") == "1: expected `:` after weight, but found `number`"
  expect refusal("input weight: float").starts_with("1: a type is")
  expect refusal("input code: one of A#1, B").starts_with("1: didn't expect `#1, B`")
  expect refusal("input -n: number") == "1: a name can't begin with `-`, as an option does"
  expect refusal("table t: first\n|| b: number of days |").starts_with("2: didn't expect `of days`")
  expect refusal("table t: all\n|| b: sum number |").starts_with("2: expected `of`")
  expect refusal("table fees: any").starts_with("1: a table's policy is")
  expect refusal("| a || b |") == "1: a row has to come after a `table` line"
}

test "an output has to suit its table's policy" {
  expect refusal("table t: all\n| a || b: number |").starts_with("2: say how to combine b")
  expect refusal("table t: first\n| a || b: sum of number |").starts_with("2: `sum of` is for")
  expect refusal("table t: all\n| a || b: sum of date |") == "2: only numbers have a sum"
  expect refusal("table t: all\n| a || b: max of text |") == "2: only numbers and dates have a max"
  expect refusal("table t: all\n| a ||").starts_with("2: a table needs an output")
}

test "a row has to fit its heading" {
  top = "table t: first\n| a | b || c: text |\n"
  expect refusal(top + "| 1 || x | y |")
    == "3: the heading has 2 tests and 1 output, but this row has 1 test and 2 outputs"
  expect refusal(top + each("| 1 || x |", "| 1 | 2 | 3 || x |", "| 1 | 2 ||", "| 1 | 2 || x | y |"))
    .starts_with("3: the heading has 2 tests and 1 output, but")
  expect refusal(top + each("| 1 | 2 | x |", "|")).starts_with("3: a row needs `||`")
  expect refusal(top + each("| 1 |  || x |", "| 1 || 2 || x |")).starts_with("3: a cell is empty")
  expect refusal(top + "| 1 | 2 || x") == "3: a row has to end with `|`"
  expect refusal(top + `| 1 | "2 || x |`) == "3: a quote isn't closed"
}

test "a comment that ends in a lone CR doesn't hide the row after it" {
  text = "table t: first\n| n || fee: number |\n# heavy\r| > 10 || 50 |\n| - || 5 |\n"
  expect refusal(text) == "3: a line has to end with LF or CR LF, but this one has U+000D in it"
}

// What a file declares, without its line numbers.
fn contents(draft: Draft) -> (List<Field>, List<List<List<Text>>>) {
  (
    draft.inputs.map(input => input.field),
    draft.tables.map(table => table.rows.map(row => row.tests + row.outputs)),
  )
}

// Unicode's line breaks (UAX #14), any of which an editor may show as the end of a line.
const every_break: List<Text> = [
  "\n",
  "\r\n",
  "\r",
  "\u{b}",
  "\u{c}",
  "\u{85}",
  "\u{2028}",
  "\u{2029}",
]

test "however a line ends, a file that's accepted has lost nothing" (seed: u64) {
  var rng = random.new(seed)
  plain = mixed_rules.draw_rules(edit rng, has_formulas: each(false, true)).text
  lines = plain.lines()
  odd_line = rng.below(lines.size)
  odd_break = every_break[rng.below(every_break.size)]

  var text = ""
  for at, line in lines {
    comment = if rng.below(2) == 0 { " # a comment" } else { "" }
    text += "{line}{comment}{if at == odd_line { odd_break[..] } else { "\n" }}"
  }

  draft = parse(text) catch _ {
    expect not odd_break.ends_with("\n")
    return
  }

  expect contents(draft) == contents(parse(plain))
}
