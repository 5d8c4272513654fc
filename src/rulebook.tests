import ./conditions { Fact }

// The table that comes first is fed by the one below it.
const linked = """
  table price: first
  | size  || fee: number |
  | small || 4.50        |
  | -     || 9           |

  table sizing: single
  | weight || size: text |
  | (0..2] || small      |
  | [2..9] || large      |

  input weight: number
  """

fn number(text: Str) -> Fact {
  :one(values.Kind.number.parse(text) else panic("that's a number"))
}

fn weighing(weight: Str) -> Run { load(linked).run(Map.of_pairs([("weight", number(weight))])) }

fn refusal(text: Str) -> Text {
  _ = load(text) catch e { return "{e.line}: {e.message}" }
  "accepted"
}

test "a table runs after the one that feeds it" {
  expect load(linked).tables.map(table => table.name) == ["sizing", "price"]
  expect weighing("1").facts.get("fee") == number("4.50")
  expect weighing("3").facts.get("fee") == number("9")
  expect weighing("3").is_decided()
}

test "when a table fails, the one that it feeds doesn't fall through to its catch-all" {
  run = weighing(each("2", "10"))
  expect run.decisions[1].verdict == :incomplete([0])
  expect run.facts.keys() == ["weight"]
  expect not run.is_decided()
}

test "a circle of tables is refused" {
  expect refusal("table a: first\n| x || x: number |\n| - || 1 |")
    == "1: a table can't feed itself, but a needs a"
  expect refusal(linked.replace("| weight ||", "| fee ||"))
    == "1: a table can't feed itself, but price needs sizing needs price"
}

test "each name means one thing" {
  expect refusal(linked.replace("| weight ||", "| wieght ||"))
    == "7: `wieght` is neither an input nor a table's output"
  expect refusal(linked + "\ninput fee: number") == "2: fee is also declared on line 12"
  expect refusal(linked.replace("fee:", "size:")) == "7: size is also declared on line 2"
  expect refusal(linked.replace("sizing", "price")) == "6: there's already a table named price"
}

test "a cell's mistake is reported at its line" {
  expect refusal(linked.replace("| small || 4", "| smal || 4"))
    == "3: size has to be one of small, large, but got `smal`"
  expect refusal(linked.replace("4.50", "free")).starts_with("3: fee has to be a number")
  expect refusal(linked.replace("4.50", "-")).starts_with("3: expected a value")
}

test "there has to be something to run" {
  expect refusal("") == "1: there are no tables"
  expect refusal(each("table t: first", "table t: first\n|| x: text |"))
    == "1: t needs a heading and a row under it"
}

test "a sum that could overflow is refused before any case runs" {
  expect refusal("table t: all\n|| x: sum of number |\n|| 999999999999999999 |\n|| 1 |")
    == "2: x could add up to more than 18 digits"
}

test "large numbers are accepted where they aren't added up" {
  combination = each("min", "max", "list")
  expect refusal("table t: all\n|| x: {combination} of number |\n|| 999999999999999999 |\n|| 1 |")
    == "accepted"
}

test "words in Hindi and Thai can be names, and need no quotes as text" {
  book = load("input वज़न: number\ntable ค่าส่ง: first\n| वज़न || देश: text |\n| > 1 || भारत |")
  expect book.run(Map.of_pairs([("वज़न", number("2"))])).facts.get("देश") == :one(:text("भारत"))
}
