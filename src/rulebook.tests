import server/scenarios { CommandResult }
import ./helpers { number_fact }
import ./main { refused, run_rules }

// The table that comes first is fed by the one below it.
const linked = """
  table price: first
  | size  || fee: number |
  | small || 4.50        |
  | -     || 9           |

  table sizing: single
  | weight || size: text |
  | (0..2] || small      |
  | [2..9] || large      |

  input weight: number
  """

fn weighing(weight: Str) -> Run {
  load(linked).run(Map.of_pairs([("weight", number_fact(weight))]))
}

pub fn refusal(text: Str) -> Text {
  _ = load(text) catch e { return "{e.line}: {e.message}" }
  "accepted"
}

test "a table runs after the one that feeds it" {
  expect load(linked).tables.map(table => table.name) == ["sizing", "price"]
  expect weighing("1").facts.get("fee") == number_fact("4.50")
  expect weighing("3").facts.get("fee") == number_fact("9")
  expect weighing("3").is_decided()
}

test "when a table fails, the one that it feeds doesn't fall through to its catch-all" {
  run = weighing(each("2", "10"))
  expect run.decisions[1].verdict == :incomplete([0])
  expect run.facts.keys() == ["weight"]
  expect not run.is_decided()
}

test "a circle of tables is refused" {
  expect refusal("table a: first\n| x || x: number |\n| - || 1 |")
    == "1: a table can't feed itself, but a needs a"
  expect refusal(linked.replace("| weight ||", "| fee ||"))
    == "1: a table can't feed itself, but price needs sizing needs price"
}

test "each name means one thing" {
  expect refusal(linked.replace("| weight ||", "| wieght ||"))
    == "7: `wieght` is neither an input nor a table's output"
  expect refusal(linked + "\ninput fee: number") == "2: fee is also declared on line 12"
  expect refusal(linked.replace("fee:", "size:")) == "7: size is also declared on line 2"
  expect refusal(linked.replace("sizing", "price")) == "6: there's already a table named price"
}

test "a cell's mistake is reported at its line" {
  expect refusal(linked.replace("| small || 4", "| smal || 4"))
    == "3: size has to be one of small, large, but got `smal`"
  expect refusal(linked.replace("4.50", "free")).starts_with("3: fee has to be a number")
  expect refusal(linked.replace("4.50", "-")).starts_with("3: expected a value")
}

test "a wrong output is reported before a wrong test or formula above it" with scenarios {
  rules = """
    input weight: number

    table postage: first
    | size || fee: number |
    | smal || 4.50 |
    | - || = wieght * 2 |

    table sizing: single
    | weight || size: text | days: number |
    | <= 2 || small | 1 |
    | > 2 || large | soon |
    """
  wanted = "a number such as 12.50, with up to 18 digits on each side of the point"
  expect run_rules(rules, "weight=1")
    == refused("a.rules:11: days has to be {wanted}, but got `soon`")
}

test "a wrong test is reported before a formula's wrong name above it" with scenarios {
  rules = """
    input weight: number

    table postage: first
    | size || fee: number |
    | - || = wieght * 2 |
    | smal || 4.50 |

    table sizing: single
    | weight || size: text |
    | <= 2 || small |
    | > 2 || large |
    """
  expect run_rules(rules, "weight=1")
    == refused("a.rules:6: size has to be one of small, large, but got `smal`")
}

test "of many mistakes, each is reported in its turn" {
  var rules = """
    table circle: first
    | looped || looped: number |
    | - || 1 |
    table formulas: first
    || doubled: number | halved: number |
    || 1 | = wieght / 2 |
    || = zone * 2 | 1 |
    table tests: first
    | weight || fee: number |
    | light || 1 |
    table heading: first
    | weight | zoen || days: number |
    | heavy | - || 1 |
    table outputs: all
    || fee: sum of number | count: sum of number |
    || 999999999999999999 | many |
    || 1 | 1 |
    || lots | 1 |
    table tests: single
    input weight: number
    input zone: text
    input zone: date
    """

  // Each mistake is mended once it has been reported.
  for (start, wrong, right) in [
    ("19: there's already a table named tests", "tests: single", "empty: single"),
    ("22: zone is also declared on line 21", "zone: date", "day: date"),
    ("18: fee has to be a number", "lots", "0"),
    ("15: fee could add up to more", "999999999999999999", "9"),
    ("15: fee is also declared on line 9", "fee: sum", "extra: sum"),
    ("16: count has to be a number", "many", "2"),
    ("19: empty needs a heading", "table empty: single", ""),
    ("10: weight has to be a number", "light", "1"),
    ("12: `zoen` is neither", "zoen", "zone"),
    ("13: weight has to be a number", "heavy", "2"),
    ("6: `wieght` is neither", "wieght", "weight"),
    ("7: a formula can't use zone", "zone * 2", "weight * 2"),
    ("1: a table can't feed itself", "| looped ||", "| weight ||"),
  ] {
    expect refusal(rules).first_bytes(start.size) == start
    rules = rules.replace(wrong, right)
  }

  expect refusal(rules) == "accepted"
}

test "there has to be something to run" {
  expect refusal("") == "1: there are no tables"
  expect refusal(each("table t: first", "table t: first\n|| x: text |"))
    == "1: t needs a heading and a row under it"
}

test "a sum that could overflow is refused before any case runs" {
  expect refusal("table t: all\n|| x: sum of number |\n|| 999999999999999999 |\n|| 1 |")
    == "2: x could add up to more than 18 digits"
}

test "large numbers are accepted where they aren't added up" {
  combination = each("min", "max", "list")
  expect refusal("table t: all\n|| x: {combination} of number |\n|| 999999999999999999 |\n|| 1 |")
    == "accepted"
}

test "words in Hindi and Thai can be names, and need no quotes as text" {
  book = load("input वज़न: number\ntable ค่าส่ง: first\n| वज़न || देश: text |\n| > 1 || भारत |")
  expect book.run(Map.of_pairs([("वज़न", number_fact("2"))])).facts.get("देश") == :one(:text("भारत"))
}

// The cell is on line 3, in a row that never decides.
fn with_output(kind: Str, cell: Str) -> Text {
  """
    table bill: first
    | day || total: {kind} |
    | > 9999-12-31 || {cell} |
    table extras: all
    || charges: list of number | most: max of number |
    || 1 | 2 |
    input day: date
    input rate: optional number
    {linked}
    """
}

test "a formula can name number inputs and outputs, and nothing else" {
  expect refusal(with_output("number", "= weight * rate + fee + most")) == "accepted"
  expect refusal(with_output("number", "= 1 + round(weight/2, 0)"))
    == "3: `weight/2` is neither an input nor a table's output"
  name = each("charges", "day", "size")
  expect refusal(with_output("number", "= max(1, {name})"))
    == "3: a formula can't use {name}, since it isn't a single number"
}

test "only a number output has formulas, and in quotes one is text" {
  expect refusal(with_output(each("text", "date", "boolean", "one of 1, 2"), "= 1"))
    == "3: only a number can have a formula, and total isn't one"
  expect refusal(with_output("text", `"= 1"`)) == "accepted"
  expect refusal(with_output("number", `"= 1"`)).starts_with("3: total has to be a number")
  expect refusal(linked.replace("(0..2]", "= 1")) == "8: expected a value, but found `= 1`"
}

test "a name in a formula links tables, and can't make a circle" {
  rules = with_output("number", "= fee")
  expect load(rules).tables.map(table => table.name).filter(name => name != "extras")
    == ["sizing", "price", "bill"]
  expect refusal(rules.replace("4.50", "= 0 * total"))
    == "1: a table can't feed itself, but bill needs price needs bill"
  expect refusal("table a: first\n|| x: number | y: number |\n|| 1 | = x |")
    == "1: a table can't feed itself, but a needs a"
}

test "an unknown name, a list or a circle in a formula is refused before any case runs"
    with scenarios {
  misspelled = """
    input weight: number

    table postage: first
    | weight || fee: number |
    | <= 2 || 4.50 |
    | - || = 0.35 * wieght |
    """
  listed = """
    input weight: number

    table extras: all
    | weight || charges: list of number |
    | > 2 || = weight * 2 |

    table bill: first
    || total: number |
    || = charges + 1 |
    """
  circular = """
    input weight: number

    table postage: first
    | weight || fee: number |
    | - || = weight - discount |

    table offers: first
    | fee || discount: number |
    | > 10 || 2 |
    | - || 0 |
    """
  expect run_rules(misspelled, "weight=1")
    == refused("a.rules:6: `wieght` is neither an input nor a table's output")
  expect run_rules(listed, "weight=3")
    == refused("a.rules:9: a formula can't use charges, since it isn't a single number")
  expect run_rules(circular, "weight=3")
    == refused("a.rules:3: a table can't feed itself, but postage needs offers needs postage")
}

test "a word that reads as a number is that number, so it can't also be a name" {
  rules = "table t: first\n|| x: number |\n|| = 5 |"
  expect load(rules).run(Map()).facts.get("x") == number_fact("5")
  expect refusal("input 5: number\n{rules}").starts_with("1: `5` can't be a name")
}

test "a sum's plain numbers are still checked if it has formulas too" {
  rules = "table t: all\n|| x: sum of number |\n|| 999999999999999999 |\n|| = -5 |\n"
  expect refusal(rules + "|| 1 |") == "2: x could add up to more than 18 digits"
  expect refusal(rules + "|| = 1 |") == "accepted"
}

// Every word of up to four of these characters, and some at the limit of a number's digits.
fn number_like_words() -> List<Text> {
  var words = List<Text>(), longest: List<Text> = [""]
  for _ in 0..4 {
    longest = longest.flat_map(word => ["0", "7", ".", "-", "/", "e", "٣"].map(c => word + c))
    words.extend(longest)
  }

  for digits in ["7".repeat(18), "7".repeat(19)] { words.extend([digits, "0.{digits}"]) }
  words
}

test "a formula gets the value of any name that can be declared, and needs it" {
  is_input = each(true, false)
  for name in number_like_words() {
    declaration = if is_input {
      "input {name}: number"
    } else {
      "input given: number\ntable source: first\n|| {name}: number |\n|| = given |"
    }

    rules = "{declaration}\ntable twice: first\n|| double: number |\n|| = {name} * 2 |"
    book = load(rules) catch e {
      expect name.starts_with("-") or name.contains("..") or numbers.Number.parse(name) is not none
      expect e.line == if is_input { 1 } else { 3 }
      continue
    }

    facts = Map.of_pairs([(book.inputs.keys()[0], number_fact("5"))])
    expect (name, book.run(facts).facts.get("double")) == (name, some(number_fact("10")))
    expect book.run(Map()).facts.get("double") is none
  }
}

test "an input or an output can't be named by a number" with scenarios {
  reason = "can't be a name, since a formula would read it as a number"
  budget = """
    # Twice the budget.
    input 2027: number

    table plan: first
    || limit: number |
    || = 2027 * 2 |
    """
  overtime = "input pay: number\n\ntable overtime: first\n|| 1.5: number |\n|| = pay * 3 / 2 |\n"
  expect run_rules(budget, each("2027=5", "")) == refused("a.rules:2: `2027` {reason}")
  expect run_rules(overtime, "pay=20") == refused("a.rules:4: `1.5` {reason}")
}

test "a name may still have digits, and a table's may be a number" with scenarios {
  name = each("plan", "2027")
  rules = "input 401k: number\n\ntable {name}: first\n|| y2027: number |\n|| = 401k * 2 + 2027 |\n"
  expected = """
    Case: 401k = 5
      {name} (first): y2027 = 2037
        decides    row 1, line 5: always => y2027 = 401k * 2 + 2027 = 2037

    """
  expect run_rules(rules, "401k=5") == CommandResult { stdout: expected }
}
