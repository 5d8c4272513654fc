import server/scenarios { CommandResult }
import ./helpers { number_fact }
import ./main { refused, run_rules }

// The table that comes first is fed by the one below it.
const linked = """
  table price: first
  | size  || fee: number |
  | small || 4.50        |
  | -     || 9           |

  table sizing: single
  | weight || size: text |
  | (0..2] || small      |
  | [2..9] || large      |

  input weight: number
  """

fn weighing(weight: Str) -> Run {
  load(linked).run(Map.of_pairs([("weight", number_fact(weight))]))
}

fn refusal(text: Str) -> Text {
  _ = load(text) catch e { return "{e.line}: {e.message}" }
  "accepted"
}

test "a table runs after the one that feeds it" {
  expect load(linked).tables.map(table => table.name) == ["sizing", "price"]
  expect weighing("1").facts.get("fee") == number_fact("4.50")
  expect weighing("3").facts.get("fee") == number_fact("9")
  expect weighing("3").is_decided()
}

test "when a table fails, the one that it feeds doesn't fall through to its catch-all" {
  run = weighing(each("2", "10"))
  expect run.decisions[1].verdict == :incomplete([0])
  expect run.facts.keys() == ["weight"]
  expect not run.is_decided()
}

test "a circle of tables is refused" {
  expect refusal("table a: first\n| x || x: number |\n| - || 1 |")
    == "1: a table can't feed itself, but a needs a"
  expect refusal(linked.replace("| weight ||", "| fee ||"))
    == "1: a table can't feed itself, but price needs sizing needs price"
}

test "each name means one thing" {
  expect refusal(linked.replace("| weight ||", "| wieght ||"))
    == "7: `wieght` is neither an input nor a table's output"
  expect refusal(linked + "\ninput fee: number") == "2: fee is also declared on line 12"
  expect refusal(linked.replace("fee:", "size:")) == "7: size is also declared on line 2"
  expect refusal(linked.replace("sizing", "price")) == "6: there's already a table named price"
}

test "a cell's mistake is reported at its line" {
  expect refusal(linked.replace("| small || 4", "| smal || 4"))
    == "3: size has to be one of small, large, but got `smal`"
  expect refusal(linked.replace("4.50", "free")).starts_with("3: fee has to be a number")
  expect refusal(linked.replace("4.50", "-")).starts_with("3: expected a value")
}

test "a wrong output is reported before a wrong test or formula above it" with scenarios {
  rules = """
    input weight: number

    table postage: first
    | size || fee: number |
    | smal || 4.50 |
    | - || = wieght * 2 |

    table sizing: single
    | weight || size: text | days: number |
    | <= 2 || small | 1 |
    | > 2 || large | soon |
    """
  wanted = "a number such as 12.50, with up to 18 digits on each side of the point"
  expect run_rules(rules, "weight=1")
    == refused("a.rules:11: days has to be {wanted}, but got `soon`")
}

test "a wrong test is reported before a formula's wrong name above it" with scenarios {
  rules = """
    input weight: number

    table postage: first
    | size || fee: number |
    | - || = wieght * 2 |
    | smal || 4.50 |

    table sizing: single
    | weight || size: text |
    | <= 2 || small |
    | > 2 || large |
    """
  expect run_rules(rules, "weight=1")
    == refused("a.rules:6: size has to be one of small, large, but got `smal`")
}

test "of many mistakes, each is reported in its turn" {
  var rules = """
    table circle: first
    | looped || looped: number |
    | - || 1 |
    table formulas: first
    || doubled: number | halved: number |
    || 1 | = wieght / 2 |
    || = zone * 2 | 1 |
    table tests: first
    | weight || fee: number |
    | light || 1 |
    table heading: first
    | weight | zoen || days: number |
    | heavy | - || 1 |
    table outputs: all
    || fee: sum of number | count: sum of number |
    || 999999999999999999 | many |
    || 1 | 1 |
    || lots | 1 |
    table tests: single
    input weight: number
    input zone: text
    input zone: date
    """

  // Each mistake is mended once it has been reported.
  for (start, wrong, right) in [
    ("19: there's already a table named tests", "tests: single", "empty: single"),
    ("22: zone is also declared on line 21", "zone: date", "day: date"),
    ("18: fee has to be a number", "lots", "0"),
    ("15: fee could add up to more", "999999999999999999", "9"),
    ("15: fee is also declared on line 9", "fee: sum", "extra: sum"),
    ("16: count has to be a number", "many", "2"),
    ("19: empty needs a heading", "table empty: single", ""),
    ("10: weight has to be a number", "light", "1"),
    ("12: `zoen` is neither", "zoen", "zone"),
    ("13: weight has to be a number", "heavy", "2"),
    ("6: `wieght` is neither", "wieght", "weight"),
    ("7: a formula can't use zone", "zone * 2", "weight * 2"),
    ("1: a table can't feed itself", "| looped ||", "| weight ||"),
  ] {
    expect refusal(rules).first_bytes(start.size) == start
    rules = rules.replace(wrong, right)
  }

  expect refusal(rules) == "accepted"
}

test "there has to be something to run" {
  expect refusal("") == "1: there are no tables"
  expect refusal(each("table t: first", "table t: first\n|| x: text |"))
    == "1: t needs a heading and a row under it"
}

test "a sum that could overflow is refused before any case runs" {
  expect refusal("table t: all\n|| x: sum of number |\n|| 999999999999999999 |\n|| 1 |")
    == "2: x could add up to more than 18 digits"
}

test "large numbers are accepted where they aren't added up" {
  combination = each("min", "max", "list")
  expect refusal("table t: all\n|| x: {combination} of number |\n|| 999999999999999999 |\n|| 1 |")
    == "accepted"
}

test "words in Hindi and Thai can be names, and need no quotes as text" {
  book = load("input वज़न: number\ntable ค่าส่ง: first\n| वज़न || देश: text |\n| > 1 || भारत |")
  expect book.run(Map.of_pairs([("वज़न", number_fact("2"))])).facts.get("देश") == :one(:text("भारत"))
}

// Rules with WORD on line 3, in each place where a text can be written.
fn places_for_text() -> List<Text> {
  tested = "table t: first\n| x || y: number |\n"
  listed = "table u: all\n|| x: list of text |\n|| a |\n|| \"QUOTED\" |"
  [
    "{tested}| WORD || 1 |\ninput x: text",
    "{tested}| not WORD || 1 |\ninput x: optional text",
    "{tested}| WORD, a || 1 |\ninput x: optional text",
    "{tested}| a, WORD || 1 |\ninput x: one of a, \"QUOTED\"",
    "{tested}| has WORD || 1 |\n{listed}",
    "{tested}| not has a, WORD || 1 |\n{listed}",
    "table t: first\n|| y: text |\n|| WORD |",
    "table t: first\n|| y: one of \"QUOTED\" |\n|| WORD |",
    "\ntable t: first\n|| y: one of a, WORD |\n|| a |",
    "\n\ninput x: one of WORD, a\n{tested}| a || 1 |",
  ]
}

// Runs of dashes, and `blank` in each mix of capitals.
fn lookalikes() -> List<Text> {
  var words: List<Text> = [""]
  for letter in ["b", "l", "a", "n", "k"] {
    words = words.flat_map(start => [start + letter, start + letter.upper_ascii()])
  }

  words + List.filled_by(40, at => "-".repeat(at + 1))
}

fn with_word(place: Str, word: Str, is_quoted: Bool) -> Text {
  place.replace("QUOTED", word).replace("WORD", if is_quoted { "\"{word}\"" } else { word })
}

test "what looks like `-` or `blank` is only ever text in quotes" {
  place = each(places_for_text())
  for word in lookalikes() {
    expect refusal(with_word(place, word, is_quoted: true)) == "accepted"

    // Where a test begins, these are read as the tests themselves.
    if word == "-" and place.contains("| WORD ||") { continue }
    if word == "blank" and (place.contains("\n| WORD") or place.contains("| not WORD")) { continue }
    expect refusal(with_word(place, word, is_quoted: false))
      == "3: expected a value, but found `{word}`. If that's the value, put it in quotes"
  }
}

test "with anything more to it, such a word needs no quotes" {
  place = each(places_for_text())
  for word in lookalikes() {
    for longer in ["{word}et", "A{word}", "{word}1", "{word}_{word}", "-Blank{word}"] {
      expect refusal(with_word(place, longer, is_quoted: false)) == "accepted"
    }
  }
}

test "`not` and `has` with capitals are still text, and a name may look like `blank`" {
  expect refusal("input Blank: text\ntable BLANK: first\n| Blank || y: text |\n| Not || HAS |")
    == "accepted"
}

// Rules with these lines above a catch-all. The first of them is line 6.
fn routes(lines: Str) -> Text {
  """
    input zone: text
    input coupon: optional text

    table route: first
    | zone | coupon || carrier: text |
    {lines}
    | - | - || courier |
    """
}

test "a mistyped `-` or `blank` is refused, and so is a Markdown line" with scenarios {
  (lines, word) = each(
    ("| home | Blank || post |", "Blank"),
    ("| home | -- || post |", "--"),
    ("|---|---||---|\n| home | - || post |", "---"),
  )
  message = "expected a value, but found `{word}`. If that's the value, put it in quotes"
  expect run_rules(routes(lines), "zone=home") == refused("a.rules:6: {message}")
}

test "dashes and `Blank` are text in quotes, and a case gives them without" with scenarios {
  rules = routes("| A-1 | Blanket || post |\n" + `| "--" | "Blank" || "---" |`)
  expected = """
    Case: zone = --, coupon = Blank
      route (first): carrier = ---
        decides    row 2, line 7: zone "--" and coupon "Blank" => carrier = ---
        overruled  row 3, line 8: always => carrier = courier

    """
  expect run_rules(rules, "zone=-- coupon=Blank") == CommandResult { stdout: expected }
}

// The cell is on line 3, in a row that never decides.
fn with_output(kind: Str, cell: Str) -> Text {
  """
    table bill: first
    | day || total: {kind} |
    | > 9999-12-31 || {cell} |
    table extras: all
    || charges: list of number | most: max of number |
    || 1 | 2 |
    input day: date
    input rate: optional number
    {linked}
    """
}

test "a formula can name number inputs and outputs, and nothing else" {
  expect refusal(with_output("number", "= weight * rate + fee + most")) == "accepted"
  expect refusal(with_output("number", "= 1 + round(weight/2, 0)"))
    == "3: `weight/2` is neither an input nor a table's output"
  name = each("charges", "day", "size")
  expect refusal(with_output("number", "= max(1, {name})"))
    == "3: a formula can't use {name}, since it isn't a single number"
}

test "only a number output has formulas, and in quotes one is text" {
  expect refusal(with_output(each("text", "date", "boolean", "one of 1, 2"), "= 1"))
    == "3: only a number can have a formula, and total isn't one"
  expect refusal(with_output("text", `"= 1"`)) == "accepted"
  expect refusal(with_output("number", `"= 1"`)).starts_with("3: total has to be a number")
  expect refusal(linked.replace("(0..2]", "= 1")) == "8: expected a value, but found `= 1`"
}

test "a name in a formula links tables, and can't make a circle" {
  rules = with_output("number", "= fee")
  expect load(rules).tables.map(table => table.name).filter(name => name != "extras")
    == ["sizing", "price", "bill"]
  expect refusal(rules.replace("4.50", "= 0 * total"))
    == "1: a table can't feed itself, but bill needs price needs bill"
  expect refusal("table a: first\n|| x: number | y: number |\n|| 1 | = x |")
    == "1: a table can't feed itself, but a needs a"
}

test "an unknown name, a list or a circle in a formula is refused before any case runs"
    with scenarios {
  misspelled = """
    input weight: number

    table postage: first
    | weight || fee: number |
    | <= 2 || 4.50 |
    | - || = 0.35 * wieght |
    """
  listed = """
    input weight: number

    table extras: all
    | weight || charges: list of number |
    | > 2 || = weight * 2 |

    table bill: first
    || total: number |
    || = charges + 1 |
    """
  circular = """
    input weight: number

    table postage: first
    | weight || fee: number |
    | - || = weight - discount |

    table offers: first
    | fee || discount: number |
    | > 10 || 2 |
    | - || 0 |
    """
  expect run_rules(misspelled, "weight=1")
    == refused("a.rules:6: `wieght` is neither an input nor a table's output")
  expect run_rules(listed, "weight=3")
    == refused("a.rules:9: a formula can't use charges, since it isn't a single number")
  expect run_rules(circular, "weight=3")
    == refused("a.rules:3: a table can't feed itself, but postage needs offers needs postage")
}

test "a word that reads as a number is that number, so it can't also be a name" {
  rules = "table t: first\n|| x: number |\n|| = 5 |"
  expect load(rules).run(Map()).facts.get("x") == number_fact("5")
  expect refusal("input 5: number\n{rules}").starts_with("1: `5` can't be a name")
}

test "a sum's plain numbers are still checked if it has formulas too" {
  rules = "table t: all\n|| x: sum of number |\n|| 999999999999999999 |\n|| = -5 |\n"
  expect refusal(rules + "|| 1 |") == "2: x could add up to more than 18 digits"
  expect refusal(rules + "|| = 1 |") == "accepted"
}

// Every word of up to four of these characters, and some at the limit of a number's digits.
fn number_like_words() -> List<Text> {
  var words = List<Text>(), longest: List<Text> = [""]
  for _ in 0..4 {
    longest = longest.flat_map(word => ["0", "7", ".", "-", "/", "e", "٣"].map(c => word + c))
    words.extend(longest)
  }

  for digits in ["7".repeat(18), "7".repeat(19)] { words.extend([digits, "0.{digits}"]) }
  words
}

test "a formula gets the value of any name that can be declared, and needs it" {
  is_input = each(true, false)
  for name in number_like_words() {
    declaration = if is_input {
      "input {name}: number"
    } else {
      "input given: number\ntable source: first\n|| {name}: number |\n|| = given |"
    }

    rules = "{declaration}\ntable twice: first\n|| double: number |\n|| = {name} * 2 |"
    book = load(rules) catch e {
      expect name.starts_with("-") or name.contains("..") or numbers.Number.parse(name) is not none
      expect e.line == if is_input { 1 } else { 3 }
      continue
    }

    facts = Map.of_pairs([(book.inputs.keys()[0], number_fact("5"))])
    expect (name, book.run(facts).facts.get("double")) == (name, some(number_fact("10")))
    expect book.run(Map()).facts.get("double") is none
  }
}

test "an input or an output can't be named by a number" with scenarios {
  reason = "can't be a name, since a formula would read it as a number"
  budget = """
    # Twice the budget.
    input 2027: number

    table plan: first
    || limit: number |
    || = 2027 * 2 |
    """
  overtime = "input pay: number\n\ntable overtime: first\n|| 1.5: number |\n|| = pay * 3 / 2 |\n"
  expect run_rules(budget, each("2027=5", "")) == refused("a.rules:2: `2027` {reason}")
  expect run_rules(overtime, "pay=20") == refused("a.rules:4: `1.5` {reason}")
}

test "a name may still have digits, and a table's may be a number" with scenarios {
  name = each("plan", "2027")
  rules = "input 401k: number\n\ntable {name}: first\n|| y2027: number |\n|| = 401k * 2 + 2027 |\n"
  expected = """
    Case: 401k = 5
      {name} (first): y2027 = 2037
        decides    row 1, line 5: always => y2027 = 401k * 2 + 2027 = 2037

    """
  expect run_rules(rules, "401k=5") == CommandResult { stdout: expected }
}
