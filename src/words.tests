// Which texts need quotes, in each place where the rules take one.
import server/scenarios { CommandResult }
import ./cells { city, parse_value }
import ./main { refused, run_rules }
import ./rulebook { refusal }

// Every character beyond ASCII in these general categories.
fn characters_in(categories: [Str]) -> List<Char> {
  var found = List<Char>()
  for category in categories {
    ranges = unicode.category_ranges(category) else panic("that's a category")
    for at in 0..ranges.size by 2 {
      for code in max(ranges[at], 0x80)..=ranges[at + 1] {
        found.push(Char.of(u32(code)) else panic("that's a character"))
      }
    }
  }

  found
}

test "in any script, text needs quotes for a space or a symbol, but not for a word" {
  for c in characters_in(["L", "Mn", "Mc", "Nd"]) {
    expect parse_value("a{c}b", city) == :text("a{c}b")
  }

  for c in characters_in(["Z", "S", "P", "Cc", "Cf"]) {
    expect parse_value("a{c}b", city) fails Mistake { .. }
  }
}

// Rules with WORD on line 3, in each place where a text can be written.
fn places_for_text() -> List<Text> {
  tested = "table t: first\n| x || y: number |\n"
  listed = "table u: all\n|| x: list of text |\n|| a |\n|| \"QUOTED\" |"
  [
    "{tested}| WORD || 1 |\ninput x: text",
    "{tested}| not WORD || 1 |\ninput x: optional text",
    "{tested}| WORD, a || 1 |\ninput x: optional text",
    "{tested}| a, WORD || 1 |\ninput x: one of a, \"QUOTED\"",
    "{tested}| has WORD || 1 |\n{listed}",
    "{tested}| not has a, WORD || 1 |\n{listed}",
    "table t: first\n|| y: text |\n|| WORD |",
    "table t: first\n|| y: one of \"QUOTED\" |\n|| WORD |",
    "\ntable t: first\n|| y: one of a, WORD |\n|| a |",
    "\n\ninput x: one of WORD, a\n{tested}| a || 1 |",
  ]
}

// Runs of dashes, and `blank` in each mix of capitals.
fn lookalikes() -> List<Text> {
  var words: List<Text> = [""]
  for letter in ["b", "l", "a", "n", "k"] {
    words = words.flat_map(start => [start + letter, start + letter.upper_ascii()])
  }

  words + List.filled_by(40, at => "-".repeat(at + 1))
}

fn with_word(place: Str, word: Str, is_quoted: Bool) -> Text {
  place.replace("QUOTED", word).replace("WORD", if is_quoted { "\"{word}\"" } else { word })
}

test "what looks like `-` or `blank` is only ever text in quotes" {
  place = each(places_for_text())
  for word in lookalikes() {
    expect refusal(with_word(place, word, is_quoted: true)) == "accepted"

    // Where a test begins, these are read as the tests themselves.
    if word == "-" and place.contains("| WORD ||") { continue }
    if word == "blank" and (place.contains("\n| WORD") or place.contains("| not WORD")) { continue }
    expect refusal(with_word(place, word, is_quoted: false))
      == "3: expected a value, but found `{word}`. If that's the value, put it in quotes"
  }
}

test "with anything more to it, such a word needs no quotes" {
  place = each(places_for_text())
  for word in lookalikes() {
    for longer in ["{word}et", "A{word}", "{word}1", "{word}_{word}", "-Blank{word}"] {
      expect refusal(with_word(place, longer, is_quoted: false)) == "accepted"
    }
  }
}

test "`not` and `has` with capitals are still text, and a name may look like `blank`" {
  expect refusal("input Blank: text\ntable BLANK: first\n| Blank || y: text |\n| Not || HAS |")
    == "accepted"
}

// Rules with these lines above a catch-all. The first of them is line 6.
fn routes(lines: Str) -> Text {
  """
    input zone: text
    input coupon: optional text

    table route: first
    | zone | coupon || carrier: text |
    {lines}
    | - | - || courier |
    """
}

test "a mistyped `-` or `blank` is refused, and so is a Markdown line" with scenarios {
  (lines, word) = each(
    ("| home | Blank || post |", "Blank"),
    ("| home | -- || post |", "--"),
    ("|---|---||---|\n| home | - || post |", "---"),
  )
  message = "expected a value, but found `{word}`. If that's the value, put it in quotes"
  expect run_rules(routes(lines), "zone=home") == refused("a.rules:6: {message}")
}

test "dashes and `Blank` are text in quotes, and a case gives them without" with scenarios {
  rules = routes("| A-1 | Blanket || post |\n" + `| "--" | "Blank" || "---" |`)
  expected = """
    Case: zone = --, coupon = Blank
      route (first): carrier = ---
        decides    row 2, line 7: zone "--" and coupon "Blank" => carrier = ---
        overruled  row 3, line 8: always => carrier = courier

    """
  expect run_rules(rules, "zone=-- coupon=Blank") == CommandResult { stdout: expected }
}
