// Changes valid rules at random. Whatever comes of that is refused or runs, and never crashes.
import ./cases
import ./report
import ./rulebook

const sample = """
  input day: date  # every part of the format
  input code: optional one of a, "b c"
  table t: all
  | day                      | code      || n: sum of number | d: max of date | l: list of text |
  | [2027-01-01..2027-02-01) | not blank || -1.50            | 2027-03-01     | x               |
  table u: single
  | l         | n         || ok: boolean |
  | not has x | <= 0, > 2 || true        |
  """

const symbols: [u8] = "|\"#-,.:[)<é 1\n".bytes

test "damaged rules are refused or run, and never crash" (changes: [(u16, u8?); 2]) {
  var damaged = copy sample.bytes
  for (position, symbol) in changes {
    at = Int(position) % damaged.size
    if symbol is some(pick) {
      damaged[at] = symbols[Int(pick) % symbols.size]
    } else {
      _ = damaged.remove(at)
    }
  }

  book = rulebook.load(damaged.utf8_lossy()) catch e {
    expect e.line >= 1
    return
  }

  facts = cases.from_arguments(book, ["day=2027-01-01", "code=a"]) catch _ { return }
  expect report.text(book, book.run(facts), none).starts_with("Case")
}

expect rulebook.load(sample).tables.size == 2

const pieces: List<Text> = [
  "a", "b", "x", "0", "3", "-0.5", "999999999999999999", "é", "min(a,", "round(", "ceiling(", "(",
  ")", ", 18)", ",", "+", "*", " - ", " / ", "-", "/", " ", "=", "..",
]

test "a damaged formula is refused or run, and never crashes" (changes: [(u8, u8); 2]) {
  var parts: List<Text> = ["round(", "a", " / ", "(", "3", " - ", "a", ")", ", 18)", "*", "a"]
  for (at, piece) in changes {
    parts[Int(at) % parts.size] = pieces[Int(piece) % pieces.size]
  }

  rules = "table t: all\n|| x: sum of number |\n|| 1 |\n|| = {parts.join("")} |\n"
  book = rulebook.load(rules + "input a: number\ninput b: optional number") catch e {
    expect e.line == if e.message.contains("itself") { 1 } else { 4 }
    return
  }

  for a in ["", "0", "3", "-999999999999999999.999999999999999999"] {
    run = book.run(cases.from_arguments(book, ["a={a}"]))
    expect report.text(book, run, none).contains("FAILED") == not run.is_decided()
  }
}
