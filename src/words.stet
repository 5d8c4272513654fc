// Reads the words, quoted texts and commas that cells, declarations and formulas are made of.
import scan { Scanner }
import unicode
import ./mistakes { Mistake, mistake }

// Reads a word, or any text in quotes.
pub fn read_text(edit scanner: Scanner) -> Text {
  if scanner.eat_token("\"") { return read_quoted(edit scanner) }
  word = read_word(edit scanner)
  if word.is_empty() { fail unexpected(scanner, "a value") }
  if looks_like_a_test(word) {
    fail mistake("expected a value, but found `{word}`. If that's the value, put it in quotes")
  }

  word
}

// Taken as text, a mistyped `-` or `blank` would quietly pass its cases on to another row.
fn looks_like_a_test(word: Str) -> Bool {
  word is "not" | "has" or word.equals_no_case_ascii("blank") or word.bytes.all(byte => byte == '-')
}

// Reads what follows an opening quote. As in CSV, two quotes stand for one.
fn read_quoted(edit scanner: Scanner) -> Text {
  var text = ""
  loop {
    text.add(scanner.eat_until('"'))
    if not scanner.eat("\"") { fail mistake("a quote isn't closed") }
    if not scanner.eat("\"") { break }
    text.push('"')
  }

  // A case's values are trimmed, and an empty one is missing, so neither could match.
  if text.is_empty() or unicode.trim(text) != text {
    fail mistake("text can't be empty, or begin or end with a space")
  }

  text
}

pub fn read_word(edit scanner: Scanner) -> Text {
  _ = scanner.skip_to_token()
  (run, _) = unicode.split_prefix_where(scanner.rest, is_in_word)
  word: Text = run.cut_text("..").0
  _ = scanner.eat(word)
  word
}

// A word has few symbols, so that an operator from another language, such as != or *, is refused
// and not taken for text. Many scripts write their vowels as marks, which aren't letters.
fn is_in_word(c: Char) -> Bool {
  unicode.is_letter(c)
    or c is '_' | '-' | '.' | '/'
    or unicode.category(c) is :decimal_number | :nonspacing_mark | :spacing_mark
}

pub fn eat_keyword(edit scanner: Scanner, keyword: Str) -> Bool {
  var ahead = copy scanner
  if read_word(edit ahead) != keyword { return false }
  scanner.eat_token(keyword)
}

// Refuses 1,000, which would otherwise be read as "1 or 0".
pub fn eat_comma(edit scanner: Scanner) -> Bool {
  if not scanner.eat_token(",") { return false }
  if scanner.peek_byte() is some('0'..='9') {
    fail mistake("write a number without commas, and put a space after a comma between values")
  }

  true
}

pub fn expect_end(edit scanner: Scanner) {
  if scanner.skip_to_token() is not none {
    fail mistake("didn't expect `{scanner.rest}`. Text with spaces or symbols goes in quotes")
  }
}

pub fn unexpected(scanner: Scanner, wanted: Str) -> Mistake {
  found = if scanner.is_at_end() { "nothing" } else { "`{scanner.rest}`" }
  mistake("expected {wanted}, but found {found}")
}
