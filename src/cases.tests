import ./line_breaks

const one_text = "input city: text\ntable t: first\n|| fee: number |\n|| 1 |"

// These return none for a case that's refused.
fn as_argument(book: Rulebook, typed: [u8]) -> Facts? {
  from_arguments(book, [system.decode_file_name(concat(["city=", typed]))]) catch _ { return none }
}

fn as_csv(book: Rulebook, typed: [u8]) -> Facts? {
  text = try concat(["city\n\"", typed.replace("\"", "\"\""), "\"\n"]).into_text()
  var sheet = open_csv(book, text)
  record = sheet.next() else panic("the file has a row")
  case = from_row(book, sheet, record) catch _ { return none }
  case.facts
}

test "any bytes mean the same in an argument as in a readable row" (raw: List<u8>, text: Text) {
  book = rulebook.load(one_text)

  // The last is valid text that looks like the escape for a byte that isn't.
  for typed in [concat(["city", text]), raw, copy text.bytes, concat([text, "\u{10fefc}"])] {
    cell = typed.utf8_lossy()
    is_unreadable = unicode.trim(cell) == "city" or cell.chars.any(line_breaks.is_line_break)
    expect as_csv(book, typed) == if is_unreadable { none } else { as_argument(book, typed) }
  }
}
