// Splits a CSV file into its heading and its rows. csv.Reader is given one row at a time, since in
// a whole file it passes over empty lines without a word.
import csv
import unicode
import ./line_breaks { is_line_break }

const byte_order_mark = "\u{feff}"

// `names` is the heading, which an empty file lacks.
pub type Sheet { pub readonly names: List<Text>, records: Records }

// `rest` is still to be read, and begins at `line`.
type Records { rest: Str, line: Int = 1 }

// A row as it's written, without its line ending. `line` is where it begins.
pub data Record { line: Int, written: Str }

// The heading is the first line that isn't empty.
pub fn Sheet.new(text: Str) -> Sheet {
  var records = Records { rest: without_last_line_endings(text.trim_prefix(byte_order_mark)) }
  heading = records.next_not_empty() else return Sheet { names: [], records }
  Sheet { names: column_names(heading), records }
}

// Editors and exports often leave empty lines after the last row. Dropping them keeps a file of one
// column from being refused for those, as it is for an empty line between its rows.
fn without_last_line_endings(text: Str) -> Str {
  var kept = text
  while kept.strip_suffix("\n") is some(shorter) { kept = shorter.trim_suffix("\r") }
  kept
}

fn column_names(heading: Record) -> List<Text> {
  cells = heading.parse()
  names: List<Text> = cells.map(cell => Text(unicode.trim(cell)))

  // Two cells of the same spaces are a repeat too, though neither leaves a name.
  if has_repeat(names) or has_repeat(cells) {
    fail csv.ParseError { line: heading.line, kind: :duplicate_column }
  }

  names
}

fn has_repeat(names: [Text]) -> Bool {
  var seen = Set<Text>()
  for name in names {
    if not name.is_empty() and not seen.add(name) { return true }
  }

  false
}

// In a file of one column, an empty line may stand for an empty cell, so it isn't skipped.
pub fn Sheet.next(edit self) -> Record? {
  if @names.size == 1 { @records.next() } else { @records.next_not_empty() }
}

fn Records.next_not_empty(edit self) -> Record? {
  loop {
    record = try @next()
    if not record.written.is_empty() { return record }
  }
}

// A row ends at the first line ending that isn't in quotes.
fn Records.next(edit self) -> Record? {
  if @rest.is_empty() { return none }
  (text, line) = (@rest, @line)
  var is_quoted = false
  for at, byte in text.bytes {
    if byte == '"' { is_quoted = not is_quoted }
    if byte != '\n' { continue }
    @line += 1
    if is_quoted { continue }
    @rest = text[at + 1..]
    return Record { line, written: text[..at].trim_suffix("\r") }
  }

  @rest = ""
  Record { line, written: text }
}

// Why a row can't be taken for a case, whatever the rules are.
pub table Slip | message: Str {
  empty_line   | `this line is empty, so write "" for an empty value, or else remove the line`
  heading      | "this row repeats the heading, so remove it"
  empty_cells  | "every cell of this row is empty, so remove it, or name it in a `case` column"
  line_break   | "this row has a line break inside a cell, so look for a stray quote"
}

// Returns a cell for each column. Fails with a Slip, or with csv.ParseError for broken CSV.
pub fn Sheet.cells_of(self, record: Record) -> List<Text> {
  claim if succeeds { result.size == @names.size }

  if record.written.is_empty() { fail Slip.empty_line }
  Parsed { cells, is_heading } = @parse(record)
  if cells.any(cell => cell.chars.any(is_line_break)) { fail Slip.line_break }
  if is_heading { fail Slip.heading }
  if cells.size >= 2 and cells.all(cell => unicode.trim(cell).is_empty()) { fail Slip.empty_cells }
  if cells.size != @names.size {
    fail csv.ParseError { line: record.line, kind: :wrong_cell_count }
  }

  cells
}

data Parsed { cells: List<Text>, is_heading: Bool }

// A second export may begin with a byte order mark. In any row but a heading, a mark is just text.
fn Sheet.parse(self, record: Record) -> Parsed {
  if record.cells_after_mark() is some(unmarked) and @is_heading(unmarked) {
    return Parsed { cells: unmarked, is_heading: true }
  }

  cells = record.parse()
  Parsed { is_heading: @is_heading(cells), cells }
}

fn Sheet.is_heading(self, cells: [Text]) -> Bool {
  if cells.size != @names.size { return false }
  for at, name in @names {
    if unicode.trim(cells[at]) != name { return false }
  }

  true
}

// The mark has to come off before the row is parsed, since a quote after it would be broken CSV.
// Returns none if there's no mark, or if the row is broken without it too.
fn Record.cells_after_mark(self) -> List<Text>? {
  written = try @written.strip_prefix(byte_order_mark)
  Record { line: @line, written }.parse() catch _ { return none }
}

fn Record.parse(self) -> List<Text> {
  // Unlike csv.reader, this one doesn't drop a byte order mark.
  var reader = csv.reader_with_blank_lines(@written, ',')
  _ = reader.next() catch e { fail csv.ParseError { ..e, line: @line + e.line - 1 } }
  reader.row
}
