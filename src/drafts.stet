// Reads a rules file as far as its declarations and headings. The rows' cells stay as text, since
// a column may test an output that's declared further down.
import scan { Scanner }
import unicode
import ./combining { Combination }
import ./line_breaks { is_line_break }
import ./mistakes { mistake, on_line }
import ./numbers { Number }
import ./policies { Policy }
import ./tables { Output }
import ./values { Field, Kind }
import ./words { eat_keyword, expect_end }

pub data Draft { inputs: List<Input> = [], tables: List<DraftTable> = [] }

pub data Input { line: Int, field: Field }

pub data DraftTable {
  line: Int,
  name: Text,
  policy: Policy,
  heading: Heading? = none,
  rows: List<DraftRow> = [],
}

pub spec fn DraftTable.tested_names(self) -> [Text] {
  if @heading is some(heading) { heading.tested } else { [] }
}

pub spec fn DraftTable.output_names(self) -> [Text] {
  if @heading is some(heading) { heading.outputs.map(output => output.name) } else { [] }
}

pub data Heading { line: Int, tested: List<Text>, outputs: List<Output> }

// The cells on each side of the row's `||`.
pub data DraftRow { line: Int, tests: List<Text>, outputs: List<Text> }

pub fn parse(text: Str) -> Draft {
  var draft = Draft {}
  for index, content in text.trim_prefix("\u{feff}").lines() {
    line = index + 1
    on_line(line, () => draft.add_line(line, statement_in(content)))
  }

  draft
}

// Returns a line without its comment, or the spaces around it.
fn statement_in(content: Str) -> Str {
  // An editor may show what follows such a break as a line of its own, which a comment would hide.
  if unicode.trim(content).chars.first_where(is_line_break) is some(found) {
    code = Int(found).hex(4).upper_ascii()
    fail mistake("a line has to end with LF or CR LF, but this one has U+{code} in it")
  }

  unicode.trim(without_comment(content))
}

// A comment begins at a # that starts a word and isn't in quotes.
fn without_comment(content: Str) -> Str {
  start = unquoted_offsets(content, '#').first_where(at => at == 0 or content[at - 1].is_space())
  content[..start else content.size]
}

fn unquoted_offsets(content: Str, wanted: u8) -> List<Size> {
  var offsets = List<Size>(), is_quoted = false
  for at, byte in content.bytes {
    if byte == '"' { is_quoted = not is_quoted }
    if byte == wanted and not is_quoted { offsets.push(at) }
  }

  offsets
}

fn Draft.add_line(edit self, line: Int, content: Str) {
  if content.is_empty() { return }
  if content.starts_with("|") {
    edit table = @tables.last() else fail mistake("a row has to come after a `table` line")
    return table.add_row(split_row(line, content))
  }

  var scanner = scan.new(content)
  if eat_keyword(edit scanner, "input") {
    @inputs.push(Input { line, field: read_input(edit scanner) })
  } else if eat_keyword(edit scanner, "table") {
    name = read_label(edit scanner)
    policy = Policy.from_name(words.read_word(edit scanner))
      else fail mistake("a table's policy is `first`, `single` or `all`")
    @tables.push(DraftTable { line, name, policy })
  } else {
    fail mistake("a line has to begin with `input`, `table`, `|` or `#`")
  }

  expect_end(edit scanner)
}

fn split_row(line: Int, content: Str) -> DraftRow {
  if content.count("\"") % 2 == 1 { fail mistake("a quote isn't closed") }
  if not content.ends_with("|") { fail mistake("a row has to end with `|`") }

  bars = unquoted_offsets(content, '|')
  pieces = List.filled_by(bars.size - 1, at => content[bars[at] + 1..bars[at + 1]])
  divider = pieces.find("") else fail mistake("a row needs `||` between its tests and its outputs")
  trimmed: List<Text> = pieces.map(piece => Text(unicode.trim(piece)))
  if trimmed.count(cell => cell.is_empty()) > 1 {
    fail mistake("a cell is empty. For a test that accepts anything, write `-`")
  }

  DraftRow { line, tests: copy trimmed[..divider], outputs: copy trimmed[divider + 1..] }
}

// A table's first row is its heading.
fn DraftTable.add_row(edit self, take row: DraftRow) {
  heading = @heading else {
    if row.outputs.is_empty() { fail mistake("a table needs an output after its `||`") }
    outputs = row.outputs.map(cell => parse_output(cell, @policy))
    @heading = Heading { line: row.line, tested: row.tests, outputs }
    return
  }

  if row.tests.size != heading.tested.size or row.outputs.size != heading.outputs.size {
    wanted = cell_counts(heading.tested.size, heading.outputs.size)
    found = cell_counts(row.tests.size, row.outputs.size)
    fail mistake("the heading has {wanted}, but this row has {found}")
  }

  @rows.push(row)
}

fn cell_counts(tests: Int, outputs: Int) -> Text {
  "{tests.with_noun("test", "tests")} and {outputs.with_noun("output", "outputs")}"
}

// Reads `coupon: optional text`.
fn read_input(edit scanner: Scanner) -> Field {
  name = read_field_label(edit scanner)
  is_optional = eat_keyword(edit scanner, "optional")
  Field { name, kind: read_kind(edit scanner), shape: if is_optional { :optional } else { :plain } }
}

// Reads `fee: number`, or in a table that combines its rows, `fee: sum of number`.
fn parse_output(cell: Str, policy: Policy) -> Output {
  var scanner = scan.new(cell)
  name = read_field_label(edit scanner)
  combination = read_combination(edit scanner)
  kind = read_kind(edit scanner)
  expect_end(edit scanner)

  if policy == :all and combination == :only {
    fail mistake("say how to combine {name}: `sum of`, `min of`, `max of` or `list of` its type")
  }

  if policy != :all and combination != :only {
    fail mistake("`{combination.name} of` is for a table whose policy is `all`")
  }

  if combination == :sum and kind is not :number { fail mistake("only numbers have a sum") }
  if combination is :min | :max and not kind.is_ordered() {
    fail mistake("only numbers and dates have a {combination.name}")
  }

  Output { name, kind, combination }
}

fn read_combination(edit scanner: Scanner) -> Combination {
  for combination in [Combination.sum, :min, :max, :list] {
    if eat_keyword(edit scanner, combination.name) {
      if not eat_keyword(edit scanner, "of") { fail words.unexpected(scanner, "`of`") }
      return combination
    }
  }

  :only
}

// Reads a name and the colon after it.
fn read_label(edit scanner: Scanner) -> Text {
  name = words.read_word(edit scanner)
  if name.is_empty() { fail words.unexpected(scanner, "a name") }
  if name.starts_with("-") {
    fail mistake("a name can't begin with `-`, as an option does")
  }

  if not scanner.eat_token(":") { fail words.unexpected(scanner, "`:` after {name}") }
  name
}

// The same for an input or an output, which a formula has to be able to name.
fn read_field_label(edit scanner: Scanner) -> Text {
  name = read_label(edit scanner)
  if Number.parse(name) is not none {
    fail mistake("`{name}` can't be a name, since a formula would read it as a number")
  }

  name
}

fn read_kind(edit scanner: Scanner) -> Kind {
  word = words.read_word(edit scanner)
  match word {
    "number" => :number
    "date" => :date
    "boolean" => :boolean
    "text" => :text
    "one" if eat_keyword(edit scanner, "of") => :choice(read_choices(edit scanner))
    else => fail mistake("a type is `number`, `date`, `boolean`, `text` or `one of a, b, c`")
  }
}

fn read_choices(edit scanner: Scanner) -> Set<Text> {
  var choices = Set<Text>()
  loop {
    _ = choices.add(words.read_text(edit scanner))
    if not words.eat_comma(edit scanner) { return choices }
  }
}
