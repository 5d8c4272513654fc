// Builds a file of cases line by line, and says what a run has to make of each of those lines.

// `away` is a wrong value for a depot.
pub const rules = """
  input zone: optional text
  input depot: optional one of home

  table fees: first
  | zone || fee: number |
  | home || 4 |
  | - || 9 |
  """

pub table Columns | names: [Str] {
  zone            | ["zone"]
  depot           | ["depot"]
  name            | ["case"]
  name_and_zone   | ["case", "zone"]
  all             | ["zone", "depot", "case"]
}

pub table Content | value: Str {
  nothing         | ""
  home            | "home"
  away            | "away"
  broken_at_edge  | "home\n"
  several_lines   | ",home\r\n\nzone\nlamp,"
}

pub data Style { is_quoted: Bool, is_padded: Bool }
pub data Cell { content: Content, style: Style }
pub data Heading { style: Style, has_byte_order_mark: Bool }

// A row has as many of these cells as the file has columns.
pub type Part = empty_line | row([Cell; 3]) | heading(Heading)

pub data File {
  columns: Columns,
  heading_style: Style,
  has_byte_order_mark: Bool,
  begins_with_empty_line: Bool,
  uses_cr_lf: Bool,
  has_last_line_ending: Bool,
  parts: List<Part>,
}

fn Style.write(self, value: Str) -> Text {
  padded = if @is_padded { " {value}\u{a0}" } else { Text(value) }
  if @is_quoted or value.has('\n') { "\"{padded}\"" } else { padded }
}

fn File.write(self, part: Part) -> Text {
  match part {
    :empty_line => ""
    :row(cells) =>
      cells[..@columns.names.size].map(cell => cell.style.write(cell.content.value)).join(",")
    :heading(heading) => {
      mark = if heading.has_byte_order_mark { "\u{feff}" } else { "" }
      mark + @columns.names.map(name => heading.style.write(name)).join(",")
    }
  }
}

pub fn File.text(self) -> Text {
  var lines: List<Text> = if @begins_with_empty_line { [""] } else { [] }
  lines.push(@columns.names.map(name => @heading_style.write(name)).join(","))
  lines.append(@parts.map(part => @write(part)))
  if @has_last_line_ending { lines.push("") }
  mark = if @has_byte_order_mark { "\u{feff}" } else { "" }
  mark + lines.join(if @uses_cr_lf { "\r\n" } else { "\n" })
}

// `advice` is a part of the message.
pub data Complaint { line: Int, advice: Text }

// `cases` has the first line of each report.
pub data Expected { cases: List<Text> = [], complaints: List<Complaint> = [], total: Int = 0 }

pub fn File.expected(self) -> Expected {
  var expected = Expected {}, line = if @begins_with_empty_line { 3 } else { 2 }
  for at, part in @parts {
    if @write(part).is_empty() {
      has_later_row = @parts[at..].any(later => not @write(later).is_empty())
      if @columns.names.size == 1 and has_later_row { expected.refuse(line, `write ""`) }
    } else if part is :row(cells) {
      expected.add_row(line, @columns.names, cells[..@columns.names.size].map(cell => cell.content))
    } else {
      expected.refuse(line, "repeats the heading")
    }

    line += 1 + @write(part).count("\n")
  }

  expected
}

fn Expected.refuse(edit self, line: Int, advice: Str) {
  @complaints.push(Complaint { line, advice })
}

fn Expected.add_row(edit self, line: Int, names: [Str], contents: [Content]) {
  if contents.any(content => content.value.has('\n')) {
    return @refuse(line, "look for a stray quote")
  }

  if contents.size >= 2 and contents.all(content => content == :nothing) {
    return @refuse(line, "remove it, or name it in a `case` column")
  }

  zone = value_of("zone", names, contents)
  depot = value_of("depot", names, contents)
  name = value_of("case", names, contents)
  if depot is not "" | "home" { return @refuse(line, "depot has to be one of home") }

  title = if name.is_empty() { "line {line}" } else { name }
  @cases.push("Case ({title}): {shown("zone", zone)}, {shown("depot", depot)}")
  @total += if zone == "home" { 4 } else { 9 }
}

fn value_of(column: Str, names: [Str], contents: [Content]) -> Text {
  contents[names.find(column) else return ""].value
}

fn shown(input: Str, value: Str) -> Text {
  if value.is_empty() { "{input} is blank" } else { "{input} = {value}" }
}
