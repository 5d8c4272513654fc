// Draws rules files that mix every type, test and policy, and cases for them. This calls none of
// the program's code. mixed_model.tests says what should come of them.
import random { Rng }
import ./helpers { pick }
import ./mixed_formulas { Expression }

// A value, as a cell writes it, as a case gives it and as the report shows it. Values of one type
// compare by `rank`, which counts steps of 10^-18 for a number, and days from 1970 for a date.
pub data Sample { in_cell: Text, in_case: Text, shown: Text, rank: i128, places: Int = 0 }

pub type Sort = number | date | boolean | text | choice

const tenth: i128 = 100_000_000_000_000_000

fn plain(written: Str, rank: i128, places: Int = 0) -> Sample {
  Sample { in_cell: written, in_case: written, shown: written, rank, places }
}

// There are few, so that cases and sums often land on a boundary, or just beside one.
fn Sort.samples(self) -> List<Sample> {
  match self {
    :number => [
      plain("-1.50", -15 * tenth, 2),
      plain("-0.1", -tenth, 1),
      plain("0", 0),
      plain("0.1", tenth, 1),
      plain("0.2", 2 * tenth, 1),
      plain("0.3", 3 * tenth, 1),
      plain("0.300", 3 * tenth, 3),
      plain("0.300000000000000001", 3 * tenth + 1, 18),
      plain("10000000000000001", 100_000_000_000_000_010 * tenth),
    ]
    :date => [
      plain("1969-12-31", -1),
      plain("2027-12-31", 21_183),
      plain("2028-01-01", 21_184),
      plain("2028-02-29", 21_243),
      plain("9999-12-31", 2_932_896),
    ]
    :boolean => [
      plain("false", 0),
      plain("true", 1),
      Sample { in_cell: "no", in_case: "FALSE", shown: "false", rank: 0 },
      Sample { in_cell: "True", in_case: "yes", shown: "true", rank: 1 },
    ]
    :text | :choice => [
      plain("Köln", 0),
      plain("köln", 1),
      plain("0", 2),
      Sample { in_cell: `"blank"`, in_case: "blank", shown: "blank", rank: 3 },
      Sample { in_cell: `"a, ""b"" | #"`, in_case: `a, "b" | #`, shown: `"a, ""b"" | #"`, rank: 4 },
    ]
  }
}

fn Sort.written(self) -> Text {
  if self != :choice { return @name }
  "one of {@samples().map(sample => sample.in_cell).join(", ")}"
}

fn Sort.has_order(self) -> Bool { self is :number | :date }

// `plain` and `optional` are for inputs. The others are how an output comes from its rows.
pub type Form = plain | optional | only | sum | min | max | list

// An input or an output. `samples` are the values that a cell may test it for.
pub data Column { name: Text, sort: Sort, form: Form, samples: List<Sample> }

fn Column.declaration(self) -> Text {
  prefix = match @form {
    :plain | :only => ""
    :optional => "optional "
    :sum | :min | :max | :list => "{@form.name} of "
  }

  "{@name}: {prefix}{@sort.written()}"
}

// One of a cell's alternatives. `sign` is "=", a comparison, or a range's two brackets.
pub data Alternative { sign: Text, rank: i128, high_rank: i128 = 0, written: Text }

pub type Wanted = anything | blank | among(List<Alternative>)
pub data Cell { wanted: Wanted, is_negated: Bool, written: Text }
pub type Given = fixed(Sample) | formula(Expression)
pub data MixedRow { cells: List<Cell>, gives: List<Given>, line: Int = 0 }

fn Given.in_cell(self) -> Text {
  match self {
    :fixed(value) => value.in_cell
    :formula(formula) => "= {formula.written()}"
  }
}

pub fn MixedRow.formulas(self) -> List<Expression> {
  @gives.filter_map(given => if given is :formula(formula) { some(formula) } else { none })
}

pub fn MixedRow.named(self) -> List<Text> { @formulas().flat_map(formula => formula.names()) }

pub data MixedTable {
  name: Text,
  policy: Text,
  tested: List<Column>,
  outputs: List<Column>,
  rows: List<MixedRow>,
}

// Each of `tables` comes after those that feed it. `text` has them in any order.
pub data Rules { inputs: List<Column>, tables: List<MixedTable>, text: Text }

// Numbers have the most ways to go wrong, so they're drawn most often.
fn draw_sort(edit rng: Rng) -> Sort {
  if rng.below(3) == 0 { :number } else { pick(edit rng, Sort.all) }
}

fn draw_alternative(edit rng: Rng, column: Column) -> Alternative {
  value = pick(edit rng, column.samples)
  equal = Alternative { sign: "=", rank: value.rank, written: value.in_cell }
  if not column.sort.has_order() { return equal }

  sign = pick(edit rng, ["=", "<", "<=", ">", ">=", "[]", "[)", "(]", "()"])
  if sign == "=" { return equal }
  if sign is "<" | "<=" | ">" | ">=" {
    return Alternative { sign, rank: value.rank, written: "{sign} {value.in_cell}" }
  }

  // An empty range is a mistake in the rules, so only those with a sample inside are drawn.
  high = pick(edit rng, column.samples)
  has_inside = match sign {
    "[]" => value.rank <= high.rank
    "()" => column.samples.any(sample => value.rank < sample.rank < high.rank)
    else => value.rank < high.rank
  }

  if not has_inside { return equal }
  written = "{sign[..1]}{value.in_cell}..{high.in_cell}{sign[1..]}"
  Alternative { sign, rank: value.rank, high_rank: high.rank, written }
}

// Whether these are a lower and an upper comparison that leave no value out between them.
fn leave_nothing_out(lower: Alternative, upper: Alternative) -> Bool {
  match (lower.sign[..], upper.sign[..]) {
    (">", "<") => lower.rank < upper.rank
    (">", "<=") | (">=", "<") => lower.rank <= upper.rank
    (">=", "<=") => lower.rank <= upper.rank + 1
    else => false
  }
}

// Two comparisons that leave no value out are a mistake in the rules, so the second is drawn again.
fn draw_alternatives(edit rng: Rng, column: Column) -> List<Alternative> {
  count = 1 + rng.below(3)
  var drawn = List<Alternative>()
  while drawn.size < count {
    next = draw_alternative(edit rng, column)
    if not drawn.any(other => leave_nothing_out(next, other) or leave_nothing_out(other, next)) {
      drawn.push(next)
    }
  }

  drawn
}

fn draw_cell(edit rng: Rng, column: Column) -> Cell {
  if rng.below(3) == 0 {
    return Cell { wanted: :anything, is_negated: false, written: "-" }
  }

  is_negated = rng.below(3) == 0
  negation = if is_negated { "not " } else { "" }
  if column.form == :optional and rng.below(3) == 0 {
    return Cell { wanted: :blank, is_negated, written: "{negation}blank" }
  }

  alternatives = draw_alternatives(edit rng, column)
  listed = alternatives.map(alternative => alternative.written).join(", ")
  written = "{negation}{if column.form == :list { "has " } else { "" }}{listed}"
  Cell { wanted: :among(alternatives), is_negated, written }
}

fn draw_output(edit rng: Rng, name: Str, policy: Str) -> Column {
  form = if policy == "all" {
    pick(edit rng, [Form.sum, :sum, :min, :max, :list, :list])
  } else {
    :only
  }

  sort = match form {
    :sum => Sort.number
    :min | :max => pick(edit rng, [Sort.number, :date])
    else => draw_sort(edit rng)
  }

  Column { name, sort, form, samples: sort.samples() }
}

fn draw_given(edit rng: Rng, output: Column, known: [Column], has_formulas: Bool) -> Given {
  if not has_formulas or output.sort != :number or rng.below(3) == 0 {
    return :fixed(pick(edit rng, output.samples))
  }

  usable = known.filter(column => column.sort == :number and column.form != :list)
  depth = rng.below(4)
  :formula(mixed_formulas.draw(edit rng, usable.map(column => column.name), depth))
}

fn draw_table(edit rng: Rng, name: Str, known: [Column], has_formulas: Bool) -> MixedTable {
  policy = pick(edit rng, ["first", "single", "all", "all"])
  tested_count = rng.below(4)
  output_count = 1 + rng.below(2)
  row_count = 1 + rng.below(5)
  tested = List.filled_by(tested_count, _ => pick(edit rng, known))
  var outputs = List.filled_by(output_count, at => draw_output(edit rng, "{name}_{at}", policy))
  rows = List.filled_by(row_count, _ => MixedRow {
    cells: tested.map(column => draw_cell(edit rng, column)),
    gives: outputs.map(output => draw_given(edit rng, output, known, has_formulas)),
  })

  // A test for a text that no row gives is a mistake in the rules.
  for at, edit output in outputs {
    if output.sort != :text { continue }
    output.samples =
      rows.filter_map(row => if row.gives[at] is :fixed(value) { some(value) } else { none })
  }

  MixedTable { name, policy, tested, outputs, rows }
}

fn table_line(tests: [Text], outputs: [Text]) -> Text {
  "{tests.map(test => "| {test} ").join("")}|| {outputs.join(" | ")} |"
}

pub fn draw_rules(edit rng: Rng, has_formulas: Bool) -> Rules {
  inputs = List.filled_by(3, at => {
    sort = draw_sort(edit rng)
    form = pick(edit rng, [Form.plain, :plain, :optional])
    Column { name: "in{at}", sort, form, samples: sort.samples() }
  })

  var known = copy inputs, tables = List<MixedTable>()
  for at in 0..4 {
    table = draw_table(edit rng, "t{at}", known, has_formulas)
    known.extend(table.outputs)
    tables.push(table)
  }

  var order = [0, 1, 2, 3], lines = inputs.map(input => "input {input.declaration()}")
  rng.shuffle(edit order)
  for at in order {
    edit table = tables[at]
    lines.push("table {table.name}: {table.policy}")
    lines.push(
      table_line(
        table.tested.map(column => column.name),
        table.outputs.map(output => output.declaration()),
      )
    )
    for edit row in table.rows {
      lines.push(
        table_line(row.cells.map(cell => cell.written), row.gives.map(given => given.in_cell()))
      )
      row.line = lines.size
    }
  }

  Rules { inputs, tables, text: lines.join("\n") }
}

// Returns a value for each input, or none for one that's left empty.
pub fn Rules.draw_case(self, edit rng: Rng) -> List<Sample?> {
  @inputs.map(input => if rng.below(5) == 0 { none } else { some(pick(edit rng, input.samples)) })
}
