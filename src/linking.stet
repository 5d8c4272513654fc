// Links a file's tables by the names of their outputs, and puts them in the order that they run.
part of rulebook

// An input or an output. An output has a `source`.
data Declaration { line: Int, field: Field, source: Source? }

// The positions of a table in the file, and of a column among its outputs.
data Source { table: Size, column: Size }

type Declarations = Map<Text, Declaration>

// A table's output cells once they're parsed, by row and then by column.
type Entries = List<List<Entry>>

// `used` has the names that the table's heading tests, and then those in its formulas. A column
// links two tables even if all of its cells are `-`.
data BuiltTable { line: Int, table: Table, used: List<Text> }

pub fn load(text: Str) -> Rulebook { link(drafts.parse(text)) }

// If the rules have several mistakes, the order of these steps says which one is reported.
fn link(draft: Draft) -> Rulebook {
  // No table is left out.
  claim if succeeds {
    result.tables.size == draft.tables.size and every drafted in draft.tables {
      any table in result.tables { table.name == drafted.name }
    }
  }

  if draft.tables.is_empty() { fail RulesError { line: 1, message: "there are no tables" } }
  check_table_names(draft.tables)

  (declared, entries) = read_declarations(draft)
  var built = List<BuiltTable>()
  built.reserve_exact(entries.size)
  for at, given in take entries { built.push(build_table(draft.tables[at], given, declared)) }
  for each in built { check_operands(each.table, declared) }

  order = run_order(built, declared)
  Rulebook {
    inputs: Map.of(draft.inputs, input => (input.field.name, input.field)),
    tables: in_order(built, order),
  }
}

// Also returns each table's entries, since what a text output can be depends on those.
fn read_declarations(draft: Draft) -> (Declarations, List<Entries>) {
  claim if succeeds { is_keyed_by_name(result.0) }
  claim if succeeds {
    every input in draft.inputs { declares(result.0, input.field.name, none) }
  }

  claim if succeeds {
    every at, table in draft.tables {
      every column, name in table.output_names() {
        declares(result.0, name, Source { table: at, column })
      }
    }
  }

  claim if succeeds {
    result.1.size == draft.tables.size
      and every at, table in draft.tables { fill_the_outputs(result.1[at], table) }
  }

  var declared = Declarations(), entries = List<Entries>()
  for input in draft.inputs {
    declare(edit declared, Declaration { line: input.line, field: input.field, source: none })
  }

  for at, table in draft.tables { entries.push(read_outputs(edit declared, table, at)) }

  (declared, entries)
}

// Parses, checks and declares one column at a time.
fn read_outputs(edit declared: Declarations, table: DraftTable, at: Size) -> Entries {
  claim if succeeds and is_keyed_by_name(old declared) { is_keyed_by_name(declared) }
  claim if succeeds {
    every name, earlier in old declared { declares(declared, name, earlier.source) }
  }

  claim if succeeds {
    every column, name in table.output_names() {
      declares(declared, name, Source { table: at, column })
    }
  }

  claim if succeeds { fill_the_outputs(result, table) }

  heading = heading_of(table)
  var entries: Entries = table.rows.map(_ => List<Entry>())
  for edit given in entries { given.reserve_exact(heading.outputs.size) }
  for column, output in heading.outputs {
    field = output.field()
    for index, row in table.rows {
      entries[index].push(on_line(row.line, () => parse_entry(row.outputs[column], field)))
    }

    values = plain_values(entries, column)
    check_sum(output, values, heading.line)
    declare(edit declared, Declaration {
      line: heading.line,
      field: narrowed(field, values),
      source: Source { table: at, column },
    })
  }

  entries
}

spec fn fill_the_outputs(entries: Entries, table: DraftTable) -> Bool {
  entries.size == table.rows.size
    and every given in entries { given.size == table.output_names().size }
}

spec fn declares(declared: Declarations, name: Str, source: Source?) -> Bool {
  declared.get(name) is some(declaration) and declaration.source == source
}

spec fn is_keyed_by_name(declared: Declarations) -> Bool {
  every name, declaration in declared { declaration.field.name == name }
}

fn check_table_names(drafted: [DraftTable]) {
  var names = Set<Text>()
  for table in drafted {
    if not names.add(table.name) {
      fail RulesError { line: table.line, message: "there's already a table named {table.name}" }
    }
  }
}

fn heading_of(table: DraftTable) -> read Heading {
  if table.heading is some(heading) and not table.rows.is_empty() { return heading }
  fail RulesError { line: table.line, message: "{table.name} needs a heading and a row under it" }
}

fn declare(edit declared: Declarations, take declaration: Declaration) {
  name = declaration.field.name
  if declared.get(name) is some(other) {
    message = "{name} is also declared on line {other.line}"
    fail RulesError { line: declaration.line, message }
  }

  declared[name] = declaration
}

// Leaves out formulas, whose results are only known once a case runs.
fn plain_values(entries: Entries, column: Size) -> List<Value> {
  entries.filter_map(given => if given[column] is :value(value) { some(value) } else { none })
}

fn check_sum(output: Output, given: [Value], line: Int) {
  if output.combination != :sum { return }
  amounts = given.filter_map(value => if value is :number(amount) { some(amount) } else { none })
  if not numbers.can_be_summed(amounts) {
    message = "{output.name} could add up to more than {numbers.max_digits} digits"
    fail RulesError { line, message }
  }
}

fn parse_entry(cell: Str, field: Field) -> Entry {
  if not cell.starts_with("=") { return :value(cells.parse_value(cell, field)) }
  if field.kind is not :number {
    fail mistake("only a number can have a formula, and {field.name} isn't one")
  }

  :formula(Box.of(formulas.parse(cell)))
}

// A text output can only be what its rows give, so a misspelled test of it can be refused.
fn narrowed(take field: Field, given: [Value]) -> Field {
  if field.kind is not :text { return field }
  Field { ..field, kind: :choice(Set.of(given.map(value => "{value}"))) }
}

fn build_table(drafted: DraftTable, take entries: Entries, declared: Declarations) -> BuiltTable {
  proved require is_keyed_by_name(declared) and fill_the_outputs(entries, drafted)
  claim if succeeds {
    result.table.name == drafted.name and result.table.has_full_rows()
  }

  claim if succeeds {
    result.table.outputs.map(output => output.name) == drafted.output_names()
  }

  claim if succeeds {
    every row in result.table.rows {
      every condition in row.conditions {
        drafted.tested_names().has(condition.name) and condition.test.has_no_covering_pair()
      }
    }
  }

  claim if succeeds {
    every name: Text {
      if drafted.tested_names().has(name) or result.table.uses_name(name) { result.used.has(name) }
    }
  }

  heading = heading_of(drafted)
  tested = tested_fields(heading, declared)
  var built = List<Row>()
  built.reserve_exact(entries.size)
  for at, outputs in take entries {
    row = drafted.rows[at]
    built.push(Row { line: row.line, conditions: read_conditions(row, tested), outputs })
  }

  used = heading.tested + built.flat_map(row => row.operands())
  table = Table {
    name: drafted.name,
    policy: drafted.policy,
    outputs: heading.outputs,
    rows: built,
  }

  BuiltTable { line: drafted.line, table, used }
}

fn tested_fields(heading: Heading, declared: Declarations) -> List<Field> {
  claim if succeeds {
    result.size == heading.tested.size and every column, name in heading.tested {
      declared.get(name) is some(declaration) and identical(result[column], declaration.field)
    }
  }

  heading.tested.map(name => look_up(declared, name, heading.line).field)
}

fn look_up(declared: Declarations, name: Str, line: Int) -> read Declaration {
  declared.get(name)
    else fail RulesError { line, message: "`{name}` is neither an input nor a table's output" }
}

fn read_conditions(row: DraftRow, tested: [Field]) -> List<Condition> {
  claim if succeeds {
    every condition in result {
      any field in tested { field.name == condition.name }
    }
  }

  claim if succeeds {
    every condition in result { condition.test.has_no_covering_pair() }
  }

  var conditions = List<Condition>()
  for column, field in tested {
    written = row.tests[column]
    parsed = on_line(row.line, () => cells.parse_test(written, field))
    if parsed is some(test) {
      conditions.push(Condition { name: field.name, test, written })
    }
  }

  conditions
}

// Each name in a formula has to stand for a single number.
fn check_operands(table: Table, declared: Declarations) {
  for row in table.rows {
    for name in row.operands() {
      if not look_up(declared, name, row.line).field.is_single_number() {
        message = "a formula can't use {name}, since it isn't a single number"
        fail RulesError { line: row.line, message }
      }
    }
  }
}

// Returns the tables' positions in the file, in the order that they're to run.
fn run_order(built: [BuiltTable], declared: Declarations) -> List<Int> {
  claim if succeeds {
    result.size == built.size and every position in result { 0 <= position < built.size }
  }

  claim if succeeds {
    every position in 0..built.size { result.has(position) }
  }

  claim if succeeds { result.all_distinct(position => position) }
  claim if succeeds {
    every at, position in result {
      every name in built[position].used {
        if declared.get(name)?.source is some(source) { result[..at].has(source.table) }
      }
    }
  }

  needs = graph.Graph.from_edges(built.size, links(built, declared))
    else panic("each link is between two of the file's tables")
  order = needs.reverse_toposort() catch cycle {
    circle = cycle.nodes.map(node => built[node].table.name)
    fail RulesError {
      line: built[cycle.nodes[0]].line,
      message: "a table can't feed itself, but {circle.join(" needs ")} needs {circle[0]}",
    }
  }

  positions = order.map(position => Int(position))
  proof pigeonhole(range_list(0, built.size), position => position, positions)
  positions
}

// Pairs each table's position with that of each table that feeds it.
fn links(built: [BuiltTable], declared: Declarations) -> List<(Int, Int)> {
  claim every at, each in built {
    every name in each.used {
      if declared.get(name)?.source is some(source) { result.has((at, source.table)) }
    }
  }

  var found = List<(Int, Int)>()
  for at, each in built {
    for name in each.used {
      if declared.get(name)?.source is some(source) { found.push((at, source.table)) }
    }
  }

  found
}

// Moves each table to its place, since copying a large one is slow.
fn in_order(take built: List<BuiltTable>, order: [Int]) -> List<Table> {
  proved require every position in order { 0 <= position < built.size }
  claim result.size == order.size
    and every at, position in order { identical(result[at], (old built)[position].table) }

  spec original = built
  var waiting = List<Table?>(), placed = List<Table>()
  for at, each in take built {
    invariant waiting.size == at and are_in_place(waiting, original)

    waiting.push(each.table)
  }

  for at, position in order {
    invariant waiting.size == original.size and are_in_place(waiting, original)
    invariant placed.size == at
    invariant every done in 0..at { identical(placed[done], original[order[done]].table) }

    placed.push(waiting[position].take() else panic("no table runs twice"))
  }

  placed
}

spec fn are_in_place(waiting: [Table?], built: [BuiltTable]) -> Bool {
  waiting.size <= built.size and every at, slot in waiting {
    if slot is some(table) { identical(table, built[at].table) }
  }
}
