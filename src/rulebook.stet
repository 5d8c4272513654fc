// Links a file's tables by the names of their outputs, and runs a case through them.
import graph
import ./cells
import ./drafts { DraftRow, DraftTable, Heading, OutputColumn, RulesError }
import ./numbers
import ./rows { Condition, Facts, Row }
import ./tables { Decision, Output, Table }
import ./values { Field, Value }

// Each table comes after those that feed it.
pub type Rulebook { pub readonly inputs: Map<Text, Field>, pub readonly tables: List<Table> }

// `facts` has the case's inputs and every outcome. `decisions` has an item for each table.
pub data Run { facts: Facts, decisions: List<Decision> }

pub fn Rulebook.run(self, take inputs: Facts) -> Run {
  var run = Run { facts: inputs, decisions: [] }
  for table in @tables {
    // A table that can't decide has no outcomes, so its outputs are missing for later tables.
    decision = table.decide(run.facts)
    for column, outcome in decision.outcomes { run.facts[table.outputs[column].name] = outcome }
    run.decisions.push(decision)
  }

  run
}

pub fn Run.is_decided(self) -> Bool { @decisions.all(decision => decision.verdict is :decided(_)) }

// An input or an output. `source` is the position of the table that gives it, if one does.
data Declaration { line: Int, field: Field, source: Size? }

type Declarations = Map<Text, Declaration>

pub fn load(text: Str) -> Rulebook {
  draft = drafts.parse(text)
  if draft.tables.is_empty() { fail RulesError { line: 1, message: "there are no tables" } }
  check_table_names(draft.tables)

  var declared = Declarations()
  for input in draft.inputs {
    declare(edit declared, Declaration { line: input.line, field: input.field, source: none })
  }

  for source, table in draft.tables {
    heading = heading_of(table)
    for column, output in heading.outputs {
      field = narrowed(output.field, given_values(table, column))
      declare(edit declared, Declaration { line: heading.line, field, source })
    }
  }

  built = draft.tables.map(table => build_table(table, declared))
  Rulebook {
    inputs: Map.of(draft.inputs, input => (input.field.name, input.field)),
    tables: run_order(draft.tables, declared).map(position => built[position]),
  }
}

fn check_table_names(drafted: [DraftTable]) {
  var names = Set<Text>()
  for table in drafted {
    if not names.add(table.name) {
      fail RulesError { line: table.line, message: "there's already a table named {table.name}" }
    }
  }
}

fn heading_of(table: DraftTable) -> read Heading {
  if table.heading is some(heading) and not table.rows.is_empty() { return heading }
  fail RulesError { line: table.line, message: "{table.name} needs a heading and a row under it" }
}

fn declare(edit declared: Declarations, take declaration: Declaration) {
  name = declaration.field.name
  if declared.get(name) is some(other) {
    message = "{name} is also declared on line {other.line}"
    fail RulesError { line: declaration.line, message }
  }

  declared[name] = declaration
}

fn given_values(table: DraftTable, column: Size) -> List<Value> {
  heading = heading_of(table)
  output = heading.outputs[column]
  given = table.rows.map(row => given_value(row, column, output))
  amounts = given.filter_map(value => if value is :number(amount) { some(amount) } else { none })
  if output.combination == :sum and not numbers.can_be_totaled(amounts) {
    message = "{output.field.name} could add up to more than {numbers.max_digits} digits"
    fail RulesError { line: heading.line, message }
  }

  given
}

fn given_value(row: DraftRow, column: Size, output: OutputColumn) -> Value {
  cells.parse_value(row.outputs[column], output.field) catch e {
    fail RulesError { line: row.line, message: e.message }
  }
}

// A text output can only be what its rows give, so a misspelled test of it can be refused.
fn narrowed(field: Field, given: [Value]) -> Field {
  if field.kind is not :text { return field }
  Field { ..field, kind: :choice(Set.of(given.map(value => "{value}"))) }
}

fn build_table(table: DraftTable, declared: Declarations) -> Table {
  heading = heading_of(table)
  tested = tested_columns(table, declared).map(declaration => declaration.field)
  Table {
    name: table.name,
    policy: table.policy,
    outputs: heading.outputs.map(each => Output {
      name: each.field.name,
      combination: each.combination,
    }),
    rows: table.rows.map(row => build_row(row, tested, heading.outputs)),
  }
}

fn tested_columns(table: DraftTable, declared: Declarations) -> List<Declaration> {
  heading = heading_of(table)
  heading.tested.map(name => {
    declared.get(name) else fail RulesError {
      line: heading.line,
      message: "`{name}` is neither an input nor a table's output",
    }
  })
}

fn build_row(row: DraftRow, tested: [Field], outputs: [OutputColumn]) -> Row {
  var built = Row { line: row.line, conditions: [], outputs: [] }
  for column, field in tested {
    written = row.tests[column]
    parsed = cells.parse_test(written, field) catch e {
      fail RulesError { line: row.line, message: e.message }
    }

    if parsed is some(test) {
      built.conditions.push(Condition { name: field.name, test, written })
    }
  }

  for column, output in outputs { built.outputs.push(given_value(row, column, output)) }

  built
}

fn run_order(drafted: [DraftTable], declared: Declarations) -> List<Int> {
  feeders = drafted.map(table => {
    tested_columns(table, declared).filter_map(column => column.source.map(source => Int(source)))
  })

  order = graph.Graph.of_lists(feeders).reverse_toposort() catch cycle {
    circle = cycle.nodes.map(node => drafted[node].name)
    fail RulesError {
      line: drafted[cycle.nodes[0]].line,
      message: "a table can't feed itself, but {circle.join(" needs ")} needs {circle[0]}",
    }
  }

  order.map(position => Int(position))
}
