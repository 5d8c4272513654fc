// Explains a run to a person: each table's outcome, the rows responsible and the near misses.
import printf
import ./conditions { Answer, Fact }
import ./findings { Finding, Role }
import ./rows { Entry, Facts, Row }
import ./rulebook { Rulebook, Run }
import ./tables { Decision, Table }
import ./totals { Total }
import ./values { Value }

pub fn text(book: Rulebook, run: Run, case_name: Str?) -> Text {
  var report = ""
  title = if case_name is some(name) { "Case ({name})" } else { "Case" }
  inputs = book.inputs.map((name, _) => statement(name, run.facts))
  add_line(edit report, if inputs.is_empty() { title } else { "{title}: {inputs.join(", ")}" })
  for position, table in book.tables {
    decision = run.decisions[position]
    add_line(
      edit report,
      "  {table.name} ({table.policy.name}): {summary(table, decision, run.facts)}",
    )
    for finding in findings.of(decision) {
      row = table.rows[finding.row]
      place = "row {finding.row + 1}, line {row.line}"
      reason = detail(table, finding, run.facts)
      add_line(edit report, "    {label(finding.role).pad_end(10)} {place}: {reason}")
    }
  }

  report
}

pub fn total_line(name: Str, total: Total) -> Text {
  match total {
    :amount(amount) => "Total: {name} = {amount}\n"
    :missing_in(count) => "Total: FAILED, {name} is missing in {count.with_noun("case", "cases")}\n"
    :too_many_digits => "Total: FAILED, {name} has too many digits\n"
  }
}

// A case's text can't add a line to the report, or send codes to the terminal.
fn add_line(edit report: Text, line: Str) {
  report.add(printf.replace_control_chars(line))
  report.push('\n')
}

table label(role: Role) -> Str {
  :decides   => "decides"
  :conflicts => "conflicts"
  :overruled => "overruled"
  :held_up   => "held up"
  :open      => "can't tell"
  :near_miss => "near miss"
}

fn summary(table: Table, decision: Decision, facts: Facts) -> Text {
  match decision.verdict {
    :decided(chosen) => {
      outcomes = table.outputs.map(output => statement(output.name, facts)).join(", ")
      if chosen.is_empty() { "{outcomes}, as no row applies" } else { outcomes }
    }
    :conflict(clashing) => {
      numbers = in_words(clashing.map(row => "{row + 1}"))
      "FAILED, rows {numbers} {if clashing.size == 2 { "both" } else { "all" }} apply"
    }
    :incomplete(open) => needing(open.flat_map(row => missing_names(table.rows[row], facts)))
    :no_match => "FAILED, no row applies"
    :unworkable(:lacks_values(chosen)) =>
      needing(chosen.flat_map(row => table.rows[row].absent_operands(facts)))
    :unworkable(:divides_by_zero(row)) => "FAILED, row {row + 1} divides by zero"
    :unworkable(:too_many_digits(column)) =>
      "FAILED, {table.outputs[column].name} has too many digits"
  }
}

fn needing(names: [Text]) -> Text { "FAILED, needs {in_words(Set.of(names).keys())}" }

fn detail(table: Table, finding: Finding, facts: Facts) -> Text {
  row = table.rows[finding.row]
  match finding.role {
    :decides | :conflicts | :overruled | :held_up => as_rule(table, row, finding.role, facts)
    :open => shortfalls(row, facts, :unknown)
    :near_miss => shortfalls(row, facts, :fails_test)
  }
}

fn as_rule(table: Table, row: Row, role: Role, facts: Facts) -> Text {
  tests = row.conditions.map(condition => "{condition.name} {condition.written}")
  outputs = List.filled_by(
    row.outputs.size,
    column => "{table.outputs[column].name} = {shown_entry(row.outputs[column], role, facts)}",
  )

  "{if tests.is_empty() { "always" } else { tests.join(" and ") }} => {outputs.join(", ")}"
}

fn shown_entry(entry: Entry, role: Role, facts: Facts) -> Text {
  match entry {
    :value(value) => shown(value)
    :formula(formula) if role == :decides => {
      amount = formula.term.work_out(facts) else panic("a deciding row's formula has a result")
      "{formula.written} = {amount}"
    }
    :formula(formula) => formula.written
  }
}

fn shortfalls(row: Row, facts: Facts, answer: Answer) -> Text {
  row.conditions_that(facts, answer)
    .map(condition => "{statement(condition.name, facts)}, and the test is {condition.written}")
    .join("; ")
}

fn missing_names(row: Row, facts: Facts) -> List<Text> {
  row.conditions_that(facts, :unknown).map(condition => condition.name)
}

fn statement(name: Str, facts: Facts) -> Text {
  fact = facts.get(name) else return "{name} is missing"
  match fact {
    :one(value) => "{name} = {shown(value)}"
    :many(items) => "{name} = [{items.map(shown).join(", ")}]"
    :blank => "{name} is blank"
  }
}

// Quotes a text that could be taken for two values.
fn shown(value: Value) -> Text {
  text = "{value}"
  if text.has(',') or text.has('"') { "\"{text.replace("\"", "\"\"")}\"" } else { text }
}

// Gives "a", "a and b" or "a, b and c".
fn in_words(items: [Text]) -> Text {
  if items.size < 2 { return items.join("") }
  "{items[..items.size - 1].join(", ")} and {items[items.size - 1]}"
}
