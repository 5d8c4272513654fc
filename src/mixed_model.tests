// A plain model of README.md and NOTES.md, for the rules that mixed_rules.tests draws. It predicts
// every line of a report, and calls none of the program's code to do so.
import random
import ./cases
import ./mixed_rules { Alternative, Cell, Column, Form, Given, MixedRow, MixedTable, Rules, Sample }
import ./report
import ./rulebook

// The values of each input and output. A blank has none, and what's missing has no entry.
pub type Known = Map<Text, List<Sample>>

fn Alternative.accepts(self, value: i128) -> Bool {
  match @sign {
    "=" => value == @rank
    "<" => value < @rank
    "<=" => value <= @rank
    ">" => value > @rank
    ">=" => value >= @rank
    "[]" => @rank <= value <= @high_rank
    "[)" => @rank <= value < @high_rank
    "(]" => @rank < value <= @high_rank
    "()" => @rank < value < @high_rank
    else => panic("no other sign is drawn")
  }
}

// Returns none if the answer depends on a missing value.
fn accepts(cell: Cell, column: Column, known: Known) -> Bool? {
  if cell.wanted is :anything { return true }
  values = try known.get(column.name)
  is_blank = column.form == :optional and values.is_empty()
  :among(alternatives) = cell.wanted else return is_blank != cell.is_negated
  is_among = values.any(value => alternatives.any(each => each.accepts(value.rank)))
  not is_blank and is_among != cell.is_negated
}

fn sum_of(terms: [Sample]) -> Sample {
  var rank: i128 = 0, places = 0
  for term in terms {
    rank += term.rank
    places = max(places, term.places)
  }

  number(rank, places)
}

fn number(rank: i128, places: Int) -> Sample {
  digits = "{max(rank, -rank)}".pad_start(19, '0')
  point = digits.size - 18
  fraction = if places == 0 { "" } else { ".{digits[point..point + places]}" }
  shown = "{if rank < 0 { "-" } else { "" }}{digits[..point]}{fraction}"
  Sample { in_cell: shown, in_case: shown, shown, rank, places }
}

// Of equal values, such as 0.3 and 0.300, a minimum or a maximum is the first.
fn combined(form: Form, given: [Sample]) -> List<Sample> {
  match form {
    :sum => [sum_of(given)]
    :min => copy given.filter(value => given.all(other => value.rank <= other.rank))[..1]
    :max => copy given.filter(value => given.all(other => value.rank >= other.rank))[..1]
    else => copy given
  }
}

fn statement(column: Column, known: Known) -> Text {
  values = known.get(column.name) else return "{column.name} is missing"
  shown = values.map(value => value.shown).join(", ")
  if column.form == :list { return "{column.name} = [{shown}]" }
  if values.is_empty() { "{column.name} is blank" } else { "{column.name} = {shown}" }
}

fn in_words(items: [Text]) -> Text {
  var text = ""
  for at, item in items {
    if at > 0 {
      text += if at == items.size - 1 { " and " } else { ", " }
    }

    text += item
  }

  text
}

// A row, numbered from 1, with the positions of the cells that fail and of those that can't tell.
data Checked { number: Int, row: MixedRow, failed: List<Int> = [], unknown: List<Int> = [] }

fn check_rows(table: MixedTable, known: Known) -> List<Checked> {
  List.filled_by(table.rows.size, index => {
    var checked = Checked { number: index + 1, row: table.rows[index] }
    for at, column in table.tested {
      match accepts(checked.row.cells[at], column, known) {
        some(true) => {}
        some(false) => checked.failed.push(at)
        none => checked.unknown.push(at)
      }
    }

    checked
  })
}

fn Checked.line(self, label: Str, detail: Str) -> Text {
  "    {label.pad_end(10)} row {@number}, line {@row.line}: {detail}\n"
}

fn Checked.as_rule(self, table: MixedTable, known: Known, is_deciding: Bool) -> Text {
  var tests = List<Text>(), gives = List<Text>()
  for at, cell in @row.cells {
    if cell.wanted is not :anything { tests.push("{table.tested[at].name} {cell.written}") }
  }

  for at, given in @row.gives {
    var parts: List<Text> = [table.outputs[at].name]
    if given is :formula(formula) { parts.push(formula.written()) }
    if given is :fixed(_) or is_deciding {
      parts.push(worked_out(given, known)?.shown else panic("the row decided"))
    }

    gives.push(parts.join(" = "))
  }

  "{if tests.is_empty() { "always" } else { tests.join(" and ") }} => {gives.join(", ")}"
}

fn Checked.shortfalls(self, table: MixedTable, known: Known) -> Text {
  (@failed + @unknown)
    .map(at => "{statement(table.tested[at], known)}, and the test is {@row.cells[at].written}")
    .join("; ")
}

data Failure { reason: Text }

// Returns each output's values.
fn outcomes(table: MixedTable, deciding: [Checked], known: Known) -> List<List<Sample>> {
  values = as_printed(known)
  var needed = List<Text>()
  for name in deciding.flat_map(each => each.row.named()) {
    if not values.has(name) { _ = needed.push_unique(name) }
  }

  if not needed.is_empty() { fail Failure { reason: "needs {in_words(needed)}" } }
  for checked in deciding {
    if checked.row.formulas().any(formula => formula.ratio(values) is none) {
      fail Failure { reason: "row {checked.number} divides by zero" }
    }
  }

  List.filled_by(table.outputs.size, at => {
    too_long = Failure { reason: "{table.outputs[at].name} has too many digits" }
    given = deciding.map(each => worked_out(each.row.gives[at], known) else fail too_long)
    outcome = combined(table.outputs[at].form, given)
    if outcome.any(value => "{max(value.rank, -value.rank)}".size > 36) { fail too_long }
    outcome
  })
}

fn as_printed(known: Known) -> Map<Text, Text> {
  Map.of_pairs(known.filter_map((name, values) => values.first().map(value => (name, value.shown))))
}

fn worked_out(given: Given, known: Known) -> Sample? {
  match given {
    :fixed(value) => value
    :formula(formula) => {
      ratio = try formula.ratio(as_printed(known))
      (rank, places) = try ratio.fitted()
      number(rank, places)
    }
  }
}

// Returns the table's part of the report, and adds its outcomes to what's known.
fn predict_table(table: MixedTable, edit known: Known) -> Text {
  rows = check_rows(table, known)
  matches = rows.filter(row => row.failed.is_empty() and row.unknown.is_empty())
  open = rows.filter(row => row.failed.is_empty() and not row.unknown.is_empty())
  near = rows.filter(row => row.failed.size == 1 and row.unknown.is_empty())
  blocking =
    open.filter(row => table.policy != "first" or matches.all(other => row.number < other.number))
  deciding = matches.first_items(if table.policy == "first" { 1 } else { matches.size })

  var summary = "", label = "decides"
  if table.policy == "single" and matches.size > 1 {
    numbers = in_words(matches.map(row => "{row.number}"))
    summary = "FAILED, rows {numbers} {if matches.size == 2 { "both" } else { "all" }} apply"
    label = "conflicts"
  } else if not blocking.is_empty() {
    var needed = List<Text>()
    for row in blocking {
      for at in row.unknown { _ = needed.push_unique(table.tested[at].name) }
    }

    summary = "FAILED, needs {in_words(needed)}"
    label = "held up"
  } else if matches.is_empty() and table.outputs.any(output => output.form is not :sum | :list) {
    summary = "FAILED, no row applies"
  } else {
    {
      worked = outcomes(table, deciding, known)
      for at, output in table.outputs { known[output.name] = worked[at] }
      summary = table.outputs.map(output => statement(output, known)).join(", ")
      if matches.is_empty() { summary += ", as no row applies" }
    } catch failure {
      summary = "FAILED, {failure.reason}"
      label = "held up"
    }
  }

  var text = "  {table.name} ({table.policy}): {summary}\n"
  for place, row in matches {
    is_overruled = label == "decides" and place >= deciding.size
    role = if is_overruled { "overruled" } else { label }
    text += row.line(role, row.as_rule(table, known, is_deciding: role == "decides"))
  }

  for row in open { text += row.line("can't tell", row.shortfalls(table, known)) }
  for row in near { text += row.line("near miss", row.shortfalls(table, known)) }
  text
}

pub data Prediction { report: Text, is_decided: Bool, known: Known }

// `order` has the tables' names in the order that they're to be reported.
pub fn predict(rules: Rules, given: [Sample?], title: Str, order: [Text]) -> Prediction {
  var known = Known(), parts = Map<Text, Text>()
  for at, input in rules.inputs {
    if given[at] is some(value) {
      known[input.name] = [value]
    } else if input.form == :optional {
      known[input.name] = []
    }
  }

  for table in rules.tables { parts[table.name] = predict_table(table, edit known) }

  inputs = rules.inputs.map(input => statement(input, known)).join(", ")
  Prediction {
    report: "{title}: {inputs}\n{order.map(name => parts[name]).join("")}",
    is_decided: rules.tables.all(table => known.has(table.outputs[0].name)),
    known,
  }
}

// The line that `--total` adds after these cases.
pub fn predict_total(name: Str, predictions: [Prediction]) -> Text {
  amounts = predictions.filter_map(each => each.known.get(name)?.first())
  lacking = predictions.size - amounts.size
  if lacking > 0 {
    return "Total: FAILED, {name} is missing in {lacking} case{if lacking > 1 { "s" } else { "" }}\n"
  }

  sum = sum_of(amounts).shown
  if sum.trim_prefix("-").cut('.').0.size > 18 {
    return "Total: FAILED, {name} has too many digits\n"
  }

  "Total: {name} = {sum}\n"
}

// Any order will do that has each table once, after those that feed it.
pub fn checked_order(rules: Rules) -> List<Text> {
  order = rulebook.load(rules.text).tables.map(table => table.name)
  expect order.sorted() == rules.tables.map(table => table.name)
  for table in rules.tables {
    for name in table.tested.map(column => column.name) + table.rows.flat_map(row => row.named()) {
      (feeder, some(_)) = name.cut('_') else continue
      expect order[..order.find(table.name) else 0].has(feeder)
    }
  }

  order
}

// Returns the reports, once each has been found to be as predicted.
fn checked_reports(seed: u64, has_formulas: Bool) -> List<Text> {
  var rng = random.new(seed)
  rules = mixed_rules.draw_rules(edit rng, has_formulas)
  book = rulebook.load(rules.text)
  order = checked_order(rules)
  List.filled_by(12, _ => {
    given = rules.draw_case(edit rng)
    var arguments = List<Text>()
    for at, input in rules.inputs {
      if given[at] is some(value) { arguments.push("{input.name}={value.in_case}") }
    }

    run = book.run(cases.from_arguments(book, arguments))
    printed = report.text(book, run, none)
    predicted = predict(rules, given, "Case", order)

    // The rules are on both sides so that a failure shows them.
    expect "{rules.text}\n{printed}" == "{rules.text}\n{predicted.report}"
    expect run.is_decided() == predicted.is_decided
    printed
  })
}

test "linked tables of every type match the model" (seed: u64) {
  _ = checked_reports(seed, has_formulas: each(false, true))
}

// Each of `wanted` is how a line starts, and a part of it. Returns those that no report has.
fn unreached(wanted: [(Str, Str)], has_formulas: Bool) -> List<(Str, Str)> {
  var lines = List<Text>()
  for seed in 0..300 {
    for printed in checked_reports(u64(seed), has_formulas) {
      lines.extend(printed.lines().map(line => Text(line)))
    }
  }

  wanted.filter(
    ((start, part)) => not lines.any(line => line.starts_with(start) and line.contains(part))
  )
}

// A model that only ever saw failed tables would agree with almost anything.
test "the drawn cases reach every kind of outcome" {
  wanted: List<(Str, Str)> = [
    ("  t", "all apply"),
    ("  t", "FAILED, needs t"),
    ("  t", "FAILED, no row applies"),
    ("  t", "= [], as no row applies"),
    ("  t", "= -1.60"),
    ("    decides", "_0 has "),
    ("    decides", "_0 not has "),
    ("    decides", " not blank"),
    ("    decides", "..2028-"),
    ("    overruled", ""),
    ("    held up", ""),
    ("    near miss", "is blank, and the test is not "),
    ("    near miss", "= 0.300000000000000001, and the test is <= 0.3"),
  ]
  expect unreached(wanted, has_formulas: false) == []
}

test "the drawn formulas reach every kind of outcome" {
  wanted: List<(Str, Str)> = [
    ("  t", "FAILED, row 2 divides by zero"),
    ("  t", "_1 has too many digits"),
    ("    decides", " / in"),
    ("    decides", " * t"),
    ("    decides", " - ("),
    ("    decides", "round(in"),
    ("    decides", "ceiling(-"),
    ("    decides", "floor(t"),
    ("    overruled", "max("),
    ("    held up", "min("),
    ("    conflicts", " + "),
  ]
  expect unreached(wanted, has_formulas: true) == []
}
