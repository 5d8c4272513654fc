// A plain model of README.md and NOTES.md, for the rules that mixed_rules.tests draws. It predicts
// every line of a report, and calls none of the program's code to do so.
import random
import ./cases
import ./mixed_rules { Alternative, Cell, Column, Form, MixedRow, MixedTable, Rules, Sample }
import ./report
import ./rulebook

// The values of each input and output. A blank has none, and what's missing has no entry.
type Known = Map<Text, List<Sample>>

fn Alternative.accepts(self, value: i128) -> Bool {
  match @sign {
    "=" => value == @rank
    "<" => value < @rank
    "<=" => value <= @rank
    ">" => value > @rank
    ">=" => value >= @rank
    "[]" => @rank <= value <= @high_rank
    "[)" => @rank <= value < @high_rank
    "(]" => @rank < value <= @high_rank
    "()" => @rank < value < @high_rank
    else => panic("no other sign is drawn")
  }
}

// Returns none if the answer depends on a missing value.
fn accepts(cell: Cell, column: Column, known: Known) -> Bool? {
  if cell.wanted is :anything { return true }
  values = try known.get(column.name)
  is_blank = column.form == :optional and values.is_empty()
  :among(alternatives) = cell.wanted else return is_blank != cell.is_negated
  is_among = values.any(value => alternatives.any(each => each.accepts(value.rank)))
  not is_blank and is_among != cell.is_negated
}

fn total(terms: [Sample]) -> Sample {
  var rank: i128 = 0, places = 0
  for term in terms {
    rank += term.rank
    places = max(places, term.places)
  }

  digits = "{max(rank, -rank)}".pad_start(19, '0')
  point = digits.size - 18
  fraction = if places == 0 { "" } else { ".{digits[point..point + places]}" }
  shown = "{if rank < 0 { "-" } else { "" }}{digits[..point]}{fraction}"
  Sample { in_cell: shown, in_case: shown, shown, rank, places }
}

// Of equal values, such as 0.3 and 0.300, a minimum or a maximum is the first.
fn combined(form: Form, given: [Sample]) -> List<Sample> {
  match form {
    :sum => [total(given)]
    :min => copy given.filter(value => given.all(other => value.rank <= other.rank))[..1]
    :max => copy given.filter(value => given.all(other => value.rank >= other.rank))[..1]
    else => copy given
  }
}

fn statement(column: Column, known: Known) -> Text {
  values = known.get(column.name) else return "{column.name} is missing"
  shown = values.map(value => value.shown).join(", ")
  if column.form == :list { return "{column.name} = [{shown}]" }
  if values.is_empty() { "{column.name} is blank" } else { "{column.name} = {shown}" }
}

fn in_words(items: [Text]) -> Text {
  var text = ""
  for at, item in items {
    if at > 0 {
      text += if at == items.size - 1 { " and " } else { ", " }
    }

    text += item
  }

  text
}

// A row, numbered from 1, with the positions of the cells that fail and of those that can't tell.
data Checked { number: Int, row: MixedRow, failed: List<Int> = [], unknown: List<Int> = [] }

fn check_rows(table: MixedTable, known: Known) -> List<Checked> {
  List.filled_by(table.rows.size, index => {
    var checked = Checked { number: index + 1, row: table.rows[index] }
    for at, column in table.tested {
      match accepts(checked.row.cells[at], column, known) {
        some(true) => {}
        some(false) => checked.failed.push(at)
        none => checked.unknown.push(at)
      }
    }

    checked
  })
}

fn Checked.line(self, label: Str, detail: Str) -> Text {
  "    {label.pad_end(10)} row {@number}, line {@row.line}: {detail}\n"
}

fn Checked.as_rule(self, table: MixedTable) -> Text {
  var tests = List<Text>(), gives = List<Text>()
  for at, cell in @row.cells {
    if cell.wanted is not :anything { tests.push("{table.tested[at].name} {cell.written}") }
  }

  for at, value in @row.gives { gives.push("{table.outputs[at].name} = {value.shown}") }

  "{if tests.is_empty() { "always" } else { tests.join(" and ") }} => {gives.join(", ")}"
}

fn Checked.shortfalls(self, table: MixedTable, known: Known) -> Text {
  (@failed + @unknown)
    .map(at => "{statement(table.tested[at], known)}, and the test is {@row.cells[at].written}")
    .join("; ")
}

// Returns the table's part of the report, and adds its outcomes to what's known.
fn predict_table(table: MixedTable, edit known: Known) -> Text {
  rows = check_rows(table, known)
  matches = rows.filter(row => row.failed.is_empty() and row.unknown.is_empty())
  open = rows.filter(row => row.failed.is_empty() and not row.unknown.is_empty())
  near = rows.filter(row => row.failed.size == 1 and row.unknown.is_empty())
  blocking =
    open.filter(row => table.policy != "first" or matches.all(other => row.number < other.number))
  deciding = matches.first_items(if table.policy == "first" { 1 } else { matches.size })

  var summary = "", label = "decides"
  if table.policy == "single" and matches.size > 1 {
    numbers = in_words(matches.map(row => "{row.number}"))
    summary = "FAILED, rows {numbers} {if matches.size == 2 { "both" } else { "all" }} apply"
    label = "conflicts"
  } else if not blocking.is_empty() {
    var needed = List<Text>()
    for row in blocking {
      for at in row.unknown { _ = needed.push_unique(table.tested[at].name) }
    }

    summary = "FAILED, needs {in_words(needed)}"
    label = "held up"
  } else if matches.is_empty() and table.outputs.any(output => output.form is not :sum | :list) {
    summary = "FAILED, no row applies"
  } else {
    for at, output in table.outputs {
      known[output.name] = combined(output.form, deciding.map(each => each.row.gives[at]))
    }

    summary = table.outputs.map(output => statement(output, known)).join(", ")
    if matches.is_empty() { summary += ", as no row applies" }
  }

  var text = "  {table.name} ({table.policy}): {summary}\n"
  for place, row in matches {
    is_overruled = label == "decides" and place >= deciding.size
    text += row.line(if is_overruled { "overruled" } else { label }, row.as_rule(table))
  }

  for row in open { text += row.line("can't tell", row.shortfalls(table, known)) }
  for row in near { text += row.line("near miss", row.shortfalls(table, known)) }
  text
}

pub data Prediction { report: Text, is_decided: Bool }

// `order` has the tables' names in the order that they're to be reported.
pub fn predict(rules: Rules, given: [Sample?], title: Str, order: [Text]) -> Prediction {
  var known = Known(), parts = Map<Text, Text>()
  for at, input in rules.inputs {
    if given[at] is some(value) {
      known[input.name] = [value]
    } else if input.form == :optional {
      known[input.name] = []
    }
  }

  for table in rules.tables { parts[table.name] = predict_table(table, edit known) }

  inputs = rules.inputs.map(input => statement(input, known)).join(", ")
  Prediction {
    report: "{title}: {inputs}\n{order.map(name => parts[name]).join("")}",
    is_decided: rules.tables.all(table => known.has(table.outputs[0].name)),
  }
}

// Any order will do that has each table once, after those that feed it.
pub fn checked_order(rules: Rules) -> List<Text> {
  order = rulebook.load(rules.text).tables.map(table => table.name)
  expect order.sorted() == rules.tables.map(table => table.name)
  for table in rules.tables {
    for column in table.tested {
      (feeder, some(_)) = column.name.cut('_') else continue
      expect order[..order.find(table.name) else 0].has(feeder)
    }
  }

  order
}

// Returns the reports, once each has been found to be as predicted.
fn checked_reports(seed: u64) -> List<Text> {
  var rng = random.new(seed)
  rules = mixed_rules.draw_rules(edit rng)
  book = rulebook.load(rules.text)
  order = checked_order(rules)
  List.filled_by(12, _ => {
    given = rules.draw_case(edit rng)
    var arguments = List<Text>()
    for at, input in rules.inputs {
      if given[at] is some(value) { arguments.push("{input.name}={value.in_case}") }
    }

    run = book.run(cases.from_arguments(book, arguments))
    printed = report.text(book, run, none)
    predicted = predict(rules, given, "Case", order)

    // The rules are on both sides so that a failure shows them.
    expect "{rules.text}\n{printed}" == "{rules.text}\n{predicted.report}"
    expect run.is_decided() == predicted.is_decided
    printed
  })
}

test "linked tables of every type match the model" (seed: u64) { _ = checked_reports(seed) }

// A model that only ever saw failed tables would agree with almost anything.
test "the drawn cases reach every kind of outcome" {
  var lines = List<Text>()
  for seed in 0..300 {
    for printed in checked_reports(u64(seed)) {
      lines.extend(printed.lines().map(line => Text(line)))
    }
  }

  wanted: List<(Str, Str)> = [
    ("  t", "all apply"),
    ("  t", "FAILED, needs t"),
    ("  t", "FAILED, no row applies"),
    ("  t", "= [], as no row applies"),
    ("  t", "= -1.60"),
    ("    decides", "_0 has "),
    ("    decides", "_0 not has "),
    ("    decides", " not blank"),
    ("    decides", "..2028-"),
    ("    overruled", ""),
    ("    held up", ""),
    ("    near miss", "is blank, and the test is not "),
    ("    near miss", "= 0.300000000000000001, and the test is <= 0.3"),
  ]
  expect wanted.filter(
    ((start, part)) => not lines.any(line => line.starts_with(start) and line.contains(part))
  ) == []
}
