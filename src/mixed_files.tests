// Draws files of cases for the rules that mixed_rules.tests draws, and predicts all that the
// command prints for them, with a total and without.
import random
import server/scenarios { CommandResult }
import ./main { run_rules }
import ./mixed_model { Prediction }
import ./mixed_rules

const empty_cells = "every cell of this row is empty, so remove it, or name it in a `case` column"

fn csv_line(cells: [Text]) -> Text {
  "{cells.map(cell => "\"{cell.replace("\"", "\"\"")}\"").join(",")}\n"
}

// `heading` and `rows` are the lines of a CSV file, and `expected` is the result without a total.
data DrawnFile {
  heading: Text,
  rows: List<Text>,
  predictions: List<Prediction>,
  expected: CommandResult,
}

fn draw_file(edit rng: random.Rng, rules: mixed_rules.Rules) -> DrawnFile {
  order = mixed_model.checked_order(rules)

  // The columns are in any order, and an input may have none.
  var columns: List<Int> = [0, 1, 2]
  rng.shuffle(edit columns)
  if rng.below(4) == 0 { _ = columns.pop() }

  heading = csv_line(columns.map(column => rules.inputs[column].name))
  var rows = List<Text>(), predictions = List<Prediction>()
  var expected = CommandResult {}, failed = 0
  count = rng.below(6)
  for index in 0..count {
    drawn = rules.draw_case(edit rng)
    given = List.filled_by(drawn.size, at => if columns.has(at) { drawn[at] } else { none })
    rows.push(csv_line(columns.map(column => given[column]?.in_case else "")))
    if given.all(value => value is none) {
      expected.stderr += "decide: -:{index + 2}: {empty_cells}\n"
      continue
    }

    predicted = mixed_model.predict(rules, given, "Case (line {index + 2})", order)
    expected.stdout += "{predicted.report}\n"
    if not predicted.is_decided { failed += 1 }
    predictions.push(predicted)
  }

  unreadable = count - predictions.size
  expected.stderr += "{predictions.size - failed} decided, {failed} failed, {unreadable} unreadable\n"
  expected.exit_code = if unreadable > 0 { 2 } else if failed > 0 { 1 } else { 0 }
  DrawnFile { heading, rows, predictions, expected }
}

test "a drawn file of cases gives the model's reports, count and exit code" (seed: u64)
    with scenarios {
  var rng = random.new(seed)
  rules = mixed_rules.draw_rules(edit rng, has_formulas: each(false, true))
  file = draw_file(edit rng, rules)
  expect run_rules(rules.text, "--cases -", file.heading + file.rows.join("")) == file.expected
}

// Tries to total each output of drawn rules. Returns the totals, once each is found as predicted.
fn checked_totals(seed: u64, has_formulas: Bool) -> List<Text> {
  var rng = random.new(seed)
  rules = mixed_rules.draw_rules(edit rng, has_formulas)
  file = draw_file(edit rng, rules)
  var shuffled = copy file.rows, lines = List<Text>()
  rng.shuffle(edit shuffled)
  for output in rules.tables.flat_map(table => table.outputs) {
    arguments = "--cases - --total {output.name}"
    result = run_rules(rules.text, arguments, file.heading + file.rows.join(""))
    if output.sort != :number or output.form == :list {
      expect (result.exit_code, result.stdout) == (2, "")
      expect result.stderr.starts_with("decide: can't total `{output.name}`")
      continue
    }

    if file.expected.exit_code == 2 {
      expect result == file.expected
      continue
    }

    line = mixed_model.predict_total(output.name, file.predictions)
    expect result == CommandResult {
      ..file.expected,
      exit_code: if line.contains("FAILED") { 1 } else { file.expected.exit_code },
      stdout: file.expected.stdout + line,
    }

    expect run_rules(rules.text, arguments, file.heading + shuffled.join("")).stdout.ends_with(line)
    lines.push(line)
  }

  lines
}

test "a total is the model's in any order of the cases, and changes no report" (seed: u64)
    with scenarios {
  _ = checked_totals(seed, has_formulas: each(false, true))
}

test "the drawn totals reach every kind of outcome" with scenarios {
  lines = List.filled_by(100, seed => checked_totals(u64(seed), has_formulas: true)).join([])
  for part in [" = 0\n", " = -", ".300", "missing in 1 case", " cases", "too many digits"] {
    expect lines.any(line => line.contains(part))
  }
}
