// Compares the whole program, from a rules file's text to its report, with a plain model of the
// rules in NOTES.md. The model works on small whole numbers, and calls none of the program's code.
import ./cases
import ./report
import ./rulebook

// With so few values, cases often land on a boundary and rows often overlap.
type Small = Int where 0 <= it <= 3

type Cell =
  | anything
  | equal(Small)
  | other_than(Small)
  | less(Small)
  | at_least(Small)
  | between(low: Small, width: Small, has_low: Bool, has_high: Bool)

table Style | policy: Str | output_type: Str {
  first     | "first"     | "number"
  single    | "single"    | "number"
  sum       | "all"       | "sum of number"
  min       | "all"       | "min of number"
  max       | "all"       | "max of number"
}

data ModelRow { left: Cell, right: Cell, gives: Small }
type ModelRows = List<ModelRow> where 1 <= it.size <= 5
data ModelTable { style: Style, rows: ModelRows }

fn Cell.written(self) -> Text {
  match self {
    :anything => "-"
    :equal(n) => "{n}.0"
    :other_than(n) => "not {n}"
    :less(n) => "< {n}"
    :at_least(n) => ">= {n}"
    :between(low, width, has_low, has_high) => {
      "{if has_low { "[" } else { "(" }}{low}..{low + width + 1}{if has_high { "]" } else { ")" }}"
    }
  }
}

fn ModelTable.written(self, name: Str, left: Str, right: Str) -> Text {
  var text = "table {name}: {@style.policy}\n| {left} | {right} || {name}: {@style.output_type} |\n"
  for row in @rows {
    text += "| {row.left.written()} | {row.right.written()} || {row.gives} |\n"
  }

  text
}

// Returns none if the answer depends on a missing value.
fn Cell.accepts(self, given: Int?) -> Bool? {
  if self is :anything { return true }
  value = try given
  match self {
    :anything => true
    :equal(n) => value == n
    :other_than(n) => value != n
    :less(n) => value < n
    :at_least(n) => value >= n
    :between(low, width, has_low, has_high) => {
      high = low + width + 1
      low < value < high or (has_low and value == low) or (has_high and value == high)
    }
  }
}

// The numbers of the rows, from 1, of each kind.
data Sorted { matches: List<Int> = [], open: List<Int> = [], near: List<Int> = [] }

fn ModelTable.sort_rows(self, left: Int?, right: Int?) -> Sorted {
  var sorted = Sorted {}
  for index, row in @rows {
    match (row.left.accepts(left), row.right.accepts(right)) {
      (some(true), some(true)) => sorted.matches.push(index + 1)
      (some(true), some(false)) | (some(false), some(true)) => sorted.near.push(index + 1)
      (some(false), _) | (_, some(false)) => {}
      else => sorted.open.push(index + 1)
    }
  }

  sorted
}

// Adds how each line of the table's report should begin, and returns the table's outcome.
fn ModelTable.predict(self, name: Str, left: Int?, right: Int?, edit lines: List<Text>) -> Int? {
  Sorted { matches, open, near } = @sort_rows(left, right)
  amounts = matches.map(number => Int(@rows[number - 1].gives))
  is_conflict = @style == :single and matches.size > 1
  is_held_up = open.any(number => @style != :first or matches.all(other => number < other))
  outcome: Int? = if is_conflict or is_held_up {
    none
  } else {
    match @style {
      :first | :single => amounts.first()
      :sum => amounts.sum()
      :min => amounts.min()
      :max => amounts.max()
    }
  }

  summary = if outcome is some(amount) {
    "{name} = {amount}{if matches.is_empty() { "," } else { "\n" }}"
  } else if is_conflict {
    "FAILED, rows {matches[0]}"
  } else if is_held_up {
    "FAILED, needs"
  } else {
    "FAILED, no row applies"
  }

  lines.push("  {name} ({@style.policy}): {summary}")

  for place, number in matches {
    label = if is_conflict {
      "conflicts"
    } else if is_held_up {
      "held up"
    } else if @style == :first and place > 0 {
      "overruled"
    } else {
      "decides"
    }

    lines.push("    {label.pad_end(10)} row {number},")
  }

  for number in open { lines.push("    can't tell row {number},") }
  for number in near { lines.push("    near miss  row {number},") }
  outcome
}

fn argument(name: Str, value: Int?) -> Text {
  if value is some(number) { "{name}={number}" } else { "{name}=" }
}

// x tests the inputs, y tests x and an input, and z tests x and y. They're written in any order.
test "three linked tables match the model, for every small case" (
  x: ModelTable,
  y: ModelTable,
  z: ModelTable,
  places: [u8; 3],
) {
  written = [
    (places[0], x.written("x", "a", "b")),
    (places[1], y.written("y", "x", "b")),
    (places[2], z.written("z", "x", "y")),
  ]
  tables = written.sorted().map(entry => entry.1).join("\n")
  book = rulebook.load("input a: number\n{tables}\ninput b: number")

  inputs: List<Int?> = [none, 0, 1, 2, 3, 4]
  for a in inputs {
    for b in inputs {
      var expected: List<Text> = ["Case: "]
      x_outcome = x.predict("x", a, b, edit expected)
      y_outcome = y.predict("y", x_outcome, b, edit expected)
      z_outcome = z.predict("z", x_outcome, y_outcome, edit expected)

      run = book.run(cases.from_arguments(book, [argument("a", a), argument("b", b)]))
      printed = report.text(book, run, none)
      lines = printed.lines()
      expect lines.size == expected.size
      for at, line in lines {
        expect "{line}\n".first_bytes(expected[at].size) == expected[at]
      }

      expect run.is_decided() == [x_outcome, y_outcome, z_outcome].all(each => each is not none)
    }
  }
}
