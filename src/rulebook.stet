// A file's tables once they're linked, and how a case runs through them.
part linking

import graph
import ./cells
import ./conditions { Fact }
import ./drafts { Draft, DraftRow, DraftTable, Heading }
import ./formulas
import ./mistakes { RulesError, mistake, on_line }
import ./numbers
import ./rows { Condition, Entry, Facts, Row }
import ./tables { Decision, Output, Table }
import ./values { Field, Value }

pub type Rulebook { pub readonly inputs: Map<Text, Field>, pub readonly tables: List<Table> }
  claim has_distinct_names(@inputs, @tables)
  claim is_in_order(@tables)
  claim every table in @tables { table.has_full_rows() }

  // No case runs on a cell such as `>= 5, < 10`, which looks like a band but passes every value.
  claim every table in @tables {
    every row in table.rows {
      every condition in row.conditions { condition.test.has_no_covering_pair() }
    }
  }

// No output has the name of an input, or of another output.
spec fn has_distinct_names(inputs: Map<Text, Field>, tables: [Table]) -> Bool {
  every at, table in tables {
    every column, output in table.outputs {
      not inputs.has(output.name) and every other_at, other in tables {
        every other_column, other_output in other.outputs {
          if other_output.name == output.name { other_at == at and other_column == column }
        }
      }
    }
  }
}

// Each table comes after those that feed it: none uses its own output, or that of a later table.
spec fn is_in_order(tables: [Table]) -> Bool {
  every at, table in tables {
    every later in at..tables.size {
      every output in tables[later].outputs { not table.uses_name(output.name) }
    }
  }
}

// `facts` has the case's inputs and every outcome. `decisions` has an item for each table.
pub data Run { facts: Facts, decisions: List<Decision> }

pub fn Rulebook.run(self, take inputs: Facts) -> Run {
  proved require @are_inputs(inputs)
  claim is_run_of(@tables, old inputs, result)

  spec given = inputs
  var run = Run { facts: inputs, decisions: [] }
  for at, table in @tables {
    // Each decision so far is the one that its table would come to on the facts as they are now.
    invariant every done in 0..at { @tables[done].comes_to(run.facts, run.decisions[done]) }

    // No table overwrites an earlier one's outcomes, since their outputs have different names.
    invariant every done in 0..at {
      every column, output in @tables[done].outputs {
        run.facts.get(output.name) == run.decisions[done].outcomes.get(column)
      }
    }

    // So the outputs of this table and of later ones are still missing.
    invariant every name: Text {
      if every done in 0..at { not @tables[done].gives(name) } {
        run.facts.get(name) == given.get(name)
      }
    }

    // A table that can't decide has no outcomes, so its outputs are missing for later tables.
    decision = table.decide(run.facts)
    spec before = run.facts
    record_outcomes(edit run.facts, table, decision.outcomes)

    // Neither this table nor an earlier one uses the new outcomes, so their decisions still hold.
    prove every done in 0..at { @tables[done].comes_to(run.facts, run.decisions[done]) } by {
      tables.unused_facts_never_matter(@tables[done], before, run.facts, run.decisions[done])
    }

    proof tables.unused_facts_never_matter(table, before, run.facts, decision)
    run.decisions.push(decision)
  }

  run
}

fn record_outcomes(edit facts: Facts, table: Table, outcomes: [Fact]) {
  proved require outcomes.size <= table.outputs.size
  proved require every column, output in table.outputs {
    every other in 0..column { table.outputs[other].name != output.name }
  }

  claim every column, output in table.outputs {
    facts.get(output.name)
      == if column < outcomes.size { some(outcomes[column]) } else { (old facts).get(output.name) }
  }

  claim every name: Text {
    if not table.gives(name) { facts.get(name) == (old facts).get(name) }
  }

  for column, outcome in outcomes { facts[table.outputs[column].name] = outcome }
}

// A case can't set an output, which would stand in for the outcome of a table that failed.
pub spec fn Rulebook.are_inputs(self, facts: Facts) -> Bool {
  every name: Text {
    if facts.has(name) { @inputs.has(name) }
  }
}

// Nothing here depends on the order of the tables: each one is held to the facts at the run's end.
spec fn is_run_of(tables: [Table], inputs: Facts, run: Run) -> Bool {
  if run.decisions.size != tables.size { return false }
  sees_its_feeders = every at, table in tables { table.comes_to(run.facts, run.decisions[at]) }

  // An output is its own table's outcome, and is missing if that table failed.
  has_the_outcomes = every at, table in tables {
    every column, output in table.outputs {
      run.facts.get(output.name) == run.decisions[at].outcomes.get(column)
    }
  }

  keeps_the_rest = every name: Text {
    if every table in tables { not table.gives(name) } { run.facts.get(name) == inputs.get(name) }
  }

  sees_its_feeders and has_the_outcomes and keeps_the_rest
}

// If a table decides while an input is missing, then it decides by the same rows, and gives the
// same outcomes, whatever that input turns out to be. That holds at the end of a chain of any
// length.
pub proof fn missing_inputs_never_matter(book: Rulebook, partial: Facts, fuller: Facts) {
  require book.are_inputs(partial), book.are_inputs(fuller), rows.fills_in(partial, fuller)
  require book.run(partial) returns _, book.run(fuller) returns _

  spec earlier = book.run(partial)
  spec later = book.run(fuller)
  claim rows.fills_in(earlier.facts, later.facts)
  claim every at, decision in earlier.decisions { decision.stands_in(later.decisions[at]) }

  decisions_stand(book, partial, fuller, earlier, later, book.tables.size)
}

// The same, for the first `count` tables.
proof fn decisions_stand(
  book: Rulebook,
  partial: Facts,
  fuller: Facts,
  earlier: Run,
  later: Run,
  count: Int,
) {
  require rows.fills_in(partial, fuller), 0 <= count <= book.tables.size
  require is_run_of(book.tables, partial, earlier), is_run_of(book.tables, fuller, later)
  claim every at in 0..count { earlier.decisions[at].stands_in(later.decisions[at]) }

  if count > 0 {
    decisions_stand(book, partial, fuller, earlier, later, count - 1)
    tables.missing_values_never_matter(
      book.tables[count - 1],
      earlier.facts,
      later.facts,
      earlier.decisions[count - 1],
      later.decisions[count - 1],
    )
  }
}

pub fn Run.is_decided(self) -> Bool { @decisions.all(decision => decision.verdict is :decided(_)) }
