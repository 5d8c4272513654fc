// A decision table, and what it makes of one case.
import ./combining { Combination }
import ./conditions { Fact }
import ./policies { Fault, Policy, Verdict }
import ./rows { Facts, Row, Standing }
import ./values { Value }

pub data Output { name: Text, combination: Combination }

pub data Table { name: Text, policy: Policy, outputs: List<Output>, rows: List<Row> }

pub spec fn Table.gives(self, name: Str) -> Bool {
  any output in @outputs { output.name == name }
}

pub spec fn Table.tests(self, name: Str) -> Bool {
  any row in @rows {
    any condition in row.conditions { condition.name == name }
  }
}

// `standings` has an item for each row. `outcomes` has one for each output if the verdict is
// `decided`, and is otherwise empty.
pub type Decision {
  pub readonly standings: List<Standing>,
  pub readonly verdict: Verdict,
  pub readonly outcomes: List<Fact> = [],
}
  claim @verdict.agrees_with(@standings)

pub fn Table.decide(self, facts: Facts) -> Decision {
  claim @comes_to(facts, result)
  claim result.outcomes.size == if result.verdict is :decided(_) { @outputs.size } else { 0 }

  standings = @rows.map(row => row.standing(facts))
  verdict = @verdict(standings)
  :decided(chosen) = verdict else return Decision { standings, verdict }
  outcomes = @outcomes(facts, chosen) catch fault {
    return Decision { standings, verdict: :unworkable(fault) }
  }

  Decision { standings, verdict, outcomes }
}

// Whether this is the table's decision, given these facts. A table that can't decide gives nothing.
pub spec fn Table.comes_to(self, facts: Facts, decision: Decision) -> Bool {
  if decision.standings != @rows.map(row => row.standing(facts)) { return false }
  match (@verdict(decision.standings), decision.verdict) {
    (:decided(chosen), :unworkable(fault)) =>
      @fails_with(facts, chosen, fault) and decision.outcomes.is_empty()
    (:decided(chosen), :decided(deciding)) =>
      deciding == chosen and @has_outcomes(facts, chosen, decision.outcomes)
    (failure, verdict) => verdict == failure and decision.outcomes.is_empty()
  }
}

// Each outcome combines its own column of the chosen rows, and of no others.
spec fn Table.has_outcomes(self, facts: Facts, chosen: [Size], outcomes: [Fact]) -> Bool {
  outcomes.size == @outputs.size and every column, output in @outputs {
    @is_workable(facts, chosen, column)
      and output.combination.gives(@given(facts, chosen, column), outcomes[column])
  }
}

spec fn Table.fails_with(self, facts: Facts, chosen: [Size], fault: Fault) -> Bool {
  lacks_values = any row in chosen { @lacks_a_value(facts, row) }
  match fault {
    :lacks_values(named) => lacks_values and named == chosen
    :divides_by_zero(named) => not lacks_values and any at, row in chosen {
      row == named
        and @divides_by_zero(facts, row)
        and every above in 0..at { not @divides_by_zero(facts, chosen[above]) }
    }
    :too_many_digits(column) => not lacks_values
      and (every row in chosen { not @divides_by_zero(facts, row) })
      and column < @outputs.size
      and not @is_workable(facts, chosen, column)
      and every left in 0..column { @is_workable(facts, chosen, left) }
  }
}

spec fn Table.lacks_a_value(self, facts: Facts, at: Int) -> Bool {
  @rows.get(at) is some(row) and not row.absent_operands(facts).is_empty()
}

spec fn Table.divides_by_zero(self, facts: Facts, at: Int) -> Bool {
  @rows.get(at) is some(row) and row.divides_by_zero(facts)
}

spec fn Table.is_workable(self, facts: Facts, chosen: [Size], column: Int) -> Bool {
  (every row in chosen { @value_at(facts, row, column) is not none })
    and @outputs.get(column) is some(output)
    and not output.combination.overflows(@given(facts, chosen, column))
}

spec fn Table.given(self, facts: Facts, chosen: [Size], column: Int) -> [Value] {
  chosen.filter_map(row => @value_at(facts, row, column))
}

spec fn Table.value_at(self, facts: Facts, row: Int, column: Int) -> Value? {
  entry = try (try @rows.get(row)).outputs.get(column)
  entry.work_out(facts)
}

// A decision depends only on what the table tests.
pub proof fn untested_facts_never_matter(
  table: Table,
  facts: Facts,
  others: Facts,
  decision: Decision,
) {
  require every row in table.rows {
    every condition in row.conditions { facts.get(condition.name) == others.get(condition.name) }
  }

  claim table.comes_to(facts, decision) == table.comes_to(others, decision)

  prove every row in table.rows { row.standing(facts) == row.standing(others) } by {
    rows.standing_ignores_the_rest(row, facts, others)
  }
}

fn Table.verdict(self, standings: [Standing]) -> Verdict {
  // It's the policy's choice, except that only sums and lists can be decided by no rows.
  spec choice = @policy.choose(standings)
  spec has_only_totals = every output in @outputs { output.combination is :sum | :list }
  claim result == if choice == :decided([]) and not has_only_totals { :no_match } else { choice }

  // No row decides unless it applies, and "no row applies" means that every row has missed.
  claim if result is :decided(chosen) {
    every row in chosen { row < standings.size and standings[row] == :applies }
  }

  claim if result == :no_match {
    every standing in standings { standing.is_miss() }
  }

  claim result.agrees_with(standings)

  verdict = @policy.choose(standings)
  needs_a_row = @outputs.any(output => not output.combination.allows_no_rows())
  if needs_a_row and verdict == :decided([]) { :no_match } else { verdict }
}

fn Table.outcomes(self, facts: Facts, chosen: [Size]) -> List<Fact> {
  claim if succeeds { @has_outcomes(facts, chosen, result) }
  claim if fails fault { @fails_with(facts, chosen, fault) }

  List.filled_by(@outputs.size, column => {
    @outcome(facts, chosen, column) else fail @fault(facts, chosen, column)
  })
}

fn Table.outcome(self, facts: Facts, chosen: [Size], column: Size) -> Fact? {
  var given = List<Value>()
  for row in chosen { given.push(try @rows[row].outputs[column].work_out(facts)) }
  @outputs[column].combination.combine(given)
}

// `column` is the leftmost that has no outcome, but a fault to its right may outrank its own.
fn Table.fault(self, facts: Facts, chosen: [Size], column: Size) -> Fault {
  if chosen.any(row => not @rows[row].absent_operands(facts).is_empty()) {
    return :lacks_values(copy chosen)
  }

  for row in chosen {
    if @rows[row].divides_by_zero(facts) { return :divides_by_zero(row) }
  }

  :too_many_digits(column)
}

// Whether a later decision has the same deciding rows and outcomes, if this one has any.
pub spec fn Decision.stands_in(self, later: Decision) -> Bool {
  if @verdict is :decided(_) { later.verdict == @verdict and later.outcomes == @outcomes }
}

// If a table decides while something that it tests is missing, then it decides in the same way
// whatever the missing values turn out to be.
pub proof fn missing_values_never_matter(
  table: Table,
  partial: Facts,
  fuller: Facts,
  earlier: Decision,
  later: Decision,
) {
  require every row in table.rows { row.is_filled_in(partial, fuller) }
  require table.comes_to(partial, earlier), table.comes_to(fuller, later)
  claim earlier.stands_in(later)

  prove every row in 0..table.rows.size {
    policies.can_become(earlier.standings[row], later.standings[row])
  } by {
    rows.standing_holds(table.rows[row], partial, fuller)
  }

  policies.decision_stands(table.policy, earlier.standings, later.standings)
}
