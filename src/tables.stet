// A decision table, and what it makes of one case.
import ./combining { Combination }
import ./conditions { Fact }
import ./policies { Fault, Policy, Verdict }
import ./rows { Facts, Row, Standing }
import ./values { Field, Kind, Value }

// `kind` is that of each row's value, even if those are combined into a list.
pub data Output { name: Text, kind: Kind, combination: Combination }

// What another table, or a total, sees of it.
pub fn Output.field(self) -> Field {
  Field { name: @name, kind: @kind, shape: if @combination == :list { :list } else { :plain } }
}

pub data Table { name: Text, policy: Policy, outputs: List<Output>, rows: List<Row> }

pub spec fn Table.gives(self, name: Str) -> Bool {
  any output in @outputs { output.name == name }
}

pub spec fn Table.has_full_rows(self) -> Bool {
  every row in @rows { row.outputs.size == @outputs.size }
}

// Whether a row tests it, or has it in a formula.
pub spec fn Table.uses_name(self, name: Text) -> Bool {
  any row in @rows {
    row.has_operand(name) or any condition in row.conditions { condition.name == name }
  }
}

// `standings` has an item for each row. `outcomes` has one for each output if the verdict is
// `decided`, and is otherwise empty.
pub type Decision {
  pub readonly standings: List<Standing>,
  pub readonly verdict: Verdict,
  pub readonly outcomes: List<Fact> = [],
}
  claim @verdict.agrees_with(@standings)

pub fn Table.decide(self, facts: Facts) -> Decision {
  claim @comes_to(facts, result)
  claim result.outcomes.size == if result.verdict is :decided(_) { @outputs.size } else { 0 }

  standings = @rows.map(row => row.standing(facts))
  verdict = @verdict(standings)
  :decided(chosen) = verdict else return Decision { standings, verdict }
  outcomes = @outcomes(facts, chosen) catch fault {
    return Decision { standings, verdict: :unworkable(fault) }
  }

  Decision { standings, verdict, outcomes }
}

// Whether this is the table's decision, given these facts. A table that can't decide gives nothing.
pub spec fn Table.comes_to(self, facts: Facts, decision: Decision) -> Bool {
  if decision.standings != @rows.map(row => row.standing(facts)) { return false }
  match (@verdict(decision.standings), decision.verdict) {
    (:decided(chosen), :unworkable(fault)) =>
      @fails_with(facts, chosen, fault) and decision.outcomes.is_empty()
    (:decided(chosen), :decided(deciding)) =>
      deciding == chosen and @has_outcomes(facts, chosen, decision.outcomes)
    (failure, verdict) => verdict == failure and decision.outcomes.is_empty()
  }
}

// Each outcome combines its own column of the chosen rows, and of no others.
spec fn Table.has_outcomes(self, facts: Facts, chosen: [Size], outcomes: [Fact]) -> Bool {
  outcomes.size == @outputs.size and every column, output in @outputs {
    @is_workable(facts, chosen, column)
      and output.combination.gives(@given(facts, chosen, column), outcomes[column])
  }
}

spec fn Table.fails_with(self, facts: Facts, chosen: [Size], fault: Fault) -> Bool {
  lacks_values = any row in chosen { @lacks_a_value(facts, row) }
  match fault {
    :lacks_values(named) => lacks_values and named == chosen
    :divides_by_zero(named) => not lacks_values and any at, row in chosen {
      row == named
        and @divides_by_zero(facts, row)
        and every above in 0..at { not @divides_by_zero(facts, chosen[above]) }
    }
    :too_many_digits(column) => not lacks_values
      and (every row in chosen { not @divides_by_zero(facts, row) })
      and column < @outputs.size
      and not @is_workable(facts, chosen, column)
      and every left in 0..column { @is_workable(facts, chosen, left) }
  }
}

spec fn Table.lacks_a_value(self, facts: Facts, at: Int) -> Bool {
  @rows.get(at) is some(row) and row.lacks_a_value(facts)
}

spec fn Table.divides_by_zero(self, facts: Facts, at: Int) -> Bool {
  @rows.get(at) is some(row) and row.has_zero_divisor(facts)
}

spec fn Table.is_workable(self, facts: Facts, chosen: [Size], column: Int) -> Bool {
  (every row in chosen { @value_at(facts, row, column) is not none })
    and @outputs.get(column) is some(output)
    and not output.combination.overflows(@given(facts, chosen, column))
}

spec fn Table.given(self, facts: Facts, chosen: [Size], column: Int) -> [Value] {
  chosen.filter_map(row => @value_at(facts, row, column))
}

spec fn Table.value_at(self, facts: Facts, row: Int, column: Int) -> Value? {
  entry = try (try @rows.get(row)).outputs.get(column)
  entry.exact_value(facts)
}

// A decision depends only on what the table tests, and what its formulas name.
pub proof fn unused_facts_never_matter(
  table: Table,
  facts: Facts,
  others: Facts,
  decision: Decision,
) {
  require every name: Text {
    if table.uses_name(name) { facts.get(name) == others.get(name) }
  }

  claim table.comes_to(facts, decision) == table.comes_to(others, decision)

  prove every row in table.rows { row.standing(facts) == row.standing(others) } by {
    rows.standing_ignores_the_rest(row, facts, others)
  }

  prove every row in table.rows { row.works_out_alike(facts, others) } by {
    rows.outputs_ignore_the_rest(row, facts, others)
  }

  if table.verdict(decision.standings) is :decided(chosen) {
    chosen_rows_settle_it(table, facts, others, chosen, decision)
  }
}

// The rows that weren't chosen have no part in a table's outcomes or its fault.
proof fn chosen_rows_settle_it(
  table: Table,
  facts: Facts,
  others: Facts,
  chosen: [Size],
  decision: Decision,
) {
  require every at in chosen {
    if table.rows.get(at) is some(row) { row.works_out_alike(facts, others) }
  }

  claim table.has_outcomes(facts, chosen, decision.outcomes)
    == table.has_outcomes(others, chosen, decision.outcomes)
  claim if decision.verdict is :unworkable(fault) {
    table.fails_with(facts, chosen, fault) == table.fails_with(others, chosen, fault)
  }

  prove every column in 0..table.outputs.size {
    every row in chosen {
      table.value_at(facts, row, column) == table.value_at(others, row, column)
    }
  }

  prove every column in 0..table.outputs.size {
    table.given(facts, chosen, column) == table.given(others, chosen, column)
  }
}

fn Table.verdict(self, standings: [Standing]) -> Verdict {
  // It's the policy's choice, except that only sums and lists can be decided by no rows.
  spec choice = @policy.choose(standings)
  spec has_only_sums_and_lists = every output in @outputs { output.combination is :sum | :list }
  claim result
    == if choice == :decided([]) and not has_only_sums_and_lists { :no_match } else { choice }

  // No row decides unless it applies, and "no row applies" means that every row has missed.
  claim if result is :decided(chosen) {
    every row in chosen { row < standings.size and standings[row] == :applies }
  }

  claim if result == :no_match {
    every standing in standings { standing.is_miss() }
  }

  claim result.agrees_with(standings)

  verdict = @policy.choose(standings)
  needs_a_row = @outputs.any(output => not output.combination.allows_no_rows())
  if needs_a_row and verdict == :decided([]) { :no_match } else { verdict }
}

fn Table.outcomes(self, facts: Facts, chosen: [Size]) -> List<Fact> {
  claim if succeeds { @has_outcomes(facts, chosen, result) }
  claim if fails fault { @fails_with(facts, chosen, fault) }

  var outcomes = List<Fact>()
  outcomes.reserve(@outputs.size)
  for column in 0..@outputs.size {
    outcomes.push(@outcome(facts, chosen, column) else fail @fault(facts, chosen, column))
  }

  outcomes
}

fn Table.outcome(self, facts: Facts, chosen: [Size], column: Size) -> Fact? {
  require column < @outputs.size
  claim (result is not none) == @is_workable(facts, chosen, column)
  claim if result is some(outcome) {
    @outputs[column].combination.gives(@given(facts, chosen, column), outcome)
  }

  var given = List<Value>()
  for at, row in chosen {
    invariant given == @given(facts, chosen[..at], column)
    invariant every done in 0..at { @value_at(facts, chosen[done], column) is not none }

    given.push(try @rows[row].outputs[column].work_out(facts))
  }

  @outputs[column].combination.combine(given)
}

// `column` is the leftmost that has no outcome, but a fault to its right may outrank its own.
fn Table.fault(self, facts: Facts, chosen: [Size], column: Size) -> Fault {
  proved require column < @outputs.size and not @is_workable(facts, chosen, column)
  proved require every left in 0..column { @is_workable(facts, chosen, left) }
  claim @fails_with(facts, chosen, result)

  if chosen.any(row => not @rows[row].absent_operands(facts).is_empty()) {
    return :lacks_values(copy chosen)
  }

  for row in chosen {
    if @rows[row].divides_by_zero(facts) { return :divides_by_zero(row) }
  }

  :too_many_digits(column)
}

// Whether a later decision has the same deciding rows and outcomes, if this one has any.
pub spec fn Decision.stands_in(self, later: Decision) -> Bool {
  if @verdict is :decided(_) { later.verdict == @verdict and later.outcomes == @outcomes }
}

// If a table decides while something that it uses is missing, then it decides in the same way
// whatever the missing values turn out to be.
pub proof fn missing_values_never_matter(
  table: Table,
  partial: Facts,
  fuller: Facts,
  earlier: Decision,
  later: Decision,
) {
  require every name: Text {
    if table.uses_name(name) and partial.has(name) { fuller.get(name) == partial.get(name) }
  }

  require table.has_full_rows()
  require table.comes_to(partial, earlier), table.comes_to(fuller, later)
  claim earlier.stands_in(later)

  prove every row in 0..table.rows.size {
    policies.can_become(earlier.standings[row], later.standings[row])
  } by {
    rows.standing_holds(table.rows[row], partial, fuller)
  }

  policies.decision_stands(table.policy, earlier.standings, later.standings)

  // The deciding rows' formulas had results, so they name nothing that was missing.
  if earlier.verdict is :decided(chosen) {
    outcomes_rule_out_faults(table, partial, chosen, earlier.outcomes)
    prove every at in chosen {
      if table.rows.get(at) is some(row) { row.works_out_alike(partial, fuller) }
    } by {
      if table.rows.get(at) is some(deciding) {
        prove not deciding.lacks_a_value(partial)
        rows.outputs_ignore_the_rest(deciding, partial, fuller)
      }
    }

    chosen_rows_settle_it(table, partial, fuller, chosen, earlier)
    outcomes_rule_out_faults(table, fuller, chosen, earlier.outcomes)
    prove later.verdict == earlier.verdict
    prove every column, output in table.outputs {
      later.outcomes[column] == earlier.outcomes[column]
    } by {
      combining.outcome_is_unique(
        output.combination,
        table.given(fuller, chosen, column),
        earlier.outcomes[column],
        later.outcomes[column],
      )
    }
  }
}

// If a table has outcomes, no deciding row lacks a value or divides by zero.
proof fn outcomes_rule_out_faults(table: Table, facts: Facts, chosen: [Size], outcomes: [Fact]) {
  require table.has_full_rows(), table.has_outcomes(facts, chosen, outcomes)
  claim every at in chosen {
    not table.lacks_a_value(facts, at) and not table.divides_by_zero(facts, at)
  } by {
    if table.rows.get(at) is some(row) { rows.values_rule_out_faults(row, facts) }
  }
}
