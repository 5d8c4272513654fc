// A row of a table, and how near it comes to applying to a case.
import ./conditions { Answer, Fact, Test }
import ./formulas { Formula }
import ./terms
import ./values { Value }

// What's known about a case, by the name of the input or output. A missing one has no entry.
pub type Facts = Map<Text, Fact>

// `written` is the test as the table's author wrote it, for reports.
pub data Condition { name: Text, test: Test, written: Text }

pub fn Condition.check(self, facts: Facts) -> Answer {
  // A test looks at its own column's value, and can't tell just when that's missing.
  claim (result == :unknown) == not facts.has(@name)
  claim if facts.get(@name) is some(fact) { result == @test.check(fact) }

  @test.check(facts.get(@name))
}

// What's written in an output's cell. The box keeps the entries of a long table of values small.
pub type Entry = value(Value) | formula(Box<Formula>)

pub fn Entry.work_out(self, facts: Facts) -> Value? {
  claim result == @exact_value(facts)

  match self {
    :value(value) => value
    :formula(formula) => :number(try formula.term.work_out(facts))
  }
}

pub spec fn Entry.exact_value(self, facts: Facts) -> Value? {
  match self {
    :value(value) => value
    :formula(formula) => :number(try formula.term.exact_result(facts))
  }
}

pub spec fn Entry.named(self) -> [Text] {
  if self is :formula(formula) { formula.term.named() } else { [] }
}

fn Entry.names(self) -> List<Text> {
  claim result == @named()

  if self is :formula(formula) { formula.term.names() } else { [] }
}

// A cell that accepts anything has no Condition. `outputs` has an entry for each output column.
pub data Row { line: Int, conditions: List<Condition>, outputs: List<Entry> }

// The names in the row's formulas, from left to right.
pub fn Row.operands(self) -> List<Text> {
  claim every name: Text { result.has(name) == @has_operand(name) }

  @outputs.flat_map(entry => entry.names())
}

pub spec fn Row.has_operand(self, name: Text) -> Bool {
  any entry in @outputs { entry.named().has(name) }
}

// Those that are missing or blank.
pub fn Row.absent_operands(self, facts: Facts) -> List<Text> {
  claim result.is_empty() != @lacks_a_value(facts)

  @operands().filter(name => terms.number_in(facts, name) is none)
}

pub spec fn Row.lacks_a_value(self, facts: Facts) -> Bool {
  any entry in @outputs {
    any name in entry.named() { terms.known_number(facts, name) is none }
  }
}

pub fn Row.divides_by_zero(self, facts: Facts) -> Bool {
  claim result == @has_zero_divisor(facts)

  @outputs.any(entry => entry is :formula(formula) and formula.term.divides_by_zero(facts))
}

pub spec fn Row.has_zero_divisor(self, facts: Facts) -> Bool {
  any entry in @outputs {
    entry is :formula(formula) and formula.term.has_zero_divisor(facts)
  }
}

pub fn Row.conditions_that(self, facts: Facts, answer: Answer) -> List<Condition> {
  @conditions.filter(condition => condition.check(facts) == answer)
}

// An `open` row fails no test, but tests something that's missing, so it may or may not apply.
pub type Standing = applies | open | near_miss | far_miss

pub fn Standing.is_miss(self) -> Bool { self is :near_miss | :far_miss }

pub fn Row.standing(self, facts: Facts) -> Standing {
  spec answers = @conditions.map(condition => condition.check(facts))
  claim (result == :applies) == answers.all(answer => answer == :passes)
  claim result.is_miss() == answers.any(answer => answer == :fails_test)

  // A near miss fails one test, and passes all the others.
  claim (result == :near_miss)
    == (answers.count(answer => answer == :fails_test) == 1
      and answers.count(answer => answer == :passes) == answers.size - 1)

  var has_failure = false, has_unknown = false
  for condition in @conditions {
    match condition.check(facts) {
      :passes => {}
      :unknown => has_unknown = true
      :fails_test => {
        if has_failure { return :far_miss }
        has_failure = true
      }
    }
  }

  standing_of(has_failure, has_unknown)
}

table standing_of(has_one_failure: Bool, has_unknown: Bool) -> Standing {
  false | false => :applies
  false | true  => :open
  true  | false => :near_miss
  true  | true  => :far_miss
}

// Whether `fuller` says all that `partial` does, and perhaps more.
pub spec fn fills_in(partial: Facts, fuller: Facts) -> Bool {
  every name: Text {
    if partial.has(name) { fuller.get(name) == partial.get(name) }
  }
}

// The same, for just what this row tests.
pub spec fn Row.is_filled_in(self, partial: Facts, fuller: Facts) -> Bool {
  every condition in @conditions {
    if partial.has(condition.name) { fuller.get(condition.name) == partial.get(condition.name) }
  }
}

// Learning a missing value can only change how an open row stands.
pub proof fn standing_holds(row: Row, partial: Facts, fuller: Facts) {
  require row.is_filled_in(partial, fuller)
  claim if row.standing(partial) == :applies { row.standing(fuller) == :applies }
  claim if row.standing(partial).is_miss() { row.standing(fuller).is_miss() }
}

// How a row stands depends only on what it tests.
pub proof fn standing_ignores_the_rest(row: Row, facts: Facts, others: Facts) {
  require every condition in row.conditions {
    facts.get(condition.name) == others.get(condition.name)
  }

  claim row.standing(facts) == row.standing(others)

  prove row.conditions.map(condition => condition.check(facts))
    == row.conditions.map(condition => condition.check(others))
}

// Whether the row's outputs have the same values, or the same faults, given either set of facts.
pub spec fn Row.works_out_alike(self, facts: Facts, others: Facts) -> Bool {
  @lacks_a_value(facts) == @lacks_a_value(others)
    and @has_zero_divisor(facts) == @has_zero_divisor(others)
    and every entry in @outputs { entry.exact_value(facts) == entry.exact_value(others) }
}

// What a row gives depends only on what its formulas name.
pub proof fn outputs_ignore_the_rest(row: Row, facts: Facts, others: Facts) {
  require every entry in row.outputs {
    every name in entry.named() { facts.get(name) == others.get(name) }
  }

  claim row.works_out_alike(facts, others)

  prove every entry in row.outputs {
    if entry is :formula(formula) {
      formula.term.exact_result(facts) == formula.term.exact_result(others)
        and formula.term.has_zero_divisor(facts) == formula.term.has_zero_divisor(others)
    }
  } by {
    if entry is :formula(written) {
      terms.unnamed_facts_never_matter(written.term, facts, others)
    }
  }
}

// A row only has a value for each output if none of its formulas lacks a value or divides by zero.
pub proof fn values_rule_out_faults(row: Row, facts: Facts) {
  require every entry in row.outputs { entry.exact_value(facts) is not none }
  claim not row.lacks_a_value(facts) and not row.has_zero_divisor(facts)

  prove every entry in row.outputs {
    every name in entry.named() { terms.known_number(facts, name) is not none }
  } by {
    if entry is :formula(formula) { terms.nothing_counts_as_zero(formula.term, facts) }
  }
}
