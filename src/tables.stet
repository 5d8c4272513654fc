// A decision table, and what it makes of one case.
import ./combining { Combination }
import ./conditions { Fact }
import ./policies { Policy, Verdict }
import ./rows { Facts, Row, Standing }

pub data Output { name: Text, combination: Combination }

pub data Table { name: Text, policy: Policy, outputs: List<Output>, rows: List<Row> }

// `standings` has an item for each row. `outcomes` has one for each output if the verdict is
// `decided`, and is otherwise empty.
pub data Decision { standings: List<Standing>, verdict: Verdict, outcomes: List<Fact> = [] }

pub fn Table.decide(self, facts: Facts) -> Decision {
  claim result.standings == @rows.map(row => row.standing(facts))
  claim result.verdict == @verdict(result.standings)

  // A table that can't decide gives nothing.
  claim result.outcomes == if result.verdict is :decided(chosen) { @outcomes(chosen) } else { [] }

  standings = @rows.map(row => row.standing(facts))
  verdict = @verdict(standings)
  outcomes = if verdict is :decided(chosen) { @outcomes(chosen) } else { [] }
  Decision { standings, verdict, outcomes }
}

fn Table.verdict(self, standings: [Standing]) -> Verdict {
  // It's the policy's choice, except that an output may need at least one row.
  claim result == @policy.choose(standings)
    or (result == :no_match and @policy.choose(standings) == :decided([]))

  verdict = @policy.choose(standings)
  needs_a_row = @outputs.any(output => not output.combination.allows_no_rows())
  if needs_a_row and verdict == :decided([]) { :no_match } else { verdict }
}

fn Table.outcomes(self, chosen: [Size]) -> List<Fact> {
  List.filled_by(@outputs.size, column => {
    @outputs[column].combination.combine(chosen.map(row => @rows[row].outputs[column]))
  })
}

// If a table decides while something is missing, then it decides by the same rows whatever the
// missing values turn out to be. Its outcomes depend only on those rows.
pub proof fn missing_values_never_matter(table: Table, partial: Facts, fuller: Facts) {
  require rows.fills_in(partial, fuller)

  spec earlier = table.rows.map(row => row.standing(partial))
  spec later = table.rows.map(row => row.standing(fuller))
  claim if table.verdict(earlier) is :decided(_) { table.verdict(later) == table.verdict(earlier) }

  prove every row in 0..table.rows.size { policies.can_become(earlier[row], later[row]) } by {
    rows.standing_holds(table.rows[row], partial, fuller)
  }

  policies.decision_stands(table.policy, earlier, later)
}
