// Which rows are worth showing for a decision, and why.
import ./policies { rows_that }
import ./tables { Decision }

// An `overruled` row applies, but a row above it comes first. A `held_up` one applies, but an open
// row, or an amount that can't be worked out, keeps the table from deciding.
pub type Role = decides | conflicts | overruled | held_up | open | near_miss

// `row` counts from 0.
pub data Finding { role: Role, row: Size }

// Lists the rows by role, and then in the table's order.
pub fn of(decision: Decision) -> List<Finding> {
  // Each row that has a role is shown in it, and in no other.
  claim every finding in result {
    finding.row < decision.standings.size and role_of(decision, finding.row) == finding.role
  }

  claim every row in 0..decision.standings.size {
    if role_of(decision, row) is some(role) { result.has(Finding { role, row }) }
  }

  // No row that had a part in the outcome is hidden.
  claim if decision.verdict is :decided(chosen) {
    every row in chosen { result.has(Finding { role: :decides, row }) }
  }

  // They're in order, so no row is shown twice.
  claim every at in 1..result.size {
    (Int(result[at - 1].role), result[at - 1].row) < (Int(result[at].role), result[at].row)
  }

  applying = rows_that(decision.standings, :applies)
  responsible = match decision.verdict {
    :decided(chosen) => as_role(chosen, :decides) + as_role(applying[chosen.size..], :overruled)
    :conflict(clashing) => as_role(clashing, :conflicts)
    :incomplete(_) | :no_match | :unworkable(_) => as_role(applying, :held_up)
  }

  responsible
    + as_role(rows_that(decision.standings, :open), :open)
    + as_role(rows_that(decision.standings, :near_miss), :near_miss)
}

// Returns none for a row that isn't shown.
spec fn role_of(decision: Decision, row: Int) -> Role? {
  match (try decision.standings.get(row), decision.verdict) {
    (:applies, :decided(chosen)) => if chosen.has(row) { :decides } else { :overruled }
    (:applies, :conflict(_)) => :conflicts
    (:applies, :incomplete(_) | :unworkable(_)) => :held_up
    (:open, _) => :open
    (:near_miss, _) => :near_miss
    (:applies, :no_match) | (:far_miss, _) => none
  }
}

fn as_role(rows: [Size], role: Role) -> List<Finding> { rows.map(row => Finding { role, row }) }
