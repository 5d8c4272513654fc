// Which rows are worth showing for a decision, and why.
import ./policies { rows_that }
import ./tables { Decision }

// An `overruled` row applies, but a row above it comes first. A `held_up` one applies, but an open
// row keeps the table from deciding.
pub type Role = decides | conflicts | overruled | held_up | open | near_miss

// `row` counts from 0.
pub data Finding { role: Role, row: Size }

// Lists the rows by role, and then in the table's order.
pub fn of(decision: Decision) -> List<Finding> {
  applying = rows_that(decision.standings, :applies)
  responsible = match decision.verdict {
    // The chosen rows are always the first of those that apply.
    :decided(chosen) => as_role(chosen, :decides) + as_role(applying[chosen.size..], :overruled)
    :conflict(clashing) => as_role(clashing, :conflicts)
    :incomplete(_) | :no_match => as_role(applying, :held_up)
  }

  responsible
    + as_role(rows_that(decision.standings, :open), :open)
    + as_role(rows_that(decision.standings, :near_miss), :near_miss)
}

fn as_role(rows: [Size], role: Role) -> List<Finding> { rows.map(row => Finding { role, row }) }
