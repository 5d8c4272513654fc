// Which rows decide a table, given how each row stands. Rows are counted from 0 here.
import ./rows { Standing }

pub type Policy = first | single | all

pub type Verdict =
  | decided(List<Size>)     // These rows give the outcome.
  | conflict(List<Size>)    // These rows all apply, where only one may.
  | incomplete(List<Size>)  // These open rows could change the outcome.
  | no_match
  | unworkable(Fault)  // The rows that the policy picked have no outcome.

pub type Fault =
  | lacks_values(chosen: List<Size>)  // Formulas in these rows name something missing or blank.
  | divides_by_zero(row: Size)
  | too_many_digits(column: Size)

pub fn Policy.choose(self, standings: [Standing]) -> Verdict {
  // A single-match table fails just when two or more rows apply, and then names exactly those.
  claim (result is :conflict(_))
    == (self == :single and standings.count(standing => standing == :applies) >= 2)
  claim if result is :conflict(named) { are_the_matches(standings, named) }

  // One row decides just when it applies, and every row that could stand in its way has missed.
  claim if self != :all and result is :decided(chosen) {
    chosen.size == 1 and is_winner(self, standings, chosen[0])
  }

  claim every row in 0..standings.size {
    if self != :all and is_winner(self, standings, row) {
      result is :decided(chosen) and chosen == [row]
    }
  }

  claim (result is :no_match) == (self != :all and standings.all(standing => standing.is_miss()))

  // A table that combines its rows counts each one that applies once, unless a row is open.
  claim if self == :all { (result is :decided(_)) == not standings.has(:open) }
  claim if self == :all and result is :decided(chosen) { are_the_matches(standings, chosen) }

  // A table that's held up names the open rows, except for those below a first match.
  claim if result is :incomplete(named) {
    every row in 0..standings.size {
      named.has(row)
        == (standings[row] == :open and not (self == :first and standings[..row].has(:applies)))
    }
  }

  claim result.agrees_with(standings) and result is not :unworkable(_)

  match self {
    :first => choose_first(standings)
    :single => choose_single(standings)
    :all => choose_all(standings)
  }
}

fn choose_first(standings: [Standing]) -> Verdict {
  first = standings.find(:applies)
  open = rows_that(standings[..first else standings.size], :open)
  if not open.is_empty() { return :incomplete(open) }
  if first is some(row) { :decided([row]) } else { :no_match }
}

fn choose_single(standings: [Standing]) -> Verdict {
  matches = rows_that(standings, :applies)
  if matches.size >= 2 { return :conflict(matches) }
  open = rows_that(standings, :open)
  if not open.is_empty() { return :incomplete(open) }
  if matches.is_empty() { :no_match } else { :decided(matches) }
}

fn choose_all(standings: [Standing]) -> Verdict {
  open = rows_that(standings, :open)
  if open.is_empty() { :decided(rows_that(standings, :applies)) } else { :incomplete(open) }
}

// What holds of a verdict under any policy. The chosen rows are the first of those that apply.
pub spec fn Verdict.agrees_with(self, standings: [Standing]) -> Bool {
  applying = rows_among(standings, standings.size, :applies)
  match self {
    :decided(chosen) => chosen.is_prefix_of(applying)
    :conflict(clashing) => clashing == applying
    :incomplete(open) => open.size > 0
      and every row in open { row < standings.size and standings[row] == :open }
    :no_match => applying.size == 0
    :unworkable(_) => true
  }
}

// A row's rivals are those above it in a first-match table, and otherwise all the others.
spec fn is_winner(policy: Policy, standings: [Standing], row: Int) -> Bool {
  rivals_end = if policy == :first { row } else { standings.size }
  0 <= row < standings.size
    and standings[row] == :applies
    and every rival in 0..rivals_end { rival == row or standings[rival].is_miss() }
}

// Whether these are the rows that apply, each once and in the table's order.
spec fn are_the_matches(standings: [Standing], listed: [Size]) -> Bool {
  (every row in listed { row < standings.size and standings[row] == :applies })
    and (every row in 0..standings.size {
      if standings[row] == :applies { listed.has(row) }
    })
    and every at in 1..listed.size { listed[at - 1] < listed[at] }
}

// The rows that stand as wanted, in the table's order.
pub fn rows_that(standings: [Standing], wanted: Standing) -> List<Size> {
  claim result == rows_among(standings, standings.size, wanted)
  claim result.size == standings.count(standing => standing == wanted)
  claim every at in 1..result.size { result[at - 1] < result[at] }
  claim every row in result { row < standings.size and standings[row] == wanted }
  claim every row in 0..standings.size {
    if standings[row] == wanted { result.has(row) }
  }

  var found = List<Size>()
  for row, standing in standings {
    if standing == wanted { found.push(row) }
  }

  found
}

// Whether a row could come to stand like this, once more is known about the case.
pub spec fn can_become(earlier: Standing, later: Standing) -> Bool {
  (if earlier == :applies { later == :applies }) and if earlier.is_miss() { later.is_miss() }
}

// However its open rows turn out, a decision stands.
pub proof fn decision_stands(policy: Policy, earlier: [Standing], later: [Standing]) {
  require earlier.size == later.size
  require every row in 0..earlier.size { can_become(earlier[row], later[row]) }
  claim if policy.choose(earlier) is :decided(_) { policy.choose(later) == policy.choose(earlier) }

  if policy == :all and not earlier.has(:open) { same_matches(earlier, later, earlier.size) }
}

proof fn same_matches(earlier: [Standing], later: [Standing], count: Int) {
  require 0 <= count <= earlier.size, earlier.size == later.size
  require every row in 0..earlier.size { (earlier[row] == :applies) == (later[row] == :applies) }
  claim rows_among(earlier, count, :applies) == rows_among(later, count, :applies)

  if count > 0 { same_matches(earlier, later, count - 1) }
}

// The rows that stand as wanted, among the first `count`.
spec fn rows_among(standings: [Standing], count: Int, wanted: Standing) -> [Int] {
  if count <= 0 or count > standings.size { return [] }
  above = rows_among(standings, count - 1, wanted)
  if standings[count - 1] == wanted { above + [count - 1] } else { above }
}
