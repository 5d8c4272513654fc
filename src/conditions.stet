// The test in one cell of a table, and whether a case passes it.
import ./values { Value }

// What a case says about an input, or a table about an output. `blank` is an optional input that
// was left empty. What's missing has no Fact at all.
pub type Fact = one(Value) | many(List<Value>) | blank

// One end of a range, as a `Value.position`.
pub type Edge = unbounded | including(i128) | excluding(i128)

pub data Range { low: Edge, high: Edge }

pub fn Range.has(self, position: i128) -> Bool {
  // A value on a boundary is inside just if that end includes it, and the other end allows it.
  claim result
    == (not (@low is :including(low) and position < low)
      and not (@low is :excluding(low) and position <= low)
      and not (@high is :including(high) and position > high)
      and not (@high is :excluding(high) and position >= high))

  is_above_low = match @low {
    :unbounded => true
    :including(edge) => position >= edge
    :excluding(edge) => position > edge
  }

  is_below_high = match @high {
    :unbounded => true
    :including(edge) => position <= edge
    :excluding(edge) => position < edge
  }

  is_above_low and is_below_high
}

// Where one band ends at a boundary and the next starts there, with just one of them including it,
// no value is in both bands or falls between them.
pub proof fn bands_meet_exactly(boundary: i128, position: i128) {
  claim Range { low: :unbounded, high: :including(boundary) }.has(position)
    != Range { low: :excluding(boundary), high: :unbounded }.has(position)
  claim Range { low: :unbounded, high: :excluding(boundary) }.has(position)
    != Range { low: :including(boundary), high: :unbounded }.has(position)
}

// A single number or date is a range too, so that 2 matches 2.0.
pub type Pattern = within(Range) | exactly(Value)

fn Pattern.matches(self, value: Value) -> Bool {
  match self {
    :within(range) => value.position() is some(position) and range.has(position)
    :exactly(wanted) => value == wanted
  }
}

// The least position that passes, if this is a `>` or a `>=`.
fn Pattern.lower_limit(self) -> i128? {
  match self {
    :within(Range { low: :including(edge), high: :unbounded }) => edge
    :within(Range { low: :excluding(edge), high: :unbounded }) => edge + 1
    else => none
  }
}

// The greatest position that passes, if this is a `<` or a `<=`.
fn Pattern.upper_limit(self) -> i128? {
  match self {
    :within(Range { low: :unbounded, high: :including(edge) }) => edge
    :within(Range { low: :unbounded, high: :excluding(edge) }) => edge - 1
    else => none
  }
}

// Whether a lower and an upper comparison among these leave no value out, as in `>= 5, < 10`.
pub fn has_covering_pair(patterns: [Pattern]) -> Bool {
  claim result == any lower in patterns {
    any upper in patterns { cover_everything(lower, upper) }
  }

  lowest = patterns.filter_map(pattern => pattern.lower_limit()).min() else return false
  highest = patterns.filter_map(pattern => pattern.upper_limit()).max() else return false

  // If there's a gap, its first position passes none of the comparisons.
  prove if lowest > highest + 1 {
    every pattern in patterns {
      if pattern is :within(range) and (range.low is :unbounded) != (range.high is :unbounded) {
        not range.has(highest + 1)
      }
    }
  }

  // Positions are whole, so there's no value between two neighbors, such as a day and the next.
  lowest <= highest + 1
}

pub type Test = any_of(List<Pattern>) | none_of(List<Pattern>) | is_blank | is_not_blank

// Any `>` or `>=` and any `<` or `<=` in the test leave some value out between them.
pub spec fn Test.has_no_covering_pair(self) -> Bool {
  match self {
    :any_of(patterns) | :none_of(patterns) => every lower in patterns {
      every upper in patterns { not cover_everything(lower, upper) }
    }
    :is_blank | :is_not_blank => true
  }
}

// Whether the first is a `>` or `>=`, the second is a `<` or `<=`, and every value passes one.
spec fn cover_everything(first: Pattern, second: Pattern) -> Bool {
  first is :within(lower)
    and lower.low is not :unbounded
    and lower.high is :unbounded
    and second is :within(upper)
    and upper.low is :unbounded
    and upper.high is not :unbounded
    and every position: i128 { lower.has(position) or upper.has(position) }
}

pub type Answer = passes | fails_test | unknown

pub fn Test.check(self, fact: read Fact?) -> Answer {
  // Whatever is missing neither passes a test nor fails it.
  claim (result == :unknown) == (fact is none)

  // A blank isn't zero, false or any other value, so it passes only the test that asks for it.
  claim if fact is some(:blank) { (result == :passes) == (self is :is_blank) }

  // A value passes a cell's alternatives just if it fits one, and `not` just if it fits none.
  claim if fact is some(:one(value)) {
    (result == :passes) == match self {
      :any_of(patterns) => any pattern in patterns { fits(value, pattern) }
      :none_of(patterns) => every pattern in patterns { not fits(value, pattern) }
      :is_blank => false
      :is_not_blank => true
    }
  }

  // A list passes `has` just if one of its items fits an alternative, and `not has` if none does.
  claim if fact is some(:many(items)) {
    (result == :passes) == match self {
      :any_of(patterns) => any item in items {
        any pattern in patterns { fits(item, pattern) }
      }
      :none_of(patterns) => every item in items {
        every pattern in patterns { not fits(item, pattern) }
      }
      :is_blank => false
      :is_not_blank => true
    }
  }

  known = fact else return :unknown
  does_pass = match self {
    :any_of(patterns) => known.has_match(patterns)
    :none_of(patterns) => known is not :blank and not known.has_match(patterns)
    :is_blank => known is :blank
    :is_not_blank => known is not :blank
  }

  if does_pass { :passes } else { :fails_test }
}

// Only numbers and dates are in ranges. A number counts by its value, however it was written.
spec fn fits(value: Value, pattern: Pattern) -> Bool {
  match (pattern, value) {
    (:exactly(wanted), _) => value == wanted
    (:within(range), :number(number)) => range.has(number.units)
    (:within(range), :date(date)) => range.has(date.day_number())
    (:within(_), :boolean(_) | :text(_)) => false
  }
}

fn Fact.has_match(self, patterns: [Pattern]) -> Bool {
  match self {
    :one(value) => patterns.any(pattern => pattern.matches(value))
    :many(items) => items.any(item => patterns.any(pattern => pattern.matches(item)))
    :blank => false
  }
}
