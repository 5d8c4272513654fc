// The parts of a formula.
import ./fractions { Operator, Rounding, Step }
import ./numbers { Number }

// `round(x, 2)` has a step of 0.01, and `max(a, b, c)` is `max(max(a, b), c)`.
pub type Term =
  | number(Number)
  | name(Text)
  | operation(Operator, Term, Term)
  | rounded(Term, Rounding, Step)

// From left to right, with any repeats.
pub fn Term.names(self) -> List<Text> {
  match self {
    :number(_) => []
    :name(name) => [name]
    :operation(_, left, right) => left.names() + right.names()
    :rounded(inner, _, _) => inner.names()
  }
}
