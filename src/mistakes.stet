// What's wrong with a rules file, in words for its author.

// The code that reads a cell or a declaration doesn't know which line it's on.
pub data Mistake { message: Text }

pub fn mistake(take message: Text) -> Mistake { Mistake { message } }

pub data RulesError { line: Int, message: Text }

// Reads something from this line of the rules, and reports any Mistake as a RulesError there.
pub fn on_line<T>(line: Int, reader: fn() -> T fails Mistake) -> T {
  reader() catch e { fail RulesError { line, message: e.message } }
}
