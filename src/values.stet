// The values that inputs and outputs can have, and how they're read from text.
import time
import ./numbers { Number }

pub type Value = number(Number) | date(time.Date) | boolean(Bool) | text(Text)

// A `choice` is a text that has to be one of a few.
pub type Kind = number | date | boolean | text | choice(Set<Text>)

// Returns none if the text isn't a value of this kind.
pub fn Kind.parse(self, text: Str) -> Value? {
  match self {
    :number => :number(try Number.parse(text))
    :date => :date(try time.Date.parse(text))
    :boolean => :boolean(try parse_boolean(text.lower_ascii()))
    :text => :text(text)
    :choice(choices) => if choices.has(text) { :text(text) } else { none }
  }
}

table parse_boolean(word: Str) -> Bool? {
  "true" or "yes" => true
  "false" or "no" => false
  else            => none
}

// Finishes a sentence such as "weight has to be …".
pub fn Kind.description(self) -> Text {
  match self {
    :number =>
      "a number such as 12.50, with up to {numbers.max_digits} digits on each side of the point"
    :date => "a date such as 2027-01-31"
    :boolean => "true or false"
    :text => "text"
    :choice(choices) => "one of {choices.keys().join(", ")}"
  }
}

pub fn Kind.is_ordered(self) -> Bool { self is :number | :date }

// Where a number or a date lies among the others of its kind. Other values have no order.
pub fn Value.position(self) -> i128? {
  match self {
    :number(number) => number.units
    :date(date) => i128(date.day_number())
    :boolean(_) | :text(_) => none
  }
}

// A range of dates follows the calendar, across the ends of months and years.
pub proof fn positions_follow_the_calendar(first: time.Date, second: time.Date) {
  spec first_position = Value.date(first).position() else 0
  spec second_position = Value.date(second).position() else 0
  claim (first_position < second_position)
    == ((first.year, first.month, first.day) < (second.year, second.month, second.day))
}

pub Value is Shown {
  fn text(self) -> Text {
    match self {
      :number(number) => "{number}"
      :date(date) => "{date}"
      :boolean(is_true) => "{is_true}"
      :text(text) => text
    }
  }
}

// An `optional` input may be left blank. A `list` is an output that has a value from each match.
pub type Shape = plain | optional | list

// An input or an output.
pub data Field { name: Text, kind: Kind, shape: Shape = :plain }

// Whether a formula can use it. A total needs the same of an output.
pub fn Field.is_single_number(self) -> Bool { @kind is :number and @shape != :list }

// Says why `Kind.parse` refused this text.
pub fn Field.refusal(self, text: Str) -> Text {
  "{@name} has to be {@kind.description()}, but got `{text}`"
}
