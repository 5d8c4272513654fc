// Exact decimal numbers. Nothing here rounds, so 0.1 + 0.2 is exactly on a boundary at 0.3.

// The most digits on each side of the point. Both sides together fit in an i128.
pub const max_digits = 18
pub const units_in_one: i128 = 1_000_000_000_000_000_000

// The least amount that has too many whole digits.
const too_many_units: i128 = units_in_one * units_in_one

pub type Places = Int where 0 <= it <= max_digits

// `units` is the value, in steps of 10^-18. `places` only says how it's printed, so that 4.50
// doesn't turn into 4.5. Compare numbers by their units.
pub type Number { pub readonly units: i128, pub readonly places: Places }

pub fn Number.zero() -> Number { Number { units: 0, places: 0 } }

// Has more than `least_places` only if it needs them. Returns none for too many whole digits.
pub fn Number.from_units(units: i128, least_places: Places) -> Number? {
  claim result == exact_number(units, least_places)

  if not is_in_range(units) { return none }
  var places = least_places
  while units % last_digit_units(places) != 0 {
    invariant places_for(units, places) == places_for(units, least_places)

    places += 1
  }

  Number { units, places }
}

pub spec fn exact_number(units: Int, least_places: Places) -> Number? {
  if has_room_for(units) { Number { units, places: places_for(units, least_places) } } else { none }
}

// The fewest places, from `least` up, that show every digit.
spec fn places_for(units: Int, least: Places) -> Places {
  decreases 18 - least

  if least == 18 or units % 10.power(18 - least) == 0 {
    least
  } else {
    places_for(units, least + 1)
  }
}

// What a 1 in the last of these places is worth.
pub fn last_digit_units(places: Places) -> i128 { Int(10).pow(max_digits - places) }

// Reads a number such as 12, -3 or 4.50. Returns none for anything else, or for too many digits.
pub fn Number.parse(text: Str) -> Number? {
  spec is_negative = text.starts_with("-")
  spec parts = text.bytes[if is_negative { 1 } else { 0 }..].cut('.')
  spec decimals = parts.1 else "0".bytes
  claim (result is not none) == (is_digit_run(parts.0) and is_digit_run(decimals))

  // Every digit counts at its own place, so nothing is rounded.
  claim if result is some(number) {
    (if is_negative { -number.units } else { number.units })
      == value_of_digits(parts.0, 10) * 10.power(18)
        + value_of_digits(decimals, 10) * 10.power(18 - decimals.size)
  }

  (whole, fraction) = text.trim_prefix("-").cut('.')
  var units = try digits_value(whole) * units_in_one, places: Places = 0
  if fraction is some(digits) {
    places = try Places.of(digits.size)
    units += try digits_value(digits) * Int(10).pow(max_digits - places)
  }

  Number { units: if text.starts_with("-") { -units } else { units }, places }
}

spec fn is_digit_run(digits: [u8]) -> Bool {
  1 <= digits.size <= 18 and every digit in digits { '0' <= digit <= '9' }
}

proof fn digits_are_bounded(digits: [u8]) {
  claim if every digit in digits { '0' <= digit <= '9' } {
    value_of_digits(digits, 10) < 10.power(digits.size)
  }
}

fn digits_value(digits: Str) -> i128? {
  claim (result is not none) == is_digit_run(digits)
  claim if result is some(value) { value == value_of_digits(digits, 10) }

  proof digits_are_bounded(digits)
  proof power_grows_with_exponent(10, min(digits.size, 18), 18)
  if digits.size > max_digits { return none }
  i128(try digits.parse_digits(10))
}

pub fn Number.plus(self, other: Number) -> Number {
  claim result.units == @units + other.units

  Number { units: @units + other.units, places: max(@places, other.places) }
}

// A sum may have too many digits on the way to one that doesn't.
pub type RunningSum { carried: Int, rest: Number }
  claim has_room_for(@rest.units)

pub spec fn RunningSum.units(self) -> Int { @carried * 10.power(36) + @rest.units }
pub spec fn RunningSum.places(self) -> Int { @rest.places }

pub fn RunningSum.new() -> RunningSum { RunningSum { carried: 0, rest: Number.zero() } }

pub fn RunningSum.add(edit self, amount: Number) {
  claim @units() == (old self).units() + amount.units
  claim @places() == max((old self).places(), amount.places)

  @rest = @rest.plus(amount)
  if not is_in_range(@rest.units) {
    @carried += Int(@rest.units / too_many_units)
    @rest.units %= too_many_units
  }
}

// Returns none for too many digits.
pub fn RunningSum.to_number(self) -> Number? {
  claim (result is not none) == has_room_for(@units())
  claim if result is some(number) { number.units == @units() and number.places == @places() }

  if not -1 <= @carried <= 1 { return none }
  units = @carried * too_many_units + @rest.units
  if is_in_range(units) { Number { ..@rest, units } } else { none }
}

// Whether this many units have at most 18 whole digits.
pub spec fn has_room_for(units: Int) -> Bool { max(units, -units) < 10.power(36) }

fn is_in_range(units: i128) -> Bool { -too_many_units < units < too_many_units }

// Whether the sum of any of these numbers, in any order, has at most `max_digits` whole digits.
pub fn can_be_summed(amounts: [Number]) -> Bool {
  var gains: i128 = 0, losses: i128 = 0
  for amount in amounts {
    if amount.units < 0 { losses -= amount.units } else { gains += amount.units }
    if max(gains, losses) >= too_many_units { return false }
  }

  true
}

pub Number is Shown {
  fn text(self) -> Text {
    sign = if @units < 0 { "-" } else { "" }
    magnitude = max(@units, -@units)
    whole = "{sign}{magnitude / units_in_one}"
    if @places == 0 { return whole }
    fraction = Int(magnitude % units_in_one).zero_pad(max_digits)
    "{whole}.{fraction.first_bytes(@places)}"
  }
}
