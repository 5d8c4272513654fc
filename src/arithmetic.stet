// What exact arithmetic is, for the claims about formulas. None of this runs, and its whole numbers
// have no limit.
import ./fractions { Operator, Rounding }
import ./numbers { Number, Places }

// `top` divided by `bottom`, which is above zero.
pub spec data Ratio { top: Int, bottom: Int }

pub spec fn of_units(units: Int) -> Ratio { Ratio { top: units, bottom: 10.power(18) } }

pub spec fn operate(operator: Operator, a: Ratio, b: Ratio) -> Ratio {
  // These are a and b over a common bottom.
  left = a.top * b.bottom
  right = b.top * a.bottom
  bottom = a.bottom * b.bottom
  match operator {
    :plus => Ratio { top: left + right, bottom }
    :minus => Ratio { top: left - right, bottom }
    :times => Ratio { top: a.top * b.top, bottom }
    :divided_by => if b.top < 0 {
      Ratio { top: -left, bottom: -right }
    } else {
      Ratio { top: left, bottom: right }
    }
    :min => if left <= right { a } else { b }
    :max => if left >= right { a } else { b }
  }
}

// `step` is in units.
pub spec fn round(x: Ratio, rounding: Rounding, step: Int) -> Ratio {
  of_units(whole_steps(x.top * 10.power(18), x.bottom * step, rounding) * step)
}

pub spec fn whole_steps(amount: Int, step: Int, rounding: Rounding) -> Int {
  // Rounding never goes the wrong way, or further than it has to.
  claim if step > 0 {
    gain = result * step - amount
    match rounding {
      :ceiling => 0 <= gain < step
      :floor => -step < gain <= 0
      :nearest => if amount < 0 { -step <= 2 * gain < step } else { -step < 2 * gain <= step }
    }
  }

  if step <= 0 { return 0 }
  match rounding {
    :ceiling => -(-amount).floor_div(step)
    :floor => amount.floor_div(step)
    :nearest => if amount < 0 {
      -((step - 2 * amount) / (2 * step))
    } else {
      (step + 2 * amount) / (2 * step)
    }
  }
}

// The same value, if it has at most 18 digits on each side of the point.
pub spec fn Ratio.as_number(self, least_places: Places) -> Number? {
  scaled = @top * 10.power(18)
  if @bottom <= 0 or scaled.floor_mod(@bottom) != 0 { return none }
  numbers.exact_number(scaled.floor_div(@bottom), least_places)
}
