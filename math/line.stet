// Straight lines, which say how one number depends on another.

import ./fraction { Fraction }

// The formula slope * x + intercept.
pub data Line { slope: Fraction, intercept: Fraction }

pub fn Line.flat(value: Fraction) -> Line { Line { slope: Fraction.from_int(0), intercept: value } }

pub fn Line.value_at(self, x: Fraction) -> Fraction { @slope.mul(x).add(@intercept) }

// Writes the line as a formula in `name` that rules can have, such as "0.9 * cart + 4.99".
pub fn Line.describe(self, name: Str) -> Text {
  if @slope.numerator.is_zero() { return "{@intercept}" }
  term = if @slope == Fraction.from_int(1) {
    "{name}"
  } else if @slope == Fraction.from_int(-1) {
    "-{name}"
  } else {
    "{@slope} * {name}"
  }

  if @intercept.numerator.is_zero() { return term }
  if @intercept.numerator.negative {
    "{term} - {@intercept.neg()}"
  } else {
    "{term} + {@intercept}"
  }
}
