// Straight lines, which say how one number depends on another.

import ./fraction { Fraction }
import ./number { Number, equals_chains }

// The formula slope * x + intercept.
pub data Line { slope: Fraction, intercept: Fraction }

pub fn Line.flat(value: Fraction) -> Line { Line { slope: Fraction.from_int(0), intercept: value } }

// Returns the line through two points.
pub fn Line.through(x: Fraction, y: Fraction, other_x: Fraction, other_y: Fraction) -> Line {
  slope = other_y.sub(y).div(other_x.sub(x)) else panic("the points differ in x")
  Line { slope, intercept: y.sub(slope.mul(x)) }
}

pub spec fn height_at(line: Line, x: Fraction) -> Number {
  Number.of(line.slope).times(Number.of(x)).plus(Number.of(line.intercept))
}

pub fn Line.value_at(self, x: Fraction) -> Fraction {
  claim Number.of(result).equals(height_at(self, x))

  product = @slope.mul(x)
  value = product.add(@intercept)
  spec sum = Number.of(product).plus(Number.of(@intercept))
  proof equals_chains(Number.of(value), sum, height_at(self, x))
  value
}

pub fn Line.negated(self) -> Line { Line { slope: @slope.neg(), intercept: @intercept.neg() } }

// Returns the x at which two lines meet, or none if they have the same slope.
pub fn Line.crossing(self, other: Line) -> Fraction? {
  other.intercept.sub(@intercept).div(@slope.sub(other.slope))
}

// Writes the line as a formula in `name` that rules can have, such as "0.9 * cart + 4.99".
pub fn Line.describe(self, name: Str) -> Text {
  if @slope.numerator.is_zero() { return "{@intercept}" }
  term = if @slope == Fraction.from_int(1) {
    "{name}"
  } else if @slope == Fraction.from_int(-1) {
    "-{name}"
  } else {
    "{@slope} * {name}"
  }

  if @intercept.numerator.is_zero() { return term }
  if @intercept.numerator.negative {
    "{term} - {@intercept.neg()}"
  } else {
    "{term} + {@intercept}"
  }
}
