// Exact fractions of any size.

import big { Integer }

// Always in lowest terms, so == compares values.
pub type Fraction { pub readonly numerator: Integer, pub readonly denominator: Integer }
  claim @denominator.value() > 0

Fraction is Equal

// Claims have no fractions, so they speak of a top and a bottom.
pub spec fn Fraction.top(self) -> Int { @numerator.value() }
pub spec fn Fraction.bottom(self) -> Int { @denominator.value() }

pub spec fn Fraction.equals_ratio(self, top: Int, bottom: Int) -> Bool {
  @top() * bottom == top * @bottom()
}

pub fn Fraction.from_int(n: Int) -> Fraction {
  claim result.top() == n and result.bottom() == 1

  Fraction { numerator: Integer.from_int(n), denominator: Integer.from_int(1) }
}

pub fn Fraction.from_decimal<D: Decimal>(amount: D) -> Fraction {
  ratio(Integer.from_int(amount.units), power_of_ten(D.places))
}

// Returns numerator / denominator in lowest terms.
pub fn ratio(numerator: Integer, denominator: Integer) -> Fraction {
  require not denominator.is_zero()
  claim result.equals_ratio(numerator.value(), denominator.value())

  common = numerator.magnitude.gcd(denominator.magnitude)
  divisor = Integer.from_sign_and_magnitude(denominator.negative, common)
  Fraction {
    numerator: divide_exactly(numerator, divisor),
    denominator: divide_exactly(denominator, divisor),
  }
}

pub fn divide_exactly(multiple: Integer, divisor: Integer) -> Integer {
  claim divisor.value() != 0 and result.value() * divisor.value() == multiple.value()

  division = multiple.div_rem_truncated(divisor) else panic("a common divisor isn't 0")
  if not division.remainder.is_zero() { panic("a common divisor leaves no remainder") }
  division.quotient
}

fn power_of_ten(exponent: Size) -> Integer { Integer.from_int(10).pow(exponent) }

// The opposite of `in_units`. With 2 places, a unit is a hundredth.
internal fn from_units(units: Integer, places: Size) -> Fraction {
  ratio(units, power_of_ten(places))
}

pub fn Fraction.add(self, other: Fraction) -> Fraction {
  claim result.equals_ratio(
    @top() * other.bottom() + other.top() * @bottom(),
    @bottom() * other.bottom(),
  )

  sum = @numerator.mul(other.denominator).add(other.numerator.mul(@denominator))
  ratio(sum, @denominator.mul(other.denominator))
}

pub fn Fraction.sub(self, other: Fraction) -> Fraction {
  claim result.equals_ratio(
    @top() * other.bottom() - other.top() * @bottom(),
    @bottom() * other.bottom(),
  )

  @add(other.neg())
}

pub fn Fraction.neg(self) -> Fraction {
  claim result.top() == -@top() and result.bottom() == @bottom()

  Fraction { numerator: @numerator.neg(), denominator: @denominator }
}

pub fn Fraction.mul(self, other: Fraction) -> Fraction {
  claim result.equals_ratio(@top() * other.top(), @bottom() * other.bottom())

  ratio(@numerator.mul(other.numerator), @denominator.mul(other.denominator))
}

// Returns none if `other` is 0.
pub fn Fraction.div(self, other: Fraction) -> Fraction? {
  claim (result is none) == (other.top() == 0)
  claim if result is some(quotient) {
    quotient.equals_ratio(@top() * other.bottom(), @bottom() * other.top())
  }

  if other.numerator.is_zero() { return none }
  ratio(@numerator.mul(other.denominator), @denominator.mul(other.numerator))
}

// Returns -1, 0 or 1, as this number is less than, equal to or greater than `other`.
pub fn Fraction.compare(self, other: Fraction) -> Int {
  claim result == (@top() * other.bottom() - other.top() * @bottom()).sign()

  @numerator.mul(other.denominator).compare(other.numerator.mul(@denominator))
}

// Returns none if the rounded amount doesn't fit in a D. A rounded amount may break a condition
// that the exact one meets.
pub fn Fraction.to_decimal<D: Decimal>(self, rounding: Round) -> D? {
  D.units(try @in_units(D.places, rounding).to_int())
}

// Prints the number with exactly this many digits after the point.
pub fn Fraction.to_fixed(self, places: Size, rounding: Round) -> Text {
  units = @in_units(places, rounding)
  sign = if units.negative { "-" } else { "" }
  digits = units.magnitude.decimal().pad_start(places + 1, '0')
  point = digits.size - places
  if places == 0 { "{sign}{digits}" } else { "{sign}{digits[..point]}.{digits[point..]}" }
}

internal fn Fraction.in_units(self, places: Size, rounding: Round) -> Integer {
  @numerator.mul(power_of_ten(places)).div_rounded(@denominator, rounding)
    else panic("a denominator isn't 0")
}

pub Fraction is Shown, FromText {
  // Prints the exact value: as a decimal such as 94.5 if there is one, or else as 1000/9.
  fn text(self) -> Text {
    if @denominator.to_int() == 1 { return "{@numerator}" }

    // A denominator has fewer factors of 2 or 5 than it has bits, so these places are enough.
    places = @denominator.magnitude.bit_length()
    decimal = @to_fixed(places, :down)
    if read_decimal(decimal) != self { return "{@numerator}/{@denominator}" }
    last = decimal.bytes.find_last_where(digit => digit != '0') else panic("it has a point")
    decimal[..last + 1]
  }

  // Reads a number such as 12, -0.05 or 1000/9.
  fn read(text: Str) -> Fraction? {
    (top, bottom) = text.cut('/')
    numerator = try read_decimal(top)
    if bottom is some(denominator) {
      numerator.div(try read_decimal(denominator))
    } else {
      numerator
    }
  }
}

fn read_decimal(text: Str) -> Fraction? {
  (whole, after_point) = text.cut('.')
  places = after_point else ""
  if not places.bytes.all(byte => byte.is_digit()) { return none }
  ratio(try Integer.parse_decimal("{whole}{places}", text.size), power_of_ten(places.size))
}
