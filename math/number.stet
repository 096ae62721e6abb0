// Rational numbers for claims, with the arithmetic that's taught in school. No code runs this.

import big { power }
import ./fraction { Fraction }
import ./range { Range }

// The number top / bottom, which needn't be in lowest terms.
pub spec data Number { top: Int, bottom: Int } where bottom > 0

pub spec fn Number.of(value: Fraction) -> Number {
  Number { top: value.top(), bottom: value.bottom() }
}

pub spec fn Number.equals(self, other: Number) -> Bool {
  @top * other.bottom == other.top * @bottom
}

pub spec fn Number.is_below(self, other: Number) -> Bool {
  @top * other.bottom < other.top * @bottom
}

pub spec fn Number.is_in(self, range: Range) -> Bool { range.has_ratio(@top, @bottom) }

// Says whether the number can be written with this many decimal places.
pub spec fn Number.has_places(self, places: Size) -> Bool {
  any decimal: Number { decimal.bottom == power(10, places) and @equals(decimal) }
}

// Says whether a variable can have this value, if it's limited to any `places` that are given.
pub spec fn Number.is_possible(self, places: Size?) -> Bool {
  if places is some(count) { @has_places(count) } else { true }
}

pub spec fn Number.plus(self, other: Number) -> Number {
  Number { top: @top * other.bottom + other.top * @bottom, bottom: @bottom * other.bottom }
}

pub spec fn Number.times(self, other: Number) -> Number {
  Number { top: @top * other.top, bottom: @bottom * other.bottom }
}

pub proof fn equals_chains(a: Number, b: Number, c: Number) {
  require a.equals(b)
  claim a.equals(c) == b.equals(c) and c.equals(a) == c.equals(b)
}

// Says that if a <= b <= c then a <= c, and that it's strict if either step is. That's always so.
pub spec fn are_chained(a: Number, b: Number, c: Number) -> Bool {
  claim result

  if not b.is_below(a) and not c.is_below(b) {
    not c.is_below(a) and a.is_below(c) == (a.is_below(b) or b.is_below(c))
  } else {
    true
  }
}

pub proof fn equals_compare_alike(a: Number, b: Number, c: Number) {
  require a.equals(b)
  claim a.is_below(c) == b.is_below(c) and c.is_below(a) == c.is_below(b)
}

pub proof fn equals_lie_alike(a: Number, b: Number, range: Range) {
  require a.equals(b)
  claim a.is_in(range) == b.is_in(range)
}

pub proof fn has_its_closed_end(range: Range, member: Number, end: Fraction) {
  require member.is_in(range), range.low == :including(end) or range.high == :including(end)
  claim Number.of(end).is_in(range)
}
