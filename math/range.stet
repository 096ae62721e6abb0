// Ranges of exact numbers, whose ends may be open, closed or missing.

import ./fraction { Fraction }
import ./number { Number, are_chained, equals_chains, equals_compare_alike }

pub type Bound = unbounded | including(Fraction) | excluding(Fraction)

// `Range {}` has every number.
pub data Range { low: Bound = :unbounded, high: Bound = :unbounded }

// Says whether the range has top / bottom, for a bottom that's above 0.
pub spec fn Range.has_ratio(self, top: Int, bottom: Int) -> Bool {
  is_above_low = match @low {
    :unbounded => true
    :including(low) => low.top() * bottom <= top * low.bottom()
    :excluding(low) => low.top() * bottom < top * low.bottom()
  }

  is_below_high = match @high {
    :unbounded => true
    :including(high) => top * high.bottom() <= high.top() * bottom
    :excluding(high) => top * high.bottom() < high.top() * bottom
  }

  is_above_low and is_below_high
}

pub fn Bound.limit(self) -> read Fraction? {
  match self {
    :unbounded => none
    :including(limit) | :excluding(limit) => limit
  }
}

// Returns the range from `low` to `high`, with both in it.
pub fn Range.between(low: Fraction, high: Fraction) -> Range {
  Range { low: :including(low), high: :including(high) }
}

// The direction in which a bound lets numbers lie.
type Side = above | below

// Returns 1 if `value` is on that side of `limit`, 0 if it's at it, and otherwise -1.
fn Side.compare(self, value: Fraction, limit: Fraction) -> Int {
  match self {
    :above => value.compare(limit)
    :below => limit.compare(value)
  }
}

spec fn Bound.admits(self, side: Side, number: Number) -> Bool {
  if side == :above {
    number.is_in(Range { low: self })
  } else {
    number.is_in(Range { high: self })
  }
}

fn Bound.allows(self, side: Side, value: Fraction) -> Bool {
  match self {
    :unbounded => true
    :including(limit) => side.compare(value, limit) >= 0
    :excluding(limit) => side.compare(value, limit) > 0
  }
}

fn Bound.tighter(self, side: Side, other: Bound) -> Bound {
  claim result == self or result == other
  claim every number: Number {
    result.admits(side, number) == (@admits(side, number) and other.admits(side, number))
  }

  proof bounds_nest(self, other)
  limit = other.limit() else return self
  if @allows(side, limit) { other } else { self }
}

fn Bound.looser(self, side: Side, other: Bound) -> Bound {
  claim result == self or result == other
  claim every number: Number {
    result.admits(side, number) == (@admits(side, number) or other.admits(side, number))
  }

  proof bounds_nest(self, other)
  limit = other.limit() else return other
  if @allows(side, limit) { self } else { other }
}

proof fn bounds_nest(a: Bound, b: Bound) {
  claim if a is :including(p) | :excluding(p) and b is :including(q) | :excluding(q) {
    every number: Number {
      are_chained(number, Number.of(p), Number.of(q))
        and are_chained(number, Number.of(q), Number.of(p))
        and are_chained(Number.of(p), Number.of(q), number)
        and are_chained(Number.of(q), Number.of(p), number)
    }
  }
}

pub fn Range.has(self, value: Fraction) -> Bool {
  claim result == @has_ratio(value.top(), value.bottom())

  @low.allows(:above, value) and @high.allows(:below, value)
}

pub fn Range.is_empty(self) -> Bool {
  low = @low.limit() else return false
  high = @high.limit() else return false
  not (@low.allows(:above, high) and @high.allows(:below, low))
}

pub fn Range.intersection(self, other: Range) -> Range {
  claim result.low == @low or result.low == other.low
  claim result.high == @high or result.high == other.high
  claim every number: Number {
    number.is_in(result) == (number.is_in(self) and number.is_in(other))
  }

  Range { low: @low.tighter(:above, other.low), high: @high.tighter(:below, other.high) }
}

// Returns the smallest range that covers two, if neither is empty.
pub fn Range.span(self, other: Range) -> Range {
  claim result.low == @low or result.low == other.low
  claim result.high == @high or result.high == other.high
  claim every number: Number {
    if number.is_in(self) or number.is_in(other) { number.is_in(result) }
  }

  Range { low: @low.looser(:above, other.low), high: @high.looser(:below, other.high) }
}

// Says whether the range has exactly one number.
pub fn Range.is_single(self) -> Bool {
  @low is :including(low) and @high is :including(high) and low.compare(high) == 0
}

// Returns some number in the range, or none if it's empty.
pub fn Range.example(self) -> Fraction? {
  claim if result is some(value) { Number.of(value).is_in(self) }

  if @is_empty() { return none }
  match (@low, @high) {
    (:including(end), _) | (_, :including(end)) => end
    (:excluding(low), :excluding(high)) => halfway(low, high)
    (:excluding(low), :unbounded) => low.add(Fraction.from_int(1))
    (:unbounded, :excluding(high)) => high.sub(Fraction.from_int(1))
    (:unbounded, :unbounded) => Fraction.from_int(0)
  }
}

fn halfway(low: Fraction, high: Fraction) -> Fraction {
  claim if Number.of(low).is_below(Number.of(high)) {
    Number.of(low).is_below(Number.of(result)) and Number.of(result).is_below(Number.of(high))
  }

  sum = low.add(high)
  middle = sum.div(Fraction.from_int(2)) else panic("2 isn't 0")
  spec mean = Number {
    top: low.top() * high.bottom() + high.top() * low.bottom(),
    bottom: 2 * low.bottom() * high.bottom(),
  }

  proof equals_chains(Number.of(middle), Number { top: sum.top(), bottom: 2 * sum.bottom() }, mean)
  proof equals_compare_alike(Number.of(middle), mean, Number.of(low))
  proof equals_compare_alike(Number.of(middle), mean, Number.of(high))
  middle
}

// Writes the range as a condition on `name`, such as "100 <= cart < 1000/9".
pub fn Range.describe(self, name: Str) -> Text {
  match (@low, @high) {
    (:unbounded, :unbounded) => "any {name}"
    (:including(value), _) if @is_single() => "{name} = {value}"
    (:including(low), :unbounded) => "{name} >= {low}"
    (:excluding(low), :unbounded) => "{name} > {low}"
    else => "{@low.written_before()}{name}{@high.written_after()}"
  }
}

fn Bound.written_before(self) -> Text {
  match self {
    :unbounded => ""
    :including(limit) => "{limit} <= "
    :excluding(limit) => "{limit} < "
  }
}

fn Bound.written_after(self) -> Text {
  match self {
    :unbounded => ""
    :including(limit) => " <= {limit}"
    :excluding(limit) => " < {limit}"
  }
}
