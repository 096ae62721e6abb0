// Writes a range for a variable that has no more than some count of decimal places.

import big { Integer, is_rounded_quotient, power }
import ./fraction { Fraction, from_units }
import ./number { Number, are_chained, equals_compare_alike, equals_lie_alike }
import ./range { Bound, Range }

pub spec fn ends_fit(range: Range, places: Size) -> Bool {
  (if range.low is :including(end) | :excluding(end) { Number.of(end).has_places(places) })
    and if range.high is :including(end) | :excluding(end) { Number.of(end).has_places(places) }
}

// Each end of one range lets the number in just if that end of the other does.
pub spec fn lies_alike(number: Number, a: Range, b: Range) -> Bool {
  number.is_in(Range { low: a.low }) == number.is_in(Range { low: b.low })
    and number.is_in(Range { high: a.high }) == number.is_in(Range { high: b.high })
}

// Rounds each end and keeps its sign, or returns none if no number with these places is in the
// range. An end goes whichever way lets no such number in or out, which may not be the nearer way.
pub fn to_places(range: Range, places: Size) -> Range? {
  claim if result is some(shown) { ends_fit(shown, places) }
  claim every number: Number {
    if number.has_places(places) {
      if result is some(shown) { lies_alike(number, shown, range) } else { not number.is_in(range) }
    }
  }

  if not has_any(range, places) { return none }
  low: Bound = match range.low {
    :unbounded => :unbounded
    :including(limit) => :including(rounded(limit, places, :ceiling))
    :excluding(limit) => :excluding(rounded(limit, places, :floor))
  }

  high: Bound = match range.high {
    :unbounded => :unbounded
    :including(limit) => :including(rounded(limit, places, :floor))
    :excluding(limit) => :excluding(rounded(limit, places, :ceiling))
  }

  Range { low, high }
}

fn rounded(value: Fraction, places: Size, rounding: Round) -> Fraction {
  claim Number.of(result).has_places(places)
  claim every number: Number {
    if number.has_places(places) {
      keeps_side(number, Number.of(value), Number.of(result), rounding)
    }
  }

  units = value.in_units(places, rounding)
  found = from_units(units, places)
  spec shown = Number { top: units.value(), bottom: power(10, places) }
  prove every number: Number {
    every decimal: Number {
      if decimal.bottom == shown.bottom and number.equals(decimal) {
        keeps_side(number, Number.of(value), Number.of(found), rounding)
      }
    }
  } by {
    rounding_keeps_side(decimal, Number.of(value), shown, rounding)
    equals_compare_alike(Number.of(found), shown, number)
  }

  found
}

// Says whether some number with these places is in the range.
fn has_any(range: Range, places: Size) -> Bool {
  claim every number: Number {
    if number.has_places(places) and number.is_in(range) { result }
  }

  units = first_units(range.low, places) else return true
  first = from_units(units, places)
  spec start = Number { top: units.value(), bottom: power(10, places) }
  prove start.is_in(Range { low: range.low })
  prove every number: Number {
    every decimal: Number {
      if decimal.bottom == start.bottom and number.equals(decimal) and number.is_in(range) {
        start.is_in(range)
      }
    }
  } by {
    equals_lie_alike(number, decimal, range)
    prove decimal.top >= start.top
  }

  range.has(first)
}

// Returns the number in a range that isn't empty, or none if it has several. If there are `places`,
// only numbers with no more than those count.
pub fn only_value(range: Range, places: Size?) -> Fraction? {
  if range.is_single() { return range.low.limit() }
  count = try places
  units = try first_units(range.low, count)
  if range.has(from_units(units.add_int(1), count)) { none } else { from_units(units, count) }
}

// Returns the first number with these places that a low end lets in, in units of its last place.
fn first_units(low: Bound, places: Size) -> Integer? {
  match low {
    :unbounded => none
    :including(limit) => limit.in_units(places, :ceiling)
    :excluding(limit) => limit.in_units(places, :floor).add_int(1)
  }
}

// Rounding up doesn't change whether the number is below, nor rounding down whether it's above.
spec fn keeps_side(number: Number, exact: Number, shown: Number, rounding: Round) -> Bool {
  (if rounding == :ceiling { number.is_below(shown) == number.is_below(exact) })
    and if rounding == :floor { shown.is_below(number) == exact.is_below(number) }
}

proof fn rounding_keeps_side(decimal: Number, exact: Number, shown: Number, rounding: Round) {
  require decimal.bottom == shown.bottom
  require is_rounded_quotient(shown.top, exact.top * shown.bottom, exact.bottom, rounding)
  claim keeps_side(decimal, exact, shown, rounding)
}
