// Writes a range for a variable that has no more than some count of decimal places.

import ./fraction { Fraction, from_units }
import ./range { Bound, Range }

// Rounds each end and keeps its sign, or returns none if no number with these places is in the
// range. An end goes whichever way lets no such number in or out, which may not be the nearer way.
pub fn to_places(range: Range, places: Size) -> Range? {
  if not has_any(range, places) { return none }
  low: Bound = match range.low {
    :unbounded => :unbounded
    :including(limit) => :including(rounded(limit, places, :ceiling))
    :excluding(limit) => :excluding(rounded(limit, places, :floor))
  }

  high: Bound = match range.high {
    :unbounded => :unbounded
    :including(limit) => :including(rounded(limit, places, :floor))
    :excluding(limit) => :excluding(rounded(limit, places, :ceiling))
  }

  Range { low, high }
}

fn rounded(value: Fraction, places: Size, rounding: Round) -> Fraction {
  from_units(value.in_units(places, rounding), places)
}

// Says whether some number with these places is in the range.
fn has_any(range: Range, places: Size) -> Bool {
  first = match range.low {
    :unbounded => return true
    :including(limit) => limit.in_units(places, :ceiling)
    :excluding(limit) => limit.in_units(places, :floor).add_int(1)
  }

  range.has(from_units(first, places))
}
