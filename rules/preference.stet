// Narrows consistent combinations down to those that a preference likes best.

import ../math/elimination { range_of }
import ../math/formula { fixed_at }
import ../math/fraction { Fraction }
import ../math/linear { Point }
import ../math/number { equals_chains, Number }
import ../math/range { Bound, Range }
import ./judge { Demands, Fit, judge }
import ./model { Combination, ParsedPreference }

// A combination that's consistent.
pub type Match {
  pub readonly combination: Combination,
  pub readonly demands: Demands,
  pub readonly fit: Fit,
}
  claim @fit.solves(@demands)

pub fn Match.new(take combination: Combination, take demands: Demands, take fit: Fit) -> Match {
  proved require fit.solves(demands)

  Match { combination, demands, fit }
}

// Says whether these rows at this point are one of the match's outcomes.
pub spec fn Match.has(self, combination: [Size], point: Point) -> Bool {
  @combination == combination and @demands.are_met(point)
}

// Returns none if each outcome has another that's better, as when the lowest x is wanted and any
// x > 0 fits.
pub fn best(matches: [Match], preference: ParsedPreference) -> List<Match>? {
  require not matches.is_empty()

  match preference {
    :lowest(column) => reaching(matches, column, span(matches, column).low)
    :highest(column) => reaching(matches, column, span(matches, column).high)
    :earliest(table) => {
      first = matches.map(found => found.combination[table]).min() else panic("there's a match")
      matches.filter(found => found.combination[table] == first)
    }
  }
}

// Returns the values that a variable has in this combination's outcomes.
pub fn Match.range(self, column: Size) -> Range {
  claim every point: Point {
    if column < @demands.width and @demands.are_met(point) { point.exact(column).is_in(result) }
  }

  claim if @fit.is_only { result.low is :including(_) and result.high == result.low }

  if not @fit.is_only {
    return range_of(@demands.all(), @demands.width, column) else panic("a match has a solution")
  }

  value = @fit.point.value(column)
  prove every point: Point {
    if column < @demands.width and @demands.are_met(point) {
      Number.of(value).equals(point.exact(column))
    }
  } by {
    equals_chains(Number.of(value), @fit.point.exact(column), point.exact(column))
  }

  Range.between(value, value)
}

fn span(matches: [Match], column: Size) -> Range {
  var all = matches[0].range(column)
  for found in matches[1..] { all = all.span(found.range(column)) }
  all
}

fn reaching(matches: [Match], column: Size, end: Bound) -> List<Match>? {
  :including(value) = end else return none
  matches.filter_map(found => found.narrowed(column, value))
}

// Keeps only the outcomes in which a variable has this value, so that a later preference chooses
// among just those.
fn Match.narrowed(self, column: Size, value: Fraction) -> Match? {
  if not @range(column).has(value) { return none }
  var demands = @demands
  demands.conditions.push(fixed_at(demands.width, column, value))
  :fits(fit) = judge(demands) else panic("each value in a variable's range has a solution")
  Match { combination: @combination, demands, fit }
}
