// Narrows consistent combinations down to those that a preference likes best.

import ../math/elimination { range_of }
import ../math/formula { fixed_at }
import ../math/fraction { Fraction }
import ../math/range { Bound, Range }
import ./judge { Demands, Fit, judge }
import ./model { Combination, ParsedPreference }

// A combination that's consistent.
pub data Match { combination: Combination, demands: Demands, fit: Fit }

// Returns none if each outcome has another that's better, as when the lowest x is wanted and any
// x > 0 fits.
pub fn best(matches: [Match], preference: ParsedPreference) -> List<Match>? {
  require not matches.is_empty()

  match preference {
    :lowest(column) => reaching(matches, column, span(matches, column).low)
    :highest(column) => reaching(matches, column, span(matches, column).high)
    :earliest(table) => {
      first = matches.map(found => found.combination[table]).min() else panic("there's a match")
      matches.filter(found => found.combination[table] == first)
    }
  }
}

// Returns the values that a variable has in this combination's outcomes.
pub fn Match.range(self, column: Size) -> Range {
  if not @fit.is_only {
    return range_of(@demands.all(), @demands.width, column) else panic("a match has a solution")
  }

  value = @fit.point.value(column)
  Range.between(value, value)
}

fn span(matches: [Match], column: Size) -> Range {
  var all = matches[0].range(column)
  for found in matches[1..] { all = all.span(found.range(column)) }
  all
}

fn reaching(matches: [Match], column: Size, end: Bound) -> List<Match>? {
  :including(value) = end else return none
  matches.filter_map(found => found.narrowed(column, value))
}

// Keeps only the outcomes in which a variable has this value, so that a later preference chooses
// among just those.
fn Match.narrowed(self, column: Size, value: Fraction) -> Match? {
  if not @range(column).has(value) { return none }
  var demands = @demands
  demands.conditions.push(fixed_at(demands.width, column, value))
  :fits(fit) = judge(demands) else panic("each value in a variable's range has a solution")
  Match { combination: @combination, demands, fit }
}
