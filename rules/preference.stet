// Narrows consistent combinations down to those that a preference likes best.

import ../math/elimination { range_of }
import ../math/formula { fixed_at }
import ../math/fraction { Fraction }
import ../math/linear { Point }
import ../math/number { Number, equals_compare_alike, equals_lie_alike, has_its_closed_end }
import ../math/range { Range }
import ./answer { Values }
import ./judge { Demands, Fit, judge }
import ./meaning { Candidate, favors }
import ./model { Combination, Model, ParsedPreference }
import ./promises/naming { is_value_of }

// A combination that's consistent.
pub type Match {
  pub readonly combination: Combination,
  pub readonly demands: Demands,
  pub readonly fit: Fit,
}
  claim @fit.solves(@demands)

pub fn Match.new(take combination: Combination, take demands: Demands, take fit: Fit) -> Match {
  proved require fit.solves(demands)

  Match { combination, demands, fit }
}

// Says whether these rows at this point are one of the match's outcomes.
pub spec fn Match.has(self, combination: [Size], point: Point) -> Bool {
  @combination == combination and @demands.are_met(point)
}

pub spec fn is_among(candidate: Candidate, matches: [Match]) -> Bool {
  any found in matches { found.has(candidate.combination, candidate.point) }
}

// Says whether each match has just one outcome.
pub spec fn have_no_leeway(matches: [Match]) -> Bool {
  every found in matches { found.fit.is_only }
}

// Says whether each match that's kept is all or part of one of the others.
pub spec fn are_parts_of(kept: [Match], matches: [Match]) -> Bool {
  every part in kept {
    any whole in matches {
      part.combination == whole.combination
        and part.demands.width == whole.demands.width
        and every point: Point {
          if part.demands.are_met(point) { whole.demands.are_met(point) }
        }
    }
  }
}

// Returns none if each outcome has another that's better, as when the lowest x is wanted and any
// x > 0 fits.
pub fn best(matches: [Match], preference: ParsedPreference) -> List<Match>? {
  require not matches.is_empty()
  proved require every found in matches { preference.is_within(found.demands.width) }
  claim if result is some(kept) { kept.size > 0 and are_parts_of(kept, matches) }
  claim if have_no_leeway(matches) { result is some(kept) and have_no_leeway(kept) }

  // What's kept ties, and is better than all that isn't.
  claim if result is some(kept) {
    every winner: Candidate {
      every rival: Candidate {
        if is_among(winner, kept) and is_among(rival, matches) {
          not favors(preference, rival, winner)
            and favors(preference, winner, rival) == not is_among(rival, kept)
        }
      }
    }
  }

  match preference {
    :lowest(column) => furthest(matches, column, :down)
    :highest(column) => furthest(matches, column, :up)
    :earliest(table) => {
      first = matches.map(found => found.combination[table]).min() else panic("there's a match")
      matches.filter(found => found.combination[table] == first)
    }
  }
}

// Returns the values that a variable has in this combination's outcomes.
pub fn Match.range(self, column: Size) -> Range {
  claim every point: Point {
    if column < @demands.width and @demands.are_met(point) { point.exact(column).is_in(result) }
  }

  claim if @fit.is_only { result.low is :including(_) and result.high == result.low }

  if not @fit.is_only {
    return range_of(@demands.all(), @demands.width, column) else panic("a match has a solution")
  }

  value = @fit.point.value(column)
  Range.between(value, value)
}

// Returns the quantities that have just one value in this combination's outcomes.
pub fn Match.values_without_leeway(self, model: Model) -> Values {
  claim every point: Point {
    if @demands.width == model.width() and @demands.are_met(point) {
      every name, value in result { is_value_of(value, name, model, point) }
    }
  }

  var values = Values()
  for quantity in model.quantities {
    range = @range(quantity.column)
    if range.is_single() and range.low.limit() is some(value) { values[quantity.name] = value }
  }

  values
}

type Direction = down | up

spec fn Direction.puts_ahead(self, a: Number, b: Number) -> Bool {
  if self == :down { a.is_below(b) } else { b.is_below(a) }
}

// Keeps the outcomes in which a variable goes furthest in one direction.
fn furthest(matches: [Match], column: Size, direction: Direction) -> List<Match>? {
  proved require every found in matches { column < found.demands.width }
  claim if result is some(kept) { kept.size > 0 and are_parts_of(kept, matches) }
  claim if have_no_leeway(matches) { result is some(kept) and have_no_leeway(kept) }
  claim if result is some(kept) {
    every winner: Candidate {
      every rival: Candidate {
        if is_among(winner, kept) and is_among(rival, matches) {
          not direction.puts_ahead(rival.point.exact(column), winner.point.exact(column))
            and direction.puts_ahead(winner.point.exact(column), rival.point.exact(column))
              == not is_among(rival, kept)
        }
      }
    }
  }

  ranges = matches.map(found => found.range(column))
  all = span(ranges)
  end = if direction == :down { all.low } else { all.high }
  :including(value) = end else return none
  prove every at in 0..matches.size { matches[at].fit.point.exact(column).is_in(ranges[at]) }
  prove every at in 0..matches.size {
    if ranges[at].low == :including(value) or ranges[at].high == :including(value) {
      Number.of(value).is_in(ranges[at])
    }
  } by {
    has_its_closed_end(ranges[at], matches[at].fit.point.exact(column), value)
  }

  var kept = List<Match>()
  for at, found in matches {
    invariant if have_no_leeway(matches) { have_no_leeway(kept) }
    invariant kept.size > 0 or every range in ranges[..at] { not Number.of(value).is_in(range) }
    invariant every candidate: Candidate {
      is_among(candidate, kept)
        == (is_among(candidate, matches[..at])
          and candidate.point.exact(column).equals(Number.of(value)))
    }

    prove every point: Point {
      if found.demands.are_met(point) and point.exact(column).equals(Number.of(value)) {
        Number.of(value).is_in(ranges[at])
      }
    } by {
      equals_lie_alike(point.exact(column), Number.of(value), ranges[at])
    }

    if not ranges[at].has(value) { continue }
    kept.push(if found.fit.is_only { found } else { found.narrowed(column, value) })
  }

  prove every rival: Candidate {
    if is_among(rival, matches) { rival.point.exact(column).is_in(all) }
  }

  prove every winner: Candidate {
    every rival: Candidate {
      if winner.point.exact(column).equals(Number.of(value)) {
        winner.point.exact(column).is_below(rival.point.exact(column))
            == Number.of(value).is_below(rival.point.exact(column))
          and rival.point.exact(column).is_below(winner.point.exact(column))
            == rival.point.exact(column).is_below(Number.of(value))
      }
    }
  } by {
    equals_compare_alike(winner.point.exact(column), Number.of(value), rival.point.exact(column))
  }

  kept
}

fn span(ranges: [Range]) -> Range {
  claim (any range in ranges { range.low == result.low })
    and any range in ranges { range.high == result.high }
  claim every range in ranges {
    every number: Number {
      if number.is_in(range) { number.is_in(result) }
    }
  }

  var all = ranges[0]
  for range in ranges[1..] { all = all.span(range) }
  all
}

// Keeps only the outcomes in which a variable has this value, so that a later preference chooses
// among just those.
fn Match.narrowed(self, column: Size, value: Fraction) -> Match {
  proved require column < @demands.width
  claim result.combination == @combination and result.demands.width == @demands.width
  claim every point: Point {
    result.demands.are_met(point)
      == (@demands.are_met(point) and point.exact(column).equals(Number.of(value)))
  }

  var demands = @demands
  demands.conditions.push(fixed_at(demands.width, column, value))
  :fits(fit) = judge(demands) else panic("each value in a variable's range has a solution")
  Match { combination: @combination, demands, fit }
}
