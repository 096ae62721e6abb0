// Finds what some rows come to at inputs that aren't in their piece of a schedule.

import ../math/fraction { Fraction }
import ../math/linear { Constraint, Point }
import ./answer { Rows, Values }
import ./judge { Demands, judge }
import ./model { Model }
import ./preference { Match, best }
import ./promises/naming { shows_some_values }
import ./promises/schedules { are_forced }

// Sets the rows' conditions aside. A quantity is left out if circular formulas then give it many
// values, or none.
pub fn unconditional_values(model: Model, rows: Rows, inputs: [(Str, Fraction)]) -> Values {
  claim are_forced(result, model, rows, inputs)

  combination = model.combination_of(rows)
  demands = Demands { ..model.demands(combination, given(model, inputs)), conditions: [] }
  :fits(fit) = judge(demands) else return Values()
  values_without_leeway(model, Match(combination, demands, fit))
}

// The rows have to be consistent at these inputs. A quantity is left out if it still has leeway in
// the outcomes of theirs that the preferences like best.
pub fn best_values(model: Model, rows: Rows, inputs: [(Str, Fraction)]) -> Values {
  combination = model.combination_of(rows)
  demands = model.demands(combination, given(model, inputs))
  :fits(fit) = judge(demands) else panic("rows that fit at two values fit between them")
  var left: List<Match> = [Match(combination, demands, fit)]
  for preference in model.preferences { left = best(left, preference) else break }
  values_without_leeway(model, left[0])
}

fn given(model: Model, inputs: [(Str, Fraction)]) -> List<Constraint> {
  model.given(inputs) catch _ { panic("a schedule has checked its inputs") }
}

fn values_without_leeway(model: Model, found: Match) -> Values {
  proved require found.demands.width == model.width()
  claim every point: Point {
    if found.demands.are_met(point) { shows_some_values(result, model, point) }
  }

  var values = Values()
  for quantity in model.quantities {
    range = found.range(quantity.column)
    if range.is_single() and range.low.limit() is some(value) { values[quantity.name] = value }
  }

  values
}
