// Finds what some rows come to at inputs that aren't in their piece of a schedule.

import ../math/fraction { Fraction }
import ../math/linear { Point }
import ./answer { Rows, Values }
import ./model { Model }
import ./preference { Match, best }
import ./promises/naming { shows_some_values }
import ./promises/schedules { are_forced }
import ./question { Question }

// Sets the rows' conditions aside. A quantity is left out if circular formulas then give it many
// values, or none.
pub fn unconditional_values(question: Question, rows: Rows, value: Fraction) -> Values {
  claim are_forced(result, question.model, rows, question.others + [(question.input, value)])

  var trial = question.trial(question.model.combination_of(rows))
  trial.demands.conditions.clear()
  found = trial.at(value) else return Values()
  values_without_leeway(question.model, found)
}

// The rows have to be consistent at this value. A quantity is left out if it still has leeway in
// the outcomes of theirs that the preferences like best.
pub fn best_values(question: Question, rows: Rows, value: Fraction) -> Values {
  model = question.model
  found = question.trial(model.combination_of(rows)).at(value)
    else panic("rows that fit at two values fit between them")
  var left: List<Match> = [found]
  for preference in model.preferences { left = best(left, preference) else break }
  values_without_leeway(model, left[0])
}

fn values_without_leeway(model: Model, found: Match) -> Values {
  proved require found.demands.width == model.width()
  claim every point: Point {
    if found.demands.are_met(point) { shows_some_values(result, model, point) }
  }

  var values = Values()
  for quantity in model.quantities {
    range = found.range(quantity.column)
    if range.is_single() and range.low.limit() is some(value) { values[quantity.name] = value }
  }

  values
}
