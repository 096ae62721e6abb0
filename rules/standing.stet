// Finds what one combination of rows comes to, and how the preferences rate it, all along an input.

import ../math/cells { cells_of }
import ../math/fraction { Fraction }
import ../math/limits { Axes, Extreme, Limit, limits }
import ../math/line { Line }
import ../math/range { Range }
import ./model { Model, ParsedPreference }
import ./question { Question, Reach, Trial }

// What's true of a combination all through a cell, which is one value or a range with open ends.
pub data Standing {
  // This is false if the rows have leeway, even if the preferences take it away.
  is_only: Bool,
  // How well the combination can do by each preference in turn, where lower is better. The list
  // stops at a score that isn't reached, since later preferences aren't tried then.
  scores: List<Limit>,
  // Each quantity in the combination's best outcome, or none if it hasn't exactly one.
  formulas: List<Line>?,
}

// The outcomes of a combination that the preferences so far like best, in part of its reach.
data Narrowing { range: Range, trial: Trial, scores: List<Limit> }

// Divides a reach into cells with one standing each, in no particular order.
pub fn standings(question: Question, reach: Reach) -> List<(Range, Standing)> {
  model = question.model
  trial = question.trial(reach.combination)
  var found = List<(Range, Standing)>()
  for whole in cells_of(reach.range) {
    if only_outcome(model, trial, whole) is some(formulas) {
      scores = model.preferences.map(wish => score(wish, model, reach.combination, formulas))
      found.push((whole, Standing { is_only: true, scores, formulas }))
      continue
    }

    var parts: List<Narrowing> = [Narrowing { range: whole, trial, scores: [] }]
    for preference in model.preferences {
      parts = parts.flat_map(part => part.narrowed(preference))
    }

    for part in parts {
      for cell in cells_of(part.range) {
        formulas = only_outcome(model, part.trial, cell)
        found.push((cell, Standing { is_only: false, scores: part.scores, formulas }))
      }
    }
  }

  found
}

// Says whether some outcome is best by these scores.
pub fn are_reached(scores: [Limit]) -> Bool { scores.all(score => score is :reached(_)) }

// Returns a formula for each quantity, or none if the demands leave leeway in the cell. Their
// solutions form a convex set. So if there's just one at some value between a cell's open ends,
// there's just one at each, and they lie on a straight line.
fn only_outcome(model: Model, trial: Trial, cell: Range) -> List<Line>? {
  x = cell.example() else panic("a cell isn't empty")
  fit = (copy trial).at(x)?.fit else panic("a combination is consistent all through its reach")
  if not fit.is_only { return none }
  later = Range { low: :excluding(x), high: cell.high }.example()
    else return model.quantities.map(quantity => Line.flat(fit.point.value(quantity.column)))
  other = (copy trial).at(later)?.fit.point
    else panic("a combination is consistent all through its reach")
  model.quantities.map(quantity => {
    Line.through(x, fit.point.value(quantity.column), later, other.value(quantity.column))
  })
}

// Rates an outcome that has no leeway.
fn score(
  preference: ParsedPreference,
  model: Model,
  combination: [Size],
  formulas: [Line],
) -> Limit {
  first_column = 1 + model.inputs.size
  match preference {
    :lowest(column) => :reached(formulas[column - first_column])
    :highest(column) => :reached(formulas[column - first_column].negated())
    :earliest(table) => position_score(combination[table])
  }
}

fn position_score(row: Size) -> Limit { :reached(Line.flat(Fraction.from_int(row))) }

// Applies one more preference.
fn Narrowing.narrowed(self, preference: ParsedPreference) -> List<Narrowing> {
  if not are_reached(@scores) { return [self] }
  match preference {
    :lowest(column) => @pushed_to(:lowest, column)
    :highest(column) => @pushed_to(:highest, column)
    :earliest(table) => [
      Narrowing { ..self, scores: @scores + [position_score(@trial.combination[table])] },
    ]
  }
}

// Keeps the outcomes in which a quantity goes furthest. Where none does, they're all kept.
fn Narrowing.pushed_to(self, extreme: Extreme, column: Size) -> List<Narrowing> {
  axes = Axes { width: @trial.demands.width, x: @trial.varied, y: column }
  limits(@trial.demands.all(), axes, extreme, @range).map(((range, limit)) => {
    var part = Narrowing { ..self, range }
    part.scores.push(if extreme == :lowest { limit } else { limit.negated() })
    if limit is :reached(line) { part.trial.demands.conditions.push(axes.equation(line)) }
    part
  })
}
