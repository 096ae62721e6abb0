// What a caller is promised of the answer that solving gives.

import ../../math/fraction { Fraction }
import ../../math/linear { Point }
import ../../math/number { Number }
import ../answer { Answer, Broken, Choice, Outcome, Reason, Rejection, RowCondition, Verdict }
import ../meaning {
  Candidate, PlacedCondition, adds_up, beats, conditions_of, has_inputs, is_adjusted, is_outcome,
  picks_from, ties,
}
import ../model { Combination, Model }
import ./naming { names_rows, shows_value, shows_values }

// Each of these meets every condition of its own rows, after all of their adjustments.
pub spec fn are_true_outcomes(shown: [Outcome], model: Model, inputs: [(Str, Fraction)]) -> Bool {
  every outcome in shown {
    any combination: Combination {
      any point: Point {
        is_outcome(model, inputs, combination, point)
          and names_rows(outcome.rows, model, combination)
          and shows_values(outcome.values, model, point)
      }
    }
  }
}

// Whatever is consistent is disclosed, and the verdict is `one` only if nothing else is.
pub spec fn hides_nothing(verdict: Verdict, model: Model, inputs: [(Str, Fraction)]) -> Bool {
  (if verdict is :one(only) { only.leeway.is_empty() }) and every combination: Combination {
    every point: Point {
      if is_outcome(model, inputs, combination, point) {
        any outcome in verdict.disclosed() { discloses(outcome, model, combination, point) }
      }
    }
  }
}

// The outcome has these rows, and each quantity's value is the one shown, or is in its leeway.
pub spec fn discloses(outcome: Outcome, model: Model, combination: [Size], point: Point) -> Bool {
  names_rows(outcome.rows, model, combination) and every quantity in model.quantities {
    if outcome.leeway.get(quantity.name) is some(range) {
      point.exact(quantity.column).is_in(range)
    } else {
      shows_value(outcome.values, quantity, point)
    }
  }
}

// Only the declared preferences choose, and they don't if the best outcomes tie.
pub spec fn is_fair(choice: Choice, model: Model, inputs: [(Str, Fraction)]) -> Bool {
  (choice is :no_preference) == (model.preferences.size == 0) and match choice {
    :preferred(chosen) => chosen.leeway.is_empty() and are_the_best([chosen], model, inputs)
    :tied(tied) => tied.size > 0 and are_the_best(tied, model, inputs)
    :no_preference | :no_best => true
  }
}

// Several outcomes, or a tie, are only reported with more than one to show. And the preferences
// only find no best if some rows fit a whole range of values.
pub spec fn has_grounds(verdict: Verdict) -> Bool {
  :several(outcomes, choice) = verdict else return true
  are_several(outcomes) and match choice {
    :tied(tied) => are_several(tied)
    :no_best => have_leeway(outcomes)
    :preferred(_) | :no_preference => true
  }
}

pub spec fn are_several(outcomes: [Outcome]) -> Bool { outcomes.size > 1 or have_leeway(outcomes) }

spec fn have_leeway(outcomes: [Outcome]) -> Bool {
  any outcome in outcomes { not outcome.leeway.is_empty() }
}

pub spec fn are_the_best(best: [Outcome], model: Model, inputs: [(Str, Fraction)]) -> Bool {
  every outcome in best {
    any winner: Candidate { wins(winner, outcome, best, model, inputs) }
  }
}

// The winner is a true outcome, as shown. It beats every other, apart from those of the best that
// tie with it.
pub spec fn wins(
  winner: Candidate,
  shown: Outcome,
  best: [Outcome],
  model: Model,
  inputs: [(Str, Fraction)],
) -> Bool {
  is_outcome(model, inputs, winner.combination, winner.point)
    and names_rows(shown.rows, model, winner.combination)
    and shows_values(shown.values, model, winner.point)
    and every rival: Candidate {
      if is_outcome(model, inputs, rival.combination, rival.point)
          and not beats(model.preferences, winner, rival) {
        ties(model.preferences, winner, rival)
          and any other in best { discloses(other, model, rival.combination, rival.point) }
      }
    }
}

// Each combination of rows is either an outcome or a rejection.
pub spec fn accounts_for_all(answer: Answer, model: Model) -> Bool {
  every combination: Combination {
    if picks_from(model.tables, combination) {
      (any outcome in answer.verdict.disclosed() { names_rows(outcome.rows, model, combination) })
        or any rejection in answer.rejections { names_rows(rejection.rows, model, combination) }
    }
  }
}

// Each of these has no consistent values, and gives a true reason.
pub spec fn are_true_rejections(
  rejections: [Rejection],
  model: Model,
  inputs: [(Str, Fraction)],
) -> Bool {
  every rejection in rejections {
    any combination: Combination {
      names_rows(rejection.rows, model, combination)
        and (every point: Point { not is_outcome(model, inputs, combination, point) })
        and is_true_reason(rejection.reason, model, inputs, combination)
    }
  }
}

pub spec fn is_true_reason(
  reason: Reason,
  model: Model,
  inputs: [(Str, Fraction)],
  combination: [Size],
) -> Bool {
  conditions = conditions_of(model.tables, combination)
  match reason {
    :breaks(values, broken) => any point: Point {
      has_inputs(model, inputs, point)
        and is_adjusted(model, combination, point)
        and shows_values(values, model, point)
        and lists_what_breaks(broken, conditions, point)
    }
    :conflict(names) => (every name in names {
      any placed in conditions { names_condition(name, placed) }
    })
      and every point: Point {
        if has_inputs(model, inputs, point) and is_adjusted(model, combination, point) {
          any name in names {
            any placed in conditions {
              names_condition(name, placed) and not placed.condition.is_true(point)
            }
          }
        }
      }
    :unsolvable(names) => every point: Point {
      if has_inputs(model, inputs, point) {
        any quantity in model.quantities {
          names.has(quantity.name) and not adds_up(quantity, model.tables, combination, point)
        }
      }
    }
  }
}

// The list has the conditions that fail at this point, and no others.
pub spec fn lists_what_breaks(
  broken: [Broken],
  conditions: [PlacedCondition],
  point: Point,
) -> Bool {
  broken.size > 0
    and (every shown in broken {
      any placed in conditions {
        not placed.condition.is_true(point) and shows_sides(shown, placed, point)
      }
    })
    and every placed in conditions {
      placed.condition.is_true(point) or any shown in broken { shows_sides(shown, placed, point) }
    }
}

pub spec fn shows_sides(shown: Broken, placed: PlacedCondition, point: Point) -> Bool {
  names_condition(shown.condition, placed)
    and Number.of(shown.left).equals(placed.condition.left.exact_at(point))
    and Number.of(shown.right).equals(placed.condition.right.exact_at(point))
}

pub spec fn names_condition(name: RowCondition, placed: PlacedCondition) -> Bool {
  name.table == placed.table and name.row == placed.row and name.text == placed.condition.text
}
