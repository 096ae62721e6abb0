// Judges every combination of rows, and puts names to what's found.

import ../math/linear { Constraint, Point }
import ../math/range { Range }
import ./answer {
  Answer, Broken, Choice, Outcome, Reason, Rejection, RowCondition, Values, Verdict,
}
import ./judge { Misfit, judge }
import ./model { Model }
import ./preference { Match, best }
import ./syntax { Condition }

pub fn solve(model: Model, given: [Constraint]) -> Answer {
  claim result.verdict.disclosed().size + result.rejections.size == model.combinations().size

  // Each outcome comes from a point that meets all that its own rows demand.
  claim every shown in result.verdict.disclosed() {
    any found: Match { is_sound(found, model, given) and shows(shown, found, model) }
  }

  // Each consistent combination is disclosed.
  claim every combination in model.combinations() {
    every point: Point {
      if model.demands(combination, given).are_met(point) {
        any shown in result.verdict.disclosed() { shown.rows == model.row_names(combination) }
      }
    }
  }

  // If the verdict is `one`, there's no second outcome, even with the same rows.
  claim if result.verdict is :one(shown) {
    any found: Match {
      shows(shown, found, model)
        and every combination in model.combinations() {
          every point: Point {
            if model.demands(combination, given).are_met(point) {
              covers(found, combination, point, model)
            }
          }
        }
        and found.fit.is_only
    }
  }

  var matches = List<Match>(), rejections = List<Rejection>()
  combinations = model.combinations()
  for at, combination in combinations {
    invariant matches.size + rejections.size == at
    invariant every found in matches { is_sound(found, model, given) }
    invariant every done in combinations[..at] {
      every point: Point {
        if model.demands(done, given).are_met(point) {
          any found in matches { covers(found, done, point, model) }
        }
      }
    }

    demands = model.demands(combination, given)
    match judge(demands) {
      :fits(fit) => matches.push(Match { combination, demands, fit })
      :misfits(misfit) => {
        reason = explain(model, combination, misfit)
        rejections.push(Rejection { rows: model.row_names(combination), reason })
      }
    }
  }

  Answer { verdict: verdict(model, matches), rejections }
}

spec fn is_sound(found: Match, model: Model, given: [Constraint]) -> Bool {
  model.demands(found.combination, given).are_met(found.fit.point)
}

// Says whether a match accounts for this combination's being consistent at this point.
spec fn covers(found: Match, combination: [Size], point: Point, model: Model) -> Bool {
  found.combination == combination
    and (not found.fit.is_only or point.agrees_with(found.fit.point, model.width()))
}

spec fn shows(shown: Outcome, found: Match, model: Model) -> Bool {
  shown.rows == model.row_names(found.combination)
    and shown.values == values_at(model, found.fit.point)
}

fn verdict(model: Model, matches: [Match]) -> Verdict {
  claim result.disclosed().size == matches.size
  claim every at in 0..matches.size { shows(result.disclosed()[at], matches[at], model) }
  claim (result is :no_outcome) == (matches.size == 0)
  claim (result is :one(_)) == (matches.size == 1 and matches[0].fit.is_only)

  if matches.is_empty() { return :no_outcome }
  if is_one_outcome(matches) { return :one(outcome(model, matches[0])) }
  :several(matches.map(found => outcome(model, found)), choose(model, matches))
}

fn is_one_outcome(matches: [Match]) -> Bool { matches is [only] and only.fit.is_only }

fn choose(model: Model, matches: [Match]) -> Choice {
  if model.preferences.is_empty() { return :no_preference }
  var left = copy matches
  for preference in model.preferences { left = best(left, preference) else return :no_best }
  if is_one_outcome(left) { return :preferred(outcome(model, left[0])) }
  :tied(left.map(found => outcome(model, found)))
}

fn outcome(model: Model, found: Match) -> Outcome {
  claim shows(result, found, model)

  var leeway = Map<Text, Range>()
  for quantity in model.quantities {
    range = found.range(quantity.column)
    if not range.is_single() { leeway[quantity.name] = range }
  }

  Outcome {
    rows: model.row_names(found.combination),
    values: values_at(model, found.fit.point),
    leeway,
  }
}

fn values_at(model: Model, point: Point) -> Values {
  Map.of(model.quantities, quantity => (quantity.name, point.value(quantity.column)))
}

fn explain(model: Model, combination: [Size], misfit: Misfit) -> Reason {
  match misfit {
    :breaks(point, positions) => {
      broken = positions.map(position => {
        (condition, sides) = find_condition(model, combination, position)
        Broken { condition, left: sides.left.value_at(point), right: sides.right.value_at(point) }
      })

      :breaks(values_at(model, point), broken)
    }
    :conflict(positions) => :conflict(positions.map(at => find_condition(model, combination, at).0))
    :unsolvable(positions) => :unsolvable(positions.map(at => model.quantities[at].name))
  }
}

// Finds a condition by its position among all of a combination's.
fn find_condition(
  model: Model,
  combination: [Size],
  position: Size,
) -> (RowCondition, read Condition) {
  var skipped = 0
  for at, table in model.tables {
    row = table.rows[combination[at]]
    if row.conditions.get(position - skipped) is some(condition) {
      return (RowCondition { table: table.name, row: row.name, text: condition.text }, condition)
    }

    skipped += row.conditions.size
  }

  panic("a misfit refers to its own combination's conditions")
}
