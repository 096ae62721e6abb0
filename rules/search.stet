// Judges every combination of rows, and puts names to what's found.

part proofs/search

import ../math/fraction { Fraction }
import ../math/linear { Point }
import ../math/range { Range }
import ./answer { Answer, Choice, InvalidInput, Outcome, Rejection, Verdict }
import ./explanation { explain, reason_is_true }
import ./judge { judge }
import ./meaning { Candidate, are_complete, beats, is_outcome, picks_from, ties }
import ./model { Model, ParsedPreference }
import ./preference { Match, are_parts_of, best, have_no_leeway, is_among }
import ./promises/naming { names_rows, shows_values }
import ./promises/solving {
  accounts_for_all, are_several, are_the_best, are_true_outcomes, are_true_rejections, discloses,
  has_grounds, hides_nothing, is_fair, wins,
}

pub fn solve(model: Model, inputs: [(Str, Fraction)]) -> Answer fails InvalidInput {
  claim succeeds == are_complete(model, inputs, none)
  claim if succeeds {
    result.verdict.disclosed().size + result.rejections.size == model.combinations().size
  }

  claim if succeeds { are_true_outcomes(result.verdict.disclosed(), model, inputs) }
  claim if succeeds {
    (result.verdict is :no_outcome) == (result.verdict.disclosed().size == 0)
  }

  claim if succeeds { hides_nothing(result.verdict, model, inputs) }
  claim if succeeds and result.verdict is :several(_, choice) { is_fair(choice, model, inputs) }
  claim if succeeds { has_grounds(result.verdict) }
  claim if succeeds { accounts_for_all(result, model) }
  claim if succeeds { are_true_rejections(result.rejections, model, inputs) }

  given = model.given(inputs)
  var matches = List<Match>(), rejections = List<Rejection>()
  combinations = model.combinations()
  for at, combination in combinations {
    invariant matches.size + rejections.size == at
    invariant every done in combinations[..at] {
      (any found in matches { found.combination == done })
        or any rejection in rejections { names_rows(rejection.rows, model, done) }
    }

    invariant every done in combinations[..at] {
      every point: Point {
        if is_outcome(model, inputs, done, point) {
          any found in matches { found.has(done, point) }
        }
      }
    }

    demands = model.demands(combination, given)

    // This carries all that `judge` claims of the constraints over to the rules.
    prove every point: Point {
      demands.are_met(point) == is_outcome(model, inputs, combination, point)
    }

    match judge(demands) {
      :fits(fit) => matches.push(Match(combination, demands, fit))
      :misfits(misfit) => {
        reason = explain(model, combination, misfit)
        proof reason_is_true(reason, misfit, demands, model, inputs, combination)
        rejections.push(Rejection { rows: model.row_names(combination), reason })
      }
    }
  }

  answer = Answer { verdict: verdict(model, matches), rejections }
  proof leaders_are_the_best(answer.verdict.favorites(), matches, model, inputs)
  answer
}

fn verdict(model: Model, matches: [Match]) -> Verdict {
  proved require every found in matches { belongs_to(found, model) }
  claim result.disclosed().size == matches.size
  claim every at in 0..matches.size { shows(result.disclosed()[at], matches[at], model) }
  claim if result is :several(_, choice) { is_best_of(choice, matches, model) }
  claim has_grounds(result)
  claim (result is :no_outcome) == (matches.size == 0)
  claim (result is :one(_)) == (matches.size == 1 and matches[0].fit.is_only)

  if matches.is_empty() { return :no_outcome }
  if is_one_outcome(matches) { return :one(outcome(model, matches[0])) }
  :several(matches.map(found => outcome(model, found)), choose(model, matches))
}

fn is_one_outcome(matches: [Match]) -> Bool { matches is [only] and only.fit.is_only }

fn choose(model: Model, matches: [Match]) -> Choice {
  proved require matches.size > 0 and every found in matches { belongs_to(found, model) }
  claim is_best_of(result, matches, model)
  claim if result is :tied(tied) { are_several(tied) }
  claim if have_no_leeway(matches) { result is not :no_best }

  if model.preferences.is_empty() { return :no_preference }
  var left = copy matches
  for at, preference in model.preferences {
    invariant left.size > 0 and are_parts_of(left, matches)
    invariant if have_no_leeway(matches) { have_no_leeway(left) }
    invariant lead(left, matches, model.preferences[..at])

    left = best(left, preference) else return :no_best
  }

  if is_one_outcome(left) { return :preferred(outcome(model, left[0])) }
  :tied(left.map(found => outcome(model, found)))
}

fn outcome(model: Model, found: Match) -> Outcome {
  claim if belongs_to(found, model) { shows(result, found, model) }

  var leeway = Map<Text, Range>()
  for at, quantity in model.quantities {
    invariant not found.fit.is_only or leeway.is_empty()
    invariant every later in model.quantities[at..] { not leeway.has(later.name) }
    invariant every done in model.quantities[..at] {
      every point: Point {
        if belongs_to(found, model) and found.demands.are_met(point) {
          if leeway.get(done.name) is some(range) {
            point.exact(done.column).is_in(range)
          } else {
            found.fit.point.exact(done.column).equals(point.exact(done.column))
          }
        }
      }
    }

    range = found.range(quantity.column)
    if not range.is_single() { leeway[quantity.name] = range }
  }

  if not found.fit.is_only and leeway.is_empty() { panic("many solutions differ in some quantity") }
  Outcome {
    rows: model.row_names(found.combination),
    values: model.values_at(found.fit.point),
    leeway,
  }
}
