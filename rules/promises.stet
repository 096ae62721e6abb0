// What a caller is promised of an answer, for the claims on `Rules`.

import ../math/fraction { Fraction }
import ../math/line { Line, height_at }
import ../math/linear { Point }
import ../math/number { Number }
import ../math/places { ends_fit }
import ../math/range { Range }
import ./answer {
  Answer, Broken, Choice, Count, Kind, Outcome, Piece, Settled, Reason, Rejection, RowCondition,
  Rows, Stretch, Values, Verdict,
}
import ./meaning {
  Candidate, PlacedCondition, adds_up, beats, conditions_of, has_inputs, is_adjusted, is_outcome,
  picks_from, ties, value_of,
}
import ./model { Combination, Model, ParsedQuantity }

// Each of these meets every condition of its own rows, after all of their adjustments.
pub spec fn are_true_outcomes(shown: [Outcome], model: Model, inputs: [(Str, Fraction)]) -> Bool {
  every outcome in shown {
    any combination: Combination {
      any point: Point {
        is_outcome(model, inputs, combination, point)
          and names_rows(outcome.rows, model, combination)
          and shows_values(outcome.values, model, point)
      }
    }
  }
}

// Whatever is consistent is disclosed, and the verdict is `one` only if nothing else is.
pub spec fn hides_nothing(verdict: Verdict, model: Model, inputs: [(Str, Fraction)]) -> Bool {
  (if verdict is :one(only) { only.leeway.is_empty() }) and every combination: Combination {
    every point: Point {
      if is_outcome(model, inputs, combination, point) {
        any outcome in verdict.disclosed() { discloses(outcome, model, combination, point) }
      }
    }
  }
}

// The outcome has these rows, and each quantity's value is the one shown, or is in its leeway.
pub spec fn discloses(outcome: Outcome, model: Model, combination: [Size], point: Point) -> Bool {
  names_rows(outcome.rows, model, combination) and every quantity in model.quantities {
    if outcome.leeway.get(quantity.name) is some(range) {
      point.exact(quantity.column).is_in(range)
    } else {
      shows_value(outcome.values, quantity, point)
    }
  }
}

// Only the declared preferences choose, and they don't if the best outcomes tie.
pub spec fn is_fair(choice: Choice, model: Model, inputs: [(Str, Fraction)]) -> Bool {
  (choice is :no_preference) == (model.preferences.size == 0) and match choice {
    :preferred(chosen) => chosen.leeway.is_empty() and are_the_best([chosen], model, inputs)
    :tied(tied) => tied.size > 0 and are_the_best(tied, model, inputs)
    :no_preference | :no_best => true
  }
}

// Several outcomes, or a tie, are only reported with more than one to show. And the preferences
// only find no best if some rows fit a whole range of values.
pub spec fn has_grounds(verdict: Verdict) -> Bool {
  :several(outcomes, choice) = verdict else return true
  are_several(outcomes) and match choice {
    :tied(tied) => are_several(tied)
    :no_best => have_leeway(outcomes)
    :preferred(_) | :no_preference => true
  }
}

pub spec fn are_several(outcomes: [Outcome]) -> Bool { outcomes.size > 1 or have_leeway(outcomes) }

spec fn have_leeway(outcomes: [Outcome]) -> Bool {
  any outcome in outcomes { not outcome.leeway.is_empty() }
}

pub spec fn are_the_best(best: [Outcome], model: Model, inputs: [(Str, Fraction)]) -> Bool {
  every outcome in best {
    any winner: Candidate { wins(winner, outcome, best, model, inputs) }
  }
}

// The winner is a true outcome, as shown. It beats every other, apart from those of the best that
// tie with it.
pub spec fn wins(
  winner: Candidate,
  shown: Outcome,
  best: [Outcome],
  model: Model,
  inputs: [(Str, Fraction)],
) -> Bool {
  is_outcome(model, inputs, winner.combination, winner.point)
    and names_rows(shown.rows, model, winner.combination)
    and shows_values(shown.values, model, winner.point)
    and every rival: Candidate {
      if is_outcome(model, inputs, rival.combination, rival.point)
          and not beats(model.preferences, winner, rival) {
        ties(model.preferences, winner, rival)
          and any other in best { discloses(other, model, rival.combination, rival.point) }
      }
    }
}

// Each combination of rows is either an outcome or a rejection.
pub spec fn accounts_for_all(answer: Answer, model: Model) -> Bool {
  every combination: Combination {
    if picks_from(model.tables, combination) {
      (any outcome in answer.verdict.disclosed() { names_rows(outcome.rows, model, combination) })
        or any rejection in answer.rejections { names_rows(rejection.rows, model, combination) }
    }
  }
}

// Each of these has no consistent values, and gives a true reason.
pub spec fn are_true_rejections(
  rejections: [Rejection],
  model: Model,
  inputs: [(Str, Fraction)],
) -> Bool {
  every rejection in rejections {
    any combination: Combination {
      names_rows(rejection.rows, model, combination)
        and (every point: Point { not is_outcome(model, inputs, combination, point) })
        and is_true_reason(rejection.reason, model, inputs, combination)
    }
  }
}

pub spec fn is_true_reason(
  reason: Reason,
  model: Model,
  inputs: [(Str, Fraction)],
  combination: [Size],
) -> Bool {
  conditions = conditions_of(model.tables, combination)
  match reason {
    :breaks(values, broken) => any point: Point {
      has_inputs(model, inputs, point)
        and is_adjusted(model, combination, point)
        and shows_values(values, model, point)
        and lists_what_breaks(broken, conditions, point)
    }
    :conflict(names) => (every name in names {
      any placed in conditions { names_condition(name, placed) }
    })
      and every point: Point {
        if has_inputs(model, inputs, point) and is_adjusted(model, combination, point) {
          any name in names {
            any placed in conditions {
              names_condition(name, placed) and not placed.condition.is_true(point)
            }
          }
        }
      }
    :unsolvable(names) => every point: Point {
      if has_inputs(model, inputs, point) {
        any quantity in model.quantities {
          names.has(quantity.name) and not adds_up(quantity, model.tables, combination, point)
        }
      }
    }
  }
}

// The list has the conditions that fail at this point, and no others.
pub spec fn lists_what_breaks(
  broken: [Broken],
  conditions: [PlacedCondition],
  point: Point,
) -> Bool {
  broken.size > 0
    and (every shown in broken {
      any placed in conditions {
        not placed.condition.is_true(point) and shows_sides(shown, placed, point)
      }
    })
    and every placed in conditions {
      placed.condition.is_true(point) or any shown in broken { shows_sides(shown, placed, point) }
    }
}

pub spec fn shows_sides(shown: Broken, placed: PlacedCondition, point: Point) -> Bool {
  names_condition(shown.condition, placed)
    and Number.of(shown.left).equals(placed.condition.left.exact_at(point))
    and Number.of(shown.right).equals(placed.condition.right.exact_at(point))
}

pub spec fn names_condition(name: RowCondition, placed: PlacedCondition) -> Bool {
  name.table == placed.table and name.row == placed.row and name.text == placed.condition.text
}

// Each gap is inside the range that was asked about, and nothing is consistent anywhere in it.
pub spec fn are_true_gaps(
  gaps: [Range],
  model: Model,
  input: Str,
  others: [(Str, Fraction)],
  within: Range,
) -> Bool {
  every gap in gaps {
    (every number: Number {
      if number.is_in(gap) { number.is_in(within) }
    })
      and every combination: Combination {
        every point: Point {
          if is_outcome(model, others, combination, point) {
            not value_of(model, input, point).is_in(gap)
          }
        }
      }
  }
}

// Each number of the whole is in exactly one of the parts, and no other number is in any.
pub spec fn divide(parts: [Range], whole: Range) -> Bool {
  every number: Number {
    number.is_in(whole) == (any part in parts { number.is_in(part) })
      and every later in 0..parts.size {
        every at in 0..later { not (number.is_in(parts[at]) and number.is_in(parts[later])) }
      }
  }
}

// No end has more than these places, and the pieces divide the numbers of the whole that don't.
pub spec fn divide_in_places(pieces: [Piece], whole: Range, places: Size) -> Bool {
  (every piece in pieces { ends_fit(piece.range, places) }) and every number: Number {
    if number.has_places(places) {
      number.is_in(whole) == (any piece in pieces { number.is_in(piece.range) })
        and every later in 0..pieces.size {
          every at in 0..later {
            not (number.is_in(pieces[at].range) and number.is_in(pieces[later].range))
          }
        }
    }
  }
}

// At each number with these places, a piece has the kind and the rows that an exact one has there.
pub spec fn keep_choices(pieces: [Piece], exact: [Piece], places: Size) -> Bool {
  every piece in pieces {
    every number: Number {
      if number.has_places(places) and number.is_in(piece.range) {
        any source in exact {
          number.is_in(source.range) and choose_alike(piece.kind, source.kind)
        }
      }
    }
  }
}

// The kinds differ in nothing but their formulas.
pub spec fn choose_alike(a: Kind, b: Kind) -> Bool {
  match (a, b) {
    (:only(ours), :only(theirs)) | (:preferred(ours), :preferred(theirs)) =>
      ours.rows == theirs.rows
    else => a == b
  }
}

// Nothing is consistent at a value with these places that's in a piece with no outcome.
pub spec fn have_true_gaps_in_places(
  pieces: [Piece],
  model: Model,
  input: Str,
  others: [(Str, Fraction)],
  places: Size,
) -> Bool {
  every piece in pieces {
    every combination: Combination {
      every point: Point {
        if piece.kind is :no_outcome
            and is_outcome(model, others, combination, point)
            and value_of(model, input, point).has_places(places) {
          not value_of(model, input, point).is_in(piece.range)
        }
      }
    }
  }
}

// Each stretch lists all the rows that are consistent anywhere in it, and counts them rightly.
pub spec fn hide_no_rows(
  stretches: [Stretch],
  model: Model,
  input: Str,
  others: [(Str, Fraction)],
) -> Bool {
  every stretch in stretches {
    suits(stretch.count, stretch.rows.size) and every combination: Combination {
      every point: Point {
        if is_outcome(model, others, combination, point)
            and value_of(model, input, point).is_in(stretch.range) {
          any rows in stretch.rows { names_rows(rows, model, combination) }
        }
      }
    }
  }
}

// One combination counts as several outcomes if it fits infinitely many values.
pub spec fn suits(count: Count, combinations: Int) -> Bool {
  match count {
    :no_outcome => combinations == 0
    :one => combinations == 1
    :several => combinations >= 1
  }
}

pub spec fn gaps_among(pieces: [Piece]) -> [Range] {
  pieces.filter(piece => piece.kind is :no_outcome).map(piece => piece.range)
}

pub spec fn have_true_jumps(pieces: [Piece]) -> Bool {
  every at, piece in pieces {
    if at == 0 {
      piece.jumps.size == 0
    } else {
      are_true_jumps(piece.jumps, pieces[at - 1], piece, Values())
    }
  }
}

// With places, a jump after a piece of one value can be from what that piece's rows come to.
pub spec fn have_true_jumps_in_places(
  pieces: [Piece],
  model: Model,
  input: Str,
  others: [(Str, Fraction)],
) -> Bool {
  every at, piece in pieces {
    if at == 0 {
      piece.jumps.size == 0
    } else {
      any continued: Values {
        are_true_jumps(piece.jumps, pieces[at - 1], piece, continued)
          and are_continued(continued, pieces[at - 1], piece, model, input, others)
      }
    }
  }
}

// Only a settled piece that follows another has jumps. They're measured where it starts, from a
// quantity's `continued` value or else its earlier formula. There's one unless that comes to 0.
pub spec fn are_true_jumps(jumps: Values, earlier: Piece, later: Piece, continued: Values) -> Bool {
  :only(before) | :preferred(before) = earlier.kind else return jumps.size == 0
  :only(after) | :preferred(after) = later.kind else return jumps.size == 0
  :including(start) | :excluding(start) = later.range.low else return false
  (every name, _ in jumps { after.formulas.has(name) }) and every name, formula in after.formulas {
    before.formulas.get(name) is some(former)
      and is_jump(
        jumps.get(name),
        origin(continued.get(name), former, start),
        height_at(formula, start),
      )
  }
}

pub spec fn origin(continued: Fraction?, former: Line, start: Fraction) -> Number {
  if continued is some(value) { Number.of(value) } else { height_at(former, start) }
}

// If there are any values, the earlier piece has one value, and its rows come to these where the
// later one starts.
pub spec fn are_continued(
  values: Values,
  earlier: Piece,
  later: Piece,
  model: Model,
  input: Str,
  others: [(Str, Fraction)],
) -> Bool {
  values.size == 0
    or (earlier.range.is_single()
      and earlier.kind is :only(before) | :preferred(before)
      and later.range.low is :including(start) | :excluding(start)
      and are_forced(values, model, before.rows, others + [(input, start)]))
}

// If there are any values, the rows' adjustments lead to them and to no others, conditions aside.
pub spec fn are_forced(
  values: Values,
  model: Model,
  rows: Rows,
  inputs: [(Str, Fraction)],
) -> Bool {
  values.size == 0 or any combination: Combination {
    names_rows(rows, model, combination)
      and (any point: Point {
        has_inputs(model, inputs, point) and is_adjusted(model, combination, point)
      })
      and every point: Point {
        if has_inputs(model, inputs, point) and is_adjusted(model, combination, point) {
          shows_some_values(values, model, point)
        }
      }
  }
}

pub spec fn is_jump(shown: Fraction?, from: Number, to: Number) -> Bool {
  jump = shown else return from.equals(to)
  jump.top() != 0 and from.plus(Number.of(jump)).equals(to)
}

pub spec fn names_rows(rows: Rows, model: Model, combination: [Size]) -> Bool {
  picks_from(model.tables, combination)
    and rows.size == model.tables.size
    and every at, table in model.tables { rows.get(table.name) == table.rows[combination[at]].name }
}

pub spec fn shows_values(values: Values, model: Model, point: Point) -> Bool {
  values.size == model.quantities.size
    and every quantity in model.quantities { shows_value(values, quantity, point) }
}

pub spec fn shows_some_values(values: Values, model: Model, point: Point) -> Bool {
  every name, value in values {
    any quantity in model.quantities {
      quantity.name == name and Number.of(value).equals(point.exact(quantity.column))
    }
  }
}

pub spec fn shows_value(values: Values, quantity: ParsedQuantity, point: Point) -> Bool {
  values.get(quantity.name) is some(value) and Number.of(value).equals(point.exact(quantity.column))
}

// The names in an answer can't stand for two combinations.
pub proof fn names_are_unambiguous(rows: Rows, model: Model, a: Combination, b: Combination) {
  require names_rows(rows, model, a), names_rows(rows, model, b)
  claim a == b
}
