// What a caller is promised of an answer, for the claims on `Rules`.

import ../math/fraction { Fraction }
import ../math/linear { Point }
import ../math/number { Number }
import ./answer { Outcome, Rows, Values, Verdict }
import ./meaning { is_outcome, picks_from }
import ./model { Combination, Model, ParsedQuantity }

// Each of these meets every condition of its own rows, after all of their adjustments.
pub spec fn are_true_outcomes(shown: [Outcome], model: Model, inputs: [(Str, Fraction)]) -> Bool {
  every outcome in shown {
    any combination: Combination {
      any point: Point {
        is_outcome(model, inputs, combination, point)
          and names_rows(outcome.rows, model, combination)
          and shows_values(outcome.values, model, point)
      }
    }
  }
}

// Whatever is consistent is disclosed, and the verdict is `one` only if nothing else is.
pub spec fn hides_nothing(verdict: Verdict, model: Model, inputs: [(Str, Fraction)]) -> Bool {
  (if verdict is :one(only) { only.leeway.is_empty() }) and every combination: Combination {
    every point: Point {
      if is_outcome(model, inputs, combination, point) {
        any outcome in verdict.disclosed() { discloses(outcome, model, combination, point) }
      }
    }
  }
}

// The outcome has these rows, and each quantity's value is the one shown, or is in its leeway.
pub spec fn discloses(outcome: Outcome, model: Model, combination: [Size], point: Point) -> Bool {
  names_rows(outcome.rows, model, combination) and every quantity in model.quantities {
    if outcome.leeway.get(quantity.name) is some(range) {
      point.exact(quantity.column).is_in(range)
    } else {
      shows_value(outcome.values, quantity, point)
    }
  }
}

pub spec fn names_rows(rows: Rows, model: Model, combination: [Size]) -> Bool {
  picks_from(model.tables, combination)
    and rows.size == model.tables.size
    and every at, table in model.tables { rows.get(table.name) == table.rows[combination[at]].name }
}

pub spec fn shows_values(values: Values, model: Model, point: Point) -> Bool {
  values.size == model.quantities.size
    and every quantity in model.quantities { shows_value(values, quantity, point) }
}

pub spec fn shows_value(values: Values, quantity: ParsedQuantity, point: Point) -> Bool {
  values.get(quantity.name) is some(value) and Number.of(value).equals(point.exact(quantity.column))
}

// The names in an answer can't stand for two combinations.
pub proof fn names_are_unambiguous(rows: Rows, model: Model, a: Combination, b: Combination) {
  require names_rows(rows, model, a), names_rows(rows, model, b)
  claim a == b
}
