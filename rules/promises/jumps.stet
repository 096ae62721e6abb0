// What a caller is promised of the jumps in a schedule.

import ../../math/fraction { Fraction }
import ../../math/line { height_at }
import ../../math/linear { Point }
import ../../math/number { Number }
import ../../math/range { Range }
import ../answer { Piece, Rows, Settled, Values }
import ../meaning { has_inputs, is_adjusted, value_of }
import ../model { Combination, Model }
import ./naming { is_value_of, names_rows }

// Only a settled piece that follows another has jumps, and they're measured where it starts.
pub spec fn have_true_jumps(
  pieces: [Piece],
  model: Model,
  input: Str,
  others: [(Str, Fraction)],
) -> Bool {
  every at, piece in pieces {
    if at == 0 {
      piece.jumps.size == 0
    } else {
      are_true_jumps(piece.jumps, pieces[at - 1], piece, model, input, others)
    }
  }
}

pub spec fn are_true_jumps(
  jumps: Values,
  earlier: Piece,
  later: Piece,
  model: Model,
  input: Str,
  others: [(Str, Fraction)],
) -> Bool {
  :only(before) | :preferred(before) = earlier.kind else return jumps.size == 0
  :only(after) | :preferred(after) = later.kind else return jumps.size == 0
  :including(start) | :excluding(start) = later.range.low else return false
  any baselines: Values {
    are_baselines(baselines, before, earlier.range, start, model, input, others)
      and are_jumps_from(jumps, baselines, after, start)
  }
}

// Each quantity's jump is its formula minus its baseline, and is left out only if that comes to 0.
pub spec fn are_jumps_from(
  jumps: Values,
  baselines: Values,
  after: Settled,
  start: Fraction,
) -> Bool {
  (every name, _ in jumps { after.formulas.has(name) }) and every name, formula in after.formulas {
    baselines.get(name) is some(baseline)
      and is_jump(jumps.get(name), Number.of(baseline), height_at(formula, start))
  }
}

pub spec fn is_jump(shown: Fraction?, from: Number, to: Number) -> Bool {
  jump = shown else return from.equals(to)
  jump.top() != 0 and from.plus(Number.of(jump)).equals(to)
}

// A baseline is the earlier formula's value where the later piece starts. If the earlier piece has
// one value and stops short of there, it can be what that piece's rows come to instead.
pub spec fn are_baselines(
  baselines: Values,
  before: Settled,
  earlier: Range,
  start: Fraction,
  model: Model,
  input: Str,
  others: [(Str, Fraction)],
) -> Bool {
  every name, baseline in baselines {
    before.formulas.get(name) is some(formula)
      and (Number.of(baseline).equals(height_at(formula, start))
        or (earlier.is_single()
          and not ends_at(earlier, start)
          and rows_come_to(baseline, name, before.rows, start, model, input, others)))
  }
}

// Each piece ends just where the next one starts, so every baseline comes from a formula.
pub spec fn meet(pieces: [Piece]) -> Bool {
  every at in 1..pieces.size {
    if pieces[at].range.low is :including(start) | :excluding(start) {
      ends_at(pieces[at - 1].range, start)
    }
  }
}

pub spec fn ends_at(range: Range, value: Fraction) -> Bool {
  range.high is :including(end) | :excluding(end) and Number.of(end).equals(Number.of(value))
}

// With the input at x, the rows' adjustments lead the quantity to this amount and to no other,
// conditions aside.
pub spec fn rows_come_to(
  amount: Fraction,
  name: Str,
  rows: Rows,
  x: Fraction,
  model: Model,
  input: Str,
  others: [(Str, Fraction)],
) -> Bool {
  any combination: Combination {
    names_rows(rows, model, combination)
      and (any point: Point { is_adjusted_at(point, combination, x, model, input, others) })
      and every point: Point {
        if is_adjusted_at(point, combination, x, model, input, others) {
          is_value_of(amount, name, model, point)
        }
      }
  }
}

pub spec fn is_adjusted_at(
  point: Point,
  combination: [Size],
  x: Fraction,
  model: Model,
  input: Str,
  others: [(Str, Fraction)],
) -> Bool {
  has_inputs(model, others, point)
    and value_of(model, input, point).equals(Number.of(x))
    and is_adjusted(model, combination, point)
}
