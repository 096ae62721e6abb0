// What a caller is promised of a schedule's pieces.

import ../../math/fraction { Fraction }
import ../../math/line { Line, height_at }
import ../../math/linear { Point }
import ../../math/number { Number }
import ../../math/places { ends_fit }
import ../../math/range { Range }
import ../answer { Kind, Piece, Rows, Values }
import ../meaning { has_inputs, is_adjusted, is_outcome, value_of }
import ../model { Combination, Model }
import ./naming { names_rows, shows_some_values }

// No end has more than these places, and the pieces divide the numbers of the whole that don't.
pub spec fn divide_in_places(pieces: [Piece], whole: Range, places: Size) -> Bool {
  (every piece in pieces { ends_fit(piece.range, places) }) and every number: Number {
    if number.has_places(places) {
      number.is_in(whole) == (any piece in pieces { number.is_in(piece.range) })
        and every later in 0..pieces.size {
          every at in 0..later {
            not (number.is_in(pieces[at].range) and number.is_in(pieces[later].range))
          }
        }
    }
  }
}

pub spec fn gaps_among(pieces: [Piece]) -> [Range] {
  pieces.filter(piece => piece.kind is :no_outcome).map(piece => piece.range)
}

// Nothing is consistent at a value with these places that's in a piece with no outcome.
pub spec fn have_true_gaps_in_places(
  pieces: [Piece],
  model: Model,
  input: Str,
  others: [(Str, Fraction)],
  places: Size,
) -> Bool {
  every piece in pieces {
    every combination: Combination {
      every point: Point {
        if piece.kind is :no_outcome
            and is_outcome(model, others, combination, point)
            and value_of(model, input, point).has_places(places) {
          not value_of(model, input, point).is_in(piece.range)
        }
      }
    }
  }
}

// At each number with these places, a piece has the kind and the rows that an exact one has there.
pub spec fn keep_choices(pieces: [Piece], exact: [Piece], places: Size) -> Bool {
  every piece in pieces {
    every number: Number {
      if number.has_places(places) and number.is_in(piece.range) {
        any source in exact {
          number.is_in(source.range) and choose_alike(piece.kind, source.kind)
        }
      }
    }
  }
}

// The kinds differ in nothing but their formulas.
pub spec fn choose_alike(a: Kind, b: Kind) -> Bool {
  match (a, b) {
    (:only(ours), :only(theirs)) | (:preferred(ours), :preferred(theirs)) =>
      ours.rows == theirs.rows
    else => a == b
  }
}

pub spec fn have_true_jumps(pieces: [Piece]) -> Bool {
  every at, piece in pieces {
    if at == 0 {
      piece.jumps.size == 0
    } else {
      are_true_jumps(piece.jumps, pieces[at - 1], piece, Values())
    }
  }
}

// With places, a jump after a piece of one value can be from what that piece's rows come to.
pub spec fn have_true_jumps_in_places(
  pieces: [Piece],
  model: Model,
  input: Str,
  others: [(Str, Fraction)],
) -> Bool {
  every at, piece in pieces {
    if at == 0 {
      piece.jumps.size == 0
    } else {
      any continued: Values {
        are_true_jumps(piece.jumps, pieces[at - 1], piece, continued)
          and are_continued(continued, pieces[at - 1], piece, model, input, others)
      }
    }
  }
}

// Only a settled piece that follows another has jumps. They're measured where it starts, from a
// quantity's `continued` value or else its earlier formula. There's one unless that comes to 0.
pub spec fn are_true_jumps(jumps: Values, earlier: Piece, later: Piece, continued: Values) -> Bool {
  :only(before) | :preferred(before) = earlier.kind else return jumps.size == 0
  :only(after) | :preferred(after) = later.kind else return jumps.size == 0
  :including(start) | :excluding(start) = later.range.low else return false
  (every name, _ in jumps { after.formulas.has(name) }) and every name, formula in after.formulas {
    before.formulas.get(name) is some(former)
      and is_jump(
        jumps.get(name),
        origin(continued.get(name), former, start),
        height_at(formula, start),
      )
  }
}

pub spec fn origin(continued: Fraction?, former: Line, start: Fraction) -> Number {
  if continued is some(value) { Number.of(value) } else { height_at(former, start) }
}

// If there are any values, the earlier piece has one value, and its rows come to these where the
// later one starts.
pub spec fn are_continued(
  values: Values,
  earlier: Piece,
  later: Piece,
  model: Model,
  input: Str,
  others: [(Str, Fraction)],
) -> Bool {
  values.size == 0
    or (earlier.range.is_single()
      and earlier.kind is :only(before) | :preferred(before)
      and later.range.low is :including(start) | :excluding(start)
      and are_forced(values, model, before.rows, others + [(input, start)]))
}

// If there are any values, the rows' adjustments lead to them and to no others, conditions aside.
pub spec fn are_forced(
  values: Values,
  model: Model,
  rows: Rows,
  inputs: [(Str, Fraction)],
) -> Bool {
  values.size == 0 or any combination: Combination {
    names_rows(rows, model, combination)
      and (any point: Point {
        has_inputs(model, inputs, point) and is_adjusted(model, combination, point)
      })
      and every point: Point {
        if has_inputs(model, inputs, point) and is_adjusted(model, combination, point) {
          shows_some_values(values, model, point)
        }
      }
  }
}

pub spec fn is_jump(shown: Fraction?, from: Number, to: Number) -> Bool {
  jump = shown else return from.equals(to)
  jump.top() != 0 and from.plus(Number.of(jump)).equals(to)
}
