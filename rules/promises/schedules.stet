// What a caller is promised of a schedule's pieces.

import ../../math/fraction { Fraction }
import ../../math/linear { Point }
import ../../math/number { Number }
import ../../math/places { ends_fit }
import ../../math/range { Range }
import ../answer { Kind, Piece }
import ../meaning { is_outcome, value_of }
import ../model { Combination, Model }

// No end has more than these places, and the pieces divide the numbers of the whole that don't.
pub spec fn divide_in_places(pieces: [Piece], whole: Range, places: Size) -> Bool {
  (every piece in pieces { ends_fit(piece.range, places) }) and every number: Number {
    if number.has_places(places) {
      number.is_in(whole) == (any piece in pieces { number.is_in(piece.range) })
        and every later in 0..pieces.size {
          every at in 0..later {
            not (number.is_in(pieces[at].range) and number.is_in(pieces[later].range))
          }
        }
    }
  }
}

pub spec fn gaps_among(pieces: [Piece]) -> [Range] {
  pieces.filter(piece => piece.kind is :no_outcome).map(piece => piece.range)
}

// Nothing is consistent at a value with these places that's in a piece with no outcome.
pub spec fn have_true_gaps_in_places(
  pieces: [Piece],
  model: Model,
  input: Str,
  others: [(Str, Fraction)],
  places: Size,
) -> Bool {
  every piece in pieces {
    every combination: Combination {
      every point: Point {
        if piece.kind is :no_outcome
            and is_outcome(model, others, combination, point)
            and value_of(model, input, point).has_places(places) {
          not value_of(model, input, point).is_in(piece.range)
        }
      }
    }
  }
}

// At each number with these places, a piece has the kind and the rows that an exact one has there.
pub spec fn keep_choices(pieces: [Piece], exact: [Piece], places: Size) -> Bool {
  every piece in pieces {
    every number: Number {
      if number.has_places(places) and number.is_in(piece.range) {
        any source in exact {
          number.is_in(source.range) and choose_alike(piece.kind, source.kind)
        }
      }
    }
  }
}

// The kinds differ in nothing but their formulas.
pub spec fn choose_alike(a: Kind, b: Kind) -> Bool {
  match (a, b) {
    (:only(ours), :only(theirs)) | (:preferred(ours), :preferred(theirs)) =>
      ours.rows == theirs.rows
    else => a == b
  }
}
