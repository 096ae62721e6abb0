// What a caller is promised of a schedule's pieces.

import ../../math/number { Number }
import ../../math/places { ends_fit }
import ../../math/range { Range }
import ../answer { Kind, Piece }

pub spec fn ranges_of(pieces: [Piece]) -> [Range] { pieces.map(piece => piece.range) }

pub spec fn gaps_among(pieces: [Piece]) -> [Range] {
  pieces.filter(piece => piece.kind is :no_outcome).map(piece => piece.range)
}

// No end has more than these places.
pub spec fn are_rounded(ranges: [Range], places: Size) -> Bool {
  every range in ranges { ends_fit(range, places) }
}

// At each number with these places, a piece has the kind and the rows that an exact one has there.
pub spec fn keep_choices(pieces: [Piece], exact: [Piece], places: Size) -> Bool {
  every piece in pieces {
    every number: Number {
      if number.has_places(places) and number.is_in(piece.range) {
        any source in exact {
          number.is_in(source.range) and choose_alike(piece.kind, source.kind)
        }
      }
    }
  }
}

// The kinds differ in nothing but their formulas.
pub spec fn choose_alike(a: Kind, b: Kind) -> Bool {
  match (a, b) {
    (:only(ours), :only(theirs)) | (:preferred(ours), :preferred(theirs)) =>
      ours.rows == theirs.rows
    else => a == b
  }
}
