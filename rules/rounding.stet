// Writes a schedule for an input that has no more than some count of decimal places.

import ../math/number { Number }
import ../math/places { ends_fit, to_places }
import ../math/range { Range }
import ./answer { Kind, Piece }
import ./joining { append_piece, is_appended, keeps_kinds, one_more_is_kept, stand_for }
import ./promises/ranges { divide }
import ./promises/schedules { are_rounded, choose_alike, keep_choices, ranges_of }
import ./question { Question }
import ./runs { are_adjacent }

// Rounds the ends of the pieces, and leaves out any that has no value with these places. That can
// bring two pieces together that say the same.
pub fn in_places(take pieces: List<Piece>, question: Question, places: Size) -> List<Piece> {
  proved require are_adjacent(ranges_of(pieces))
  claim every whole: Range {
    if divide(ranges_of(old pieces), whole, none) { divide(ranges_of(result), whole, places) }
  }

  claim are_rounded(ranges_of(result), places)
  claim keep_choices(result, old pieces, places)

  var kept = List<Piece>()
  for at, piece in take pieces {
    invariant stand_for(kept, ranges_of(old pieces), at, places)

    range = to_places(piece.range, places) else continue
    spec before = kept
    spec added = range
    append_piece(edit kept, range, piece.kind, question, places)
    proof one_more_is_kept(kept, before, added, ranges_of(old pieces), at, places)
    proof choices_are_kept(kept, before, added, old pieces, at, places)
  }

  kept
}

proof fn choices_are_kept(
  after: [Piece],
  before: [Piece],
  range: Range,
  exact: [Piece],
  next: Int,
  places: Size,
) {
  require 0 <= next < exact.size, keep_choices(before, exact, places)
  require is_appended(after, before, range), keeps_kinds(after, before, exact[next].kind)
  require every number: Number {
    if number.has_places(places) and number.is_in(after[after.size - 1].range) {
      number.is_in(exact[next].range)
        or (after.size == before.size and number.is_in(before[after.size - 1].range))
    }
  }

  claim keep_choices(after, exact, places)

  prove every at, piece in after {
    every number: Number {
      if number.has_places(places) and number.is_in(piece.range) {
        any source in exact {
          number.is_in(source.range) and choose_alike(piece.kind, source.kind)
        }
      }
    }
  } by {
    if at < before.size and number.is_in(before[at].range) {
      choices_chain(piece.kind, before[at].kind)
    }
  }
}

proof fn choices_chain(a: Kind, b: Kind) {
  require choose_alike(a, b)
  claim every c: Kind { choose_alike(a, c) == choose_alike(b, c) }
}
