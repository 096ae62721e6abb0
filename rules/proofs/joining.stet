// Terms and lemmas for the proof that joining pieces keeps each value in just one.

part of joining

// The range has become a new piece, or the last piece has grown to its end.
pub spec fn is_appended(after: [Piece], before: [Piece], range: Range) -> Bool {
  last = after.last() else return false
  (every at in 0..after.size - 1 { at < before.size and after[at].range == before[at].range })
    and if after.size == before.size {
      last.range == Range { low: before[before.size - 1].range.low, high: range.high }
    } else {
      after.size == before.size + 1 and last.range == range
    }
}

// Appending a piece of this kind has changed no choice, and the last piece has that kind's.
pub spec fn keeps_kinds(after: [Piece], before: [Piece], kind: Kind) -> Bool {
  last = after.last() else return false
  choose_alike(last.kind, kind)
    and every at, piece in before { at < after.size and choose_alike(after[at].kind, piece.kind) }
}

// As far as possible numbers go, the pieces have each one of the first `count` parts once, and end
// where those do.
pub spec fn stand_for(pieces: [Piece], parts: [Range], count: Int, places: Size?) -> Bool {
  0 <= count <= parts.size and every number: Number {
    if number.is_possible(places) {
      (any piece in pieces { number.is_in(piece.range) })
          == (any at in 0..count { number.is_in(parts[at]) })
        and (every later in 0..pieces.size {
          every at in 0..later {
            not (number.is_in(pieces[at].range) and number.is_in(pieces[later].range))
          }
        })
        and if pieces.last() is some(last) {
          count > 0
            and is_before_end(number, last.range) == is_before_end(number, parts[count - 1])
            and (is_past_start(number, last.range) or is_before_end(number, last.range))
            and every piece in pieces {
              if number.is_in(piece.range) { is_before_end(number, last.range) }
            }
        }
    }
  }
}

pub proof fn one_more_is_kept(
  after: [Piece],
  before: [Piece],
  range: Range,
  parts: [Range],
  next: Int,
  places: Size?,
) {
  require 0 <= next < parts.size, are_adjacent(parts)
  require stand_for(before, parts, next, places), is_appended(after, before, range)
  require every number: Number {
    if number.is_possible(places) { lies_alike(number, range, parts[next]) }
  }

  claim stand_for(after, parts, next + 1, places)
  claim if after.size == before.size {
    every number: Number {
      if number.is_possible(places) {
        number.is_in(after[after.size - 1].range)
          == (number.is_in(before[after.size - 1].range) or number.is_in(parts[next]))
      }
    }
  }
}
