// Terms and lemmas for the proofs that a schedule has each value once, and keeps it when rounded.

part of scheduling

// The pieces have each number of the cells from `start` up to `end` once, and the last one ends
// there.
spec fn fill(pieces: [Piece], cells: Cells, start: Int, end: Int) -> Bool {
  are_adjacent(pieces) and every number: Number {
    (start <= cells.cell_of(number) < end) == (any piece in pieces { number.is_in(piece.range) })
      and (every later in 0..pieces.size {
        every at in 0..later {
          not (number.is_in(pieces[at].range) and number.is_in(pieces[later].range))
        }
      })
      and if pieces.last() is some(last) {
        number.is_in(Range { high: last.range.high }) == (cells.cell_of(number) < end)
          and (cells.cell_of(number) < end or number.is_in(Range { low: last.range.low }))
      }
  }
}

// Each piece starts where the one before it ends, and none ends before it starts.
spec fn are_adjacent(pieces: [Piece]) -> Bool {
  every number: Number {
    every at, piece in pieces {
      (is_past_start(number, piece) or is_before_end(number, piece))
        and if at > 0 {
          is_past_start(number, piece) != is_before_end(number, pieces[at - 1])
        }
    }
  }
}

spec fn is_past_start(number: Number, piece: Piece) -> Bool {
  number.is_in(Range { low: piece.range.low })
}

spec fn is_before_end(number: Number, piece: Piece) -> Bool {
  number.is_in(Range { high: piece.range.high })
}

// The range has become a new piece, or the last piece has grown to its end.
spec fn is_appended(after: [Piece], before: [Piece], range: Range) -> Bool {
  last = after.last() else return false
  (every at in 0..after.size - 1 { at < before.size and after[at].range == before[at].range })
    and if after.size == before.size {
      last.range == Range { low: before[before.size - 1].range.low, high: range.high }
    } else {
      after.size == before.size + 1 and last.range == range
    }
}

proof fn fill_grows(
  after: [Piece],
  before: [Piece],
  range: Range,
  cells: Cells,
  start: Int,
  cell: Int,
) {
  require start <= cell, fill(before, cells, start, cell), is_appended(after, before, range)
  require every number: Number {
    number.is_in(Range { low: range.low }) == (cells.cell_of(number) >= cell)
      and number.is_in(Range { high: range.high }) == (cells.cell_of(number) <= cell)
  }

  claim fill(after, cells, start, cell + 1)

  if after.size == before.size {
    at = before.size - 1
    prove every number: Number {
      number.is_in(after[at].range) == (number.is_in(before[at].range) or number.is_in(range))
    }
  }
}

// Appending a piece of this kind has changed no choice, and the last piece has that kind's.
spec fn keeps_kinds(after: [Piece], before: [Piece], kind: Kind) -> Bool {
  last = after.last() else return false
  choose_alike(last.kind, kind)
    and every at, piece in before { at < after.size and choose_alike(after[at].kind, piece.kind) }
}

// As far as numbers with these places go, the kept pieces have each one of the first `count` exact
// pieces once, and end where those do.
spec fn stand_for(kept: [Piece], exact: [Piece], count: Int, places: Size) -> Bool {
  0 <= count <= exact.size and every number: Number {
    if number.has_places(places) {
      (any piece in kept { number.is_in(piece.range) })
          == (any at in 0..count { number.is_in(exact[at].range) })
        and (every later in 0..kept.size {
          every at in 0..later {
            not (number.is_in(kept[at].range) and number.is_in(kept[later].range))
          }
        })
        and if kept.last() is some(last) {
          count > 0
            and is_before_end(number, last) == is_before_end(number, exact[count - 1])
            and (is_past_start(number, last) or is_before_end(number, last))
            and every piece in kept {
              if number.is_in(piece.range) { is_before_end(number, last) }
            }
        }
    }
  }
}

proof fn one_more_is_kept(
  after: [Piece],
  before: [Piece],
  range: Range,
  exact: [Piece],
  next: Int,
  places: Size,
) {
  require 0 <= next < exact.size, are_adjacent(exact)
  require stand_for(before, exact, next, places), keep_choices(before, exact, places)
  require is_appended(after, before, range), keeps_kinds(after, before, exact[next].kind)
  require every number: Number {
    if number.has_places(places) { lies_alike(number, range, exact[next].range) }
  }

  claim stand_for(after, exact, next + 1, places)
  claim keep_choices(after, exact, places)

  if after.size == before.size {
    at = before.size - 1
    prove every number: Number {
      if number.has_places(places) {
        number.is_in(after[at].range)
          == (number.is_in(before[at].range) or number.is_in(exact[next].range))
      }
    }
  }

  prove every at, piece in after {
    every number: Number {
      if number.has_places(places) and number.is_in(piece.range) {
        any source in exact {
          number.is_in(source.range) and choose_alike(piece.kind, source.kind)
        }
      }
    }
  } by {
    if at < before.size and number.is_in(before[at].range) {
      choices_chain(piece.kind, before[at].kind)
    }
  }
}

proof fn choices_chain(a: Kind, b: Kind) {
  require choose_alike(a, b)
  claim every c: Kind { choose_alike(a, c) == choose_alike(b, c) }
}
