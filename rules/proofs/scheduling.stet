// Terms and lemmas for the proof that a schedule has each value once.

part of scheduling

// The pieces have each number of the cells from `start` up to `end` once, and the last one ends
// there.
spec fn fill(pieces: [Piece], cells: Cells, start: Int, end: Int) -> Bool {
  every number: Number {
    (start <= cells.place_of(number) < end) == (any piece in pieces { number.is_in(piece.range) })
      and (every later in 0..pieces.size {
        every at in 0..later {
          not (number.is_in(pieces[at].range) and number.is_in(pieces[later].range))
        }
      })
      and if pieces.last() is some(last) {
        number.is_in(Range { high: last.range.high }) == (cells.place_of(number) < end)
          and (cells.place_of(number) < end or number.is_in(Range { low: last.range.low }))
      }
  }
}

// The range has become a new piece, or the last piece has grown to its end.
spec fn is_appended(after: [Piece], before: [Piece], range: Range) -> Bool {
  last = after.last() else return false
  (every at in 0..after.size - 1 { at < before.size and after[at].range == before[at].range })
    and if after.size == before.size {
      last.range == Range { low: before[before.size - 1].range.low, high: range.high }
    } else {
      after.size == before.size + 1 and last.range == range
    }
}

proof fn fill_grows(
  after: [Piece],
  before: [Piece],
  range: Range,
  cells: Cells,
  start: Int,
  cell: Int,
) {
  require start <= cell, fill(before, cells, start, cell), is_appended(after, before, range)
  require every number: Number {
    number.is_in(Range { low: range.low }) == (cells.place_of(number) >= cell)
      and number.is_in(Range { high: range.high }) == (cells.place_of(number) <= cell)
  }

  claim fill(after, cells, start, cell + 1)

  if after.size == before.size {
    at = before.size - 1
    prove every number: Number {
      number.is_in(after[at].range) == (number.is_in(before[at].range) or number.is_in(range))
    }
  }
}
