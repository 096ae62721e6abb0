// Terms and lemmas for the proof that a map loses no outcome.

part of mapping

// Says whether these are the positions of exactly the reaches that have a number.
spec fn are_members_at(members: [Size], number: Number, reaches: [Reach]) -> Bool {
  (every member in members {
    member < reaches.size and number.is_in(reaches[member].range)
  })
    and every at in 0..reaches.size {
      if number.is_in(reaches[at].range) {
        any member in members { member == at }
      }
    }
}

spec fn are_members_of(members: [Size], cell: Int, cells: Cells, reaches: [Reach]) -> Bool {
  every number: Number {
    if cells.cell_of(number) == cell { are_members_at(members, number, reaches) }
  }
}

spec fn Piece.is_right(self, reaches: [Reach]) -> Bool {
  suits(@count, @members.size) and every number: Number {
    if number.is_in(@range) { are_members_at(@members, number, reaches) }
  }
}

// The pieces have each number of the cells from `start` up to `end` once, and the last one ends
// there.
spec fn fill(pieces: [Piece], cells: Cells, start: Int, end: Int) -> Bool {
  every number: Number {
    (start <= cells.cell_of(number) < end) == (any piece in pieces { number.is_in(piece.range) })
      and (every later in 0..pieces.size {
        every at in 0..later {
          not (number.is_in(pieces[at].range) and number.is_in(pieces[later].range))
        }
      })
      and if pieces.last() is some(last) {
        number.is_in(Range { high: last.range.high }) == (cells.cell_of(number) < end)
          and (cells.cell_of(number) < end or number.is_in(Range { low: last.range.low }))
      }
  }
}

spec fn is_appended(after: [Piece], before: [Piece], piece: Piece) -> Bool {
  after == before + [piece]
    or (before.last() is some(last)
      and last.count == piece.count
      and last.members == piece.members
      and after == before.with_item_at(before.size - 1, Piece {
        ..last,
        range: Range { low: last.range.low, high: piece.range.high },
      }))
}

proof fn fill_grows(
  after: [Piece],
  before: [Piece],
  piece: Piece,
  cells: Cells,
  start: Int,
  cell: Int,
  reaches: [Reach],
) {
  require start <= cell, fill(before, cells, start, cell), is_appended(after, before, piece)
  require piece.is_right(reaches), every earlier in before { earlier.is_right(reaches) }
  require every number: Number {
    number.is_in(Range { low: piece.range.low }) == (cells.cell_of(number) >= cell)
      and number.is_in(Range { high: piece.range.high }) == (cells.cell_of(number) <= cell)
  }

  claim fill(after, cells, start, cell + 1)
  claim every later in after { later.is_right(reaches) }

  if after.size == before.size {
    at = before.size - 1
    prove every number: Number {
      number.is_in(after[at].range) == (number.is_in(before[at].range) or number.is_in(piece.range))
    }
  }
}
