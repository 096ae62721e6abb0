// Finds how many outcomes there are at every value of one input, without sampling.
//
// The ends of the combinations' reaches are the only values at which anything changes.

part proofs/mapping

import ../math/cells { Cells, uncovered }
import ../math/linear { Point }
import ../math/number { Number, equals_lie_alike }
import ../math/range { Range }
import ./answer { Count, Stretch }
import ./meaning { picks_from }
import ./promises/maps { hide_no_rows, suits }
import ./promises/ranges { are_true_gaps, divide }
import ./question { Question, Reach, are_combinations }

// A stretch that refers to its combinations by their positions among the reaches.
data Piece { range: Range, count: Count, members: List<Size> }

pub fn map(question: Question) -> List<Stretch> {
  claim divide(result.map(stretch => stretch.range), question.within, none)
  claim hide_no_rows(result, question.model, question.input, question.others)

  reaches = question.reaches()
  find_pieces(question, reaches).map(piece => {
    rows = piece.members.map(member => question.model.row_names(reaches[member].combination))
    Stretch { range: piece.range, count: piece.count, rows }
  })
}

pub fn gaps(question: Question) -> List<Range> {
  claim are_true_gaps(
    result, question.model, question.input, question.others, question.within, none,
  )

  uncovered(question.reaches().map(reach => reach.range), question.within)
}

fn find_pieces(question: Question, reaches: [Reach]) -> List<Piece> {
  proved require are_combinations(reaches, question.model)
  claim divide(result.map(piece => piece.range), question.within, none)
  claim every piece in result { piece.is_right(reaches) }

  cells = Cells.new(reaches.map(reach => reach.range) + [question.within])
  var members = members_by_cell(cells, reaches), pieces = List<Piece>()
  (start, end) = cells.run_of(question.within)
  if end < start { return pieces }
  for cell in start..end + 1 {
    // The pieces so far are right, and cover each earlier cell once.
    invariant every piece in pieces { piece.is_right(reaches) }
    invariant fill(pieces, cells, start, cell)

    range = cells.range(cell)
    count = match members[cell][..] {
      [] => Count.no_outcome
      [only] => count_in(question, reaches[only].combination, range)
      else => Count.several
    }

    piece = Piece { range, count, members: replace(edit members[cell], []) }
    spec before = pieces
    spec added = piece
    append_piece(edit pieces, piece)
    proof fill_grows(pieces, before, added, cells, start, cell, reaches)
  }

  pieces
}

// Lists the positions of the reaches that each cell is in.
fn members_by_cell(cells: Cells, reaches: [Reach]) -> List<List<Size>> {
  claim every cell in 0..result.size { are_members_of(result[cell], cell, cells, reaches) }

  var members = List.filled(cells.count(), List<Size>())
  for member, reach in reaches {
    invariant every cell in 0..members.size {
      are_members_of(members[cell], cell, cells, reaches[..member])
    }

    (first, last) = cells.run_of(reach.range)
    for cell in first..last + 1 { members[cell].push(member) }
  }

  members
}

// Says whether one combination has one outcome or infinitely many in a cell. Its solutions form a
// convex set, so that can only change at the ends of its reach, and one value settles it.
fn count_in(question: Question, combination: [Size], cell: Range) -> Count {
  proved require picks_from(question.model.tables, combination)
  claim result != :no_outcome

  // It's settled at a true outcome in the cell, with the other inputs as the caller gave them.
  claim any point: Point {
    question.fits(combination, point)
      and point.exact(question.column).is_in(cell)
      and every other: Point {
        if result == :one
            and question.fits(combination, other)
            and other.exact(question.column).equals(point.exact(question.column)) {
          other.agrees_with(point, question.model.width())
        }
      }
  }

  value = cell.example() else panic("a cell isn't empty")
  fit = question.trial(combination).at(value)?.fit
    else panic("a combination is consistent all through its reach")
  proof equals_lie_alike(fit.point.exact(question.column), Number.of(value), cell)
  prove every other: Point {
    if other.exact(question.column).equals(fit.point.exact(question.column)) {
      other.exact(question.column).equals(Number.of(value))
    }
  }

  if fit.is_only { :one } else { :several }
}

// Joins the piece to the one before it, if they only differ in their ranges.
fn append_piece(edit pieces: List<Piece>, take piece: Piece) {
  claim is_appended(pieces, old pieces, old piece)

  if edit pieces.last() is some(last)
      and last.count == piece.count
      and last.members == piece.members {
    last.range.high = piece.range.high
  } else {
    pieces.push(piece)
  }
}
