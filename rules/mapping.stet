// Finds how many outcomes there are at every value of one input, without sampling.
//
// That input is left as a variable. Each combination of rows is then consistent on one range of it,
// and the ends of those ranges are the only places where anything changes.

import ../math/cells { Cells }
import ../math/elimination { range_of }
import ../math/formula { fixed_at }
import ../math/linear { Constraint }
import ../math/range { Range }
import ./answer { Count, Stretch }
import ./judge { judge }
import ./model { Combination, Model }

// `given` fixes every input but the one in `column`.
pub data Question { given: List<Constraint>, column: Size, within: Range }

// The values of the input at which a combination is consistent.
data Reach { combination: Combination, range: Range }

// A stretch that refers to its combinations by their positions among the reaches.
data Piece { range: Range, count: Count, members: List<Size> }

pub fn map(model: Model, question: Question) -> List<Stretch> {
  reaches = find_reaches(model, question)
  find_pieces(model, question, reaches).map(piece => {
    rows = piece.members.map(member => model.row_names(reaches[member].combination))
    Stretch { range: piece.range, count: piece.count, rows }
  })
}

pub fn gaps(model: Model, question: Question) -> List<Range> {
  pieces = find_pieces(model, question, find_reaches(model, question))
  pieces.filter(piece => piece.count == :no_outcome).map(piece => piece.range)
}

fn find_reaches(model: Model, question: Question) -> List<Reach> {
  model.combinations().filter_map(combination => {
    system = model.demands(combination, question.given).all()
    range = try range_of(system, model.width(), question.column)
    Reach { combination, range: range.intersection(question.within) }
  })
}

fn find_pieces(model: Model, question: Question, reaches: [Reach]) -> List<Piece> {
  cells = Cells.new(reaches.map(reach => reach.range) + [question.within])
  var members = List.filled(cells.count(), List<Size>())
  for member, reach in reaches {
    (first, last) = cells.run_of(reach.range)
    for cell in first..=last { members[cell].push(member) }
  }

  var pieces = List<Piece>()
  (start, end) = cells.run_of(question.within)
  for cell in start..=end {
    range = cells.range(cell)
    count = match members[cell][..] {
      [] => Count.no_outcome
      [only] => count_in(model, question, reaches[only].combination, range)
      else => Count.several
    }

    append_piece(edit pieces, Piece { range, count, members: replace(edit members[cell], []) })
  }

  pieces
}

// Says whether one combination has one outcome or infinitely many in a cell. Its solutions form a
// convex set, so that can only change at the ends of its reach, and one value settles it.
fn count_in(model: Model, question: Question, combination: [Size], cell: Range) -> Count {
  value = cell.example() else panic("a cell isn't empty")
  given = question.given + [fixed_at(model.width(), question.column, value)]
  :fits(fit) = judge(model.demands(combination, given))
    else panic("a combination is consistent all through its reach")
  if fit.is_only { :one } else { :several }
}

// Joins the piece to the one before it, if they only differ in their ranges.
fn append_piece(edit pieces: List<Piece>, take piece: Piece) {
  if edit pieces.last() is some(last)
      and last.count == piece.count
      and last.members == piece.members {
    last.range.high = piece.range.high
  } else {
    pieces.push(piece)
  }
}
