// Finds how many outcomes there are at every value of one input, without sampling.
//
// That input is left as a variable. Each combination of rows is then consistent on one range of it,
// and the ends of those ranges are the only values at which anything changes.

part proofs/mapping

import ../math/cells { Cells, uncovered }
import ../math/elimination { range_of }
import ../math/formula { fixed_at }
import ../math/fraction { Fraction }
import ../math/linear { Constraint, Point, meets_all }
import ../math/number { Number, equals_lie_alike }
import ../math/range { Range }
import ./answer { Count, InvalidInput, Stretch }
import ./judge { judge }
import ./meaning { are_complete, has_inputs, is_consistent, is_input, picks_from, value_of }
import ./model { Combination, Model }
import ./promises/maps { hide_no_rows, suits }
import ./promises/ranges { are_true_gaps, divide }

// `given` fixes every input but the one in `column`.
pub data Question { given: List<Constraint>, column: Size, within: Range }

// The values of the input at which a combination is consistent.
pub data Reach { combination: Combination, range: Range }

// A stretch that refers to its combinations by their positions among the reaches.
data Piece { range: Range, count: Count, members: List<Size> }

pub fn map(model: Model, input: Str, others: [(Str, Fraction)], within: Range) -> List<Stretch>
    fails InvalidInput {
  claim succeeds == (are_complete(model, others, input) and is_input(model, input))
  claim if succeeds { divide(result.map(stretch => stretch.range), within) }
  claim if succeeds { hide_no_rows(result, model, input, others) }

  question = ask(model, input, others, within)
  reaches = find_reaches(model, question)
  find_pieces(model, question, reaches).map(piece => {
    rows = piece.members.map(member => model.row_names(reaches[member].combination))
    Stretch { range: piece.range, count: piece.count, rows }
  })
}

pub fn gaps(model: Model, input: Str, others: [(Str, Fraction)], within: Range) -> List<Range>
    fails InvalidInput {
  claim succeeds == (are_complete(model, others, input) and is_input(model, input))
  claim if succeeds { are_true_gaps(result, model, input, others, within) }

  question = ask(model, input, others, within)
  uncovered(find_reaches(model, question).map(reach => reach.range), within)
}

pub fn ask(model: Model, input: Str, others: [(Str, Fraction)], within: Range) -> Question {
  claim succeeds == (are_complete(model, others, input) and is_input(model, input))
  claim if succeeds { result.within == within and result.column < model.width() }
  claim if succeeds {
    every point: Point {
      meets_all(result.given, point) == has_inputs(model, others, point)
        and point.exact(result.column) == value_of(model, input, point)
    }
  }

  Question { column: model.input_column(input), given: model.given(others, input), within }
}

pub fn find_reaches(model: Model, question: Question) -> List<Reach> {
  claim are_combinations(result, model)
  claim every combination: Combination { is_reached(combination, result, model, question) }

  var reaches = List<Reach>()
  combinations = model.combinations()
  for at, combination in combinations {
    invariant every done in combinations[..at] { is_reached(done, reaches, model, question) }

    system = model.demands(combination, question.given).all()
    range = range_of(system, model.width(), question.column) else continue
    reaches.push(Reach { combination, range: range.intersection(question.within) })
  }

  reaches
}

fn find_pieces(model: Model, question: Question, reaches: [Reach]) -> List<Piece> {
  proved require question.column < model.width() and are_combinations(reaches, model)
  claim divide(result.map(piece => piece.range), question.within)
  claim every piece in result { piece.is_right(reaches) }

  cells = Cells.new(reaches.map(reach => reach.range) + [question.within])
  var members = members_by_cell(cells, reaches), pieces = List<Piece>()
  (start, end) = cells.run_of(question.within)
  if end < start { return pieces }
  for cell in start..end + 1 {
    // The pieces so far are right, and cover each earlier cell once.
    invariant every piece in pieces { piece.is_right(reaches) }
    invariant fill(pieces, cells, start, cell)

    range = cells.range(cell)
    count = match members[cell][..] {
      [] => Count.no_outcome
      [only] => count_in(model, question, reaches[only].combination, range)
      else => Count.several
    }

    piece = Piece { range, count, members: replace(edit members[cell], []) }
    spec before = pieces
    spec added = piece
    append_piece(edit pieces, piece)
    proof fill_grows(pieces, before, added, cells, start, cell, reaches)
  }

  pieces
}

// Lists the positions of the reaches that each cell is in.
fn members_by_cell(cells: Cells, reaches: [Reach]) -> List<List<Size>> {
  claim every cell in 0..result.size { are_members_of(result[cell], cell, cells, reaches) }

  var members = List.filled(cells.count(), List<Size>())
  for member, reach in reaches {
    invariant every cell in 0..members.size {
      are_members_of(members[cell], cell, cells, reaches[..member])
    }

    (first, last) = cells.run_of(reach.range)
    for cell in first..last + 1 { members[cell].push(member) }
  }

  members
}

// Says whether one combination has one outcome or infinitely many in a cell. Its solutions form a
// convex set, so that can only change at the ends of its reach, and one value settles it.
fn count_in(model: Model, question: Question, combination: [Size], cell: Range) -> Count {
  proved require question.column < model.width() and picks_from(model.tables, combination)
  claim result != :no_outcome

  // It's settled at a true outcome in the cell, with the other inputs as the caller gave them.
  claim any point: Point {
    question.fits(model, combination, point)
      and point.exact(question.column).is_in(cell)
      and every other: Point {
        if result == :one
            and question.fits(model, combination, other)
            and other.exact(question.column).equals(point.exact(question.column)) {
          other.agrees_with(point, model.width())
        }
      }
  }

  value = cell.example() else panic("a cell isn't empty")
  given = question.given + [fixed_at(model.width(), question.column, value)]
  :fits(fit) = judge(model.demands(combination, given))
    else panic("a combination is consistent all through its reach")
  proof equals_lie_alike(fit.point.exact(question.column), Number.of(value), cell)
  prove every other: Point {
    if other.exact(question.column).equals(fit.point.exact(question.column)) {
      other.exact(question.column).equals(Number.of(value))
    }
  }

  if fit.is_only { :one } else { :several }
}

// Joins the piece to the one before it, if they only differ in their ranges.
fn append_piece(edit pieces: List<Piece>, take piece: Piece) {
  claim is_appended(pieces, old pieces, old piece)

  if edit pieces.last() is some(last)
      and last.count == piece.count
      and last.members == piece.members {
    last.range.high = piece.range.high
  } else {
    pieces.push(piece)
  }
}
