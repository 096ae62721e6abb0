// Finds how many outcomes there are at every value of one input, without sampling.
//
// The ends of the combinations' reaches are the only values at which anything changes.

part proofs/mapping

import ../math/cells { Cells, uncovered }
import ../math/linear { Point }
import ../math/number { Number, equals_lie_alike }
import ../math/range { Range }
import ./answer { Count, Stretch }
import ./meaning { picks_from }
import ./promises/maps { hide_no_rows, suits }
import ./promises/ranges { are_true_gaps, divide }
import ./question { Question, Reach, are_combinations }
import ./runs { find_runs, go_on }

pub fn map(question: Question) -> List<Stretch> {
  claim divide(result.map(stretch => stretch.range), question.within, none)
  claim hide_no_rows(result, question.model, question.input, question.others)
  claim if question.reaches() returns reaches {
    every stretch in result {
      every number: Number {
        if number.is_in(stretch.range) {
          (stretch.count == :no_outcome) == every reach in reaches { not number.is_in(reach.range) }
        }
      }
    }
  }

  reaches = question.reaches()
  cells = Cells.new(reaches.map(reach => reach.range) + [question.within])
  members = members_by_cell(cells, reaches)
  counts = counts_by_cell(cells, members, question, reaches)
  goes_on = List.filled_by(cells.count(), cell => {
    cell > 0 and counts[cell - 1] == counts[cell] and members[cell - 1] == members[cell]
  })

  runs = find_runs(cells, question.within, goes_on)
  prove every run in runs {
    every number: Number {
      if number.is_in(run.range) {
        number.is_in(question.within) and are_members_at(members[run.first], number, reaches)
      }
    }
  } by {
    members_go_on(members, goes_on, run.first, cells.cell_of(number))
  }

  runs.map(run => {
    rows = members[run.first].map(member => question.model.row_names(reaches[member].combination))
    Stretch { range: run.range, count: counts[run.first], rows }
  })
}

pub fn gaps(question: Question) -> List<Range> {
  claim are_true_gaps(
    result, question.model, question.input, question.others, question.within, none,
  )

  uncovered(question.reaches().map(reach => reach.range), question.within)
}

// Lists the positions of the reaches that each cell is in.
fn members_by_cell(cells: Cells, reaches: [Reach]) -> List<List<Size>> {
  claim result.size == cells.count()
  claim every cell in 0..result.size { are_members_of(result[cell], cell, cells, reaches) }

  var members = List.filled(cells.count(), List<Size>())
  for member, reach in reaches {
    invariant every cell in 0..members.size {
      are_members_of(members[cell], cell, cells, reaches[..member])
    }

    (first, last) = cells.run_of(reach.range)
    for cell in first..last + 1 { members[cell].push(member) }
  }

  members
}

fn counts_by_cell(
  cells: Cells,
  members: [List<Size>],
  question: Question,
  reaches: [Reach],
) -> List<Count> {
  proved require are_combinations(reaches, question.model)
  claim result.size == members.size
  claim every cell, count in result { suits(count, members[cell].size) }

  var counts = List<Count>()
  for cell, consistent in members {
    counts.push(match consistent[..] {
      [] => :no_outcome
      [only] => count_in(question, reaches[only].combination, cells.range(cell))
      else => :several
    })
  }

  counts
}

// Says whether one combination has one outcome or infinitely many in a cell. Its solutions form a
// convex set, so that can only change at the ends of its reach, and one value shows which.
fn count_in(question: Question, combination: [Size], cell: Range) -> Count {
  proved require picks_from(question.model.tables, combination)
  claim result != :no_outcome

  // It's judged at a true outcome in the cell, with the other inputs as the caller gave them.
  claim any point: Point {
    question.fits(combination, point)
      and point.exact(question.column).is_in(cell)
      and every other: Point {
        if result == :one
            and question.fits(combination, other)
            and other.exact(question.column).equals(point.exact(question.column)) {
          other.agrees_with(point, question.model.width())
        }
      }
  }

  value = cell.example() else panic("a cell isn't empty")
  fit = question.trial(combination).at(value)?.fit
    else panic("a combination is consistent all through its reach")
  proof equals_lie_alike(fit.point.exact(question.column), Number.of(value), cell)
  if fit.is_only { :one } else { :several }
}
