// Gathers neighboring cells that say the same, for a map or a schedule.

import ../math/cells { Cells }
import ../math/number { Number }
import ../math/range { Range }
import ./promises/ranges { divide }

// The range of one or more neighboring cells, and the first of them.
pub data Run { range: Range, first: Size }

// Divides a range that the line was cut for into runs, in order. Each goes on for as long as the
// next cell is like its first.
pub fn find_runs(cells: Cells, whole: Range, are_alike: pure fn(Size, Size) -> Bool) -> List<Run> {
  claim divide(result.map(run => run.range), whole, none)
  claim are_adjacent(result.map(run => run.range))
  claim every run in result {
    run.first < cells.count() and every number: Number {
      if number.is_in(run.range) {
        cells.cell_of(number) == run.first or are_alike(run.first, cells.cell_of(number))
      }
    }
  }

  (start, end) = cells.run_of(whole)
  var runs = List<Run>(), first = start
  for cell in start..end + 1 {
    if cell < end and are_alike(first, cell + 1) { continue }
    runs.push(Run { range: cells.range_of_run(first, cell), first })
    first = cell + 1
  }

  runs
}

// Each range starts where the one before it ends, and none ends before it starts.
pub spec fn are_adjacent(ranges: [Range]) -> Bool {
  every number: Number {
    every at, range in ranges {
      (is_past_start(number, range) or is_before_end(number, range))
        and if at > 0 {
          is_past_start(number, range) != is_before_end(number, ranges[at - 1])
        }
    }
  }
}

pub spec fn is_past_start(number: Number, range: Range) -> Bool {
  number.is_in(Range { low: range.low })
}

pub spec fn is_before_end(number: Number, range: Range) -> Bool {
  number.is_in(Range { high: range.high })
}
