// Gathers neighboring cells that say the same, for a map or a schedule.

import ../math/cells { Cells }
import ../math/number { Number }
import ../math/range { Range }
import ./promises/ranges { divide }

// The range of one or more neighboring cells, and the first of them.
pub data Run { range: Range, first: Size }

// Divides a range that the line was cut for into runs, in order. `goes_on` says of each cell
// whether it's like the one before it, and so belongs in the same run.
pub fn find_runs(cells: Cells, whole: Range, goes_on: [Bool]) -> List<Run> {
  require goes_on.size == cells.count()
  claim divide(result.map(run => run.range), whole, none)
  claim are_adjacent(result.map(run => run.range))
  claim every run in result { run.is_unbroken(cells, goes_on) }

  (start, end) = cells.run_of(whole)
  var runs = List<Run>(), first = start
  if end < start { return runs }
  for cell in start..end + 1 {
    invariant start <= first <= cell and (cell <= end or first == cell)
    invariant go_on(goes_on, first, min(cell, end))
    invariant fill(runs.map(run => run.range), cells, start, first)
    invariant every run in runs { run.is_unbroken(cells, goes_on) }

    if cell < end and goes_on[cell + 1] { continue }
    runs.push(Run { range: cells.range_of_run(first, cell), first })
    first = cell + 1
  }

  runs
}

pub spec fn Run.is_unbroken(self, cells: Cells, goes_on: [Bool]) -> Bool {
  @first < goes_on.size and every number: Number {
    if number.is_in(@range) {
      @first <= cells.cell_of(number) and go_on(goes_on, @first, cells.cell_of(number))
    }
  }
}

// Each cell after `first`, as far as `last`, is like the one before it.
pub spec fn go_on(goes_on: [Bool], first: Int, last: Int) -> Bool {
  0 <= first and last < goes_on.size and every cell in first + 1..last + 1 { goes_on[cell] }
}

// The ranges have each number of the cells from `start` up to `end` once, and the last one ends
// there.
spec fn fill(ranges: [Range], cells: Cells, start: Int, end: Int) -> Bool {
  are_adjacent(ranges) and every number: Number {
    (start <= cells.cell_of(number) < end) == (any range in ranges { number.is_in(range) })
      and (every later in 0..ranges.size {
        every at in 0..later {
          not (number.is_in(ranges[at]) and number.is_in(ranges[later]))
        }
      })
      and if ranges.last() is some(last) {
        is_before_end(number, last) == (cells.cell_of(number) < end)
      }
  }
}

// Each range starts where the one before it ends, and none ends before it starts.
pub spec fn are_adjacent(ranges: [Range]) -> Bool {
  every number: Number {
    every at, range in ranges {
      (is_past_start(number, range) or is_before_end(number, range))
        and if at > 0 {
          is_past_start(number, range) != is_before_end(number, ranges[at - 1])
        }
    }
  }
}

pub spec fn is_past_start(number: Number, range: Range) -> Bool {
  number.is_in(Range { low: range.low })
}

pub spec fn is_before_end(number: Number, range: Range) -> Bool {
  number.is_in(Range { high: range.high })
}
