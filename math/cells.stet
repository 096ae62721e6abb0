// Cuts the number line at the ends of some ranges, so that each range is a run of whole cells.

part proofs/cells

import ./fraction { Fraction }
import ./number { Number, are_chained, equals_compare_alike }
import ./range { Bound, Range }

// Cell 2n + 1 is just cuts[n], and the even cells are what lies between, before and after the cuts.
pub type Cells { cuts: List<Fraction> }
  claim are_rising(@cuts)

spec fn are_rising(cuts: [Fraction]) -> Bool {
  every later in 0..cuts.size {
    every at in 0..later { Number.of(cuts[at]).is_below(Number.of(cuts[later])) }
  }
}

// The cell that a number is in.
pub spec fn Cells.cell_of(self, number: Number) -> Int { cell_among(@cuts, number) }

pub fn Cells.new(ranges: [Range]) -> Cells {
  var limits = List<Fraction>()
  for range in ranges {
    if range.low.limit() is some(limit) { limits.push(limit) }
    if range.high.limit() is some(limit) { limits.push(limit) }
  }

  limits.sort_with((a, b) => a.compare(b) < 0)
  var cuts = List<Fraction>()
  for limit in take limits {
    if cuts.last() is some(last) {
      order = last.compare(limit)
      if order == 0 { continue }
      if order > 0 { panic("the limits are sorted") }
      prove every cut in cuts {
        are_chained(Number.of(cut), Number.of(last), Number.of(limit))
      }
    }

    cuts.push(limit)
  }

  Cells { cuts }
}

pub fn Cells.count(self) -> Size {
  claim every number: Number { 0 <= @cell_of(number) < result }

  2 * @cuts.size + 1
}

pub fn Cells.range(self, cell: Size) -> Range {
  claim every number: Number {
    number.is_in(Range { low: result.low }) == (@cell_of(number) >= cell)
      and number.is_in(Range { high: result.high }) == (@cell_of(number) <= cell)
  }

  @range_of_run(cell, cell)
}

pub fn Cells.range_of_run(self, first: Size, last: Size) -> Range {
  claim every number: Number {
    number.is_in(Range { low: result.low }) == (@cell_of(number) >= first)
      and number.is_in(Range { high: result.high }) == (@cell_of(number) <= last)
  }

  proof cells_follow_each_cut(@cuts)
  low: Bound = if first == 0 {
    :unbounded
  } else if first % 2 == 1 {
    :including(@cuts[first / 2])
  } else {
    :excluding(@cuts[first / 2 - 1])
  }

  high: Bound = if last == 2 * @cuts.size {
    :unbounded
  } else if last % 2 == 1 {
    :including(@cuts[last / 2])
  } else {
    :excluding(@cuts[last / 2])
  }

  Range { low, high }
}

// Returns the first and last cells of a range that the line was cut for. If the range is empty, the
// last comes before the first.
pub fn Cells.run_of(self, range: Range) -> (Size, Size) {
  claim result.1 < @count()
  claim every number: Number {
    number.is_in(range) == (result.0 <= @cell_of(number) <= result.1)
  }

  // Many ranges have one value, and one search does for both of their ends.
  if range.low is :including(cut) and range.high == range.low {
    cell = @cell_of_cut(cut)
    return (cell, cell)
  }

  first = match range.low {
    :unbounded => 0
    :including(cut) => @cell_of_cut(cut)
    :excluding(cut) => @cell_of_cut(cut) + 1
  }

  last = match range.high {
    :unbounded => @count() - 1
    :including(cut) => @cell_of_cut(cut)
    :excluding(cut) => @cell_of_cut(cut) - 1
  }

  (first, last)
}

fn Cells.cell_of_cut(self, cut: Fraction) -> Size {
  claim every number: Number {
    Number.of(cut).is_below(number) == (@cell_of(number) > result)
      and number.is_below(Number.of(cut)) == (@cell_of(number) < result)
  }

  at = @cuts.partition_point(other => other.compare(cut) < 0)
  if @cuts[at].compare(cut) != 0 { panic("the line was cut at each end of the range") }
  prove every number: Number {
    Number.of(cut).is_below(number) == (@cell_of(number) > 2 * at + 1)
      and number.is_below(Number.of(cut)) == (@cell_of(number) < 2 * at + 1)
  } by {
    cells_follow_cuts(@cuts, at, number)
    equals_compare_alike(Number.of(@cuts[at]), Number.of(cut), number)
  }

  2 * at + 1
}

// Divides a range into its closed ends and what lies between them, in order.
pub fn cells_of(range: Range) -> List<Range> {
  cells = Cells.new([range])
  (first, last) = cells.run_of(range)
  List.filled_by(max(last + 1 - first, 0), at => cells.range(first + at))
}

// Returns the parts of `whole` that are in none of the ranges, in order and as few as can be.
pub fn uncovered(ranges: [Range], whole: Range) -> List<Range> {
  claim every number: Number {
    (any part in result { number.is_in(part) })
      == (number.is_in(whole) and every range in ranges { not number.is_in(range) })
  }

  cells = Cells.new(ranges + [whole])
  (start, end) = cells.run_of(whole)
  runs = ranges.map(range => cells.run_of(range)).sorted_by(run => run.0)

  // Each cell before `next` is in a run or a part, or comes before `whole`.
  var parts = List<Range>(), next = start
  for at, (first, last) in runs {
    invariant next >= start
    invariant every number: Number {
      (any part in parts { number.is_in(part) })
        == (start <= cells.cell_of(number) <= end
          and cells.cell_of(number) < next
          and not is_in_a_run(cells.cell_of(number), runs))
    }

    invariant every run in runs[..at] { run.1 < run.0 or run.1 < next }

    if last < first { continue }
    if next < first and next <= end { parts.push(cells.range_of_run(next, min(first - 1, end))) }
    next = max(next, last + 1)
  }

  if next <= end { parts.push(cells.range_of_run(next, end)) }
  parts
}
