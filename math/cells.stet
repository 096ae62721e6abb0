// Cuts the number line at the ends of some ranges, so that each range is a run of whole cells.

import ./fraction { Fraction }
import ./range { Range }

// Cell 2n + 1 is just cuts[n], and the even cells are what lies between, before and after the cuts.
pub type Cells { cuts: List<Fraction> }

pub fn Cells.new(ranges: [Range]) -> Cells {
  var cuts = List<Fraction>()
  for range in ranges {
    if range.low.limit() is some(limit) { cuts.push(limit) }
    if range.high.limit() is some(limit) { cuts.push(limit) }
  }

  cuts.sort_with((a, b) => a.compare(b) < 0)
  cuts.dedup()
  Cells { cuts }
}

pub fn Cells.count(self) -> Size { 2 * @cuts.size + 1 }

pub fn Cells.range(self, cell: Size) -> Range {
  next = cell / 2
  if cell % 2 == 1 { return Range.between(@cuts[next], @cuts[next]) }
  Range {
    low: if next == 0 { :unbounded } else { :excluding(@cuts[next - 1]) },
    high: if next == @cuts.size { :unbounded } else { :excluding(@cuts[next]) },
  }
}

// Returns the first and last cells of a range that the line was cut for. If the range is empty, the
// last comes before the first.
pub fn Cells.run_of(self, range: Range) -> (Size, Size) {
  first = match range.low {
    :unbounded => 0
    :including(cut) => @cell_of(cut)
    :excluding(cut) => @cell_of(cut) + 1
  }

  last = match range.high {
    :unbounded => @count() - 1
    :including(cut) => @cell_of(cut)
    :excluding(cut) => @cell_of(cut) - 1
  }

  (first, last)
}

fn Cells.cell_of(self, cut: Fraction) -> Size {
  2 * @cuts.partition_point(other => other.compare(cut) < 0) + 1
}
