// Terms and lemmas for the proof that cells and ranges have the same numbers.

part of cells

spec fn cell_among(cuts: [Fraction], number: Number) -> Int {
  claim 0 <= result <= 2 * cuts.size

  last = cuts.last() else return 0
  if Number.of(last).is_below(number) { return 2 * cuts.size }
  if Number.of(last).equals(number) { return 2 * cuts.size - 1 }
  cell_among(cuts[..cuts.size - 1], number)
}

proof fn cells_follow_cuts(cuts: [Fraction], at: Int, number: Number) {
  require are_rising(cuts), 0 <= at < cuts.size
  claim Number.of(cuts[at]).is_below(number) == (cell_among(cuts, number) > 2 * at + 1)
  claim number.is_below(Number.of(cuts[at])) == (cell_among(cuts, number) < 2 * at + 1)

  if at < cuts.size - 1 { cells_follow_cuts(cuts[..cuts.size - 1], at, number) }
}

proof fn cells_follow_each_cut(cuts: [Fraction]) {
  require are_rising(cuts)
  claim every at, cut in cuts {
    every number: Number {
      Number.of(cut).is_below(number) == (cell_among(cuts, number) > 2 * at + 1)
        and number.is_below(Number.of(cut)) == (cell_among(cuts, number) < 2 * at + 1)
    }
  }
}

spec fn is_in_a_run(cell: Int, runs: [(Size, Size)]) -> Bool {
  any run in runs { run.0 <= cell <= run.1 }
}
