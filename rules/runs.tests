import ../math/fraction { Fraction }

fn between(low: Int, high: Int) -> Range {
  Range.between(Fraction.from_int(low), Fraction.from_int(high))
}

// The line is cut at 1, 2 and 3, and each of its seven cells has a letter.
fn summary(letters: Str, whole: Range) -> List<Text> {
  cells = Cells.new([between(1, 2), between(2, 3)])
  goes_on = List.filled_by(7, cell => cell > 0 and letters[cell - 1] == letters[cell])
  find_runs(cells, whole, goes_on)
    .map(run => { "{run.range.describe("x")}: {Char(letters[run.first])}" })
}

test "a run goes on while its cells are alike" {
  expect summary("aaaaaaa", Range {}) == ["any x: a"]
  expect summary("aabbbab", Range {}) == ["x <= 1: a", "1 < x < 3: b", "x = 3: a", "x > 3: b"]
}

test "the runs keep within the whole" {
  expect summary("aaaabbb", between(1, 3)) == ["1 <= x <= 2: a", "2 < x <= 3: b"]
  expect summary("aaaabbb", between(3, 1)).is_empty()
}
