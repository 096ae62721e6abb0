fn whole(n: Int) -> Fraction { Fraction.from_int(n) }

// Ends are 0 or 2, so the numbers from -1 to 3 stand for all the others.
fn any_bound() -> Bound {
  limit = whole(each(0, 2))
  each(Bound.unbounded, Bound.including(limit), Bound.excluding(limit))
}

fn any_range() -> Range { Range { low: any_bound(), high: any_bound() } }

fn members(range: Range) -> List<Int> { [-1, 0, 1, 2, 3].filter(n => range.has(whole(n))) }

expect members(Range { low: :excluding(whole(0)), high: :including(whole(2)) }) == [1, 2]
expect members(Range { low: :including(whole(0)), high: :excluding(whole(2)) }) == [0, 1]

test "a range knows whether it has no numbers, one or more" {
  range = any_range()
  expect range.is_empty() == members(range).is_empty()
  expect range.is_single() == (members(range) == [0] or members(range) == [2])
  expect if range.example() is some(value) { range.has(value) } else { range.is_empty() }
}

test "an intersection has the numbers that are in both" {
  (a, b) = (any_range(), any_range())
  expect members(a.intersection(b)) == members(a).filter(n => members(b).has(n))
}

test "a span runs from the least number in either range to the greatest" {
  (a, b) = (any_range(), any_range())
  if a.is_empty() or b.is_empty() { return }
  (both, spanned) = (members(a) + members(b), members(a.span(b)))
  expect spanned.first() == both.min() and spanned.last() == both.max()
}

test "a range reads as a condition" {
  (one, two) = (whole(1), whole(2))
  expect Range {}.describe("x") == "any x"
  expect Range.between(one, one).describe("x") == "x = 1"
  expect Range.between(one, two).describe("x") == "1 <= x <= 2"
  expect Range { low: :excluding(one), high: :excluding(two) }.describe("x") == "1 < x < 2"
  expect Range { low: :including(one) }.describe("x") == "x >= 1"
  expect Range { low: :excluding(one) }.describe("x") == "x > 1"
  expect Range { high: :excluding(two) }.describe("x") == "x < 2"
}
