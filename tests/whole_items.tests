// With 0 places, many pieces have just one value, and many are left out.

import outcomes { Range }
import ../math/shorthand { number }
import ./samples { at_least, schedule }

fn prices(rows: Str) -> Text {
  "input items\nquantity total = 6 * items\ntable price\n{rows}"
}

fn in_whole_items(rules: Str, within: Range = at_least(1)) -> List<Text> {
  schedule(rules, "items", within: within, places: 0)
}

test "rows that charge alike have no jump between them" {
  expect in_whole_items(prices("one | items = 1 | total += 5\nmore | items >= 2 | total += 5")) == [
    "items = 1: one outcome, [price: one] gives total = 11",
    "items >= 2: one outcome, [price: more] gives total = 6 * items + 5",
  ]
}

test "a jump after one value leaves out the price of an ordinary item" {
  rows = """
    one  | items = 1  | total += 5
    two  | items = 2  | total += 5
    more | items >= 3 | total += 3
    """

  expect in_whole_items(prices(rows)) == [
    "items = 1: one outcome, [price: one] gives total = 11",
    "items = 2: one outcome, [price: two] gives total = 17",
    "items >= 3: one outcome, [price: more] gives total = 6 * items + 3; total jumps by -2",
  ]
}

test "a quantity that circular formulas leave open jumps from the value that's shown" {
  rows = """
    one  | items = 1 and credit = items
    more | items >= 2 and credit = items
    quantity credit = credit
    """

  expect in_whole_items(prices(rows)) == [
    "items = 1: one outcome, [price: one] gives total = 6, credit = 1",
    "items >= 2: one outcome, [price: more] gives total = 6 * items, credit = items; credit jumps by 1",
  ]
}

test "rows whose formulas only hold at their one value jump from what's shown" {
  rows = "one | credit = 0 | credit += credit + items - 1\nmore | items >= 2\nquantity credit"
  expect in_whole_items(prices(rows))[1]
    == "items >= 2: one outcome, [price: more] gives total = 6 * items, credit = 0; total jumps by 6"
}

test "formulas that meet at a boundary show a small jump once it's rounded" {
  rows = "few | total <= 100\nmany | total > 100 | total += 10% * (6 * items - 100)"
  expect in_whole_items(prices(rows), at_least(0)) == [
    "0 <= items <= 16: one outcome, [price: few] gives total = 6 * items",
    "items > 16: one outcome, [price: many] gives total = 6.6 * items - 10; total jumps by -0.4",
  ]
}

test "a piece with an open end keeps its slope, though it has one possible value" {
  rows = "odd | 100 <= total < 105 | total += 1"
  expect in_whole_items(prices(rows), at_least(0)) == [
    "0 <= items < 17: no outcome",
    "17 <= items < 18: one outcome, [price: odd] gives total = 6 * items + 1",
    "items >= 18: no outcome",
  ]
}

const fractions = """
  part1 | 1 < items < 2 | total += 1
  part2 | 2 < items < 3 | total += 1
  whole | |
  prefer earliest price
  """

fn one_to_two() -> Range { Range.between(number("1"), number("2")) }

test "one row at one rate is one piece, however many were left out" {
  expect in_whole_items(prices(fractions))
    == ["items >= 1: one outcome, [price: whole] gives total = 6 * items"]
  expect in_whole_items(prices(fractions), one_to_two())
    == ["1 <= items <= 2: one outcome, [price: whole] gives total = 6 * items"]
}

// The credit is left to the conditions of `whole`, and then to a preference.
fn with_credit(conditions: Str) -> Text {
  rows = fractions.replace("whole |", "whole | {conditions}")
  prices("{rows}\nquantity credit = credit\nprefer highest credit")
}

test "a rate that conditions or a preference settle is one piece too" {
  expect in_whole_items(with_credit("credit = 2 * items"), one_to_two())
    == ["1 <= items <= 2: one outcome, [price: whole] gives total = 6 * items, credit = 2 * items"]
  expect in_whole_items(with_credit("credit <= 2 * items"), one_to_two()) == [
    "1 <= items <= 2: several outcomes, preferred [price: whole] gives total = 6 * items, credit = 2 * items",
  ]
}

test "two values aren't joined by a rate that their rows don't have" {
  expect in_whole_items(with_credit("credit <= 2 * items and credit <= 3")) == [
    "items = 1: several outcomes, preferred [price: whole] gives total = 6, credit = 2",
    "items >= 2: several outcomes, preferred [price: whole] gives total = 6 * items, credit = 3; credit jumps by 1",
  ]
}

test "a piece with a slope and one possible value is joined to a formula that suits that value" {
  within = Range { low: :including(number("0")), high: :excluding(number("2.5")) }
  rules = with_credit("credit <= 2 * items and credit <= 4").replace("2 < items < 3", "items = 9")
  expect in_whole_items(rules, within) == [
    "0 <= items < 3: several outcomes, preferred [price: whole] gives total = 6 * items, credit = 2 * items",
  ]
}

test "values are joined if their rows have leeway between them, and the same formulas at both" {
  rules =
    prices("whole | 0 <= credit <= items - 1 and credit <= 2 - items\nquantity credit = credit")
  expect in_whole_items(rules) == [
    "1 <= items <= 2: one outcome, [price: whole] gives total = 6 * items, credit = 0",
    "items > 2: no outcome",
  ]
}
