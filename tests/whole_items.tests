// With 0 places, many pieces have just one value, and many are left out.

import outcomes { Range, Rules }
import ./samples { number }

fn from_one() -> Range { Range { low: :including(number("1")) } }

fn prices(rows: Str) -> Text {
  "input items\nquantity total = 6 * items\ntable price\n{rows}"
}

fn schedule(rules: Str, within: Range = from_one()) -> List<Text> {
  Rules.parse(rules).schedule("items", [], within, 0).map(piece => piece.describe("items"))
}

test "rows that charge alike have no jump between them" {
  expect schedule(prices("one | items = 1 | total += 5\nmore | items >= 2 | total += 5")) == [
    "items = 1: one outcome, [price: one] gives total = 11",
    "items >= 2: one outcome, [price: more] gives total = 6 * items + 5",
  ]
}

test "a jump after one value leaves out the price of an ordinary item" {
  rows = """
    one  | items = 1  | total += 5
    two  | items = 2  | total += 5
    more | items >= 3 | total += 3
    """

  expect schedule(prices(rows)) == [
    "items = 1: one outcome, [price: one] gives total = 11",
    "items = 2: one outcome, [price: two] gives total = 17",
    "items >= 3: one outcome, [price: more] gives total = 6 * items + 3; total jumps by -2",
  ]
}

test "a quantity that circular formulas leave open jumps from the value that's shown" {
  rows = """
    one  | items = 1 and credit = items
    more | items >= 2 and credit = items
    quantity credit = credit
    """

  expect schedule(prices(rows)) == [
    "items = 1: one outcome, [price: one] gives total = 6, credit = 1",
    "items >= 2: one outcome, [price: more] gives total = 6 * items, credit = items; credit jumps by 1",
  ]
}

test "rows whose formulas only hold at their one value jump from what's shown" {
  rows = "one | credit = 0 | credit += credit + items - 1\nmore | items >= 2\nquantity credit"
  expect schedule(prices(rows))[1]
    == "items >= 2: one outcome, [price: more] gives total = 6 * items, credit = 0; total jumps by 6"
}
