// Schedules whose input has no more than some count of decimal places.

import outcomes { Range, Rules }
import ../math/shorthand { number }
import ./samples { at_least, discounts, schedule, shop }

const tiers = """
  gold | total >= 250       | total -= 15% * cart
  bulk | 90 <= total < 250  | total -= 10% * cart
  none | total < 90
  """

test "boundaries are rounded to cents, and are exact if no places are given" {
  expect schedule(discounts(tiers), places: 2) == [
    "0 <= cart < 90: one outcome, [discount: none] gives total = cart",
    "90 <= cart < 100: no outcome",
    "100 <= cart < 277.78: one outcome, [discount: bulk] gives total = 0.9 * cart",
    "277.78 <= cart < 294.12: no outcome",
    "cart >= 294.12: one outcome, [discount: gold] gives total = 0.85 * cart",
  ]

  expect schedule(discounts(tiers))[3] == "2500/9 <= cart < 5000/17: no outcome"
}

test "a program reads the rounded numbers too" {
  pieces = Rules.parse(discounts(tiers)).schedule("cart", within: at_least(0), places: 2)
  expect pieces[3].range
    == Range { low: :including(number("277.78")), high: :excluding(number("294.12")) }
}

test "part of a schedule is rounded as the whole is" {
  within = Range.between(number("200"), number("280"))
  expect schedule(discounts(tiers), within: within, places: 2) == [
    "200 <= cart < 277.78: one outcome, [discount: bulk] gives total = 0.9 * cart",
    "277.78 <= cart <= 280: no outcome",
  ]
}

test "a jump is measured at the rounded boundary, and isn't rounded" {
  rows = "bulk | total >= 250 | total -= 10% * cart\nnone | cart >= 0\nprefer lowest total"
  expect schedule(discounts(rows), places: 2) == [
    "0 <= cart < 277.78: one outcome, [discount: none] gives total = cart",
    "cart >= 277.78: several outcomes, preferred [discount: bulk] gives total = 0.9 * cart; total jumps by -27.778",
  ]
}

const parcel = """
  input cart, kg
  quantity weight = 1.2 * kg
  quantity total = cart
  table postage
    light | weight <= 1 | total += 5
    heavy | weight > 1  | total += 7
  """

test "a parcel's boundaries are in grams, and the other inputs stay exact" {
  within = Range { low: :excluding(number("0")) }
  expect schedule(parcel, "kg", [("cart", number("30"))], within, 3) == [
    "0 < kg <= 0.833: one outcome, [postage: light] gives weight = 1.2 * kg, total = 35",
    "kg > 0.833: one outcome, [postage: heavy] gives weight = 1.2 * kg, total = 37; total jumps by 2",
  ]

  expect Rules.parse(parcel).schedule("kg", [], within, 3) fails :missing("cart")
  expect schedule(parcel, "kg", [("cart", number("1/3"))], within, 3)[0]
    == "0 < kg <= 0.833: one outcome, [postage: light] gives weight = 1.2 * kg, total = 16/3"
}

test "with 0 places, boundaries are whole items" {
  rules = """
    input items
    quantity total = 6 * items
    table discount
      bulk | total >= 100 | total -= 12
      none | total < 100
    """

  expect schedule(rules, "items", places: 0) == [
    "0 <= items < 17: one outcome, [discount: none] gives total = 6 * items",
    "17 <= items < 19: no outcome",
    "items >= 19: one outcome, [discount: bulk] gives total = 6 * items - 12",
  ]
}

test "boundaries that fit aren't changed, and formulas stay exact" {
  expect schedule(shop.replace("10% * cart", "10% * total"), places: 2) == [
    "0 <= cart < 100: one outcome, [discount: none] gives total = cart",
    "100 <= cart < 110: no outcome",
    "cart >= 110: one outcome, [discount: bulk] gives total = 10/11 * cart",
  ]
}

test "a boundary isn't rounded to the nearest cent if that would price a cart with no outcome" {
  expect Rules.parse(shop).solve([("cart", number("111.11"))]).verdict is :no_outcome
  expect schedule(shop, places: 2)[1..] == [
    "100 <= cart < 111.12: no outcome",
    "cart >= 111.12: one outcome, [discount: bulk] gives total = 0.9 * cart",
  ]
}

test "the ends of the range are rounded too, and it may have no value left" {
  expect schedule(shop, within: Range.between(number("0.001"), number("9.999")), places: 2)
    == ["0.01 <= cart <= 9.99: one outcome, [discount: none] gives total = cart"]
  expect schedule(shop, within: Range.between(number("0.001"), number("0.009")), places: 2)
    .is_empty()
}

test "a gap that no cart can be in is left out, and the price jumps across it" {
  rules = discounts("none | cart <= 99.99\nbulk | cart >= 100 | total -= 10% * cart")
  expect schedule(rules, places: 2) == [
    "0 <= cart <= 99.99: one outcome, [discount: none] gives total = cart",
    "cart >= 100: one outcome, [discount: bulk] gives total = 0.9 * cart; total jumps by -10",
  ]
}

test "a tie between two cents is left out, and a tie at a cent stays" {
  rules = discounts("flat | | total -= 10\nshare | | total -= 15% * cart\nprefer lowest total")
  expect schedule(rules, places: 2) == [
    "0 <= cart < 66.67: several outcomes, preferred [discount: flat] gives total = cart - 10",
    "cart > 66.66: several outcomes, preferred [discount: share] gives total = 0.85 * cart; total jumps by 0.001",
  ]

  expect schedule(rules.replace("15%", "10%"), places: 2)[1]
    == "cart = 100: several outcomes, tied [discount: flat] and [discount: share]"
}

test "pieces that say the same are joined, once what was between them is left out" {
  expect schedule(discounts("usual |\nodd | cart = 1/3"), places: 2)
    == ["cart >= 0: one outcome, [discount: usual] gives total = cart"]
  expect schedule(discounts("usual |\nsample | 0 < cart < 1"), places: 0)
    == ["cart >= 0: one outcome, [discount: usual] gives total = cart"]
  expect schedule(discounts("odd | 1/3 <= cart <= 2/3"), places: 0) == ["cart >= 0: no outcome"]
}

test "a piece that's rounded to one value has no slope" {
  expect schedule(discounts("few | 0.5 <= cart <= 1.5 | total += cart"), places: 0) == [
    "0 <= cart < 1: no outcome",
    "cart = 1: one outcome, [discount: few] gives total = 2",
    "cart > 1: no outcome",
  ]
}

test "a tie is one piece, once the value that interrupts it is left out" {
  rules = discounts("a | |\nb | |\nodd | cart = 1/3 | total -= 1\nprefer lowest total")
  expect schedule(rules) == [
    "0 <= cart < 1/3: several outcomes, tied [discount: a] and [discount: b]",
    "cart = 1/3: several outcomes, preferred [discount: odd] gives total = -2/3",
    "cart > 1/3: several outcomes, tied [discount: a] and [discount: b]",
  ]

  expect schedule(rules, places: 2)
    == ["cart >= 0: several outcomes, tied [discount: a] and [discount: b]"]
}

test "a boundary below 0 is rounded so that no cart changes sides" {
  rules = discounts("refund | total <= -100 | total -= 10% * cart\nnone | total > -100")
  expect schedule(rules, within: Range {}, places: 2) == [
    "cart <= -111.12: one outcome, [discount: refund] gives total = 0.9 * cart",
    "-111.12 < cart <= -100: no outcome",
    "cart > -100: one outcome, [discount: none] gives total = cart",
  ]
}
