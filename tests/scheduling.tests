import outcomes { Line, Range, Rules }
import ../math/shorthand { number }
import ./samples { at_least, discounts, schedule, shares, shop }

test "the shop has a gap between its two prices" {
  expect schedule(shop) == [
    "0 <= cart < 100: one outcome, [discount: none] gives total = cart",
    "100 <= cart < 1000/9: no outcome",
    "cart >= 1000/9: one outcome, [discount: bulk] gives total = 0.9 * cart",
  ]

  expect schedule(shop.replace("10% * cart", "10% * total"))[2]
    == "cart >= 110: one outcome, [discount: bulk] gives total = 10/11 * cart"
}

test "a program can read a formula's numbers, and get its value" {
  pieces = Rules.parse(shop).schedule("cart", within: at_least(0))
  :only(settled) = pieces[2].kind else panic("only bulk fits")
  expect settled.rows == Map.of_pairs([("discount", "bulk")])
  expect settled.formulas["total"] == Line { slope: number("0.9"), intercept: number("0") }
  expect settled.formulas["total"].value_at(number("200")) == number("180")
  expect pieces[1].kind.settled() is none
}

test "a range of one value has one piece with no slope, and an empty one has no pieces" {
  (low, high) = (number("200"), number("300"))
  expect schedule(shop, within: Range.between(low, low))
    == ["cart = 200: one outcome, [discount: bulk] gives total = 180"]
  expect schedule(shop, within: Range.between(high, low)).is_empty()
  expect schedule(shop, within: Range { low: :excluding(low), high: :excluding(low) }).is_empty()
}

test "a fallback row with a preference closes the gap" {
  expect schedule("{shop}\nhold | cart >= 100 | total -= cart - 100\nprefer earliest discount") == [
    "0 <= cart < 100: one outcome, [discount: none] gives total = cart",
    "100 <= cart < 1000/9: one outcome, [discount: hold] gives total = 100",
    "cart >= 1000/9: several outcomes, preferred [discount: bulk] gives total = 0.9 * cart",
  ]
}

const flat_or_share = """
  flat  | cart >= 50 | total -= 10
  share | cart >= 50 | total -= 10% * cart
  none  | cart < 50
  """

test "two discounts tie where they change places" {
  expect schedule(discounts("{flat_or_share}\nprefer lowest total")) == [
    "0 <= cart < 50: one outcome, [discount: none] gives total = cart",
    "50 <= cart < 100: several outcomes, preferred [discount: flat] gives total = cart - 10; total jumps by -10",
    "cart = 100: several outcomes, tied [discount: flat] and [discount: share]",
    "cart > 100: several outcomes, preferred [discount: share] gives total = 0.9 * cart",
  ]
}

test "a second preference breaks the tie" {
  expect schedule(discounts("{flat_or_share}\nprefer lowest total\nprefer earliest discount")) == [
    "0 <= cart < 50: one outcome, [discount: none] gives total = cart",
    "50 <= cart <= 100: several outcomes, preferred [discount: flat] gives total = cart - 10; total jumps by -10",
    "cart > 100: several outcomes, preferred [discount: share] gives total = 0.9 * cart",
  ]
}

test "with no preference, nothing is chosen among several" {
  expect schedule(discounts(flat_or_share)) == [
    "0 <= cart < 50: one outcome, [discount: none] gives total = cart",
    "cart >= 50: several outcomes, with no preference",
  ]
}

const parcel = """
  input cart, kg
  quantity weight = kg
  quantity total = cart
  table box
    small | weight <= 2 | weight += 0.15, total += 5
    large | weight > 2  | weight += 0.4, total += 7
  prefer lowest total
  """

test "the other inputs are worked into the formulas" {
  within = Range { low: :excluding(number("0")) }
  expect schedule(parcel, "kg", [("cart", number("30"))], within) == [
    "0 < kg <= 1.6: one outcome, [box: small] gives weight = kg + 0.15, total = 35",
    "1.6 < kg <= 1.85: several outcomes, preferred [box: small] gives weight = kg + 0.15, total = 35",
    "kg > 1.85: one outcome, [box: large] gives weight = kg + 0.4, total = 37; weight jumps by 0.25; total jumps by 2",
  ]
}

test "a schedule fails as a map does" {
  (rules, one) = (Rules.parse(parcel), number("1"))
  expect rules.schedule("kg") fails :missing("cart")
  expect rules.schedule("weight") fails :unknown("weight")
  expect rules.schedule("kg", [("cart", one), ("kg", one)]) fails :repeated("kg")
  expect rules.schedule("kg", within: Range.between(one, one.neg())) fails :missing("cart")
}

const credit = """
  input cart
  quantity credit = credit
  quantity total = cart - credit
  table store
    use | 0 <= credit <= 20 and credit <= 25% * cart
  prefer lowest total
  """

test "a preference picks the values of a row with leeway" {
  expect schedule(credit, within: Range {}) == [
    "cart < 0: no outcome",
    "cart = 0: one outcome, [store: use] gives credit = 0, total = 0",
    "0 < cart <= 80: several outcomes, preferred [store: use] gives credit = 0.25 * cart, total = 0.75 * cart",
    "cart > 80: several outcomes, preferred [store: use] gives credit = 20, total = cart - 20",
  ]
}

test "there's no best where the best value is never reached" {
  expect schedule(credit.replace("credit <= 20", "credit < 20"), within: Range {}) == [
    "cart < 0: no outcome",
    "cart = 0: one outcome, [store: use] gives credit = 0, total = 0",
    "0 < cart < 80: several outcomes, preferred [store: use] gives credit = 0.25 * cart, total = 0.75 * cart",
    "cart >= 80: several outcomes, with no best",
  ]
}

test "the same rows can have no best up to a boundary, and tie after it" {
  row = "credit <= 20 and credit < cart"
  rules = credit.replace("use | 0 <= credit <= 20 and credit <= 25% * cart", "a | {row}\nb | {row}")
  expect schedule(rules) == [
    "0 <= cart <= 20: several outcomes, with no best",
    "cart > 20: several outcomes, tied [store: a] and [store: b]",
  ]
}

test "one combination ties with itself if the preferences leave it leeway" {
  expect schedule("{shares}\nprefer earliest split", "pot", within: Range {}) == [
    "pot < 10: no outcome",
    "pot = 10: one outcome, [split: fair] gives mine = 3, yours = 7",
    "pot > 10: several outcomes, tied [split: fair]",
  ]
}

test "a preference can settle a row at just the value where its best bends" {
  rules = """
    input cart
    quantity credit = credit
    quantity gift = gift
    table store
      use | credit <= cart and credit <= 5 and 0 <= gift <= cart + 5 - 2 * credit
    prefer highest credit
    """

  expect schedule(rules) == [
    "0 <= cart < 5: several outcomes, tied [store: use]",
    "cart = 5: several outcomes, preferred [store: use] gives credit = 5, gift = 0",
    "cart > 5: several outcomes, tied [store: use]",
  ]
}

test "a row that reaches a value is preferred to one that only comes close to it" {
  rules = credit.replace("<= 20 and credit <= 25% * cart", "< 20\nmatch | credit = cart")
  expect schedule(rules) == [
    "0 <= cart < 20: several outcomes, with no best",
    "cart >= 20: several outcomes, preferred [store: match] gives credit = cart, total = 0",
  ]
}

test "a tie at one value interrupts a price that's the same on both sides of it" {
  expect schedule(discounts("usual |\nodd | cart = 7\nprefer lowest total")) == [
    "0 <= cart < 7: one outcome, [discount: usual] gives total = cart",
    "cart = 7: several outcomes, tied [discount: usual] and [discount: odd]",
    "cart > 7: one outcome, [discount: usual] gives total = cart",
  ]
}

test "a piece of one value can jump, and so can the piece after it" {
  rows = "under | cart < 7\nlucky | cart = 7 | total -= 50% * cart\nover | cart > 7 | total += 1"
  pieces = Rules.parse(discounts(rows)).schedule("cart")
  expect pieces.map(piece => piece.jumps.get("total")?.text() else "none")
    == ["none", "-3.5", "4.5"]
}

expect schedule("input cart", within: Range {}) == ["any cart: one outcome, []"]
