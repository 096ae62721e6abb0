import outcomes { Range, Rules }
import ../math/shorthand { number }
import ./samples { post, shares, shop }

fn gaps(rules: Str, input: Str, within: Range = Range {}) -> List<Text> {
  Rules.parse(rules).gaps(input, within: within).map(gap => gap.describe(input))
}

fn map(rules: Str, input: Str) -> List<Text> {
  Rules.parse(rules).map(input).map(stretch => {
    rows = stretch.rows.map(names => names.values().join(" "))
    "{stretch.range.describe(input)}: {stretch.count} ({rows.join(", ")})"
  })
}

expect gaps(shop, "cart") == ["100 <= cart < 1000/9"]
expect gaps(post, "goods").is_empty()
expect gaps("input x\ntable t\na | x < 1\nb | x > 1", "x") == ["x = 1"]
expect gaps("input x\ntable t\na | x <= 99.99\nb | x >= 100", "x") == ["99.99 < x < 100"]

expect gaps("input x\ntable t\na | 3 <= x < 4\nb | 1 < x <= 2", "x")
  == ["x <= 1", "2 < x < 3", "x >= 4"]

expect gaps("input x\ntable t\na | x < x", "x") == ["any x"]

test "a map says which rows are consistent where" {
  expect map(post, "goods") == [
    "goods <= 1.5: one (envelope light)",
    "1.5 < goods <= 1.75: several (envelope light, box light)",
    "1.75 < goods <= 1.9: several (envelope light, box heavy)",
    "goods > 1.9: one (box heavy)",
  ]
}

test "one combination can go from one outcome to infinitely many" {
  expect map(shares, "pot")
    == ["pot < 10: no_outcome ()", "pot = 10: one (fair)", "pot > 10: several (fair)"]
}

test "equations that have a solution at only one value are found" {
  rules = "input x\nquantity y = x - 7\ntable t\ndouble | | y += y"
  expect gaps(rules, "x") == ["x < 7", "x > 7"]
}

test "a map keeps within the range that's asked for" {
  (low, high) = (number("105"), number("500"))
  expect gaps(shop, "cart", Range.between(low, high)) == ["105 <= cart < 1000/9"]
  expect gaps(shop, "cart", Range { high: :excluding(low) }) == ["100 <= cart < 105"]
  expect gaps(shop, "cart", Range.between(low, low)) == ["cart = 105"]
  expect Rules.parse(shop).map("cart", within: Range.between(high, low)).is_empty()
}

test "the other inputs are held at their values" {
  rules = Rules.parse("input floor, x\ntable t\na | x >= floor")
  five = number("5")
  expect rules.gaps("x", [("floor", five)]) == [Range { high: :excluding(five) }]
  expect rules.gaps("floor", [("x", five)]) == [Range { low: :excluding(five) }]
  expect rules.gaps("x") fails :missing("floor")
  expect rules.gaps("y") fails :unknown("y")
  expect rules.gaps("x", [("floor", five), ("x", five)]) fails :repeated("x")
}

test "the other inputs count in whether there's one outcome or several" {
  rules = Rules.parse("input floor\n{shares.replace("mine >= 3", "mine >= floor")}")
  stretches = rules.map("pot", [("floor", number("4"))])
  expect stretches.map(stretch => "{stretch.range.describe("pot")}: {stretch.count}")
    == ["pot < 11: no_outcome", "pot = 11: one", "pot > 11: several"]
}

test "a range whose ends are swapped is empty, so it has no gaps and no pieces" {
  (low, high) = (number("100"), number("200"))
  expect gaps(shop, "cart", Range.between(low, high)) == ["100 <= cart < 1000/9"]
  expect gaps(shop, "cart", Range.between(high, low)).is_empty()
  expect Rules.parse(shop).schedule("cart", [], Range.between(high, low), 2).is_empty()
}
