// Checks that rules of a modest size don't take far more memory or time than their answers need.

import outcomes { Fraction, Range, Rules }
import tasks

test "the gaps of three tables of overlapping tiers are found in little memory" {
  var text = "input cart\nquantity total = cart\n"
  for (table, step) in [("volume", "1"), ("loyalty", "0.05"), ("coupon", "0.001")] {
    text.add("table {table}\n")
    for tier in 0..16 {
      text.add("{tier} | total >= {tier * 10} | total -= {tier} * {step}\n")
    }
  }

  rules = Rules.parse(text)
  gaps = tasks.isolated(limits: tasks.Limits { memory: 16 << 20 }, () => rules.gaps("cart"))
  expect gaps.map(gap => gap.describe("cart")) == ["cart < 0"]
}

// Each row of a table starts at a threshold or ends at one, or does both or neither. `Band` says
// how far apart the two are, and so how many rows overlap.
type Band = Int where 1 <= it <= 400
type Rebate = Int where -9 <= it <= 9
data Shape { has_low: Bool, has_high: Bool, band: Band, rebate: Rebate }

const row_count = 24

// The rebates have a different divisor in each table, so few combinations share a boundary.
fn Shape.written(self, divisor: Int) -> Text {
  var text = "table t{divisor}\n"
  for row in 0..row_count {
    low = if @has_low { "{row} <= " } else { "" }
    high = if @has_high { " < {row + @band}" } else { "" }
    conditions = if @has_low or @has_high { "{low}y{high}" } else { "" }
    text.add("{row} | {conditions} | y -= {row * @rebate} / {divisor}\n")
  }

  text
}

test "however the rows overlap, memory only grows with the number of combinations" (
  first: Shape,
  second: Shape,
) {
  rules = Rules.parse("input x\nquantity y = x\n{first.written(7)}{second.written(997)}")
  x = Fraction.from_int(row_count)
  limits = tasks.Limits { memory: row_count * row_count * 4096 }
  _ = tasks.isolated(limits, () => rules.solve([("x", x)]).rejections.size)
  _ = tasks.isolated(limits, () => rules.gaps("x").size)

  // A whole map can list each combination in every stretch, so its answer can be larger than that.
  _ = tasks.isolated(limits, () => rules.map("x", within: Range.between(x, x)).size)
}

test "a schedule doesn't keep the ties that a later row beats" {
  var text = "input cart\nquantity total = cart\ntable t\n"
  for tier in 0..2000 { text.add("{tier} | cart >= {tier}\n") }
  rules = Rules.parse("{text}best | | total -= 1\nprefer lowest total")
  pieces = tasks.isolated(limits: tasks.Limits { memory: 8 << 20 }, () => rules.schedule("cart"))
  expect pieces.map(piece => piece.describe("cart")) == [
    "cart < 0: one outcome, [t: best] gives total = cart - 1",
    "cart >= 0: several outcomes, preferred [t: best] gives total = cart - 1",
  ]
}

test "a pot is shared among eight people, with no two shares more than 8 apart" {
  names = List.filled_by(8, at => "share{at}")
  var text = "input pot\n", conditions: List<Text> = ["{names.join(" + ")} = pot"]
  for name in names {
    text.add("quantity {name} = {name}\n")
    conditions.push("{name} >= 0")
    for other in names {
      if other != name { conditions.push("{name} <= {other} + 8") }
    }
  }

  rules = Rules.parse("{text}table split\nfair | {conditions.join(" and ")}")
  limits = tasks.Limits { cpu: :total(10s), memory: 16 << 20 }
  answer = tasks.isolated(limits, () => rules.solve([("pot", Fraction.from_int(800))]))
  :several([outcome], _) = answer.verdict else panic("there are many fair splits")
  expect outcome.leeway.values().map(range => range.describe("share"))
    == List.filled(8, "93 <= share <= 107")
  expect tasks.isolated(limits, () => rules.gaps("pot")).map(gap => gap.describe("pot"))
    == ["pot < 0"]
}

test "the gaps of a row with many conditions are found in little memory" {
  conditions = List.filled_by(500, at => "{at} < x < {at + 1000}")
  rules = Rules.parse("input x\ntable t\nonly | {conditions.join(" and ")}")
  gaps = tasks.isolated(limits: tasks.Limits { memory: 16 << 20 }, () => rules.gaps("x"))
  expect gaps.map(gap => gap.describe("x")) == ["x <= 499", "x >= 1000"]
}
