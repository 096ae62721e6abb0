// Checks that rules of a modest size don't take far more memory or time than their answers need.

import outcomes { Rules }
import tasks

test "the gaps of three tables of overlapping tiers are found in little memory" {
  var text = "input cart\nquantity total = cart\n"
  for (table, step) in [("volume", "1"), ("loyalty", "0.05"), ("coupon", "0.001")] {
    text.add("table {table}\n")
    for tier in 0..16 {
      text.add("{tier} | total >= {tier * 10} | total -= {tier} * {step}\n")
    }
  }

  rules = Rules.parse(text)
  gaps = tasks.isolated(limits: tasks.Limits { memory: 16 << 20 }, () => rules.gaps("cart"))
  expect gaps.map(gap => gap.describe("cart")) == ["cart < 0"]
}
