// A declaration with a stray | is refused, and isn't taken for a row that always fits.

import outcomes { Definition, Row, Rules, Table }
import ./samples { brief, refusal, solve }

fn with_postage(table: Str, preference: Str = "prefer lowest total") -> Text {
  """
    input cart
    quantity total = cart
    table discount
      bulk | cart >= 100 | total -= 10% * cart
      none | cart < 100
    {table}
      post | | total += 5
    {preference}
    """
}

test "a stray | is refused by its line's number" {
  expect refusal(with_postage("table postage | |")) == "line 6: a declaration takes no |"
  expect refusal(with_postage("table postage # flat | rate", "prefer lowest total |"))
    == "line 8: a declaration takes no |"
}

test "a | in a comment doesn't count" {
  expect solve(with_postage("table postage # flat | rate"), "cart", "200").verdict is :one(outcome)
    and brief(outcome) == "bulk, post: 185"
}

test "a row's name can start like a declaration" {
  rules = """
    input cart
    quantity total = cart
    table discount
      quantity discount | cart >= 200 | total -= 5
      tables | |
    prefer earliest discount
    """

  expect solve(rules, "cart", "200").verdict is :several(outcomes, :preferred(best))
    and outcomes.map(brief) == ["quantity discount: 195", "tables: 200"]
    and brief(best) == "quantity discount: 195"
}

test "a row that's given as data can have any name" {
  name = each("table postage", "prefer lowest total", "input")
  rules = Rules.new(Definition { tables: [Table { name: "t", rows: [Row { name }] }] })
  expect rules.solve([]).verdict is :one(outcome) and outcome.rows["t"] == name
}
