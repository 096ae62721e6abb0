import outcomes { Broken, Definition, Quantity, Row, RowCondition, Rules, Table }
import ../math/shorthand { number }
import ./samples { brief, post, shares, shop, solve }

fn only(rules: Str, input: Str, value: Str) -> Text {
  if solve(rules, input, value).verdict is :one(outcome) { brief(outcome) } else { "not one" }
}

test "a threshold is met or missed exactly" {
  expect only(shop, "cart", "99.99") == "none: 99.99"
  expect only(shop, "cart", "1000/9") == "bulk: 100"
  expect only(shop, "cart", "111.111111111111111111111111111111") == "not one"
  expect only(shop, "cart", "200") == "bulk: 180"
}

test "with no outcome, each candidate shows what it breaks" {
  answer = solve(shop, "cart", "105")
  expect answer.verdict is :no_outcome
  expect answer.rejections.map(rejection => rejection.rows["discount"]) == ["bulk", "none"]
  condition = RowCondition { table: "discount", row: "bulk", text: "total >= 100" }
  expect answer.rejections[0].reason == :breaks(Map.of_pairs([("total", number("94.5"))]), [
    Broken { condition, left: number("94.5"), right: number("100") },
  ])
}

test "every broken condition is listed, under its own table" {
  :breaks(_, broken) = solve(post, "goods", "1").rejections[2].reason else panic("it has values")
  expect broken.map(it => "{it.condition.table} {it.condition.row}: {it.left} and {it.right}")
    == ["packaging box: 1.5 and 2", "band heavy: 1.5 and 2.25"]
}

test "a broken condition is found behind the conditions of several other tables" {
  rules =
    "input x\ntable a\np | 0 < x < 9\ntable b\nq |\ntable c\nr | x > 0\ntable d\ns | 1 < x < 3"
  :breaks(_, broken) = solve(rules, "x", "5").rejections[0].reason else panic("it has values")
  expect broken.map(it => it.condition) == [RowCondition { table: "d", row: "s", text: "x < 3" }]
}

test "several outcomes are all returned" {
  answer = solve(post, "goods", "1.8")
  :several(found, :no_preference) = answer.verdict else panic("both kinds of packaging fit")
  expect found.map(brief) == ["envelope, light: 1.9, 5", "box, heavy: 2.3, 6.6"]
  expect answer.rejections.size == 2
}

test "rows with the same numbers are still several outcomes" {
  rules = "input x\ntable t\na | x >= 0\nb | x <= 0"
  expect solve(rules, "x", "0").verdict is :several(found, :no_preference) and found.size == 2
}

test "a formula reads final values" {
  rules = """
    input earnings
    quantity profit = earnings - bonus
    quantity bonus
    table scheme
      paid | profit > 0 | bonus += 10% * profit
    """

  expect only(rules, "earnings", "100") == "paid: 1000/11, 100/11"
}

test "one combination with infinitely many values is several outcomes" {
  :several(found, :no_preference) =
    solve(shares, "pot", "12").verdict else panic("2 is left to share")
  expect found.map(brief) == ["fair: 3, 9"]
  expect found[0].leeway.map((name, range) => range.describe(name))
    == ["3 <= mine <= 5", "7 <= yours <= 9"]
  expect only(shares, "pot", "10") == "fair: 3, 7"
}

test "a candidate with no single value to test is explained too" {
  :conflict(conditions) = solve(shares, "pot", "9").rejections[0].reason else panic("9 is too few")
  expect conditions.map(condition => condition.text) == ["mine >= 3", "yours >= 7"]
  runaway = "input x\nquantity fee\nquantity total = x\ntable t\ndouble | | total += total"
  expect solve(runaway, "x", "1").rejections[0].reason == :unsolvable(["total"])
}

test "a conflict names the conditions that conflict, and not those before them" {
  rules =
    "{shares.replace("mine >= 3 and", "pot > 0 and")}\ntable floor\nhigh | mine < 50 and mine >= 3"
  expect solve(rules, "pot", "9").rejections[0].reason == :conflict([
    RowCondition { table: "split", row: "fair", text: "yours >= 7" },
    RowCondition { table: "floor", row: "high", text: "mine >= 3" },
  ])
}

test "each input needs exactly one value, in any order" {
  rules = Rules.new(Definition {
    inputs: ["a", "b"],
    quantities: [Quantity { name: "gap", start: "a - b" }],
    tables: [Table { name: "t", rows: [Row { name: "any" }] }],
  })

  (one, five) = (number("1"), number("5"))
  expect rules.solve([("b", one), ("a", five)]).verdict is :one(found) and brief(found) == "any: 4"
  expect rules.solve([("a", one)]) fails :missing("b")
  expect rules.solve([("a", one), ("b", one), ("gap", one)]) fails :unknown("gap")
  expect rules.solve([("a", one), ("b", one), ("a", five)]) fails :repeated("a")
}
