fn columns() -> Columns { Map.of_pairs([("x", 1), ("android", 2)]) }

// x is 6, and android is 10.
fn point() -> Point {
  Point.origin(3).with_value(1, Fraction.from_int(6)).with_value(2, Fraction.from_int(10))
}

fn value(text: Str) -> Text { parse_formula(text, columns()).value_at(point()).text() }

fn refusal(text: Str) -> Text {
  _ = parse_conditions(text, columns()) catch e { return e.message }
  "accepted"
}

expect value("1 + 2 * x - android") == "3"
expect value("android - x - 1") == "3"
expect value("x / 3 / 4") == "0.5"
expect value("x / 7") == "6/7"
expect value("-(x - android) * -2") == "-8"
expect value("12.5% * (x + android)") == "2"

test "a chain of comparisons is a condition for each" {
  conditions = parse_conditions(" 1 < x<=5 and android == x + 4 and x>6 ", columns())
  expect conditions.map(c => c.text) == ["1 < x", "x<=5", "android == x + 4", "x>6"]
  expect conditions.map(c => c.constraint.holds_at(point())) == [true, false, true, false]
  expect parse_conditions(" ", columns()).is_empty()
}

test "adjustments add or subtract" {
  adjustments = parse_adjustments("x -= android - 1, android += x / 4", columns())
  expect adjustments.map(a => "{a.column}: {a.amount.value_at(point())}") == ["1: -9", "2: 1.5"]
  expect parse_adjustments(
    each("x = 5", "x += 1,000", "x += 1 x += 2", "y += 1"),
    columns(),
  ) fails scan.ParseError { .. }
}

test "a mistake is named" {
  expect refusal("x * android > 1")
    == "one side of * has to be a number, or the formula isn't linear"
  expect refusal("1 / x > 1") == "a divisor has to be a number, or the formula isn't linear"
  expect refusal("x / (1 - 1) > 1") == "can't divide by 0"
  expect refusal("y > 1") == "y isn't an input or a quantity"
  expect refusal("x != 1") == "expected <, <=, =, >= or >"
  expect refusal("x > 1.2.3") == "1.2.3 isn't a number"
  expect refusal("x >") == "expected a number or a name"
  expect refusal(each("x > 1,000", "x > 1 or x < 0", "x > 2x", "x > 10 % 3", "x > 1 android > 1"))
    == "expected `and` before another condition"
}

test "deep parentheses are refused before they fill the stack" {
  expect value("(".repeat(100) + "x" + ")".repeat(100)) == "6"
  expect refusal("(".repeat(each(101, 100_000)) + "x") == "parentheses may only nest 100 deep"
}

test "no run of tokens causes a panic" (picks: List<u8>) {
  tokens = ["x", "1", "0", ".", "%", "(", ")", "+", "-", "*", "/", "<", "=", " and ", " ", "é"]
  _ = refusal(picks.map(pick => tokens[pick % 16]).join(""))
}
