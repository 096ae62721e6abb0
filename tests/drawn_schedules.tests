// Draws rules in which rows overlap, cross and tie far more often than in worlds.tests, and
// in which preferences often have leeway to settle.

import outcomes { Range, Rules }
import random
import ../math/shorthand { number }
import ./agreement { expect_rounded_schedule_to_agree, expect_schedule_to_agree }

fn one_of(edit rng: random.Rng, options: [Str]) -> Text { options[rng.below(options.size)] }

fn amount(edit rng: random.Rng) -> Text {
  "{one_of(edit rng, ["0", "0", "x", "-x", "x / 2", "y"])} + {rng.below(5) - 2}"
}

// The quantities p and q are whatever the conditions allow, unless the row pins them.
fn row(edit rng: random.Rng, pins: Bool) -> Text {
  var conditions = List<Text>()
  if pins {
    conditions.push("p = {amount(edit rng)} and q = {one_of(edit rng, ["0", "p"])}")
  }

  for _ in 0..rng.below(if pins { 2 } else { 5 }) {
    left = one_of(edit rng, if pins { ["x", "total"] } else { ["total", "p", "p", "q", "p + q"] })
    sign = one_of(edit rng, ["<=", "<=", "<=", ">=", ">=", ">=", "<", ">", "="])
    conditions.push("{left} {sign} {amount(edit rng)}")
  }

  "{conditions.join(" and ")} | total -= {amount(edit rng)}"
}

fn drawn_rules(edit rng: random.Rng, has_leeway: Bool) -> Text {
  var text = "input {one_of(edit rng, ["x, y", "y, x"])}\n"
  text.add("quantity p = p\nquantity total = x - p\nquantity q = q\ntable first\n")
  for at in 0..1 + rng.below(4) {
    pins = not has_leeway or rng.below(3) == 0
    text.add("{at} | {row(edit rng, pins)}\n")
  }

  text.add("table second\nusual |\n")
  if rng.below(2) == 0 {
    text.add("extra | x > {amount(edit rng)} | total += {amount(edit rng)}\n")
  }

  for _ in 0..rng.below(5) {
    wish = if rng.below(4) == 0 {
      "earliest {one_of(edit rng, ["first", "second"])}"
    } else {
      "{one_of(edit rng, ["lowest", "highest"])} {one_of(edit rng, ["total", "p", "q"])}"
    }

    text.add("prefer {wish}\n")
  }

  text
}

test "a schedule of overlapping rows agrees with solving" (seed: u32) {
  var rng = random.new(seed)
  rules = Rules.parse(drawn_rules(edit rng, false))
  expect_schedule_to_agree(rules, "x", ("y", number("1")), Range {})
}

test "a schedule of rows with leeway agrees with solving" (seed: u32) {
  var rng = random.new(seed)
  rules = Rules.parse(drawn_rules(edit rng, true))
  expect_schedule_to_agree(rules, "x", ("y", number("1")), Range {})
}

// With y at 1/3, many boundaries fit no count of places, and some pieces lie between two values.
test "a schedule with places agrees with solving at the values that it can have" (seed: u32) {
  var rng = random.new(seed)
  has_leeway = rng.below(2) == 0
  rules = drawn_rules(edit rng, has_leeway)
  y = number(one_of(edit rng, ["1", "1/3", "0.995", "-0.04"]))
  expect_rounded_schedule_to_agree(rules, "x", ("y", y), Range {}, rng.below(3))
}

// A band of about one whole number, or one between two of them, or one with no end.
fn band(edit rng: random.Rng) -> Text {
  n = rng.below(5)
  one_of(edit rng, [
    "x = {n}",
    "x = {n}",
    "{n} <= x < {n}.5",
    "{n} - 0.5 < x < {n}.5",
    "{n} < x < {n + 1}",
    "{n}.5 <= x < {n + 1}",
    "x >= {n}",
    "x <= {n}",
  ])
}

// The formulas leave `credit` open, and fix `total` unless the row adds the credit to it.
fn banded_rules(edit rng: random.Rng) -> Text {
  var text = "input x, y\nquantity total = 6 * x + y\nquantity credit = credit\ntable price\n"
  count = 2 + rng.below(6)
  for at in 0..count {
    credit = one_of(edit rng, ["credit = 0", "credit = x", "credit <= x and credit <= 2"])
    charge = one_of(edit rng, ["5", "5", "x", "-total / 2", "-credit"])
    limits = if at == count - 1 and rng.below(2) == 0 { "0 < 1" } else { band(edit rng) }
    text.add("{at} | {limits} and {credit} | total += {charge}\n")
  }

  text + "table post\nflat | | total += x / 4\nprefer earliest price\nprefer highest credit"
}

test "a schedule of narrow bands agrees with solving at whole numbers" (seed: u32) {
  var rng = random.new(seed)
  expect_rounded_schedule_to_agree(banded_rules(edit rng), "x", ("y", number("1/3")), Range {}, 0)
}

// Each range between two whole numbers may go to a row of its own, which leaves the other row with
// single values. That one's credit can bend at a whole number or between two.
test "a row that's interrupted between whole numbers is split only where it has to be" (seed: u32) {
  var rng = random.new(seed)
  var text = "input x, y\nquantity total = 6 * x + y\nquantity credit = credit\ntable price\n"
  for n in 0..5 {
    if rng.below(4) == 0 { continue }
    text.add("{n} | {n}{one_of(edit rng, ["", "", "", ".25"])} < x < {n + 1} and credit = 0\n")
  }

  bend = "{rng.below(10)} / 2"
  credit = one_of(edit rng, [
    "credit = x",
    "credit <= x",
    "credit <= x and credit <= {bend}",
    "credit <= x and credit <= 2 * {bend} - x",
  ])

  text.add("whole | {credit} | total -= {one_of(edit rng, ["0", "total / 2", "credit"])}\n")
  text.add("prefer earliest price\nprefer highest credit")
  low = rng.below(3)
  within = Range.between(number("{low}"), number("{2 * low + rng.below(9)}/2"))
  expect_rounded_schedule_to_agree(text, "x", ("y", number("1/3")), within, 0)
}
