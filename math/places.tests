import ./shorthand { number }

fn written(range: Range, places: Size) -> Text {
  to_places(range, places)?.describe("x") else "nothing"
}

test "an end keeps its sign, and is rounded so that no cent changes sides" {
  limit = number(each("111.111", "1000/9", "111.115", "111.119"))
  expect written(Range { low: :including(limit) }, 2) == "x >= 111.12"
  expect written(Range { low: :excluding(limit) }, 2) == "x > 111.11"
  expect written(Range { high: :including(limit) }, 2) == "x <= 111.11"
  expect written(Range { high: :excluding(limit) }, 2) == "x < 111.12"
  expect written(Range { low: :including(limit.neg()) }, 2) == "x >= -111.11"
  expect written(Range { high: :including(limit.neg()) }, 2) == "x <= -111.12"
}

test "a range between two cents has nothing in cents, even if its ends fit" {
  between = Range { low: :excluding(number("99.99")), high: :excluding(number("100")) }
  expect written(between, 2) == "nothing"
  expect written(between, 3) == "99.99 < x < 100"
}

expect written(Range { low: :including(number("1/3")) }, 30) == "x >= 0.{"3".repeat(29)}4"

fn any_bound() -> Bound {
  limit = number("{each(-4..=4)}/3")
  each(Bound.unbounded, Bound.including(limit), Bound.excluding(limit))
}

test "a rounded range has the same whole numbers, and is none if there are none" {
  range = Range { low: any_bound(), high: any_bound() }
  wholes = [-2, -1, 0, 1, 2].map(Fraction.from_int)
  members = wholes.filter(whole => range.has(whole))
  if to_places(range, 0) is some(shown) {
    expect not members.is_empty() and wholes.filter(whole => shown.has(whole)) == members
    expect only_value(shown, 0)
      == if members is [only] and only != wholes[0] and only != wholes[4] { only } else { none }
  } else {
    expect members.is_empty()
  }
}
