// Runs rules that are much larger than the few tables that the package is meant for.

import outcomes { Fraction, Rules }

// Tables of ten bands each, in which every table adjusts what the next one tests.
fn ring_of_tables(count: Int) -> Rules {
  var text = "input x\n"
  for table in 0..count {
    text.add("quantity q{table} = x\ntable t{table}\n")
    for band in 0..10 {
      low = if band == 0 { "" } else { "{band * 100} <= " }
      high = if band == 9 { "" } else { " < {band * 100 + 100}" }
      text.add("r{band} | {low}q{table}{high} | q{(table + 1) % count} -= {band}% * q{table}\n")
    }
  }

  Rules.parse(text)
}

// One table, in which each band's rebate leaves a gap at its bottom.
fn long_table(rows: Int) -> Rules {
  var text = "input x\nquantity y = x\ntable t\n"
  for row in 0..rows {
    text.add("r{row} | {row} <= y < {row + 1} | y -= {row} / 7\n")
  }

  Rules.parse(text)
}

// Tables of ten tiers each, which have no tops, so that nearly all combinations overlap.
fn stack_of_tiers(count: Size) -> Rules {
  var text = "input x\nquantity y = x\n"
  for table in 0..count {
    text.add("table t{table}\n")
    for tier in 0..10 {
      text.add("r{tier} | y >= {tier} | y -= {tier} / 1{"0".repeat(table)}\n")
    }
  }

  Rules.parse(text)
}

fn timed<E>(name: Str, work: fn() -> Bool fails E) {
  start = Clock.monotonic()
  if not work() { panic("wrong answer: {name}") }
  Console.print("{name}: {Clock.monotonic() - start}")
}

fn main() {
  ring = ring_of_tables(5)
  x = Fraction.from_int(550)
  timed("solve 100,000 combinations", () => {
    answer = ring.solve([("x", x)])
    answer.rejections.size == 99_999
      and answer.verdict is :one(outcome)
      and outcome.values["q0"] == Fraction.read("11000/21")
  })

  timed("map 100,000 combinations", () => {
    ring.map("x").first_where(stretch => stretch.range.has(x))?.count == :one
  })

  timed("find the gaps of 100,000 overlapping combinations", () => {
    stack_of_tiers(5).gaps("x").map(gap => gap.describe("x")) == ["x < 0"]
  })

  timed("find the gaps of a table of 20,000 rows", () => {
    long_table(20_000).gaps("x").size == 20_001
  })

  timed("map a table of 20,000 rows", () => {
    long_table(20_000).map("x").count(stretch => stretch.count == :no_outcome) == 20_001
  })
}
