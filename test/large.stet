// Runs rules that are much larger than the few tables that the package is meant for.

import outcomes { Fraction, Rules }

// Tables of ten bands each, in which every table adjusts what the next one tests.
fn ring_of_tables(count: Int) -> Rules {
  var text = "input x\n"
  for table in 0..count {
    text.add("quantity q{table} = x\ntable t{table}\n")
    for band in 0..10 {
      low = if band == 0 { "" } else { "{band * 100} <= " }
      high = if band == 9 { "" } else { " < {band * 100 + 100}" }
      text.add("r{band} | {low}q{table}{high} | q{(table + 1) % count} -= {band}% * q{table}\n")
    }
  }

  Rules.parse(text)
}

// One table, in which each band's rebate leaves a gap at its bottom.
fn long_table(rows: Int) -> Rules {
  var text = "input x\nquantity y = x\ntable t\n"
  for row in 0..rows {
    text.add("r{row} | {row} <= y < {row + 1} | y -= {row} / 7\n")
  }

  Rules.parse(text)
}

fn timed<E>(name: Str, work: fn() -> Bool fails E) {
  start = Clock.monotonic()
  if not work() { panic("wrong answer: {name}") }
  Console.print("{name}: {Clock.monotonic() - start}")
}

fn main() {
  ring = ring_of_tables(5)
  x = Fraction.from_int(550)
  timed("solve 100,000 combinations", () => {
    answer = ring.solve([("x", x)])
    answer.rejections.size == 99_999
      and answer.verdict is :one(outcome)
      and outcome.values["q0"] == Fraction.read("11000/21")
  })

  timed("map 100,000 combinations", () => {
    ring.map("x").first_where(stretch => stretch.range.has(x))?.count == :one
  })

  timed("map a table of 20,000 rows", () => long_table(20_000).gaps("x").size == 20_001)
}
