// Schedules a tie of 10,000 combinations that beats rows with many boundaries.

import outcomes { Fraction, Range, Rules }
import tasks

// Row n takes n percent off a total of at least n hundred.
fn promo(count: Int) -> Text {
  rows =
    List.filled_by(count, at => "p{at + 1} | total >= {at + 1}00 | total -= {at + 1}% * cart\n")
  "table promo\nstandard | |\n{rows.join("")}"
}

// Four tables of ten rows, whose combinations add each amount in cents up to 99.99.
fn fees() -> List<Text> {
  List.filled_by(4, table => {
    rows = List.filled_by(10, row => "r{row} | | total += {row * 10.pow(table)} / 100\n")
    "table t{table}\n{rows.join("")}"
  })
}

fn schedule(lines: Str, places: Size? = none) -> List<Text> {
  within = Range { low: :including(Fraction.from_int(0)) }
  Rules.parse("input cart\nquantity total = cart\n{lines}")
    .schedule("cart", within: within, places: places)
    .map(piece => piece.describe("cart"))
}

fn standard_tie() -> Text {
  rows = List.filled_by(10_000, n => {
    "[promo: standard, t0: r{n / 1000}, t1: r{n / 100 % 10}, t2: r{n / 10 % 10}, t3: r{n % 10}]"
  })

  "cart >= 0: several outcomes, tied {rows.join(" and ")}"
}

// A tie that's one piece has to take about as long as it does once a last preference breaks it.
fn check_cost(lines: Str, places: Size? = none) {
  start = Clock.monotonic()
  _ = schedule("{lines}\nprefer lowest total", places)
  limits = tasks.Limits { cpu: :total((Clock.monotonic() - start) * 4) }
  pieces = tasks.isolated(limits, () => schedule(lines, places))
  if pieces.size != 1 or not pieces[0].contains(" tied ") { panic("the tie isn't one piece") }
}

fn main() {
  lines = "{promo(1)}{fees().join("")}prefer earliest promo"
  pieces = tasks.isolated(limits: tasks.Limits { cpu: :total(10s) }, () => schedule(lines))
  if pieces != [standard_tie()] { panic("wrong tie") }

  // The combinations that tie can come together in solving's order, in runs, or one by one.
  for (position, places) in [(0, none), (2, some(2)), (4, none)] {
    var tables = fees()
    tables.insert(position, promo(1))
    check_cost("{tables.join("")}prefer earliest promo", places)
  }
}
