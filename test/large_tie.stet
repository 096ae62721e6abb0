// Schedules a tie of 10,000 combinations that beats rows with many boundaries.

import outcomes { Fraction, Range, Rules }
import tasks

const promo = "table promo\nstandard | |\np1 | total >= 100 | total -= 1% * cart\n"

// Four tables of ten rows, whose combinations add each amount in cents up to 99.99.
fn fees() -> List<Text> {
  List.filled_by(4, table => {
    rows = List.filled_by(10, row => "r{row} | | total += {row * 10.pow(table)} / 100\n")
    "table t{table}\n{rows.join("")}"
  })
}

fn schedule(lines: Str, places: Size?) -> List<Text> {
  within = Range { low: :including(Fraction.from_int(0)) }
  Rules.parse("input cart\nquantity total = cart\n{lines}")
    .schedule("cart", within: within, places: places)
    .map(piece => piece.describe("cart"))
}

fn standard_tie() -> Text {
  rows = List.filled_by(10_000, n => {
    "[promo: standard, t0: r{n / 1000}, t1: r{n / 100 % 10}, t2: r{n / 10 % 10}, t3: r{n % 10}]"
  })

  "cart >= 0: several outcomes, tied {rows.join(" and ")}"
}

// Returns the schedule, which has to take about as long as it does once the tie is broken.
fn timely_schedule(promo_at: Size, places: Size? = none) -> List<Text> {
  var tables = fees()
  tables.insert(promo_at, promo)
  lines = "{tables.join("")}prefer earliest promo"
  start = Clock.monotonic()
  _ = schedule("{lines}\nprefer lowest total", places)
  limits = tasks.Limits { cpu: :total((Clock.monotonic() - start) * 4) }
  tasks.isolated(limits, () => schedule(lines, places))
}

fn main() {
  // The combinations that tie can come together in solving's order, in runs, or one by one.
  if timely_schedule(0) != [standard_tie()] { panic("wrong tie") }
  for pieces in [timely_schedule(2, places: 2), timely_schedule(4)] {
    if pieces.size != 1 or pieces[0].count("promo: standard") != 10_000 { panic("wrong tie") }
  }
}
