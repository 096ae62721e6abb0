// Schedules 10,000 overlapping combinations, each time in at most 100 MB.

import outcomes { Fraction, Range, Rules }
import tasks

// Four tables of ten rows, whose combinations take each whole amount up to 9999 off the total.
fn schedule_of_rebates(preference: Str, start: Str = "cart", places: Size? = none) -> List<Text> {
  var text = "input cart\nquantity total = {start}\n"
  for table in 0..4 {
    text.add("table t{table}\n")
    for row in 0..10 {
      text.add("{row} | total >= 1000 | total -= {row * 10.pow(table)}\n")
    }
  }

  rules = Rules.parse("{text}prefer {preference}")
  within = Range { low: :including(Fraction.from_int(0)) }
  limits = tasks.Limits { memory: 100 << 20 }
  tasks
    .isolated(limits, () => rules.schedule("cart", within: within, places: places))
    .map(piece => piece.describe("cart"))
}

// The pieces before the first that has several outcomes, and then those that are given.
fn rebate_pieces(several: [Text]) -> List<Text> {
  first: List<Text> = [
    "0 <= cart < 1000: no outcome",
    "1000 <= cart < 1001: one outcome, [t0: 0, t1: 0, t2: 0, t3: 0] gives total = cart",
  ]

  first + several
}

fn lowest_piece(n: Int) -> Text {
  range = if n == 9999 { "cart >= 10999" } else { "{1000 + n} <= cart < {1001 + n}" }
  rows = "[t0: {n % 10}, t1: {n / 10 % 10}, t2: {n / 100 % 10}, t3: {n / 1000}]"
  "{range}: several outcomes, preferred {rows} gives total = cart - {n}; total jumps by -1"
}

fn main() {
  lowest = List.filled_by(9999, at => lowest_piece(at + 1))
  if schedule_of_rebates("lowest total") != rebate_pieces(lowest) { panic("wrong lowest totals") }

  highest =
    "cart >= 1001: several outcomes, preferred [t0: 0, t1: 0, t2: 0, t3: 0] gives total = cart"
  if schedule_of_rebates("highest total") != rebate_pieces([highest]) {
    panic("wrong highest totals")
  }

  // Up to 1,000 combinations tie in each piece.
  tied = schedule_of_rebates("earliest t0")
  if tied.size != 1002 or tied[1001].count(" and ") != 999 { panic("wrong ties") }

  // Two in three boundaries are rounded.
  in_cents = schedule_of_rebates("lowest total", "3 * cart", 2)
  if in_cents.size != 10_001 or not in_cents[10_000].starts_with("cart >= 3666.34: ") {
    panic("wrong cents")
  }
}
