// What a caller is promised of the ranges in gaps, maps and schedules. If there are `places`,
// a promise is only about the numbers that have no more than those.

import ../../math/fraction { Fraction }
import ../../math/linear { Point }
import ../../math/number { Number }
import ../../math/range { Range }
import ../meaning { is_outcome, value_of }
import ../model { Combination, Model }

// Each number of the whole is in exactly one of the parts, and no other number is in any.
pub spec fn divide(parts: [Range], whole: Range, places: Size?) -> Bool {
  every number: Number {
    if number.is_possible(places) {
      number.is_in(whole) == (any part in parts { number.is_in(part) })
        and every later in 0..parts.size {
          every at in 0..later { not (number.is_in(parts[at]) and number.is_in(parts[later])) }
        }
    }
  }
}

// Each gap is inside the range that was asked about, and nothing is consistent anywhere in it.
pub spec fn are_true_gaps(
  gaps: [Range],
  model: Model,
  input: Str,
  others: [(Str, Fraction)],
  within: Range,
  places: Size?,
) -> Bool {
  every gap in gaps {
    (every number: Number {
      if number.is_possible(places) and number.is_in(gap) { number.is_in(within) }
    })
      and every combination: Combination {
        every point: Point {
          if is_outcome(model, others, combination, point)
              and value_of(model, input, point).is_possible(places) {
            not value_of(model, input, point).is_in(gap)
          }
        }
      }
  }
}
