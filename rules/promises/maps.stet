// What a caller is promised of a map's stretches.

import ../../math/fraction { Fraction }
import ../../math/linear { Point }
import ../answer { Count, Stretch }
import ../meaning { is_outcome, value_of }
import ../model { Combination, Model }
import ./naming { names_rows }

// Each stretch lists all the rows that are consistent anywhere in it, and counts them rightly.
pub spec fn hide_no_rows(
  stretches: [Stretch],
  model: Model,
  input: Str,
  others: [(Str, Fraction)],
) -> Bool {
  every stretch in stretches {
    suits(stretch.count, stretch.rows.size) and every combination: Combination {
      every point: Point {
        if is_outcome(model, others, combination, point)
            and value_of(model, input, point).is_in(stretch.range) {
          any rows in stretch.rows { names_rows(rows, model, combination) }
        }
      }
    }
  }
}

// One combination counts as several outcomes if it fits infinitely many values.
pub spec fn suits(count: Count, combinations: Int) -> Bool {
  match count {
    :no_outcome => combinations == 0
    :one => combinations == 1
    :several => combinations >= 1
  }
}
