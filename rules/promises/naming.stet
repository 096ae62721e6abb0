// How the names in an answer stand for rows and values.

import ../../math/fraction { Fraction }
import ../../math/linear { Point }
import ../../math/number { Number }
import ../answer { Rows, Values }
import ../meaning { picks_from }
import ../model { Combination, Model, ParsedQuantity }

pub spec fn names_rows(rows: Rows, model: Model, combination: [Size]) -> Bool {
  picks_from(model.tables, combination)
    and rows.size == model.tables.size
    and every at, table in model.tables { rows.get(table.name) == table.rows[combination[at]].name }
}

pub spec fn shows_values(values: Values, model: Model, point: Point) -> Bool {
  values.size == model.quantities.size
    and every quantity in model.quantities { shows_value(values, quantity, point) }
}

pub spec fn is_value_of(value: Fraction, name: Str, model: Model, point: Point) -> Bool {
  any quantity in model.quantities {
    quantity.name == name and Number.of(value).equals(point.exact(quantity.column))
  }
}

pub spec fn shows_value(values: Values, quantity: ParsedQuantity, point: Point) -> Bool {
  values.get(quantity.name) is some(value) and Number.of(value).equals(point.exact(quantity.column))
}

// The names in an answer can't stand for two combinations.
pub proof fn names_are_unambiguous(rows: Rows, model: Model, a: Combination, b: Combination) {
  require names_rows(rows, model, a), names_rows(rows, model, b)
  claim a == b
}
