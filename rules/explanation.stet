// Puts names and numbers to what a rejected combination of rows breaks.

import ../math/fraction { Fraction }
import ../math/linear { Point, meets_all }
import ./answer { Broken, Reason, RowCondition }
import ./judge { Demands, Misfit }
import ./meaning { conditions_of, has_inputs }
import ./model { Model, ParsedTable }
import ./promises/naming { shows_values }
import ./promises/solving { is_true_reason, names_condition, shows_sides }
import ./syntax { Condition }

pub fn explain(model: Model, combination: [Size], misfit: Misfit) -> Reason {
  claim describes(result, misfit, model, combination)

  match misfit {
    :breaks(point, positions) => {
      broken = positions.map(position => {
        (condition, sides) = find_condition(model, combination, position)
        Broken { condition, left: sides.left.value_at(point), right: sides.right.value_at(point) }
      })

      :breaks(model.values_at(point), broken)
    }
    :conflict(positions) => :conflict(positions.map(at => find_condition(model, combination, at).0))
    :unsolvable(positions) => :unsolvable(positions.map(at => model.quantities[at].name))
  }
}

// Says whether a reason names just what's at the misfit's positions.
pub spec fn describes(reason: Reason, misfit: Misfit, model: Model, combination: [Size]) -> Bool {
  conditions = conditions_of(model.tables, combination)
  match misfit {
    :breaks(point, positions) => reason is :breaks(values, broken)
      and shows_values(values, model, point)
      and broken.size == positions.size
      and every at, position in positions {
        position < conditions.size and shows_sides(broken[at], conditions[position], point)
      }
    :conflict(positions) => reason is :conflict(names)
      and names.size == positions.size
      and every at, position in positions {
        position < conditions.size and names_condition(names[at], conditions[position])
      }
    :unsolvable(positions) => reason is :unsolvable(names)
      and names.size == positions.size
      and every at, position in positions {
        position < model.quantities.size and names[at] == model.quantities[position].name
      }
  }
}

// Finds a condition by its position among all of a combination's.
fn find_condition(
  model: Model,
  combination: [Size],
  position: Size,
) -> (RowCondition, read Condition) {
  claim conditions_of(model.tables, combination).get(position) is some(placed)
    and names_condition(result.0, placed)
    and identical(result.1, placed.condition)

  var skipped = 0
  for at, table in model.tables {
    row = table.rows[combination[at]]
    if row.conditions.get(position - skipped) is some(condition) {
      proof earlier_tables_come_first(model.tables, combination, at + 1)
      return (RowCondition { table: table.name, row: row.name, text: condition.text }, condition)
    }

    skipped += row.conditions.size
  }

  panic("a misfit refers to its own combination's conditions")
}

proof fn earlier_tables_come_first(tables: [ParsedTable], combination: [Size], count: Int) {
  require 0 <= count <= tables.size
  claim conditions_of(tables[..count], combination).is_prefix_of(conditions_of(tables, combination))

  if count < tables.size {
    earlier_tables_come_first(tables[..tables.size - 1], combination, count)
  }
}

// What's true of the constraints is true of the rules that they stand for.
pub proof fn reason_is_true(
  reason: Reason,
  misfit: Misfit,
  demands: Demands,
  model: Model,
  inputs: [(Str, Fraction)],
  combination: [Size],
) {
  require describes(reason, misfit, model, combination), misfit.is_true_of(demands)
  require every point: Point {
    meets_all(demands.given, point) == has_inputs(model, inputs, point)
  }

  require model.is_stated_by(demands, combination)
  claim is_true_reason(reason, model, inputs, combination)
}
