// What checked rules mean, for claims. Nothing here refers to constraints or to the solver.

import ../math/fraction { Fraction }
import ../math/linear { Point }
import ../math/number { Number }
import ./definition { Definition, Preference, Table }
import ./model { Combination, Model, ParsedPreference, ParsedQuantity, ParsedTable }
import ./syntax { Adjustment, Condition }

// Says whether checked rules have everything in their definition, by the same names and in the same
// order. It leaves out how the text of a formula, a condition or an adjustment is read.
pub spec fn follows(model: Model, definition: Definition) -> Bool {
  model.inputs == definition.inputs
    and model.quantities.size == definition.quantities.size
    and model.tables.size == definition.tables.size
    and model.preferences.size == definition.preferences.size
    and (every at, quantity in definition.quantities { model.quantities[at].name == quantity.name })
    and (every at, table in definition.tables { has_rows_of(model.tables[at], table) })
    and every at, preference in definition.preferences {
      stands_for(model.preferences[at], preference, model.quantities, model.tables)
    }
}

pub spec fn has_rows_of(parsed: ParsedTable, table: Table) -> Bool {
  parsed.name == table.name
    and parsed.rows.size == table.rows.size
    and every at, row in table.rows { parsed.rows[at].name == row.name }
}

pub spec fn stands_for(
  parsed: ParsedPreference,
  preference: Preference,
  quantities: [ParsedQuantity],
  tables: [ParsedTable],
) -> Bool {
  match preference {
    :lowest(name) => parsed is :lowest(column) and is_column_of(column, name, quantities)
    :highest(name) => parsed is :highest(column) and is_column_of(column, name, quantities)
    :earliest(name) => parsed is :earliest(at) and at < tables.size and tables[at].name == name
  }
}

spec fn is_column_of(column: Int, name: Str, quantities: [ParsedQuantity]) -> Bool {
  any quantity in quantities { quantity.name == name and quantity.column == column }
}

// Says whether a point has the value that the caller gave to each of these inputs.
pub spec fn has_inputs(model: Model, inputs: [(Str, Fraction)], point: Point) -> Bool {
  every input in inputs {
    every at in 0..model.inputs.size {
      if model.inputs[at] == input.0 { point.exact(at + 1).equals(Number.of(input.1)) }
    }
  }
}

pub spec fn is_input(model: Model, name: Str) -> Bool {
  any input in model.inputs { input == name }
}

pub spec fn value_of(model: Model, input: Str, point: Point) -> Number {
  point.exact((model.inputs.find_where(name => name == input) else 0) + 1)
}

// Says whether the caller gave each input once, apart from a varied one, and nothing else.
pub spec fn are_complete(model: Model, inputs: [(Str, Fraction)], varied: Str?) -> Bool {
  (every input in inputs { varied != input.0 and is_input(model, input.0) })
    and (every later in 0..inputs.size {
      every at in 0..later { inputs[at].0 != inputs[later].0 }
    })
    and every name in model.inputs {
      varied == name or any input in inputs { input.0 == name }
    }
}

pub spec fn picks_from(tables: [ParsedTable], combination: [Size]) -> Bool {
  combination.size == tables.size
    and every at in 0..tables.size { combination[at] < tables[at].rows.size }
}

pub spec fn is_outcome(
  model: Model,
  inputs: [(Str, Fraction)],
  combination: [Size],
  point: Point,
) -> Bool {
  has_inputs(model, inputs, point) and is_consistent(model, combination, point)
}

// Says whether a combination of rows is consistent at a point: after all of its adjustments, all of
// its conditions hold.
pub spec fn is_consistent(model: Model, combination: [Size], point: Point) -> Bool {
  picks_from(model.tables, combination)
    and is_adjusted(model, combination, point)
    and rows_allow(model.tables, combination, point)
}

pub spec fn is_adjusted(model: Model, combination: [Size], point: Point) -> Bool {
  every quantity in model.quantities { adds_up(quantity, model.tables, combination, point) }
}

// Says whether a quantity's value is its start plus the chosen rows' adjustments.
pub spec fn adds_up(
  quantity: ParsedQuantity,
  tables: [ParsedTable],
  combination: [Size],
  point: Point,
) -> Bool {
  point.exact(quantity.column).equals(after_rows(quantity, tables, combination, point))
}

pub spec fn after_rows(
  quantity: ParsedQuantity,
  tables: [ParsedTable],
  combination: [Size],
  point: Point,
) -> Number {
  if tables.size == 0 { return quantity.start.exact_at(point) }
  before = after_rows(quantity, tables[..tables.size - 1], combination, point)
  after(before, adjustments_in(tables, combination, tables.size - 1), quantity.column, point)
}

// Adds those of the adjustments that are to this column.
pub spec fn after(start: Number, adjustments: [Adjustment], column: Int, point: Point) -> Number {
  last = adjustments.last() else return start
  before = after(start, adjustments[..adjustments.size - 1], column, point)
  if last.column == column { before.plus(last.amount.exact_at(point)) } else { before }
}

// Says whether a point meets every condition of the combination's row in each of these tables.
pub spec fn rows_allow(tables: [ParsedTable], combination: [Size], point: Point) -> Bool {
  every at in 0..tables.size {
    combination.get(at) is some(position)
      and tables[at].rows.get(position) is some(row)
      and every condition in row.conditions { condition.is_true(point) }
  }
}

pub spec fn adjustments_in(tables: [ParsedTable], combination: [Size], at: Int) -> [Adjustment] {
  table = tables.get(at) else return []
  position = combination.get(at) else return []
  row = table.rows.get(position) else return []
  row.adjustments
}

// A condition, with the names of the table and the row that it's in.
pub spec data PlacedCondition { table: Text, row: Text, condition: Condition }

// Lists the conditions of the combination's row in each of these tables.
pub spec fn conditions_of(tables: [ParsedTable], combination: [Size]) -> [PlacedCondition] {
  table = tables.last() else return []
  before = conditions_of(tables[..tables.size - 1], combination)
  position = combination.get(tables.size - 1) else return before
  row = table.rows.get(position) else return before
  before + row.conditions.map(condition => PlacedCondition {
    table: table.name,
    row: row.name,
    condition,
  })
}

// Some rows and some values, which may be an outcome.
pub spec data Candidate { combination: Combination, point: Point }

// Says whether a preference likes `a` better than `b`.
pub spec fn favors(preference: ParsedPreference, a: Candidate, b: Candidate) -> Bool {
  match preference {
    :lowest(column) => a.point.exact(column).is_below(b.point.exact(column))
    :highest(column) => b.point.exact(column).is_below(a.point.exact(column))
    :earliest(table) => a.combination.get(table) is some(ours)
      and b.combination.get(table) is some(theirs)
      and ours < theirs
  }
}

pub spec fn ties(preferences: [ParsedPreference], a: Candidate, b: Candidate) -> Bool {
  every preference in preferences {
    not favors(preference, a, b) and not favors(preference, b, a)
  }
}

// Says whether the first preference that tells two candidates apart likes `a` better.
pub spec fn beats(preferences: [ParsedPreference], a: Candidate, b: Candidate) -> Bool {
  last = preferences.last() else return false
  earlier = preferences[..preferences.size - 1]
  beats(earlier, a, b) or (ties(earlier, a, b) and favors(last, a, b))
}
