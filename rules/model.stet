// Checks a definition, and gives the constraints for each combination of its rows.

import ../math/formula { Formula, compare, fixed_at }
import ../math/fraction { Fraction }
import ../math/linear { Constraint, Point, meets_all }
import ../math/number { Number, equals_chains }
import ./answer { InvalidInput, Rows, Values }
import ./definition { Definition, InvalidRules, Preference, Row, Table }
import ./judge { Demands }
import ./meaning {
  adds_up, after, after_rows, are_complete, conditions_of, follows, has_inputs, has_rows_of,
  is_adjusted, picks_from, rows_allow, stands_for,
}
import ./promises/naming { names_rows, shows_value, shows_values }
import ./syntax { Adjustment, Columns, Condition }

// The inputs have the first columns, and the quantities have the rest.
pub type Model {
  pub readonly inputs: List<Text>,
  pub readonly quantities: List<ParsedQuantity>,
  pub readonly tables: List<ParsedTable>,
  pub readonly preferences: List<ParsedPreference>,
}
  claim are_distinct(@inputs) and are_distinct(@quantities.map(quantity => quantity.name))
  claim are_distinct(@tables.map(table => table.name))
  claim every table in @tables { are_distinct(table.rows.map(row => row.name)) }
  claim every table in @tables {
    are_positions(table.positions, table.rows.map(row => row.name))
  }
  claim every at, quantity in @quantities { quantity.column == 1 + @inputs.size + at }
  claim every preference in @preferences {
    preference.is_within(1 + @inputs.size + @quantities.size)
  }

pub data ParsedQuantity { name: Text, column: Size, start: Formula }
pub data ParsedTable { name: Text, rows: List<ParsedRow>, positions: Map<Text, Size> }
pub data ParsedRow { name: Text, conditions: List<Condition>, adjustments: List<Adjustment> }

// Each has a quantity's column, or for `earliest`, a table's position.
pub type ParsedPreference = lowest(Size) | highest(Size) | earliest(Size)

pub spec fn ParsedPreference.is_within(self, width: Int) -> Bool {
  match self {
    :lowest(column) | :highest(column) => column < width
    :earliest(_) => true
  }
}

// The position of one row in each table.
pub type Combination = List<Size>

pub fn Model.new(definition: Definition) -> Model fails InvalidRules {
  claim if succeeds { follows(result, definition) }

  var columns = Columns()
  declare(edit columns, "input", definition.inputs)
  declare(edit columns, "quantity", definition.quantities.map(quantity => quantity.name))

  var quantities = List<ParsedQuantity>()
  for quantity in definition.quantities {
    start = syntax.parse_formula(quantity.start, columns) catch e {
      fail InvalidRules { place: "quantity {quantity.name}", problem: e.message }
    }

    quantities.push(ParsedQuantity { name: quantity.name, column: columns[quantity.name], start })
  }

  _ = positions_by_name("table", definition.tables.map(table => table.name))
  tables = definition.tables.map(table => parse_table(table, columns, definition.inputs))
  preferences = definition.preferences.map(wish => parse_preference(wish, quantities, tables))
  Model { inputs: definition.inputs, quantities, tables, preferences }
}

// Gives each name the next column.
fn declare(edit columns: Columns, kind: Str, names: [Text]) {
  claim if succeeds {
    are_distinct(names) and columns.size == (old columns).size + names.size
  }

  claim if succeeds {
    every at, name in names { columns.get(name) == (old columns).size + at + 1 }
  }

  for name in names {
    place = "{kind} {name}"
    if columns.has(name) {
      fail InvalidRules { place, problem: "that name is already in use" }
    }

    if not syntax.is_name(name) {
      problem =
        "a name has only ASCII letters, digits and _, doesn't start with a digit, and isn't `and`"
      fail InvalidRules { place, problem }
    }

    column = columns.size + 1
    columns[name] = column
  }
}

spec fn are_distinct(names: [Text]) -> Bool {
  every later in 0..names.size {
    every at in 0..later { names[at] != names[later] }
  }
}

spec fn are_positions(positions: Map<Text, Size>, names: [Text]) -> Bool {
  every name, at in positions { at < names.size and names[at] == name }
}

// An answer identifies tables and rows by name, so two with the same one couldn't be told apart.
fn positions_by_name(kind: Str, names: [Text]) -> Map<Text, Size> {
  claim if succeeds { are_distinct(names) and are_positions(result, names) }

  var positions = Map<Text, Size>()
  for at, name in names {
    if name.is_blank() {
      fail InvalidRules { place: "{kind} {at + 1}", problem: "it needs a name" }
    }

    if positions.has(name) {
      fail InvalidRules { place: "{kind} {name}", problem: "that name is already in use" }
    }

    positions[name] = at
  }

  positions
}

fn parse_table(table: Table, columns: Columns, inputs: [Text]) -> ParsedTable {
  claim if succeeds {
    has_rows_of(result, table)
      and are_distinct(result.rows.map(row => row.name))
      and are_positions(result.positions, result.rows.map(row => row.name))
  }

  place = "table {table.name}"
  if table.rows.is_empty() { fail InvalidRules { place, problem: "it has no rows" } }
  positions = positions_by_name("{place}, row", table.rows.map(row => row.name))
  rows = table.rows.map(row => parse_row("{place}, row {row.name}", row, columns, inputs))
  ParsedTable { name: table.name, rows, positions }
}

fn parse_row(place: Str, row: Row, columns: Columns, inputs: [Text]) -> ParsedRow {
  claim if succeeds { result.name == row.name }

  conditions = syntax.parse_conditions(row.conditions, columns) catch e {
    fail InvalidRules { place: "{place}, conditions", problem: e.message }
  }

  adjustments = syntax.parse_adjustments(row.adjustments, columns) catch e {
    fail InvalidRules { place: "{place}, adjustments", problem: e.message }
  }

  for adjustment in adjustments {
    if inputs.get(adjustment.column - 1) is some(input) {
      problem = "{input} is an input, so adjust a quantity that starts as {input} instead"
      fail InvalidRules { place: "{place}, adjustments", problem }
    }
  }

  ParsedRow { name: row.name, conditions, adjustments }
}

fn parse_preference(
  preference: Preference,
  quantities: [ParsedQuantity],
  tables: [ParsedTable],
) -> ParsedPreference {
  claim if succeeds { stands_for(result, preference, quantities, tables) }

  match preference {
    :lowest(name) => :lowest(preferred_column(name, quantities))
    :highest(name) => :highest(preferred_column(name, quantities))
    :earliest(name) => {
      position = tables.find_where(table => table.name == name)
        else fail InvalidRules { place: "preference for {name}", problem: "that isn't a table" }
      :earliest(position)
    }
  }
}

fn preferred_column(name: Str, quantities: [ParsedQuantity]) -> Size {
  quantities.first_where(quantity => quantity.name == name)?.column
    else fail InvalidRules { place: "preference for {name}", problem: "that isn't a quantity" }
}

// The number of columns, with column 0.
pub fn Model.width(self) -> Size { 1 + @inputs.size + @quantities.size }

// Lists every combination, with the first table's row changing most slowly.
pub fn Model.combinations(self) -> List<Combination> {
  claim every combination: Combination {
    result.has(combination) == picks_from(@tables, combination)
  }

  var all: List<Combination> = [[]]
  for table in @tables { all = with_each_row(all, table.rows.size) }
  all
}

fn with_each_row(shorter: [Combination], row_count: Size) -> List<Combination> {
  claim every combination: Combination {
    result.has(combination) == extends(combination, shorter, row_count)
  }

  var longer = List<Combination>()
  for at, earlier in shorter {
    for row in 0..row_count {
      invariant every combination: Combination {
        longer.has(combination)
          == (extends(combination, shorter[..at], row_count)
            or extends(combination, shorter[at..at + 1], row))
      }

      longer.push(earlier + [row])
    }
  }

  longer
}

spec fn extends(combination: [Size], shorter: [Combination], row_count: Int) -> Bool {
  combination.last() is some(row)
    and row < row_count
    and any earlier in shorter { earlier == combination[..combination.size - 1] }
}

pub fn Model.row_names(self, combination: [Size]) -> Rows {
  claim if combination.size == @tables.size { names_rows(result, self, combination) }

  var names = Rows()
  for at, table in @tables {
    invariant names.size == at
      and every later in at..@tables.size { not names.has(@tables[later].name) }
    invariant every done in 0..at {
      combination.get(done) is some(position)
        and @tables[done].rows.get(position) is some(row)
        and names.get(@tables[done].name) == row.name
    }

    names[table.name] = table.rows[combination[at]].name
  }

  names
}

// The opposite of `row_names`.
pub fn Model.combination_of(self, rows: Rows) -> Combination {
  require rows.size == @tables.size
  claim names_rows(rows, self, result)

  @tables.map(table => table.positions[rows[table.name]])
}

pub fn Model.values_at(self, point: Point) -> Values {
  claim shows_values(result, self, point)

  var values = Values()
  values.reserve(@quantities.size)  // Each rejection keeps one of these, so spare room adds up.
  for at, quantity in @quantities {
    invariant values.size == at and every later in @quantities[at..] { not values.has(later.name) }
    invariant every done in @quantities[..at] { shows_value(values, done, point) }

    values[quantity.name] = point.value(quantity.column)
  }

  values
}

// Returns constraints that fix each input at its value, apart from one that's to be varied.
pub fn Model.given(self, values: [(Str, Fraction)], varied: Str? = none) -> List<Constraint>
    fails InvalidInput {
  claim succeeds == are_complete(self, values, varied)
  claim if succeeds {
    every point: Point { meets_all(result, point) == has_inputs(self, values, point) }
  }

  var seen = Set<Text>(), given = List<Constraint>()
  if varied is some(name) { _ = seen.add(name) }
  for at, (name, value) in values {
    invariant every known: Text {
      seen.has(known) == (varied == known or any input in values[..at] { input.0 == known })
    }

    invariant every input in values[..at] {
      varied != input.0 and any known in @inputs { known == input.0 }
    }

    invariant every later in 0..at {
      every earlier in 0..later { values[earlier].0 != values[later].0 }
    }

    invariant every point: Point {
      meets_all(given, point) == has_inputs(self, values[..at], point)
    }

    given.push(fixed_at(@width(), @input_column(name), value))
    if not seen.add(name) { fail :repeated(name) }
  }

  if @inputs.first_where(name => not seen.has(name)) is some(name) { fail :missing(name) }
  given
}

pub fn Model.input_column(self, name: Str) -> Size fails InvalidInput {
  claim succeeds == any input in @inputs { input == name }
  claim if succeeds { 1 <= result <= @inputs.size and @inputs[result - 1] == name }

  position = @inputs.find_where(input => input == name) else fail :unknown(name)
  position + 1
}

pub fn Model.demands(self, combination: [Size], given: [Constraint]) -> Demands {
  claim result.width == @width() and result.given == given
  claim @is_stated_by(result, combination)
  claim every point: Point {
    meets_all(result.equations, point) == is_adjusted(self, combination, point)
  }

  claim every point: Point {
    meets_all(result.conditions, point) == rows_allow(@tables, combination, point)
  }

  Demands {
    width: @width(),
    given,
    equations: @equations(combination),
    conditions: @conditions(combination),
  }
}

// Says whether the demands have this combination's equations and conditions, in their order.
pub spec fn Model.is_stated_by(self, demands: Demands, combination: [Size]) -> Bool {
  demands.conditions
      == conditions_of(@tables, combination).map(placed => placed.condition.constraint)
    and demands.equations.size == @quantities.size
    and every at, quantity in @quantities {
      every point: Point {
        demands.equations[at].is_met(point) == adds_up(quantity, @tables, combination, point)
      }
    }
}

// Returns an equation for each quantity.
fn Model.equations(self, combination: [Size]) -> List<Constraint> {
  @quantities.map(quantity => @equation(quantity, combination))
}

// Returns the equation that a quantity equals its start plus these rows' adjustments.
fn Model.equation(self, quantity: ParsedQuantity, combination: [Size]) -> Constraint {
  claim every point: Point {
    if quantity.column < @width() {
      result.is_met(point) == adds_up(quantity, @tables, combination, point)
    }
  }

  var total = quantity.start
  for at, table in @tables {
    invariant every point: Point {
      total.exact_at(point).equals(after_rows(quantity, @tables[..at], combination, point))
    }

    adjustments = table.rows[combination[at]].adjustments
    for done, adjustment in adjustments {
      invariant every point: Point {
        total.exact_at(point).equals(
          after(
            after_rows(quantity, @tables[..at], combination, point),
            adjustments[..done],
            quantity.column,
            point,
          )
        )
      }

      if adjustment.column != quantity.column { continue }
      spec before = total
      total = total.plus(adjustment.amount)
      prove every point: Point {
        every sum: Number {
          if before.exact_at(point).equals(sum) {
            total.exact_at(point).equals(sum.plus(adjustment.amount.exact_at(point)))
          }
        }
      } by {
        equals_chains(
          total.exact_at(point),
          before.exact_at(point).plus(adjustment.amount.exact_at(point)),
          sum.plus(adjustment.amount.exact_at(point)),
        )
      }
    }
  }

  compare(Formula.variable(@width(), quantity.column), :equal, total)
}

// Returns the conditions of these rows, table by table.
fn Model.conditions(self, combination: [Size]) -> List<Constraint> {
  claim every point: Point {
    meets_all(result, point) == rows_allow(@tables, combination, point)
  }

  claim result == conditions_of(@tables, combination).map(placed => placed.condition.constraint)

  var constraints = List<Constraint>()
  for at, table in @tables {
    invariant constraints
      == conditions_of(@tables[..at], combination).map(placed => placed.condition.constraint)

    constraints.append(
      table.rows[combination[at]].conditions.map(condition => condition.constraint)
    )
  }

  constraints
}
