// Finds the weights with which some inequalities add up to the tightest one of a given form.
//
// This is the simplex method. It always takes the first weight that will do (Bland's rule), so it
// can't go round in a circle. It only proposes: a sum of true inequalities is true whatever its
// weights are, so a mistake here can't lose a solution.

import big { Integer, Nat }
import ./fraction { Fraction, ratio }
import ./linear { Constraint, Point, reduced, sum_at, weighted_sum }

// What the sum should be. A bound keeps the variable in its column, and a constant keeps none.
pub type Goal = lower_bound(Size) | upper_bound(Size) | constant

pub fn Goal.keeps(self, column: Int) -> Bool {
  self is :lower_bound(kept) | :upper_bound(kept) and kept == column
}

// Returns a weight for each inequality, or none if no sum has the goal's form.
//
// The variables from `first_free` on drop out of the sum, unless the goal keeps them. At `start`,
// the sum is as low as it can be, and then strict if it can be. Only ask for a bound if there's a
// solution in which the earlier variables are as at `start`.
pub fn tightest_weights(
  inequalities: [Constraint],
  goal: Goal,
  start: Point,
  first_free: Size,
) -> List<Nat>? {
  var tableau = Tableau {
    costs: [
      row_of(inequalities, 0, it => sum_at(it.terms, start)),
      row_of(inequalities, 0, leniency),
    ],
    equations: [Equation { terms: row_of(inequalities, 1, it => goal.measure(it)), basic: 0 }],
  }

  for column in first_free..start.coordinates.size {
    if not goal.keeps(column) {
      tableau.require_zero(row_of(inequalities, 0, it => it.terms[column]))
    }
  }

  // The weights all start at 0, which meets every equation but the first.
  while tableau.equations[0].basic == 0 {
    tableau.raise(try tableau.first_weight(at => tableau.equations[0].terms[at].sign() > 0))
  }

  while tableau.first_weight(at => tableau.lowers_cost(at)) is some(weight) {
    tableau.raise(weight)
  }

  // A point puts them over a common denominator.
  var weights = Point.origin(1 + inequalities.size)
  for equation in tableau.equations {
    weights = weights.with_value(equation.basic, equation.room_for(equation.basic))
  }

  weights.coordinates[1..].map(weight => weight.magnitude)
}

// The weights are scaled so that this adds up to 1.
fn Goal.measure(self, inequality: Constraint) -> Integer {
  match self {
    :lower_bound(column) => inequality.terms[column]
    :upper_bound(column) => inequality.terms[column].neg()
    :constant => Integer.from_int(1)
  }
}

fn leniency(inequality: Constraint) -> Integer {
  Integer.from_int(if inequality.relation == :above_zero { -1 } else { 0 })
}

// A row has a total in column 0, and then a term for each weight.
type Row = List<Integer>

fn row_of(inequalities: [Constraint], total: Int, term: fn(Constraint) -> Integer) -> Row {
  [Integer.from_int(total)] + inequalities.map(term)
}

// Says that the weighted terms come to the total. No other row has a term for the `basic` weight,
// which is 0 until one is chosen. A weight that isn't basic in any equation has the value 0.
type Equation { terms: Row, basic: Size }

// Returns the value at which one weight makes up the whole total.
fn Equation.room_for(self, weight: Size) -> Fraction { ratio(@terms[0], @terms[weight]) }

fn Equation.stops_before(self, other: Equation, weight: Size) -> Bool {
  order = @room_for(weight).compare(other.room_for(weight))
  order < 0 or (order == 0 and @basic < other.basic)
}

// The second cost breaks the first one's ties.
type Tableau { costs: [Row; 2], equations: List<Equation> }

fn Tableau.first_weight(self, is_wanted: fn(Size) -> Bool) -> Size? {
  for weight in 1..@costs[0].size {
    if is_wanted(weight) { return weight }
  }

  none
}

fn Tableau.lowers_cost(self, weight: Size) -> Bool {
  (@costs[0][weight].sign(), @costs[1][weight].sign()) < (0, 0)
}

// Adds an equation whose total is 0, unless it follows from the ones that were added before.
fn Tableau.require_zero(edit self, take terms: Row) {
  for equation in @equations[1..] { clear(edit terms, equation) }
  weight = terms.find_where(term => not term.is_zero()) else return
  if terms[weight].negative { terms = terms.map(term => term.neg()) }
  @equations.push(Equation { terms, basic: 0 })
  @make_basic(@equations.size - 1, weight)
}

// Raises a weight from 0 as far as it can go before another would fall below 0.
fn Tableau.raise(edit self, weight: Size) {
  var limit: Size? = none
  for at, equation in @equations {
    if equation.terms[weight].sign() <= 0 { continue }
    if limit is some(earlier) and @equations[earlier].stops_before(equation, weight) { continue }
    limit = at
  }

  @make_basic(limit else panic("there's a solution, so no sum is endlessly low"), weight)
}

fn Tableau.make_basic(edit self, at: Size, weight: Size) {
  var pivot = @equations.remove(at)
  pivot.basic = weight
  for edit cost in @costs { clear(edit cost, pivot) }
  for edit equation in @equations { clear(edit equation.terms, pivot) }
  @equations.insert(at, pivot)
}

// Takes a multiple of an equation from a row, so that the equation's basic weight drops out.
fn clear(edit row: Row, pivot: Equation) {
  if row[pivot.basic].is_zero() { return }
  row = reduced(weighted_sum(pivot.terms[pivot.basic], row, row[pivot.basic].neg(), pivot.terms))
}
