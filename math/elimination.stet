// Solves linear equations and inequalities exactly, by eliminating one variable at a time.
//
// A variable that's in an equation is substituted away, as in Gaussian elimination. Otherwise each
// of its lower bounds is paired with each upper one, as in Fourier-Motzkin elimination.

import ./fraction { ratio }
import ./linear { Constraint, Point, Relation, reduced, sum_at, weighted_sum }
import ./range { Bound, Range }

// `many` has one of infinitely many.
pub type Solutions = impossible | one(Point) | many(Point)

pub fn solve(system: [Constraint], width: Size) -> Solutions {
  // bounds[column] limits that variable in terms of the ones before it.
  var rest = copy system, bounds = List.filled(width, List<Constraint>())
  for column in reverse 1..width { bounds[column] = eliminate(edit rest, column) }

  var point = Point.origin(width), is_only = true
  if not rest.all(constant => constant.holds_at(point)) { return :impossible }
  for column in 1..width {
    range = range_along(bounds[column], point, column)
    value = range.example() else panic("elimination leaves a value for each variable")
    if not range.is_single() { is_only = false }
    point = point.with_value(column, value)
  }

  if not system.all(constraint => constraint.holds_at(point)) {
    panic("a solution meets its constraints")
  }

  if is_only { :one(point) } else { :many(point) }
}

// Returns the values that one variable has in the solutions, or none if there are no solutions.
pub fn range_of(system: [Constraint], width: Size, column: Size) -> Range? {
  var rest = copy system
  for other in reverse 1..width {
    if other != column { _ = eliminate(edit rest, other) }
  }

  origin = Point.origin(width)
  range = range_along(eliminate(edit rest, column), origin, column)
  if rest.all(constant => constant.holds_at(origin)) { range } else { none }
}

// Rewrites a system without one variable, so that it allows the same values of the others. Returns
// the constraints that give that variable's range once the others are known.
fn eliminate(edit system: List<Constraint>, column: Size) -> List<Constraint> {
  var bounds = List<Constraint>()
  for constraint in replace(edit system, []) {
    if constraint.terms[column].is_zero() {
      system.push(constraint)
    } else {
      bounds.push(constraint)
    }
  }

  if bounds.find_where(bound => bound.relation == :zero) is some(at) {
    equation = bounds.remove(at)
    for bound in bounds { system.push(cancel(bound, equation, column)) }
    return [equation]
  }

  for lower in bounds {
    if lower.terms[column].negative { continue }
    for upper in bounds {
      if upper.terms[column].negative { system.push(cancel(lower, upper, column)) }
    }
  }

  bounds
}

// Adds a multiple of `pivot` to a positive multiple of `target`, so that a variable drops out.
fn cancel(target: Constraint, pivot: Constraint, column: Size) -> Constraint {
  (ours, theirs) = (target.terms[column], pivot.terms[column])
  pivot_weight = if theirs.negative { ours } else { ours.neg() }
  Constraint {
    terms: reduced(weighted_sum(theirs.abs(), target.terms, pivot_weight, pivot.terms)),
    relation: if pivot.relation == :above_zero { :above_zero } else { target.relation },
  }
}

// Returns the values of one variable that meet its bounds, with the other variables as they are at
// `point`. That variable has to be 0 there.
fn range_along(bounds: [Constraint], point: Point, column: Size) -> Range {
  var range = Range {}
  for bound in bounds {
    slope = bound.terms[column]
    limit = ratio(sum_at(bound.terms, point).neg(), slope.mul(point.coordinates[0]))
    range = range.intersection(match bound.relation {
      :zero => Range.between(limit, limit)
      :at_least_zero => half_line(:including(limit), slope.negative)
      :above_zero => half_line(:excluding(limit), slope.negative)
    })
  }

  range
}

fn half_line(end: Bound, is_upper: Bool) -> Range {
  if is_upper { Range { high: end } } else { Range { low: end } }
}
