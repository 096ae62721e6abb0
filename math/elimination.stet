// Solves linear equations and inequalities exactly, by eliminating one variable at a time.
//
// A variable that's in an equation is substituted away, as in Gaussian elimination. The others drop
// out of a weighted sum of the inequalities, whose weights simplex.stet finds.

part proofs/elimination

import big { Integer, Nat }
import ./fraction { Fraction, ratio }
import ./linear {
  Constraint, Point, Relation, differ_only_in, dot, dot_along, dot_is_linear, entry, is_met_alike,
  meets_all, reduced, sum_at, weighted_sum,
}
import ./range { Bound, Range }
import ./simplex { Goal, tightest_weights }

// `many` has one of infinitely many.
pub type Solutions = impossible | one(Point) | many(Point)

pub fn solve(system: [Constraint], width: Size) -> Solutions {
  claim if result is :one(only) { only.coordinates.size == width }
  claim match result {
    :impossible => every point: Point { not meets_all(system, point) }
    :one(only) => meets_all(system, only) and every point: Point {
      if meets_all(system, point) { point.agrees_with(only, width) }
    }
    :many(example) => meets_all(system, example)
  }

  // equations[column] gives that variable in terms of the ones before it, or is none if it's free.
  var rest = copy system, equations = List<Constraint?>.filled(width, none)
  for column in reverse 1..width {
    invariant equations.size == width and follow_from(rest, system)
    invariant every done in column..width { equations_lack(rest, done) }
    invariant every done in column..width {
      if equations[done] is some(equation) {
        follow_from([equation], system)
          and every later in done + 1..width { entry(equation.terms, later) == 0 }
      }
    }

    equations[column] = substitute(edit rest, column)
  }

  inequalities = inequalities_if_solvable(rest, width) else return :impossible

  var point = Point.origin(width), is_only = true
  for column in 1..width {
    invariant point.coordinates.size == width
    invariant every later in column..width { point.at(later) == 0 }
    invariant every other: Point {
      if is_only and meets_all(system, other) { other.agrees_with(point, column) }
    }

    bounds: List<Constraint> = if equations[column] is some(equation) {
      [equation]
    } else {
      bounds_on(inequalities, column, point, column)
    }

    range = range_along(bounds, point, column)
    value = range.example() else panic("elimination leaves a value for each variable")
    if not range.is_single() { is_only = false }
    next = point.with_value(column, value)
    prove every other: Point {
      if is_only and meets_all(system, other) { other.agrees_with(next, column + 1) }
    } by {
      prove range.has_ratio(other.at(column), other.at(0))
      prove value.equals_ratio(other.at(column), other.at(0))
      agreement_grows(other, point, next, column, value)
    }

    point = next
  }

  if not system.all(constraint => constraint.holds_at(point)) {
    panic("a solution meets its constraints")
  }

  if is_only { :one(point) } else { :many(point) }
}

// Returns the values that one variable has in the solutions, or none if there are no solutions.
pub fn range_of(system: [Constraint], width: Size, column: Size) -> Range? {
  require column > 0
  claim every point: Point {
    if meets_all(system, point) {
      result is some(range) and range.has_ratio(point.at(column), point.at(0))
    }
  }

  var rest = copy system
  for other in reverse 1..width {
    invariant every done in other..width { done == column or equations_lack(rest, done) }

    if other != column { _ = substitute(edit rest, other) }
  }

  equation = substitute(edit rest, column)
  inequalities = try inequalities_if_solvable(rest, width)
  origin = Point.origin(width)
  if equation is some(only) { return allowed_by(only, origin, column) }
  range_along(bounds_on(inequalities, column, origin, 1), origin, column)
}

// Returns a bound on one variable in terms of an earlier one, `varied`, or none if it has no bound
// on that side. Every solution meets the bound, and none is tighter where `varied` has `value`.
// There has to be a solution with that value, and equations have to fix the variables before it.
pub fn bound_near(
  system: [Constraint],
  width: Size,
  goal: Goal,
  varied: Size,
  value: Fraction,
) -> Constraint? {
  :lower_bound(column) | :upper_bound(column) = goal else panic("a bound is on a variable")
  var rest = copy system
  for other in reverse 1..width {
    if other != column and other != varied { _ = substitute(edit rest, other) }
  }

  substitute(edit rest, column)
    else tightest_sum(rest, goal, Point.origin(width).with_value(varied, value), varied + 1)
}

// If an equation has the variable, this removes and returns it, and rewrites the rest of the system
// without that variable.
fn substitute(edit system: List<Constraint>, column: Size) -> Constraint? {
  claim follow_from(system, old system) and equations_lack(system, column)
  claim if result is some(equation) { equation.relation == :zero and (old system).has(equation) }
  claim every other: Int {
    if equations_lack(old system, other) { equations_lack(system, other) }
  }

  position = try system.find_where(it => it.relation == :zero and not it.terms[column].is_zero())
  equation = system.remove(position)
  spec before = system
  for at, edit constraint in system {
    invariant every done in 0..at { is_rewritten(system[done], before[done], equation, column) }

    if not constraint.terms[column].is_zero() { constraint = cancel(constraint, equation, column) }
  }

  equation
}

// Adds a multiple of an equation to a positive multiple of `target`, so that a variable drops out.
fn cancel(target: Constraint, equation: Constraint, column: Size) -> Constraint {
  proved require equation.relation == :zero and entry(equation.terms, column) != 0
  claim is_rewritten(result, target, equation, column)

  (ours, theirs) = (target.terms[column], equation.terms[column])
  weight = if theirs.negative { ours } else { ours.neg() }
  terms = weighted_sum(theirs.abs(), target.terms, weight, equation.terms)
  prove every point: Point {
    if target.is_met(point) and equation.is_met(point) {
      target.relation.allows(dot(terms, point, terms.size))
    }
  } by {
    dot_is_linear(
      terms,
      theirs.value().abs(),
      target.terms,
      weight.value(),
      equation.terms,
      point,
      terms.size,
    )
  }

  Constraint { terms: reduced(terms), relation: target.relation }
}

// Given a system whose equations have no variables left, returns the constraints that do have some,
// or none if there's no solution.
fn inequalities_if_solvable(take system: List<Constraint>, width: Size) -> List<Constraint>? {
  claim every point: Point {
    if meets_all(old system, point) { result is some(rest) and meets_all(rest, point) }
  }

  origin = Point.origin(width)
  if system.any(constraint => is_contradiction(constraint, origin)) { return none }
  system.retain(has_variables)
  if system.is_empty() { return system }
  if tightest_sum(system, :constant, origin, 1) is some(sum) and is_contradiction(sum, origin) {
    return none
  }

  system
}

fn has_variables(constraint: Constraint) -> Bool {
  constraint.terms[1..].any(term => not term.is_zero())
}

// Says whether a constraint has no variables, and is false. Any point will do to try it at.
fn is_contradiction(constraint: Constraint, trial: Point) -> Bool {
  claim every point: Point { not (result and constraint.is_met(point)) }

  if has_variables(constraint) { return false }
  prove every point: Point { constraint.is_met(point) == constraint.is_met(trial) } by {
    is_met_alike(constraint, point, trial)
  }

  not constraint.holds_at(trial)
}

// Returns the tightest bound on each side of a variable, where it has one. The variables before
// `first_free` are as at `start`, and the others may have any value.
fn bounds_on(
  inequalities: [Constraint],
  column: Size,
  start: Point,
  first_free: Size,
) -> List<Constraint> {
  claim follow_from(result, inequalities)
  claim every other in first_free..start.coordinates.size {
    other == column or lacks(result, other)
  }

  var bounds = List<Constraint>()
  for goal in [Goal.lower_bound(column), Goal.upper_bound(column)] {
    bounds.push(tightest_sum(inequalities, goal, start, first_free) else continue)
  }

  bounds
}

// Adds the inequalities up with the weights that the simplex method proposes.
fn tightest_sum(
  inequalities: [Constraint],
  goal: Goal,
  start: Point,
  first_free: Size,
) -> Constraint? {
  claim if result is some(sum) {
    follow_from([sum], inequalities) and every column in first_free..start.coordinates.size {
      goal.keeps(column) or entry(sum.terms, column) == 0
    }
  }

  weights = try tightest_weights(inequalities, goal, start, first_free)
  width = start.coordinates.size
  var sum = truism(width)
  for at, inequality in inequalities {
    invariant follow_from([sum], inequalities)

    if not weights[at].is_zero() { sum = add(sum, weights[at], inequality) }
  }

  for column in first_free..width {
    if not goal.keeps(column) and not sum.terms[column].is_zero() {
      panic("the weights cancel the free variables")
    }
  }

  sum
}

// Returns the constraint that 0 >= 0.
fn truism(width: Size) -> Constraint {
  claim every point: Point { result.is_met(point) }

  Constraint { terms: List.filled(width, Integer.from_int(0)), relation: :at_least_zero }
}

// Adds a multiple of one inequality to another.
fn add(sum: Constraint, weight: Nat, inequality: Constraint) -> Constraint {
  proved require weight.value() > 0
  claim every point: Point {
    if sum.is_met(point) and inequality.is_met(point) { result.is_met(point) }
  }

  terms = weighted_sum(Integer.from_int(1), sum.terms, weight.to_integer(), inequality.terms)
  is_strict = sum.relation == :above_zero or inequality.relation == :above_zero
  relation = if is_strict { Relation.above_zero } else { Relation.at_least_zero }
  prove every point: Point {
    if sum.is_met(point) and inequality.is_met(point) {
      relation.allows(dot(terms, point, terms.size))
    }
  } by {
    dot_is_linear(terms, 1, sum.terms, weight.value(), inequality.terms, point, terms.size)
  }

  Constraint { terms, relation }
}

// Returns the values of one variable that meet its bounds, with the other variables as they are at
// `start`. That variable has to be 0 there.
fn range_along(bounds: [Constraint], start: Point, column: Size) -> Range {
  proved require start.at(column) == 0
  claim covers(result, bounds, start, column)

  var range = Range {}
  for bound in bounds {
    invariant covers(range, bounds, start, column)

    range = range.intersection(allowed_by(bound, start, column))
  }

  range
}

fn allowed_by(bound: Constraint, start: Point, column: Size) -> Range {
  proved require start.at(column) == 0
  claim bound.terms.size == start.coordinates.size
  claim every point: Point {
    if bound.is_met(point) and differ_only_in(bound.terms, point, start, column) {
      result.has_ratio(point.at(column), point.at(0))
    }
  }

  slope = bound.terms[column]
  limit = ratio(sum_at(bound.terms, start).neg(), slope.mul(start.coordinates[0]))
  prove every point: Point {
    if differ_only_in(bound.terms, point, start, column) {
      (point.at(column) * limit.bottom() - limit.top() * point.at(0)).sign() * slope.value().sign()
        == dot(bound.terms, point, bound.terms.size).sign()
    }
  } by {
    sum_changes_sign_at_limit(bound.terms, point, start, column, limit)
  }

  match bound.relation {
    :zero => Range.between(limit, limit)
    :at_least_zero => half_line(:including(limit), slope.negative)
    :above_zero => half_line(:excluding(limit), slope.negative)
  }
}

fn half_line(end: Bound, is_upper: Bool) -> Range {
  if is_upper { Range { high: end } } else { Range { low: end } }
}
