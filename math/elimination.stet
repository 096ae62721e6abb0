// Solves linear equations and inequalities exactly, by eliminating one variable at a time.
//
// A variable that's in an equation is substituted away, as in Gaussian elimination. Otherwise each
// of its lower bounds is paired with each upper one, as in Fourier-Motzkin elimination.

part proofs/elimination

import big { Integer }
import ./fraction { Fraction, ratio }
import ./linear {
  Constraint, Point, Relation, differ_only_in, dot, dot_along, dot_is_linear, entry, is_met_alike,
  meets_all, reduced, sum_at, weighted_sum,
}
import ./range { Bound, Range }

// `many` has one of infinitely many.
pub type Solutions = impossible | one(Point) | many(Point)

pub fn solve(system: [Constraint], width: Size) -> Solutions {
  claim if result is :one(only) { only.coordinates.size == width }
  claim match result {
    :impossible => every point: Point { not meets_all(system, point) }
    :one(only) => meets_all(system, only) and every point: Point {
      if meets_all(system, point) { point.agrees_with(only, width) }
    }
    :many(example) => meets_all(system, example)
  }

  // bounds[column] limits that variable in terms of the ones before it.
  var rest = Projection.new(system), bounds = List.filled(width, List<Fact>())
  for column in reverse 1..width {
    invariant bounds.size == width
    invariant every point: Point {
      if meets_all(system, point) { meets(rest.facts, point) }
    }

    invariant every point: Point {
      every done in column..width {
        if meets_all(system, point) { meets(bounds[done], point) }
      }
    }

    invariant every done in column..width { lacks(rest.facts, done) }
    invariant every done in column..width {
      every later in done + 1..width { lacks(bounds[done], later) }
    }

    bounds[column] = rest.eliminate(column)
  }

  if not rest.is_true(width) { return :impossible }

  var point = Point.origin(width), is_only = true
  for column in 1..width {
    invariant point.coordinates.size == width
    invariant every later in column..width { point.at(later) == 0 }
    invariant every other: Point {
      if is_only and meets_all(system, other) { other.agrees_with(point, column) }
    }

    range = range_along(bounds[column], point, column)
    value = range.example() else panic("elimination leaves a value for each variable")
    if not range.is_single() { is_only = false }
    next = point.with_value(column, value)
    prove every other: Point {
      if is_only and meets_all(system, other) { other.agrees_with(next, column + 1) }
    } by {
      prove meets(bounds[column], other)
      prove moves_only(bounds[column], other, point, column)
      prove range.has_ratio(other.at(column), other.at(0))
      prove value.equals_ratio(other.at(column), other.at(0))
      agreement_grows(other, point, next, column, value)
    }

    point = next
  }

  if not system.all(constraint => constraint.holds_at(point)) {
    panic("a solution meets its constraints")
  }

  if is_only { :one(point) } else { :many(point) }
}

// Returns the values that one variable has in the solutions, or none if there are no solutions.
pub fn range_of(system: [Constraint], width: Size, column: Size) -> Range? {
  require column > 0
  claim every point: Point {
    if meets_all(system, point) {
      result is some(range) and range.has_ratio(point.at(column), point.at(0))
    }
  }

  var rest = Projection.new(system)
  for other in reverse 1..width {
    invariant every point: Point {
      if meets_all(system, point) { meets(rest.facts, point) }
    }

    invariant every done in other..width { done == column or lacks(rest.facts, done) }

    if other != column { _ = rest.eliminate(other) }
  }

  bounds = rest.eliminate(column)
  origin = Point.origin(width)
  range = range_along(bounds, origin, column)
  if rest.is_true(width) { range } else { none }
}

// A system that some variables have been eliminated from, `pairings` of them by pairing bounds.
type Projection { facts: List<Fact>, pairings: Int }

// `sources` has a bit for each original inequality that went into the constraint.
type Fact { constraint: Constraint, sources: Integer }

fn Projection.new(system: [Constraint]) -> Projection {
  claim every point: Point {
    if meets_all(system, point) { meets(result.facts, point) }
  }

  facts = List.filled_by(system.size, at => {
    Fact { constraint: system[at], sources: Integer.from_int(1).shl(at) }
  })

  Projection { facts, pairings: 0 }
}

// Says whether a system that has no variables left is true.
fn Projection.is_true(self, width: Size) -> Bool {
  proved require every column in 1..width { lacks(@facts, column) }
  claim every point: Point {
    if meets(@facts, point) { result }
  }

  origin = Point.origin(width)
  for fact in @facts {
    if not fact.constraint.holds_at(origin) {
      prove every point: Point { not fact.constraint.is_met(point) } by {
        is_met_alike(fact.constraint, point, origin)
      }

      return false
    }
  }

  true
}

// Rewrites the system without one variable, so that it allows the same values of the others.
// Returns the facts that give that variable's range once the others are known.
fn Projection.eliminate(edit self, column: Size) -> List<Fact> {
  claim follow_from(@facts, old @facts) and follow_from(result, old @facts)
  claim lacks(@facts, column)

  var bounds = List<Fact>()
  for fact in replace(edit @facts, []) {
    invariant follow_from(@facts, old @facts) and follow_from(bounds, old @facts)
    invariant every bound in bounds { entry(bound.constraint.terms, column) != 0 }

    if fact.constraint.terms[column].is_zero() { @facts.push(fact) } else { bounds.push(fact) }
  }

  if bounds.find_where(bound => bound.constraint.relation == :zero) is some(at) {
    equation = bounds.remove(at)
    for bound in bounds {
      constraint = cancel(bound.constraint, equation.constraint, column)
      @facts.push(Fact { constraint, sources: bound.sources })
    }

    return [equation]
  }

  @pairings += 1
  @facts.append(pair_up(bounds, column, @pairings + 1))
  bounds
}

// Pairs each lower bound of a variable with each upper one.
//
// Keeping every pair would square the system's size each time. But after n pairings, a fact with
// more than n + 1 sources follows from the others (Chernikov's rule), and so does a second one with
// the same sources.
fn pair_up(bounds: [Fact], column: Size, max_sources: Int) -> List<Fact> {
  proved require every bound in bounds {
    bound.constraint.relation != :zero and entry(bound.constraint.terms, column) != 0
  }

  claim follow_from(result, bounds) and lacks(result, column)

  var pairs = List<Fact>(), seen = Set<Integer>()
  for lower in bounds {
    invariant follow_from(pairs, bounds) and lacks(pairs, column)

    if lower.constraint.terms[column].negative { continue }
    for upper in bounds {
      if not upper.constraint.terms[column].negative { continue }
      sources = lower.sources.bit_or(upper.sources)
      if sources.magnitude.count_ones() > max_sources or not seen.add(sources) { continue }
      pairs.push(Fact { constraint: cancel(lower.constraint, upper.constraint, column), sources })
    }
  }

  pairs
}

// Adds a multiple of `pivot` to a positive multiple of `target`, so that a variable drops out.
fn cancel(target: Constraint, pivot: Constraint, column: Size) -> Constraint {
  proved require entry(pivot.terms, column) != 0
  proved require pivot.relation == :zero
    or (target.relation != :zero and entry(pivot.terms, column) < 0 < entry(target.terms, column))
  claim every point: Point {
    if target.is_met(point) and pivot.is_met(point) { result.is_met(point) }
  }

  claim entry(result.terms, column) == 0
  claim every other: Int {
    if entry(target.terms, other) == 0 and entry(pivot.terms, other) == 0 {
      entry(result.terms, other) == 0
    }
  }

  (ours, theirs) = (target.terms[column], pivot.terms[column])
  pivot_weight = if theirs.negative { ours } else { ours.neg() }
  terms = weighted_sum(theirs.abs(), target.terms, pivot_weight, pivot.terms)
  relation = if pivot.relation == :above_zero { Relation.above_zero } else { target.relation }
  prove every point: Point {
    if target.is_met(point) and pivot.is_met(point) {
      relation.allows(dot(terms, point, terms.size))
    }
  } by {
    dot_is_linear(
      terms,
      theirs.value().abs(),
      target.terms,
      pivot_weight.value(),
      pivot.terms,
      point,
      terms.size,
    )
  }

  Constraint { terms: reduced(terms), relation }
}

// Returns the values of one variable that meet its bounds, with the other variables as they are at
// `start`. That variable has to be 0 there.
fn range_along(bounds: [Fact], start: Point, column: Size) -> Range {
  proved require start.at(column) == 0
  claim covers(result, bounds, start, column)

  var range = Range {}
  for fact in bounds {
    invariant covers(range, bounds, start, column)

    range = range.intersection(allowed_by(fact.constraint, start, column))
  }

  range
}

fn allowed_by(bound: Constraint, start: Point, column: Size) -> Range {
  proved require start.at(column) == 0
  claim bound.terms.size == start.coordinates.size
  claim every point: Point {
    if bound.is_met(point) and differ_only_in(bound.terms, point, start, column) {
      result.has_ratio(point.at(column), point.at(0))
    }
  }

  slope = bound.terms[column]
  limit = ratio(sum_at(bound.terms, start).neg(), slope.mul(start.coordinates[0]))
  prove every point: Point {
    if differ_only_in(bound.terms, point, start, column) {
      (point.at(column) * limit.bottom() - limit.top() * point.at(0)).sign() * slope.value().sign()
        == dot(bound.terms, point, bound.terms.size).sign()
    }
  } by {
    sum_changes_sign_at_limit(bound.terms, point, start, column, limit)
  }

  match bound.relation {
    :zero => Range.between(limit, limit)
    :at_least_zero => half_line(:including(limit), slope.negative)
    :above_zero => half_line(:excluding(limit), slope.negative)
  }
}

fn half_line(end: Bound, is_upper: Bool) -> Range {
  if is_upper { Range { high: end } } else { Range { low: end } }
}
