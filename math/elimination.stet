// Solves linear equations and inequalities exactly, by eliminating one variable at a time.
//
// A variable that's in an equation is substituted away, as in Gaussian elimination. Otherwise each
// of its lower bounds is paired with each upper one, as in Fourier-Motzkin elimination.

import big { Integer }
import ./fraction { ratio }
import ./linear { Constraint, Point, Relation, reduced, sum_at, weighted_sum }
import ./range { Bound, Range }

// `many` has one of infinitely many.
pub type Solutions = impossible | one(Point) | many(Point)

pub fn solve(system: [Constraint], width: Size) -> Solutions {
  // bounds[column] limits that variable in terms of the ones before it.
  var rest = Projection.new(system), bounds = List.filled(width, List<Fact>())
  for column in reverse 1..width { bounds[column] = rest.eliminate(column) }

  var point = Point.origin(width), is_only = true
  if not rest.holds_at(point) { return :impossible }
  for column in 1..width {
    range = range_along(bounds[column], point, column)
    value = range.example() else panic("elimination leaves a value for each variable")
    if not range.is_single() { is_only = false }
    point = point.with_value(column, value)
  }

  if not system.all(constraint => constraint.holds_at(point)) {
    panic("a solution meets its constraints")
  }

  if is_only { :one(point) } else { :many(point) }
}

// Returns the values that one variable has in the solutions, or none if there are no solutions.
pub fn range_of(system: [Constraint], width: Size, column: Size) -> Range? {
  var rest = Projection.new(system)
  for other in reverse 1..width {
    if other != column { _ = rest.eliminate(other) }
  }

  origin = Point.origin(width)
  range = range_along(rest.eliminate(column), origin, column)
  if rest.holds_at(origin) { range } else { none }
}

// A system that some variables have been eliminated from, `pairings` of them by pairing bounds.
type Projection { facts: List<Fact>, pairings: Int }

// `sources` has a bit for each original inequality that went into the constraint.
type Fact { constraint: Constraint, sources: Integer }

fn Projection.new(system: [Constraint]) -> Projection {
  facts = List.filled_by(system.size, at => {
    Fact { constraint: system[at], sources: Integer.from_int(1).shl(at) }
  })

  Projection { facts, pairings: 0 }
}

fn Projection.holds_at(self, point: Point) -> Bool {
  @facts.all(fact => fact.constraint.holds_at(point))
}

// Rewrites the system without one variable, so that it allows the same values of the others.
// Returns the facts that give that variable's range once the others are known.
fn Projection.eliminate(edit self, column: Size) -> List<Fact> {
  var bounds = List<Fact>()
  for fact in replace(edit @facts, []) {
    if fact.constraint.terms[column].is_zero() { @facts.push(fact) } else { bounds.push(fact) }
  }

  if bounds.find_where(bound => bound.constraint.relation == :zero) is some(at) {
    equation = bounds.remove(at)
    for bound in bounds {
      constraint = cancel(bound.constraint, equation.constraint, column)
      @facts.push(Fact { constraint, sources: bound.sources })
    }

    return [equation]
  }

  @pairings += 1
  @facts.append(pair_up(bounds, column, @pairings + 1))
  bounds
}

// Pairs each lower bound of a variable with each upper one.
//
// Keeping every pair would square the system's size each time. But after n pairings, a fact with
// more than n + 1 sources follows from the others (Chernikov's rule), and so does a second one with
// the same sources.
fn pair_up(bounds: [Fact], column: Size, max_sources: Int) -> List<Fact> {
  var pairs = List<Fact>(), seen = Set<Integer>()
  for lower in bounds {
    if lower.constraint.terms[column].negative { continue }
    for upper in bounds {
      if not upper.constraint.terms[column].negative { continue }
      sources = lower.sources.bit_or(upper.sources)
      if sources.magnitude.count_ones() > max_sources or not seen.add(sources) { continue }
      pairs.push(Fact { constraint: cancel(lower.constraint, upper.constraint, column), sources })
    }
  }

  pairs
}

// Adds a multiple of `pivot` to a positive multiple of `target`, so that a variable drops out.
fn cancel(target: Constraint, pivot: Constraint, column: Size) -> Constraint {
  (ours, theirs) = (target.terms[column], pivot.terms[column])
  pivot_weight = if theirs.negative { ours } else { ours.neg() }
  Constraint {
    terms: reduced(weighted_sum(theirs.abs(), target.terms, pivot_weight, pivot.terms)),
    relation: if pivot.relation == :above_zero { :above_zero } else { target.relation },
  }
}

// Returns the values of one variable that meet its bounds, with the other variables as they are at
// `point`. That variable has to be 0 there.
fn range_along(bounds: [Fact], point: Point, column: Size) -> Range {
  var range = Range {}
  for fact in bounds {
    bound = fact.constraint
    slope = bound.terms[column]
    limit = ratio(sum_at(bound.terms, point).neg(), slope.mul(point.coordinates[0]))
    range = range.intersection(match bound.relation {
      :zero => Range.between(limit, limit)
      :at_least_zero => half_line(:including(limit), slope.negative)
      :above_zero => half_line(:excluding(limit), slope.negative)
    })
  }

  range
}

fn half_line(end: Bound, is_upper: Bool) -> Range {
  if is_upper { Range { high: end } } else { Range { low: end } }
}
