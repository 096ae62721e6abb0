// Terms and lemmas for the proof that elimination loses no solution.

part of elimination

// Says whether no fact mentions a variable.
spec fn lacks(facts: [Constraint], column: Int) -> Bool {
  every fact in facts { entry(fact.terms, column) == 0 }
}

spec fn equations_lack(facts: [Constraint], column: Int) -> Bool {
  every fact in facts { fact.relation != :zero or entry(fact.terms, column) == 0 }
}

// The derived facts are true wherever the known ones are.
spec fn follow_from(derived: [Constraint], known: [Constraint]) -> Bool {
  every point: Point {
    if meets_all(known, point) { meets_all(derived, point) }
  }
}

// `after` follows from `before` and an equation. It lacks one variable, and has no new ones.
spec fn is_rewritten(
  after: Constraint,
  before: Constraint,
  equation: Constraint,
  column: Int,
) -> Bool {
  after.relation == before.relation
    and entry(after.terms, column) == 0
    and (every point: Point {
      if before.is_met(point) and equation.is_met(point) { after.is_met(point) }
    })
    and every other: Int {
      if entry(before.terms, other) == 0 and entry(equation.terms, other) == 0 {
        entry(after.terms, other) == 0
      }
    }
}

// Says whether `point` has the values of `start` wherever the facts look, apart from in one column.
spec fn moves_only(facts: [Constraint], point: Point, start: Point, column: Int) -> Bool {
  every other in 0..start.coordinates.size {
    other == column
      or lacks(facts, other)
      or point.at(other) * start.at(0) == start.at(other) * point.at(0)
  }
}

// The range has every value that the bounds allow one variable, with the others as at `start`.
spec fn covers(range: Range, bounds: [Constraint], start: Point, column: Int) -> Bool {
  every point: Point {
    if meets_all(bounds, point) and moves_only(bounds, point, start, column) {
      range.has_ratio(point.at(column), point.at(0))
    }
  }
}

proof fn sum_changes_sign_at_limit(
  terms: [Integer],
  point: Point,
  start: Point,
  column: Int,
  limit: Fraction,
) {
  require differ_only_in(terms, point, start, column),
    start.at(column) == 0,
    entry(terms, column) != 0
  require limit.equals_ratio(-dot(terms, start, terms.size), entry(terms, column) * start.at(0))
  claim (point.at(column) * limit.bottom() - limit.top() * point.at(0)).sign()
      * entry(terms, column).sign()
    == dot(terms, point, terms.size).sign()

  dot_along(terms, point, start, column, terms.size)
  past = point.at(column) * limit.bottom() - limit.top() * point.at(0)
  prove past * entry(terms, column) * start.at(0)
    == dot(terms, point, terms.size) * limit.bottom() * start.at(0)
  prove past * entry(terms, column) == dot(terms, point, terms.size) * limit.bottom()
}

proof fn agreement_grows(solution: Point, point: Point, next: Point, column: Int, value: Fraction) {
  require column > 0, solution.agrees_with(point, column), next.agrees_with(point, column)
  require value.equals_ratio(solution.at(column), solution.at(0))
  require value.equals_ratio(next.at(column), next.at(0))
  claim solution.agrees_with(next, column + 1)

  same_ratio(
    solution.at(column),
    solution.at(0),
    next.at(column),
    next.at(0),
    value.top(),
    value.bottom(),
  )
}

// If a / b and c / d both equal top / bottom, they equal each other.
proof fn same_ratio(a: Int, b: Int, c: Int, d: Int, top: Int, bottom: Int) {
  require bottom > 0, a * bottom == top * b, c * bottom == top * d
  claim a * d == c * b
}
