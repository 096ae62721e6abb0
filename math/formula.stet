// Linear formulas with exact coefficients, and the constraints that come of comparing two.

import big { Integer }
import ./fraction { Fraction, ratio }
import ./linear {
  Constraint, Point, Relation, dot, dot_is_linear, reduced, sum_at, unit_terms, weighted_sum,
}

// The sum of the terms, over the denominator. The terms have the same columns as a constraint's.
pub type Formula { terms: List<Integer>, denominator: Integer }
  claim @denominator.value() > 0

pub fn Formula.variable(width: Size, column: Size) -> Formula {
  Formula { terms: unit_terms(width, column), denominator: Integer.from_int(1) }
}

pub fn Formula.constant(width: Size, value: Fraction) -> Formula {
  Formula.variable(width, 0).times(value)
}

// Returns none if the formula depends on a variable.
pub fn Formula.as_constant(self) -> Fraction? {
  if @terms[1..].all(term => term.is_zero()) { ratio(@terms[0], @denominator) } else { none }
}

pub fn Formula.value_at(self, point: Point) -> Fraction {
  ratio(sum_at(@terms, point), @denominator.mul(point.coordinates[0]))
}

pub fn Formula.times(self, factor: Fraction) -> Formula {
  Formula {
    terms: @terms.map(term => term.mul(factor.numerator)),
    denominator: @denominator.mul(factor.denominator),
  }
}

pub fn Formula.negated(self) -> Formula { @times(Fraction.from_int(-1)) }

pub fn Formula.plus(self, other: Formula) -> Formula {
  // In lowest terms, this gives the least common denominator.
  scales = ratio(other.denominator, @denominator)
  Formula {
    terms: weighted_sum(scales.numerator, @terms, scales.denominator, other.terms),
    denominator: @denominator.mul(scales.numerator),
  }
}

// A sign comes before any that it starts with, so that a parser can try them in order.
pub table Comparison | sign: Str {
  at_most            | "<="
  below              | "<"
  at_least           | ">="
  above              | ">"
  equal              | "="
}

// A formula's value at a point is this, over its own denominator and the point's.
spec fn Formula.top_at(self, point: Point) -> Int { dot(@terms, point, @terms.size) }

// Says whether the values of two formulas compare so at a point.
spec fn Comparison.is_true(self, left: Formula, right: Formula, point: Point) -> Bool {
  a = left.top_at(point) * right.denominator.value()
  b = right.top_at(point) * left.denominator.value()
  match self {
    :at_most => a <= b
    :below => a < b
    :at_least => a >= b
    :above => a > b
    :equal => a == b
  }
}

pub fn compare(left: Formula, comparison: Comparison, right: Formula) -> Constraint {
  claim every point: Point {
    result.is_met(point) == comparison.is_true(left, right, point)
  }

  match comparison {
    :at_most => difference(right, left, :at_least_zero)
    :below => difference(right, left, :above_zero)
    :at_least => difference(left, right, :at_least_zero)
    :above => difference(left, right, :above_zero)
    :equal => difference(left, right, :zero)
  }
}

fn difference(a: Formula, b: Formula, relation: Relation) -> Constraint {
  claim every point: Point {
    result.is_met(point) == relation.allows(
      a.top_at(point) * b.denominator.value() - b.top_at(point) * a.denominator.value()
    )
  }

  terms = weighted_sum(b.denominator, a.terms, a.denominator.neg(), b.terms)
  prove every point: Point {
    dot(terms, point, terms.size)
      == a.top_at(point) * b.denominator.value() - b.top_at(point) * a.denominator.value()
  } by {
    dot_is_linear(
      terms,
      b.denominator.value(),
      a.terms,
      -a.denominator.value(),
      b.terms,
      point,
      terms.size,
    )
  }

  Constraint { terms: reduced(terms), relation }
}

// Returns the constraint that a variable has this value.
pub fn fixed_at(width: Size, column: Size, value: Fraction) -> Constraint {
  compare(Formula.variable(width, column), :equal, Formula.constant(width, value))
}
