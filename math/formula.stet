// Linear formulas with exact coefficients, and the constraints that come of comparing two.

import big { Integer }
import ./fraction { Fraction, ratio }
import ./linear {
  Constraint, Point, Relation, dot, dot_is_linear, dot_of_constant, dot_of_unit, reduced, sum_at,
  unit_terms, weighted_sum,
}
import ./number { Number }

// The sum of the terms, over the denominator. The terms have the same columns as a constraint's.
pub type Formula { terms: List<Integer>, denominator: Integer }
  claim @denominator.value() > 0

// The value of a formula at a point.
pub spec fn Formula.exact_at(self, point: Point) -> Number {
  Number { top: @top_at(point), bottom: @denominator.value() * point.at(0) }
}

spec fn Formula.top_at(self, point: Point) -> Int { dot(@terms, point, @terms.size) }

pub fn Formula.variable(width: Size, column: Size) -> Formula {
  claim every point: Point {
    if column < width { result.exact_at(point) == point.exact(column) }
  }

  terms = unit_terms(width, column)
  prove every point: Point {
    if column < width { dot(terms, point, width) == point.at(column) }
  } by {
    dot_of_unit(terms, column, point, width)
  }

  Formula { terms, denominator: Integer.from_int(1) }
}

pub fn Formula.constant(width: Size, value: Fraction) -> Formula {
  claim every point: Point {
    if width > 0 { result.exact_at(point).equals(Number.of(value)) }
  }

  Formula.variable(width, 0).times(value)
}

// Returns none if the formula depends on a variable.
pub fn Formula.as_constant(self) -> Fraction? {
  claim if result is some(value) {
    every point: Point { @exact_at(point).equals(Number.of(value)) }
  }

  if not @terms[1..].all(term => term.is_zero()) { return none }
  value = ratio(@terms[0], @denominator)
  prove every point: Point { @exact_at(point).equals(Number.of(value)) } by {
    dot_of_constant(@terms, point, @terms.size)
  }

  value
}

pub fn Formula.value_at(self, point: Point) -> Fraction {
  claim Number.of(result).equals(@exact_at(point))

  ratio(sum_at(@terms, point), @denominator.mul(point.coordinates[0]))
}

pub fn Formula.times(self, factor: Fraction) -> Formula {
  claim every point: Point {
    result.exact_at(point) == @exact_at(point).times(Number.of(factor))
  }

  terms = @terms.map(term => term.mul(factor.numerator))
  prove every point: Point {
    dot(terms, point, terms.size) == factor.top() * @top_at(point)
  } by {
    dot_is_linear(terms, factor.top(), @terms, 0, @terms, point, terms.size)
  }

  Formula { terms, denominator: @denominator.mul(factor.denominator) }
}

pub fn Formula.negated(self) -> Formula {
  claim every point: Point {
    result.exact_at(point) == @exact_at(point).times(Number { top: -1, bottom: 1 })
  }

  @times(Fraction.from_int(-1))
}

pub fn Formula.plus(self, other: Formula) -> Formula {
  claim every point: Point {
    result.exact_at(point).equals(@exact_at(point).plus(other.exact_at(point)))
  }

  // In lowest terms, this gives the least common denominator.
  scales = ratio(other.denominator, @denominator)
  terms = weighted_sum(scales.numerator, @terms, scales.denominator, other.terms)
  prove every point: Point {
    dot(terms, point, terms.size)
      == scales.top() * @top_at(point) + scales.bottom() * other.top_at(point)
  } by {
    dot_is_linear(terms, scales.top(), @terms, scales.bottom(), other.terms, point, terms.size)
  }

  Formula { terms, denominator: @denominator.mul(scales.numerator) }
}

// A sign comes before any that it starts with, so that a parser can try them in order.
pub table Comparison | sign: Str {
  at_most            | "<="
  below              | "<"
  at_least           | ">="
  above              | ">"
  equal              | "="
}

pub spec fn Comparison.is_true(self, left: Number, right: Number) -> Bool {
  match self {
    :at_most => left.is_below(right) or left.equals(right)
    :below => left.is_below(right)
    :at_least => right.is_below(left) or left.equals(right)
    :above => right.is_below(left)
    :equal => left.equals(right)
  }
}

pub fn compare(left: Formula, comparison: Comparison, right: Formula) -> Constraint {
  claim every point: Point {
    result.is_met(point) == comparison.is_true(left.exact_at(point), right.exact_at(point))
  }

  match comparison {
    :at_most => difference(right, left, :at_least_zero)
    :below => difference(right, left, :above_zero)
    :at_least => difference(left, right, :at_least_zero)
    :above => difference(left, right, :above_zero)
    :equal => difference(left, right, :zero)
  }
}

fn difference(a: Formula, b: Formula, relation: Relation) -> Constraint {
  claim every point: Point {
    result.is_met(point) == relation.allows(
      a.top_at(point) * b.denominator.value() - b.top_at(point) * a.denominator.value()
    )
  }

  terms = weighted_sum(b.denominator, a.terms, a.denominator.neg(), b.terms)
  prove every point: Point {
    dot(terms, point, terms.size)
      == a.top_at(point) * b.denominator.value() - b.top_at(point) * a.denominator.value()
  } by {
    dot_is_linear(
      terms,
      b.denominator.value(),
      a.terms,
      -a.denominator.value(),
      b.terms,
      point,
      terms.size,
    )
  }

  Constraint { terms: reduced(terms), relation }
}

// Returns the constraint that a variable has this value.
pub fn fixed_at(width: Size, column: Size, value: Fraction) -> Constraint {
  claim every point: Point {
    if column < width {
      result.is_met(point) == point.exact(column).equals(Number.of(value))
    }
  }

  compare(Formula.variable(width, column), :equal, Formula.constant(width, value))
}
