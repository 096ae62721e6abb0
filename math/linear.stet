// Linear constraints, and the points that they're tested at.
//
// Both are lists of whole numbers, with a column for each variable, counted from 1. Column 0 has a
// constraint's constant and a point's common denominator, so testing a point needs no division.

import big { Integer, Nat }
import ./fraction { Fraction, divide_exactly, ratio }
import ./number { Number }

// A value for every variable.
pub type Point { pub readonly coordinates: List<Integer> }
  claim @coordinates.size > 0 and @coordinates[0].value() > 0

// Returns the point where every variable is 0. The width counts column 0.
pub fn Point.origin(width: Size) -> Point {
  require width > 0
  claim result.coordinates.size == width and result.at(0) == 1
  claim every column in 1..width { result.at(column) == 0 }

  Point { coordinates: unit_terms(width, 0) }
}

pub spec fn Point.at(self, column: Int) -> Int { entry(@coordinates, column) }

pub spec fn Point.exact(self, column: Int) -> Number { Number { top: @at(column), bottom: @at(0) } }

// Says whether two points have the same values in the columns before `end`.
pub spec fn Point.agrees_with(self, other: Point, end: Int) -> Bool {
  every column in 0..end { @at(column) * other.at(0) == other.at(column) * @at(0) }
}

pub fn Point.value(self, column: Size) -> Fraction {
  claim result.equals_ratio(@at(column), @at(0))

  ratio(@coordinates[column], @coordinates[0])
}

pub fn Point.with_value(self, column: Size, value: Fraction) -> Point {
  require 0 < column < @coordinates.size
  claim result.coordinates.size == @coordinates.size
  claim value.equals_ratio(result.at(column), result.at(0))
  claim every other in 0..@coordinates.size {
    other == column or result.at(other) * @at(0) == @at(other) * result.at(0)
  }

  scaled = ratio(value.numerator.mul(@coordinates[0]), value.denominator)
  var coordinates = @coordinates.map(coordinate => coordinate.mul(scaled.denominator))
  spec scale = scaled.bottom()
  coordinates[column] = scaled.numerator
  prove every other in 0..@coordinates.size {
    other == column or entry(coordinates, other) == @at(other) * scale
  }

  Point { coordinates }
}

// What a constraint says of the sum of its terms.
pub type Relation = zero | at_least_zero | above_zero

pub data Constraint { terms: List<Integer>, relation: Relation }

pub spec fn entry(numbers: [Integer], column: Int) -> Int {
  if 0 <= column < numbers.size { numbers[column].value() } else { 0 }
}

// The sum of term * coordinate over the columns before `end`.
pub spec fn dot(terms: [Integer], point: Point, end: Int) -> Int {
  if end <= 0 {
    0
  } else {
    dot(terms, point, end - 1) + entry(terms, end - 1) * point.at(end - 1)
  }
}

pub spec fn Relation.allows(self, sum: Int) -> Bool {
  match self {
    :zero => sum == 0
    :at_least_zero => sum >= 0
    :above_zero => sum > 0
  }
}

pub spec fn Constraint.is_met(self, point: Point) -> Bool {
  @relation.allows(dot(@terms, point, @terms.size))
}

pub spec fn meets_all(system: [Constraint], point: Point) -> Bool {
  every constraint in system { constraint.is_met(point) }
}

pub fn Constraint.holds_at(self, point: Point) -> Bool {
  claim result == @is_met(point)

  sign = sum_at(@terms, point).sign()
  match @relation {
    :zero => sign == 0
    :at_least_zero => sign >= 0
    :above_zero => sign > 0
  }
}

// Returns the sum of the terms at a point, times the point's denominator.
pub fn sum_at(terms: [Integer], point: Point) -> Integer {
  require terms.size == point.coordinates.size
  claim result.value() == dot(terms, point, terms.size)

  var sum = Integer.from_int(0)
  for column, term in terms {
    invariant sum.value() == dot(terms, point, column)

    if not term.is_zero() { sum = sum.add(term.mul(point.coordinates[column])) }
  }

  sum
}

// Returns a 1 in one column and a 0 in the others.
pub fn unit_terms(width: Size, column: Size) -> List<Integer> {
  claim result.size == width
  claim every at in 0..width {
    entry(result, at) == if at == column { 1 } else { 0 }
  }

  List.filled_by(width, at => Integer.from_int(if at == column { 1 } else { 0 }))
}

pub proof fn dot_of_unit(terms: [Integer], column: Int, point: Point, end: Int) {
  require end <= terms.size
  require every at in 0..terms.size {
    entry(terms, at) == if at == column { 1 } else { 0 }
  }

  claim dot(terms, point, end) == if 0 <= column < end { point.at(column) } else { 0 }

  if end > 0 { dot_of_unit(terms, column, point, end - 1) }
}

pub proof fn dot_of_constant(terms: [Integer], point: Point, end: Int) {
  require 1 <= end <= terms.size, every at in 1..terms.size { entry(terms, at) == 0 }
  claim dot(terms, point, end) == entry(terms, 0) * point.at(0)

  if end > 1 { dot_of_constant(terms, point, end - 1) }
}

// Returns a_weight * a + b_weight * b.
pub fn weighted_sum(
  a_weight: Integer,
  a: [Integer],
  b_weight: Integer,
  b: [Integer],
) -> List<Integer> {
  require a.size == b.size
  claim result.size == a.size
  claim is_weighted_sum(result, a_weight.value(), a, b_weight.value(), b)

  List.filled_by(a.size, column => a_weight.mul(a[column]).add(b_weight.mul(b[column])))
}

pub spec fn is_weighted_sum(
  sum: [Integer],
  a_weight: Int,
  a: [Integer],
  b_weight: Int,
  b: [Integer],
) -> Bool {
  every column in 0..sum.size {
    entry(sum, column) == a_weight * entry(a, column) + b_weight * entry(b, column)
  }
}

pub proof fn dot_is_linear(
  sum: [Integer],
  a_weight: Int,
  a: [Integer],
  b_weight: Int,
  b: [Integer],
  point: Point,
  end: Int,
) {
  require is_weighted_sum(sum, a_weight, a, b_weight, b), end <= sum.size
  claim dot(sum, point, end) == a_weight * dot(a, point, end) + b_weight * dot(b, point, end)

  if end > 0 { dot_is_linear(sum, a_weight, a, b_weight, b, point, end - 1) }
}

// Divides the terms by their greatest common factor. Without this, their digits would double with
// each variable that's eliminated.
pub fn reduced(take terms: List<Integer>) -> List<Integer> {
  claim result.size == (old terms).size
  claim every column in 0..result.size {
    (entry(result, column) == 0) == (entry(old terms, column) == 0)
  }

  claim every point: Point {
    dot(result, point, result.size).sign() == dot(old terms, point, result.size).sign()
  }

  var common = Nat.zero()
  for term in terms {
    common = common.gcd(term.magnitude)
    if common.to_u64() == 1 { return terms }
  }

  if common.is_zero() { return terms }
  divisor = common.to_integer()
  smaller = terms.map(term => divide_exactly(term, divisor))
  prove every point: Point {
    dot(smaller, point, terms.size).sign() == dot(terms, point, terms.size).sign()
  } by {
    dot_is_linear(terms, divisor.value(), smaller, 0, smaller, point, terms.size)
  }

  smaller
}

// Says whether two points have the same value wherever there's a term, apart from in one column.
pub spec fn differ_only_in(terms: [Integer], a: Point, b: Point, column: Int) -> Bool {
  every other in 0..terms.size {
    other == column or entry(terms, other) == 0 or a.at(other) * b.at(0) == b.at(other) * a.at(0)
  }
}

// Moving a variable away from 0 only changes the sum by that variable's term.
pub proof fn dot_along(terms: [Integer], moved: Point, start: Point, column: Int, end: Int) {
  require differ_only_in(terms, moved, start, column), start.at(column) == 0, end <= terms.size
  claim dot(terms, moved, end) * start.at(0)
    == dot(terms, start, end) * moved.at(0)
      + if 0 <= column < end { entry(terms, column) * moved.at(column) * start.at(0) } else { 0 }

  if end > 0 { dot_along(terms, moved, start, column, end - 1) }
}

// A constraint can't tell apart two points that have the same values for its variables.
pub proof fn is_met_alike(constraint: Constraint, a: Point, b: Point) {
  require differ_only_in(constraint.terms, a, b, -1)
  claim constraint.is_met(a) == constraint.is_met(b)

  dot_along(constraint.terms, a, b, -1, constraint.terms.size)
}
