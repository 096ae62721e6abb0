// Linear constraints, and the points that they're tested at.
//
// Both are lists of whole numbers, with a column for each variable, counted from 1. Column 0 has a
// constraint's constant and a point's common denominator, so testing a point needs no division.

import big { Integer, Nat }
import ./fraction { Fraction, divide_exactly, ratio }

// A value for every variable.
pub type Point { pub readonly coordinates: List<Integer> }
  claim @coordinates.size > 0 and @coordinates[0].value() > 0

// Returns the point where every variable is 0. The width counts column 0.
pub fn Point.origin(width: Size) -> Point {
  require width > 0

  Point { coordinates: unit_terms(width, 0) }
}

pub fn Point.value(self, column: Size) -> Fraction { ratio(@coordinates[column], @coordinates[0]) }

pub fn Point.with_value(self, column: Size, value: Fraction) -> Point {
  require 0 < column < @coordinates.size

  scaled = ratio(value.numerator.mul(@coordinates[0]), value.denominator)
  var coordinates = @coordinates.map(coordinate => coordinate.mul(scaled.denominator))
  coordinates[column] = scaled.numerator
  Point { coordinates }
}

// What a constraint says of the sum of its terms.
pub type Relation = zero | at_least_zero | above_zero

pub data Constraint { terms: List<Integer>, relation: Relation }

pub fn Constraint.holds_at(self, point: Point) -> Bool {
  sign = sum_at(@terms, point).sign()
  match @relation {
    :zero => sign == 0
    :at_least_zero => sign >= 0
    :above_zero => sign > 0
  }
}

// Returns the sum of the terms at a point, times the point's denominator.
pub fn sum_at(terms: [Integer], point: Point) -> Integer {
  require terms.size == point.coordinates.size

  var sum = Integer.from_int(0)
  for column, term in terms {
    if not term.is_zero() { sum = sum.add(term.mul(point.coordinates[column])) }
  }

  sum
}

// Returns a 1 in one column and a 0 in the others.
pub fn unit_terms(width: Size, column: Size) -> List<Integer> {
  List.filled_by(width, at => Integer.from_int(if at == column { 1 } else { 0 }))
}

// Returns a_weight * a + b_weight * b.
pub fn weighted_sum(
  a_weight: Integer,
  a: [Integer],
  b_weight: Integer,
  b: [Integer],
) -> List<Integer> {
  require a.size == b.size

  List.filled_by(a.size, column => a_weight.mul(a[column]).add(b_weight.mul(b[column])))
}

// Divides the terms by their greatest common factor. Without this, their digits would double with
// each variable that's eliminated.
pub fn reduced(take terms: List<Integer>) -> List<Integer> {
  var common = Nat.zero()
  for term in terms {
    common = common.gcd(term.magnitude)
    if common.to_u64() == 1 { return terms }
  }

  if common.is_zero() { return terms }
  divisor = common.to_integer()
  terms.map(term => divide_exactly(term, divisor))
}
