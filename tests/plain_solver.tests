// Solves drawn rules by Cramer's rule and regions of the plane. It uses only Ints, and shares no
// code with the package.

import ./regions { Axis, Direction, Region, Side }
import ./worlds { Combination, DrawnRow, Inputs, Sum, Test, Wish, World, combinations }

// a and b over a common, positive denominator.
pub data Spot { a: Int, b: Int, denominator: Int }

// The part of a sum that the quantities don't change.
fn Sum.fixed_part(self, inputs: Inputs) -> Int { @constant + @x * inputs.x + @y * inputs.y }

// A sum's value is this, over twice the spot's denominator.
pub fn top_at(sum: Sum, inputs: Inputs, spot: Spot) -> Int {
  sum.fixed_part(inputs) * spot.denominator + sum.a * spot.a + sum.b * spot.b
}

pub fn passes(test: Test, inputs: Inputs, spot: Spot) -> Bool {
  value = top_at(test.sum, inputs, spot)
  match test.sign {
    :below => value < 0
    :at_most => value <= 0
    :equal => value == 0
    :at_least => value >= 0
    :above => value > 0
  }
}

// An equation [p, q, r] says that p * a + q * b = r.
pub fn equations(rows: [DrawnRow], inputs: Inputs) -> [[Int; 3]; 2] {
  var system = [[2, 0, 2 * inputs.x], [0, 2, 0]]
  for row in rows {
    (to_a, to_b) = row.adjustments()
    for at, sum in [to_a, to_b] {
      system[at][0] -= sum.a
      system[at][1] -= sum.b
      system[at][2] += sum.fixed_part(inputs)
    }
  }

  system
}

pub fn cramer(system: [[Int; 3]; 2]) -> Spot? {
  [p, q] = system
  determinant = p[0] * q[1] - p[1] * q[0]
  if determinant == 0 { return none }
  Spot {
    a: (p[2] * q[1] - p[1] * q[2]) * determinant.sign(),
    b: (p[0] * q[2] - p[2] * q[0]) * determinant.sign(),
    denominator: determinant.abs(),
  }
}

fn Test.sides(self, inputs: Inputs) -> List<Side> {
  side = Side { constant: @sum.fixed_part(inputs), weights: [@sum.a, @sum.b] }
  match @sign {
    :below => [Side { ..side.opposite(), is_strict: true }]
    :at_most => [side.opposite()]
    :equal => [side, side.opposite()]
    :at_least => [side]
    :above => [Side { ..side, is_strict: true }]
  }
}

// Returns the values that fit these equations and pass these tests.
pub fn region_of(system: [[Int; 3]], tests: [Test], inputs: Inputs) -> Region {
  var sides = tests.flat_map(test => test.sides(inputs))
  for [a, b, total] in system {
    side = Side { constant: -total, weights: [a, b] }
    sides.extend([side, side.opposite()])
  }

  Region { sides }
}

// A combination of rows, and the values at which it's consistent.
pub data Candidate { combination: Combination, region: Region }

pub fn consistent_in(world: World, inputs: Inputs) -> List<Candidate> {
  all = combinations.map(combination => {
    rows = world.rows_of(combination)
    tests = rows.flat_map(row => row.present_tests())
    Candidate { combination, region: region_of(equations(rows, inputs), tests, inputs) }
  })

  all.filter(candidate => not candidate.region.is_empty())
}

pub fn is_one_outcome(candidates: [Candidate]) -> Bool {
  candidates is [only] and only.region.is_point()
}

// Returns what nothing beats, which is nothing if the best value is never reached.
pub fn unbeaten(candidates: [Candidate], wish: Wish) -> List<Candidate> {
  match wish {
    :lowest(axis) => furthest(candidates, axis, :down)
    :highest(axis) => furthest(candidates, axis, :up)
    :earliest(table) => candidates.filter(ours => {
      candidates.all(theirs => ours.combination[Int(table)] <= theirs.combination[Int(table)])
    })
  }
}

fn furthest(candidates: [Candidate], axis: Axis, direction: Direction) -> List<Candidate> {
  candidates.filter_map(ours => {
    level = try ours.region.limits(axis).first_where(level => {
      ours.region.reaches(axis, level)
        and not candidates.any(theirs => theirs.region.goes_past(axis, level, direction))
    })

    Candidate { combination: ours.combination, region: ours.region.at(axis, level) }
  })
}
