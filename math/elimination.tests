import big { Integer }
import random
import tasks
import ./formula { fixed_at }
import ./fraction { Fraction }
import ./shorthand { says }

fn summary(system: [Constraint]) -> Text {
  match solve(system, 3) {
    :impossible => "impossible"
    :one(point) => "x = {point.value(1)}, y = {point.value(2)}"
    :many(_) => "many"
  }
}

test "equations have one solution, none or many" {
  sum_is_1 = says([-1, 1, 1], :zero)
  expect summary([sum_is_1, says([0, 2, -1], :zero)]) == "x = 1/3, y = 2/3"
  expect summary([sum_is_1, says([-3, 2, 2], :zero)]) == "impossible"
  expect summary([sum_is_1, says([-2, 2, 2], :zero)]) == "many"
  expect summary([]) == "many"
}

test "inequalities can leave one point, which a strict one takes away" {
  quadrant: List<Constraint> = [says([0, 1, 0], :at_least_zero), says([0, 0, 1], :at_least_zero)]
  expect summary(quadrant + [says([0, -1, -1], :at_least_zero)]) == "x = 0, y = 0"
  expect summary(quadrant + [says([0, -1, -1], :above_zero)]) == "impossible"
  expect summary(quadrant + [says([1, -1, -1], :above_zero)]) == "many"
}

test "a variable's range keeps open ends open" {
  triangle = [
    says([0, 1, 0], :above_zero),
    says([0, 0, 1], :at_least_zero),
    says([1, -3, -2], :at_least_zero),
  ]

  expect range_of(triangle, 3, 1)?.describe("x") == "0 < x <= 1/3"
  expect range_of(triangle, 3, 2)?.describe("y") == "0 <= y < 0.5"
}

type Unit = Int where -1 <= it <= 1
data Line { terms: [Unit; 3], relation: Relation }

fn Line.allows(self, x_twelfths: Int, y_twelfths: Int) -> Bool {
  sum = @terms[0] * 12 + @terms[1] * x_twelfths + @terms[2] * y_twelfths
  if sum == 0 { @relation != :above_zero } else { sum > 0 and @relation != :zero }
}

// These lines cross at halves between -2 and 2, so every region that they make has points on a grid
// of twelfths, and more than one unless it's a single point.
test "the solver agrees with trying every point of a fine grid" (lines: List<Line>) {
  for count in 0..=min(lines.size, 6) {
    var found = 0, xs = Set<Int>()
    for x in -48..=48 {
      for y in -72..=72 {
        if lines[..count].all(line => line.allows(x, y)) {
          found += 1
          _ = xs.add(x)
        }
      }
    }

    system = lines[..count].map(line => says(line.terms.map(term => Int(term)), line.relation))
    expect min(found, 2) == match solve(system, 3) {
      :impossible => 0
      :one(_) => 1
      :many(_) => 2
    }

    range = range_of(system, 3, 1)
    for x in -48..=48 by 3 {
      value = ratio(Integer.from_int(x), Integer.from_int(12))
      expect xs.has(x) == (range is some(known) and known.has(value))
    }
  }
}

test "six free variables under twenty inequalities don't swamp the solver" {
  var rng = random.new(1)
  system = List.filled_by(
    20,
    _ => says(List.filled_by(7, at => if at == 0 { 5 } else { rng.below(19) - 9 }), :above_zero),
  )
  expect solve(system, 7) is :many(_)
}

// A bound that isn't the tightest would make a range too wide, or leave `solve` without a value.
test "every value in a range has a solution, with up to five variables" (seed: u32) {
  var rng = random.new(seed)
  width = 3 + rng.below(4)
  system = List.filled_by(4 + rng.below(8), _ => {
    relation = if rng.below(10) == 0 { Relation.zero } else { Relation.all[1 + rng.below(2)] }
    says(List.filled_by(width, at => rng.below(if at == 0 { 5 } else { 3 }) - 1), relation)
  })

  column = 1 + rng.below(width - 1)
  range = range_of(system, width, column)
  expect (range is none) == (solve(system, width) is :impossible)
  known = range else return
  for end in [known.low.limit(), known.high.limit(), some(Fraction.from_int(rng.below(41) - 20))] {
    value = end else continue
    pinned = system + [fixed_at(width, column, value)]
    expect known.has(value) == (solve(pinned, width) is not :impossible)
  }
}

// Small coefficients make ties and single points common, and large ones leave nothing to cancel.
fn drawn_system(edit rng: random.Rng, width: Size) -> List<Constraint> {
  (largest, slack) = (1 + rng.below(2) * 8, rng.below(4))
  List.filled_by(rng.below(3 * width), _ => {
    relation = if rng.below(16) == 0 { Relation.zero } else { Relation.all[1 + rng.below(2)] }
    weights = List.filled_by(width - 1, _ => rng.below(2 * largest + 1) - largest)
    says([rng.below(3) - 1 + slack] + weights, relation)
  })
}

// Returns values of a range that are at its ends, or as good as at them.
fn outermost(range: Range) -> List<Fraction> {
  (one, huge) = (Integer.from_int(1), Integer.from_int(10).pow(60))
  [(range.low, one), (range.high, one.neg())].map(((end, inward)) => match end {
    :including(limit) => limit
    :excluding(limit) => limit.add(ratio(inward, huge))
    :unbounded => ratio(huge.neg(), inward)
  })
}

// It's proved that no solution is outside a range, and `solve` checks each one that it finds. So
// this shows that the ranges are exact, with no second solver to compare with.
test "with up to twelve variables, a range is exact and is found in little memory" (seed: u32) {
  var rng = random.new(seed)
  width = 2 + rng.below(12)
  system = drawn_system(edit rng, width)
  column = 1 + rng.below(width - 1)
  tasks.isolated(limits: tasks.Limits { cpu: :total(10s), memory: 1 << 20 }, () => {
    range = range_of(system, width, column)
    solutions = solve(system, width)
    expect (range is none) == (solutions is :impossible)
    for value in outermost(range else return) {
      expect solve(system + [fixed_at(width, column, value)], width) is not :impossible
    }

    if solutions is :many(_) {
      ranges = List.filled_by(width - 1, at => range_of(system, width, at + 1))
      expect ranges.any(each_range => each_range?.is_single() == false)
    }
  })
}
