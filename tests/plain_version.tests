// Compares the package with a plain version, on generated rules with an input x and quantities a
// and b. The plain version uses Cramer's rule on Ints, and shares no code with the package.

import outcomes { Answer, Count, Fraction, Outcome, Rules }
import ./samples { number }

type Weight = Int where -2 <= it <= 2
type Amount = Int where -4 <= it <= 4
type Sign = below | at_most | equal | at_least | above

// (constant + x * x + a * a + b * b) / 2. Halves make fractions and singular equations common.
data Sum { constant: Amount, x: Weight, a: Weight, b: Weight }

// Compares a sum with 0.
data Test { sum: Sum, sign: Sign }

// With `is_circular`, both adjustments cancel their own quantity, and leave the tests to settle it.
data Line { tests: [Test?; 2], add_to_a: Sum?, add_to_b: Sum?, is_circular: Bool }

// a starts as x, and b as 0.
data World { first: [Line; 3], second: [Line; 2] }

// a and b over a common, positive denominator.
data Spot { a: Int, b: Int, denominator: Int }

fn Sum.written(self) -> Text { "({@constant} + {@x} * x + {@a} * a + {@b} * b) / 2" }

fn Test.written(self) -> Text {
  "{@sum.written()} {["<", "<=", "=", ">=", ">"][Int(@sign)]} 0"
}

fn Line.adjustments(self) -> (Sum, Sum) {
  if @is_circular {
    return (Sum { ..nothing, x: -2, a: 2 }, Sum { ..nothing, b: 2 })
  }

  (@add_to_a else nothing, @add_to_b else nothing)
}

const nothing = Sum { constant: 0, x: 0, a: 0, b: 0 }

fn Line.present_tests(self) -> List<Test> { @tests.filter_map(test => test) }

fn World.rules(self, preferences: Str = "") -> Rules {
  var text = "input x\nquantity a = x\nquantity b\n"
  for (name, lines) in [("first", @first[..]), ("second", @second[..])] {
    text.add("table {name}\n")
    for at, line in lines {
      tests = line.present_tests().map(test => test.written()).join(" and ")
      (to_a, to_b) = line.adjustments()
      text.add("{at} | {tests} | a += {to_a.written()}, b += {to_b.written()}\n")
    }
  }

  Rules.parse(text + preferences)
}

fn Test.passes(self, x: Int, spot: Spot) -> Bool {
  value = (@sum.constant + @sum.x * x) * spot.denominator + @sum.a * spot.a + @sum.b * spot.b
  match @sign {
    :below => value < 0
    :at_most => value <= 0
    :equal => value == 0
    :at_least => value >= 0
    :above => value > 0
  }
}

// Each row says that row[0] * a + row[1] * b = row[2].
fn equations(lines: [Line], x: Int) -> [[Int; 3]; 2] {
  var rows = [[2, 0, 2 * x], [0, 2, 0]]
  for line in lines {
    (to_a, to_b) = line.adjustments()
    for at, sum in [to_a, to_b] {
      rows[at][0] -= sum.a
      rows[at][1] -= sum.b
      rows[at][2] += sum.constant + sum.x * x
    }
  }

  rows
}

fn cramer(rows: [[Int; 3]; 2]) -> Spot? {
  [p, q] = rows
  determinant = p[0] * q[1] - p[1] * q[0]
  if determinant == 0 { return none }
  Spot {
    a: (p[2] * q[1] - p[1] * q[2]) * determinant.sign(),
    b: (p[0] * q[2] - p[2] * q[0]) * determinant.sign(),
    denominator: determinant.abs(),
  }
}

fn is_consistent(lines: [Line], x: Int, spot: Spot) -> Bool {
  equations(lines, x).all(row => row[0] * spot.a + row[1] * spot.b == row[2] * spot.denominator)
    and lines.all(line => line.present_tests().all(test => test.passes(x, spot)))
}

// Returns the one solution if it's consistent. If the equations are singular, it returns those that
// are consistent on a grid of halves, which may miss some.
fn consistent_spots(lines: [Line], x: Int) -> List<Spot> {
  if cramer(equations(lines, x)) is some(spot) {
    return if is_consistent(lines, x, spot) { [spot] } else { [] }
  }

  grid = List.filled_by(625, at => Spot { a: at / 25 - 12, b: at % 25 - 12, denominator: 2 })
  grid.filter(spot => is_consistent(lines, x, spot))
}

fn spot_of(outcome: Outcome) -> Spot {
  [a, b] = outcome.values.values()[..] else panic("there are two quantities")
  [p, q, r, s] = [a.numerator, a.denominator, b.numerator, b.denominator].map(
    part => part.to_int() else panic("they're small")
  )[..] else panic("there are four")
  Spot { a: p * s, b: r * q, denominator: q * s }
}

fn discloses(outcome: Outcome, name: Str, top: Int, bottom: Int) -> Bool {
  value = number("{top}/{bottom}")
  if outcome.leeway.get(name) is some(range) {
    range.has(value)
  } else {
    outcome.values[name] == value
  }
}

fn outcomes_of(answer: Answer) -> List<Outcome> {
  match answer.verdict {
    :no_outcome => []
    :one(outcome) => [outcome]
    :several(all, _) => all
  }
}

fn count_of(answer: Answer) -> Count {
  match answer.verdict {
    :no_outcome => :no_outcome
    :one(_) => :one
    :several(_, _) => :several
  }
}

test "the outcomes and rejections are those of the plain version" (world: World, x: Amount) {
  answer = world.rules().solve([("x", Fraction.from_int(x))])
  found = outcomes_of(answer)
  expect found.size + answer.rejections.size == 6
  expect (count_of(answer) == :one) == (found.size == 1 and found[0].leeway.is_empty())
  for at in 0..6 {
    lines = [world.first[at / 2], world.second[at % 2]]
    names: List<Text> = ["{at / 2}", "{at % 2}"]
    if found.first_where(outcome => outcome.rows.values() == names) is some(outcome) {
      expect is_consistent(lines, x, spot_of(outcome))
      for spot in consistent_spots(lines, x) {
        expect discloses(outcome, "a", spot.a, spot.denominator)
        expect discloses(outcome, "b", spot.b, spot.denominator)
      }

      continue
    }

    expect consistent_spots(lines, x).is_empty()
    rejection =
      answer.rejections.first_where(it => it.rows.values() == names) else panic("it's lost")
    match rejection.reason {
      :breaks(_, broken) => {
        spot = cramer(equations(lines, x)) else panic("singular equations have no one solution")
        failed =
          lines.flat_map(line => line.present_tests()).filter(test => not test.passes(x, spot))
        expect broken.map(it => it.condition.text) == failed.map(test => test.written())
      }
      :conflict(blamed) => expect cramer(equations(lines, x)) is none and not blamed.is_empty()
      :unsolvable(blamed) => expect cramer(equations(lines, x)) is none and not blamed.is_empty()
    }
  }
}

test "nothing beats or equals the preferred outcome" (world: World, x: Amount) {
  rules = world.rules("prefer lowest a\nprefer highest b")
  :several(_, :preferred(chosen)) = rules.solve([("x", Fraction.from_int(x))]).verdict else return
  best = spot_of(chosen)
  for at in 0..6 {
    lines = [world.first[at / 2], world.second[at % 2]]
    is_chosen = chosen.rows.values().join(" ") == "{at / 2} {at % 2}"
    if is_chosen { expect is_consistent(lines, x, best) }
    for spot in consistent_spots(lines, x) {
      ours = (best.a * spot.denominator, -best.b * spot.denominator)
      theirs = (spot.a * best.denominator, -spot.b * best.denominator)
      expect ours < theirs or (is_chosen and ours == theirs)
    }
  }
}

test "the map agrees with solving, at and on both sides of every boundary" (world: World) {
  rules = world.rules()
  stretches = rules.map("x")
  expect rules.gaps("x") == stretches.filter(it => it.count == :no_outcome).map(it => it.range)
  var probes = ["-1000", "-1", "0", "0.5", "3", "1000"].map(number)
  for stretch in stretches {
    expect not stretch.range.is_empty()
    end = stretch.range.high.limit() else continue
    probes.extend(["-0.000001", "0", "0.000001"].map(step => end.add(number(step))))
  }

  for x in probes {
    [stretch] = stretches.filter(it => it.range.has(x))[..] else panic("{x} isn't in just one")
    answer = rules.solve([("x", x)])
    expect stretch.count == count_of(answer)
    expect stretch.rows == outcomes_of(answer).map(outcome => outcome.rows)
  }
}
