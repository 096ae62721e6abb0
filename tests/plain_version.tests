// Compares the package with a plain version, on generated rules with inputs x and y and quantities
// a and b. The plain version uses Cramer's rule and regions of the plane, all on Ints, and shares
// no code with the package.

import outcomes { Answer, Bound, Fraction, Outcome, Range, Reason, RowCondition, Rules }
import ../math/shorthand { number }
import ./agreement {
  expect_map_to_agree, expect_rounded_schedule_to_agree, expect_schedule_to_agree,
}
import ./regions { Axis, Direction, Level, Region, Side }
import ./samples { count_of, outcomes_of }

type Weight = Int where -2 <= it <= 2
type Amount = Int where -4 <= it <= 4
type Sign = below | at_most | equal | at_least | above

// (constant + x * x + y * y + a * a + b * b) / 2. Halves make fractions and singular equations
// common.
data Sum { constant: Amount, x: Weight, y: Weight, a: Weight, b: Weight }

// Compares a sum with 0.
data Test { sum: Sum, sign: Sign }

// With `is_circular`, both adjustments cancel their own quantity, and leave the tests to limit it.
data Line { tests: [Test?; 2], add_to_a: Sum?, add_to_b: Sum?, is_circular: Bool }

// a starts as x, and b as 0.
data World { first: [Line; 3], second: [Line; 2] }

data Inputs { x: Amount, y: Amount }

// a and b over a common, positive denominator.
data Spot { a: Int, b: Int, denominator: Int }

fn Sum.written(self) -> Text {
  "({@constant} + {@x} * x + {@y} * y + {@a} * a + {@b} * b) / 2"
}

fn Test.written(self) -> Text {
  "{@sum.written()} {["<", "<=", "=", ">=", ">"][Int(@sign)]} 0"
}

fn Line.adjustments(self) -> (Sum, Sum) {
  if @is_circular {
    return (Sum { ..nothing, x: -2, a: 2 }, Sum { ..nothing, b: 2 })
  }

  (@add_to_a else nothing, @add_to_b else nothing)
}

const nothing = Sum { constant: 0, x: 0, y: 0, a: 0, b: 0 }

fn Line.present_tests(self) -> List<Test> { @tests.filter_map(test => test) }

fn World.written(self, preferences: Str) -> Text {
  var text = "input x, y\nquantity a = x\nquantity b\n"
  for (name, lines) in [("first", @first[..]), ("second", @second[..])] {
    text.add("table {name}\n")
    for at, line in lines {
      tests = line.present_tests().map(test => test.written()).join(" and ")
      (to_a, to_b) = line.adjustments()
      text.add("{at} | {tests} | a += {to_a.written()}, b += {to_b.written()}\n")
    }
  }

  text + preferences
}

fn World.rules(self, preferences: Str = "") -> Rules { Rules.parse(@written(preferences)) }

fn World.solve(self, inputs: Inputs, preferences: Str = "") -> Answer {
  @rules(preferences)
    .solve([("y", Fraction.from_int(inputs.y)), ("x", Fraction.from_int(inputs.x))])
}

// The part of a sum that the quantities don't change.
fn Sum.fixed_part(self, inputs: Inputs) -> Int { @constant + @x * inputs.x + @y * inputs.y }

// A sum's value is this, over twice the spot's denominator.
fn Sum.top_at(self, inputs: Inputs, spot: Spot) -> Int {
  @fixed_part(inputs) * spot.denominator + @a * spot.a + @b * spot.b
}

fn Test.passes(self, inputs: Inputs, spot: Spot) -> Bool {
  value = @sum.top_at(inputs, spot)
  match @sign {
    :below => value < 0
    :at_most => value <= 0
    :equal => value == 0
    :at_least => value >= 0
    :above => value > 0
  }
}

// Each row says that row[0] * a + row[1] * b = row[2].
fn equations(lines: [Line], inputs: Inputs) -> [[Int; 3]; 2] {
  var rows = [[2, 0, 2 * inputs.x], [0, 2, 0]]
  for line in lines {
    (to_a, to_b) = line.adjustments()
    for at, sum in [to_a, to_b] {
      rows[at][0] -= sum.a
      rows[at][1] -= sum.b
      rows[at][2] += sum.fixed_part(inputs)
    }
  }

  rows
}

fn cramer(rows: [[Int; 3]; 2]) -> Spot? {
  [p, q] = rows
  determinant = p[0] * q[1] - p[1] * q[0]
  if determinant == 0 { return none }
  Spot {
    a: (p[2] * q[1] - p[1] * q[2]) * determinant.sign(),
    b: (p[0] * q[2] - p[2] * q[0]) * determinant.sign(),
    denominator: determinant.abs(),
  }
}

fn Test.sides(self, inputs: Inputs) -> List<Side> {
  side = Side { constant: @sum.fixed_part(inputs), weights: [@sum.a, @sum.b] }
  match @sign {
    :below => [Side { ..side.opposite(), is_strict: true }]
    :at_most => [side.opposite()]
    :equal => [side, side.opposite()]
    :at_least => [side]
    :above => [Side { ..side, is_strict: true }]
  }
}

// Returns the values that fit these equations and pass these tests.
fn region_of(rows: [[Int; 3]], tests: [Test], inputs: Inputs) -> Region {
  var sides = tests.flat_map(test => test.sides(inputs))
  for row in rows {
    side = Side { constant: -row[2], weights: [row[0], row[1]] }
    sides.extend([side, side.opposite()])
  }

  Region { sides }
}

// A combination of rows, and the values at which it's consistent.
data Candidate { rows: [Int; 2], region: Region }

fn World.consistent(self, inputs: Inputs) -> List<Candidate> {
  all = List.filled_by(6, at => {
    lines = [@first[at / 2], @second[at % 2]]
    tests = lines.flat_map(line => line.present_tests())
    Candidate { rows: [at / 2, at % 2], region: region_of(equations(lines, inputs), tests, inputs) }
  })

  all.filter(candidate => not candidate.region.is_empty())
}

fn is_one_outcome(candidates: [Candidate]) -> Bool {
  candidates is [only] and only.region.is_point()
}

fn spot_of(outcome: Outcome) -> Spot {
  [a, b] = outcome.values.values()[..] else panic("there are two quantities")
  [p, q, r, s] = [a.numerator, a.denominator, b.numerator, b.denominator].map(
    part => part.to_int() else panic("they're small")
  )[..] else panic("there are four")
  Spot { a: p * s, b: r * q, denominator: q * s }
}

fn discloses(outcome: Outcome, name: Str, level: Level) -> Bool {
  value = number("{level.top}/{level.bottom}")
  if outcome.leeway.get(name) is some(range) {
    range.has(value)
  } else {
    outcome.values[name] == value
  }
}

// Returns the halves from -6 to 6, and levels at and on both sides of 0 and of the region's ends.
fn levels_to_try(region: Region, axis: Axis) -> List<Level> {
  var levels = List.filled_by(25, at => Level { top: at - 12, bottom: 2 })
  for limit in region.limits(axis) + [Level { top: 0, bottom: 1 }] {
    for step in [-1, 0, 1] {
      levels.push(Level { top: limit.top * 1000 + step, bottom: limit.bottom * 1000 })
    }
  }

  levels
}

// The outcomes have to be these candidates, in order, with all of their values and no others.
fn expect_outcomes(found: [Outcome], candidates: [Candidate]) {
  expect found.map(outcome => outcome.rows.values().join(" "))
    == candidates.map(candidate => "{candidate.rows[0]} {candidate.rows[1]}")
  for at, outcome in found {
    (region, spot) = (candidates[at].region, spot_of(outcome))
    expect region.at(:a, Level { top: spot.a, bottom: spot.denominator })
      .reaches(:b, Level { top: spot.b, bottom: spot.denominator })
    expect outcome.leeway.is_empty() == region.is_point()
    for axis in Axis.all {
      expect outcome.leeway.has(axis.name) == not region.has_one_level(axis)
      for level in levels_to_try(region, axis) {
        expect discloses(outcome, axis.name, level) == region.reaches(axis, level)
      }
    }
  }
}

test "the outcomes have exactly the values that the plain version allows" (
  world: World,
  inputs: Inputs,
) {
  (answer, candidates) = (world.solve(inputs), world.consistent(inputs))
  expect_outcomes(outcomes_of(answer), candidates)
  expect (count_of(answer) == :one) == is_one_outcome(candidates)
  expect (count_of(answer) == :no_outcome) == candidates.is_empty()
}

// Returns the tests of these rows, each with the name that a rejection should give it.
fn World.named_tests(self, rows: [Int; 2]) -> List<(RowCondition, Test)> {
  var named = List<(RowCondition, Test)>()
  for at, (name, line) in [("first", @first[rows[0]]), ("second", @second[rows[1]])] {
    for test in line.present_tests() {
      named.push((RowCondition { table: name, row: "{rows[at]}", text: test.written() }, test))
    }
  }

  named
}

fn without<T: Copy>(items: [T], at: Int) -> List<T> { (copy items[..at]) + items[at + 1..] }

fn expect_true_reason(reason: Reason, world: World, rows: [Int; 2], inputs: Inputs) {
  named = world.named_tests(rows)
  system = equations([world.first[rows[0]], world.second[rows[1]]], inputs)
  match reason {
    :breaks(values, broken) => {
      spot = cramer(system) else panic("singular equations have no one solution")
      expect values.keys() == ["a", "b"]
      expect values.values() == [spot.a, spot.b].map(top => number("{top}/{spot.denominator}"))
      failed = named.filter(((_, test)) => not test.passes(inputs, spot))
      expect broken.map(it => it.condition) == failed.map(((name, _)) => name)
      for at, (_, test) in failed {
        expect broken[at].left == number("{test.sum.top_at(inputs, spot)}/{2 * spot.denominator}")
        expect broken[at].right == number("0")
      }
    }
    :conflict(blamed) => {
      tests = blamed.map(name => {
        named.first_where(it => it.0 == name)?.1 else panic("{name} isn't in these rows")
      })

      expect cramer(system) is none
      expect region_of(system, tests, inputs).is_empty()
      expect not region_of(system, [], inputs).is_empty()
      for at in 0..tests.size {
        expect not region_of(system, without(tests, at), inputs).is_empty()
      }
    }
    :unsolvable(names) => {
      blamed = names.map(name => system[Int(Axis.from_name(name) else panic("{name} is unknown"))])
      expect region_of(blamed, [], inputs).is_empty()
      for at in 0..blamed.size {
        expect not region_of(without(blamed, at), [], inputs).is_empty()
      }
    }
  }
}

test "each rejection, in order, gives a true reason from which nothing can be left out" (
  world: World,
  inputs: Inputs,
) {
  consistent = world.consistent(inputs).map(candidate => candidate.rows)
  rejected = List.filled_by(6, at => [at / 2, at % 2]).filter(rows => not consistent.has(rows))
  rejections = world.solve(inputs).rejections
  expect rejections.size == rejected.size
  for at, rows in rejected {
    expect rejections[at].rows == Map.of_pairs([("first", "{rows[0]}"), ("second", "{rows[1]}")])
    expect_true_reason(rejections[at].reason, world, rows, inputs)
  }
}

type Place = first | second
type Wish = lowest(Axis) | highest(Axis) | earliest(Place)
type Wishes = List<Wish> where it.size <= 3

fn Wish.written(self) -> Text {
  match self {
    :lowest(axis) => "prefer lowest {axis}"
    :highest(axis) => "prefer highest {axis}"
    :earliest(place) => "prefer earliest {place}"
  }
}

// Returns what nothing beats, which is nothing if the best value is never reached.
fn Wish.unbeaten(self, candidates: [Candidate]) -> List<Candidate> {
  match self {
    :lowest(axis) => furthest(candidates, axis, :down)
    :highest(axis) => furthest(candidates, axis, :up)
    :earliest(place) => candidates.filter(ours => {
      candidates.all(theirs => ours.rows[Int(place)] <= theirs.rows[Int(place)])
    })
  }
}

fn furthest(candidates: [Candidate], axis: Axis, direction: Direction) -> List<Candidate> {
  candidates.filter_map(ours => {
    level = try ours.region.limits(axis).first_where(level => {
      ours.region.reaches(axis, level)
        and not candidates.any(theirs => theirs.region.goes_past(axis, level, direction))
    })

    Candidate { rows: ours.rows, region: ours.region.at(axis, level) }
  })
}

fn expect_choice(world: World, inputs: Inputs, wishes: [Wish]) {
  answer = world.solve(inputs, wishes.map(wish => wish.written()).join("\n"))
  expect outcomes_of(answer) == outcomes_of(world.solve(inputs))
  var left = world.consistent(inputs)
  :several(_, choice) = answer.verdict else {
    expect left.is_empty() or is_one_outcome(left)
    return
  }

  expect (choice is :no_preference) == wishes.is_empty()
  for wish in wishes { left = wish.unbeaten(left) }
  match choice {
    :no_preference => {}
    :no_best => expect left.is_empty()
    :preferred(chosen) => {
      expect is_one_outcome(left)
      expect_outcomes([chosen], left)
    }
    :tied(tied) => {
      expect not left.is_empty() and not is_one_outcome(left)
      expect_outcomes(tied, left)
    }
  }
}

test "any list of preferences chooses as the plain version does" (
  world: World,
  inputs: Inputs,
  wishes: Wishes,
) {
  expect_choice(world, inputs, wishes)
}

// `earliest` is only put to work when an earlier table has moved the outcomes out of its order, and
// a drawn list seldom reaches it with outcomes left to choose among.
test "the earliest row of the second table is chosen as in the plain version" (
  world: World,
  inputs: Inputs,
) {
  expect_choice(world, inputs, [:earliest(:second), :earliest(:first)])
}

// A drawn list seldom has just these two, in which the second often has a tie to break.
test "the lowest a and then the highest b are chosen as in the plain version" (
  world: World,
  inputs: Inputs,
) {
  expect_choice(world, inputs, [:lowest(:a), :highest(:b)])
}

type End = unbounded | including(Amount) | excluding(Amount)

fn End.bound(self) -> Bound {
  match self {
    :unbounded => :unbounded
    :including(limit) => :including(Fraction.from_int(limit))
    :excluding(limit) => :excluding(Fraction.from_int(limit))
  }
}

test "the map agrees with solving, at and on both sides of every boundary" (
  world: World,
  inputs: Inputs,
) {
  rules = world.rules()
  expect_map_to_agree(rules, "x", ("y", Fraction.from_int(inputs.y)), Range {})
  expect_map_to_agree(rules, "y", ("x", Fraction.from_int(inputs.x)), Range {})
}

test "a map of part of the line agrees with solving, and has nothing outside that part" (
  world: World,
  y: Amount,
  low: End,
  high: End,
) {
  within = Range { low: low.bound(), high: high.bound() }
  expect_map_to_agree(world.rules(), "x", ("y", Fraction.from_int(y)), within)
}

test "a schedule agrees with solving, whatever the preferences and the range" (
  world: World,
  inputs: Inputs,
  wishes: Wishes,
  low: End,
  high: End,
) {
  rules = world.rules(wishes.map(wish => wish.written()).join("\n"))
  within = Range { low: low.bound(), high: high.bound() }
  expect_schedule_to_agree(rules, "x", ("y", Fraction.from_int(inputs.y)), within)
  expect_schedule_to_agree(rules, "y", ("x", Fraction.from_int(inputs.x)), Range {})
}

test "a schedule with places agrees with solving, whatever the preferences and the range" (
  world: World,
  y: Amount,
  wishes: Wishes,
  low: End,
  high: End,
) {
  rules = world.written(wishes.map(wish => wish.written()).join("\n"))
  within = Range { low: low.bound(), high: high.bound() }
  expect_rounded_schedule_to_agree(rules, "x", ("y", Fraction.from_int(y)), within, each(0, 2))
}
