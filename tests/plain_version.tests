// Compares what the package makes of drawn rules with what the plain solver does.

import outcomes { Outcome, Reason, RowCondition, Rows }
import ../math/shorthand { number }
import ./plain_solver {
  Candidate, Spot, consistent_in, cramer, equations, is_one_outcome, passes, region_of, top_at,
  unbeaten,
}
import ./regions { Axis, Level, Region }
import ./samples { count_of, outcomes_of }
import ./worlds { Combination, Inputs, TableName, Test, Wish, Wishes, World, combinations }

fn names_of(combination: Combination) -> Rows {
  Map.of_pairs([("first", "{combination[0]}"), ("second", "{combination[1]}")])
}

fn spot_of(outcome: Outcome) -> Spot {
  [a, b] = outcome.values.values()[..] else panic("there are two quantities")
  [p, q, r, s] = [a.numerator, a.denominator, b.numerator, b.denominator].map(
    part => part.to_int() else panic("they're small")
  )[..] else panic("there are four")
  Spot { a: p * s, b: r * q, denominator: q * s }
}

fn discloses(outcome: Outcome, name: Str, level: Level) -> Bool {
  value = number("{level.top}/{level.bottom}")
  if outcome.leeway.get(name) is some(range) {
    range.has(value)
  } else {
    outcome.values[name] == value
  }
}

// Returns the halves from -6 to 6, and levels at and on both sides of 0 and of the region's ends.
fn levels_to_try(region: Region, axis: Axis) -> List<Level> {
  var levels = List.filled_by(25, at => Level { top: at - 12, bottom: 2 })
  for limit in region.limits(axis) + [Level { top: 0, bottom: 1 }] {
    for step in [-1, 0, 1] {
      levels.push(Level { top: limit.top * 1000 + step, bottom: limit.bottom * 1000 })
    }
  }

  levels
}

// The outcomes have to be these candidates, in order, with all of their values and no others.
fn expect_outcomes(found: [Outcome], candidates: [Candidate]) {
  expect found.map(outcome => outcome.rows.entry_list())
    == candidates.map(candidate => names_of(candidate.combination).entry_list())
  for at, outcome in found {
    (region, spot) = (candidates[at].region, spot_of(outcome))
    expect region.at(:a, Level { top: spot.a, bottom: spot.denominator })
      .reaches(:b, Level { top: spot.b, bottom: spot.denominator })
    expect outcome.leeway.is_empty() == region.is_point()
    for axis in Axis.all {
      expect outcome.leeway.has(axis.name) == not region.has_one_level(axis)
      for level in levels_to_try(region, axis) {
        expect discloses(outcome, axis.name, level) == region.reaches(axis, level)
      }
    }
  }
}

test "the outcomes have exactly the values that the plain version allows" (
  world: World,
  inputs: Inputs,
) {
  (answer, candidates) = (world.solve(inputs), consistent_in(world, inputs))
  expect_outcomes(outcomes_of(answer), candidates)
  expect (count_of(answer) == :one) == is_one_outcome(candidates)
  expect (count_of(answer) == :no_outcome) == candidates.is_empty()
}

// Returns the tests of these rows, each with the name that a rejection should give it.
fn named_tests(world: World, combination: Combination) -> List<(RowCondition, Test)> {
  var named = List<(RowCondition, Test)>()
  for at, drawn in world.rows_of(combination) {
    (table, row) = (TableName.all[at].name, "{combination[at]}")
    for test in drawn.present_tests() {
      named.push((RowCondition { table, row, text: test.written() }, test))
    }
  }

  named
}

fn without<T: Copy>(items: [T], at: Int) -> List<T> { (copy items[..at]) + items[at + 1..] }

fn expect_true_reason(reason: Reason, world: World, combination: Combination, inputs: Inputs) {
  named = named_tests(world, combination)
  system = equations(world.rows_of(combination), inputs)
  match reason {
    :breaks(values, broken) => {
      spot = cramer(system) else panic("singular equations have no one solution")
      expect values.keys() == ["a", "b"]
      expect values.values() == [spot.a, spot.b].map(top => number("{top}/{spot.denominator}"))
      failed = named.filter(((_, test)) => not passes(test, inputs, spot))
      expect broken.map(it => it.condition) == failed.map(((name, _)) => name)
      for at, (_, test) in failed {
        expect broken[at].left == number("{top_at(test.sum, inputs, spot)}/{2 * spot.denominator}")
        expect broken[at].right == number("0")
      }
    }
    :conflict(blamed) => {
      tests = blamed.map(name => {
        named.first_where(it => it.0 == name)?.1 else panic("{name} isn't in these rows")
      })

      expect cramer(system) is none
      expect region_of(system, tests, inputs).is_empty()
      expect not region_of(system, [], inputs).is_empty()
      for at in 0..tests.size {
        expect not region_of(system, without(tests, at), inputs).is_empty()
      }
    }
    :unsolvable(names) => {
      blamed = names.map(name => system[Int(Axis.from_name(name) else panic("{name} is unknown"))])
      expect region_of(blamed, [], inputs).is_empty()
      for at in 0..blamed.size {
        expect not region_of(without(blamed, at), [], inputs).is_empty()
      }
    }
  }
}

test "each rejection, in order, gives a true reason from which nothing can be left out" (
  world: World,
  inputs: Inputs,
) {
  consistent = consistent_in(world, inputs).map(candidate => candidate.combination)
  rejected = combinations.filter(combination => not consistent.has(combination))
  rejections = world.solve(inputs).rejections
  expect rejections.size == rejected.size
  for at, combination in rejected {
    expect rejections[at].rows == names_of(combination)
    expect_true_reason(rejections[at].reason, world, combination, inputs)
  }
}

fn expect_choice(world: World, inputs: Inputs, wishes: [Wish]) {
  answer = world.solve(inputs, wishes)
  expect outcomes_of(answer) == outcomes_of(world.solve(inputs))
  var left = consistent_in(world, inputs)
  :several(_, choice) = answer.verdict else {
    expect left.is_empty() or is_one_outcome(left)
    return
  }

  expect (choice is :no_preference) == wishes.is_empty()
  for wish in wishes { left = unbeaten(left, wish) }
  match choice {
    :no_preference => {}
    :no_best => expect left.is_empty()
    :preferred(chosen) => {
      expect is_one_outcome(left)
      expect_outcomes([chosen], left)
    }
    :tied(tied) => {
      expect not left.is_empty() and not is_one_outcome(left)
      expect_outcomes(tied, left)
    }
  }
}

test "any list of preferences chooses as the plain version does" (
  world: World,
  inputs: Inputs,
  wishes: Wishes,
) {
  expect_choice(world, inputs, wishes)
}

// `earliest` is only put to work when an earlier table has moved the outcomes out of its order, and
// a drawn list seldom reaches it with outcomes left to choose among.
test "the earliest row of the second table is chosen as in the plain version" (
  world: World,
  inputs: Inputs,
) {
  expect_choice(world, inputs, [:earliest(:second), :earliest(:first)])
}

// A drawn list seldom has just these two, which go in both directions and use both quantities.
test "the lowest a and then the highest b are chosen as in the plain version" (
  world: World,
  inputs: Inputs,
) {
  expect_choice(world, inputs, [:lowest(:a), :highest(:b)])
}
