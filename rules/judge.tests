import ./syntax

fn constraints(text: Str) -> List<Constraint> {
  conditions = syntax.parse_conditions(text, Map.of_pairs([("x", 1), ("y", 2), ("z", 3)]))
  conditions.map(condition => condition.constraint)
}

// The input x is 10.
fn finding(equations: Str, conditions: Str) -> Text {
  demands = Demands {
    width: 4,
    given: constraints("x = 10"),
    equations: constraints(equations),
    conditions: constraints(conditions),
  }

  match judge(demands) {
    :fits(fit) => if fit.is_only { "fits at y = {fit.point.value(2)}" } else { "fits many" }
    :misfits(:breaks(point, broken)) => "y = {point.value(2)} breaks {broken}"
    :misfits(:conflict(conflicting)) => "conflict of {conflicting}"
    :misfits(:unsolvable(unsolvable)) => "can't solve {unsolvable}"
  }
}

test "one solution is tested against every condition" {
  expect finding("y = x - z and z = y / 4", "y >= 8 and z <= 2") == "fits at y = 8"
  expect finding("y = x - z and z = y / 4", "y > 8 and x > 0 and z < 2") == "y = 8 breaks [0, 2]"
}

test "only the equations that contradict each other are blamed" {
  expect finding("y = x and z = z + y", "") == "can't solve [0, 1]"
  expect finding("y = x and z = z + 1", "") == "can't solve [1]"
}

test "conditions decide among the many solutions of circular equations" {
  circular = "y = x - z and z = x - y"
  expect finding(circular, "y >= 0 and z >= 0") == "fits many"
  expect finding(circular, "y >= 3 and z >= 7") == "fits at y = 3"
  expect finding(circular, "y < 100 and y > 3 and x > 0 and z >= 7") == "conflict of [1, 3]"
}
