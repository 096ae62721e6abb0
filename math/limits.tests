import big { Integer }
import random
import ./formula { fixed_at }
import ./fraction { Fraction }
import ./linear { Relation }
import ./range { Bound }
import ./shorthand { says }

fn summary(system: [Constraint], extreme: Extreme) -> List<Text> {
  range = range_of(system, 3, 1) else panic("there's a solution")
  parts = limits(system, Axes { width: 3, x: 1, y: 2 }, extreme, range)
  parts
    .map(
      ((part, limit)) => "{part.describe("x")}: " + match limit {
        :reached(line) => "reaches {line.describe("x")}"
        :approached(line) => "approaches {line.describe("x")}"
        :endless => "endless"
      }
    )
    .sorted()
}

test "a limit bends where another bound takes over" {
  roof = [says([0, 1, -2], :at_least_zero), says([3, 0, -1], :above_zero)]
  expect summary(roof, :highest)
    == ["x < 6: reaches 0.5 * x", "x = 6: approaches 0.5 * x", "x > 6: approaches 3"]
  expect summary(roof, :lowest) == ["any x: endless"]
}

test "an equation is the limit on both sides" {
  expect summary([says([1, 2, -1], :zero)], each(Extreme.all)) == ["any x: reaches 2 * x + 1"]
}

test "at any value, the limit is the end of the range that y has there" (seed: u32) {
  var rng = random.new(seed)
  width = 3 + rng.below(3)
  system = List.filled_by(2 + rng.below(8), _ => {
    relation = if rng.below(10) == 0 { Relation.zero } else { Relation.all[1 + rng.below(2)] }
    says([rng.below(6)] + List.filled_by(width - 1, _ => rng.below(5) - 2), relation)
  })

  range = range_of(system, width, 1) else return
  axes = Axes { width, x: 1, y: 2 + rng.below(width - 2) }
  for extreme in Extreme.all {
    parts = limits(system, axes, extreme, range)
    var values = List.filled_by(25, at => ratio(Integer.from_int(at - 12), Integer.from_int(2)))
    for (part, _) in parts {
      values.push(part.example() else panic("a part isn't empty"))
      for end in [part.low, part.high] { values.push(end.limit() else continue) }
    }

    for value in values {
      around = parts.filter(((part, _)) => part.has(value))
      expect around.size == if range.has(value) { 1 } else { 0 }
      (_, limit) = around.first() else continue
      ys = range_of(system + [fixed_at(width, 1, value)], width, axes.y) else panic("x is in range")
      expect limit.bound_at(value) == if extreme == :lowest { ys.low } else { ys.high }
    }
  }
}

fn Limit.bound_at(self, x: Fraction) -> Bound {
  match self {
    :reached(line) => :including(line.value_at(x))
    :approached(line) => :excluding(line.value_at(x))
    :endless => :unbounded
  }
}
