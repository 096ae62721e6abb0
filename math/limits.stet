// Finds how far one variable of a system can go, at every value of another.
//
// The solutions form a convex set, so the limit runs along a few straight lines. The tightest bound
// at any one value gives one of them, which is the limit wherever it touches the set.

import ./cells { uncovered }
import ./elimination { bound_near, range_of }
import ./formula { Formula, compare }
import ./fraction { ratio }
import ./line { Line }
import ./linear { Constraint }
import ./range { Range }
import ./simplex { Goal }

// Two columns of a system of this width. x comes before y, and equations fix the columns before x.
pub data Axes { width: Size, x: Size, y: Size }

pub type Extreme = lowest | highest

pub type Limit =
  | reached(Line)
  | approached(Line)  // Solutions come as close as you like, but none is on the line.
  | endless

pub fn Limit.line(self) -> read Line? {
  match self {
    :reached(line) | :approached(line) => line
    :endless => none
  }
}

pub fn Limit.negated(self) -> Limit {
  match self {
    :reached(line) => :reached(line.negated())
    :approached(line) => :approached(line.negated())
    :endless => :endless
  }
}

// Divides a range of x into parts that have one limit on y each, in no particular order. The system
// has to have a solution all through the range.
pub fn limits(
  system: [Constraint],
  axes: Axes,
  extreme: Extreme,
  range: Range,
) -> List<(Range, Limit)> {
  goal = if extreme == :lowest { Goal.lower_bound(axes.y) } else { Goal.upper_bound(axes.y) }
  closed = system.map(with_its_edge)
  var parts = List<(Range, Limit)>(), left: List<Range> = [range]
  while left.pop() is some(next) {
    value = next.example() else panic("a part isn't empty")

    // If y has no bound at one value of x, it has none at any.
    bound = bound_near(system, axes.width, goal, axes.x, value) else return [(range, :endless)]
    line = axes.edge_of(bound)
    touched = axes.range_on(line, closed, next) else panic("the tightest bound touches the set")
    if not touched.has(value) { panic("the tightest bound touches the set at its own value") }
    left.append(uncovered([touched], next))
    if axes.range_on(line, system, touched) is some(reached) {
      parts.push((reached, :reached(line)))
      for missed in uncovered([reached], touched) { parts.push((missed, :approached(line))) }
    } else {
      parts.push((touched, :approached(line)))
    }
  }

  parts
}

fn with_its_edge(constraint: Constraint) -> Constraint {
  if constraint.relation != :above_zero { return constraint }
  Constraint { ..constraint, relation: :at_least_zero }
}

// Returns the line on which a bound in x and y is exactly met.
fn Axes.edge_of(self, bound: Constraint) -> Line {
  divisor = bound.terms[@y].neg()
  Line { slope: ratio(bound.terms[@x], divisor), intercept: ratio(bound.terms[0], divisor) }
}

// Returns the constraint that y is on the line.
pub fn Axes.equation(self, line: Line) -> Constraint {
  sloped = Formula.variable(@width, @x).times(line.slope)
  height = sloped.plus(Formula.constant(@width, line.intercept))
  compare(Formula.variable(@width, @y), :equal, height)
}

// Returns the values of x in `within` that have a solution on the line, or none if none has.
fn Axes.range_on(self, line: Line, system: [Constraint], within: Range) -> Range? {
  whole = try range_of((copy system) + [@equation(line)], @width, @x)
  range = whole.intersection(within)
  if range.is_empty() { none } else { range }
}
