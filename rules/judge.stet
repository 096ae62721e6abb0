// Decides whether one combination of rows is consistent, and if it isn't, finds out why.

import ../math/elimination { solve }
import ../math/linear { Constraint, Point, is_met_alike, meets_all }

// What a combination of rows asks of the variables. `given` fixes the inputs.
pub data Demands {
  width: Size,
  given: List<Constraint>,
  equations: List<Constraint>,
  conditions: List<Constraint>,
}

pub fn Demands.all(self) -> List<Constraint> { @given + @equations + @conditions }

pub spec fn Demands.are_met(self, point: Point) -> Bool {
  meets_all(@given, point) and meets_all(@equations, point) and meets_all(@conditions, point)
}

// `is_only` is false if infinitely many other points fit as well.
pub data Fit { point: Point, is_only: Bool }

pub spec fn Fit.solves(self, demands: Demands) -> Bool {
  demands.are_met(@point) and every other: Point {
    if @is_only and demands.are_met(other) { other.agrees_with(@point, demands.width) }
  }
}

// The lists have positions in the conditions, or for `unsolvable`, in the equations.
pub type Misfit =
  | breaks(Point, List<Size>)  // The equations have one solution, which breaks these.
  | conflict(List<Size>)       // The equations have many solutions, and none meets all of these.
  | unsolvable(List<Size>)     // These equations have no solution.

pub spec fn Misfit.is_true_of(self, demands: Demands) -> Bool {
  match self {
    :breaks(point, broken) => meets_all(demands.given, point)
      and meets_all(demands.equations, point)
      and broken.size > 0
      and every at in 0..demands.conditions.size {
        broken.has(at) == not demands.conditions[at].is_met(point)
      }
    :conflict(blamed) => every point: Point {
      not (meets_all(demands.given, point)
        and meets_all(demands.equations, point)
        and meets_some(demands.conditions, blamed, point))
    }
    :unsolvable(blamed) => every point: Point {
      not (meets_all(demands.given, point) and meets_some(demands.equations, blamed, point))
    }
  }
}

pub type Finding = fits(Fit) | misfits(Misfit)

pub fn judge(demands: Demands) -> Finding {
  claim if result is :fits(fit) { demands.are_met(fit.point) }

  // No consistent point is overlooked.
  claim every point: Point {
    if demands.are_met(point) {
      result is :fits(fit) and (not fit.is_only or point.agrees_with(fit.point, demands.width))
    }
  }

  // The reason for a rejection is true.
  claim if result is :misfits(misfit) { misfit.is_true_of(demands) }

  Demands { width, given, equations, conditions } = demands
  match solve(given + equations, width) {
    :impossible => :misfits(:unsolvable(find_conflict(given, equations, width)))
    :one(point) => {
      broken = broken_at(conditions, point)
      prove every other: Point {
        every condition in conditions {
          if other.agrees_with(point, width) { condition.is_met(other) == condition.is_met(point) }
        }
      } by {
        is_met_alike(condition, other, point)
      }

      if broken.is_empty() {
        :fits(Fit { point, is_only: true })
      } else {
        :misfits(:breaks(point, broken))
      }
    }
    // The equations leave some freedom, which the conditions may take away.
    :many(_) => match solve(demands.all(), width) {
      :impossible => :misfits(:conflict(find_conflict(given + equations, conditions, width)))
      :one(point) => :fits(Fit { point, is_only: true })
      :many(point) => :fits(Fit { point, is_only: false })
    }
  }
}

// Says whether a point meets the constraints at these positions.
spec fn meets_some(system: [Constraint], positions: [Size], point: Point) -> Bool {
  every at in positions { at < system.size and system[at].is_met(point) }
}

fn broken_at(conditions: [Constraint], point: Point) -> List<Size> {
  claim every condition in conditions { condition.terms.size == point.coordinates.size }
  claim result.is_empty() == meets_all(conditions, point)
  claim every at in 0..conditions.size { result.has(at) == not conditions[at].is_met(point) }

  var broken = List<Size>()
  for at, condition in conditions {
    if not condition.holds_at(point) { broken.push(at) }
  }

  broken
}

// Given that the suspects can't all hold along with the facts, returns the positions of some that
// still can't, but could if any one of them were left out.
fn find_conflict(facts: [Constraint], suspects: [Constraint], width: Size) -> List<Size> {
  proved require every point: Point { not (meets_all(facts, point) and meets_all(suspects, point)) }
  claim every point: Point {
    not (meets_all(facts, point) and meets_some(suspects, result, point))
  }

  var needed = List<Size>(), kept = copy facts
  for at, suspect in suspects {
    invariant every point: Point {
      if meets_all(facts, point) and meets_some(suspects, needed, point) { meets_all(kept, point) }
    }

    invariant every point: Point {
      not (meets_all(kept, point) and meets_all(suspects[at..], point))
    }

    if solve((copy kept) + suspects[at + 1..], width) is not :impossible {
      needed.push(at)
      kept.push(suspect)
    }
  }

  needed
}
