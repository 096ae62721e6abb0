// Decides whether one combination of rows is consistent, and if it isn't, finds out why.

import /math/elimination { solve }
import /math/linear { Constraint, Point }

// What a combination of rows asks of the variables. `given` fixes the inputs.
pub data Demands {
  width: Size,
  given: List<Constraint>,
  equations: List<Constraint>,
  conditions: List<Constraint>,
}

pub fn Demands.all(self) -> List<Constraint> { @given + @equations + @conditions }

// `is_only` is false if infinitely many other points fit as well.
pub data Fit { point: Point, is_only: Bool }

// The lists have positions in the conditions, or for `unsolvable`, in the equations.
pub type Misfit =
  | breaks(Point, List<Size>)  // The equations have one solution, which breaks these.
  | conflict(List<Size>)       // The equations have many solutions, and none meets all of these.
  | unsolvable(List<Size>)     // These equations have no solution.

pub type Finding = fits(Fit) | misfits(Misfit)

pub fn judge(demands: Demands) -> Finding {
  Demands { width, given, equations, conditions } = demands
  match solve(given + equations, width) {
    :impossible => :misfits(:unsolvable(find_conflict(given, equations, width)))
    :one(point) => {
      broken = broken_at(conditions, point)
      if broken.is_empty() {
        :fits(Fit { point, is_only: true })
      } else {
        :misfits(:breaks(point, broken))
      }
    }
    // The equations leave some freedom, which the conditions may take away.
    :many(_) => match solve(demands.all(), width) {
      :impossible => :misfits(:conflict(find_conflict(given + equations, conditions, width)))
      :one(point) => :fits(Fit { point, is_only: true })
      :many(point) => :fits(Fit { point, is_only: false })
    }
  }
}

fn broken_at(conditions: [Constraint], point: Point) -> List<Size> {
  var broken = List<Size>()
  for at, condition in conditions {
    if not condition.holds_at(point) { broken.push(at) }
  }

  broken
}

// Given that the suspects can't all hold along with the facts, returns the positions of some that
// still can't, but could if any one of them were left out.
fn find_conflict(facts: [Constraint], suspects: [Constraint], width: Size) -> List<Size> {
  var needed = List<Size>(), kept = copy facts
  for at, suspect in suspects {
    if solve((copy kept) + suspects[at + 1..], width) is not :impossible {
      needed.push(at)
      kept.push(suspect)
    }
  }

  needed
}
