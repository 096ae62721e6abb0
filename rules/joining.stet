// Decides whether two neighbors in a schedule can be one piece.

import ../math/fraction { Fraction }
import ../math/line { Line }
import ../math/places { only_value }
import ../math/range { Range }
import ./answer { Kind, Piece, Settled }
import ./model { Model }
import ./probing { best_values }
import ./promises/schedules { choose_alike }

// Formulas only have to suit the values that the input can have, which `places` may limit.
pub data Joiner { model: read Model, input: Str, others: [(Str, Fraction)], places: Size? }

// Returns a kind that suits both pieces, or none if the kind, the rows or a formula has to change.
pub fn Joiner.joint_kind(self, earlier: Piece, later: Piece) -> Kind? {
  claim if result is some(kind) {
    choose_alike(kind, earlier.kind) and choose_alike(kind, later.kind)
  }

  if earlier.kind == later.kind { return earlier.kind }
  match (earlier.kind, later.kind) {
    (:only(ours), :only(theirs)) => :only(try @joint(ours, earlier.range, theirs, later.range))
    (:preferred(ours), :preferred(theirs)) =>
      :preferred(try @joint(ours, earlier.range, theirs, later.range))
    else => none
  }
}

fn Joiner.joint(self, before: Settled, earlier: Range, after: Settled, later: Range) -> Settled? {
  claim if result is some(both) { both.rows == before.rows and both.rows == after.rows }

  if before.rows != after.rows { return none }
  (first, second) = (only_value(earlier, @places), only_value(later, @places))
  bridges = if first is some(a) and second is some(b) {
    @bridges(before, a, after, b)
  } else {
    Map<Text, Line>()
  }

  var formulas = Map<Text, Line>()
  for name, ours in before.formulas {
    theirs = after.formulas[name]
    formulas[name] = if ours == theirs or meet_at(ours, theirs, second) {
      ours
    } else if meet_at(ours, theirs, first) {
      theirs
    } else {
      try bridges.get(name)
    }
  }

  Settled { rows: before.rows, formulas }
}

fn meet_at(ours: Line, theirs: Line, value: Fraction?) -> Bool {
  value is some(x) and ours.value_at(x) == theirs.value_at(x)
}

// Finds the rows' formulas between two pieces that have one value each, and so may show no slope.
// Some line goes through any two values, but it's only the rows' own if they keep to it halfway.
fn Joiner.bridges(
  self,
  before: Settled,
  first: Fraction,
  after: Settled,
  second: Fraction,
) -> Map<Text, Line> {
  between = Range { low: :excluding(first), high: :excluding(second) }
  halfway = between.example() else panic("the pieces are in order")
  var lines = Map<Text, Line>()
  for name, value in best_values(@model, before.rows, @others + [(@input, halfway)]) {
    (from, to) = (before.formulas[name].value_at(first), after.formulas[name].value_at(second))
    line = Line.through(first, from, second, to)
    if line.value_at(halfway) == value { lines[name] = line }
  }

  lines
}
