// Claims that compare two calls.

import ./math/linear { Point }
import ./math/number { Number, equals_lie_alike }
import ./outcomes { Fraction, Range, Rules }
import ./rules/meaning { has_inputs, is_input, value_of }
import ./rules/model { Model }
import ./rules/promises/schedules { keep_choices }

// Solving for any value in a gap finds no outcome.
pub proof fn a_gap_has_no_outcome(
  rules: Rules,
  input: Str,
  others: [(Str, Fraction)],
  within: Range,
  value: Fraction,
  inputs: [(Str, Fraction)],
) {
  require inputs.has((input, value)), every other in others { inputs.has(other) }
  claim if rules.gaps(input, others, within) returns gaps {
    if rules.solve(inputs) returns answer {
      if any gap in gaps { Number.of(value).is_in(gap) } { answer.verdict is :no_outcome }
    }
  }

  // A point that has all of the inputs has the others, and is in the gaps that the value is in.
  prove every model: Model {
    every point: Point {
      every gap: Range {
        if has_inputs(model, inputs, point) and is_input(model, input) {
          has_inputs(model, others, point)
            and value_of(model, input, point).is_in(gap) == Number.of(value).is_in(gap)
        }
      }
    }
  } by {
    equals_lie_alike(value_of(model, input, point), Number.of(value), gap)
  }
}

// `gaps` and `map` are worked out separately, and agree on which values have no outcome.
pub proof fn a_map_has_the_same_gaps(
  rules: Rules,
  input: Str,
  others: [(Str, Fraction)],
  within: Range,
  value: Number,
) {
  claim if rules.gaps(input, others, within) returns gaps {
    if rules.map(input, others, within) returns stretches {
      (any gap in gaps { value.is_in(gap) })
        == any stretch in stretches { stretch.count == :no_outcome and value.is_in(stretch.range) }
    }
  }
}

// Giving places changes neither the kind nor the rows at any value that has no more than those.
pub proof fn places_change_no_choice(
  rules: Rules,
  input: Str,
  others: [(Str, Fraction)],
  within: Range,
  places: Size,
) {
  claim if rules.schedule(input, others, within) returns exact {
    if rules.schedule(input, others, within, places) returns rounded {
      keep_choices(rounded, exact, places)
    }
  }
}
