// Finds the self-consistent rows of rule tables whose outcomes alter the quantities being tested.

pub module

import ./math/fraction
import ./math/line
import ./math/range
import ./rules/answer
import ./rules/definition
import ./rules/layout
import ./rules/mapping
import ./rules/meaning { are_complete, follows, is_input }
import ./rules/model { Model }
import ./rules/promises/jumps { have_true_jumps, meet }
import ./rules/promises/maps { hide_no_rows }
import ./rules/promises/ranges { are_true_gaps, divide }
import ./rules/promises/schedules { are_rounded, gaps_among, ranges_of }
import ./rules/promises/solving {
  accounts_for_all, are_true_outcomes, are_true_rejections, has_grounds, hides_nothing, is_fair,
}
import ./rules/question { Question }
import ./rules/scheduling
import ./rules/search

pub type Fraction = fraction.Fraction
pub type Range = range.Range
pub type Bound = range.Bound
pub type Line = line.Line

pub type Definition = definition.Definition
pub type Quantity = definition.Quantity
pub type Table = definition.Table
pub type Row = definition.Row
pub type Preference = definition.Preference
pub type InvalidRules = definition.InvalidRules

pub type Answer = answer.Answer
pub type Verdict = answer.Verdict
pub type Choice = answer.Choice
pub type Outcome = answer.Outcome
pub type Rows = answer.Rows
pub type Values = answer.Values
pub type Rejection = answer.Rejection
pub type Reason = answer.Reason
pub type RowCondition = answer.RowCondition
pub type Broken = answer.Broken
pub type Stretch = answer.Stretch
pub type Count = answer.Count
pub type Piece = answer.Piece
pub type Kind = answer.Kind
pub type Settled = answer.Settled
pub type InvalidInput = answer.InvalidInput

// Tables that have been checked, and can be solved for any inputs.
pub type Rules { model: Model }

pub fn Rules.new(written: Definition) -> Rules fails InvalidRules {
  claim if succeeds { follows(result.model, written) }

  Rules { model: Model.new(written) }
}

// Reads rules from text, whose form README.md gives.
pub fn Rules.parse(text: Str) -> Rules fails InvalidRules { Rules.new(layout.parse(text)) }

// Tries every combination of rows. Each input needs one value.
pub fn Rules.solve(self, inputs: [(Str, Fraction)]) -> Answer fails InvalidInput {
  claim succeeds == are_complete(@model, inputs, none)
  claim if succeeds {
    are_true_outcomes(result.verdict.disclosed(), @model, inputs)
  }

  claim if succeeds {
    (result.verdict is :no_outcome) == (result.verdict.disclosed().size == 0)
  }

  claim if succeeds { hides_nothing(result.verdict, @model, inputs) }
  claim if succeeds and result.verdict is :several(_, choice) { is_fair(choice, @model, inputs) }
  claim if succeeds { has_grounds(result.verdict) }
  claim if succeeds { accounts_for_all(result, @model) }
  claim if succeeds { are_true_rejections(result.rejections, @model, inputs) }

  search.solve(@model, inputs)
}

// Returns the ranges of one input that have no outcome, in order. Each other input needs one value.
pub fn Rules.gaps(
  self,
  input: Str,
  others: [(Str, Fraction)] = [],
  within: Range = Range {},
) -> List<Range> fails InvalidInput {
  claim succeeds == (are_complete(@model, others, input) and is_input(@model, input))
  claim if succeeds { are_true_gaps(result, @model, input, others, within, none) }

  mapping.gaps(Question(@model, input, others, within))
}

// Divides the whole of `within` into stretches with no outcome, one or several, in order.
pub fn Rules.map(
  self,
  input: Str,
  others: [(Str, Fraction)] = [],
  within: Range = Range {},
) -> List<Stretch> fails InvalidInput {
  claim succeeds == (are_complete(@model, others, input) and is_input(@model, input))
  claim if succeeds { divide(result.map(stretch => stretch.range), within, none) }
  claim if succeeds { hide_no_rows(result, @model, input, others) }

  mapping.map(Question(@model, input, others, within))
}

// Divides the whole of `within` into pieces that say what solving chooses and what it comes to, in
// order. Each other input needs one value. Giving `places` says that the input never has more
// decimal places than that. No end of a piece then does, and the pieces are only right for such
// values.
pub fn Rules.schedule(
  self,
  input: Str,
  others: [(Str, Fraction)] = [],
  within: Range = Range {},
  places: Size? = none,
) -> List<Piece> fails InvalidInput {
  claim succeeds == (are_complete(@model, others, input) and is_input(@model, input))
  claim if succeeds { divide(ranges_of(result), within, places) }
  claim if succeeds {
    are_true_gaps(gaps_among(result), @model, input, others, within, places)
  }

  claim if succeeds and places is some(count) { are_rounded(ranges_of(result), count) }
  claim if succeeds { have_true_jumps(result, @model, input, others) }
  claim if succeeds and places is none { meet(result) }

  scheduling.schedule(Question(@model, input, others, within), places)
}
