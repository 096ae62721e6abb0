// Finds the self-consistent rows of rule tables whose outcomes alter the quantities being tested.

pub module

import ./math/fraction
import ./math/range
import ./rules/answer
import ./rules/definition
import ./rules/layout
import ./rules/model { Model }
import ./rules/search

pub type Fraction = fraction.Fraction
pub type Range = range.Range
pub type Bound = range.Bound

pub type Definition = definition.Definition
pub type Quantity = definition.Quantity
pub type Table = definition.Table
pub type Row = definition.Row
pub type Preference = definition.Preference
pub type InvalidRules = definition.InvalidRules

pub type Answer = answer.Answer
pub type Verdict = answer.Verdict
pub type Choice = answer.Choice
pub type Outcome = answer.Outcome
pub type Rows = answer.Rows
pub type Values = answer.Values
pub type Rejection = answer.Rejection
pub type Reason = answer.Reason
pub type RowCondition = answer.RowCondition
pub type Broken = answer.Broken
pub type InvalidInput = answer.InvalidInput

// Tables that have been checked, and can be solved for any inputs.
pub type Rules { model: Model }

pub fn Rules.new(written: Definition) -> Rules fails InvalidRules {
  Rules { model: Model.new(written) }
}

// Reads rules from text, whose form README.md gives.
pub fn Rules.parse(text: Str) -> Rules fails InvalidRules { Rules.new(layout.parse(text)) }

// Tries every combination of rows. Each input needs one value.
pub fn Rules.solve(self, inputs: [(Str, Fraction)]) -> Answer fails InvalidInput {
  search.solve(@model, @model.given(inputs))
}
