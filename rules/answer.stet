// What a caller is told, with tables, rows and quantities by name.

part wording

import ../math/fraction { Fraction }
import ../math/line { Line }
import ../math/range { Range }

// Every combination of rows is either an outcome in the verdict or one of the rejections.
pub data Answer { verdict: Verdict, rejections: List<Rejection> }

// `several` has every consistent outcome, whatever the preferences choose.
pub type Verdict = no_outcome | one(Outcome) | several(List<Outcome>, Choice)

pub spec fn Verdict.disclosed(self) -> [Outcome] {
  match self {
    :no_outcome => []
    :one(outcome) => [outcome]
    :several(outcomes, _) => outcomes
  }
}

// The outcomes that the preferences chose, or left in a tie.
pub spec fn Verdict.favorites(self) -> [Outcome] {
  match self {
    :several(_, :preferred(chosen)) => [chosen]
    :several(_, :tied(tied)) => tied
    else => []
  }
}

// What the declared preferences make of several outcomes.
pub type Choice =
  | preferred(Outcome)
  | tied(List<Outcome>)
  | no_preference
  // Each outcome has another that's better, as when the lowest x is wanted and any x > 0 fits.
  | no_best

// The name of a row for each table's name.
pub type Rows = Map<Text, Text>

// A number for each name.
pub type Values = Map<Text, Fraction>

// `leeway` is usually empty. But circular formulas can let the same rows fit infinitely many
// values, which counts as several outcomes. Then `values` is one example, and `leeway` has the
// range of each quantity that can differ.
pub data Outcome { rows: Rows, values: Values, leeway: Map<Text, Range> }

pub data Rejection { rows: Rows, reason: Reason }

pub type Reason =
  // The adjustments lead to these values, which break each of these conditions.
  | breaks(Values, List<Broken>)
  // The adjustments allow many values, but none that meets all of these conditions.
  | conflict(List<RowCondition>)
  // The formulas of these quantities contradict each other, so there are no values to test.
  | unsolvable(List<Text>)

pub data RowCondition { table: Text, row: Text, text: Text }

// `left` and `right` are what the two sides of the condition came to.
pub data Broken { condition: RowCondition, left: Fraction, right: Fraction }

// A range of one input, all through which the same combinations of rows are consistent.
pub data Stretch { range: Range, count: Count, rows: List<Rows> }

// This is the kind of verdict that solving gives.
pub type Count = no_outcome | one | several

// A range of one input, all through which solving chooses alike. If this piece and the one before
// it are settled, `jumps` has its formula minus that one's where it starts, unless that comes to 0.
// A piece of one value shows no slope, so a jump after it is from what its rows come to there.
pub data Piece { range: Range, kind: Kind, jumps: Values = Values() }

// What solving says. All but the first two are said of several outcomes.
pub type Kind =
  | no_outcome
  | only(Settled)
  | preferred(Settled)
  // The pieces share these rows, since each of many pieces may list most of the combinations.
  | tied(List<Frozen<Rows>>)
  | no_preference
  | no_best

// The chosen rows, and a formula in the varied input for each quantity's name.
pub data Settled { rows: Rows, formulas: Map<Text, Line> }

// Returns what's chosen, if anything is.
pub fn Kind.settled(self) -> read Settled? {
  match self {
    :only(settled) | :preferred(settled) => settled
    :no_outcome | :tied(_) | :no_preference | :no_best => none
  }
}

pub type InvalidInput = missing(Text) | unknown(Text) | repeated(Text)

pub InvalidInput is Shown {
  fn text(self) -> Text {
    match self {
      :missing(name) => "the input {name} needs a value"
      :unknown(name) => "the rules have no input named {name}"
      :repeated(name) => "the input {name} is given twice"
    }
  }
}
