// What gaps, maps and schedules all ask: what happens as one input varies, and the others don't.
//
// That input is left as a variable. Each combination of rows is then consistent on one range of it,
// which is its reach.

import ../math/elimination { range_of }
import ../math/formula { fixed_at }
import ../math/fraction { Fraction }
import ../math/linear { Constraint, Point, meets_all }
import ../math/number { Number }
import ../math/range { Range }
import ./answer { InvalidInput }
import ./judge { Demands, judge }
import ./meaning { are_complete, has_inputs, is_input, is_outcome, picks_from, value_of }
import ./model { Combination, Model }
import ./preference { Match }

// The varied input is in `column`, and `given` fixes the others.
pub type Question {
  pub readonly model: read Model,
  pub readonly input: Str,
  pub readonly others: [(Str, Fraction)],
  pub readonly within: Range,
  pub readonly column: Size,
  pub readonly given: List<Constraint>,
}
  claim @column < @model.width()
  claim every point: Point {
    meets_all(@given, point) == has_inputs(@model, @others, point)
      and point.exact(@column) == value_of(@model, @input, point)
  }

pub fn Question.new(model: Model, input: Str, others: [(Str, Fraction)], within: Range) -> Question
    fails InvalidInput {
  claim succeeds == (are_complete(model, others, input) and is_input(model, input))

  column = model.input_column(input)
  Question { model, input, others, within, column, given: model.given(others, input) }
}

// Says whether these rows at this point are an outcome, with any value of the varied input.
pub spec fn Question.fits(self, combination: [Size], point: Point) -> Bool {
  is_outcome(@model, @others, combination, point)
}

// A combination of rows, and what it demands while the input in the column `varied` is left open.
pub data Trial { combination: Combination, demands: Demands, varied: Size }

pub fn Question.trial(self, take combination: Combination) -> Trial {
  demands = @model.demands(combination, @given)
  Trial { combination, demands, varied: @column }
}

// Judges the rows at one value of the input, and returns none if nothing meets their demands there.
pub fn Trial.at(take self, value: Fraction) -> Match? {
  claim if result is some(found) {
    found.demands.width == (old @demands).width and every point: Point {
      if (old @varied) < found.demands.width {
        found.demands.are_met(point)
          == ((old @demands).are_met(point) and point.exact(old @varied).equals(Number.of(value)))
      }
    }
  }

  @demands.given.push(fixed_at(@demands.width, @varied, value))
  :fits(fit) = judge(@demands) else return none
  Match(take @combination, take @demands, fit)
}

// The values of the input at which a combination is consistent.
pub data Reach { combination: Combination, range: Range }

pub fn Question.reaches(self) -> List<Reach> {
  claim are_combinations(result, @model)
  claim every combination: Combination { @is_covered(combination, result) }

  var reaches = List<Reach>()
  combinations = @model.combinations()
  for at, combination in combinations {
    invariant every done in combinations[..at] { @is_covered(done, reaches) }

    system = @model.demands(combination, @given).all()
    range = range_of(system, @model.width(), @column) else continue
    reaches.push(Reach { combination, range: range.intersection(@within) })
  }

  reaches
}

pub spec fn are_combinations(reaches: [Reach], model: Model) -> Bool {
  every reach in reaches { picks_from(model.tables, reach.combination) }
}

// Says whether the reaches have each value that's asked about at which a combination is consistent.
spec fn Question.is_covered(self, combination: [Size], reaches: [Reach]) -> Bool {
  every point: Point {
    if @fits(combination, point) and point.exact(@column).is_in(@within) {
      any reach in reaches {
        reach.combination == combination and point.exact(@column).is_in(reach.range)
      }
    }
  }
}
