// Measures how far each quantity jumps from one piece of a schedule to the next.
//
// A jump is measured where the later piece starts, from a baseline: what the quantity would have
// come to there if the earlier piece had gone on.

import ../math/fraction { Fraction }
import ../math/line { Line, height_at }
import ../math/number { Number, equals_chains }
import ../math/range { Range }
import ./answer { Piece, Rows, Settled, Values }
import ./promises/jumps {
  are_baselines, are_jumps_from, are_true_jumps, ends_at, have_true_jumps, is_jump, meet,
  rows_come_to,
}
import ./promises/schedules { ranges_of }
import ./question { Question }
import ./runs { are_adjacent, is_before_end, is_past_start }

pub fn with_jumps(take pieces: List<Piece>, question: Question) -> List<Piece> {
  claim ranges_of(result) == ranges_of(old pieces)
  claim differ_only_in_jumps(result, old pieces)
  claim have_true_jumps(result, question.model, question.input, question.others)

  for at in 0..pieces.size {
    pieces[at].jumps = if at == 0 {
      Values()
    } else {
      jumps_between(pieces[at - 1], pieces[at], question)
    }
  }

  pieces
}

pub spec fn differ_only_in_jumps(pieces: [Piece], others: [Piece]) -> Bool {
  pieces.size == others.size and every at, other in others {
    pieces[at].range == other.range and identical(pieces[at].kind, other.kind)
  }
}

fn jumps_between(earlier: Piece, later: Piece, question: Question) -> Values {
  claim are_true_jumps(result, earlier, later, question.model, question.input, question.others)

  before = earlier.kind.settled() else return Values()
  after = later.kind.settled() else return Values()
  start = later.range.low.limit() else panic("a piece starts where the one before it ends")
  jumps_from(find_baselines(before, earlier.range, start, question), after, start)
}

fn find_baselines(before: Settled, earlier: Range, start: Fraction, question: Question) -> Values {
  spec model = question.model

  claim are_baselines(result, before, earlier, start, model, question.input, question.others)

  // A piece of one value shows no slope, and with places the next one can start a step later.
  stops_short = earlier.is_single() and not earlier.has(start)
  of_rows = if stops_short { baselines_of_rows(before.rows, start, question) } else { none }
  var baselines = Values()
  for name, formula in before.formulas {
    baselines[name] = of_rows?.get(name) else formula.value_at(start)
  }

  baselines
}

// Returns what the rows come to with their conditions aside, or none if their formulas have no
// solution there. A quantity is left out if circular formulas give it many values.
fn baselines_of_rows(rows: Rows, start: Fraction, question: Question) -> Values? {
  claim if result is some(baselines) {
    every name, baseline in baselines {
      rows_come_to(baseline, name, rows, start, question.model, question.input, question.others)
    }
  }

  var trial = question.trial(question.model.combination_of(rows))
  trial.demands.conditions.clear()
  found = try trial.at(start)
  found.values_without_leeway(question.model)
}

fn jumps_from(baselines: Values, after: Settled, start: Fraction) -> Values {
  claim are_jumps_from(result, baselines, after, start)

  var found = Values()
  for name, formula in after.formulas {
    invariant every known, _ in found { after.formulas.has(known) and not _rest.has(known) }
    invariant every done, line in after.formulas {
      _rest.has(done)
        or (baselines.get(done) is some(baseline)
          and is_jump(found.get(done), Number.of(baseline), height_at(line, start)))
    }

    if jump(baselines[name], formula, start) is some(amount) { found[name] = amount }
  }

  found
}

fn jump(baseline: Fraction, formula: Line, start: Fraction) -> Fraction? {
  claim is_jump(result, Number.of(baseline), height_at(formula, start))

  value = formula.value_at(start)
  amount = value.sub(baseline)
  spec landing = Number.of(baseline).plus(Number.of(amount))
  prove landing.equals(Number.of(value))
  proof equals_chains(Number.of(value), height_at(formula, start), landing)
  if amount.numerator.is_zero() { none } else { amount }
}

pub proof fn adjacent_pieces_meet(pieces: [Piece]) {
  require are_adjacent(ranges_of(pieces))
  claim meet(pieces)

  prove every at in 1..pieces.size {
    if pieces[at].range.low is :including(start) | :excluding(start) {
      ends_at(pieces[at - 1].range, start)
    }
  } by {
    neighbors_meet(pieces[at - 1].range, pieces[at].range)
  }
}

// Ends that differed would leave a number between them in both ranges, or in neither.
proof fn neighbors_meet(earlier: Range, later: Range) {
  require every number: Number {
    is_past_start(number, later) != is_before_end(number, earlier)
  }

  claim if later.low is :including(start) | :excluding(start) { ends_at(earlier, start) }

  if later.low is :including(start) | :excluding(start) {
    between = match earlier.high {
      :unbounded => Number { top: start.top() + 1, bottom: start.bottom() }
      :including(end) | :excluding(end) => Number {
        top: start.top() + end.top(),
        bottom: start.bottom() + end.bottom(),
      }
    }

    prove is_past_start(between, later) != is_before_end(between, earlier)
  }
}
