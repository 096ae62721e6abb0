// Compares a map or a schedule with solving, and with what README.md says of its parts.

import outcomes {
  Answer, Bound, Fraction, Kind, Line, Outcome, Piece, Range, Rows, Rules, Settled, Values,
}
import ../math/shorthand { number }
import ./samples { count_of, outcomes_of }
import ./worlds { Amount, Inputs, Wishes, World }

// Some rules, one input that varies within a range, and the value of the other.
data Sweep { rules: read Rules, varied: Str, other: (Str, Fraction), within: Range }

fn Sweep.solve(self, value: Fraction) -> Answer { @rules.solve([(@varied, value), @other]) }

// Returns the position of the range that has a value. Just one may, and only if it's asked about.
fn Sweep.expect_one_range(self, ranges: [Range], value: Fraction) -> Size? {
  expect ranges.count(range => range.has(value)) == if @within.has(value) { 1 } else { 0 }
  ranges.find_where(range => range.has(value))
}

// Returns some numbers, with one at and on both sides of each end of these ranges.
fn probes_for(ranges: [Range]) -> List<Fraction> {
  var probes = ["-1000", "-1", "0", "0.5", "3", "1000"].map(number)
  for range in ranges {
    for bound in [range.low, range.high] {
      end = bound.limit() else continue
      for step in ["-0.000001", "0", "0.000001"] { _ = probes.push_unique(end.add(number(step))) }
    }
  }

  probes
}

fn expect_map_to_agree(rules: Rules, varied: Str, other: (Str, Fraction), within: Range) {
  sweep = Sweep { rules, varied, other, within }
  stretches = rules.map(varied, [other], within)
  ranges = stretches.map(stretch => stretch.range)
  expect rules.gaps(varied, [other], within)
    == stretches.filter(it => it.count == :no_outcome).map(it => it.range)
  expect ranges.all(range => not range.is_empty())

  // Each stretch starts where the one before it ends, and differs from it.
  for at in 1..stretches.size {
    (before, after) = (stretches[at - 1], stretches[at])
    expect before.range.high.limit() is some(end) and after.range.low.limit() == end
    expect before.count != after.count or before.rows != after.rows
  }

  for value in probes_for(ranges + [within]) {
    at = sweep.expect_one_range(ranges, value) else continue
    answer = sweep.solve(value)
    expect stretches[at].count == count_of(answer)
    expect stretches[at].rows == outcomes_of(answer).map(outcome => outcome.rows)
  }
}

fn gives(settled: Settled, value: Fraction, outcome: Outcome) -> Bool {
  settled.rows == outcome.rows
    and settled.formulas.map((name, formula) => (name, formula.value_at(value)))
      == outcome.values.map((name, amount) => (name, amount))
}

// Says whether a piece of this kind would say what solving does at a value.
fn Sweep.suits(self, kind: Kind, value: Fraction) -> Bool {
  verdict = @solve(value).verdict
  match kind {
    :no_outcome => verdict is :no_outcome
    :only(settled) => verdict is :one(outcome) and gives(settled, value, outcome)
    :preferred(settled) =>
      verdict is :several(_, :preferred(outcome)) and gives(settled, value, outcome)
    :tied(tied) => verdict is :several(_, :tied(outcomes))
      and tied.map(rows => rows.value) == outcomes.map(outcome => outcome.rows)
    :no_preference => verdict is :several(_, :no_preference)
    :no_best => verdict is :several(_, :no_best)
  }
}

// This holds of any schedule, with or without places.
fn Sweep.expect_true_pieces(self, pieces: [Piece], probes: [Fraction]) {
  ranges = pieces.map(piece => piece.range)
  for value in probes {
    at = @expect_one_range(ranges, value) else continue
    expect @suits(pieces[at].kind, value)
  }

  for at, piece in pieces {
    expect if at == 0 { piece.jumps.is_empty() } else { piece.kind != pieces[at - 1].kind }
    if piece.range.is_single() and piece.kind.settled() is some(settled) {
      expect settled.formulas.all((_, formula) => formula.slope == number("0"))
    }
  }
}

pub fn expect_schedule_to_agree(rules: Rules, varied: Str, other: (Str, Fraction), within: Range) {
  sweep = Sweep { rules, varied, other, within }
  pieces = rules.schedule(varied, [other], within)
  expect pieces.all(piece => not piece.range.is_empty())

  // A schedule that missed a single value wouldn't point to it, so the map's boundaries and the
  // simplest fractions are tried too.
  stretches = rules.map(varied, [other], within)
  var probes = probes_for(pieces.map(it => it.range) + stretches.map(it => it.range) + [within])
  for halves in -12..=12 { _ = probes.push_unique(number("{halves}/2")) }
  sweep.expect_true_pieces(pieces, probes)
  for at in 1..pieces.size {
    (before, after) = (pieces[at - 1], pieces[at])
    boundary = before.range.high.limit() else panic("only the last piece has no end")
    expect after.range.low.limit() == boundary
    expect_jumps(before, after, boundary)

    // No piece could be longer, and a value that would suit two goes with the lower one.
    expect before.range.has(boundary) == sweep.suits(before.kind, boundary)
    expect not (before.range.is_single() and sweep.suits(after.kind, boundary))
  }
}

// Returns the numbers with these places that are at each probe, or within two steps of it.
fn probes_in_places(ranges: [Range], places: Size) -> List<Fraction> {
  var probes = List<Fraction>()
  for probe in probes_for(ranges) {
    nearest = number(probe.to_fixed(places, :half_even))
    for steps in -2..=2 {
      _ = probes.push_unique(nearest.add(number("{steps}/{10.pow(places)}")))
    }
  }

  probes
}

// Says whether an end has the sign of an exact one, and is less than a step from it.
fn is_rounded_from(shown: Bound, exact: Bound, places: Size) -> Bool {
  match (shown, exact) {
    (:unbounded, :unbounded) => true
    (:including(end), :including(limit)) | (:excluding(end), :excluding(limit)) =>
      [Round.floor, Round.ceiling].any(way => end == number(limit.to_fixed(places, way)))
    else => false
  }
}

// Returns the same rules with no conditions.
fn unconditional(text: Str) -> Rules {
  lines = text.lines().map(line => match line.split('|').list()[..] {
    [name, _, adjustments] => "{name}||{adjustments}"
    [name, _] => "{name}|"
    else => "{line}"
  })

  Rules.parse(lines.join("\n"))
}

// Returns the value that solving gives each quantity with these rows, unless it has none or many.
fn Sweep.solved_values(self, value: Fraction, rows: Rows) -> Values {
  outcomes = outcomes_of(@solve(value))
  outcome = outcomes.first_where(it => it.rows == rows) else return Values()
  outcome.values.filter((name, _) => not outcome.leeway.has(name))
}

pub fn expect_rounded_schedule_to_agree(
  text: Str,
  varied: Str,
  other: (Str, Fraction),
  within: Range,
  places: Size,
) {
  (rules, bare_rules) = (Rules.parse(text), unconditional(text))
  sweep = Sweep { rules, varied, other, within }
  pieces = rules.schedule(varied, [other], within, places)
  exact = rules.schedule(varied, [other], within).map(piece => piece.range)
  probes = probes_in_places(pieces.map(piece => piece.range) + exact + [within], places)
  sweep.expect_true_pieces(pieces, probes)
  for piece in pieces {
    expect probes.any(value => piece.range.has(value))
    expect exact.any(range => is_rounded_from(piece.range.low, range.low, places))
    expect exact.any(range => is_rounded_from(piece.range.high, range.high, places))
  }

  for at in 1..pieces.size {
    (before, after) = (pieces[at - 1], pieces[at])
    sweep.expect_a_change(before, after, probes)
    expect probes.all(value => {
      not before.range.has(value) or not Range { low: after.range.low }.has(value)
    })

    // Whatever the earlier piece shows, a jump is from what its rows come to, if that isn't open.
    start = after.range.low.limit() else panic("only the first has no start")
    of_rows = before.kind.settled().map(settled => {
      Sweep { ..sweep, rules: bare_rules }.solved_values(start, settled.rows)
    })

    expect_jumps(before, after, start, of_rows)
  }
}

// Neighbors with the same kind and rows need different formulas. So neither's suit the other's
// values, and the rows don't keep to one line from the first of those values to the last.
fn Sweep.expect_a_change(self, before: Piece, after: Piece, probes: [Fraction]) {
  (:only(ours), :only(theirs)) | (:preferred(ours), :preferred(theirs)) =
    (before.kind, after.kind) else return
  if ours.rows != theirs.rows { return }
  var values = probes.filter(value => before.range.has(value) or after.range.has(value))
  values.sort_with((a, b) => a.compare(b) < 0)
  for kind in [before.kind, after.kind] { expect not values.all(x => @suits(kind, x)) }

  (first, last) = (values[0], values[values.size - 1])
  inputs = values + [first.add(last).mul(number("1/2"))]
  solved = inputs.map(x => @solved_values(x, ours.rows))
  expect ours.formulas.any((name, formula) => {
    line = Line.through(first, formula.value_at(first), last, theirs.formulas[name].value_at(last))
    solved.map(found => found.get(name)) != inputs.map(x => some(line.value_at(x)))
  })
}

fn expect_jumps(before: Piece, after: Piece, boundary: Fraction, of_rows: Values? = none) {
  expect after.jumps.all((_, jump) => jump != number("0"))
  if before.kind.settled() is some(earlier) and after.kind.settled() is some(later) {
    for name, formula in earlier.formulas {
      baseline = of_rows?.get(name) else formula.value_at(boundary)
      expect baseline.add(after.jumps.get(name) else number("0"))
        == later.formulas[name].value_at(boundary)
    }
  } else {
    expect after.jumps.is_empty()
  }
}

type End = unbounded | including(Amount) | excluding(Amount)

fn End.bound(self) -> Bound {
  match self {
    :unbounded => :unbounded
    :including(limit) => :including(Fraction.from_int(limit))
    :excluding(limit) => :excluding(Fraction.from_int(limit))
  }
}

test "the map agrees with solving, at and on both sides of every boundary" (
  world: World,
  inputs: Inputs,
) {
  rules = world.rules()
  expect_map_to_agree(rules, "x", ("y", Fraction.from_int(inputs.y)), Range {})
  expect_map_to_agree(rules, "y", ("x", Fraction.from_int(inputs.x)), Range {})
}

test "a map of part of the line agrees with solving, and has nothing outside that part" (
  world: World,
  y: Amount,
  low: End,
  high: End,
) {
  within = Range { low: low.bound(), high: high.bound() }
  expect_map_to_agree(world.rules(), "x", ("y", Fraction.from_int(y)), within)
}

test "a schedule agrees with solving, whatever the preferences and the range" (
  world: World,
  inputs: Inputs,
  wishes: Wishes,
  low: End,
  high: End,
) {
  rules = world.rules(wishes)
  within = Range { low: low.bound(), high: high.bound() }
  expect_schedule_to_agree(rules, "x", ("y", Fraction.from_int(inputs.y)), within)
  expect_schedule_to_agree(rules, "y", ("x", Fraction.from_int(inputs.x)), Range {})
}

test "a schedule with places agrees with solving, whatever the preferences and the range" (
  world: World,
  y: Amount,
  wishes: Wishes,
  low: End,
  high: End,
) {
  rules = world.written(wishes)
  within = Range { low: low.bound(), high: high.bound() }
  expect_rounded_schedule_to_agree(rules, "x", ("y", Fraction.from_int(y)), within, each(0, 2))
}
