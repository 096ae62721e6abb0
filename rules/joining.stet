// Adds pieces to a schedule, and joins neighbors that can be one piece.

part proofs/joining

import ../math/fraction { Fraction }
import ../math/line { Line }
import ../math/number { Number }
import ../math/places { lies_alike, only_value }
import ../math/range { Range }
import ./answer { Kind, Piece, Rows, Settled, Values }
import ./preference { Match, best }
import ./promises/schedules { choose_alike }
import ./question { Question }
import ./runs { are_adjacent, is_before_end, is_past_start }

// Adds a piece, or joins it to the one before it if one kind suits both. Formulas only have to suit
// the values that the input can have, which `places` may limit. The pieces come in order, so a
// value that would suit the pieces on both sides of it goes with the lower one.
pub fn append_piece(
  edit pieces: List<Piece>,
  take range: Range,
  take kind: Kind,
  question: Question,
  places: Size?,
) {
  claim is_appended(pieces, old pieces, old range)
  claim keeps_kinds(pieces, old pieces, old kind)

  piece = Piece { kind: narrowed_to(range, kind), range }
  if edit pieces.last() is some(last) and joint_kind(last, piece, question, places) is some(both) {
    last = Piece { range: Range { low: last.range.low, high: piece.range.high }, kind: both }
  } else {
    pieces.push(piece)
  }
}

// Where the range has just one value, this works that value into the formulas.
fn narrowed_to(range: Range, take kind: Kind) -> Kind {
  claim choose_alike(result, old kind)

  if range.is_single()
      and range.low.limit() is some(value)
      and edit kind is :only(settled) | :preferred(settled) {
    for _, edit formula in settled.formulas { formula = Line.flat(formula.value_at(value)) }
  }

  kind
}

// Returns a kind that suits both pieces, or none if the kind, the rows or a formula has to change.
fn joint_kind(earlier: Piece, later: Piece, question: Question, places: Size?) -> Kind? {
  claim if result is some(kind) {
    choose_alike(kind, earlier.kind) and choose_alike(kind, later.kind)
  }

  if earlier.kind == later.kind { return earlier.kind }
  match (earlier.kind, later.kind) {
    (:only(ours), :only(theirs)) =>
      :only(try joint(ours, earlier.range, theirs, later.range, question, places))
    (:preferred(ours), :preferred(theirs)) =>
      :preferred(try joint(ours, earlier.range, theirs, later.range, question, places))
    else => none
  }
}

fn joint(
  before: Settled,
  earlier: Range,
  after: Settled,
  later: Range,
  question: Question,
  places: Size?,
) -> Settled? {
  claim if result is some(both) { both.rows == before.rows and both.rows == after.rows }

  if before.rows != after.rows { return none }
  (first, second) = (only_value(earlier, places), only_value(later, places))
  bridges = if first is some(a) and second is some(b) {
    find_bridges(before, a, after, b, question)
  } else {
    Map<Text, Line>()
  }

  var formulas = Map<Text, Line>()
  for name, ours in before.formulas {
    theirs = after.formulas[name]
    formulas[name] = if ours == theirs or meet_at(ours, theirs, second) {
      ours
    } else if meet_at(ours, theirs, first) {
      theirs
    } else {
      try bridges.get(name)
    }
  }

  Settled { rows: before.rows, formulas }
}

fn meet_at(ours: Line, theirs: Line, value: Fraction?) -> Bool {
  value is some(x) and ours.value_at(x) == theirs.value_at(x)
}

// Finds the rows' formulas between two pieces that have one value each, and so may show no slope.
// Some line goes through any two values, but it's only the rows' own if they keep to it halfway.
fn find_bridges(
  before: Settled,
  first: Fraction,
  after: Settled,
  second: Fraction,
  question: Question,
) -> Map<Text, Line> {
  between = Range { low: :excluding(first), high: :excluding(second) }
  halfway = between.example() else panic("the pieces are in order")
  var lines = Map<Text, Line>()
  for name, value in best_values(question, before.rows, halfway) {
    (from, to) = (before.formulas[name].value_at(first), after.formulas[name].value_at(second))
    line = Line.through(first, from, second, to)
    if line.value_at(halfway) == value { lines[name] = line }
  }

  lines
}

// The rows have to be consistent at this value. A quantity is left out if it still has leeway in
// the outcomes of theirs that the preferences like best.
fn best_values(question: Question, rows: Rows, value: Fraction) -> Values {
  model = question.model
  found = question.trial(model.combination_of(rows)).at(value)
    else panic("rows that fit at two values fit between them")
  var left: List<Match> = [found]
  for preference in model.preferences { left = best(left, preference) else break }
  left[0].values_without_leeway(model)
}
