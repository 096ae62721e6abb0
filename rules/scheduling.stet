// Finds what solving chooses at every value of one input, and what that comes to, without sampling.

part proofs/scheduling

import ../math/cells { Cells, uncovered }
import ../math/fraction { Fraction }
import ../math/line { Line, height_at }
import ../math/number { Number, equals_chains }
import ../math/places { ends_fit, lies_alike, to_places }
import ../math/range { Range }
import ./answer { Kind, Piece, Rows, Settled, Values }
import ./joining { joint_kind }
import ./model { Model }
import ./probing { unconditional_values }
import ./promises/ranges { are_true_gaps, divide }
import ./promises/schedules {
  are_continued, are_true_jumps, choose_alike, divide_in_places, gaps_among,
  have_true_gaps_in_places, have_true_jumps, have_true_jumps_in_places, is_jump, keep_choices,
  origin,
}
import ./question { Question }
import ./ranking { Lead, leads_by_cell, rank }
import ./standing { are_reached }

pub fn schedule(question: Question, places: Size?) -> List<Piece> {
  spec model = question.model
  spec input = question.input
  spec others = question.others
  spec within = question.within

  claim if places is none { divide(result.map(piece => piece.range), within) }
  claim if places is none {
    are_true_gaps(gaps_among(result), model, input, others, within)
  }

  claim if places is some(count) {
    divide_in_places(result, within, count)
      and have_true_gaps_in_places(result, model, input, others, count)
  }

  claim if places is none { have_true_jumps(result) }
  claim if places is not none { have_true_jumps_in_places(result, model, input, others) }
  claim if exact_pieces(question) returns exact {
    if places is some(count) {
      keep_choices(result, exact, count)
    } else {
      differ_only_in_jumps(result, exact)
    }
  }

  pieces = exact_pieces(question)
  prove every piece in pieces {
    if piece.kind is :no_outcome { gaps_among(pieces).has(piece.range) }
  }

  prove if places is some(count) {
    have_true_gaps_in_places(pieces, model, input, others, count)
  }

  shown = if places is some(count) { in_places(pieces, question, count) } else { pieces }
  with_jumps(shown, question, is_rounded: places is not none)
}

// Returns the pieces with no rounding and no jumps.
fn exact_pieces(question: Question) -> List<Piece> {
  spec within = question.within

  claim divide(result.map(piece => piece.range), within) and are_adjacent(result)
  claim are_true_gaps(gaps_among(result), question.model, question.input, question.others, within)

  reaches = question.reaches()
  pieces = find_pieces(question, rank(question, reaches))
  gaps = pieces.filter(piece => piece.kind is :no_outcome).map(piece => piece.range)
  if gaps != uncovered(reaches.map(reach => reach.range), question.within) {
    panic("some combination leads wherever one is consistent, and nowhere else")
  }

  pieces
}

fn find_pieces(question: Question, leads: [Lead]) -> List<Piece> {
  claim divide(result.map(piece => piece.range), question.within) and are_adjacent(result)

  cells = Cells.new(leads.map(lead => lead.cell) + [question.within])
  positions = leads_by_cell(cells, leads)
  (start, end) = cells.run_of(question.within)
  var pieces = List<Piece>()
  if end < start { return pieces }
  for cell in start..end + 1 {
    // The pieces so far cover each earlier cell once.
    invariant fill(pieces, cells, start, cell)

    range = cells.range(cell)
    spec before = pieces
    spec added = range
    if cell > start
        and positions[cell - 1] is some(previous)
        and positions[cell] is some(at)
        and is_same_tie(leads[previous], leads[at]) {
      pieces[pieces.size - 1].range.high = range.high
    } else {
      kind = if positions[cell] is some(at) {
        kind_of(leads[at], question.model)
      } else {
        Kind.no_outcome
      }

      append_piece(edit pieces, Piece { range, kind: narrowed_to(range, kind) }, question, none)
    }

    proof fill_grows(pieces, before, added, cells, start, cell)
  }

  pieces
}

// A large tie can go on through many cells, so it's only listed in the first.
fn is_same_tie(earlier: Lead, later: Lead) -> Bool {
  earlier.number == later.number
    and later.leaders is :tie(_, _)
    and are_reached(earlier.leaders.first().scores) == are_reached(later.leaders.first().scores)
}

fn kind_of(lead: Lead, model: Model) -> Kind {
  first = lead.leaders.first()
  if lead.leaders is :one(_) and first.formulas is some(lines) {
    var settled = Settled { rows: first.rows.value, formulas: Map() }
    for at, quantity in model.quantities { settled.formulas[quantity.name] = lines[at] }
    return if lead.is_alone and first.is_only { :only(settled) } else { :preferred(settled) }
  }

  if model.preferences.is_empty() { return :no_preference }
  if not are_reached(first.scores) { return :no_best }
  var tied = List<Frozen<Rows>>()
  lead.leaders.list_rows(edit tied)
  tied.shrink_to_fit()  // Many pieces can each keep a long list, so spare room adds up.
  :tied(tied)
}

// Where the range has just one value, this works that value into the formulas.
fn narrowed_to(range: Range, take kind: Kind) -> Kind {
  claim choose_alike(result, old kind)

  if range.is_single()
      and range.low.limit() is some(value)
      and edit kind is :only(settled) | :preferred(settled) {
    for _, edit formula in settled.formulas { formula = Line.flat(formula.value_at(value)) }
  }

  kind
}

// Rounds the ends of the pieces, and leaves out any that has no value with these places. That can
// bring two pieces together that say the same.
fn in_places(take pieces: List<Piece>, question: Question, places: Size) -> List<Piece> {
  proved require are_adjacent(pieces)
  claim every whole: Range {
    if divide((old pieces).map(piece => piece.range), whole) {
      divide_in_places(result, whole, places)
    }
  }

  claim keep_choices(result, old pieces, places)

  var kept = List<Piece>()
  for at, piece in take pieces {
    invariant stand_for(kept, old pieces, at, places)
    invariant keep_choices(kept, old pieces, places)
    invariant every done in kept { ends_fit(done.range, places) }

    range = to_places(piece.range, places) else continue
    spec before = kept
    spec added = range
    append_piece(edit kept, Piece { range, kind: narrowed_to(range, piece.kind) }, question, places)
    proof one_more_is_kept(kept, before, added, old pieces, at, places)
  }

  kept
}

// Joins a piece to the one before it, if one kind suits both. The pieces come in order, so a
// value that would suit the pieces on both sides of it goes with the lower one.
fn append_piece(edit pieces: List<Piece>, take piece: Piece, question: Question, places: Size?) {
  claim is_appended(pieces, old pieces, (old piece).range)
  claim keeps_kinds(pieces, old pieces, (old piece).kind)

  if edit pieces.last() is some(last) and joint_kind(last, piece, question, places) is some(kind) {
    last = Piece { range: Range { low: last.range.low, high: piece.range.high }, kind }
  } else {
    pieces.push(piece)
  }
}

fn with_jumps(take pieces: List<Piece>, question: Question, is_rounded: Bool) -> List<Piece> {
  claim result.map(piece => piece.range) == (old pieces).map(piece => piece.range)
  claim differ_only_in_jumps(result, old pieces)
  claim if is_rounded {
    have_true_jumps_in_places(result, question.model, question.input, question.others)
  } else {
    have_true_jumps(result)
  }

  for at in 0..pieces.size {
    pieces[at].jumps = if at == 0 {
      Values()
    } else {
      (earlier, later) = (pieces[at - 1], pieces[at])
      jumps(
        earlier,
        later,
        if is_rounded { continued_values(earlier, later, question) } else { Values() },
      )
    }
  }

  pieces
}

// A piece of one value shows no slope, and with places the next one can start a step later. So
// this returns what such a piece's rows come to there.
fn continued_values(earlier: Piece, later: Piece, question: Question) -> Values {
  claim are_continued(result, earlier, later, question.model, question.input, question.others)

  if earlier.range.is_single()
      and earlier.kind.settled() is some(before)
      and later.kind.settled() is not none
      and later.range.low.limit() is some(start)
      and not earlier.range.has(start) {
    unconditional_values(question, before.rows, start)
  } else {
    Values()
  }
}

fn jumps(earlier: Piece, later: Piece, continued: Values) -> Values {
  claim are_true_jumps(result, earlier, later, continued)

  var found = Values()
  before = earlier.kind.settled() else return found
  after = later.kind.settled() else return found
  boundary = later.range.low.limit() else panic("a piece starts where the one before it ends")
  for name, formula in after.formulas {
    invariant every known, _ in found { after.formulas.has(known) and not _rest.has(known) }
    invariant every done, line in after.formulas {
      _rest.has(done)
        or (before.formulas.get(done) is some(former)
          and is_jump(
            found.get(done),
            origin(continued.get(done), former, boundary),
            height_at(line, boundary),
          ))
    }

    if jump(continued.get(name), before.formulas[name], formula, boundary) is some(amount) {
      found[name] = amount
    }
  }

  found
}

fn jump(continued: Fraction?, before: Line, after: Line, boundary: Fraction) -> Fraction? {
  claim is_jump(result, origin(continued, before, boundary), height_at(after, boundary))

  (from, to) = (continued else before.value_at(boundary), after.value_at(boundary))
  amount = to.sub(from)
  spec landing = origin(continued, before, boundary).plus(Number.of(amount))
  prove Number.of(from).plus(Number.of(amount)).equals(Number.of(to))
  proof equals_chains(Number.of(from).plus(Number.of(amount)), landing, Number.of(to))
  if amount.numerator.is_zero() {
    proof equals_chains(landing, origin(continued, before, boundary), height_at(after, boundary))
    return none
  }

  amount
}
