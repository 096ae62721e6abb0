// Finds what solving chooses at every value of one input, and what that comes to, without sampling.

part proofs/scheduling

import ../math/cells { Cells, uncovered }
import ../math/line { Line }
import ../math/number { Number }
import ../math/places { ends_fit, lies_alike, to_places }
import ../math/range { Range }
import ./answer { Kind, Piece, Rows, Settled }
import ./joining { joint_kind }
import ./jumping { differ_only_in_jumps, with_jumps }
import ./model { Model }
import ./promises/jumps { have_true_jumps, meet }
import ./promises/ranges { are_true_gaps, divide }
import ./promises/schedules { are_rounded, choose_alike, gaps_among, keep_choices, ranges_of }
import ./question { Question }
import ./ranking { Lead, leads_by_cell, rank }
import ./standing { are_reached }

pub fn schedule(question: Question, places: Size?) -> List<Piece> {
  spec model = question.model
  spec input = question.input
  spec others = question.others
  spec within = question.within

  claim divide(ranges_of(result), within, places)
  claim are_true_gaps(gaps_among(result), model, input, others, within, places)
  claim if places is some(count) { are_rounded(ranges_of(result), count) }
  claim have_true_jumps(result, model, input, others)
  claim if places is none { meet(result) }
  claim if exact_pieces(question) returns exact {
    if places is some(count) {
      keep_choices(result, exact, count)
    } else {
      differ_only_in_jumps(result, exact)
    }
  }

  pieces = exact_pieces(question)
  prove every piece in pieces {
    if piece.kind is :no_outcome { gaps_among(pieces).has(piece.range) }
  }

  shown = if places is some(count) { in_places(pieces, question, count) } else { pieces }
  with_jumps(shown, question)
}

// Returns the pieces with no rounding and no jumps.
fn exact_pieces(question: Question) -> List<Piece> {
  spec within = question.within

  claim divide(ranges_of(result), within, none) and are_adjacent(result)
  claim are_true_gaps(
    gaps_among(result),
    question.model,
    question.input,
    question.others,
    within,
    none,
  )

  reaches = question.reaches()
  pieces = find_pieces(question, rank(question, reaches))
  gaps = pieces.filter(piece => piece.kind is :no_outcome).map(piece => piece.range)
  if gaps != uncovered(reaches.map(reach => reach.range), question.within) {
    panic("some combination leads wherever one is consistent, and nowhere else")
  }

  pieces
}

fn find_pieces(question: Question, leads: [Lead]) -> List<Piece> {
  claim divide(ranges_of(result), question.within, none) and are_adjacent(result)

  cells = Cells.new(leads.map(lead => lead.cell) + [question.within])
  positions = leads_by_cell(cells, leads)
  (start, end) = cells.run_of(question.within)
  var pieces = List<Piece>()
  if end < start { return pieces }
  for cell in start..end + 1 {
    // The pieces so far cover each earlier cell once.
    invariant fill(pieces, cells, start, cell)

    range = cells.range(cell)
    spec before = pieces
    spec added = range
    if cell > start
        and positions[cell - 1] is some(previous)
        and positions[cell] is some(at)
        and leads[previous].is_same_tie(leads[at]) {
      pieces[pieces.size - 1].range.high = range.high
    } else {
      kind = if positions[cell] is some(at) {
        kind_of(leads[at], question.model)
      } else {
        Kind.no_outcome
      }

      append_piece(edit pieces, Piece { range, kind: narrowed_to(range, kind) }, question, none)
    }

    proof fill_grows(pieces, before, added, cells, start, cell)
  }

  pieces
}

fn kind_of(lead: Lead, model: Model) -> Kind {
  standing = lead.standing
  if lead.leaders.only() is some(rows) and standing.formulas is some(lines) {
    var settled = Settled { rows, formulas: Map() }
    for at, quantity in model.quantities { settled.formulas[quantity.name] = lines[at] }
    return if lead.is_alone and standing.is_only { :only(settled) } else { :preferred(settled) }
  }

  if model.preferences.is_empty() { return :no_preference }
  if not are_reached(standing.scores) { return :no_best }
  var tied = List<Frozen<Rows>>()
  lead.leaders.list_rows(edit tied)
  tied.shrink_to_fit()  // Many pieces can each keep a long list, so spare room adds up.
  :tied(tied)
}

// Where the range has just one value, this works that value into the formulas.
fn narrowed_to(range: Range, take kind: Kind) -> Kind {
  claim choose_alike(result, old kind)

  if range.is_single()
      and range.low.limit() is some(value)
      and edit kind is :only(settled) | :preferred(settled) {
    for _, edit formula in settled.formulas { formula = Line.flat(formula.value_at(value)) }
  }

  kind
}

// Rounds the ends of the pieces, and leaves out any that has no value with these places. That can
// bring two pieces together that say the same.
fn in_places(take pieces: List<Piece>, question: Question, places: Size) -> List<Piece> {
  proved require are_adjacent(pieces)
  claim every whole: Range {
    if divide(ranges_of(old pieces), whole, none) { divide(ranges_of(result), whole, places) }
  }

  claim are_rounded(ranges_of(result), places)
  claim keep_choices(result, old pieces, places)

  var kept = List<Piece>()
  for at, piece in take pieces {
    invariant stand_for(kept, old pieces, at, places)
    invariant keep_choices(kept, old pieces, places)
    invariant every done in kept { ends_fit(done.range, places) }

    range = to_places(piece.range, places) else continue
    spec before = kept
    spec added = range
    append_piece(edit kept, Piece { range, kind: narrowed_to(range, piece.kind) }, question, places)
    proof one_more_is_kept(kept, before, added, old pieces, at, places)
  }

  kept
}

// Joins a piece to the one before it, if one kind suits both. The pieces come in order, so a
// value that would suit the pieces on both sides of it goes with the lower one.
fn append_piece(edit pieces: List<Piece>, take piece: Piece, question: Question, places: Size?) {
  claim is_appended(pieces, old pieces, (old piece).range)
  claim keeps_kinds(pieces, old pieces, (old piece).kind)

  if edit pieces.last() is some(last) and joint_kind(last, piece, question, places) is some(kind) {
    last = Piece { range: Range { low: last.range.low, high: piece.range.high }, kind }
  } else {
    pieces.push(piece)
  }
}
