// Finds what solving chooses at every value of one input, and what that comes to, without sampling.

import ../math/cells { Cells }
import ../math/fraction { Fraction }
import ../math/line { Line }
import ../math/range { Range }
import ./answer { InvalidInput, Kind, Piece, Rows, Settled, Values }
import ./mapping { ask, find_reaches }
import ./model { Model }
import ./ranking { Lead, leads_by_cell, rank }
import ./standing { are_reached }

pub fn schedule(model: Model, input: Str, others: [(Str, Fraction)], within: Range) -> List<Piece>
    fails InvalidInput {
  question = ask(model, input, others, within)
  leads = rank(model, question, find_reaches(model, question))
  cells = Cells.new(leads.map(lead => lead.cell) + [within])
  positions = leads_by_cell(cells, leads)
  (start, end) = cells.run_of(within)
  var pieces = List<Piece>()
  for cell in start..end + 1 {
    range = cells.range(cell)
    kind = if positions[cell] is some(at) { kind_of(leads[at], model) } else { Kind.no_outcome }
    append_piece(edit pieces, Piece { range, kind: narrowed_to(range, kind) })
  }

  for at in 1..pieces.size { pieces[at].jumps = jumps(pieces[at - 1], pieces[at]) }
  pieces
}

fn kind_of(lead: Lead, model: Model) -> Kind {
  first = lead.leaders.first()
  if lead.leaders is :one(_) and first.formulas is some(lines) {
    var settled = Settled { rows: first.rows.value, formulas: Map() }
    for at, quantity in model.quantities { settled.formulas[quantity.name] = lines[at] }
    return if lead.is_alone and first.is_only { :only(settled) } else { :preferred(settled) }
  }

  if model.preferences.is_empty() { return :no_preference }
  if not are_reached(first.scores) { return :no_best }
  var tied = List<Frozen<Rows>>()
  lead.leaders.list_rows(edit tied)
  tied.shrink_to_fit()  // Many pieces can each keep a long list, so spare room adds up.
  :tied(tied)
}

// Where the range has just one value, this works that value into the formulas.
fn narrowed_to(range: Range, take kind: Kind) -> Kind {
  if range.is_single()
      and range.low.limit() is some(value)
      and edit kind is :only(settled) | :preferred(settled) {
    for _, edit formula in settled.formulas { formula = Line.flat(formula.value_at(value)) }
  }

  kind
}

// Joins a cell's piece to the one before it, if one kind suits both. The cells come in order, so a
// value that would suit the pieces on both sides of it goes with the lower one.
fn append_piece(edit pieces: List<Piece>, take piece: Piece) {
  if edit pieces.last() is some(last) {
    if narrowed_to(piece.range, last.kind) == piece.kind {
      last.range.high = piece.range.high
      return
    }

    // A piece that has one value so far takes its slopes from what follows.
    if last.range.is_single() and narrowed_to(last.range, piece.kind) == last.kind {
      last = Piece { ..piece, range: Range { low: last.range.low, high: piece.range.high } }
      return
    }
  }

  pieces.push(piece)
}

fn jumps(earlier: Piece, later: Piece) -> Values {
  var found = Values()
  before = earlier.kind.settled() else return found
  after = later.kind.settled() else return found
  boundary = later.range.low.limit() else panic("a piece starts where the one before it ends")
  for name, formula in after.formulas {
    jump = formula.value_at(boundary).sub(before.formulas[name].value_at(boundary))
    if not jump.numerator.is_zero() { found[name] = jump }
  }

  found
}
