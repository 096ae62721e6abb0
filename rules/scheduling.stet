// Finds what solving chooses at every value of one input, and what that comes to, without sampling.

import ../math/cells { Cells, uncovered }
import ../math/linear { Point }
import ./answer { Kind, Piece, Rows, Settled }
import ./joining { append_piece, one_more_is_kept, stand_for }
import ./jumping { adjacent_pieces_meet, differ_only_in_jumps, with_jumps }
import ./model { Combination, Model }
import ./promises/jumps { have_true_jumps, meet }
import ./promises/ranges { are_true_gaps, divide }
import ./promises/schedules { are_rounded, gaps_among, keep_choices, ranges_of }
import ./question { Question }
import ./ranking { Lead, leads_by_cell, rank }
import ./rounding { in_places }
import ./runs { are_adjacent, find_runs }
import ./standing { are_reached }

pub fn schedule(question: Question, places: Size?) -> List<Piece> {
  spec model = question.model
  spec input = question.input
  spec others = question.others
  spec within = question.within

  claim divide(ranges_of(result), within, places)
  claim are_true_gaps(gaps_among(result), model, input, others, within, places)
  claim if places is some(count) { are_rounded(ranges_of(result), count) }
  claim have_true_jumps(result, model, input, others)
  claim if places is none { meet(result) }
  claim if exact_pieces(question) returns exact {
    if places is some(count) {
      keep_choices(result, exact, count)
    } else {
      differ_only_in_jumps(result, exact)
    }
  }

  pieces = exact_pieces(question)
  prove have_empty_gaps(pieces, question, none)
  proof adjacent_pieces_meet(pieces)
  shown = if places is some(count) { in_places(pieces, question, count) } else { pieces }
  prove have_empty_gaps(shown, question, places)
  with_jumps(shown, question)
}

// Nothing is consistent at a possible value that's in a piece with no outcome.
spec fn have_empty_gaps(pieces: [Piece], question: Question, places: Size?) -> Bool {
  every piece in pieces {
    every combination: Combination {
      every point: Point {
        if piece.kind is :no_outcome
            and question.fits(combination, point)
            and point.exact(question.column).is_possible(places) {
          not point.exact(question.column).is_in(piece.range)
        }
      }
    }
  }
}

// Returns the pieces with no rounding and no jumps.
fn exact_pieces(question: Question) -> List<Piece> {
  spec within = question.within

  claim divide(ranges_of(result), within, none) and are_adjacent(ranges_of(result))
  claim are_true_gaps(
    gaps_among(result),
    question.model,
    question.input,
    question.others,
    within,
    none,
  )

  reaches = question.reaches()
  pieces = find_pieces(question, rank(question, reaches))
  gaps = pieces.filter(piece => piece.kind is :no_outcome).map(piece => piece.range)
  if gaps != uncovered(reaches.map(reach => reach.range), question.within) {
    panic("some combination leads wherever one is consistent, and nowhere else")
  }

  pieces
}

fn find_pieces(question: Question, leads: [Lead]) -> List<Piece> {
  claim divide(ranges_of(result), question.within, none) and are_adjacent(ranges_of(result))

  cells = Cells.new(leads.map(lead => lead.cell) + [question.within])
  positions = leads_by_cell(cells, leads)

  // A large tie can go on through many cells, so those are one run, for which it's listed once.
  goes_on = List.filled_by(cells.count(), cell => {
    cell > 0
      and positions[cell - 1] is some(previous)
      and positions[cell] is some(at)
      and leads[previous].is_same_tie(leads[at])
  })

  runs = find_runs(cells, question.within, goes_on)
  spec parts = runs.map(run => run.range)
  var pieces = List<Piece>()
  for at, run in take runs {
    // However they were joined, the pieces so far have each value of the earlier runs once.
    invariant stand_for(pieces, parts, at, none)
    invariant are_adjacent(ranges_of(pieces)) and (at > 0) == (pieces.size > 0)

    kind = match positions[run.first] {
      some(position) => kind_of(leads[position], question.model)
      none => Kind.no_outcome
    }

    spec before = pieces
    append_piece(edit pieces, run.range, kind, question, none)
    proof one_more_is_kept(pieces, before, parts[at], parts, at, none)
  }

  pieces
}

fn kind_of(lead: Lead, model: Model) -> Kind {
  standing = lead.standing
  if lead.leaders.only() is some(rows) and standing.formulas is some(lines) {
    var settled = Settled { rows, formulas: Map() }
    for at, quantity in model.quantities { settled.formulas[quantity.name] = lines[at] }
    return if lead.is_alone and standing.is_only { :only(settled) } else { :preferred(settled) }
  }

  if model.preferences.is_empty() { return :no_preference }
  if not are_reached(standing.scores) { return :no_best }
  var tied = List<Frozen<Rows>>()
  lead.leaders.list_rows(edit tied)
  tied.shrink_to_fit()  // Many pieces can each keep a long list, so spare room adds up.
  :tied(tied)
}
