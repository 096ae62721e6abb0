// Finds the combinations that the preferences like best, all along an input.
//
// The combinations are ranked in two halves, whose leaders are then compared, as in a merge sort.
// So one that's beaten costs nothing more, however many others it overlaps.

import ../math/cells { Cells }
import ../math/fraction { Fraction }
import ../math/limits { Limit }
import ../math/range { Range }
import ./leaders { Leaders, Roster }
import ./question { Question, Reach }
import ./standing { Standing, are_reached, standings }

// The best combinations all through a cell. `standing` is the first one's, whose scores they all
// have. `is_alone` says that only one is consistent there.
pub data Lead { cell: Range, leaders: Frozen<Leaders>, standing: Frozen<Standing>, is_alone: Bool }

// Says whether the same combinations tie in both, and in the same way. Where their scores are only
// approached they have no best, so the same ones can be a tie in one cell and not in the next.
pub fn Lead.is_same_tie(self, other: Lead) -> Bool {
  @leaders.only() is none
    and @leaders.is_same_as(other.leaders)
    and are_reached(@standing.scores) == are_reached(other.standing.scores)
}

// Divides the values that are in some reach into cells with one lead each, in no particular order.
pub fn rank(question: Question, reaches: [Reach]) -> List<Lead> {
  var roster = Roster()
  ranked(question, reaches, edit roster)
}

fn ranked(question: Question, reaches: [Reach], edit roster: Roster) -> List<Lead> {
  if reaches.is_empty() { return [] }
  if reaches is [only] {
    leaders = roster.one(Frozen.of(question.model.row_names(only.combination)))
    var leads = List<Lead>()
    for (cell, standing) in take standings(question, only) {
      leads.push(Lead { cell, leaders, standing: Frozen.of(standing), is_alone: true })
    }

    return leads
  }

  half = reaches.size / 2

  // allow(may-not-terminate): each call has half of the reaches, so there are under 64 levels.
  earlier = ranked(question, reaches[..half], edit roster)
  later = ranked(question, reaches[half..], edit roster)
  merged(earlier, later, edit roster)
}

fn merged(earlier: [Lead], later: [Lead], edit roster: Roster) -> List<Lead> {
  cells = Cells.new(earlier.map(lead => lead.cell) + later.map(lead => lead.cell))
  (ours, theirs) = (leads_by_cell(cells, earlier), leads_by_cell(cells, later))
  var leads = List<Lead>()
  for at in 0..cells.count() {
    cell = cells.range(at)
    match (ours[at], theirs[at]) {
      (some(a), some(b)) => leads.append(contest(earlier[a], later[b], cell, edit roster))
      (some(a), none) => leads.push(Lead { ..earlier[a], cell })
      (none, some(b)) => leads.push(Lead { ..later[b], cell })
      (none, none) => {}
    }
  }

  roster.forget_ties()
  leads
}

// Gives the position of the lead that each cell is in, if it's in one.
pub fn leads_by_cell(cells: Cells, leads: [Lead]) -> List<Size?> {
  var positions = List<Size?>.filled(cells.count(), none)
  for at, lead in leads {
    (first, last) = cells.run_of(lead.cell)
    for cell in first..last + 1 { positions[cell] = at }
  }

  positions
}

// Says who leads in each part of a cell in which both of these are consistent.
fn contest(earlier: Lead, later: Lead, cell: Range, edit roster: Roster) -> List<Lead> {
  (ours, theirs) = (earlier.standing.scores, later.standing.scores)
  parts_of(cell, turning_point(ours, theirs)).map(part => {
    order = compare_scores(ours, theirs, part.example() else panic("a cell isn't empty"))
    (leaders, standing) = if order < 0 {
      (earlier.leaders, earlier.standing)
    } else if order > 0 {
      (later.leaders, later.standing)
    } else {
      (roster.tie(earlier.leaders, later.leaders), earlier.standing)
    }

    Lead { cell: part, leaders, standing, is_alone: false }
  })
}

// Returns the one value, if any, at which two combinations can change order. The first preference
// whose lines differ decides everywhere but where they cross.
fn turning_point(ours: [Limit], theirs: [Limit]) -> Fraction? {
  for at, score in ours {
    (a, b) = (try score.line(), try (try theirs.get(at)).line())
    if a != b { return a.crossing(b) }
  }

  none
}

fn parts_of(cell: Range, cut: Fraction?) -> List<Range> {
  if cut is some(value) and cell.has(value) and not cell.is_single() {
    below = Range { low: cell.low, high: :excluding(value) }
    [below, Range.between(value, value), Range { low: :excluding(value), high: cell.high }]
  } else {
    [cell]
  }
}

// Returns a number below 0 if ours are the better scores at x, above 0 if theirs are, and else 0.
fn compare_scores(ours: [Limit], theirs: [Limit], x: Fraction) -> Int {
  for at, score in ours {
    order = compare_score(score, theirs[at], x)
    if order != 0 { return order }
  }

  0
}

fn compare_score(ours: Limit, theirs: Limit, x: Fraction) -> Int {
  if ours.line() is some(a) and theirs.line() is some(b) {
    order = a.value_at(x).compare(b.value_at(x))
    if order != 0 { return order }
  }

  precedence(ours) - precedence(theirs)
}

// An endless score beats any number, and reaching a number beats only coming close to it.
table precedence(score: Limit) -> Int {
  :endless       => 0
  :reached(_)    => 1
  :approached(_) => 2
}
