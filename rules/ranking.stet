// Finds the combinations that the preferences like best, all along an input.
//
// The combinations are ranked in two halves, whose leaders are then compared, as in a merge sort.
// So one that's beaten costs nothing more, however many others it overlaps.

import ../math/cells { Cells }
import ../math/fraction { Fraction }
import ../math/limits { Limit }
import ../math/range { Range }
import ./answer { Rows }
import ./question { Question, Reach }
import ./standing { Standing, standings }

// The best combinations all through a cell. `is_alone` says that only one is consistent there.
// Neighbors have the same `number` exactly when the same combinations lead in both. That tells
// whether a tie goes on, without going through it.
pub data Lead { cell: Range, leaders: Frozen<Leaders>, number: Size, is_alone: Bool }

// `count` is the last number that was given. If that went to a tie, `last_tie` has its halves'.
type Numbering { count: Size = 0, last_tie: (Size, Size)? = none }

fn Numbering.of_one(edit self) -> Size {
  @last_tie = none
  @count += 1
  @count
}

// Ties are made in the order of their cells, so one that goes on has the same halves as the last.
fn Numbering.of_tie(edit self, earlier: Lead, later: Lead) -> Size {
  halves = (earlier.number, later.number)
  if @last_tie != halves { @count += 1 }
  @last_tie = halves
  @count
}

// A tie shares its two halves, since many cells can have a large one that's later beaten.
pub type Leaders = one(Frozen<Standing>) | tie(Frozen<Leaders>, Frozen<Leaders>)

// Any of the leaders has the scores of them all.
pub fn Leaders.first(self) -> read Standing {
  match self {
    :one(standing) => standing
    :tie(earlier, _) => earlier.first()
  }
}

// Adds the rows of each leader, in solving's order.
pub fn Leaders.list_rows(self, edit rows: List<Frozen<Rows>>) {
  match self {
    :one(standing) => rows.push(standing.rows)
    :tie(earlier, later) => {
      earlier.list_rows(edit rows)
      later.list_rows(edit rows)
    }
  }
}

// Divides the values that are in some reach into cells with one lead each, in no particular order.
pub fn rank(question: Question, reaches: [Reach]) -> List<Lead> {
  var numbering = Numbering {}
  ranked(question, reaches, edit numbering)
}

fn ranked(question: Question, reaches: [Reach], edit numbering: Numbering) -> List<Lead> {
  if reaches.is_empty() { return [] }
  if reaches is [only] {
    number = numbering.of_one()
    return standings(question, only).map(standing => {
      leaders = Frozen.of(Leaders.one(Frozen.of(standing)))
      Lead { cell: standing.cell, leaders, number, is_alone: true }
    })
  }

  half = reaches.size / 2

  // allow(may-not-terminate): each call has half of the reaches, so there are under 64 levels.
  earlier = ranked(question, reaches[..half], edit numbering)
  later = ranked(question, reaches[half..], edit numbering)
  merged(earlier, later, edit numbering)
}

fn merged(earlier: [Lead], later: [Lead], edit numbering: Numbering) -> List<Lead> {
  cells = Cells.new(earlier.map(lead => lead.cell) + later.map(lead => lead.cell))
  (ours, theirs) = (leads_by_cell(cells, earlier), leads_by_cell(cells, later))
  var leads = List<Lead>()
  for at in 0..cells.count() {
    cell = cells.range(at)
    match (ours[at], theirs[at]) {
      (some(a), some(b)) => leads.append(contest(earlier[a], later[b], cell, edit numbering))
      (some(a), none) => leads.push(Lead { ..earlier[a], cell })
      (none, some(b)) => leads.push(Lead { ..later[b], cell })
      (none, none) => {}
    }
  }

  leads
}

// Gives the position of the lead that each cell is in, if it's in one.
pub fn leads_by_cell(cells: Cells, leads: [Lead]) -> List<Size?> {
  var positions = List<Size?>.filled(cells.count(), none)
  for at, lead in leads {
    (first, last) = cells.run_of(lead.cell)
    for cell in first..last + 1 { positions[cell] = at }
  }

  positions
}

// Says who leads in each part of a cell in which both of these are consistent.
fn contest(earlier: Lead, later: Lead, cell: Range, edit numbering: Numbering) -> List<Lead> {
  (ours, theirs) = (earlier.leaders.first().scores, later.leaders.first().scores)
  parts_of(cell, turning_point(ours, theirs)).map(part => {
    order = compare_scores(ours, theirs, part.example() else panic("a cell isn't empty"))
    (leaders, number) = if order < 0 {
      (earlier.leaders, earlier.number)
    } else if order > 0 {
      (later.leaders, later.number)
    } else {
      (Frozen.of(Leaders.tie(earlier.leaders, later.leaders)), numbering.of_tie(earlier, later))
    }

    Lead { cell: part, leaders, number, is_alone: false }
  })
}

// Returns the one value, if any, at which two combinations can change order. The first preference
// whose lines differ decides everywhere but where they cross.
fn turning_point(ours: [Limit], theirs: [Limit]) -> Fraction? {
  for at, score in ours {
    (a, b) = (try score.line(), try (try theirs.get(at)).line())
    if a != b { return a.crossing(b) }
  }

  none
}

fn parts_of(cell: Range, cut: Fraction?) -> List<Range> {
  if cut is some(value) and cell.has(value) and not cell.is_single() {
    below = Range { low: cell.low, high: :excluding(value) }
    [below, Range.between(value, value), Range { low: :excluding(value), high: cell.high }]
  } else {
    [cell]
  }
}

// Returns a number below 0 if ours are the better scores at x, above 0 if theirs are, and else 0.
fn compare_scores(ours: [Limit], theirs: [Limit], x: Fraction) -> Int {
  for at, score in ours {
    order = compare_score(score, theirs[at], x)
    if order != 0 { return order }
  }

  0
}

fn compare_score(ours: Limit, theirs: Limit, x: Fraction) -> Int {
  if ours.line() is some(a) and theirs.line() is some(b) {
    order = a.value_at(x).compare(b.value_at(x))
    if order != 0 { return order }
  }

  precedence(ours) - precedence(theirs)
}

// An endless score beats any number, and reaching a number beats only coming close to it.
table precedence(score: Limit) -> Int {
  :endless       => 0
  :reached(_)    => 1
  :approached(_) => 2
}
