// The combinations that lead together in some part of a schedule.
//
// A tie can have most of the combinations, and go on through many cells. So ties are made and
// compared without going through their members.

import ./answer { Rows }

pub type Leaders { number: Size, members: Members }

// A tie shares its two halves, since many cells can have a large one that's later beaten.
type Members = one(Frozen<Rows>) | tie(Frozen<Leaders>, Frozen<Leaders>)

// Returns the rows of the one leader, or none if several tie.
pub fn Leaders.only(self) -> read Rows? {
  if @members is :one(rows) { rows.value } else { none }
}

// Both have to come from the same roster.
pub fn Leaders.is_same_as(self, other: Leaders) -> Bool { @number == other.number }

// Adds the rows of each leader, in solving's order.
pub fn Leaders.list_rows(self, edit rows: List<Frozen<Rows>>) {
  match @members {
    :one(only) => rows.push(only)
    :tie(earlier, later) => {
      earlier.list_rows(edit rows)
      later.list_rows(edit rows)
    }
  }
}

// Makes leaders, each with a number of its own. `ties` has those that were made of two halves, by
// the halves' numbers, so that the same halves give the same tie.
pub type Roster { count: Size, ties: Map<(Size, Size), Frozen<Leaders>> }

pub fn Roster.new() -> Roster { Roster { count: 0, ties: Map() } }

pub fn Roster.one(edit self, take rows: Frozen<Rows>) -> Frozen<Leaders> { @add(:one(rows)) }

pub fn Roster.tie(edit self, earlier: Frozen<Leaders>, later: Frozen<Leaders>) -> Frozen<Leaders> {
  halves = (earlier.number, later.number)
  if @ties.get(halves) is some(known) { return known }
  made = @add(:tie(earlier, later))
  @ties[halves] = made
  made
}

// Lets go of the ties so far, to save memory once their halves won't meet again.
pub fn Roster.forget_ties(edit self) { @ties = Map() }

fn Roster.add(edit self, take members: Members) -> Frozen<Leaders> {
  @count += 1
  Frozen.of(Leaders { number: @count, members })
}
