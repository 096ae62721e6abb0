// Terms and lemmas for the proof that a map loses no outcome.

part of mapping

// Says whether these are the positions of exactly the reaches that have a number.
spec fn are_members_at(members: [Size], number: Number, reaches: [Reach]) -> Bool {
  (every member in members {
    member < reaches.size and number.is_in(reaches[member].range)
  })
    and every at in 0..reaches.size {
      if number.is_in(reaches[at].range) {
        any member in members { member == at }
      }
    }
}

spec fn are_members_of(members: [Size], cell: Int, cells: Cells, reaches: [Reach]) -> Bool {
  every number: Number {
    if cells.cell_of(number) == cell { are_members_at(members, number, reaches) }
  }
}

proof fn members_go_on(members: [List<Size>], goes_on: [Bool], first: Int, last: Int) {
  require first <= last, members.size == goes_on.size, go_on(goes_on, first, last)
  require every cell in 1..members.size {
    if goes_on[cell] { members[cell - 1] == members[cell] }
  }

  claim members[first] == members[last]

  if first < last { members_go_on(members, goes_on, first, last - 1) }
}
