import ./answer { Rows }
import ./layout
import ./model { Model }

fn Lead.names(self) -> Text {
  var listed = List<Frozen<Rows>>()
  @leaders.list_rows(edit listed)
  listed.map(names => names.value["t"]).join(" ")
}

// Only the rows' conditions limit the quantities y and z.
fn leaders(rows: Str, preferences: Str) -> List<Text> {
  text = "input x\nquantity y = y\nquantity z = z\ntable t\n{rows}\n{preferences}"
  model = Model.new(layout.parse(text))
  question = Question(model, "x", [], Range {})
  rank(question, question.reaches()).map(lead => {
    "{lead.cell.describe("x")}: {lead.names()}{if lead.is_alone { " alone" } else { "" }}"
  })
}

test "the lead changes where two scores cross, and ties keep the rows' order" {
  expect leaders("a | y = 2\nb | y = x and x > 0\nc | y = 2 and x > 0", "prefer lowest y")
    == ["x < 0: a alone", "x = 0: a alone", "0 < x < 2: b", "x = 2: a b c", "x > 2: a c"]
}

test "a later preference decides only where the earlier ones tie" {
  preferences = "prefer lowest y\nprefer lowest z"
  expect leaders("a | y = x and z = 1\nb | y = 0 and z = x", preferences)
    == ["x < 0: a", "x = 0: b", "x > 0: b"]
  expect leaders("a | y = x and z = 1\nb | y = x and z = x", preferences)
    == ["x < 1: b", "x = 1: a b", "x > 1: a"]
}

test "a score that isn't reached loses to one that is, unless it's lower" {
  expect leaders("a | y > x\nb | y = 0", "prefer lowest y") == ["x < 0: a", "x = 0: b", "x > 0: b"]
  expect leaders("a | y = x\nb | y < 0", "prefer lowest y") == ["any x: b"]
}

// Any of these rows can beat a tie, join it, or just put a boundary in it.
test "two leads have the same leaders exactly when they list the same rows" (
  rows: [(u8, u8, Bool); 7],
) {
  var text = "input x\nquantity y\ntable t\n"
  for at, (start, length, is_sloped) in rows {
    (low, high) = (Int(start) % 4, Int(start) % 4 + Int(length) % 6)
    text.add("{at} | {low} <= x <= {high} | y += {if is_sloped { "x" } else { "2" }}\n")
  }

  model = Model.new(layout.parse("{text}prefer lowest y"))
  question = Question(model, "x", [], Range {})
  leads = rank(question, question.reaches())
  for ours in leads {
    for theirs in leads {
      expect ours.leaders.is_same_as(theirs.leaders) == (ours.names() == theirs.names())
    }
  }
}
