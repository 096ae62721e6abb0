import ./layout
import ./mapping { ask, find_reaches }

// Only the rows' conditions limit the quantities y and z.
fn leaders(rows: Str, preferences: Str) -> List<Text> {
  text = "input x\nquantity y = y\nquantity z = z\ntable t\n{rows}\n{preferences}"
  model = Model.new(layout.parse(text))
  question = ask(model, "x", [], Range {})
  rank(model, question, find_reaches(model, question)).map(lead => {
    var listed = List<Frozen<Rows>>()
    lead.leaders.list_rows(edit listed)
    names = listed.map(names => names.value["t"]).join(" ")
    "{lead.cell.describe("x")}: {names}{if lead.is_alone { " alone" } else { "" }}"
  })
}

test "the lead changes where two scores cross, and ties keep the rows' order" {
  expect leaders("a | y = 2\nb | y = x and x > 0\nc | y = 2 and x > 0", "prefer lowest y")
    == ["x < 0: a alone", "x = 0: a alone", "0 < x < 2: b", "x = 2: a b c", "x > 2: a c"]
}

test "a later preference decides only where the earlier ones tie" {
  preferences = "prefer lowest y\nprefer lowest z"
  expect leaders("a | y = x and z = 1\nb | y = 0 and z = x", preferences)
    == ["x < 0: a", "x = 0: b", "x > 0: b"]
  expect leaders("a | y = x and z = 1\nb | y = x and z = x", preferences)
    == ["x < 1: b", "x = 1: a b", "x > 1: a"]
}

test "a score that isn't reached loses to one that is, unless it's lower" {
  expect leaders("a | y > x\nb | y = 0", "prefer lowest y") == ["x < 0: a", "x = 0: b", "x > 0: b"]
  expect leaders("a | y = x\nb | y < 0", "prefer lowest y") == ["any x: b"]
}
