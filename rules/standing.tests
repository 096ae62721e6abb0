import ./layout

// The rules have one row, and the quantities y and z, which only its conditions limit.
fn summary(conditions: Str, preferences: Str) -> List<Text> {
  text = "input x\nquantity y = y\nquantity z = z\ntable t\nrow | {conditions}\n{preferences}"
  model = Model.new(layout.parse(text))
  question = Question(model, "x", [], Range {})
  found = standings(question, question.reaches()[0])
  found.map(((cell, standing)) => "{cell.describe("x")}: {standing.brief()}").sorted()
}

fn Standing.brief(self) -> Text {
  scores = @scores.map(score => match score {
    :reached(line) => line.describe("x")
    :approached(line) => "nearly {line.describe("x")}"
    :endless => "endless"
  })

  best = @formulas.map(lines => lines.map(line => line.describe("x")).join(", ")) else "?"
  "{if @is_only { "only" } else { "best" }} {best} ({scores.join(", ")})"
}

test "an outcome with no leeway is rated by its formulas and its row" {
  expect summary("x >= 1 and y = 2 * x and z = 5", "prefer highest y\nprefer earliest t")
    == ["x = 1: only 2, 5 (-2, 0)", "x > 1: only 2 * x, 5 (-2 * x, 0)"]
}

test "each preference chooses among what the one before it leaves" {
  expect summary("0 <= y <= x and y <= 2 and y <= z <= x", "prefer highest y\nprefer lowest z") == [
    "0 < x < 2: best x, x (-x, x)",
    "x = 0: only 0, 0 (0, 0)",
    "x = 2: best 2, 2 (-x, x)",
    "x > 2: best 2, 2 (-2, 2)",
  ]
}

test "the preferences may leave leeway, or find no best" {
  expect summary("y >= x", "prefer lowest y") == ["any x: best ? (x)"]
  expect summary("y > x", "prefer lowest y\nprefer lowest z") == ["any x: best ? (nearly x)"]
  expect summary("y > x", "prefer highest y\nprefer lowest z") == ["any x: best ? (endless)"]
}
