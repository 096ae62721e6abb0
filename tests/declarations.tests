// A declaration with a stray | is refused, and isn't taken for a row that always fits.

import outcomes { Definition, Row, Rules, Table }
import ./samples { brief, discounts, refusal, solve }

fn with_postage(table: Str, preference: Str = "prefer lowest total") -> Text {
  """
    input cart
    quantity total = cart
    table discount
      bulk | cart >= 100 | total -= 10% * cart
      none | cart < 100
    {table}
      post | | total += 5
    {preference}
    """
}

test "a stray | is refused by its line's number" {
  expect refusal(with_postage("table postage | |")) == "line 6: a declaration takes no |"
  expect refusal(with_postage("table postage # flat | rate", "prefer lowest total |"))
    == "line 8: a declaration takes no |"
}

test "a | in a comment doesn't count" {
  expect solve(with_postage("table postage # flat | rate"), "cart", "200").verdict is :one(outcome)
    and brief(outcome) == "bulk, post: 185"
}

test "a # in a row's name starts a comment" {
  rules = discounts("#1 | cart >= 100 | total -= 5\nnone | |")
  expect solve(rules, "cart", "200").verdict is :one(outcome) and brief(outcome) == "none: 200"
  expect refusal(rules.replace("#1", "deal #1")).starts_with("line 4: ")
}

test "a row's name can start like a declaration" {
  rules = """
    input cart
    quantity total = cart
    table discount
      quantity discount | cart >= 200 | total -= 5
      tables | |
    prefer earliest discount
    """

  expect solve(rules, "cart", "200").verdict is :several(outcomes, :preferred(best))
    and outcomes.map(brief) == ["quantity discount: 195", "tables: 200"]
    and brief(best) == "quantity discount: 195"
}

test "a row that's given as data can have any name" {
  name = each("table postage", "prefer lowest total", "input")
  rules = Rules.new(Definition { tables: [Table { name: "t", rows: [Row { name }] }] })
  expect rules.solve([]).verdict is :one(outcome) and outcome.rows["t"] == name
}

table Opening | text: Str             | is_declaration: Bool {
  input       | "input"               | true
  inputs      | "input kg, items"     | true
  quantity    | "quantity\tfee = 5"   | true
  table       | "table postage"       | true
  prefer      | "prefer lowest total" | true
  longer      | "tables"              | false
  capital     | "Table postage"       | false
  later       | "round table"         | false
}

// A cell with any of these has no condition and no adjustment.
table Blank | text: Str {
  nothing   | ""
  spaces    | " \t "
  no_break  | "\u{a0}"
  narrow    | "\u{202f}"
  no_width  | "\u{200b}"
}

data Spacing { indent: Bool, gap: Bool, has_comment: Bool }

fn Spacing.line(self, opening: Opening, cells: [Str]) -> Text {
  (indent, gap) = (if @indent { " \t" } else { "" }, if @gap { " " } else { "" })
  comment = if @has_comment { "# a | x > 0 | total += 1" } else { "" }
  "{indent}{opening.text}{gap}|{cells.join("|")}{comment}"
}

const first_table = "input x\nquantity total\ntable t\n"

fn is_only_row(line: Str, name: Str) -> Bool {
  solve("{first_table}{line}", "x", "1").verdict is :one(outcome) and outcome.rows["t"] == name
}

test "a declaration with nothing after it but | is refused, wherever it is" (
  opening: Opening,
  spacing: Spacing,
  first: Blank,
  more: List<Blank>,
) {
  line = spacing.line(opening, [first.text] + more.map(blank => blank.text))
  if opening.is_declaration {
    expect refusal(line) == "line 1: a declaration takes no |"
    expect refusal("{first_table}{line}\nlast |") == "line 4: a declaration takes no |"
  } else if more.size <= 1 {
    expect is_only_row(line, opening.text)
  }
}

test "with a condition or an adjustment, a line is a row however it starts" (
  opening: Opening,
  spacing: Spacing,
  blank: Blank,
) {
  expect is_only_row(spacing.line(opening, ["x > 0"]), opening.text)
  expect is_only_row(spacing.line(opening, ["x > 0", blank.text]), opening.text)
  expect is_only_row(spacing.line(opening, [blank.text, "total += 1"]), opening.text)
}
