fn refusal(text: Str) -> Text {
  _ = parse(text) catch e { return e.text() }
  "accepted"
}

test "declarations and rows are read, and comments aren't" {
  text = """
    # Prices | 2027
    input cart, items
    quantity total = cart + fee
    quantity\tfee

    table volume discount
      table for two | total >= 100 | total -= 10  # Its name starts like a declaration.
      none          |
    """

  expect parse(each(text, "\u{feff}" + text.replace("\n", "\r\n"))) == Definition {
    inputs: ["cart", "items"],
    quantities: [Quantity { name: "total", start: "cart + fee" }, Quantity { name: "fee" }],
    tables: [
      Table {
        name: "volume discount",
        rows: [
          Row { name: "table for two", conditions: "total >= 100", adjustments: "total -= 10" },
          Row { name: "none" },
        ],
      },
    ],
  }
}

test "a line that can't be read is reported by its number" {
  expect refusal("input x\n\na | x > 1") == "line 3: a row has to follow a table"
  expect refusal("table t\na | | | x")
    == "line 2: a row is written as name | conditions | adjustments"
  expect refusal("table t\nplain").starts_with("line 2: expected input, quantity, table")
}
