import ../math/fraction { Fraction }
import ../math/linear { Point }
import ./definition { Quantity }

fn shop() -> Definition {
  Definition {
    inputs: ["cart"],
    quantities: [Quantity { name: "total", start: "cart + fee" }, Quantity { name: "fee" }],
    tables: [
      Table {
        name: "discount",
        rows: [
          Row { name: "bulk", conditions: "total >= 100", adjustments: "total -= 3, total -= 2" },
          Row { name: "none" },
        ],
      },
      Table {
        name: "post",
        rows: [
          Row { name: "slow" },
          Row { name: "fast", conditions: "0 < cart < 50", adjustments: "fee += 4, total += 1" },
          Row { name: "courier" },
        ],
      },
    ],
  }
}

fn refusal(change: fn(edit Definition)) -> Text {
  var definition = shop()
  change(edit definition)
  _ = Model.new(definition) catch e { return e.text() }
  "accepted"
}

test "every combination of rows is listed once" {
  expect "{Model.new(shop()).combinations()}" == "[[0, 0], [0, 1], [0, 2], [1, 0], [1, 1], [1, 2]]"
  expect "{Model.new(Definition {}).combinations()}" == "[[]]"
}

test "a combination has the adjustments and conditions of all its rows" {
  model = Model.new(shop())
  var point = Point.origin(4)
  for at, value in [100, 100, 4] { point = point.with_value(at + 1, Fraction.from_int(value)) }
  expect model.equations([0, 1]).map(equation => equation.holds_at(point)) == [true, true]
  expect model.equations([1, 1]).map(equation => equation.holds_at(point)) == [false, true]
  expect model.conditions([0, 1]).map(condition => condition.holds_at(point)) == [true, true, false]
}

test "names have to be usable and distinct" {
  expect refusal(d => d.inputs.push("fee")) == "quantity fee: that name is already in use"
  name = each("", "2nd", "net total", "and")
  expect refusal(d => d.inputs.push(name)).starts_with("input {name}: a name has only")
  expect refusal(d => d.tables[1].name = "discount")
    == "table discount: that name is already in use"
  expect refusal(d => d.tables[1].rows[2].name = " ") == "table post, row 3: it needs a name"
  expect refusal(d => d.tables[1].rows[2].name = "slow")
    == "table post, row slow: that name is already in use"
}

test "a mistake is reported with its place" {
  expect refusal(d => d.tables[1].rows.clear()) == "table post: it has no rows"
  expect refusal(d => d.quantities[1].start = "tip")
    == "quantity fee: tip isn't an input or a quantity"
  expect refusal(d => d.tables[0].rows[1].conditions = "total")
    == "table discount, row none, conditions: expected <, <=, =, >= or >"
  expect refusal(d => d.tables[0].rows[1].adjustments = "fee = 1")
    == "table discount, row none, adjustments: expected += or -="
  expect refusal(d => d.tables[0].rows[1].adjustments = "cart += 1").contains("cart is an input")
}
