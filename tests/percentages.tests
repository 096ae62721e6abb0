// A percentage that stands alone can't be added to an input or a quantity. reading.tests tries this
// on drawn formulas. Nor can a percentage follow a plain number and a /.

import outcomes { Definition, Quantity, Row, Rules, Table }
import ../math/shorthand { number }
import ./samples { brief, discounts, refusal, solve }

// Returns why these rules are refused, which has to be the same as text and as data.
fn refusal_of(start: Str = "cart", conditions: Str = "", adjustments: Str = "") -> Text {
  as_text = refusal(discounts("bulk | {conditions} | {adjustments}\nnone | total < 100", start))
  rows: List<Row> = [
    Row { name: "bulk", conditions, adjustments },
    Row { name: "none", conditions: "total < 100" },
  ]

  _ = Rules.new(Definition {
    inputs: ["cart"],
    quantities: [Quantity { name: "total", start }],
    tables: [Table { name: "discount", rows }],
  }) catch e {
    expect "{e}" == as_text
    return as_text
  }

  "accepted"
}

fn total_of_240(adjustments: Str) -> Text {
  :one(outcome) = solve(discounts("only | | {adjustments}"), "cart", "240").verdict
    else panic("the row always fits")
  outcome.values["total"].text()
}

test "a refusal gives the place, the percentage and both remedies" {
  expect refusal_of(conditions: "total >= 100", adjustments: "total -= 10%")
    == "table discount, row bulk, adjustments: 10% is a percentage of nothing, so multiply it by "
      + "what it's a percentage of, as in `10% * ...`, or write the plain number 0.1"
}

test "starts, conditions and adjustments are all refused" {
  expect refusal_of(start: "cart - 10%").starts_with("quantity total: 10% is")
  expect refusal_of(conditions: "total >= 10% + cart")
    .starts_with("table discount, row bulk, conditions: 10% is")
  expect refusal_of(adjustments: "total += 0.30 + 2.9%")
    .starts_with("table discount, row bulk, adjustments: 2.9% is")
  expect refusal_of(
    adjustments: each("total -= (10%)", "total += -10%", "total -= (cart - 10%) * 2")
  ).starts_with("table discount, row bulk, adjustments: 10% is")
}

test "a name counts even if it cancels out" {
  expect refusal_of(start: each("0 * cart + 10%", "cart - cart + 10%", "1 / (0 * cart + 2) + 10%"))
    .starts_with("quantity total: 10% is")
}

test "the percentage that stands alone is quoted as it's written" {
  expect refusal_of(adjustments: "total -= 5% * cart, total -= 2% * cart + 7.50 % + 3% * 2")
    .starts_with("table discount, row bulk, adjustments: 7.50 % is")
}

test total_of_240 {
  "total -= cart * (10% + 2%)"       => "211.2"
  "total -= cart - cart / (1 + 20%)" => "200"
  "total -= 5% * 200"                => "230"
  "total -= 2 * 10%"                 => "239.8"
}

test "a percentage that's taken from a plain number is a plain number too" {
  rules = discounts("near | total >= 100 - 10%")
  expect solve(rules, "cart", "99.9").verdict is :one(outcome) and brief(outcome) == "near: 99.9"
  answer = solve(rules, "cart", "95")
  expect answer.verdict is :no_outcome
  expect answer.rejections.map(rejection => rejection.text()) == [
    "[discount: near] gives total = 95, which breaks total >= 100 - 10% in discount: near (95 against 99.9)",
  ]
}

test "a rate can start as a percentage and be compared with one, but not be adjusted by one" {
  loan = """
    input ltv
    quantity rate = 4.5%
    table risk
      low  | ltv <= 80%
      high | ltv > 80% | rate += 0.0025
    """

  expect solve(loan, "ltv", "0.9").verdict is :one(outcome) and brief(outcome) == "high: 0.0475"
  expect refusal(loan.replace("0.0025", "0.25%")).ends_with("the plain number 0.0025")
}

test "a fraction before % is refused, with the place and how to write either meaning" {
  expect refusal_of(adjustments: "total -= 1/2% * cart")
    == "table discount, row bulk, adjustments: 1/2% has two meanings, so write `(1/2 * 1%)` for "
      + "1/2 of a percent, or `1 / (2%)` to divide by 2%"
  expect refusal_of(adjustments: "total -= cart * 1 / 2%")
    .starts_with("table discount, row bulk, adjustments: 1/2% has")
  expect refusal_of(conditions: "total >= 100 / 125%")
    .starts_with("table discount, row bulk, conditions: 100/125% has")
  expect refusal_of(start: "cart * 1/2 %").starts_with("quantity total: 1/2% has")
}

test "any other division by a percentage stays" {
  rules = """
    input cart
    quantity a = 1/2 * 1% * cart
    quantity b = cart / 125%
    quantity c = 100 / (125%)
    """

  expect solve(rules, "cart", "200").verdict is :one(outcome) and brief(outcome) == ": 1, 160, 80"
}

// A number in a product. A minus sign or a parenthesis keeps a percentage apart from a /.
table Operand         | text: Str | value: Str | ends_plain: Bool | starts_percent: Bool {
  whole               | "3"       | "3"        | true             | false
  decimal             | "0.5"     | "0.5"      | true             | false
  negative            | "-7"      | "-7"       | true             | false
  percentage          | "2%"      | "0.02"     | false            | true
  spaced              | "12.5 %"  | "0.125"    | false            | true
  minus_percentage    | "-2%"     | "-0.02"    | false            | false
  enclosed            | "(3)"     | "3"        | false            | false
  enclosed_percentage | "(2%)"    | "0.02"     | false            | false
}

data Step { is_division: Bool, operand: Operand, space_before: Bool, space_after: Bool }

fn Step.written(self) -> Text {
  (before, after) = (if @space_before { " " } else { "" }, if @space_after { " \t" } else { "" })
  "{before}{if @is_division { "/" } else { "*" }}{after}{@operand.text}"
}

test "a product is refused exactly when a plain number, / and a percentage are in a row" (
  first: Operand?,
  steps: [Step; 3],
) {
  var text: Text = first?.text else "cart", value = number(first?.value else "240")
  var follows_plain = first?.ends_plain else false, is_ambiguous = false
  for step in steps {
    text.add(step.written())
    operand = number(step.operand.value)
    value = if step.is_division {
      value.div(operand) else panic("none is 0")
    } else {
      value.mul(operand)
    }

    if follows_plain and step.is_division and step.operand.starts_percent { is_ambiguous = true }
    follows_plain = step.operand.ends_plain
  }

  for said in [
    refusal_of(start: "1 + {text}"),
    refusal_of(conditions: "0 < total <= ({text})"),
    refusal_of(adjustments: "total += 1, total -= {text}"),
  ] {
    expect if is_ambiguous { said.contains(" has two meanings") } else { said == "accepted" }
  }

  if not is_ambiguous {
    expect total_of_240("total += {text} - cart") == value.text()
  }
}

test "each remedy can be pasted in, and has its meaning whatever comes before it" (
  top: u8,
  bottom: u8,
) {
  (a, b) = (Int(top) + 1, Int(bottom) + 1)
  [_, as_fraction, _, as_division, _] =
    refusal_of(start: "{a}/{b}%").split('`').list() else panic("a refusal has two remedies")
  for (before, fraction, division) in [
    ("cart *", "{240 * a}/{100 * b}", "{24000 * a}/{b}"),
    ("cart /", "{24000 * b}/{a}", "24000/{a * b}"),
  ] {
    expect total_of_240("total += {before} {as_fraction} - cart") == number(fraction).text()
    expect total_of_240("total += {before} {as_division} - cart") == number(division).text()
  }
}
