// Rules and helpers that several tests share.

import outcomes { Answer, Count, Fraction, Outcome, Range, Rules }
import ../math/shorthand { number }

// A discount can drop an order below the threshold that earned it.
pub const shop = """
  input cart
  quantity total = cart
  table discount
    bulk | total >= 100 | total -= 10% * cart
    none | total < 100
  """

// Packaging can push a parcel into another weight band.
pub const post = """
  input goods
  quantity weight = goods
  quantity price
  table packaging
    envelope | weight <= 2 | weight += 0.1, price += 1
    box      | weight > 2  | weight += 0.5, price += 2
  table band
    light | weight <= 2.25 | price += 4
    heavy | weight > 2.25  | price += 2 * weight
  """

// Each share is whatever the other leaves, so the formulas alone leave them open.
pub const shares = """
  input pot
  quantity mine = pot - yours
  quantity yours = pot - mine
  table split
    fair | mine >= 3 and yours >= 7
  """

// Rules in which these rows adjust the total of a cart.
pub fn discounts(rows: Str, start: Str = "cart") -> Text {
  "input cart\nquantity total = {start}\ntable discount\n{rows}"
}

pub fn at_least(low: Int) -> Range { Range { low: :including(Fraction.from_int(low)) } }

// Returns each piece as it prints.
pub fn schedule(
  rules: Str,
  input: Str = "cart",
  others: [(Str, Fraction)] = [],
  within: Range = at_least(0),
  places: Size? = none,
) -> List<Text> {
  Rules.parse(rules).schedule(input, others, within, places).map(piece => piece.describe(input))
}

pub fn solve(rules: Str, input: Str, value: Str) -> Answer {
  Rules.parse(rules).solve([(input, number(value))])
}

pub fn refusal(rules: Str) -> Text {
  _ = Rules.parse(rules) catch e { return e.text() }
  "accepted"
}

pub fn outcomes_of(answer: Answer) -> List<Outcome> {
  match answer.verdict {
    :no_outcome => []
    :one(outcome) => [outcome]
    :several(all, _) => all
  }
}

pub fn count_of(answer: Answer) -> Count {
  match answer.verdict {
    :no_outcome => :no_outcome
    :one(_) => :one
    :several(_, _) => :several
  }
}

// For example, "box, light: 2.1, 6".
pub fn brief(outcome: Outcome) -> Text {
  values = outcome.values.map((_, value) => value.text())
  "{outcome.rows.values().join(", ")}: {values.join(", ")}"
}
