import outcomes { Fraction, Line }
import ../math/shorthand { number }
import ./samples { solve }

type Bottom = Int where 1 <= it <= 1_000_000
data Ratio { top: Int, bottom: Bottom }

fn Ratio.exact(self) -> Fraction { number("{@top}/{@bottom}") }

test "a printed formula means exactly the same when it's pasted into rules" (
  slope: Ratio,
  intercept: Ratio,
  cart: Ratio,
) {
  formula = Line { slope: slope.exact(), intercept: intercept.exact() }
  (text, value) = (formula.describe("cart"), formula.value_at(cart.exact()))
  rules = """
    input cart
    quantity start = {text}
    quantity taken
    table pasted
      only | start = {text} | taken -= {text}
    """

  :one(outcome) = solve(rules, "cart", "{cart.exact()}").verdict else panic("the row fits")
  expect outcome.values.values() == [value, value.neg()]
}
