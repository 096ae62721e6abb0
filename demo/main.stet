// Prices a few orders under rules that feed back on themselves, and maps where they go wrong.

import outcomes { Fraction, Rules }

const checkout = """
  input cart
  quantity goods = cart
  quantity shipping
  quantity total = goods + shipping

  table discount
    bulk | goods >= 100 | goods -= 10% * cart
    none | goods < 100

  table delivery
    free | goods >= 50
    paid | total < 60  | shipping += 5

  prefer lowest total
  """

fn main() {
  rules = Rules.parse(checkout)
  for cart in [200, 105, 52] {
    answer = rules.solve([("cart", Fraction.from_int(cart))])
    Console.print("A cart of {cart}. {answer}\n")
  }

  for stretch in rules.map("cart") { Console.print(stretch.describe("cart")) }
}
