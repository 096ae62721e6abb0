import outcomes { InvalidRules, Rules }
import ./samples { brief, post, shares, solve }

fn choice(rules: Str, input: Str, value: Str) -> Text {
  :several(_, chosen) = solve(rules, input, value).verdict else return "not several"
  match chosen {
    :preferred(outcome) => brief(outcome)
    :tied(tied) => "tie of {tied.map(brief).join(" and ")}"
    :no_preference => "no preference"
    :no_best => "no best"
  }
}

const offers = """
  input x
  quantity price = x
  quantity days
  table offer
    slow  | | price += 1, days += 9
    fast  | | price += 1, days += 2
    dear  | | price += 5, days += 1
    twin  | | price += 1, days += 2
    never | price < x | price += 0.5

  """

test "a preference chooses, and the other outcomes are still disclosed" {
  rules = "{post}\nprefer lowest price"
  expect solve(rules, "goods", "1.8").verdict is :several(found, :preferred(chosen))
    and found.size == 2
    and chosen == found[0]
  expect choice("{post}\nprefer highest weight", "goods", "1.8") == "box, heavy: 2.3, 6.6"
  expect choice("{post}\nprefer earliest band", "goods", "1.8") == "envelope, light: 1.9, 5"
}

test "a later preference only breaks ties, and a tie that's left isn't broken" {
  expect choice(offers, "x", "0") == "no preference"
  expect choice(offers + "prefer lowest days\nprefer lowest price", "x", "0") == "dear: 5, 1"
  cheap_then_quick = offers + "prefer lowest price\nprefer lowest days\n"
  expect choice(cheap_then_quick, "x", "0") == "tie of fast: 1, 2 and twin: 1, 2"
  expect choice(cheap_then_quick + "prefer earliest offer", "x", "0") == "fast: 1, 2"
}

test "earliest means nearest the top of its table, and not first among the outcomes" {
  rules = """
    input x
    quantity y
    table size
      small | | y += 1
      large | | y += 2
    table speed
      fast | y = 2
      slow | y = 1

    """

  expect choice(rules + "prefer earliest size", "x", "0") == "small, slow: 1"
  expect choice(rules + "prefer earliest speed", "x", "0") == "large, fast: 2"
}

test "a preference chooses among infinitely many values" {
  expect choice("{shares}\nprefer highest mine", "pot", "12") == "fair: 5, 7"
  expect choice("{shares}\nprefer highest mine\nprefer lowest mine", "pot", "12") == "fair: 5, 7"
  expect choice("{shares}\nprefer earliest split", "pot", "12") == "tie of fair: 3, 9"
}

test "there's no best when the best value is never reached" {
  expect choice("{shares}\nmore | mine > 0\nprefer lowest mine", "pot", "12") == "no best"
  expect choice("{shares}\nmore | mine > 0\nprefer highest mine", "pot", "12") == "no best"
  expect choice("{shares}\nmore | mine > 3\nprefer lowest mine", "pot", "12") == "fair: 3, 9"
}

test "a preference has to name a quantity or a table" {
  wish = each("lowest goods", "highest band", "earliest price", "cheapest price", "lowest")
  expect Rules.parse("{post}\nprefer {wish}") fails InvalidRules { .. }
}
