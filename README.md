# outcomes

Finds the self-consistent rows of rule tables whose outcomes alter the quantities being tested, and
says when there are several or none.

A discount can drop an order below the threshold that earned it, and packaging can push a parcel
into another weight band. This package solves each combination of rows exactly, and keeps those
whose conditions still hold afterward.

Add it to a Stet program with `stet add PATH/TO/THIS/FOLDER local/outcomes`. Then:

```stet
import local/outcomes { Fraction, Rules }

const shop = """
  input cart
  quantity total = cart

  table discount
    bulk | total >= 100 | total -= 10% * cart
    none | total < 100
  """

fn main() {
  rules = Rules.parse(shop)
  for cart in [200, 105] {
    answer = rules.solve([("cart", Fraction.from_int(cart))])
    match answer.verdict {
      :one(outcome) | :several(_, :preferred(outcome)) => {
        Console.print("Pay {outcome.values["total"].to_fixed(2, :half_up)}")
      }
      :several(_, _) | :no_outcome => Console.print("{answer}")
    }
  }

  for gap in rules.gaps("cart") { Console.print("No outcome for {gap.describe("cart")}") }
}
```
```
Pay 180.00
No outcome is consistent:
- [discount: bulk] gives total = 94.5, which breaks total >= 100 in discount: bulk (94.5 against 100)
- [discount: none] gives total = 105, which breaks total < 100 in discount: none (105 against 100)
No outcome for 100 <= cart < 1000/9
```

The demo adds a second table, a preference and a full map: `stet run demo/main.stet`.

## Writing rules
| Line | Meaning |
|-|-|
| `input cart, items` | Numbers that the caller gives. No row can change them. |
| `quantity total = cart + fee` | A number that rows adjust, and its start. With no `=`, it starts at 0. |
| `table discount` | Starts a table. An outcome has exactly one row from each. |
| `name \| conditions \| adjustments` | A row. With no conditions it always fits, and it needn't adjust anything. |
| `prefer lowest total` | Chooses among several outcomes. There's also `highest total`, and `earliest discount` for the row nearest that table's top. A later line only breaks ties. |

- A formula has numbers such as `12.5` or `10%`, names, `+ - * /` and parentheses. It has to be
  linear, so one side of a `*`, and every divisor, is a number.
- Conditions use `< <= = >= >`, and are joined by `and`, as in `1 < weight <= 2 and cart >= 50`.
- Adjustments are joined by commas, as in `total -= 5, weight += 0.2`. `#` starts a comment.
- **A quantity's name always means its final value:** its start plus the adjustments of all the
  chosen rows. So `total -= 10% * total` takes off a tenth of what's left in the end, and
  `total -= 10% * cart` takes off a tenth of the input.

## Calls
| Call | Returns |
|-|-|
| `Rules.parse(text)` | Checked rules, or fails with `InvalidRules`, which says where and why. |
| `Rules.new(definition)` | The same from a `Definition`, for tables that your program holds as data. |
| `rules.solve(inputs)` | An `Answer`, with a `verdict` and the `rejections`. |
| `rules.gaps(input, others, within)` | The `Range`s of one input that have no outcome. `others` fixes any other inputs, and `within` is optional. |
| `rules.map(input, others, within)` | Every `Stretch` of that input, with its consistent rows and whether it has no outcome, one or several. |

The last three fail with `InvalidInput` if an input is missing, unknown or given twice.

A verdict is `:no_outcome`, `:one(outcome)` or `:several(outcomes, choice)`. The choice is
`:preferred(outcome)`, `:tied(outcomes)`, `:no_preference` or `:no_best`. An outcome has `rows` and
`values` by name. If circular formulas let the same rows fit infinitely many values, that counts as
several: `values` is then an example, and `leeway` has the range of each quantity that can differ.

Every other combination of rows is a rejection. Its reason is the conditions that it `:breaks`, or
if it has no one set of values to test, the conditions that `:conflict` or the quantities that are
`:unsolvable`. rules/answer.stet has these types, and rules/definition.stet has `Definition`.

Numbers are `Fraction`s of any size. Make one with `from_int`, `from_decimal` or `read("99.99")`,
and round one with `to_decimal` or `to_fixed`.

Time and memory grow with the product of the tables' sizes, and the package sets no limit. Five
tables of ten rows, or 100,000 combinations, take about 2 seconds and 330 MB to solve, and 4 seconds
to map. So limit the size of rules that come from strangers.

## What's proved
These hold for every call that returns. They start from the equations and conditions of each
combination of rows, so the steps before that are listed under what's only tested.

- Every combination of rows is tried, and the outcomes and rejections add up to their number.
- Each listed outcome meets all of its own rows' conditions, at values that fit its equations. The
  conditions are what selects it. That the solver's values fit the equations, and for circular
  formulas the conditions too, is checked on every call.
- No consistent combination is left out of the verdict. If the verdict is `:one`, no other rows or
  values are consistent.
- A rejected combination has no consistent values. The conditions that it's found to break are
  exactly those that fail, and those found to conflict, or to be unsolvable, really can't all hold.
- The range of an input that the solver finds for one combination has every value at which that
  combination is consistent.
- Adding, subtracting, multiplying, dividing and comparing `Fraction`s is exact.

## What's only tested
- Reading rules and inputs, and turning starts and adjustments into equations.
- Putting names and numbers to outcomes and rejections, and printing them.
- Preferences, `leeway`, and that one combination said to have infinitely many outcomes does.
- That a combination's range is no wider than it should be, and making gaps and maps of the ranges.
- That no call panics.

tests/plain_version.tests compares solving and preferences with a separate, plain solver on
generated rules, and compares each map with solving at and beside every boundary.
