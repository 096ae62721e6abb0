# outcomes

This is a Stet package for rule tables whose rows change the very numbers that they test. A discount
can drop an order below the threshold that earned it, and packaging can push a parcel into another
weight band. Such rules can leave an order with no consistent price, or with several.

The package solves each combination of rows exactly, and keeps those whose conditions still hold
afterward. It tells you when there are several outcomes or none, and it never picks a row silently.
It can also show what happens at every value of one input.

## A first example
Add the package to a Stet program with `stet add PATH/TO/THIS/FOLDER local/outcomes`. Each example
here is a whole program, which you can save as src/main.stet and start with `stet run`.

This one prices two carts, and then lists all the carts that have no price.

```stet
import local/outcomes { Fraction, Rules }

const shop = """
  input cart
  quantity total = cart

  table discount
    bulk | total >= 100 | total -= 10% * cart
    none | total < 100
  """

fn main() {
  rules = Rules.parse(shop)
  for cart in [200, 105] {
    answer = rules.solve([("cart", Fraction.from_int(cart))])
    match answer.verdict {
      :one(outcome) | :several(_, :preferred(outcome)) => {
        Console.print("Pay {outcome.values["total"].to_fixed(2, :half_up)}")
      }
      :several(_, _) | :no_outcome => Console.print("{answer}")
    }
  }

  for gap in rules.gaps("cart") { Console.print("No outcome for {gap.describe("cart")}") }
}
```
```
Pay 180.00
No outcome is consistent:
- [discount: bulk] gives total = 94.5, which breaks total >= 100 in discount: bulk (94.5 against 100)
- [discount: none] gives total = 105, which breaks total < 100 in discount: none (105 against 100)
No outcome for 100 <= cart < 1000/9
```

A cart of 105 earns the discount, but then its total is too low to have earned it.

The demo adds a second table, a preference and a full map. To see it, run `stet run demo/main.stet`
in this folder.

## Writing rules
Rules have one declaration or row on each line.

| Line | Meaning |
|-|-|
| `input cart, items` | The caller gives these numbers, and no row can change them. |
| `quantity total = cart + fee` | Rows can adjust this number, which starts as its formula says. With no `=`, it starts at 0. |
| `table discount` | This starts a table. |
| `name \| conditions \| adjustments` | This is a row. With no conditions it always fits, and it needn't adjust anything. |
| `prefer lowest total` | This chooses among several outcomes. There's also `highest total`, and `earliest discount` for the row nearest that table's top. A later line only breaks ties. |

- An outcome has exactly one row from each table. No fallback is implied, so "no discount" has to be
  a row of its own.
- A formula has numbers such as `12.5` or `10%`, names, `+ - * /` and parentheses. It has to be
  linear, so one side of a `*`, and every divisor, is a number. Even an input times a quantity is
  refused, since any input may be varied.
- Conditions use `< <= = >= >`, and are joined by `and`, as in `1 < weight <= 2 and cart >= 50`.
- Adjustments are joined by commas, as in `total -= 5, weight += 0.2`.
- **A quantity's name always means its final value,** which is its start plus the adjustments of all
  the chosen rows. So the order of the tables never matters. `total -= 10% * total` takes off a
  tenth of what's left in the end, and `total -= 10% * cart` takes off a tenth of the input.

### Percentages
- **A percentage has to be of something before it's added to a name.** It stands alone until it's on
  either side of a `*` or `/`, by itself or inside parentheses. Rules are refused if one that stands
  alone is added to, or taken from, anything that has the name of an input or a quantity, and an
  adjustment counts. So `cart - 10%`, `total -= 10%` and `rate += 0.25%` are refused. Multiply it,
  as in `10% * cart`, or write the plain number, as in `rate += 0.0025`.
- Anywhere else `10%` is just 0.1, as in `ltv <= 80%` or `cart / (1 + 20%)`. **So `100 - 10%` is
  99.9, and not 90.** Likewise `total -= 2 * 10%` takes off 0.2, and after `quantity fee = 10%`,
  `total += fee` adds 0.1.
- **A plain number, `/` and a percentage can't come in a row,** with or without spaces. So `1/2%`,
  `cart * 1 / 2%` and `100 / 125%` are refused. Write `1/2 * 1%` or `0.5%` for half a percent, and
  `100 / (125%)` to divide. Any other division by a percentage is just that, as in `cart / 125%`.
  That limits the rule: `(1)/2%` is still 50, and `1/-2%` is -50.

### Comments, bars and spaces
- `#` starts a comment, wherever it is. **So a row whose name starts with `#` is a comment,** and
  `#1 | cart >= 100 | total -= 5` is left out with no warning.
- **A declaration takes no `|`.** A line whose first word is `input`, `quantity`, `table` or `prefer`
  is refused if it has a `|` but no condition and no adjustment, as `table postage | |` does. With
  either, it's a row, so `quantity discount | cart >= 200` is one, but so is
  `table postage | | total += 5`. A `|` in a comment doesn't count, and a row that's given as data
  can have any name.
- A line ends with LF, CR LF, a lone CR, U+2028 or U+2029, and line numbers count them all.
- In text, a no-break space (U+00A0) is read as an ordinary space. Names that are given as data stay
  as they are.

## Calls
| Call | What it returns |
|-|-|
| `Rules.parse(text)` | It returns checked rules, or fails with `InvalidRules`, which says where and why. |
| `Rules.new(definition)` | It does the same for a `Definition`, if your program holds its tables as data. |
| `rules.solve(inputs)` | It returns an `Answer`, with a `verdict` and the `rejections`. |
| `rules.gaps(input, others, within)` | It returns the `Range`s of one input that have no outcome. |
| `rules.map(input, others, within)` | It returns every `Stretch` of that input, with its consistent rows and whether it has no outcome, one or several. |
| `rules.schedule(input, others, within, places)` | It returns every `Piece` of that input, in order, with what's chosen there and what it comes to. |

The last four fail with `InvalidInput` if an input is missing, unknown or given twice.

`others` gives a value to each of the other inputs, and `within` narrows the range that's covered.
Both are optional. **A `within` whose ends are swapped is empty, so it has no gaps,** no stretches
and no pieces, whatever the rules say.

A verdict is `:no_outcome`, `:one(outcome)` or `:several(outcomes, choice)`. The choice is
`:preferred(outcome)`, `:tied(outcomes)`, `:no_preference` or `:no_best`. An outcome has `rows` and
`values` by name. If circular formulas let the same rows fit infinitely many values, that counts as
several: `values` is then an example, and `leeway` has the range of each quantity that can differ.

Every other combination of rows is a rejection. Its reason is the conditions that it `:breaks`, or
if it has no one set of values to test, the conditions that `:conflict` or the quantities that are
`:unsolvable`. rules/answer.stet has these types, and rules/definition.stet has `Definition`.

Numbers are `Fraction`s of any size. Make one with `from_int`, `from_decimal` or `read("99.99")`,
and round one with `to_decimal` or `to_fixed`.

## Schedules
A schedule says what solving chooses at every value of one input, and what that comes to. This
example prints the shop's, and then the same with a fallback row, `hold`, that closes its gap. The
preference keeps `bulk` wherever both fit.

```stet
import local/outcomes { Fraction, Range, Rules }

const shop = """
  input cart
  quantity total = cart

  table discount
    bulk | total >= 100 | total -= 10% * cart
    none | total < 100
  """

const fallback = """
    hold | cart >= 100 | total -= cart - 100
  prefer earliest discount
  """

fn main() {
  from_zero = Range { low: :including(Fraction.from_int(0)) }
  for rules in [Rules.parse(shop), Rules.parse("{shop}\n{fallback}")] {
    for piece in rules.schedule("cart", within: from_zero) { Console.print(piece.describe("cart")) }
    Console.print("")
  }
}
```
```
0 <= cart < 100: one outcome, [discount: none] gives total = cart
100 <= cart < 1000/9: no outcome
cart >= 1000/9: one outcome, [discount: bulk] gives total = 0.9 * cart

0 <= cart < 100: one outcome, [discount: none] gives total = cart
100 <= cart < 1000/9: one outcome, [discount: hold] gives total = 100
cart >= 1000/9: several outcomes, preferred [discount: bulk] gives total = 0.9 * cart
```

Each `Piece` has a `range`, a `kind` and `jumps`.

| Kind | What solving says all through the piece |
|-|-|
| `:no_outcome` | Nothing is consistent. |
| `:only(settled)` | There's one outcome. |
| `:preferred(settled)` | There are several, and the preferences choose this one. |
| `:tied(rows)` | There are several, and these combinations tie, in solving's order. Each is a `Frozen`, whose `value` has the rows. |
| `:no_preference` | There are several, and no preference is declared. |
| `:no_best` | There are several, and each has another that's better. |

- The second and third kinds are *settled*, and `kind.settled()` is none for the others. A `Settled`
  has `rows`, and `formulas` by each quantity's name.
- A formula is a `Line`: its `slope` times the input, plus its `intercept`. The other inputs are
  worked in, and in a piece that has just one value the slope is 0. `value_at(cart)` gives its
  value, and `describe("cart")` gives text that means the same if it's pasted into rules.
- A new piece starts only where the kind, the rows or a formula has to change. A value that would
  suit the pieces on both sides of it goes with the lower one.
- A settled piece that comes straight after another has the jump in each quantity: its own formula
  minus the earlier one's, at their boundary. That prints as `total jumps by -10`. Jumps of 0 are
  left out.

### A schedule in cents
Give `places` if the input never has more decimal places than that. Use 2 for cents, 3 for grams, or
0 for whole items.

```stet
import local/outcomes { Fraction, Range, Rules }

const shop = """
  input cart
  quantity total = cart

  table discount
    bulk | total >= 100 | total -= 10% * cart
    none | total < 100
  """

fn main() {
  from_zero = Range { low: :including(Fraction.from_int(0)) }
  for piece in Rules.parse(shop).schedule("cart", within: from_zero, places: 2) {
    Console.print(piece.describe("cart"))
  }
}
```
```
0 <= cart < 100: one outcome, [discount: none] gives total = cart
100 <= cart < 111.12: no outcome
cart >= 111.12: one outcome, [discount: bulk] gives total = 0.9 * cart
```

- Each end of a piece keeps its sign, and is rounded so that no cart changes sides. That isn't always
  to the nearest cent: 1000/9 becomes 111.12, since a cart of 111.11 has no outcome.
- A piece that no cart can be in is left out, such as a tie at `cart = 200/3`. Neighbors that have
  the same kind and rows are then one piece wherever those rows' formulas suit them all. Others keep
  their ends, as in `cart < 66.67` and `cart > 66.66`.
- Formulas and the other inputs stay exact. A jump is measured where its piece is shown to start,
  and isn't rounded. So formulas that meet at a boundary show a small jump once that's rounded.
- A piece of one value shows no slope. So the jump after it is measured from what its rows would
  come to where the later piece starts, with their conditions aside. At 6 an item, `items = 1` and
  `items >= 2` have no jump between them if their rows charge alike. If circular formulas leave a
  quantity open there, its jump is from the value that's shown.
- The schedule is only right for values that have no more places. Don't look up 111.115 in this one.

## Time and memory
The package sets no limit. So if rules come from strangers, limit their size and the time that they
get.

Time and memory grow with the product of the tables' sizes. Five tables of ten rows make 100,000
combinations. With five quantities, those take about 2 seconds and 330 MB to solve, and 4 seconds to
map.

**Memory grows with inputs and quantities too.** Solving 100,000 combinations that all fit takes
170 MB with one of each, and 2.5 GB with ten of each.

A combination costs more if circular formulas leave quantities open, for the conditions to limit.
Twelve such quantities under 150 conditions take 0.2 seconds, and 30 under 90 long ones take 11.

A map lists every consistent combination in every stretch. Where most rows overlap, as with tiers
that have no tops, it grows with the square of the combinations: 1,000 take 190 MB, and 10,000 take
many gigabytes. Narrow it with `within`, or use `gaps`, which doesn't have this cost.

A schedule doesn't have that cost either. It takes about 1.5 seconds and 40 MB for 10,000
overlapping combinations, or 5 seconds and 70 MB if each has leeway, and 16 seconds and 420 MB for
100,000. Rounding to cents adds a few percent, or up to a third if most pieces have one value.

But a piece has to list all that tie in it. If the preferences tell none of those 10,000 apart, that
takes 14 seconds and 470 MB, and grows with the square of the combinations. A tie is listed once for
each exact piece that has it, whatever it beats, and that's before `places` joins any.

## What's proved
These hold for every call that returns. They start from rules that have been read, so it's only
tested that your text is read as you meant it. Many also rely on the checks in the next section.

The main claims are on `Rules`, in outcomes.stet, and those that compare two calls are in
proved.stet. Their terms are in rules/promises/, and rules/meaning.stet says what "consistent"
means.

**Rules and inputs**
- `Rules.new` keeps every input, quantity, table, row and preference of a definition, by its name
  and in its order.
- `solve`, `gaps`, `map` and `schedule` fail exactly when an input is missing, unknown or given
  twice.
- A `Fraction`'s `add`, `sub`, `mul`, `div` and `compare` are exact, and so is adding and scaling
  formulas. That `==` compares two fractions rightly is only tested.

**Outcomes**
- At your inputs, each value of a listed outcome is its quantity's start plus the adjustments of the
  rows that it names, and every condition of those rows holds. The sums are checked on every call,
  and so are the conditions if the formulas are circular.
- Whatever is consistent is listed, with or without a preference. Each of its values is the one
  shown or is in the `leeway`. If the verdict is `:one`, no other rows or values are consistent, and
  it's `:no_outcome` exactly when nothing is.

**Rejections**
- Every combination of rows is an outcome or a rejection, and a rejected one has no consistent
  values.
- `:breaks` shows values that the adjustments lead to, and names exactly the conditions that fail at
  them, with what their two sides come to.
- The conditions that a `:conflict` names are its rows' own, and can't all hold after the
  adjustments. The formulas of the quantities that `:unsolvable` names can't all hold.

**Preferences**
- Nothing is chosen without a preference. A `:preferred` outcome is consistent, and beats every
  other on the first preference that tells them apart. So if the best tie, none is chosen.
- `:tied` outcomes are consistent, and each beats or ties with every other. All that tie are listed.
- `:several` and `:tied` list at least two outcomes, or one with `leeway`. The choice is only
  `:no_best` if some outcome has `leeway`. That the `leeway` isn't empty is checked on every call.

**Gaps and maps**
- A gap is inside `within`, and solving for any value in it finds no outcome.
- The gaps have the same values as a map's `:no_outcome` stretches.
- Each value of `within` is in exactly one stretch of a map, and no other value is in any.
- A stretch lists every combination that's consistent anywhere in it. It lists none if its count is
  `:no_outcome`, and one if it's `:one`.
- It's only tested that no gap is missed, and that a stretch's rows are consistent all through it.

**Schedules**

If you give `places`, these are only about values that have no more places than that.
- Each value of `within` is in exactly one piece, and no other value is in any.
- Nothing is consistent anywhere in a `:no_outcome` piece. This is checked on every call, against
  the gaps.
- With `places`, no end of a piece has more than that many, and each value gets the same kind and
  rows as it does without them.
- A piece has jumps only if it and the one before it are settled. A jump is exactly the later
  formula minus the earlier one, where the later piece starts, and is left out only if that's 0.
  This goes by the formulas and ends that are shown, so `places` can change a jump, or add one where
  the exact schedule has none.
- With `places`, a jump after a piece of one value may instead be from the only value that its rows'
  adjustments lead to there. It's only tested that this is done whenever there's such a value, and
  so that rows with the same adjustments have no jump between them.
- A formula's `value_at` is exact.
- **A schedule's prices are only tested,** with or without `places`. It isn't proved that a piece
  has the kind, rows and numbers that solving gives, or that no price is shown where solving chooses
  nothing.

## What's checked on every call
The proofs rely on these checks, each of which panics rather than give a wrong answer.
- The solver's values fit the inputs and the equations, and for circular formulas the conditions
  too.
- A sum of conditions that's meant to cancel some quantities does.
- A common factor divides a number with no remainder.
- A map's boundaries are in order, and the search for one finds it.
- Rows that the solver finds many values for have `leeway` in some quantity.
- The rows that a preference narrows to one value are still consistent there.
- Where a map finds just one combination, it's consistent at a value that's tried.
- Before any rounding, a schedule's `:no_outcome` pieces are exactly the gaps.

## What's only tested
These are tested, but they aren't proved.
- Rules and numbers are read rightly from text, with its line endings and no-break spaces, and the
  right text is quoted for a condition.
- Valid rules are accepted. A percentage of nothing, a fraction before `%` and a declaration with a
  `|` are refused. A refusal or an `InvalidInput` names the right mistake.
- A range is no wider than it should be. So a `leeway` has only values that can occur, the rows of a
  stretch are consistent all through it, and no gap is missed.
- One combination that's said to have infinitely many outcomes does, in a verdict, a tie or a map.
  One that's said to have one outcome in a map has just one all through the stretch.
- Where there's `leeway`, the choice is `:no_best` only when no outcome is best.
- A rejection gives the right kind of reason, and nothing can be left out of a `:conflict` or an
  `:unsolvable`.
- Outcomes, rejections, gaps, stretches and pieces are in order. No combination is listed twice, and
  like stretches are joined.
- A schedule agrees with solving, and its pieces are as long as they can be. A value that suits two
  pieces goes with the lower one, and a piece with one value has no slope.
- With `places`, each end keeps its sign, every piece has a possible value, and neighbors are joined
  wherever their rows' formulas suit both.
- Answers print as they should, and a printed formula means the same in rules.
- A `Fraction` is rounded and converted rightly, and is in lowest terms, as `==` needs.
- No call panics, and each one ends.

## Working on the package
Run `stet test` as you work. A change has to pass `stet prove --thorough`, and then
`stet test --thorough --scripts`.

outcomes.stet has all that a caller can use, and math/ has the exact arithmetic and the solver. The
rest is in rules/, where each job goes through these files.

| Job | Files |
|-|-|
| Reading rules | layout, syntax and model |
| Solving | search, judge, preference and explanation |
| Gaps and maps | question, runs and mapping |
| Schedules | question, standing, ranking, leaders, runs, scheduling, joining, rounding and jumping |

These tests check the package most widely.
- tests/plain_version.tests compares outcomes, leeway, rejections and every kind of preference with
  the separate solver in tests/plain_solver.tests. It draws rules with two inputs, two quantities
  and two tables.
- tests/agreement.tests compares the maps and schedules of such rules with solving, at and beside
  every boundary. tests/drawn_schedules.tests does that for the schedules of rules whose rows often
  overlap, cross and tie. Both also try schedules with `places`, whose jumps they compare with
  solving the same rules with no conditions.
- math/elimination.tests tries the solver on up to twelve variables, with a value at each end of
  each range that it draws.
- tests/reading.tests compares drawn formulas with their values, and checks which are refused for
  their percentages. tests/pasted_text.tests draws mixes of line endings and of spaces.
- tests/cost.tests and test/large_schedule.stet limit memory, and test/large_tie.stet limits a tie's
  time.
