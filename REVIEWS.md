# Reviews

## 2027-01-08, of 525b510
One bug, which is of time. I saw no wrong answer and no panic.

### What I tried
- 20,000 drawn rules, against a separate solver in Python. They had up to three inputs, four
  quantities, three tables and four preferences, and many were circular. Gaps, maps and schedules,
  with no places and with 0 to 2, agreed at and beside every boundary. So did the jumps, and
  solving's verdicts and leeway at up to three of those values for each.
- About 75 odd rows and numbers, such as `1,000`, `1e3`, `=>`, `≥`, `-.5`, lone percentages and 101
  parentheses. Each was refused, or read as README.md says.
- Sizes: one table of 100,000 bands, a chain of 500 quantities, a conflict among 500 conditions,
  10,000 places, and large ties.

### Bug: a schedule takes minutes when a large tie beats rows that have many boundaries
The input is five tables of ten rows, a size that README.md gives times for.

```
input cart
quantity total = cart
table promo
  standard | |
  p1 | total >= 100 | total -= 1% * cart
  p2 | total >= 200 | total -= 2% * cart    # And so on, up to p9.
table t0
  r0 | | total += 0
  r1 | | total += 0.01                      # And so on, up to r9, which adds 0.09.
# t1, t2 and t3 are like t0, in steps of 0.1, 1 and 10.
prefer earliest promo
```

The schedule of `cart`, for `cart >= 0`, is one piece, in which the 10,000 combinations that have
`standard` tie. That should take seconds. The program's answer was right, but took 179 seconds, and
another run was stopped at 200.

| The same rules | Time |
|-|-|
| Without `p1` to `p9`, which gives the very same piece | 0.2 s |
| With just `standard` and `p1`, which does too | 24 s |
| With `prefer lowest total` added, to break the tie | 11 s |
| Solved for a cart of 500 | 0.6 s |

README.md warns that ties are costly because each piece has to list them. That doesn't explain this
case, which has one piece and one list.

### For the owner to decide
Each of these is as README.md or NOTES.md says, but could hurt a user.

1. **With places, a jump after a piece of one value includes the ordinary price of the next step.**
   Take `total = 6 * items`, 0 places, and the rows `one | items = 1 | total += 5` and
   `more | items >= 2 | total += 5`. The second piece says `total jumps by 6`, though both rows
   charge alike. Write the first condition as `1 <= items < 2`, which means the same for whole
   items, and there's no jump.
2. **With places, a price that has no jump can be shown with one.** With the same `total` and places,
   `few | total <= 100` and `many | total > 100 | total += 10% * (6 * items - 100)` give
   `items > 16` and `total jumps by -0.4`. That reads as a saving, but `many` is a surcharge.
3. **With places, neighbors can look as if they overlap,** as `cart < 67` and `cart > 66` do around
   a tie at 200/3. This is the open question in NOTES.md.
4. **Some percentages of nothing still pass as plain amounts.** `total >= 100 - 10%` tests against
   99.9 and not 90, so it turns away a total of 95. `total -= 2 * 10%` takes off 0.2, and
   `total += fee` adds 0.1 after `quantity fee = 10%`.
5. **A row whose name starts with `#` is dropped as a comment.** With
   `#1 | cart >= 100 | total -= 5` and `none | |`, a cart of 200 has "one outcome", at full price.

## 2027-01-08, of bc26c30
One small bug, in a schedule with places. I saw no wrong price and no panic. The code is as it was
for the review above, so that review's bug is still open.

### What I tried
I called the package from a program of my own, and looked where the review above didn't.

- 10,000 drawn rules with up to six quantities, most of them circular, and up to six preferences.
  Their schedules, exact and with 0 places, agreed with solving when the printed formulas were read
  back. Shuffling the inputs, quantities, tables and conditions changed no exact schedule. By a
  separate solver, each of 40,000 conflicts and unsolvables was true and had nothing to leave out.
- Definitions given as data, with line breaks, `#`, NUL, blank names, a million parentheses and
  200,000 terms. Also README.md's examples, rounding at a `Decimal`'s limits, an empty `within`, and
  rows that are left out by places.
- Sizes: 100,000 combinations whose prices cross (3 to 15 s to schedule), up to 100 inputs, a tax
  with 200 brackets, and a loan with a quantity for each of 360 months.

### Bug: with places, one row at one rate is split into pieces, with jumps that aren't there
```
input items
quantity total = 6 * items
table price
  part1 | 1 < items < 2 | total += 1
  part2 | 2 < items < 3 | total += 1
  whole | |
prefer earliest price
```

Ask for the schedule of `items`, for `items >= 1`, with 0 places. Every whole number gets just
`whole`, at 6 each, so the right answer is one piece:

```
items >= 1: one outcome, [price: whole] gives total = 6 * items
```

README.md says that a new piece starts only where the kind, the rows or a formula has to change.
NOTES.md says that the pieces around one that's left out are joined if what one says suits both. The
program gave two pieces, though the second's formula suits the first, and a jump between them:

```
items = 1: one outcome, [price: whole] gives total = 6
items >= 2: one outcome, [price: whole] gives total = 6 * items; total jumps by 6
```

It gives one piece for `items >= 0`, for `items >= 2`, or without `part2`. With five such rows, from
`0 < items < 1` up, `items >= 0` has five pieces and four jumps. Each price is right.

### For the owner to decide
None of these goes against README.md or NOTES.md, but each could hurt a user.

1. **Inputs and quantities cost far more than README.md's figures suggest.** It gives 330 MB to
   solve five tables of ten rows, and warns only of more rows and of circular formulas. If all
   100,000 combinations fit, one input and one quantity took 420 MB, five of each took 1.9 GB, and
   ten of each took 4.8 GB. With 100 inputs, just 10,000 combinations passed 4.7 GB, and I stopped
   the run. The 360-month loan, with a row for each month in which it could be paid off, took 14 s
   to solve, and 87 s to schedule and print.
2. **A fraction before `%` divides by the percentage.** `total -= 1/2% * cart`, meant as half a
   percent, takes a cart of 200 to -9800. The package prints a rate such as 100/3 in this form, so a
   program that puts one into `"{rate}% * cart"` meets this too.
3. **A percentage of the quantity that it adjusts isn't what a shop would expect.** On a cart of
   100, `total += 20% * total` gives 125, and `total -= 100% * total` gives 50.
4. **A `within` whose ends are swapped has no gaps.** README.md's shop returns none from 200 to 100,
   which reads as "all is well", though it has a gap from 100 to 1000/9.
5. **A declaration with a stray `|` becomes a row that always fits.** After an earlier table,
   `table postage | |` is a row of that table, and so are the postage rows. An order can then get
   its discount and no postage. `prefer lowest total |` likewise fills a gap, at full price.
