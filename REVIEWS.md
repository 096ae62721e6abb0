# Reviews

## 2027-01-08, of 525b510
One bug, which is of time. I saw no wrong answer and no panic.

### What I tried
- 20,000 drawn rules, against a separate solver in Python. They had up to three inputs, four
  quantities, three tables and four preferences, and many were circular. Gaps, maps and schedules,
  with no places and with 0 to 2, agreed at and beside every boundary. So did the jumps, and
  solving's verdicts and leeway at up to three of those values for each.
- About 75 odd rows and numbers, such as `1,000`, `1e3`, `=>`, `≥`, `-.5`, lone percentages and 101
  parentheses. Each was refused, or read as README.md says.
- Sizes: one table of 100,000 bands, a chain of 500 quantities, a conflict among 500 conditions,
  10,000 places, and large ties.

### Bug: a schedule takes minutes when a large tie beats rows that have many boundaries
The input is five tables of ten rows, a size that README.md gives times for.

```
input cart
quantity total = cart
table promo
  standard | |
  p1 | total >= 100 | total -= 1% * cart
  p2 | total >= 200 | total -= 2% * cart    # And so on, up to p9.
table t0
  r0 | | total += 0
  r1 | | total += 0.01                      # And so on, up to r9, which adds 0.09.
# t1, t2 and t3 are like t0, in steps of 0.1, 1 and 10.
prefer earliest promo
```

The schedule of `cart`, for `cart >= 0`, is one piece, in which the 10,000 combinations that have
`standard` tie. That should take seconds. The program's answer was right, but took 179 seconds, and
another run was stopped at 200.

| The same rules | Time |
|-|-|
| Without `p1` to `p9`, which gives the very same piece | 0.2 s |
| With just `standard` and `p1`, which does too | 24 s |
| With `prefer lowest total` added, to break the tie | 11 s |
| Solved for a cart of 500 | 0.6 s |

README.md warns that ties are costly because each piece has to list them. That doesn't explain this
case, which has one piece and one list.

### For the owner to decide
Each of these is as README.md or NOTES.md says, but could hurt a user.

1. **With places, a jump after a piece of one value includes the ordinary price of the next step.**
   Take `total = 6 * items`, 0 places, and the rows `one | items = 1 | total += 5` and
   `more | items >= 2 | total += 5`. The second piece says `total jumps by 6`, though both rows
   charge alike. Write the first condition as `1 <= items < 2`, which means the same for whole
   items, and there's no jump.
2. **With places, a price that has no jump can be shown with one.** With the same `total` and places,
   `few | total <= 100` and `many | total > 100 | total += 10% * (6 * items - 100)` give
   `items > 16` and `total jumps by -0.4`. That reads as a saving, but `many` is a surcharge.
3. **With places, neighbors can look as if they overlap,** as `cart < 67` and `cart > 66` do around
   a tie at 200/3. This is the open question in NOTES.md.
4. **Some percentages of nothing still pass as plain amounts.** `total >= 100 - 10%` tests against
   99.9 and not 90, so it turns away a total of 95. `total -= 2 * 10%` takes off 0.2, and
   `total += fee` adds 0.1 after `quantity fee = 10%`.
5. **A row whose name starts with `#` is dropped as a comment.** With
   `#1 | cart >= 100 | total -= 5` and `none | |`, a cart of 200 has "one outcome", at full price.
