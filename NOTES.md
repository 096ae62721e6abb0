# Notes

## Open questions
1. Should a sign hide a percentage from the rule about `1/2%`? For now `1/-2%` counts as "any other
   division", since a `-` follows the `/`, and so it's -50.
2. With places, some line goes through any two neighbors that have one value each. Should that join
   them, if their rows' own formula bends between them? For now they stay apart, since the line
   would show a rate that the rules don't have. Only circular formulas can bend.

## Rules that must always hold
1. An outcome that I'm given meets every condition of its own rows exactly, after all adjustments.
2. No consistent outcome is hidden from me. If there are several, I'm told, even if I declared a
   preference.
3. If there's no outcome, I'm shown every combination of rows and what it breaks.
4. No row is picked silently. Only my preference chooses, and if it ties, nothing is chosen.
5. The map calls an input's value a gap exactly when solving for that value finds no outcome.
6. No number is rounded or overflows, unless I ask for it to be rounded.
7. A percentage is never added to an input or a quantity as if it were a plain amount. That means
   one that stands alone in its formula, as README.md defines it.
8. The same rules give the same answers, whichever of README.md's line endings and spaces their text
   has.
9. At every value in its range, a schedule says what solving says: the same kind, the same rows and,
   where it's settled, exactly the same numbers. If I give places, the input has no more than those,
   so this rule and the next are about the values that it can have.
10. A schedule never shows a price where solving chooses nothing, even at a single value.
11. If I give a schedule places, no end of any piece has more than that many.
12. A declaration with nothing after it but `|` is never taken for a row.
13. `1/2%` is never taken for 50.
14. With places, neighbors whose rows make the same adjustments have no jump between them, unless
    circular formulas leave their values open.
15. With places, a new piece starts only where the kind, the rows or a formula has to change.

## Other rules
- A formula reads final values, as a condition does, so the order of the tables never matters.
- No fallback row is implied. Every outcome has one row from each table, so "no discount" has to be
  a row with its own conditions.
- Different rows that give the same numbers are different outcomes, since the caller may act on the
  rows' names.
- Nothing is rounded unless I ask, not even money before it's tested. So a map also reports a gap
  that's narrower than a cent, such as the one between `<= 99.99` and `>= 100`.
- A map lists the rows of every stretch, and README.md warns of the cost.
- An input times a quantity, such as `rate * total`, is refused as not linear, since a map or a
  schedule may vary any input.
- A percentage can't be added to a name even if the name cancels out, as in `0 * cart + 10%`. If
  there are several such percentages, the refusal quotes one.
- There's no `or` and no `!=`. Write a row for each alternative.
- A row can't set a quantity with `=`, since two rows could then disagree. `==` in a condition is `=`.
- The name of an input or a quantity has ASCII letters, digits and `_`. A table's or a row's is any
  text that isn't blank, and differs from the others beside it. In text, it can't have `#` or `|`.
- In text, U+00A0 is the only space outside ASCII that's read as an ordinary one. Any other, such as
  U+202F, stays part of a table's or a row's name.
- A formula that's given as data is refused if it has U+00A0, U+2028 or U+2029 in it.
- A table with no rows is refused. Rules with no tables have one combination, which has no rows.
- Parentheses nest up to 100 deep.
- Outcomes and rejections are in the order of the rows, with the first table changing most slowly.
- Each comparison in a chain such as `1 < weight <= 2` is a condition of its own.
- A conflict names one set of conditions from which none can be left out. There may be other sets.
- The choice is `:no_best` when a preferred quantity can always be improved, as with the lowest x
  where any x > 0 fits. Later preferences aren't tried then.
- A map covers all numbers, negative ones too, unless `within` narrows it. It ignores preferences.
- A schedule covers the same numbers as a map does, and applies every preference.
- If the preferences leave one combination with leeway, its piece is a tie that lists just those
  rows, as solving does.
- With places, an end is rounded the way that keeps each possible value in its piece, as rules 9 and
  10 need, even if the other way is nearer. So `cart >= 1000/9` becomes `cart >= 111.12`. The ends of
  `within` are rounded likewise.
- With places, each end keeps its sign, even beside a piece that's left out. So a tie at 200/3
  leaves `cart < 66.67` and then `cart > 66.66`, and no cart in cents is in both.
- With places, a piece that has no possible value is left out, even if its ends fit, as with
  `99.99 < cart < 100` in cents.
- With places, neighbors that have one possible value each are joined by a formula that either has,
  or that their rows have between them. No other line through the two values is made up.
- With places, formulas that meet at a boundary show a small jump once that boundary is rounded.
- With places, each quantity's jump after a piece of one value is judged by itself. Only one that
  circular formulas give many values, or none, is measured from the value that's shown.
- With places, a piece that's rounded to `cart = 100` has no slope, like any other that prints so.
  One such as `17 <= items < 18` keeps its slope.
- A schedule's formula prints with its input first, as in `-cart + 100`.
- A piece prints names as they are, as a stretch does, even one given as data with a line break.
- A number prints as a decimal if that's exact, and otherwise as a fraction such as 1000/9.
