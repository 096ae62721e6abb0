# Notes

## Rules that must always hold
1. An outcome that I'm given meets every condition of its own rows exactly, after all adjustments.
2. No consistent outcome is hidden from me. If there are several, I'm told, even if I declared a
   preference.
3. If there's no outcome, I'm shown every combination of rows and what it breaks.
4. No row is picked silently. Only my preference chooses, and if it ties, nothing is chosen.
5. The map calls an input's value a gap exactly when solving for that value finds no outcome.
6. No number is rounded or overflows, unless I ask for it to be rounded. So money isn't rounded
   before it's tested, and a map reports even the gap between `<= 99.99` and `>= 100`.
7. A percentage that stands alone, as README.md defines it, is never added to an input or a quantity
   as if it were a plain amount, even if the name cancels out, as in `0 * cart + 10%`.
8. `1/2%` is never taken for 50.
9. A declaration with nothing after it but `|` is never taken for a row.
10. The same rules give the same answers, whichever of README.md's line endings and spaces their
    text has.
11. At every value in its range, a schedule says what solving says: the same kind, the same rows
    and, where it's settled, exactly the same numbers. So it never shows a price where solving
    chooses nothing, even at a single value.
12. If I give a schedule places, the input has no more than those, so rule 11 is about the values
    that it can have. No end of a piece has more places, and a new piece starts only where the kind,
    the rows or a formula has to change. Neighbors whose rows make the same adjustments have no jump
    between them, unless circular formulas leave their values open.

## Other rules
These are the ones that neither SPEC.md nor README.md gives.

**Writing rules**
- The name of an input or a quantity has ASCII letters, digits and `_`. A table's or a row's is any
  text that isn't blank, and differs from the others beside it. In text, it can't have `#` or `|`.
- U+00A0 is the only space outside ASCII that's read as an ordinary one, and only in text. Any other,
  such as U+202F, stays part of a table's or a row's name. A formula that's given as data is refused
  if it has U+00A0, U+2028 or U+2029 in it.
- There's no `or` and no `!=`, so each alternative needs a row. `==` in a condition is `=`.
- A row can't set a quantity with `=`, since two rows could then disagree.
- Parentheses nest up to 100 deep.
- If several percentages stand alone, the refusal quotes one.
- A table with no rows is refused. Rules with no tables have one combination, which has no rows.

**Solving**
- Different rows that give the same numbers are different outcomes, since the caller may act on the
  rows' names.
- Outcomes and rejections are in the order of the rows, with the first table changing most slowly.
- Each comparison in a chain such as `1 < weight <= 2` is a condition of its own.
- A conflict names one set of conditions from which none can be left out. There may be other sets.
- The choice is `:no_best` when a preferred quantity can always be improved, as with the lowest x
  where any x > 0 fits. Later preferences aren't tried then.

**Maps and schedules**
- Both cover all numbers, negative ones too, unless `within` narrows them. A map ignores the
  preferences, and a schedule applies them all.
- If the preferences leave one combination with leeway, its piece is a tie that lists just those
  rows, as solving does.
- With places, the ends of `within` are rounded as a piece's are, and a piece with no possible value
  is left out even if its ends fit, as with `99.99 < cart < 100` in cents. A piece that's rounded to
  `cart = 100` has no slope, but one such as `17 <= items < 18` keeps its slope.
- With places, neighbors that have one possible value each are joined by a formula that either has,
  or that their rows have between them. If the rows bend between them, they stay apart, since a line
  through both would show a rate that the rules don't have.

**Printing**
- A number prints as a decimal if that's exact, and otherwise as a fraction such as 1000/9.
- A schedule's formula prints with its input first, as in `-cart + 100`.
- A piece or a stretch prints names as they are, even one that's given as data with a line break.
