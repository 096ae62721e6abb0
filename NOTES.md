# Notes

## Open questions
SPEC.md is silent on these. Each has the answer that the package gives today.

- **Does a formula read a quantity before or after the adjustments?** After, as a condition does, so
  the order of the tables never matters. `total -= 10% * total` takes off a tenth of the *final*
  total. For a tenth of the original amount, name the input: `total -= 10% * cart`.
- **May no row of a table apply?** No. Every outcome has one row from each table, so "no discount"
  has to be a row with its own conditions. An implied fallback would be a row picked silently.
- **Are two combinations of rows that give the same numbers one outcome or two?** Two, since the
  caller may act on the rows' names.
- **Is money rounded to cents before it's tested?** No. Rounding isn't linear, and a rounded value
  could break the condition that the exact one meets. So the map also reports a gap that's narrower
  than a cent, such as the one between `<= 99.99` and `>= 100`.

## Rules that must always hold
1. An outcome that I'm given meets every condition of its own rows exactly, after all adjustments.
2. No consistent outcome is hidden from me. If there are several, I'm told, even if I declared a
   preference.
3. If there's no outcome, I'm shown every combination of rows and what it breaks.
4. No row is picked silently. Only my preference chooses, and if it ties, nothing is chosen.
5. The map calls an input's value a gap exactly when solving for that value finds no outcome.
6. No number is rounded or overflows, unless I ask for it to be rounded.
