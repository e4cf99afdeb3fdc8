# Notes

## Rules that always hold
These hold under every scaling, and in both precisions.
1. Applying my recipe never changes it, so a value is cleaned the same way in every batch.
2. A suspected missing code is an ordinary number until I approve it, for that feature.
3. Every value that was filled or clipped is marked, and no other is. The masks are exactly the plain version's.
4. If one valid value is smaller than another, it never comes out larger.
5. My model never gets a NaN or an infinity.
6. A recipe that I save and load is the same recipe, with its columns in the same order, however its JSON keys are ordered.
7. The limits never cut off more than `clip_share` of a feature's usable training values at either end.
8. A recipe's matrix has the same columns in the same order for every batch, and each cell is exactly that row's cleaned value or its filled mark. Single precision has the same columns, masks and warnings, and takes each cell to the nearest finite number, with a tie going to the even one.
9. Turning predictions back never reverses two of them, and always gives a value within the feature's limits, so never a NaN or an infinity.
10. A few far training rows, at either end or both, never make a transform merge the ordinary values. A scaling alone still can.
11. A transform never leaves my clipped training values more skewed than they were, beyond rounding.

## Other rules
These are the ones that neither SPEC.md nor README.md gives.

### Suspects
- A pile gets its reason from the first rule that suspects it: the rule of contrast, then the rule for surveys, and then the rule of a tenth. The rule of contrast doesn't apply to a centered scale. In a column that has nothing but customary codes, only the rule of a tenth applies, so 8, 9 and 999 have one suspect, and 9 and 999 have none.
- By the *rule of contrast*, a customary code is suspected if it's set apart from the other values, or if it's a spike among them. A negative one is also suspected among up to three negative values, if those are all customary codes or strays of a row or two. Any other number has to be both a spike and far from the rest, in a column with at least ten different values that aren't customary codes.
- A *centered scale* has only whole numbers and is centered on zero, from -1..1 up to -5..5. From -2..2 up, it has to have the point just above its lowest, such as -2 in -3..3, but other inner points may be absent.
- The rules look only at usable values. So an unapproved 999 turns off the rule for surveys, and once 6 is approved, the column has no 6.
- Single precision rounds some customary codes to round numbers, such as 999999.99 to a million. So 1e6, 1e7, 1e8, 1e9 and 1e10 are customary too, in any column.

### Learning and cleaning
- An infinity is clipped, unless it's approved as a code.
- Skew is estimated from 4,096 evenly spaced quantiles of a longer column. If the estimate picks no curve, the true skew isn't looked at.
- A curve only counts as reducing the true skew if it takes off more than a billionth of it.

### Drift
- Each batch is judged for drift by itself, so a batch of a few rows seldom gets a warning.
- A fall in a share is reported as well as a rise.
- A warning's percentages have one decimal place, or more if it takes more to tell them apart.

### The matrix
- An indicator's name only clashes with a training column's if that indicator is made. So `a` and `a_missing` can be fitted with indicators if no row of `a` was filled.
- A table that has both a clashing name and a column with nothing to learn from is refused for the second.
- An indicator isn't a feature, so turning back refuses its name.
- A cell that's too small for single precision becomes a zero with its sign.

### Loaded recipes
- The codes in a loaded recipe count as approved.
- Scaling follows a recipe's limits, so editing a limit by hand moves the scaled values too. If an edit makes the transform take both limits to one number, the feature is scaled to 0, and a prediction of exactly 0 turns back to the low limit.
