# numprep
numprep is a Stet package that gets columns of numbers ready for a model. From your training data it learns a *recipe*, which says how to fill each column's missing values, clip its outliers and reduce its skew. You can save the recipe, and it then cleans all new data in just the same way. It tells you which values it filled or clipped, and warns you when new data has drifted away from the training data.

Start with the example below. Before you rely on the package, read its [limitations](#limitations), and [what's proved and what's only tested](#whats-proved-and-whats-only-tested).

## Learning a recipe and applying it
If you don't have a Stet project yet, make one with `stet new DIR tool empty`. In its folder, add the package with `stet add PATH/TO/THIS/FOLDER local/numprep`. Then save this as main.stet, and run it with `stet run main.stet`.

```stet
import local/numprep { Column, Recipe, Study }

fn main() {
  ages = [20.0, 999.0, 30.0, 40.0, 999.0, 50.0, 60.0, 999.0]
  var study = Study.new([Column { name: "age", values: ages }])
  for suspect in study.suspects() { Console.print("{suspect}") }

  study.approve("age", 999.0)  // Until you say so, 999 is just a large age.
  saved = study.fit().to_json()

  recipe = Recipe.from_json(saved)
  new_ages = [25.0, 999.0, F64.nan(), 130.0]
  batch = recipe.apply([Column { name: "age", values: new_ages }])
  for warning in batch.warnings { Log.line("{warning}") }
  for name, cleaned in batch.columns {
    Console.print("{name}: {cleaned.values}")
    Console.print("filled {cleaned.filled.rows()}, clipped {cleaned.clipped.rows()}")
  }
}
```
```text
age: 999, in 3 rows, is set apart from the other values
age: [25, 40, 40, 60]
filled [1, 2], clipped [3]
```

The study suspects that 999 is a code for "missing", and the program approves it. So the recipe fills the new 999 and the NaN with the median age, which is 40. It clips 130 to 60, and its two *masks* list the rows that it changed, counting from 0.

There's a longer example, with skewed features and drift, which you can run in this folder with `stet run demo/main.stet`.

## From training columns to predictions
Most models want one matrix of scaled numbers. This example makes one, and then turns the model's predictions back into prices.

```stet
import local/numprep { Column, Recipe, Study }
import math

// Stands in for your model: it predicts the target of the nearest training row.
fn nearest(inputs: [F64], targets: [F64], row: [F64]) -> F64 {
  distances =
    inputs.chunks(row.size).map(seen => math.sum_of_pairs(seen, row, (a, b) => (a - b).powi(2)))
  targets[distances.find_min_by(distance => distance) else panic("no training rows")]
}

fn main() {
  ages = [5.0, 999.0, 30.0, 12.0, 50.0, 41.0]
  areas = [120.0, 80.0, 60.0, 200.0, 75.0, 140.0]
  prices = [410.0, 250.0, 180.0, 900.0, 200.0, 380.0]
  houses = [Column { name: "age", values: ages }, Column { name: "area", values: areas }]
  sales = [Column { name: "price", values: prices }]

  // The features get one recipe, and the target another.
  var study = Study.new(houses)
  study.approve("age", 999.0)
  saved = study.fit(scaling: :standard, indicators: true).to_json()
  saved_target = Study.new(sales).fit(scaling: :range).to_json()

  (recipe, target) = (Recipe.from_json(saved), Recipe.from_json(saved_target))
  inputs = recipe.matrix(houses)
  targets = target.matrix(sales)

  (new_ages, new_areas) = ([F64.nan(), 10.0], [85.0, 180.0])
  new = recipe.matrix([
    Column { name: "age", values: new_ages },
    Column { name: "area", values: new_areas },
  ])
  Console.print("{new.rows} rows of {new.names}")

  predicted =
    new.values.chunks(new.names.size).map(row => nearest(inputs.values, targets.values, row))
  back = target.turn_back("price", predicted)
  Console.print("{predicted.map(x => x.to_fixed(2))} are {back.values.map(x => x.to_fixed(0))}")
}
```
```text
2 rows of ["age", "area", "age_missing"]
["0.40", "1.00"] are ["250", "900"]
```

## Calls
| Call | What it does |
|-|-|
| `Study.new(columns)` | Examines training data, and keeps each column's different values, with how often they occur. |
| `study.suspects()` | Lists the likely missing codes that you haven't approved, each with a count and a reason. These are guesses: a real value can be listed, and a code can be missed. |
| `study.approve(feature, code)` | Treats a code as missing in that feature, whether or not it was suspected. |
| `study.fit(clip_share = 0.01, scaling = :unscaled, indicators = false)` | Makes a recipe. You can read what it chose in `recipe.features`. |
| `recipe.apply(columns, tolerance = 0.2)` | Returns each column's clean values and two masks, and any drift warnings. |
| `recipe.apply_into(column, edit out, tolerance = 0.2)` | Cleans one column into your own buffer, which has to be the same length. |
| `recipe.matrix(columns, tolerance = 0.2)` | Cleans a table into one flat array, `values`, row after row. It also has `rows`, the column `names`, each feature's two `masks` and the `warnings`. |
| `recipe.matrix_f32(columns, tolerance = 0.2)` | Gives the same matrix in single precision, as a `MatrixF32`, whose `values` are F32s. |
| `recipe.matrix_names()` | Lists the matrix's columns. |
| `recipe.turn_back(feature, predictions)` | Returns predictions in the feature's own units, and two masks. |
| `recipe.to_json()`, `Recipe.from_json(text)` | Save and load a recipe. |

A mask has `has(row)`, `count()` and `rows()`, and its packed bits are in `words`. A table is refused with a `Problem` if its columns are repeated, uneven, absent or unknown, if one has nothing to learn from, or if one has an indicator's name.

A column's *usable* values are the finite ones that aren't approved codes. Suspects and recipes both come from those.

## Which codes are suspected
A *pile* is a value that's in at least three rows. A *customary code* is a number that often means "missing", such as 999, -1 or 65535, or one of those as single precision rounds it, such as 999.9000244140625 for 999.9. A suspect gives the number that's in the column, and an approval matches only that exact number.

There are three rules. By the *rule of contrast*, a pile is suspected if it stands out from the other values. That takes less evidence for a customary code.

A survey's small codes hardly stand out, so there's a *rule for surveys*. It's for a column whose usable values are all whole numbers from -9 to 9, and whose *answers* are its different values from 0 to 5.
- A pile of 7, 8 or 9 is suspected if the column has an answer and no 6.
- A negative pile is suspected if the column has exactly two answers, and under a fifth of its usable values are negative.

Strays and other codes can keep a pile from standing out. So by the *rule of a tenth*, a pile of a customary code is also suspected, as set apart, if both of these are true, ignoring signs:
- At most six different usable values, itself included, are over a tenth of its size.
- At least two piles are no more than a tenth of its size.

Rows don't otherwise matter to that rule, so it finds 999 in a question that nearly everyone skipped.

## What a recipe does
1. **Fills** each NaN and approved code with the training median. With an even number of usable values, that's the lower of the middle two.
2. **Clips** other values to limits that cut off at most `clip_share` of the usable values at each end. If one value is more than half of those, the share is of the others alone, and the limits are widened to take it in. So a mostly zero feature keeps its amounts. In any other column, if a large share would make the limits meet, they're the training minimum and maximum instead.
3. **Transforms** a feature whose skew is still over 0.5, by the gentlest of these curves that does nearly as well as the best. If none helps, the values are left as they are.
4. **Scales** every feature, if you chose a scaling.

| Long tail | Gentle | Stronger, as the learned shift gets smaller |
|-|-|-|
| High | `sqrt(x - low)` | `ln(x - low + shift)` |
| Low | `-sqrt(high - x)` | `-ln(high - x + shift)` |

| Scaling | What it does to the transformed values |
|-|-|
| `:unscaled` | Nothing. |
| `:standard` | Gives the whole training column, with its filled and clipped rows, mean 0 and deviation 1. The deviation is over n rows, not n - 1. |
| `:range` | Takes the low limit to exactly 0 and the high limit to exactly 1, in a straight line. |

A transform never leaves the clipped training values more skewed than they were, beyond rounding. And a few far rows, at either end or both, never make one merge the ordinary values. [How a transform is chosen](#how-a-transform-is-chosen) has the details.

With standard or range, a feature whose limits are equal comes out as 0. Codes, fill values, limits, masks and warnings are in the feature's own units under every scaling. A standard scale's saved `mean` and `deviation` aren't: they're of what range would give, so that they're accurate for numbers of any size.

## Drift warnings
A recipe warns of drift in three kinds of share: values that are missing, values that are clipped, and values below each of five training quantiles, which are its *cuts*. A feature gets at most one warning of each kind. A change has to be too large for chance, and larger than `tolerance`, which is Cohen's h. The default is about a move from 50% to 60%, or from 2% to 6%.

## The matrix
The features come first, in training order. If you fit with `indicators: true`, each feature that had a filled training row also gets an *indicator*, after all the features and in the same order. It's named like `age_missing`, holds 1 where the row was filled and 0 elsewhere, and is never scaled. Only the matrix has indicators.

`matrix_f32` works with any recipe, and rounds each of those cells to the nearest single-precision number, with a tie going to the even one. That's the last step, so your columns are still in double precision, and the masks and warnings don't change.

## Turning predictions back
`turn_back` undoes the scaling and the transform. A prediction past what a limit is cleaned to gives that limit, and is marked as clipped. A NaN gives the fill value, and is marked as filled. Codes mean nothing among predictions.

## Saving
Each feature is saved with its `position`, so a recipe loads with its columns in the same order, however a store orders its JSON keys.

A recipe that was saved without positions loads in its written order. One that was saved before there were scalings and indicators loads with neither.

Loading refuses a recipe that was edited so that it could reverse two values, or give a NaN or an infinity, or so that an indicator has a feature's name. It also refuses one whose order is in doubt: the positions have to count from 0, with none left out or repeated. So renumber them if you remove a feature by hand.

## Limitations
### Suspects are guesses
- An unapproved code can hide another, and can also make real answers suspects, as 999 does to the negative answers on a scale from -3 to 3. **So approve one code at a time, and list the suspects again.**
- A centered scale that skips a point, such as -3, -1, 1 and 3, can have its negative answers suspected. And the codes -4 and -5 beside answers of 1 to 5 pass for a centered scale, so neither is suspected.
- A fourth negative code can hide them all. Beside answers of 0 to 20, the codes -1 to -3 are suspected, but -1 to -4 aren't.
- A code that's just the next step of a scale can be missed, such as 6 beside answers of 1 to 5, or 8 beside 1 to 7. You have to approve that by hand.
- The rule of a tenth misses a code that has six other large values, as in a run from 993 to 999, or that isn't ten times two of the piles, such as 99 beside answers of 10 to 20. It never lists a code that isn't customary, such as 996. And it lists a real 99 if the only other values are, say, piles of 0 and 1.

### Clipping, transforms and scaling
- A `clip_share` such as 0.29 can clip one row fewer than its decimal says, since the float is a little under it. Of 100 different values, it clips 28 at each end.
- Skew is estimated from quantiles, which a few far values can escape, so the estimate may miss the best curve.
- Rounding residues among zeros, such as `0.1 + 0.2 - 0.3`, can sharpen a feature's logarithm. They can also make its real amounts pass for far rows, and so cost it its transform, as in a short column of computed balances with a few overpaid. **Round such a column first.**
- **A scaling alone can still merge the ordinary values,** with no mark or warning, if a limit is some 1e16 times as far away as they are apart. That happens when no curve pulls the far rows in, as in a short column that gets no transform, one with far rows at both ends, or one whose quantiles show no skew. So look at the limits in `recipe.features`, and approve such a value as a code.

### Drift can be missed
- Drift compares only five cuts. So it can miss a mostly zero feature's amounts changing within its limits, or its zeros becoming another small number, even with a `tolerance` of 0.
- A change in under 1% of the rows needs a lower `tolerance` than the default.

### Single precision loses detail
- Two different values may come out equal.
- A cell past about ±3.4e38 becomes the largest single-precision number, with its sign, and never an infinity. Its row isn't marked for that, so fit with a scaling if you have such values.
- A cleaned limit can round to just past itself. If you give that cell to `turn_back`, you get the limit, marked as clipped.

### Comparing and loading recipes
- `==` on two recipes ignores the order of their columns. To check that too, compare their `matrix_names()`.
- If a recipe was saved without positions, **load it and save it again before anything sorts its keys,** since nothing can tell afterward that they've moved.
- Load a recipe with a version of this package that's at least as new as the one that saved it.

## How a transform is chosen
A feature's quantiles propose a curve, which is then tried on all the clipped training values. If it doesn't reduce their true skew, or it merges two of them, the choice is made again by the true skew, and a curve with either fault is passed over. That second choice tries no shift over 1,000 times the ordinary values' distance from the curve's limit, since that would leave them barely apart.

The *ordinary values* are all but the *far rows*, which can have up to 100 different values, and be up to nine tenths of the rows that aren't the median. Values that only differ by rounding may still be merged: those whose gap is under a trillionth of the ordinary values' spread, or of their own distance from the median.

## Speed
One pass of vector code cleans a column. Large tables are studied and cleaned on all cores, and the answers are the same on any number of them. `STET_CORES` sets a limit.

These times are for a table of 100 mixed features, on four cores of a busy Xeon with AVX-512. To time your own: `stet build bench/load.stet -o tmp/load && tmp/load`.

| Job | Time |
|-|-|
| Examine, list suspects, approve, fit, save and load, from 1,000,000 rows | 0.24 s |
| The same from 5,000 rows | 1.7 ms |
| Apply to 1,000,000 rows | 63 ms |
| Apply to 100 rows | 40 µs |
| Learn standard scaling from 1,000,000 rows | 50 ms more |
| Apply with standard scaling to 1,000,000 rows | 85 ms |
| Make that a matrix, or one with 100 indicators too | 0.21 s, or 0.36 s |
| Make a matrix of one row | 25 µs |
| Make any of those matrices in single precision | The same, or a little less |
| Turn back 1,000,000 predictions of one feature | 23 ms |

Trying a curve on a million different values takes about 8 ms of one core. If the choice has to be made again, that takes up to about 0.1 s.

A Study takes about 8 bytes for each value that occurs once in its column, and 24 for one that repeats, however often. So flags, ages and counts take almost nothing, unless a column has both 0.0 and -0.0, which makes it slower to study too. `apply` returns a whole new table, so to save memory, use `apply_into` with one buffer. `matrix` takes little more than its own 8 bytes a cell, and `matrix_f32` than its own 4. That's 0.86 GB at the peak for a million rows of 100 features and their indicators. Each core also works on at least 64 rows in double precision, which shows in a table that's short and very wide.

bench/main.stet times the vector code against the plain version. On one core it takes 1.4 to 2.2 ns a value, against 7 to 12 ns.

## What's proved and what's only tested
In short, it's proved that a recipe is applied faithfully. For every recipe and every float, the masks mark just what was filled or clipped, no two valid values are reversed, and every value comes out finite. It's also proved that a code is only used once you approve it, that the fill value and the limits follow the rules above, and that a saved recipe loads as itself.

The package's judgment is only tested: which codes it suspects, which curve it chooses, and when drift is worth a warning. So are the accuracy of its arithmetic, and that different values stay different.

The rest of this section goes through each job. The proofs take the claims of Stet's own libraries as given, such as those of its sort, its Maps and its parallel loops. To check it all yourself, run `stet prove --thorough` and `stet test --thorough --scripts` in this folder.

### Applying a recipe
**These are proved** of `apply` and `apply_into` themselves, vector code and threads included.
- `apply` accepts a table exactly when it has each of the recipe's features once, in any order, no others, and columns of one length. `apply_into` accepts any column whose name it knows, and otherwise leaves your buffer alone. Neither panics, unless the buffer is the wrong length or memory runs out.
- Each column is cleaned by the feature that has its name, and the columns come back in training order. The values and masks are, bit for bit, those of the *plain version* (plain.stet), which cleans one value at a time. So a value is cleaned the same way in every batch.
- A row is marked as filled exactly when it's a NaN or one of the feature's codes, and it gets the fill value. It's marked as clipped exactly when it's any other value past a limit, and it gets that limit. So no row is in both masks, and an unmarked row is only transformed and scaled.
- Every value comes out finite. Two valid values of a feature never come out in reverse order, even in different batches, though they may come out equal.
- With standard or range, a feature whose limits are equal comes out as 0. Range takes the limits to exactly 0 and 1, if the transform keeps them apart.
- A warning names its own feature and gives the true shares, which differ. A feature gets at most one of each kind, and none if its counts are the training data's.

The compiler sees to it that applying a recipe can't change it.

**It's only tested** that a transform or a scaling follows its formula, since the plain version and the vector code share them. An independent model checks that on a million rows of each (test/large.stet), and another checks which changes get a warning (tests/plain_drift.tests). Tests also show that the package's own logarithm is accurate to about 1e-15, and its exponential to 1e-12. Which `Problem` a refused table gets, the wording of messages, and a mask's `count` are only tested too.

### The matrix and turning back
**These are proved** of every call that returns.
- `matrix` accepts exactly the tables that `apply` does, and gives the same masks and warnings. Its columns are `matrix_names()` for every batch. Each cell is that row's cleaned value, bit for bit, or 1 or 0 for whether it was filled.
- `matrix_f32` differs only in its cells, which are rounded by Stet's own conversion, or else are the largest single-precision number, with their sign. They're all finite, and never reverse two valid values.
- `turn_back` accepts exactly the recipe's features. It never reverses two predictions, and each comes back finite and within the limits.
- A prediction is marked as filled exactly when it's a NaN, and it gets the fill value. It's marked as clipped exactly when it's past what a limit is cleaned to, and it gets that limit. The limits turn back exactly, unless both are cleaned to one number, which gives the low limit.

**It's only tested** that these calls never panic, and that a matrix takes the memory that's given above. So is that single precision rounds to the nearest number, with a tie going to the even one, and that a fitted recipe turns a value back to within a billionth of the distance between the limits.

### Learning and saving
**These are proved** of every call that returns.
- `Study.new` accepts a table exactly when its columns have different names and one length. `fit` succeeds exactly when each column has a usable value, and no column has an indicator's name.
- The recipe has every column's feature, in order, with the scaling that was chosen. A feature has an indicator exactly when they were asked for and one of its training rows was filled.
- From training, through saving and loading, to cleaning, a number is filled exactly when it was approved for that feature. Each suspect isn't approved yet, and is in as many rows as it says, which is at least three.
- The fill value and the limits are those of steps 1 and 2 of [What a recipe does](#what-a-recipe-does), with the share rounded down to a whole row, and with 0.0 and -0.0 as one value. No more than `clip_share` of the usable values are past each limit. Values that equal a limit are kept, so ties can make it fewer.
- The chosen transform can't overflow between the limits, and drift is judged against the column's true counts.
- A recipe that `to_json` saved always loads, and is identical to the original, with its columns in the same order.

**Two things are checked as the code runs.** Every fit checks that its curve reduces the true skew and keeps the training values apart, though how it measures those is only tested. And whenever a recipe is made or loaded, it's checked that its limits, fill value, transform and scale fit together, and that no indicator has a feature's name.

**These are only tested.**
- Learning never panics, and a study takes about the memory that's given above.
- The suspects, transforms, means, deviations and drift cuts, and the sign of a zero fill value or limit, are those of a plain version that sorts every value and tries every curve (tests/plain_learning.tests).
- A fitted transform adds no skew and keeps the limits apart, and far rows don't make it merge the ordinary values.
- Standard scaling gives the training column mean 0 and deviation 1, to within 1e-9, and a scaling changes nothing else that's learned.
- A saved recipe loads the same with its keys in any order, or inside your own JSON, and is refused if its order is in doubt. One that an older version saved still loads.
