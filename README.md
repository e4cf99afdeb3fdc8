# numprep
A Stet package that learns how to fill, clip and reshape numeric features from training data, and then applies the same frozen recipe to new data.

Add it to your program with `stet add PATH/TO/THIS/FOLDER local/numprep`.

```stet
import local/numprep { Column, Recipe, Study }

fn main() {
  ages = [20.0, 999.0, 30.0, 40.0, 999.0, 50.0, 60.0, 999.0]
  var study = Study.new([Column { name: "age", values: ages }])
  for suspect in study.suspects() { Console.print("{suspect}") }

  study.approve("age", 999.0)  // Until you say so, 999 is just a large age.
  saved = study.fit().to_json()

  recipe = Recipe.from_json(saved)
  new_ages = [25.0, 999.0, F64.nan(), 130.0]
  batch = recipe.apply([Column { name: "age", values: new_ages }])
  for warning in batch.warnings { Log.line("{warning}") }
  for name, cleaned in batch.columns {
    Console.print("{name}: {cleaned.values}")
    Console.print("filled {cleaned.filled.rows()}, clipped {cleaned.clipped.rows()}")
  }
}
```
```text
age: 999, in 3 rows, is set apart from the other values
age: [25, 40, 40, 60]
filled [1, 2], clipped [3]
```

demo/main.stet is a longer example, with skewed features and drift: `stet build demo/main.stet -o tmp/demo && tmp/demo`.

## Calls
| Call | What it does |
|-|-|
| `Study.new(columns)` | Examines training data, and keeps each column's different values, with how often they occur. |
| `study.suspects()` | Lists the likely missing codes that you haven't approved, each with a count and a reason. These are guesses: a real value can be listed, and a code can be missed. |
| `study.approve(feature, code)` | Treats a code as missing in that feature, whether or not it was suspected. |
| `study.fit(clip_share = 0.01)` | Makes a recipe. You can read what it chose in `recipe.features`. |
| `recipe.apply(columns, tolerance = 0.2)` | Returns each column's clean values and two masks, and any drift warnings. |
| `recipe.apply_into(column, edit out, tolerance = 0.2)` | Cleans one column into your own buffer, which has to be the same length. |
| `recipe.to_json()`, `Recipe.from_json(text)` | Save and load a recipe. |

A mask has `has(row)`, `count()` and `rows()`, and its packed bits are in `words`. A table is refused with a `Problem` if its columns are repeated, uneven, absent or unknown, or if one has nothing to learn from.

A column's *usable* values are the finite ones that aren't approved codes. Suspects and recipes both come from those.

## Which codes are suspected
A pile of at least three rows is suspected if it stands out from the other values. That takes less evidence for a customary code, such as 999, -1 or 65535, or for one as single precision rounds it, such as 999.9000244140625 for 999.9. A suspect gives the number that's in the column, and an approval matches only that exact number. List the suspects again after you approve some, since one code can hide another.

A survey's small codes hardly stand out, so there's one more rule, for a column whose usable values are all whole numbers from -9 to 9. Its *answers* are its different values from 0 to 5.
- A pile of 7, 8 or 9 is suspected if the column has an answer and no 6.
- A negative pile is suspected if the column has exactly two answers, and under a fifth of its usable values are negative.

A code that's just the next step of a scale can be missed, such as 6 beside answers of 1 to 5, or 8 beside 1 to 7. You have to approve that by hand.

## What a recipe does
1. **Fills** each NaN and approved code with the training median.
2. **Clips** other values to limits that cut off at most `clip_share` of the usable values at each end. If one value is more than half of those, the share is of the others alone, and the limits are widened to take it in. So a mostly zero feature keeps its amounts.
3. **Transforms** a feature whose skew is still over 0.5, by the gentlest of these curves that does nearly as well as the best. If none helps, the values are left as they are. Skew is estimated from quantiles, so a few far values can escape the estimate when little is clipped.

| Long tail | Gentle | Stronger, as the learned shift gets smaller |
|-|-|-|
| High | `sqrt(x - low)` | `ln(x - low + shift)` |
| Low | `-sqrt(high - x)` | `-ln(high - x + shift)` |

It **warns of drift** in three shares: values that are missing, values that are clipped, and values below each of five training quantiles. A change has to be too large for chance, and larger than `tolerance`, which is Cohen's h. The default is about a move from 50% to 60%, or from 2% to 6%. A change in under 1% of the rows needs a lower `tolerance`.

## Speed
One pass of vector code does all of that. Large tables are studied and cleaned on all cores, and the answers are the same on any number of them. `STET_CORES` sets a limit.

These times are for a table of 100 mixed features, on four cores of a busy Xeon with AVX-512. To time your own: `stet build bench/load.stet -o tmp/load && tmp/load`.

| Job | Time |
|-|-|
| Examine, list suspects, approve, fit, save and load, from 1,000,000 rows | 0.24 s |
| The same from 5,000 rows | 1.7 ms |
| Apply to 1,000,000 rows | 63 ms |
| Apply to 100 rows | 40 µs |

A Study takes about 8 bytes for each value that occurs once in its column, and 24 for one that repeats, however often. So flags, ages and counts take almost nothing, unless a column has both 0.0 and -0.0, which makes it slower to study too. `apply` returns a whole new table, so to save memory, use `apply_into` with one buffer.

bench/main.stet times the vector code against the plain version. On one core it takes 1.4 to 2.2 ns a value, against 7 to 12 ns.

## What's proved, and what's tested
### Applying a recipe
These are proved of `apply` and `apply_into` themselves, vector code and threads included, for every recipe and every float. proved.stet states the main ones.
- `apply` accepts a table exactly when it has each of the recipe's features once, in any order, no others, and columns of one length. `apply_into` accepts any column whose name it knows, and otherwise leaves your buffer alone. Neither panics, unless the buffer is the wrong length or memory runs out.
- Each column is cleaned by the feature that has its name. Its values and masks are the plain version's (plain.stet), bit for bit, and the columns come back in training order.
- A row is marked as filled exactly when it's a NaN or one of the feature's codes, and it gets the fill value. It's marked as clipped exactly when it's any other value past a limit, and it gets that limit. So no row is in both masks, and an unmarked row is only transformed. A mask's `has` and `rows` read just those marks.
- A value is cleaned the same way in every batch, by either call.
- Two valid values of a feature never come out in reverse order, even in different batches, though they may come out equal.
- Every value comes out finite.
- A warning names its own feature and gives the true shares, which differ. A feature gets at most one of each kind, and none if its counts are the training data's. When a change is large enough for a warning is only tested.

That a transform follows its formula in the table above is only tested, since the plain version and the vector code share it.

### Learning
These are proved of the tuned code, whether it counts a column or sorts it. They cover the calls that return, so that learning never panics is only tested.
- `Study.new` accepts a table exactly when its columns have different names and one length. `fit` succeeds exactly when each column has a finite value that isn't approved, and the recipe then has every column's feature, in order.
- A new study has no approved codes, an approval adds only that code to that feature, and each feature of a fitted recipe has exactly its approved codes. So from training, through saving and loading, to cleaning, a number is filled exactly when it was approved for that feature.
- The fill value is the lower median of the column's usable values.
- If one value is more than half of them, the limits cut off `clip_share` of the others at each end, rounded down to a whole row, and are widened to take in that value. With no others, both are that value. 0.0 and -0.0 count as one value.
- In any other column, the limits cut off `clip_share` of all the usable values at each end, rounded down. If they would meet, they're the minimum and the maximum.
- Either way, no more than `clip_share` of the usable values are past each limit.
- The training counts that drift is judged against are the column's true counts.
- Each suspect isn't approved yet, and is in as many rows as it says, which is at least three. Which piles are suspected is only tested.
- However wrong an estimate of skew is, the chosen transform can't overflow between the limits. Which one is chosen is only tested.
- A saved recipe always loads, and is identical to the original.

### Checked in other ways
The compiler sees to it that applying a recipe can't change it. That a recipe's limits, fill value and transform fit together is checked at run time, whenever one is made or loaded. The proofs take the claims of Stet's own libraries as given, such as those of its sort, its Maps and its parallel loops.

These are only tested:
- The suspects, transforms and drift cuts, and the sign of a zero fill value or limit, are those of a plain version that sorts every value and works out every skew exactly (tests/plain_learning.tests).
- Each estimate of skew is within its error bound.
- The drift warnings are those of an independent model (tests/plain_drift.tests), and the quick test that rules out drift hides none. That's the one `tested claim`, since the prover can't follow how `ln` rounds.
- A customary code that's far from the real values is suspected, even with a few strays or other codes beside it, or after single precision has rounded it.
- A survey's small codes are suspected by the rule above.
- A study takes about the memory that's given above (test/memory.stet).
- Which `Problem` a refused table gets, the wording of messages, and a mask's `count`.
- The package's own logarithm is accurate to about 1e-15.
- The built package agrees with an independent model on a million rows of each transform (test/large.stet).
- The choices of suspects and transforms, and the drift warnings, are sensible.
