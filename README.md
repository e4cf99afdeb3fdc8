# numprep
A Stet package that learns how to fill, clip and reshape numeric features from training data, and then applies the same frozen recipe to new data.

Add it to your program with `stet add PATH/TO/THIS/FOLDER local/numprep`.

```stet
import local/numprep { Column, Recipe, Study }

fn main() {
  ages = [20.0, 999.0, 30.0, 40.0, 999.0, 50.0, 60.0, 999.0]
  var study = Study.new([Column { name: "age", values: ages }])
  for suspect in study.suspects() { Console.print("{suspect}") }

  study.approve("age", 999.0)  // Until you say so, 999 is just a large age.
  saved = study.fit().to_json()

  recipe = Recipe.from_json(saved)
  new_ages = [25.0, 999.0, F64.nan(), 130.0]
  batch = recipe.apply([Column { name: "age", values: new_ages }])
  for warning in batch.warnings { Log.line("{warning}") }
  for name, cleaned in batch.columns {
    Console.print("{name}: {cleaned.values}")
    Console.print("filled {cleaned.filled.rows()}, clipped {cleaned.clipped.rows()}")
  }
}
```
```text
age: 999, in 3 rows, is set apart from the other values
age: [25, 40, 40, 60]
filled [1, 2], clipped [3]
```

demo/main.stet is a longer example, with skewed features and drift: `stet build demo/main.stet -o tmp/demo && tmp/demo`.

## Calls
| Call | What it does |
|-|-|
| `Study.new(columns)` | Examines training data, and keeps each column's different values, with how often they occur. |
| `study.suspects()` | Lists the likely missing codes that you haven't approved, each with a count and a reason. |
| `study.approve(feature, code)` | Treats a code as missing in that feature, whether or not it was suspected. |
| `study.fit(clip_share = 0.01)` | Makes a recipe. You can read what it chose in `recipe.features`. |
| `recipe.apply(columns, tolerance = 0.2)` | Returns each column's clean values and two masks, and any drift warnings. |
| `recipe.apply_into(column, edit out, tolerance = 0.2)` | Cleans one column into your own buffer, which has to be the same length. |
| `recipe.to_json()`, `Recipe.from_json(text)` | Save and load a recipe. |

A mask has `has(row)`, `count()` and `rows()`, and its packed bits are in `words`. A table is refused with a `Problem` if its columns are repeated, uneven, absent or unknown, or if one has nothing to learn from.

## What a recipe does
1. **Fills** each NaN and approved code with the training median.
2. **Clips** other values to limits that cut off at most `clip_share` of the training values at each end.
3. **Transforms** a feature whose skew is still over 0.5, by the gentlest of these curves that does nearly as well as the best. If none helps, the values are left as they are.

| Long tail | Gentle | Stronger, as the learned shift gets smaller |
|-|-|-|
| High | `sqrt(x - low)` | `ln(x - low + shift)` |
| Low | `-sqrt(high - x)` | `-ln(high - x + shift)` |

It **warns of drift** in three shares: values that are missing, values that are clipped, and values below each of five training quantiles. A change has to be too large for chance, and larger than `tolerance`, which is Cohen's h. The default is about a move from 50% to 60%, or from 2% to 6%.

## Speed
One pass of vector code does all of that. Large tables are studied and cleaned on all cores, and the answers are the same on any number of them. `STET_CORES` sets a limit.

These times are for a table of 100 mixed features, on four cores of a busy Xeon with AVX-512. To time your own: `stet build bench/load.stet -o tmp/load && tmp/load`.

| Job | Time |
|-|-|
| Examine, list suspects, approve, fit, save and load, from 1,000,000 rows | 0.24 s |
| The same from 5,000 rows | 1.7 ms |
| Apply to 1,000,000 rows | 63 ms |
| Apply to 100 rows | 40 µs |

A Study takes about 8 bytes for each value that occurs once in its column, and 24 for one that repeats, however often. So flags, ages and counts take almost nothing, unless a column has both 0.0 and -0.0, which makes it slower to study too. `apply` returns a whole new table, so to save memory, use `apply_into` with one buffer.

bench/main.stet times the vector code against the plain version. On one core it takes 1.4 to 2.2 ns a value, against 7 to 12 ns.

## What's proved, and what's tested
These are proved of the plain version (plain.stet), for every recipe and every float, rounding included:
- Two valid values never come out in reverse order, though they may come out equal.
- Every value comes out finite.
- A value that filling or clipping changed is marked, and one that's marked as clipped was changed.

These are proved too:
- A new study has no approved codes, an approval adds only that code to that feature, and each feature of a fitted recipe has exactly its approved codes.
- A saved recipe always loads, and is identical to the original.

The compiler sees to it that applying a recipe can't change it. That a recipe's limits, fill value and transform fit together is checked at run time, whenever one is made or loaded.

These are only tested:
- The vector code, which is what `apply` runs, gives the plain version's values and masks, bit for bit. It's also compared with an independent model on a million rows of each transform.
- Learning gives the same suspects and recipes, bit for bit, as a plain version that sorts every value and works out every skew exactly (tests/plain_learning.tests).
- The quick test that rules out drift hides no warning.
- Columns are matched to features by name.
- The package's own logarithm is accurate to about 1e-15.
- The choices of suspects, fill values, limits and transforms, and the drift warnings, are sensible.
