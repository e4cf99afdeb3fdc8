# Reviews

## 2027-01-08, of a186899
I called the built package from another project, and changed no code.
- Both of README.md's examples print what it says.
- 6,000 random columns went through fitting, saving, loading, cleaning, turning back and single precision, and were checked in Python. They had ties, both zeros, NaNs, infinities, codes, and sizes from 5e-324 to 1.8e308, under every scaling. The fill values, masks, means, deviations, round trips and rounding were right, and nothing panicked.
- Sorted, tied and subnormal columns of 20 million rows each took under a second to learn. Both matrices matched `apply` from 1 feature of 4 million rows to 200,000 features of 30, on one core and on four.
- Odd names survive saving. A saved recipe is refused if it's cut short, doubled, or has a repeated or misspelled key.
- I tried the edges of the rules for suspects and drift, and the gaps that README.md and NOTES.md name.

### Bugs, worst first
**1. One far row can make the transform erase a feature, with no mark or warning.**
- Input: train on 9,950 zeros, the amounts 1 to 49 once each, and one row of -3.4028234663852886e38, which is a raster file's "no data". Fit with the defaults, and clean 0, 1, 25 and 49.
- Right: four different values. README.md says that values are left as they are if no curve helps, and that a mostly zero feature keeps its amounts. With 3,950 zeros in place of 9,950, the four stay apart and turn back to themselves.
- Seen: the transform is `root`, and all four come out as 1.844674352395373e19, unmarked. They all turn back to 49. One row is too few for a suspect, so nothing tells the user. The same happens with -1e20 as the far row, and with standard scaling.
- It needn't be mostly zero. With `clip_share: 0.0`, train on `(i % 100)^2` for i below 10,000, and one row of -1e20. Then 0, 100 and 9801 all come out as 1e10. A high row does it too: with `100 - (i % 100)^2 / 100` and one 9.96921e36, the values 2, 50 and 100 all come out equal.

**2. Two strays or other codes can hide a code in a question with two answers.**
- Input: 500 ones, 450 twos, 30 rows of 999, one 995 and one 996. Or 500 ones, 450 twos, and ten each of 95 to 99.
- Right: 999 is a suspect in the first, and 97, 98 and 99 are in the second. NOTES.md says that a customary code is suspected if it's set apart, "alone or with up to five strays or other codes". They're suspected once the 995 or the 95s are taken out.
- Seen: no suspects, and high limits of 999 and 98, so the codes reach the model as answers. There are also none in 300 each of 1 to 3 with ten each of 994 to 999.

**3. A centered scale that skips a point has its real answers suspected.**
- Input: 100 rows each of -3, -1, 1 and 3. Or of -2, 0 and 2. Or of -3, -1, 0, 1, 2 and 3.
- Right: no suspects. NOTES.md says that a centered scale has none "even if some of its inner points never occur", and the rule for surveys doesn't fit, since over a fifth of the rows are negative.
- Seen: each negative value is listed, as in "-3, in 100 rows, is negative, and the other values aren't". Yet -3, -2, 0, 1, 2 and 3 has no suspects.

**4. A symmetric column whose values are neighboring floats is given a skew.** Few users will meet this.
- Input: 10 rows of 4e15, 200 of 4e15 + 1, and 10 of 4e15 + 2.
- Right: no transform, since the skew is exactly 0, and README.md only transforms a skew over 0.5.
- Seen: a mirrored logarithm, which leaves a skew of 1.49. Nanosecond times of 1.7e18, 256 apart, do the same.

### For the owner to decide
These break no written rule, but could hurt a user.
- **Sorting a saved recipe's keys silently reorders the matrix.** Train on b and then a, and pass the saved text through Python's `json.dump(…, sort_keys=True)`. It loads, and a row that was 0, 1 is now 1, 0. Only the names show it. Should the order be saved, or README.md warn of this?
- **Drift can't see a mostly zero feature's amounts shrink.** Train on 9,100 zeros and 100 to 999 once each. A batch in which every amount is 100 gets no warning, even at a tolerance of 0, since all five cuts are at 100. That's 9% of the rows, and README.md only warns of changes in under 1%.
- **A survey's negative codes can pass for a centered scale.** 100 each of 1 to 5, with 50 each of -4 and -5, has no suspects, though either code alone is one. NOTES.md's rule allows that, and mending bug 3 by its words would hide -5 alone too.
- **Cells past 3.4e38 become equal in single precision, unmarked.** With no scaling, 1e39, 2e39 and 3e39 all give 3.4028235e38. This is NOTES.md's open question.
- **The other named gaps are as README.md says.** With `clip_share: 0.0`, one 1e9 among 10,000 values from 0 to 99 gets no transform, so range puts the rest under 1e-7. A 6 beside answers of 1 to 5 isn't suspected. Missing values that rise from 0% to 0.9% get no warning. A high limit of 0.1 turns back from single precision marked as clipped.

README.md's "Saving" says that an older version ignores a scaling without an error. Built with today's toolchain, the version at 3da6c45 refuses such a recipe, which is safer.

## 2027-01-08, a second review, of f32732e
I looked where the first review didn't, again from another project, and changed no code. Its four bugs are still open, so these are numbered from 5.
- I worked out the true skew of 1,200 lifelike columns, before and after the transform. Builds with and without AVX-512 gave the same answers for all of them.
- For 2,000 more, what's learned didn't change when the rows or approvals were shuffled, or the codes were replaced by NaNs. Changing the unit or the sign changed the transform just as it should.
- 2,000 batches drawn like their training data got no drift warning, even at a tolerance of 0.
- 16 parallel jobs that shared a study and a recipe all got the same answers. Recipes with edited counts, cuts and codes were refused or ran without a panic.
- Nothing was slow: each step took under a second with 200,000 features in reverse order, 10 million piles, 1,000 approved codes, or values spread over 300 powers of ten.
- I tried about 40 layouts of codes, most of them modeled on surveys.

### Bugs, worst first
**5. The transform can make a mostly zero feature far more skewed, if its amounts have both signs.**
- Input: 99,790 zeros, the payments 1 to 200, and the ten refunds -50, -100 and so on to -500. Fit with the defaults, and clean the same column.
- Right: a skew no larger than the clipped column's, which is 5.4. SPEC.md asks for "a transform that reduces skew", and README.md says that the values are left as they are if none helps. It does warn that far values can escape the estimate when little is clipped, but not that the default share can leave a feature worse off.
- Seen: the transform is `root`, and the skew is -44.2. With refunds of -70 to -700, the long tail is the low one, yet it gets the same curve for a high tail, and the skew goes from -13.9 to -72.5.
- It's common in such columns. I drew 20 of 100,000 rows, with 0.5% lognormal amounts, two fifths of them negative. Eleven came out more skewed than they went in. With 2% amounts, one did.

**6. No code is suspected in a question that over 90% of the rows skipped.**
- Input: 100 rows each of the answers 1 to 5, 5,000 rows of 996 for "not asked", and 30 each of 997, 998 and 999. Or the same with 96 to 99. Or those answers with 2,500 rows each of 996 and 999.
- Right: 997, 998 and 999 are suspects, or in the other two, 97 to 99 and 999. NOTES.md says that a customary code is suspected if it's set apart, "alone or with up to five strays or other codes", and gives no limit on their rows. With 4,000 rows of 996, all three are listed. This isn't bug 2, since the real values outnumber the codes.
- Seen: no suspects. In the first, the fill value is 996, and range takes the answers 1 and 5 to 0 and 0.004, and 999 to 1, unmarked.

**7. One stray can hide a code from a scale that has 8 and 9 in it.** This widens bug 2, so mend them together.
- Input: 300 rows each of 8, 9 and 10, 30 rows of 999, and one 995. Or of 7 to 10, with a 996 too.
- Right: 999 is a suspect, by the same rule of NOTES.md, as it is if the answers are 2 to 4, or 3 to 6. README.md says that it takes as many strays as there are different real values to hide a code.
- Seen: no suspects, and a high limit of 999.

### For the owner to decide
These break no written rule, but could hurt a user.
- **One code makes a centered scale's real answers suspects.** With 100 each of -3 to 3 and 30 rows of 999, the suspects are -3, -2, -1 and 999. A caller who approves that list has every negative answer filled with 1. Approving 999 first clears the other three. Labels of -1 and 1 with a 999 list -1 too. README.md says that one code can hide another, but not that it can accuse a real value. Should it say to approve one at a time?
- **Drift can't see a feature's zeros become another small number.** Train on 7,000 zeros and 100 to 3,099 once each. A batch with 50 in place of every zero gets no warning, even at a tolerance of 0, though 70% of its rows changed. Nor does a flag whose zeros all become 0.9. And at the default tolerance, 200 new rows of 999 among the values 0 to 1,999 get none.
- **A fourth negative code hides them all.** With 100 each of 0 to 20, 30 each of -1, -2 and -3 are all suspected. Add 30 of -4 and none is, so listing them again can't help. Some surveys use -1 to -5 in every question. NOTES.md gives the limit of three, but README.md doesn't.
- **Small negative answers hide even -999.** 100 each of -5 to -1, with 30 rows of -999, has no suspects and a low limit of -999. That's NOTES.md's rule for a column of nothing but customary codes.
- **One rounding residue changes a mostly zero feature's curve.** Train on 900 zeros and the squares of 1 to 100, and range takes 1 to 0.04. Add one row of `0.1 + 0.2 - 0.3`, and it takes 1 to 0.34, so a third of the range goes on the first step.
- **Some shares clip one row fewer than they say.** A `clip_share` of 0.009 cuts 26 of 3,000 rows at each end, and 0.29 cuts 28 of 100, since those floats are a little under their decimals. That errs on the safe side.
