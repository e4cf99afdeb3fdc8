# Notes

## Open questions
- The spec speaks of notebook users, but asks for a package. This is a package for Stet programs, with no Python binding. Is one wanted?
- The spec doesn't say what an infinity is. Here it's a value that's out of range, so it's clipped. Should it be filled, as a NaN is?

## Rules that always hold
1. Applying my recipe never changes it, so a value is cleaned the same way in every batch.
2. A suspected missing code is an ordinary number until I approve it, for that feature.
3. Every value that was filled or clipped is marked, and no other is. The masks are exactly the plain version's.
4. If one valid value is smaller than another, it never comes out larger.
5. My model never gets a NaN or an infinity.
6. A recipe that I save and load is the same recipe.
