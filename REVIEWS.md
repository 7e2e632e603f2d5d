# Reviews

## 2027-01-08, after the ticket on `abs`
**No bug found.**

### What I tried
All of it went through programs that import the package, and most against a model in exact arithmetic.
- 155,000 random layouts, with 1 to 5 and 7 indexes, `abs`, `<`, steps, and numbers at the ends of 32 and 64 bits. I compared sizes, entries, tuples, runs, blocks and refusals, and carried the smaller arrays into other bounds. Nothing differed or panicked.
- 400,000 lines, most of them damaged on purpose, with indexes called `abs`, `mod`, `max` and `min`. The 46,155 that were accepted mean what arithmetic says, and no refusal called `abs` an unknown index. The 26,283 that were accepted before the ticket give the same layouts now.
- 12,000 layouts that are bands or nearly so, some at the edges of seven eighths and of 65,536 rows. Each has the entries that README.md says, passes at that limit, and is refused at one less.
- `with_layout` on several cores, with texts, lists, shared values, Bools, bytes, optionals, empty records and a fill of -0.0. Also empty arrays, edits in place, a visitor that fails, and bad records.
- README.md's two programs, a release of a program that imports the package, and tables of up to 20 million entries. No layout took more than 1.3 s to build.

### For the owner to decide
README.md or NOTES.md names each of these gaps, and I saw each one.
1. **An `abs` that widens a range is refused,** though the ticket allows either sign. That includes `0 <= k <= abs(l)` after `0 <= l <= 3`, where l is never negative. The message says why. This is the open question in NOTES.md.
2. **`with_layout` ignores names, without warning.** Carry an array from `0 <= n <= 2`, `0 <= l <= 2` into the same two lines in the other order, and the value for n = 1, l = 2 ends up at l = 1, n = 2. NOTES.md has this as settled, and it's the one way that I found to get misplaced data.
3. **Running out of memory stops the program, and the limit doesn't prevent it.** `0 <= i <= 100000`, `0 <= c <= 2`, `max(i - 0, i - 1, …, i - 399) <= j <= i + 2` has only 200,003 entries, but takes 1.4 GB to build. `Array.filled` on a layout of 5 × 10^15 tuples stops the program too. Both matter if bounds come from outside.
4. **Some regular shapes aren't a band.** After `0 <= i <= 1000000000`, `i - 2 <= j <= i + 2` is accepted, but each of these is over the default limit, and is refused:
   - the same band, followed by a component `0 <= c <= 2`
   - two bands, as in `i - k <= j <= i + k` with `0 <= k <= 1` first
   - a checkerboard, `0 <= j <= 9, j = i mod 2`

### Small things that I don't count as bugs
Each is a refusal that the caller can catch, with a message that could be better.
- `9223372036854775807 - 5 < i <= 9223372036854775807` is refused with "a number doesn't fit in an Int", though every number and sum in it fits. With `-5 + 9223372036854775807` on the left it has its 5 tuples.
- `0 <= k <= min(l, 3) - abs(m)` is refused with "`3) - abs(m` isn't a sum…", and `abs(max(l, m)) <= k <= l` with "`max` isn't an earlier index". Neither says that a `min` or a `max` has to be a whole side.
