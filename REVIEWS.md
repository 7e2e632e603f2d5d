# Reviews

## 2027-01-08, after the ticket on `abs`
**No bug found.**

### What I tried
All of it went through programs that import the package, and most against a model in exact arithmetic.
- 155,000 random layouts, with 1 to 5 and 7 indexes, `abs`, `<`, steps, and numbers at the ends of 32 and 64 bits. I compared sizes, entries, tuples, runs, blocks and refusals, and carried the smaller arrays into other bounds. Nothing differed or panicked.
- 400,000 lines, most of them damaged on purpose, with indexes called `abs`, `mod`, `max` and `min`. The 46,155 that were accepted mean what arithmetic says, and no refusal called `abs` an unknown index. The 26,283 that were accepted before the ticket give the same layouts now.
- 12,000 layouts that are bands or nearly so, some at the edges of seven eighths and of 65,536 rows. Each has the entries that README.md says, passes at that limit, and is refused at one less.
- `with_layout` on several cores, with texts, lists, shared values, Bools, bytes, optionals, empty records and a fill of -0.0. Also empty arrays, edits in place, a visitor that fails, and bad records.
- README.md's two programs, a release of a program that imports the package, and tables of up to 20 million entries. No layout took more than 1.3 s to build.

### For the owner to decide
README.md or NOTES.md names each of these gaps, and I saw each one.
1. **An `abs` that widens a range is refused,** though the ticket allows either sign. That includes `0 <= k <= abs(l)` after `0 <= l <= 3`, where l is never negative. The message says why. This is the open question in NOTES.md.
2. **`with_layout` ignores names, without warning.** Carry an array from `0 <= n <= 2`, `0 <= l <= 2` into the same two lines in the other order, and the value for n = 1, l = 2 ends up at l = 1, n = 2. NOTES.md has this as settled, and it's the one way that I found to get misplaced data.
3. **Running out of memory stops the program, and the limit doesn't prevent it.** `0 <= i <= 100000`, `0 <= c <= 2`, `max(i - 0, i - 1, …, i - 399) <= j <= i + 2` has only 200,003 entries, but takes 1.4 GB to build. `Array.filled` on a layout of 5 × 10^15 tuples stops the program too. Both matter if bounds come from outside.
4. **Some regular shapes aren't a band.** After `0 <= i <= 1000000000`, `i - 2 <= j <= i + 2` is accepted, but each of these is over the default limit, and is refused:
   - the same band, followed by a component `0 <= c <= 2`
   - two bands, as in `i - k <= j <= i + k` with `0 <= k <= 1` first
   - a checkerboard, `0 <= j <= 9, j = i mod 2`

### Small things that I don't count as bugs
Each is a refusal that the caller can catch, with a message that could be better.
- `9223372036854775807 - 5 < i <= 9223372036854775807` is refused with "a number doesn't fit in an Int", though every number and sum in it fits. With `-5 + 9223372036854775807` on the left it has its 5 tuples.
- `0 <= k <= min(l, 3) - abs(m)` is refused with "`3) - abs(m` isn't a sum…", and `abs(max(l, m)) <= k <= l` with "`max` isn't an earlier index". Neither says that a `min` or a `max` has to be a whole side.

## 2027-01-08, a second look, where the first didn't
**No wrong answer, lost data or panic.** I found one small bug: README.md promises too little memory for the default limit.

### What I tried
All of it went through programs that import the package.
- 49,000 random pairs of layouts with 6, 8, 12, 17 and 33 indexes, given as records, against a plain listing. I compared offsets, tuples, runs, blocks, near misses, edits and carries.
- 3,700 more pairs with one long index, and 1 to 4 or 6 indexes, with bands and changing steps. In 1,600 of them the carry was large enough to use several cores.
- `with_layout` from several tasks at once, inside a parallel loop, in a canceled task, and after it was stopped part way. Also back and forth into the same variable, and from Python threads through a wrapper.
- A release of a caller with 6 indexes, arrays of arrays, and lists that are edited in place.
- Text as people paste it, such as `≤`, `−`, `1,000`, `1e3`, `(mod 2)`, tabs, CR LF and a byte order mark. Each line was read rightly or refused.
- Time and memory, changing one number at a time: 6j and 9j symbols, couplings of two and three modes, large multiples and steps, and layouts that are nearly all empty rows. No layout took more than 11 s to build or refuse.

### Bug
**With four indexes or more, the default limit can take far more memory than README.md says.** "The limit on the tables" says that 25,000,000 entries take "about 1 to 3.5 GB at the peak, with two bounds for each index", and that a refusal can take about as much. It only warns of more for very many bounds. Each of these has just two for each index, and passes no limit:

| Lines | Result | Peak |
|-|-|-|
| `0 <= i < 12000000`, `0 <= c <= 2`, `i - 2 <= j <= i + 2` | 24,000,001 entries | 3.3 GB, as promised |
| The same, and then `0 <= d <= 2` | 24,000,002 entries | 4.7 GB |
| The same, with five such lines in all after j | 24,000,006 entries | 7.8 GB |
| With nine such lines, and `i < 12499000` | 24,998,010 entries | 11.3 GB |
| `0 <= a <= 3500`, `-a <= p <= a`, `0 <= b <= 3500`, `-b <= q <= b`, `0 <= c <= 3500`, `-c <= r <= c`, `0 <= s <= a + b`, `p + q + r <= t <= s + c` | `tables_too_large` | 6.6 GB |

Ordinary bounds reach this. The ticket's case 3, with 3500 in place of 60, takes 5.4 GB before it's refused. With 5000 it's refused in 5 MB.

The right answer is a peak of about 3.5 GB, or else a figure in README.md that holds for these. The owner asked for that figure so that a slip in the bounds wouldn't end a long job, and README.md tells the reader to choose a limit by it. Given 5 GiB by `tasks.isolated`, the first row was built, while the third and the last ran out of memory and gave no `LayoutError`.

It's small because "Speed and memory" does give the cost for each later bound, and the owner has settled that the limit doesn't count bounds. The first review's item 3 needed 400 bounds on a line.

### For the owner to decide
README.md names this gap, and the first review didn't list it.
- **Values that lead to no tuple count toward the limit.** `0 <= l <= 100000000`, `0 <= m <= 10 - l` has 66 tuples, and is refused as too large. With `l <= 20000000` it's accepted, and takes 480 MB. That matters to someone who writes a large number to mean "no upper bound".
