# Notes

## Open questions about the spec
None.

## Rules that must always hold
1. Every allowed tuple has a slot of its own, and there are no holes: every slot belongs to an allowed tuple, which the reverse lookup names. An index takes just the values in its range that meet its condition, so a skipped value never has a slot, and is never taken for its neighbor.
2. A tuple outside the bounds is refused, and a refused write changes nothing.
3. The runs cover every slot once, in order, and each says truly which tuples it holds.
4. Changing the bounds keeps the value at every tuple that's allowed both before and after, whatever their steps.
5. Bounds whose numbers are too large are refused, in a way that the caller can catch. They never wrap around into a wrong layout.
6. A line of text allows just the indexes that make it true as arithmetic, or else it's refused, for a reason that's true of it. With `abs`, it gives the same layout as the same bounds spelled out by hand, with no more table entries. If it's read with `<=`, it's read with `<` too, on either side, unless a bound's constant no longer fits in an Int once it's moved in by one.
7. Bounds that are otherwise valid are accepted exactly when their `table_entries()` is within the limit, and a band's length never counts against it.
8. Building or refusing bounds never takes more memory than README.md's rule gives.
9. The package can be added to a new project as README.md says, with an exit status of 0 and nothing reported as not proved. That project's own claims can rest on the package's.

## Other rules that a user would notice
- `table_entries()`, and the limit on it, are the same for flat tables as for general ones. Flat tables have at most 1,024 more entries for the earlier indexes than that count, and up to 65,536 more again for a band's rows.
- If the last index has a step, a band's limit of 2^63 on how far it moves is counted in steps from the condition's sum.
- A single row is never a band, so a rectangular layout has one entry for each index.
- Rows are numbered by an Int, so bounds with 2^63 rows or more, counting a band's and the empty ones, are too large whatever the limit. They fail with `too_many_tuples` or `tables_too_large`.
- Bounds that are too large in several ways, such as in a sum and in their tables, may fail with the error for any of them.
- A bound, or a condition's sum, is added up from its constant, through its terms in the order of the indexes. If any of those sums doesn't fit in an Int, for any prefix that the earlier ranges and conditions allow, the bounds are refused with `bound_overflows`. That holds for a step of 1 too.
- An index's name is an ASCII letter followed by letters, digits, `_` or `'`, and no two indexes share one.
- A multiple needs its `*`, so `2l` is refused.
- `mod` isn't reserved. In a condition it's the keyword where it follows a whole sum, and it needs a space on each side.
- A step is one number that fits in an Int, so `mod 2*3` is refused.
- An `abs` also counts as a constant, and so may have either sign, if its indexes cancel, as in `m <= abs(l - l)`, or if its multiple is 0. An `abs` that's a constant still counts as the bound's one `abs`, and can't be multiplied by an index.
- `abs` is the function where a `(` follows it, with or without spaces, and otherwise it's an index. If there's no such index, the message says how to write the function.
- `max` or `min` is a call where a `(` follows it, with or without spaces. A call that isn't the whole of its proper side is refused with `misplaced_max_or_min`, even in place of the index's name or a step. What follows a comma is still part of the right side, unless it has an `=` or the word `mod`.
- A sum is read from left to right. Each term's number, with its signs, has to fit in an Int, and so do the constant and the multiples so far, or the line is refused with `number_too_large`. That goes for the sum in an `abs`, the rest of its bound, and the bounds that they're spelled out as. The rule for `bound_overflows` applies to the spelled-out bounds.
- With a `<`, the constant so far may fit either as it's written or moved in by one. The finished bound's has to fit once it's moved in.
