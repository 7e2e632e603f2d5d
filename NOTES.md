# Notes

## Open questions about the spec
- **May a range have several bounds on one side?** The spec only says "sums and multiples". The triangle rule `|a - b| <= s <= a + b`, and a cut such as `m <= min(l, 2)`, need more than one, so a range may have several and an index has to meet them all.
- **How do two sets of bounds line up when the data is carried over?** By position: the first index is the first index in both, whatever it's called. Both have the same number of indexes.
- **What does a newly allowed tuple hold?** A value that the caller gives. Values at tuples that are no longer allowed are dropped.
- **Should `max_table_entries` have a limit by default?** It has none, since the spec gives none. So bounds such as `0 <= a < 1000000000000` and `0 <= b <= a` stop the program for lack of memory. A default would refuse them, but also large layouts that fit, until the caller raised it.
- **Should `max_table_entries` count a band's rows, and should it bound the builder's memory?** It counts the rows though they take no memory, so a limit that lets a long band through also lets through tables that large. And it doesn't count bounds, each of which can add 32 bytes to an entry while the tables are built. The alternative is a limit in bytes, which would depend on how the tables are stored.

## Rules that must always hold
1. Every allowed tuple has a slot, and shares it with no other tuple.
2. There are no holes: every slot belongs to an allowed tuple, and the reverse lookup names that tuple.
3. A tuple outside the bounds is refused, and a refused write changes nothing.
4. The runs cover every slot once, in order, and each says truly which tuples it holds.
5. Changing the bounds keeps the value at every tuple that's allowed both before and after.
6. Bounds whose numbers are too large never wrap around into a wrong layout. They're refused, unless their tables use up the memory first.
7. A line of text allows just the indexes that make it true as arithmetic, or else it's refused.

## Other rules that a user would notice
- A range whose low end is above its high end is empty, and isn't an error. Its prefix gets no slots and no run, and a whole layout may have a size of 0.
- `block` and `run` return none for a prefix that no allowed tuple begins with, so they never return anything empty.
- `table_entries()`, and the limit on it, depend on the bounds alone, and not on how the tables are stored. Flat tables have at most 1,024 more entries for the earlier indexes than that count.
- A bound is added up from its constant, through its terms in the order of the indexes. If any of those sums doesn't fit in an Int, for any prefix that the earlier ranges allow, the bounds are refused.
- An index's name is an ASCII letter followed by letters, digits, `_` or `'`, and no two indexes share one.
- A multiple needs its `*`, so `2l` is refused.
