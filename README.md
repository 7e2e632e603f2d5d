# ragged

A Stet package for arrays whose inner index ranges depend on the outer indexes, such as the Earth's modes of vibration, where the order m runs from -l to l. It stores them with no holes, and converts between tuples and offsets through small counting tables.

Add it to your project with `stet add PATH/TO/ragged local/ragged`, and then:

```stet
import local/ragged { Array, Layout }

fn main() {
  modes = Layout.parse(["0 <= n <= 3", "0 <= l <= 20", "-l <= m <= l"])
  Console.print("{modes.size}")  // 1764
  if modes.offset([1, 2, -1]) is some(offset) { Console.print("{offset}") }  // 446
  if modes.tuple(446) is some(tuple) { Console.print("{tuple}") }  // [1, 2, -1]

  var amplitudes = Array.filled(modes, 0.0)
  amplitudes.set([1, 2, -1], 0.5)  // This would fail for [1, 2, 3].

  // A run is a plain slice, along the last index.
  amplitudes.edit_runs(([_, l, _], edit values) => {
    for edit value in values { value *= F64(2 * l + 1) }
  })

  // Carry the data into bounds with more degrees and fewer orders. New tuples get 0.
  bounds = Layout.parse(["0 <= n <= 3", "0 <= l <= 40", "max(-l, -1) <= m <= min(l, 1)"])
  narrow = amplitudes.with_layout(bounds, 0.0)
  if narrow.get([1, 2, -1]) is some(value) { Console.print("{value}") }  // 2.5
}
```

demo/main.stet is a longer program to start from.

## Bounds
Write a line for each index, outermost first, as `low <= name <= high`. Either `<=` may be `<`. A bound is a sum of whole numbers and multiples of earlier indexes, such as `2*l - n + 1`, with no division, and no parentheses but those of an `abs`. For several bounds at once, write `max(…)` on the left or `min(…)` on the right, as in `max(-l, -1) <= m <= min(l, 1)`. Each has to be the whole of its side, so write `min(l + 1, 3)` and not `min(l, 2) + 1`. An index may still be called `max` or `min`. To use a number of your own, interpolate it: `"0 <= l <= {max_l}"`.

Tuples are stored in order, with the last index moving fastest. The number of indexes is part of the type, as in `Layout<3>` and `Array<F64, 3>`, and is at least 1.

## Absolute values
A term of a bound may be `abs(sum)`, so the triangle rule is `abs(a - b) <= s <= a + b`. Like an index, it may have a sign and a whole multiple, and stand among other terms. It's only a shorter way to write two bounds, and gives the same layout and tables:

| This | Means |
|-|-|
| `abs(a - b) <= s <= a + b` | `max(a - b, b - a) <= s <= a + b` |
| `2*abs(m - 1) - 1 <= n <= 4` | `max(2*m - 3, 1 - 2*m) <= n <= 4` |
| `0 <= k < min(l - abs(m), 2)` | `0 <= k < min(l - m, l + m, 2)` |

- **An `abs` is added to a lower bound, or subtracted from an upper one.** `0 <= k <= abs(m)` is refused, since it means `k <= max(m, -m)`, and upper bounds can only be joined by `min`. If m is never negative, write `0 <= k <= m`. The `abs` of a constant may have either sign.
- Each bound has one `abs` at most, with no other inside it. So each bound in a `max(…)` or a `min(…)` may have its own, as in `max(abs(a - b), abs(p + q))`.
- An index may still be called `abs`.

A bad `abs` fails with a `NotationError` that says what's wrong with it. Records have no `abs`, so give them both bounds.

## Steps
A line may end with a comma and one condition, `name = sum mod k`. The index then takes just the values in its range for which the index minus the sum is a multiple of k. The name is the line's own index, the sum is written as in a bound but has no `abs`, and the step k is a whole number of at least 1.

```stet
fn main() {
  // Two modes of degrees a and b only couple where a + b + s is even.
  couplings = Layout.parse([
    "0 <= a <= 60",
    "0 <= b <= 60",
    "abs(a - b) <= s <= min(a + b, 20), s = a + b mod 2",
  ])

  Console.print("{couplings.offset([3, 2, 2]) is none}")  // true
  if couplings.run([3, 2]) is some(run) {
    Console.print("{run.low()} to {run.high()} by {run.step}")  // 1 to 5 by 2
  }

  // The layout's step says which index each of a run's values has.
  var weights = Array.filled(couplings, 0.0)
  [_, _, step] = couplings.steps()
  weights.edit_runs(([_, _, first_s], edit values) => {
    for at, edit value in values { value = F64(2 * (first_s + at * step) + 1) }
  })
}
```

Any index may have a step, or several may. Later bounds and conditions use its true value, and so does every tuple or prefix that you give or get. A skipped value has no slot, and is outside the bounds for every call. A range in which no value fits is empty. `with_layout` works between any steps and remainders, or none.

As records, that condition is `Axis { lows, highs, condition: Condition { sum: Bound { multiples: [1, 1] }, step: 2 } }`. A bad condition fails with a `NotationError` or a `LayoutError` that says what's wrong with it.

## Calls
| Layout | What it does |
|-|-|
| `Layout.parse(lines)` | Builds the tables. It fails with a `NotationError` or a `LayoutError`. |
| `Layout.new(axes)` | The same, from `Axis`, `Bound` and `Condition` records in place of text. |
| `size`, `table_entries()` | The number of tuples, and the size of the tables, which is the least `max_table_entries` that lets these bounds through. |
| `steps()` | Each index's step, which is 1 where none was given. |
| `offset(tuple)`, `tuple(offset)` | Convert each way, or return none outside the bounds. |
| `runs()`, `run(prefix)` | Every run along the last index, or the one after these other indexes. A `Run` has `first`, `offset`, `size`, `step`, `low()`, `high()` and `offset_of(index)`, which panics for an index that's skipped or beyond its ends. |
| `block(prefix)` | The `offset` and `size` of all the tuples that begin with a prefix of any length. |

A Layout holds no values, so it can also locate records in a file or in lists of your own.

| Array | What it does |
|-|-|
| `Array.filled(layout, value)`, `Array.filled_by(layout, f)` | Make an array from one value, or from a function of the tuple. |
| `Array.from_values(layout, list)` | Takes a list that's in order already. It fails with `WrongSize`. |
| `get(tuple)` | The value, which you can edit in place, or none. |
| `set(tuple, value)` | Stores a value. It fails with `OutOfBounds`. |
| `values()`, `block(prefix)` | All the values, or those under a prefix, as a slice that you can edit. |
| `each_run(f)`, `edit_runs(f)` | Call `f` with each run's first tuple and its slice. |
| `with_layout(layout, fill)` | A new array with other bounds. Indexes are matched by position, and not by name. |
| `layout` | The array's Layout. |

## Speed and memory
These times are from bench/job/main.stet, with F64 values, on a shared x86-64 machine with four cores. They vary by up to 2x.

| | Modes: 3 indexes, 10 million tuples | Couplings: 5 indexes, 14 million | Band: 2 million rows of 5 |
|-|-|-|-|
| Table entries | 502 | 72,059 | 5 |
| Building them | 15 µs | 4 ms | 20 µs |
| `filled_by`, for each value | 1.3 ns | 2 ns | 2 ns |
| `get` or `set`, at random | 28 ns | 48 ns | 23 ns |
| `get` or `set`, in nested loops | 5 ns | 9 ns | 5 ns |
| `tuple`, at random | 9 ns | 16 ns | 5 ns |
| `edit_runs`, for each value | 1.1 ns | 0.9 ns | 0.8 ns |
| `with_layout`, for each value | 0.6 ns | 0.8 ns | 0.8 ns |

These are from bench/steps/main.stet, in nanoseconds. Each pair is for a layout with no steps, and then for one of about the same size and shape that has them. The arrays have 3 to 29 million values.

| | Splitting: 3 indexes, 1 with a step | Couplings: 5 indexes, 1 with a step | Band: rows of 5, with a step | 5 indexes, all with steps, in runs of 3 |
|-|-|-|-|-|
| `filled_by`, for each value | 1.1, 1.5 | 1.2, 1.5 | 1.5, 1.8 | 1.1, 2.2 |
| `get`, at random | 31, 47 | 71, 98 | 25, 38 | 58, 96 |
| `get`, in order | 4.1, 5.8 | 11, 13 | 3.7, 5.4 | 11, 19 |
| `offset`, at random | 2.7, 4.9 | 12, 15 | 2.1, 4.2 | 11, 21 |
| `tuple`, at random | 7.1, 9.3 | 20, 27 | 3.3, 5.7 | 23, 41 |
| `edit_runs`, for each value | 0.5, 0.5 | 0.6, 0.6 | 0.5, 0.6 | 1.1, 2.0 |
| `with_layout`, to the same conditions | 0.6, 0.5 | 0.5, 0.5 | 0.5, 0.5 | 0.7, 0.7 |
| `with_layout`, from steps to none | 0.4 | 0.5 | 1.9 | 1.0 |

`with_layout` uses all the cores for a large array with two indexes or more, and takes about three times as long on one. The old array and the new one are both in memory while it runs. Everything else uses one core.

The tables have an entry for each different way that the earlier indexes can set the later bounds and conditions. An index that no bound or condition uses needs none, however long it is. One that's used needs at least one for each of its values, even those that lead to no tuple. Skipped values take no entries, and no time to build. An entry takes 8 to 32 bytes for the last index, and up to about 64 for the others.

Building 25,000,000 entries, with two or three indexes and two bounds for each, takes about 0.5 s if they're for the last index, and 2.5 s if they're for an earlier one. It takes 6 s, and the most memory, if the bounds skip an index, as when `i - 2 <= j <= i + 2` comes after i and then some other index. It takes longer the more bounds there are, in proportion. The next section has a rule for the memory.

Two kinds of layout do better:
- **A band.** If a long stretch of the last index's ranges all have one size and move steadily with the index just before it, as `i - 2 <= j <= i + 2` does, they take no time or memory, and don't count in `table_entries()` or toward `max_table_entries`. That's for a layout's longest such stretch whose ranges move by less than 2^63 in all, if it has at least 65,536 rows or seven eighths of the last index's rows. Outer indexes may cut it into blocks. Other rows are listed one by one, and count. With a step, it's the allowed values that have to keep one count and move steadily. They do in `i - 4 <= j <= i + 4, j = i mod 2`, but with `j = 0 mod 2` they zigzag, and aren't a band.
- **A layout that fits in 32 bits,** in its size and its indexes, and that has at most about a thousand more prefixes than entries, not counting its last two indexes. Here up to 65,536 of a band's rows count as entries. For an index with a step, what has to fit is its number of steps from the condition's sum, so write `j = 3*i mod 10` and not `j = 1000003*i mod 10`. Such a layout gets flat tables, as all those above do. Other layouts' lookups take two or three times as long.

## The limit on the tables
`parse` and `new` refuse bounds that need more than `max_table_entries`, which is 25,000,000 by default. They fail with `tables_too_large`, before they take the memory for the extra entries. To raise or lower the limit, pass your own:

```stet
layout = Layout.parse(["0 <= a < 50000000", "0 <= b <= a"], max_table_entries: 60_000_000)
```

### How much memory a limit takes
Building a layout, or refusing its bounds, never takes more bytes than this, however many indexes and bounds there are:

```text
50 × bounds × (limit + characters + 50,000)
```

- **`bounds`** is how many there are on all the lines together. A plain line has two, and each bound in a `max(…)` or a `min(…)` counts. A bound with an `abs` counts as two, and a condition as one. So count two for each line, and one more for each comma and each `abs(…)`.
- **`limit`** is `max_table_entries`.
- **`characters`** is the length of all the lines together, in bytes. For records, count each constant and each multiple as a character.

To choose a limit, divide the memory that you have by 50 × bounds, and take off the characters and 50,000. Say that you have 4 GB for these lines, which have 13 bounds and 93 characters:

```stet
layout = Layout.parse(
  [
    "0 <= a <= 3500",
    "-a <= p <= a",
    "0 <= b <= 3500",
    "-b <= q <= b",
    "max(abs(a - b), abs(p + q)) <= s <= a + b",
  ],
  max_table_entries: 6_100_000,
)
```

4,000,000,000 / (50 × 13) is 6,153,846, which leaves 6,103,753, so a limit of 6,100,000 is safe. These lines need more entries than that, so they're refused, and the program can go on. With the default limit, the rule gives 16.3 GB for them.

The rule is for the worst case, which is bounds that skip an index, and those have been measured at up to two thirds of it. Most layouts take far less. But a refusal can take as much as building does, if the earlier indexes' entries fit the limit and the later ones' don't. Tables that are within the limit but don't fit in memory stop the program, as any list would.

Leave room for what your program holds already, and for an Array's values, which the rule doesn't cover. Look at `size` before you make one. If the bounds come from outside, limit the length of the lines, or work out the limit from them.

## What's proved, and what's tested
**Proved,** for any bounds that `Layout.new` accepts, with or without steps or a band, and whether or not the tables are flat:
- `offset` and `get` return something for just the tuples that the bounds and conditions allow, and `set` refuses all the others. The bounds are read in exact arithmetic, so a layout is never wrong because a number wrapped around.
- A skipped value has no slot, and is never taken for its neighbor. After any prefix, an index's values are whole steps apart, by the step that `steps()` gives.
- No two tuples share a slot, and the slots are in the tuples' order.
- There are no holes. `tuple` names an allowed tuple for each offset in `0..size` and for no other, and it and `offset` undo each other.
- A `set` that's refused changes nothing. Otherwise `get` returns the new value, and every other tuple keeps its own.
- `with_layout` keeps the value at each tuple that both bounds allow, whatever their steps, and gives the fill to each new one.
- `runs()` covers every slot once, in order. Each run has the last index's step, and holds just the tuples from its `low()` to its `high()` in that step.
- A Layout's `block` holds just the tuples that begin with its prefix. Neither it nor `run` returns none for a prefix that has a tuple.
- `each_run` and `edit_runs` give every run once, in order, with its own first tuple and values. That's proved for a visitor that only reads them.
- `values()` has one value for each slot, at its tuple's offset. An Array's `block` is the part of them that the Layout's `block` names.
- `filled` puts its value in every slot. `filled_by` gives each tuple the function's value for it, if the function has no effects and edits nothing.
- `from_values` takes a list, unchanged, exactly when it has as many values as there are slots.
- `table_entries()` is at most `max_table_entries`.
- The plain bounds that stand for an `abs` allow just the indexes that it does.
- `offset` can't panic, whatever tuple it's given, and nor can turning lines of text into bounds.

**Where the proofs stop**
- They start from the bounds as records. That `Layout.parse` reads your text correctly, including an `abs`, is only tested.
- They cover only some kinds of array. The whole list is proved for Int values with 1, 3 or 16 indexes. With 2, 4 or 5 indexes, the rules on which tuples have slots, on holes, and on `set` and `with_layout` are proved too, but not all of the others. With F64 values, those same rules are proved for 2, 3 or 5 indexes. Other arrays run the same code, but aren't proved. The rules about a Layout alone don't depend on the type of value.
- They say what a call gives if it returns. That each call ends is only tested, even for reading text. So is the absence of panics, apart from the last rule above. Indexing and arithmetic are checked at run time, so a bug there would panic, and not wrap around or read out of range. The sums for steps may wrap on the way, but are proved to come out exact.
- They don't say that any bounds are accepted, or how much time or memory a call takes.
- They assume that `with_layout` gives the same result on several cores as on one. test/carry.stet and test/job.sh try that on large arrays.

To review the claims, read `allows` in bounds.stet, `comes_before` in proofs/order.stet, the laws in proved.stet, and the claims on `spell_out` in notation.stet, `Layout.new`, `Layout.parse`, `Layout.steps`, `Layout.offset`, `Layout.tuple`, `Layout.run`, `Runs.next`, `Array.filled`, `Array.filled_by`, `Array.from_values`, `Array.set` and `Array.with_layout`. The claims on other functions, and the rest of proofs/, are steps toward those.

**Only tested,** mostly against a plain listing of the allowed tuples:
- A line of text means what's written. That's tried on generated lines and conditions, with and without `abs`, and on every sum of up to five words from a small set, or six with an `abs`.
- A line that's read with `<=` is read with `<` too, unless its constant no longer fits once it's moved in by one. That's tried on short sums of numbers at the ends of Int.
- A line with `abs` takes no more table entries than the same bounds spelled out by hand.
- `Layout.new` accepts valid bounds, and refuses those whose sums or size don't fit in an Int, or whose tables pass `max_table_entries`.
- A bad condition or `abs`, or a misplaced `max` or `min`, is refused with the right message, and a run's `offset_of` panics for a skipped index.
- `filled_by` calls its function once for each tuple, in order.
- What you edit in place, through `get`, `values`, `block` or `edit_runs`, ends up in the array. A visit stops at its first failure.
- `table_entries()` counts the entries as described above, and is the least limit that lets the bounds through.
- Bounds that are over the limit, be it the default or the caller's, are refused before the extra entries take memory. limit.tests tries that under a limit on memory, and test/limit.stet tries the default at full size.
- Building or refusing bounds takes no more memory than the rule above gives. test/memory.stet measures that in a native program on Linux, with 1 to 300 indexes and up to 400 bounds on a line.
- A band with a step is found, and skipped values take no time to build. The times above are only measured.
- Bands and unused indexes take little memory, and thousands of bounds on a few entries take little time. costs.tests builds them under limits on both.
- The package can be added to a new project by the command at the top of this page, and the first example prints what it says. test/add.sh tries that with an empty cache. test/claims.sh has such a project prove claims of its own about the main calls, for Int values with 3 indexes.

The tests of the layouts and the carry use random bounds with up to five indexes, in both forms of table. They include bands, steps on any index, huge steps, and any index near the limits of 32 bits. Those of the layouts also have large uneven tables, and indexes at the ends of Int.
