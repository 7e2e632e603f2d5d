# ragged

This is a Stet package for arrays whose inner index ranges depend on the outer indexes. In the Earth's modes of vibration, for example, the order m runs from -l to l, so a rectangular array would be about half empty. The package stores such an array with no holes, and converts quickly between a tuple of indexes and its offset.

## Getting started
Add the package to your project with `stet add PATH/TO/ragged local/ragged`. Then write the bounds, with a line for each index, and make an array over them:

```stet
import local/ragged { Array, Layout }

fn main() {
  modes = Layout.parse(["0 <= n <= 3", "0 <= l <= 20", "-l <= m <= l"])
  Console.print("{modes.size}")  // 1764
  if modes.offset([1, 2, -1]) is some(offset) { Console.print("{offset}") }  // 446
  if modes.tuple(446) is some(tuple) { Console.print("{tuple}") }  // [1, 2, -1]

  var amplitudes = Array.filled(modes, 0.0)
  amplitudes.set([1, 2, -1], 0.5)  // This would fail for [1, 2, 3].

  // A run is a plain slice, along the last index.
  amplitudes.edit_runs(([_, l, _], edit values) => {
    for edit value in values { value *= F64(2 * l + 1) }
  })

  // Carry the data into bounds with more degrees and fewer orders. New tuples get 0.
  bounds = Layout.parse(["0 <= n <= 3", "0 <= l <= 40", "max(-l, -1) <= m <= min(l, 1)"])
  narrow = amplitudes.with_layout(bounds, 0.0)
  if narrow.get([1, 2, -1]) is some(value) { Console.print("{value}") }  // 2.5
}
```

A `Layout` gives each allowed tuple a slot, in order, with the last index moving fastest. An `Array` is a layout with a value in each slot. The number of indexes is part of the type, as in `Layout<3>` and `Array<F64, 3>`, and is at least 1. demo/main.stet is a longer program to start from.

This page uses three more terms:
- A **prefix** is the first few indexes of a tuple.
- A **run** is all the tuples that differ in the last index alone. Their slots are side by side, so a loop over runs is a fast way through an array.
- An **entry** is one item in the small tables that a layout uses to count tuples. Bounds that need more than 25,000,000 entries are refused, unless you [raise that limit](#the-tables-and-their-limit).

## Calls
| Layout | What it does |
|-|-|
| `Layout.parse(lines)` | Builds a layout from lines of text. It fails with a `NotationError` or a `LayoutError`, which says what's wrong. |
| `Layout.new(axes)` | Does the same from `Axis`, `Bound` and `Condition` records. |
| `size` | Holds the number of tuples. |
| `offset(tuple)`, `tuple(offset)` | Convert each way, or return none outside the bounds. |
| `runs()`, `run(prefix)` | Give every run, or the one after all but the last index. A `Run` has `first`, `offset`, `size`, `step`, `low()`, `high()` and `offset_of(index)`, which panics for an index that's skipped or beyond its ends. |
| `block(prefix)` | Gives the `offset` and `size` of all the tuples that begin with a prefix of any length. Like `run`, it returns none if there aren't any, so it's never empty. |
| `steps()` | Gives each index's [step](#steps), which is 1 where none was given. |
| `table_entries()` | Gives the number of entries, which is the least limit that lets these bounds through. |

A Layout holds no values, so it can also locate records in a file or in lists of your own.

| Array | What it does |
|-|-|
| `Array.filled(layout, value)`, `Array.filled_by(layout, f)` | Make an array from one value, or from a function of the tuple. |
| `Array.from_values(layout, list)` | Takes a list that's in order already. It fails with `WrongSize`. |
| `get(tuple)` | Gives the value, which you can edit in place, or none. |
| `set(tuple, value)` | Stores a value. It fails with `OutOfBounds`. |
| `values()`, `block(prefix)` | Give all the values, or those under a prefix, as a slice that you can edit. |
| `each_run(f)`, `edit_runs(f)` | Call `f` with each run's first tuple and its slice. |
| `with_layout(layout, fill)` | Makes a new array with other bounds. A tuple that both allow keeps its value, a new one gets `fill`, and the other values are dropped. Indexes are matched by position, and not by name. |
| `layout` | Holds the array's Layout. |

## Writing bounds
Write a line for each index, outermost first, as `low <= name <= high`. Either `<=` may be `<`. A bound is a sum of whole numbers and multiples of earlier indexes, such as `2*l - n + 1`. It has no division, and no parentheses but those of an `abs`. To use a number of your own, interpolate it, as in `"0 <= l <= {max_l}"`.

For several bounds at once, write `max(…)` on the left or `min(…)` on the right, as in `max(-l, -1) <= m <= min(l, 1)`. Each has to be the whole of its side, so write `min(l + 1, 3)` and not `min(l, 2) + 1`. An index may still be called `max`, `min` or `abs`.

A range that no value fits is empty, and isn't an error. Its prefix gets no slots, and a whole layout may have a size of 0.

### Absolute values
A term of a bound may be `abs(sum)`, with a sign and a whole multiple if you like. It's only a shorter way to write two bounds, so the triangle rule `abs(a - b) <= s <= a + b` means `max(a - b, b - a) <= s <= a + b`. Records have no `abs`, so give them both bounds.

An `abs` has to be added to a lower bound, or subtracted from an upper one, unless its sum is a constant. So `0 <= k <= l - abs(m)` is accepted, but `0 <= k <= abs(m)` is refused, even if m is never negative. Each bound has one `abs` at most, with no other inside it, and each bound in a `max(…)` or a `min(…)` may have its own.

### Steps
Any line may end with a comma and one condition, `name = sum mod k`. The index then takes just the values in its range for which the index minus the sum is a multiple of k. The name is the line's own index, the sum is written as in a bound but has no `abs`, and the step k is a whole number of at least 1.

```stet
import local/ragged { Array, Layout }

fn main() {
  // Two modes of degrees a and b only couple where a + b + s is even.
  couplings = Layout.parse([
    "0 <= a <= 60",
    "0 <= b <= 60",
    "abs(a - b) <= s <= min(a + b, 20), s = a + b mod 2",
  ])

  Console.print("{couplings.offset([3, 2, 2]) is none}")  // true

  // The layout's step says which index each of a run's values has.
  var degrees = Array.filled(couplings, 0)
  [_, _, step] = couplings.steps()
  degrees.edit_runs(([_, _, first_s], edit values) => {
    for at, edit value in values { value = first_s + at * step }
  })

  if degrees.block([3, 2]) is some(values) { Console.print("{values}") }  // [1, 3, 5]
}
```

A skipped value is outside the bounds for every call. Later lines use an index's true value, and so does every tuple or prefix that you give or get. As a record, the condition above is `Condition { sum: Bound { multiples: [1, 1] }, step: 2 }`, in the `condition` field of its `Axis`.

## What's proved, and what's tested
**These rules are proved** for any bounds that `Layout.new` accepts, with or without steps, and in whatever form their tables are kept:
- `offset` and `get` return something for just the tuples that the bounds and conditions allow, and `set` refuses all the others. The bounds are read in exact arithmetic, so a layout is never wrong because a number wrapped around.
- A skipped value has no slot, and is never taken for its neighbor. After any prefix, an index's values are whole steps apart, by the step that `steps()` gives.
- No two tuples share a slot, and the slots are in the tuples' order.
- There are no holes. `tuple` names an allowed tuple for each offset in `0..size` and for no other, and it and `offset` undo each other.
- A `set` that's refused changes nothing. Otherwise `get` returns the new value, and every other tuple keeps its own.
- `with_layout` keeps the value at each tuple that both bounds allow, whatever their steps, and gives the fill to each new one.
- `runs()` covers every slot once, in order. Each run has the last index's step, and holds just the tuples from its `low()` to its `high()` in that step.
- A Layout's `block` holds just the tuples that begin with its prefix. Neither it nor `run` returns none for a prefix that has a tuple.
- `each_run` and `edit_runs` give every run once, in order, with its own first tuple and values. That's proved for a visitor that only reads them.
- `values()` has one value for each slot, at its tuple's offset. An Array's `block` is the part of them that the Layout's `block` names.
- `filled` puts its value in every slot. `filled_by` gives each tuple the function's value for it, if the function has no effects and edits nothing.
- `from_values` takes a list, unchanged, exactly when it has as many values as there are slots.
- `table_entries()` is at most the limit.
- The plain bounds that stand for an `abs` allow just the indexes that it does.
- `offset` can't panic, whatever tuple it's given, and nor can turning lines of text into bounds.

**The proofs have limits.**
- They start from the bounds as records. That `Layout.parse` reads your text correctly, including an `abs`, is only tested.
- They cover only some kinds of array. The whole list is proved for Int values with 1, 3 or 16 indexes. With 2, 4 or 5 indexes, the rules on which tuples have slots, on holes, and on `set` and `with_layout` are proved too, but not all of the others. With F64 values, those same rules are proved for 2, 3 or 5 indexes. Other arrays run the same code, but aren't proved. The rules about a Layout alone don't depend on the type of value.
- They say what a call gives if it returns. That each call ends is only tested, even for reading text. So is the absence of panics, apart from the last rule above. Indexing and arithmetic are checked at run time, so a bug there would panic, and not wrap around or read out of range. The sums for steps may wrap on the way, but are proved to come out exact.
- They don't say that any bounds are accepted, or how much time or memory a call takes.
- They assume that `with_layout` gives the same result on several cores as on one. That's tested on large arrays.

**These are only tested,** mostly on random bounds with up to five indexes, against a plain listing of the allowed tuples:
- A line of text means what's written, with either `<=` or `<`, or else it's refused with the right message. An `abs` takes no more entries than its bounds do when they're spelled out.
- Valid bounds are accepted. Those whose sums or size don't fit in an Int are refused, and so are those over the limit, before the extra entries take memory.
- `table_entries()` counts as the next section says, bands are found, and building keeps to the rule for memory. Skipped values, and thousands of bounds on a few entries, take little time.
- `filled_by` calls its function once for each tuple, in order. It, `each_run` and `edit_runs` stop at the first failure.
- What you edit in place ends up in the array, and a carried array shares nothing with the old one. A run's `offset_of` panics for a skipped index.
- The package can be added to a new project, whose own claims can then rest on the package's. That's tried for Int values with 3 indexes. Each example on this page prints what it says.

## The tables and their limit
You can skip this section unless your bounds are very large, or come from outside your program.

The tables have an entry for each different way that the earlier indexes can set the later bounds and conditions. An entry for the last index is called a **row**. It holds that index's range, and runs whose bounds are set in the same way share it. If no bound or condition uses an index, its length adds no entries. An index that's used needs at least one for each of its values, even those that lead to no tuple. Skipped values take no entries, and no time to build.

`parse` and `new` take the limit as `max_table_entries`, which is 25,000,000 by default. It counts entries, and neither bytes nor bounds. If the bounds need more, the call fails with `tables_too_large`, before it takes the memory for the extra entries.

### Bands
A **band** is a long stretch of rows that all have one size, and move steadily with the index just before the last, as `i - 2 <= j <= i + 2` does. Its rows take no time or memory, and don't count as entries, even if outer indexes cut it into blocks.

A layout has one band at most. That's its longest such stretch whose ranges move by less than 2^63 in all, if it has at least 65,536 rows or seven eighths of all the rows. With a step, it's the allowed values that have to keep one count and move steadily. They do in `i - 4 <= j <= i + 4, j = i mod 2`, but with `j = 0 mod 2` they zigzag, and aren't a band.

### How much memory a limit takes
Building a layout, or refusing its bounds, never takes more bytes than this, however many indexes and bounds there are:

```text
50 × bounds × (limit + characters + 50,000)
```

- **`bounds`** is how many there are on all the lines together. A plain line has two, and each bound in a `max(…)` or a `min(…)` counts. A bound with an `abs` counts as two, and a condition as one. So count two for each line, and one more for each comma and each `abs(…)`.
- **`limit`** is `max_table_entries`.
- **`characters`** is the length of all the lines together, in bytes. For records, count each constant and each multiple as a character.

To choose a limit, divide the memory that you have by 50 × bounds, and take off the characters and 50,000. The lines below have 13 bounds and 93 characters. With 4 GB, 4,000,000,000 / (50 × 13) is 6,153,846, which leaves 6,103,753, so a limit of 6,100,000 is safe. With the default limit, the rule would give 16.3 GB. These lines need more than 6,100,000 entries, so the program catches their refusal and goes on:

```stet
import local/ragged { Layout }

fn couplings(top: Int) -> Layout<5> {
  Layout.parse(
    [
      "0 <= a <= {top}",
      "-a <= p <= a",
      "0 <= b <= {top}",
      "-b <= q <= b",
      "max(abs(a - b), abs(p + q)) <= s <= a + b",
    ],
    max_table_entries: 6_100_000,
  )
}

fn main() {
  layout = couplings(3500) catch error {
    Console.print("{error}")  // the tables need more entries than max_table_entries, 6100000
    couplings(60)
  }

  Console.print("{layout.size}")  // 675677053
}
```

The rule is for the worst case, which is bounds that skip an index, as when `i - 2 <= j <= i + 2` comes after i and then some other index. Those have been measured at up to two thirds of the rule, and most layouts take far less. But a refusal can take as much as building does, if the earlier indexes' entries fit the limit and the later ones' don't. Once the tables are built, a row takes 8 to 32 bytes, and any other entry up to about 64.

Tables that are within the limit but don't fit in memory stop the program, as any list would. Leave room for what your program holds already, and for an Array's values, which the rule doesn't cover. Look at `size` before you make an Array. If the bounds come from outside, limit the length of the lines, or work out the limit from them.

## Speed
These times were measured with F64 values, on a shared x86-64 machine with four cores, and they vary by up to 2x. The first table is from bench/job/main.stet.

| | Modes: 3 indexes, 10 million tuples | Couplings: 5 indexes, 14 million | Band: 2 million rows of 5 |
|-|-|-|-|
| Table entries | 502 | 72,059 | 5 |
| Building them | 15 µs | 4 ms | 20 µs |
| `filled_by`, for each value | 1.3 ns | 2 ns | 2 ns |
| `get` or `set`, at random | 28 ns | 48 ns | 23 ns |
| `get` or `set`, in nested loops | 5 ns | 9 ns | 5 ns |
| `tuple`, at random | 9 ns | 16 ns | 5 ns |
| `edit_runs`, for each value | 1.1 ns | 0.9 ns | 0.8 ns |
| `with_layout`, for each value | 0.6 ns | 0.8 ns | 0.8 ns |

The second is from bench/steps/main.stet, in nanoseconds. Each pair is for a layout with no steps, and then for one of about the same size and shape that has them. The arrays have 3 to 29 million values.

| | Splitting: 3 indexes, 1 with a step | Couplings: 5 indexes, 1 with a step | Band: rows of 5, with a step | 5 indexes, all with steps, in runs of 3 |
|-|-|-|-|-|
| `filled_by`, for each value | 1.1, 1.5 | 1.2, 1.5 | 1.5, 1.8 | 1.1, 2.2 |
| `get`, at random | 31, 47 | 71, 98 | 25, 38 | 58, 96 |
| `get`, in order | 4.1, 5.8 | 11, 13 | 3.7, 5.4 | 11, 19 |
| `offset`, at random | 2.7, 4.9 | 12, 15 | 2.1, 4.2 | 11, 21 |
| `tuple`, at random | 7.1, 9.3 | 20, 27 | 3.3, 5.7 | 23, 41 |
| `edit_runs`, for each value | 0.5, 0.5 | 0.6, 0.6 | 0.5, 0.6 | 1.1, 2.0 |
| `with_layout`, to the same conditions | 0.6, 0.5 | 0.5, 0.5 | 0.5, 0.5 | 0.7, 0.7 |
| `with_layout`, from steps to none | 0.4 | 0.5 | 1.9 | 1.0 |

`with_layout` uses all the cores for a large array with two indexes or more, and takes about three times as long on one. The old array and the new one are both in memory while it runs. Everything else uses one core.

Building 25,000,000 entries, with two or three indexes and two bounds for each, takes about 0.5 s if they're rows, 2.5 s if they're for an earlier index, and 6 s if the bounds skip an index. It takes longer the more bounds there are, in proportion.

All the layouts in these two tables keep their entries in a faster form, which is called **flat**. Lookups in the **general** form take two or three times as long. A layout is flat if its size and its indexes fit in 32 bits, and it has at most about a thousand more prefixes than entries, not counting its last two indexes. Here up to 65,536 of a band's rows count as entries. For an index with a step, what has to fit is its number of steps from the condition's sum, so write `j = 3*i mod 10` and not `j = 1000003*i mod 10`.

## Reading the code
Read bounds.stet first, which says what bounds mean. Then read layout.stet and array.stet, which have the calls. ragged.stet lists the types that a caller can use, and NOTES.md has the rules that a change has to keep.
- notation.stet reads lines of text as bounds.
- building.stet builds the tables, with a file in building/ for each part of that job. flat.stet and general.stet are their two forms, and rows.stet has the rows of both.
- ladders.stet numbers an index's values by their steps. Those numbers are called rungs, and they're what the tables hold.
- strips.stet goes through the runs, and moves.stet works out where a carry puts each value.
- model.tests is the slow, plain model that the tests compare with. The scripts in test/ try the built package at full size, and from a new project.

To review the claims, read `allows` in bounds.stet, `comes_before` in proofs/order.stet, the laws in proved.stet, and the claims on `spell_out` in notation.stet, `Layout.new`, `Layout.parse`, `Layout.steps`, `Layout.offset`, `Layout.tuple`, `Layout.run`, `Runs.next`, `Array.filled`, `Array.filled_by`, `Array.from_values`, `Array.set` and `Array.with_layout`. The claims on other functions, and the rest of proofs/, are steps toward those.
