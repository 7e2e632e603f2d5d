// What the limit on the tables counts and refuses, and what a band allows. No proof covers that:
// the claims would all hold of a builder that never found a band.
import sim
import ./bounds { Axis, Bound }
import ./building { LayoutError }
import ./helpers { in_little_memory, outcome_of }
import ./layout { Layout }
import ./model { entry_count }
import ./notation { parse_axes }

const most = Int.max_value()
const least = Int.min_value()
const default_refusal = "the tables need more entries than max_table_entries, 25000000"

// Returns the layout, once it's seen that `entries` is the least limit that lets it through.
fn with_least_limit<rank>(lines: [Str; rank], entries: Int) -> Layout<rank> {
  require rank >= 1

  expect Layout.parse(lines, entries - 1) fails LayoutError.tables_too_large(entries - 1)
  layout = Layout.parse(lines, entries)
  expect layout.table_entries() == entries
  layout
}

fn expect_refused_by_default<rank>(lines: [Str; rank]) {
  require rank >= 1

  expect in_little_memory(() => outcome_of(() => Layout.parse(lines))) == default_refusal
  expect in_little_memory(() => outcome_of(() => Layout.new(parse_axes(lines)))) == default_refusal
}

fn size_in_little_memory<rank>(lines: [Str; rank]) -> Int {
  require rank >= 1

  in_little_memory(() => Layout.parse(lines).size)
}

// What counts as an entry.

test "the caller can limit the tables" {
  expect Layout.parse(["0 <= a < 9", "0 <= b <= a"], 10).table_entries() == 10
  expect Layout.parse(["0 <= a < 9", "0 <= b <= a"], 9) fails LayoutError.tables_too_large(9)
  expect Layout.parse(
    ["{least} <= a <= {most}", "a <= b <= a"],
    9,
  ) fails LayoutError.tables_too_large(9)
}

test "rows that aren't in a band count" {
  expect with_least_limit(["0 <= n <= 3", "0 <= l <= 20", "-l <= m <= l"], 23).size == 1764
  expect with_least_limit(["0 <= a < 5"], 1).size == 5
  expect with_least_limit(["0 <= a < 5", "0 <= b < 5"], 2).size == 25

  // These only look like a band, since they skip an index.
  expect with_least_limit(["0 <= i < 100", "0 <= c < 3", "i - 2 <= j <= i + 2"], 201).size == 1500
}

test "values that lead to no tuple count toward the limit" {
  lines: [Str; 2] = ["0 <= l <= 1000", "0 <= m <= 10 - l"]
  expect with_least_limit(lines, 1002).size == 66
  expect in_little_memory(() => outcome_of(() => Layout.parse(lines, 1001)))
    == "the tables need more entries than max_table_entries, 1001"
  expect with_least_limit(["0 <= l <= 10", lines[1]], 12).size == 66
}

test "an axis that no bound uses adds nothing to the tables" {
  layout = Layout.parse(["0 <= n < 1000000000", "0 <= l < 100", "-l <= m <= l", "1 <= k <= 3"])
  expect layout.size == 30_000_000_000_000 and layout.table_entries() == 103
  expect layout.offset([999_999_999, 99, 99, 3]) == layout.size - 1
  expect layout.tuple(layout.size - 1) == [999_999_999, 99, 99, 3]
}

test "ranges that overlap share their entries" {
  chain = Layout.parse(["0 <= a < 1000", "0 <= b <= a", "0 <= c <= b", "0 <= d <= c"])
  simplex = Layout.parse([
    "0 <= a < 1000",
    "0 <= b < 1000 - a",
    "0 <= c < 1000 - a - b",
    "0 <= d < 1000 - a - b - c",
  ])

  for layout in [chain, simplex] {
    expect layout.size == 1000 * 1001 * 1002 * 1003 / 24 and layout.table_entries() == 3001
  }
}

test "the gaps between ranges take no entries" {
  axes = parse_axes(["0 <= a <= 2", "1000000*a <= b <= 1000000*a + 1", "b <= c <= b + 1"])
  expect Layout.new(axes).table_entries() == 10
}

// What a band allows.

test "a long band is let through by a small limit" {
  rows = "0 <= i < 1000000000"
  whole = Layout.parse([rows, "i - 2 <= j <= i + 2"], 100)
  expect whole.size == 5_000_000_000
  expect whole.offset([999_999_999, 1_000_000_001]) == 4_999_999_999

  cut_off = Layout.parse([rows, "max(0, i - 2) <= j <= min(999999999, i + 2)"], 100)
  expect cut_off.size == 4_999_999_994

  expect with_least_limit([rows, "i - 2 <= j <= i + 2"], 1).size == whole.size
  expect with_least_limit([rows, "max(0, i - 2) <= j <= min(999999999, i + 2)"], 5).size
    == cut_off.size
}

test "a long band is accepted when no limit is passed" {
  rows = "0 <= i < 1000000000"
  expect Layout.parse([rows, "i - 2 <= j <= i + 2"]).size == 5_000_000_000
  expect Layout.parse([rows, "max(0, i - 2) <= j <= min(999999999, i + 2)"]).size == 4_999_999_994
  expect Layout.parse(["0 <= i < 10000000000", "0 <= j <= min(i, 4)"]).size == 49_999_999_990
}

test "a band with a step in either index is let through by a small limit" {
  inner = with_least_limit(["0 <= i < 1000000000", "i - 4 <= j <= i + 4, j = i mod 2"], 1)
  expect inner.size == 5_000_000_000
  expect inner.offset([999_999_999, 1_000_000_003]) == 4_999_999_999

  outer = with_least_limit(["0 <= i < 1000000000, i = 0 mod 2", "i - 2 <= j <= i + 2"], 1)
  expect outer.size == 2_500_000_000
}

test "with a step, it's the allowed values that have to be steady, and not the bounds" {
  rows = "0 <= i < 1000000000"
  expect with_least_limit([rows, "0 <= j < 1000000000, j = i mod 1000000000"], 1).size
    == 1_000_000_000
  expect with_least_limit([rows, "-i <= j <= i, j = 0 mod 1000000000"], 1).size == 1_000_000_000
  expect with_least_limit([rows, "0 <= j < 10, j = 2*i mod 2"], 1).size == 5_000_000_000
  expect with_least_limit([rows, "0 <= j < 10, j = i mod 1"], 1).size == 10_000_000_000

  // Where i is 4 the lower bound is 0, and that row is in line with the later ones all the same.
  expect with_least_limit([rows, "max(0, i - 5) <= j <= i + 4, j = i mod 2"], 5).size
    == 4_999_999_994

  // These have one count, but they zigzag, until i has a step too.
  zigzag = "i <= j < i + 10, j = 0 mod 2"
  expect with_least_limit(["0 <= i < 100", zigzag], 101).size == 500
  expect with_least_limit(["{rows}, i = 1 mod 2", zigzag], 1).size == 2_500_000_000
  expect_refused_by_default([rows, zigzag])
  expect_refused_by_default(["0 <= i < {1 << 60}", zigzag])
}

test "a stretch is a band if it has 65,536 rows, or seven eighths of them all" {
  for (before, steady, entries) in [
    (10, 70, 11),
    (11, 70, 82),
    (20_000, 65_536, 20_001),
    (20_000, 65_535, 85_536),
  ] {
    _ = with_least_limit(["0 <= i < {before + steady}", "0 <= j <= min(i, {before})"], entries)
  }
}

test "a band is found among the rows that an abs bounds" {
  rows = "-5 <= i <= 1000000000"
  short = Layout.parse([rows, "abs(i) - 2 <= j <= i + 2"])
  long = Layout.parse([rows, "max(i - 2, -i - 2) <= j <= i + 2"])
  expect short.size == long.size == 5_000_000_009
  expect short.table_entries() == long.table_entries() == 6
}

test "a band's length never counts, up to the largest that has a size" (_run: u64) {
  // Where a is 0 there's a band, whose first rows are cut short. A few more rows lie past a gap.
  (cut, extra) = (Sim.below(3), 1 + Sim.below(5))
  width = cut + 1
  length = sim.one_of([1000, 1 << 31, 1 << 40, 1 << 56, 1 << 60, Int.max_value() / width - 30])
    + Sim.below(20)
  sign = sim.one_of([1, -1])
  (near, far) = ("{sign * (length + 1)}*a", "{sign * (length - 1)} + {sign * (extra + 1)}*a")
  layout = with_least_limit(
    [
      "0 <= a <= 1",
      if sign == 1 { "{near} <= i <= {far}" } else { "{far} <= i <= {near}" },
      "max(0, {sign}*i - {cut}) <= j <= {sign}*i",
    ],
    3 + cut + extra,
  )

  expect layout.size == (length + extra) * width - cut * width / 2
  for offset in [0, Sim.below(layout.size), layout.size - extra * width - 1, layout.size - 1] {
    [a, i, j] = try layout.tuple(offset)
    row = sign * i
    expect if a == 0 { 0 <= row < length } else { length < row <= length + extra }
    expect max(0, row - cut) <= j <= row and layout.offset([a, i, j]) == offset
    expect (try layout.run([a, i])).offset_of(j) == offset
  }
}

test "a band takes no time or memory for its length" {
  rows = each(2_000_000, 1_000_000_000_000)
  layout = Layout.parse(["0 <= i < {rows}", "max(0, i - 2) <= j <= min({rows - 1}, i + 2)"])
  expect layout.size == 5 * rows - 6 and layout.table_entries() == 5

  for i in [2, 3, rows / 2, rows - 3, rows - 2] {
    expect layout.offset([i, i - 2]) == 5 * i - 3 and layout.tuple(5 * i - 3) == [i, i - 2]
    expect layout.offset([i, i - 3]) is none and layout.offset([i, i + 3]) is none
  }

  expect layout.tuple(layout.size - 1) == [rows - 1, rows - 1]
}

test "a band may be one of several, and a small part of its layout" {
  rows = 70_000
  layout = Layout.parse(["0 <= w <= 2", "0 <= i < {rows}", "max(0, i - w) <= j <= i + w"])
  var offset = 0
  for w in 0..=2 {
    for i in 0..rows {
      first = [w, i, max(0, i - w)]
      if i < 4 or i % 997 == 0 or i >= rows - 4 {
        expect layout.offset(first) == offset and layout.tuple(offset) == first
      }

      offset += i + w - first[2] + 1
    }
  }

  expect layout.size == offset
}

test "a band with too many tuples is refused" {
  expect Layout.parse([
    "0 <= i < {1 << 40}",
    "i <= j < i + {1 << 23}",
  ]) fails LayoutError.too_many_tuples
  expect Layout.parse(["0 <= i < {1 << 40}", "i <= j < i + {1 << 22}"]).size == 1 << 62
}

test "a band with more rows than an Int holds has too many tuples, and not too many entries" {
  expect Layout.parse(["0 <= i <= {most}", "i <= j <= i"], 1) fails LayoutError.too_many_tuples
  expect Layout.parse(
    ["{least} <= i <= {most}", "max(i, {most}) <= j <= {most}"],
    1,
  ) fails LayoutError.too_many_tuples

  longest = Layout.parse(["1 <= i <= {most}", "i <= j <= i"], 1)
  expect longest.size == most and longest.tuple(most - 1) == [most, most]
  expect longest.offset([most, most]) == most - 1 and longest.runs().first()?.first == [1, 1]
}

test "the rows after a band count toward the largest size" {
  // The band has 2^20 rows of 2^43 - 1 tuples, and then one row has `extra`.
  rows = 1 << 20
  width = (1 << 43) - 1
  extra = rows + each(-1, 0)
  line = "0 <= j < min({width}, {width} - {width - extra}*i)"
  if extra < rows {
    layout = Layout.parse(["-{rows} < i <= 1", line])
    expect layout.size == most and layout.tuple(most - 1) == [1, extra - 1]
  } else {
    expect Layout.parse(["-{rows} < i <= 1", line]) fails LayoutError.too_many_tuples
  }
}

// What takes little memory, however long it is.

test "a band's length doesn't make room for an unused index to be listed" {
  // Where a is 0 there's a long band, and where it's 1 there are many values of n.
  many = 100_000_000
  expect size_in_little_memory([
    "0 <= a <= 1",
    "0 <= n <= {many}*a",
    "0 <= i <= {many} - {many}*a",
    "i <= j <= i",
  ]) == 2 * many + 2
}

// Two lengths, for where a is 0 and where it's 1.
fn random_lengths() -> [Int; 2] {
  lengths = [1, 1, 7, 1000, 1_000_000, 100_000_000]
  [sim.one_of(lengths), sim.one_of(lengths)]
}

fn counting_up_to(name: Str, lengths: [Int; 2]) -> Text {
  "0 <= {name} < {lengths[0]} + {lengths[1] - lengths[0]}*a"
}

test "bands and unused indexes take little memory, whatever their lengths" (_run: u64) {
  for _ in 0..10 {
    (copies, values, rows) = (sim.one_of([1, 1, 2, 50]), random_lengths(), random_lengths())
    (slope, width) = (Sim.below(5) - 2, 1 + Sim.below(3))
    expect size_in_little_memory([
      "0 <= copy < {copies}",
      "0 <= a <= 1",
      counting_up_to("n", values),
      counting_up_to("i", rows),
      "{slope}*i <= j < {slope}*i + {width}",
    ]) == copies * (values[0] * rows[0] + values[1] * rows[1]) * width
  }
}

test "a band that's cut into blocks is still one band" {
  expect size_in_little_memory([
    "0 <= block < 100",
    "1000000*block <= i < 1000000*block + 1000000",
    "i - 2 <= j <= i + 2",
  ]) == 500_000_000
}

test "a band takes little memory, however the outer indexes divide it up" (_run: u64) {
  // Blocks are cut into pieces. Each kind may run backward, and a piece may overlap the next.
  (blocks, pieces, length) = (1 + Sim.below(5), 1 + Sim.below(5), 1_000_000 + Sim.below(1000))
  block_stride = sim.one_of([1, -1]) * pieces * length
  piece_stride = sim.one_of([1, -1]) * length
  start = "{block_stride}*block + {piece_stride}*piece + {Sim.below(2001) - 1000}"
  rows = length + sim.one_of([0, 0, 1, 500])
  (slope, width) = (Sim.below(5) - 2, 1 + Sim.below(3))
  expect size_in_little_memory([
    "0 <= block < {blocks}",
    "0 <= piece < {pieces}",
    "{start} <= i < {start} + {rows}",
    "{slope}*i <= j < {slope}*i + {width}",
  ]) == blocks * pieces * rows * width
}

// What the limit refuses, before it takes the memory.

test "tables that no list could hold are refused" {
  far_apart = "{1 << 60}*a <= b <= {1 << 60}*a + {1 << 58}"
  lines: [Str; 3] = ["0 <= a <= 1", far_apart, "b <= c <= b"]
  highest_limit = 1 << 56
  expect Layout.parse(lines, highest_limit) fails LayoutError.tables_too_large(highest_limit)
}

test "bounds that are far too large are refused when no limit is passed" {
  expect_refused_by_default(["0 <= a < 1000000000000", "0 <= b <= a"])
  expect_refused_by_default(["0 <= a < 1000000000000", "0 <= b <= a", "0 <= c <= b"])
  expect_refused_by_default(["0 <= n <= 300", "0 <= l <= 10000000000", "-l <= m <= l"])
  expect_refused_by_default(["0 <= a < 25000000", "0 <= b <= a"])
  expect_refused_by_default(["0 <= i < 1000000000", "0 <= c < 3", "i - 2 <= j <= i + 2"])
  expect_refused_by_default(["0 <= i < 10000000000", "0 <= j <= min(i, 100000000)"])
}

// Short ranges that move with some of the earlier indexes. The last may also grow with one.
fn random_short_axes() -> [Axis; 4] {
  var axes = [Axis { lows: [], highs: [] }; 4]
  for at, edit axis in axes {
    low = Bound { multiples: List.filled_by(at, _ => sim.one_of([0, 0, 0, 1, -1, 2])) }
    axis = Axis { lows: [low], highs: [Bound { ..low, constant: Sim.below(2) }] }
  }

  if Sim.below(4) == 0 { axes[3].highs[0].multiples[Sim.below(3)] += 1 }
  axes
}

fn with_length(take axes: [Axis; 4], at: Int, length: Int) -> [Axis; 4] {
  axes[at].highs[0].constant = length - 1
  axes
}

test "with no limit passed, a huge index is refused just if its length needs entries" (_run: u64) {
  for _ in 0..5 {
    (axes, at) = (random_short_axes(), Sim.below(4))
    huge = with_length(axes, at, sim.one_of([25_000_000, 1 << 30, 1 << 40, 1 << 56]))

    // The short indexes need 15 entries at most, so any more are for the values of the long one.
    entries = entry_count(with_length(axes, at, 30))
    if entries > 15 {
      expect in_little_memory(() => outcome_of(() => Layout.new(huge))) == default_refusal
    } else {
      expect in_little_memory(() => Layout.new(huge).table_entries()) == entries
    }
  }
}

// The range of j, with its lower bound written many times.
fn around(middle: Str, bounds: Int) -> Text {
  "max({"{middle} - 2, ".repeat(bounds - 1)}{middle} - 2) <= j <= {middle} + 2"
}

test "bounds that skip an index are refused before their rows take memory" {
  // There's room for a node for each i, but for no rows.
  last = around("i", 200)
  lines: [Str; 3] = ["0 <= i < 20000", "0 <= c < 3", last]
  expect in_little_memory(() => outcome_of(() => Layout.parse(lines, 20_001)))
    == "the tables need more entries than max_table_entries, 20001"
}

test "entries past the limit take no memory, however the later bounds use an index" (_run: u64) {
  // Each later level needs an entry for every i, and the limit has room for just one of them.
  length = 10_000 + Sim.below(1000)
  middle = sim.one_of(["i", "-3*i", "i + a", "i - 2*b", "i + a + b + c"])
  last = around(middle, sim.one_of([1, 30, 300]))
  limit = 1 + length + Sim.below(100)
  (a, b, c) = (Sim.below(3), Sim.below(3), Sim.below(3))
  lines: [Str; 5] = ["0 <= i < {length}", "0 <= a <= {a}", "0 <= b <= {b}", "0 <= c <= {c}", last]
  expect in_little_memory(() => outcome_of(() => Layout.parse(lines, limit)))
    == "the tables need more entries than max_table_entries, {limit}"
}
