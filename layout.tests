import sim
import tasks
import ./array { Array }
import ./bounds { Bound }
import ./generators {
  checked_moved_by, moved_by, neighbors, random_axes, random_band, random_distances,
  random_extreme_steps, random_uneven, with_random_steps,
}
import ./helpers { both_forms }
import ./model { allowed_ranges, allowed_tuples, entry_count, has_overflow, step_of }

const most = Int.max_value()
const least = Int.min_value()

fn expect_same_as_model<rank>(axes: [Axis; rank]) {
  tuples = allowed_tuples(axes)
  entries = entry_count(axes)
  expect Layout.new(axes, entries) succeeds
  expect Layout.new(axes, entries - 1) fails :tables_too_large(_)
  for layout in both_forms(axes) {
    expect layout.size == tuples.size and layout.table_entries() == entries
    expect layout.steps()[..] == axes.map(step_of)
    expect_offsets_of(tuples, layout)
    expect_runs_of(tuples, layout)
    expect_blocks_of(tuples, layout)
  }
}

fn expect_offsets_of<rank>(tuples: [[Int; rank]], layout: Layout<rank>) {
  var offsets = Map<[Int; rank], Int>()
  for offset, tuple in tuples {
    expect layout.offset(tuple) == offset and layout.tuple(offset) == tuple
    offsets[tuple] = offset
  }

  for offset in [least, -1, tuples.size, most] { expect layout.tuple(offset) is none }

  for tuple in tuples + [[0; rank]] {
    for other in neighbors(tuple) { expect layout.offset(other) == offsets.get(other) }
  }
}

fn expect_runs_of<rank>(tuples: [[Int; rank]], layout: Layout<rank>) {
  var runs = Map<List<Int>, Run<rank>>()
  step = layout.steps()[rank - 1]
  for offset, tuple in tuples {
    edit run = runs.get_or_insert(tuple[..rank - 1], Run { first: tuple, offset, size: 0, step })
    run.size += 1
    expect run.high() == tuple[rank - 1] and run.offset_of(tuple[rank - 1]) == offset
  }

  expect layout.runs().list() == runs.values()
  for start in runs.values().map(run => run.first) + [[0; rank]] {
    for tuple in neighbors(start) {
      var prefix = [0; rank - 1]
      prefix.copy_from(tuple[..rank - 1])
      expect layout.run(prefix) == runs.get(prefix[..])
    }
  }
}

fn expect_blocks_of<rank>(tuples: [[Int; rank]], layout: Layout<rank>) {
  var blocks = Map<List<Int>, Block>()
  for offset, tuple in tuples {
    for size in 0..=rank {
      blocks.get_or_insert(tuple[..size], Block { offset, size: 0 }).size += 1
    }
  }

  for prefix, block in blocks {
    expect layout.block(prefix) == block
    for index in [least, -2, 0, 1, 5, most] {
      expect layout.block(prefix + [index]) == blocks.get(prefix + [index])
    }
  }

  expect (layout.block([]) is none) == tuples.is_empty()
}

test "random bounds agree with the model" (_run: u64) {
  expect_same_as_model(random_axes<1>())
  expect_same_as_model(random_axes<2>())
  expect_same_as_model(random_axes<3>())
  expect_same_as_model(random_axes<4>())
  expect_same_as_model(random_axes<5>())
}

test "random bounds with steps agree with the model" (_run: u64) {
  expect_same_as_model(with_random_steps(random_axes<1>()))
  expect_same_as_model(with_random_steps(random_axes<2>()))
  expect_same_as_model(with_random_steps(random_axes<3>()))
  expect_same_as_model(with_random_steps(random_axes<4>()))
  expect_same_as_model(with_random_steps(random_axes<5>()))
}

test "bounds near and past the ends of a 32-bit cell agree with the model" (_run: u64) {
  middle = sim.one_of([1 << 31, -(1 << 31), 1 << 50])
  expect_same_as_model(moved_by(random_axes<1>(), [middle]))
  expect_same_as_model(moved_by(random_axes<2>(), [0, middle]))
  expect_same_as_model(moved_by(random_axes<3>(), [0, 0, middle]))
  expect_same_as_model(moved_by(random_axes<4>(), [0, 0, 0, middle]))
  expect_same_as_model(moved_by(random_axes<5>(), [0, 0, 0, 0, middle]))
}

test "random bands agree with the model" (_run: u64) {
  middle = sim.one_of([0, 0, 1 << 31, 1 << 50])
  expect_same_as_model(moved_by(random_band<2>(), [0, middle]))
  expect_same_as_model(moved_by(random_band<3>(), [0, 0, middle]))
}

test "random bands with steps agree with the model" (_run: u64) {
  expect_same_as_model(with_random_steps(random_band<2>()))
  expect_same_as_model(with_random_steps(random_band<3>()))
}

test "any index may be near or past the ends of a 32-bit cell" (_run: u64) {
  expect_same_as_model(moved_by(random_axes<2>(), random_distances<2>()))
  expect_same_as_model(moved_by(random_axes<3>(), random_distances<3>()))
  expect_same_as_model(moved_by(random_axes<4>(), random_distances<4>()))
  expect_same_as_model(moved_by(random_axes<5>(), random_distances<5>()))
}

test "any index of a band may be near or past the ends of a 32-bit cell" (_run: u64) {
  expect_same_as_model(moved_by(random_band<2>(), random_distances<2>()))
  expect_same_as_model(moved_by(random_band<3>(), random_distances<3>()))
}

test "any index that has a step may be near or past the ends of a 32-bit cell" (_run: u64) {
  expect_same_as_model(moved_by(with_random_steps(random_axes<2>()), random_distances<2>()))
  expect_same_as_model(moved_by(with_random_steps(random_axes<4>()), random_distances<4>()))
  expect_same_as_model(moved_by(with_random_steps(random_band<2>()), random_distances<2>()))
}

// Moves one index so that its values lie around an end of Int, or so that twice them do.
fn expect_exact_or_refused<rank>(axes: [Axis; rank]) {
  var distances = [0; rank]
  gap = Sim.below(40)
  distances[Sim.below(rank)] =
    sim.one_of([most - gap, least + gap, most / 2 - gap, least / 2 + gap])
  expect_same_unless_overflow(checked_moved_by(axes, distances) else return)
}

fn expect_same_unless_overflow<rank>(axes: [Axis; rank]) {
  if has_overflow(axes) {
    expect Layout.new(axes) fails :bound_overflows
  } else {
    expect_same_as_model(axes)
  }
}

test "bounds at the ends of Int are refused just if a sum overflows" (_run: u64) {
  expect_exact_or_refused(random_axes<2>())
  expect_exact_or_refused(random_axes<3>())
  expect_exact_or_refused(random_axes<4>())
  expect_exact_or_refused(random_band<2>())
  expect_exact_or_refused(random_band<3>())
}

test "bounds with steps at the ends of Int are refused just if a sum overflows" (_run: u64) {
  expect_exact_or_refused(with_random_steps(random_axes<2>()))
  expect_exact_or_refused(with_random_steps(random_axes<3>()))
  expect_exact_or_refused(with_random_steps(random_axes<4>()))
  expect_exact_or_refused(with_random_steps(random_band<2>()))
}

test "huge steps, and sums far from their index, are refused just if a sum overflows" (_run: u64) {
  for _ in 0..10 {
    expect_same_unless_overflow(random_extreme_steps<1>())
    expect_same_unless_overflow(random_extreme_steps<2>())
    expect_same_unless_overflow(random_extreme_steps<3>())
    expect_same_unless_overflow(random_extreme_steps<4>())
  }
}

test "each index can end on either side of a 32-bit cell's limits" {
  axes = parse_axes(["0 <= a <= 2", "0 <= b <= 2", "0 <= c <= b", "0 <= d <= 2"])
  var distances = [0; 4]
  distances[each(0..4)] = each(1 << 31, -(1 << 31)) + each(-4..=4)
  expect_same_as_model(moved_by(axes, distances))
}

// For layouts that are too large to list. It tries both ends of each run, and one tuple inside.
fn expect_same_ranges_as_model<rank>(axes: [Axis; rank]) {
  var runs = List<Run<rank>>(), size = 0
  for range in allowed_ranges(axes) {
    run = Run { first: range.first, offset: size, size: range.high - range.first[rank - 1] + 1 }
    runs.push(run)
    size += run.size
  }

  seed = Sim.below(1 << 40)
  for layout in both_forms(axes) {
    expect layout.size == size and layout.runs().list() == runs
    for run in runs {
      for position in [-1, 0, seed % run.size, run.size - 1, run.size] {
        var tuple = copy run.first
        tuple[rank - 1] += position
        if 0 <= position < run.size {
          offset = run.offset + position
          expect layout.offset(tuple) == offset and layout.tuple(offset) == tuple
        } else {
          expect layout.offset(tuple) is none
        }
      }
    }
  }
}

test "large, uneven tables agree with the model" (_run: u64) {
  match Sim.below(4) {
    0 => expect_same_ranges_as_model(random_uneven<2>(2000))
    1 => expect_same_ranges_as_model(random_uneven<3>(50))
    2 => expect_same_ranges_as_model(random_uneven<4>(14))
    else => expect_same_ranges_as_model(random_uneven<5>(8))
  }
}

test "a band may cross more than half of Int" {
  expect_same_as_model(parse_axes(["-3 <= i <= 3", "{1 << 61}*i <= j <= {1 << 61}*i + 1"]))
}

test "the flat form is only used while it's nearly as small as the general one" {
  small = Layout.parse(["0 <= n < 1000", "0 <= l <= 1", "-l <= m <= l"])
  large = Layout.parse(["0 <= n < 1100", "0 <= l <= 1", "-l <= m <= l"])
  expect small.tables is :flat(_) and large.tables is :general(_)
  for offset in 0..small.size { expect large.tuple(offset) == small.tuple(offset) }
}

test "many copies of a band still get the flat form" {
  expect Layout.parse(["0 <= n < 46000", "0 <= i < 46000", "i <= j <= i"]).tables is :flat(_)
}

test "sizes on each side of a 32-bit cell's limit are exact" {
  size = (1 << 31) + each(-2..=2)
  layout = Layout.parse(["0 <= a <= 1", "a <= b <= {size - 2} - {size - 3}*a"])
  expect layout.size == size and layout.offset([1, 1]) == size - 1
  expect layout.tuple(size - 2) == [0, size - 2] and layout.tuple(size - 1) == [1, 1]
}

test "familiar shapes agree with the model" {
  expect_same_as_model(parse_axes(["0 <= n <= 2", "0 <= l <= 5", "-l <= m <= l"]))
  expect_same_as_model(parse_axes(["0 <= a < 6", "0 <= b <= a", "0 <= c <= b", "0 <= d <= c"]))
  expect_same_as_model(parse_axes(["0 <= a <= 6", "0 <= b <= 6 - a", "0 <= c <= 6 - a - b"]))
  expect_same_as_model(parse_axes([
    "0 <= a <= 4",
    "0 <= b <= 4",
    "max(a - b, b - a) <= s <= min(a + b, 5)",
    "-s <= t <= s",
  ]))
}

test "prefixes that lead nowhere take no slots" {
  // Only every third a has a tuple.
  expect_same_as_model(parse_axes([
    "-7 <= a <= 7",
    "-4 <= b <= 4",
    "max(a, 3*b) <= c <= min(a, 3*b)",
  ]))
  expect_same_as_model(parse_axes(["0 <= a <= 3", "0 <= b <= 3", "1 <= c <= 0"]))
  expect_same_as_model(parse_axes(["1 <= a <= 0", "0 <= b <= a"]))
}

test "ranges that are far apart agree with the model" {
  axes = parse_axes(["0 <= a <= 2", "1000000*a <= b <= 1000000*a + 1", "b <= c <= b + 1"])
  expect_same_as_model(axes)
}

test "indexes may be at the ends of Int" {
  layout = Layout.parse(["{most - 1} <= a <= {most}", "-1 - a <= b <= {least + 1}"])
  expect layout.size == 3
  expect layout.offset([most - 1, least + 1]) == 0
  expect layout.offset([most, least]) == 1 and layout.tuple(1) == [most, least]
  expect layout.runs().map(run => run.first) == [[most - 1, least + 1], [most, least]]
  expect layout.offset([most, most]) is none and layout.offset([least, least]) is none
}

test "a range with a step may reach both ends of Int" {
  layout = Layout.parse(["{least} <= i <= {most}, i = 0 mod 4"])
  expect layout.size == 4_611_686_018_427_387_904
  expect layout.offset([0]) == 2_305_843_009_213_693_952 and layout.offset([most]) is none
  expect layout.tuple(layout.size - 1) == [9_223_372_036_854_775_804]

  run = try layout.run([])
  expect layout.runs().list() == [run]
  expect run.low() == least and run.high() == 9_223_372_036_854_775_804
  expect run.offset_of(run.high()) == layout.size - 1

  expect Layout.parse(["{least} <= i <= {most}, i = 0 mod 2"]) fails LayoutError.too_many_tuples
}

test "a sum can't overflow at a skipped value" {
  expect Layout.parse(["0 <= l <= 2, l = 1 mod 2", "0 <= m <= 3, m = {most}*l mod 2"]).size == 2
}

test "the largest size is the largest Int" {
  expect Layout.parse(["1 <= a <= {most}"]).offset([most]) == most - 1
  expect Layout.parse(["0 <= a <= {most}"]) fails LayoutError.too_many_tuples
  expect Layout.parse(["0 <= a <= 1", "a <= b < {most}"]) fails LayoutError.too_many_tuples
  expect Layout.parse([
    "{least} <= a <= {most}",
    "1 <= b <= {most}",
  ]) fails LayoutError.too_many_tuples
  expect Layout.parse(["{least} <= a <= {most}", "1 <= b <= 0"]).size == 0
}

test "an offset survives a round trip in a layout that's nearly as large as an Int" (seed: u64) {
  layout = Layout.parse(["0 <= a < 200", "0 <= n < 6000000000000", "0 <= b <= a", "0 <= c <= b"])
  expect layout.size == 8_120_400_000_000_000_000

  for offset in [
    Int(seed % u64(layout.size)),
    Int(seed *% 0x9e37_79b9_7f4a_7c15 % u64(layout.size)),
  ] {
    [a, n, b, c] = try layout.tuple(offset)
    expect 0 <= c <= b <= a < 200 and 0 <= n < 6_000_000_000_000
    expect layout.offset([a, n, b, c]) == offset
  }
}

test "a run goes from its least allowed index to its greatest" {
  layout = Layout.parse(["-3 <= l <= 2", "-7 <= m <= 7, m = l + 1 mod 3"])
  runs = layout.runs().list()
  expect layout.size == 30 and runs.size == 6 and runs.all(run => run.size == 5 and run.step == 3)
  expect runs[..3].map(run => (run.first[0], run.offset, run.low(), run.high()))
    == [(-3, 0, -5, 7), (-2, 5, -7, 5), (-1, 10, -6, 6)]
  expect runs[1].offset_of(-1) == 7

  var expected = List<[Int; 2]>(), asked = List<[Int; 2]>()
  for l in -3..=2 {
    for m in -7..=7 {
      if (m - l - 1) % 3 == 0 { expected.push([l, m]) }
    }
  }

  _ = Array.filled_by(layout, tuple => {
    asked.push(tuple)
    0
  })

  expect asked == expected
}

test "a run has no offset for a skipped index, as for one beyond its ends" {
  run = try Layout.parse(["0 <= l <= 3", "0 <= m <= l, m = l mod 2"]).run([3])
  expect run.low() == 1 and run.high() == 3 and run.offset_of(3) == run.offset + 1

  sim.allow_panics(1)
  index = each(-1, 0, 2, 4, 5)
  expect tasks.isolated(() => run.offset_of(index)) fails tasks.StopReport { .. }
}

test "a range in which no value fits is empty" {
  layout = Layout.parse(["0 <= l <= 4", "l <= m <= l, m = 1 mod 2"])
  expect layout.size == 2
    and layout.runs().list() == [
      Run { first: [1, 1], offset: 0, size: 1, step: 2 },
      Run { first: [3, 3], offset: 1, size: 1, step: 2 },
    ]

  expect Layout.parse(["{most} <= i <= {most}, i = {least} mod 2"]).size == 0
}

test "runs skip prefixes that lead nowhere, without visiting each" {
  layout = Layout.parse(["0 <= n < 20000", "-10000 <= a <= 10000", "max(a, -a) <= b <= 0"])
  expect layout.runs().count() == 20_000
}

// The tuples of axes that each allow `low` and `low + 1`, worked out in i128. It's none if a bound
// passes the ends of Int as its terms are added.
fn pairs_from(lows: [Bound]) -> List<List<Int>>? {
  var prefixes: List<List<Int>> = [[]]
  for low in lows {
    var longer = List<List<Int>>()
    for prefix in prefixes {
      for extra in 0..=1 {
        var index = low.constant + extra
        for at, multiple in low.multiples {
          index = try Int.of(i128(multiple) * prefix[at] + index)
        }

        longer.push(prefix + [index])
      }
    }

    prefixes = longer
  }

  prefixes
}

type BelowMost = Int where it < Int.max_value()

test "huge numbers are laid out exactly, or refused if a sum overflows" (
  constants: [BelowMost; 3],
  multiples: [Int; 3],
) {
  lows = [
    Bound { constant: constants[0] },
    Bound { constant: constants[1], multiples: [multiples[0]] },
    Bound { constant: constants[2], multiples: [multiples[1], multiples[2]] },
  ]

  axes = [pair_axis(lows[0]), pair_axis(lows[1]), pair_axis(lows[2])]
  if pairs_from(lows) is some(tuples) {
    layout = Layout.new(axes)
    expect layout.size == 8
    for offset, indexes in tuples {
      tuple = [indexes[0], indexes[1], indexes[2]]
      expect layout.offset(tuple) == offset and layout.tuple(offset) == tuple
    }
  } else {
    expect Layout.new(axes) fails :bound_overflows
  }
}

fn pair_axis(low: Bound) -> Axis {
  Axis { lows: [low], highs: [Bound { ..low, constant: low.constant + 1 }] }
}
