// What the builder's states mean, for its proofs.
part of building

spec fn bound_count(axis: Axis) -> Int { axis.lows.size + axis.highs.size }

// The index at rung 0, for an axis whose sums are at the front of this state.
spec fn base_in(axis: Axis, state: [Int]) -> Int {
  if axis.step() == 1 { 0 } else { state.get(bound_count(axis)) else 0 }
}

spec fn greatest(sums: [Int]) -> Int {
  opaque

  claim every sum in sums { sum <= result }
  claim sums.size == 0 or sums.has(result)

  last = sums.last() else return 0
  if sums.size == 1 { last } else { max(greatest(sums[..sums.size - 1]), last) }
}

spec fn least(sums: [Int]) -> Int {
  opaque

  claim every sum in sums { sum >= result }
  claim sums.size == 0 or sums.has(result)

  last = sums.last() else return 0
  if sums.size == 1 { last } else { min(least(sums[..sums.size - 1]), last) }
}

// The least and the greatest rung that such a state allows.
spec fn low_in(axis: Axis, state: [Int]) -> Int {
  opaque

  low = greatest(state[..min(axis.lows.size, state.size)])
  -(base_in(axis, state) - low).floor_div(axis.step())
}

spec fn high_in(axis: Axis, state: [Int]) -> Int {
  opaque

  high = least(state[min(axis.lows.size, state.size)..min(bound_count(axis), state.size)])
  (high - base_in(axis, state)).floor_div(axis.step())
}

// Whether the rungs `low..=high`, which may be none, are those that the state allows.
spec fn has_range(axis: Axis, state: [Int], low: Int, high: Int) -> Bool {
  if low > high { return low_in(axis, state) > high_in(axis, state) }
  low == low_in(axis, state) and high == high_in(axis, state)
}

// Whether none of the first `count` bounds is tighter than `low` or `high`, on its side.
spec fn are_tightest(axis: Axis, state: [Int], low: Int, high: Int, count: Int) -> Bool {
  0 <= low < state.size and 0 <= high < state.size and every other in 0..min(count, state.size) {
    if other < axis.lows.size { state[other] <= state[low] } else { state[high] <= state[other] }
  }
}

// The state that's further along a line by `times` its direction.
spec fn advanced(state: [Int], direction: [Int], times: Int) -> [Int] {
  claim result.size == state.size
  claim every at in 0..min(state.size, direction.size) {
    result[at] == state[at] + times * direction[at]
  }

  range_list(0, state.size).map(at => state[at] + times * (direction.get(at) else 0))
}

spec data Point { line: Int, position: Int }

spec fn Stretch.points(self) -> [Point] {
  claim result.size == max(@to - @from + 1, 0)
  claim every at in 0..result.size { result[at] == Point { line: @line, position: @from + at } }

  range_list(@from, @to + 1).map(position => Point { line: @line, position })
}

// A level's states are numbered in the order of its stretches. This is where each one is.
spec fn points(stretches: [Stretch]) -> [Point] {
  last = stretches.last() else return []
  points(stretches[..stretches.size - 1]) + last.points()
}

proof fn points_join(earlier: [Stretch], later: [Stretch]) {
  claim points(earlier + later) == points(earlier) + points(later)
}

// What each sum gains from one position of a line to the next.
spec fn Lines.gains(self) -> [Int] {
  claim result.size == @direction.size
  claim every at in 0..result.size { result[at] == @direction[at] * @step }

  @direction.map(multiple => multiple * @step)
}

spec fn Lines.state(self, point: Point) -> [Int] {
  if point.line < 0 or point.line >= @origins.size { return [] }
  advanced(@origins[point.line], @direction, point.position * @step)
}

proof fn moves_along(lines: Lines, point: Point, count: Int) {
  claim advanced(lines.state(point), lines.gains(), count)
    == lines.state(Point { line: point.line, position: point.position + count })
}

spec fn all_fit(state: [Int]) -> Bool {
  every sum in state { fits(sum) }
}

// Whether every sum fits in an Int, in each of these states.
spec fn Lines.fit_at(self, points: [Point]) -> Bool {
  every point in points { all_fit(@state(point)) }
}

// Sums that fit at both ends of a stretch do so all along it.
proof fn stretch_fits(lines: Lines, stretch: Stretch) {
  require all_fit(lines.state(Point { line: stretch.line, position: stretch.from }))
  require all_fit(lines.state(Point { line: stretch.line, position: stretch.to }))
  claim lines.fit_at(stretch.points())

  moves_along(
    lines,
    Point { line: stretch.line, position: stretch.from },
    stretch.to - stretch.from,
  )
  prove every count in 0..=stretch.to - stretch.from {
    all_fit(lines.state(stretch.points()[count]))
  } by {
    moves_along(lines, Point { line: stretch.line, position: stretch.from }, count)
  }
}

// Whether each row has the range that its state gives it.
spec fn has_rows_for(rows: DraftRows, axis: Axis, lines: Lines, points: [Point]) -> Bool {
  rows.count() == points.size and every at, point in points {
    has_range(axis, lines.state(point), rows.low_of(at), rows.low_of(at) + rows.size_of(at) - 1)
  }
}

// The same, for the rows that are listed.
spec fn lists(listed: [Entry<Int, Int>], axis: Axis, lines: Lines, points: [Point]) -> Bool {
  is_rising(listed)
    and ends_fit(listed)
    and listed.size == points.size + 1
    and every at, point in points {
      Entry { start, item: low } = listed[at]
      has_range(axis, lines.state(point), low, low + listed[at + 1].start - start - 1)
    }
}

spec fn keeps_starts(shorter: [Entry<Int, Int>], longer: [Entry<Int, Int>]) -> Bool {
  shorter.size <= longer.size and every at, entry in shorter { longer[at].start == entry.start }
}

proof fn band_fits_in(
  rows: DraftRows,
  axis: Axis,
  lines: Lines,
  earlier: [Point],
  banded: [Point],
  later: [Point],
) {
  spec band = rows.band

  require rows.is_sound(), lists(rows.listed, axis, lines, earlier + later)
  require band.from == earlier.size, band.to == band.from + banded.size
  require every row, point in banded {
    low = band.low + row * band.slope
    has_range(axis, lines.state(point), low, low + band.size - 1)
  }

  claim has_rows_for(rows, axis, lines, earlier + banded + later)
}

spec fn may_be_band(
  axis: Axis,
  lines: Lines,
  stretches: [Stretch],
  at: Int,
  steady: Steady,
) -> Bool {
  if steady.count == 0 { return true }
  Stretch { line, from, to } = stretches.get(at) else return false
  is_steady(axis, lines.state(Point { line, position: from }), lines.gains(), to - from + 1, steady)
}

// The range of the first steady state gives those of the others.
proof fn steady_from(
  axis: Axis,
  lines: Lines,
  stretch: Stretch,
  steady: Steady,
  low: Int,
  high: Int,
) {
  spec from = stretch.from + steady.first

  require steady.count != 0, may_be_band(axis, lines, [stretch], 0, steady)
  require has_range(axis, lines.state(Point { line: stretch.line, position: from }), low, high)

  claim low <= high
  claim every row in 0..steady.count {
    state = lines.state(Point { line: stretch.line, position: from + row })
    has_range(axis, state, low + row * steady.slope, high + row * steady.slope)
  }

  spec start = Point { line: stretch.line, position: stretch.from }
  moves_along(lines, start, steady.first)
}

// Whether the ranges of the steady states are as a band would have them.
spec fn is_steady(axis: Axis, state: [Int], slopes: [Int], size: Int, steady: Steady) -> Bool {
  first = advanced(state, slopes, steady.first)
  (low, high) = (low_in(axis, first), high_in(axis, first))
  0 <= steady.first < steady.first + steady.count <= size
    and low <= high
    and every row in 0..steady.count {
      moved = advanced(state, slopes, steady.first + row)
      has_range(axis, moved, low + row * steady.slope, high + row * steady.slope)
    }
}

proof fn tightest_is_steady(
  axis: Axis,
  state: [Int],
  slopes: [Int],
  low: Int,
  high: Int,
  size: Int,
  steady: Steady,
) {
  require state.size == slopes.size == bound_count(axis),
    axis.step() == 1,
    0 <= low < axis.lows.size <= high < state.size
  require slopes[low] == slopes[high] == steady.slope, state[low] <= state[high]
  require 0 <= steady.first, steady.count > 0, steady.first + steady.count <= size
  require every row in steady.first..steady.first + steady.count {
    are_tightest(axis, advanced(state, slopes, row), low, high, state.size)
  }

  claim is_steady(axis, state, slopes, size, steady)
}

// With a step of 1, a condition's sum makes no difference.
proof fn steady_with_sum(axis: Axis, state: [Int], slopes: [Int], size: Int, steady: Steady) {
  spec count = bound_count(axis)

  require axis.step() == 1, count <= state.size == slopes.size
  require is_steady(axis, state[..count], slopes[..count], size, steady)

  claim is_steady(axis, state, slopes, size, steady)

  prove every row in steady.first..steady.first + steady.count {
    (short, whole) = (advanced(state[..count], slopes[..count], row), advanced(state, slopes, row))
    low_in(axis, short) == low_in(axis, whole) and high_in(axis, short) == high_in(axis, whole)
  } by {
    prove advanced(state[..count], slopes[..count], row) == advanced(state, slopes, row)[..count]
  }
}
