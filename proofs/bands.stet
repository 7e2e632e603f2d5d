// Why the rows that the search for a band finds are steady.
part of building

spec fn may_be_band(
  axis: Axis,
  lines: Lines,
  stretches: [Stretch],
  at: Int,
  steady: Steady,
) -> Bool {
  if steady.count == 0 { return true }
  Stretch { line, from, to } = stretches.get(at) else return false
  is_steady(axis, lines.state(Point { line, position: from }), lines.gains(), to - from + 1, steady)
}

// Whether the ranges of the steady states are as a band would have them.
spec fn is_steady(axis: Axis, state: [Int], slopes: [Int], size: Int, steady: Steady) -> Bool {
  first = advanced(state, slopes, steady.first)
  (low, high) = (low_in(axis, first), high_in(axis, first))
  0 <= steady.first < steady.first + steady.count <= size
    and low <= high
    and every row in 0..steady.count {
      moved = advanced(state, slopes, steady.first + row)
      has_range(axis, moved, low + row * steady.slope, high + row * steady.slope)
    }
}

// The range of the first steady state gives those of the others.
proof fn steady_from(
  axis: Axis,
  lines: Lines,
  stretch: Stretch,
  steady: Steady,
  low: Int,
  high: Int,
) {
  spec from = stretch.from + steady.first

  require steady.count != 0, may_be_band(axis, lines, [stretch], 0, steady)
  require has_range(axis, lines.state(Point { line: stretch.line, position: from }), low, high)

  claim low <= high
  claim every row in 0..steady.count {
    state = lines.state(Point { line: stretch.line, position: from + row })
    has_range(axis, state, low + row * steady.slope, high + row * steady.slope)
  }

  spec start = Point { line: stretch.line, position: stretch.from }
  moves_along(lines, start, steady.first)
}

// Whether none of the first `count` bounds is tighter than `low` or `high`, on its side.
spec fn are_tightest(axis: Axis, state: [Int], low: Int, high: Int, count: Int) -> Bool {
  0 <= low < state.size and 0 <= high < state.size and every other in 0..min(count, state.size) {
    if other < axis.lows.size { state[other] <= state[low] } else { state[high] <= state[other] }
  }
}

proof fn tightest_is_steady(
  axis: Axis,
  state: [Int],
  slopes: [Int],
  low: Int,
  high: Int,
  size: Int,
  steady: Steady,
) {
  require state.size == slopes.size == bound_count(axis),
    axis.step() == 1,
    0 <= low < axis.lows.size <= high < state.size
  require slopes[low] == slopes[high] == steady.slope, state[low] <= state[high]
  require 0 <= steady.first, steady.count > 0, steady.first + steady.count <= size
  require every row in steady.first..steady.first + steady.count {
    are_tightest(axis, advanced(state, slopes, row), low, high, state.size)
  }

  claim is_steady(axis, state, slopes, size, steady)
}

// With a step of 1, a condition's sum makes no difference.
proof fn steady_with_sum(axis: Axis, state: [Int], slopes: [Int], size: Int, steady: Steady) {
  spec count = bound_count(axis)

  require axis.step() == 1, count <= state.size == slopes.size
  require is_steady(axis, state[..count], slopes[..count], size, steady)

  claim is_steady(axis, state, slopes, size, steady)

  prove every row in steady.first..steady.first + steady.count {
    (short, whole) = (advanced(state[..count], slopes[..count], row), advanced(state, slopes, row))
    low_in(axis, short) == low_in(axis, whole) and high_in(axis, short) == high_in(axis, whole)
  } by {
    prove advanced(state[..count], slopes[..count], row) == advanced(state, slopes, row)[..count]
  }
}

// Whether each of the first `count` margins is at least `least`, some rows from the probe.
spec fn are_at_least(margins: [Margin], count: Int, least: Int, row: Int) -> Bool {
  if count <= 0 or count > margins.size { return true }
  Margin { size, gain } = margins[count - 1]
  are_at_least(margins, count - 1, least, row) and size + row * gain >= least
}

spec fn is_outermost(margins: [Margin], step: Int, row: Int) -> Bool {
  are_at_least(margins, margins.size, 0, row) and not are_at_least(margins, margins.size, step, row)
}

proof fn each_is_at_least(margins: [Margin], count: Int, least: Int, row: Int) {
  require 0 <= count <= margins.size
  claim are_at_least(margins, count, least, row)
    == every at in 0..count { margins[at].size + row * margins[at].gain >= least }

  if count > 0 { each_is_at_least(margins, count - 1, least, row) }
}

// Values that are outermost on both sides are the ends of the row's range.
proof fn margins_give_range(
  axis: Axis,
  here: [Int],
  slopes: [Int],
  low: Int,
  high: Int,
  slope: Int,
  below: [Margin],
  above: [Margin],
  row: Int,
) {
  spec (lows_end, sum_at, step) = (axis.lows.size, bound_count(axis), axis.step())

  require step > 1, sum_at < here.size == slopes.size, low <= high
  require below.size == lows_end, above.size == axis.highs.size

  spec drift = slopes[sum_at] + slope * step

  require every at, margin in below {
    margin.size == here[sum_at] + low * step - here[at] and margin.gain == drift - slopes[at]
  }

  require every at, margin in above {
    margin.size == here[lows_end + at] - (here[sum_at] + high * step)
      and margin.gain == slopes[lows_end + at] - drift
  }

  require is_outermost(below, step, row), is_outermost(above, step, row)

  claim has_range(axis, advanced(here, slopes, row), low + row * slope, high + row * slope)

  state = advanced(here, slopes, row)
  (first, last) = (low + row * slope, high + row * slope)
  each_is_at_least(below, below.size, 0, row)
  each_is_at_least(below, below.size, step, row)
  each_is_at_least(above, above.size, 0, row)
  each_is_at_least(above, above.size, step, row)
  prove every at, margin in below {
    margin.size + row * margin.gain == state[sum_at] + first * step - state[..lows_end][at]
  }

  prove every at, margin in above {
    margin.size + row * margin.gain == state[lows_end..sum_at][at] - (state[sum_at] + last * step)
  }

  prove 0 <= state[sum_at] + first * step - greatest(state[..lows_end]) < step
  prove 0 <= least(state[lows_end..sum_at]) - (state[sum_at] + last * step) < step
  rung_is_inside(axis, state, first)
  rung_is_inside(axis, state, first - 1)
}
