// Why the rows that the search for a band finds are steady.
part of building

spec fn may_be_band(
  axis: Axis,
  lines: Lines,
  stretches: [Stretch],
  at: Int,
  steady: Steady,
) -> Bool {
  if steady.count == 0 { return true }
  Stretch { line, from, to } = stretches.get(at) else return false
  is_steady(axis, lines.state(Point { line, position: from }), lines.gains(), to - from + 1, steady)
}

// Whether the ranges of the steady states are as a band would have them.
spec fn is_steady(axis: Axis, state: [Int], slopes: [Int], size: Int, steady: Steady) -> Bool {
  first = advanced(state, slopes, steady.first)
  (low, high) = (low_in(axis, first), high_in(axis, first))
  0 <= steady.first < steady.first + steady.count <= size
    and low <= high
    and every row in 0..steady.count {
      moved = advanced(state, slopes, steady.first + row)
      has_range(axis, moved, low + row * steady.slope, high + row * steady.slope)
    }
}

// The range of the first steady state gives those of the others.
proof fn steady_from(
  axis: Axis,
  lines: Lines,
  stretch: Stretch,
  steady: Steady,
  low: Int,
  high: Int,
) {
  spec from = stretch.from + steady.first

  require steady.count != 0, may_be_band(axis, lines, [stretch], 0, steady)
  require has_range(axis, lines.state(Point { line: stretch.line, position: from }), low, high)

  claim low <= high
  claim every row in 0..steady.count {
    state = lines.state(Point { line: stretch.line, position: from + row })
    has_range(axis, state, low + row * steady.slope, high + row * steady.slope)
  }

  spec start = Point { line: stretch.line, position: stretch.from }
  moves_along(lines, start, steady.first)
}

// Whether each of the first `count` margins is at least `least`, in this row.
spec fn are_at_least(margins: [Margin], count: Int, least: Int, row: Int) -> Bool {
  if count <= 0 or count > margins.size { return true }
  Margin { size, gain } = margins[count - 1]
  are_at_least(margins, count - 1, least, row) and size + row * gain >= least
}

spec fn is_outermost(margins: [Margin], step: Int, row: Int) -> Bool {
  are_at_least(margins, margins.size, 0, row) and not are_at_least(margins, margins.size, step, row)
}

proof fn each_is_at_least(margins: [Margin], count: Int, least: Int, row: Int) {
  require 0 <= count <= margins.size
  claim are_at_least(margins, count, least, row)
    == every at in 0..count { margins[at].size + row * margins[at].gain >= least }

  if count > 0 { each_is_at_least(margins, count - 1, least, row) }
}

spec fn are_margins_below(
  margins: [Margin],
  axis: Axis,
  state: [Int],
  slopes: [Int],
  edge: Edge,
) -> Bool {
  margins.size == axis.lows.size <= min(state.size, slopes.size) and every at, margin in margins {
    margin.size == edge.start - state[at] and margin.gain == edge.slope - slopes[at]
  }
}

spec fn are_margins_above(
  margins: [Margin],
  axis: Axis,
  state: [Int],
  slopes: [Int],
  edge: Edge,
) -> Bool {
  lows_end = axis.lows.size
  margins.size == axis.highs.size
    and bound_count(axis) <= min(state.size, slopes.size)
    and every at, margin in margins {
      margin.size == state[lows_end + at] - edge.start
        and margin.gain == slopes[lows_end + at] - edge.slope
    }
}

// Whether `low` is one of the axis's lower bounds, and `high` is one of its upper ones.
spec fn are_bounds(axis: Axis, state: [Int], slopes: [Int], low: Edge, high: Edge) -> Bool {
  bound_count(axis) <= state.size == slopes.size
    and (any at in 0..axis.lows.size { low.start == state[at] and low.slope == slopes[at] })
    and any at in axis.lows.size..bound_count(axis) {
      high.start == state[at] and high.slope == slopes[at]
    }
}

// With no step, bounds that are inside all the others are the ends of the row's range.
proof fn tightest_give_range(
  axis: Axis,
  state: [Int],
  slopes: [Int],
  low: Edge,
  high: Edge,
  below: [Margin],
  above: [Margin],
  row: Int,
) {
  require axis.step() == 1, are_bounds(axis, state, slopes, low, high)
  require are_margins_below(below, axis, state, slopes, low),
    are_at_least(below, below.size, 0, row)
  require are_margins_above(above, axis, state, slopes, high),
    are_at_least(above, above.size, 0, row)

  spec moved = advanced(state, slopes, row)
  spec (first, last) = (low.start + row * low.slope, high.start + row * high.slope)
  claim low_in(axis, moved) == first and high_in(axis, moved) == last

  (lows, highs) = (moved[..axis.lows.size], moved[axis.lows.size..bound_count(axis)])
  each_is_at_least(below, below.size, 0, row)
  each_is_at_least(above, above.size, 0, row)
  prove every at, margin in below { margin.size + row * margin.gain == first - lows[at] }
  prove every at, margin in above { margin.size + row * margin.gain == highs[at] - last }

  // No margin is negative, and each edge is itself a bound.
  prove greatest(lows) == first and least(highs) == last
}

// With a step, indexes that are outermost on both sides are the ends of the row's range.
proof fn margins_give_range(
  axis: Axis,
  here: [Int],
  slopes: [Int],
  low: Int,
  high: Int,
  slope: Int,
  below: [Margin],
  above: [Margin],
  row: Int,
) {
  spec (lows_end, sum_at, step) = (axis.lows.size, bound_count(axis), axis.step())

  require step > 1, sum_at < here.size == slopes.size, low <= high

  spec drift = slopes[sum_at] + slope * step
  spec lower = Edge { start: here[sum_at] + low * step, slope: drift }
  spec upper = Edge { start: here[sum_at] + high * step, slope: drift }

  require are_margins_below(below, axis, here, slopes, lower)
  require are_margins_above(above, axis, here, slopes, upper)
  require is_outermost(below, step, row), is_outermost(above, step, row)

  claim has_range(axis, advanced(here, slopes, row), low + row * slope, high + row * slope)

  state = advanced(here, slopes, row)
  (first, last) = (low + row * slope, high + row * slope)
  each_is_at_least(below, below.size, 0, row)
  each_is_at_least(below, below.size, step, row)
  each_is_at_least(above, above.size, 0, row)
  each_is_at_least(above, above.size, step, row)
  prove every at, margin in below {
    margin.size + row * margin.gain == state[sum_at] + first * step - state[..lows_end][at]
  }

  prove every at, margin in above {
    margin.size + row * margin.gain == state[lows_end..sum_at][at] - (state[sum_at] + last * step)
  }

  prove 0 <= state[sum_at] + first * step - greatest(state[..lows_end]) < step
  prove 0 <= least(state[lows_end..sum_at]) - (state[sum_at] + last * step) < step
  rung_is_inside(axis, state, first)
  rung_is_inside(axis, state, first - 1)
}
