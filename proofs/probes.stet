// Why the rows around a probe are steady.
part of building

// Whether each of the first `count` margins is at least `least`, some rows from the probe.
spec fn are_at_least(margins: [Margin], count: Int, least: Int, row: Int) -> Bool {
  if count <= 0 or count > margins.size { return true }
  Margin { size, gain } = margins[count - 1]
  are_at_least(margins, count - 1, least, row) and size + row * gain >= least
}

spec fn is_outermost(margins: [Margin], step: Int, row: Int) -> Bool {
  are_at_least(margins, margins.size, 0, row) and not are_at_least(margins, margins.size, step, row)
}

proof fn each_is_at_least(margins: [Margin], count: Int, least: Int, row: Int) {
  require 0 <= count <= margins.size
  claim are_at_least(margins, count, least, row)
    == every at in 0..count { margins[at].size + row * margins[at].gain >= least }

  if count > 0 { each_is_at_least(margins, count - 1, least, row) }
}

// Values that are outermost on both sides are the ends of the row's range.
proof fn margins_give_range(
  axis: Axis,
  here: [Int],
  slopes: [Int],
  low: Int,
  high: Int,
  slope: Int,
  below: [Margin],
  above: [Margin],
  row: Int,
) {
  spec (lows_end, sum_at, step) = (axis.lows.size, bound_count(axis), axis.step())

  require step > 1, sum_at < here.size == slopes.size, low <= high
  require below.size == lows_end, above.size == axis.highs.size

  spec drift = slopes[sum_at] + slope * step

  require every at, margin in below {
    margin.size == here[sum_at] + low * step - here[at] and margin.gain == drift - slopes[at]
  }

  require every at, margin in above {
    margin.size == here[lows_end + at] - (here[sum_at] + high * step)
      and margin.gain == slopes[lows_end + at] - drift
  }

  require is_outermost(below, step, row), is_outermost(above, step, row)

  claim has_range(axis, advanced(here, slopes, row), low + row * slope, high + row * slope)

  state = advanced(here, slopes, row)
  (first, last) = (low + row * slope, high + row * slope)
  each_is_at_least(below, below.size, 0, row)
  each_is_at_least(below, below.size, step, row)
  each_is_at_least(above, above.size, 0, row)
  each_is_at_least(above, above.size, step, row)
  prove every at, margin in below {
    margin.size + row * margin.gain == state[sum_at] + first * step - state[..lows_end][at]
  }

  prove every at, margin in above {
    margin.size + row * margin.gain == state[lows_end..sum_at][at] - (state[sum_at] + last * step)
  }

  prove 0 <= state[sum_at] + first * step - greatest(state[..lows_end]) < step
  prove 0 <= least(state[lows_end..sum_at]) - (state[sum_at] + last * step) < step
  rung_is_inside(axis, state, first)
  rung_is_inside(axis, state, first - 1)
}
