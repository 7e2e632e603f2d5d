// Looks for a band: a long stretch of the last axis's rows that have one size, and move steadily.
part of building

// The `count` states from number `first` of a stretch, along which both ends of a range that isn't
// empty go up by `slope`.
type Steady { first: i128 = 0, count: i128 = 0, slope: Int = 0 }

// Lookups have to branch on whether they're in the band. That pays if nearly all of them are, or if
// the band's entries would crowd the cache.
fn least_band_rows(row_count: i128) -> i128 { min(row_count - row_count / 8, 1 << 16) }

// Returns the stretch that has the band, and where in it that is. With no band, its count is 0.
fn find_band(axis: Axis, lines: Lines, stretches: [Stretch], least_rows: i128) -> (Size, Steady)
    fails LayoutError {
  claim if succeeds { may_be_band(axis, lines, stretches, result.0, result.1) }
  claim if succeeds { lines.fit_at(points(stretches)) }

  // A sum that overflows does so at an end of its stretch, and is reported before any total is.
  var state = List.filled(lines.direction.size, 0), steady = Steady {}, band_at: Size = 0
  slopes = lines.slopes()
  for at, stretch in stretches {
    invariant state.size == lines.direction.size and lines.fit_at(points(stretches[..at]))

    lines.write_state(stretch.line, stretch.to, edit state)
    lines.write_state(stretch.line, stretch.from, edit state)
    proof stretch_fits(lines, stretch)
    needed = max(least_rows, steady.count + 1)
    if stretch.size() >= needed {
      found = if axis.step() == 1 {
        longest_steady(axis, state, slopes, stretch.size())
      } else {
        longest_probed(axis, state, slopes, stretch.size(), needed)
      }

      if found.count >= needed { (steady, band_at) = (found, at) }
    }
  }

  (band_at, steady)
}

// Looks in the `size` states that begin with `state`, for an axis with no step. The rows are steady
// where the greatest lower bound and the least upper one have the same slope. Along a line the
// first's slope only rises and the second's only falls, so that can only be where the range stops
// growing.
fn longest_steady(axis: Axis, state: [Int], slopes: [i128], size: i128) -> Steady {
  require state.size == slopes.size, axis.step() == 1
  claim result.count == 0 or is_steady(axis, state, slopes, size, result)

  var from: i128 = 0, to = size - 1
  while from < to {
    middle = from + (to - from) / 2
    (lower, upper) = tightest_at(axis, state, slopes, middle)
    if lower.slope < upper.slope { from = middle + 1 } else { to = middle }
  }

  (low, high) = tightest_at(axis, state, slopes, from)
  if low.slope != high.slope or low.start > high.start { return Steady {} }

  // They stay the tightest while neither is outside any other bound on its side.
  below = margins_below(axis, state, slopes, low)
  above = margins_above(axis, state, slopes, high)
  (first, last) = with_margins_of(0, above, with_margins_of(0, below, (0, size - 1)))

  // A lookup multiplies the slope by a number of rows, and that has to fit in an Int.
  if last < first or Int.of((last - first) * low.slope) is none { return Steady {} }

  slope = Int.of(low.slope) else return Steady {}
  prove every row in first..=last {
    has_range(axis, advanced(state, slopes, row), low.start + row * slope, high.start + row * slope)
  } by {
    tightest_give_range(axis, state, slopes, low, high, below, above, row)
  }

  Steady { first, count: last - first + 1, slope }
}

// Returns the lower bound that's greatest at some row, and the upper one that's least. A tie goes
// to the bound that will be tighter after that.
fn tightest_at(axis: Axis, state: [Int], slopes: [i128], row: i128) -> (Edge, Edge) {
  require state.size == slopes.size
  claim are_bounds(axis, state, slopes, result.0, result.1)

  sums = List.filled_by(state.size, at => (state[at] + row * slopes[at], slopes[at]))
  low = lows_of(axis, sums).find_max_by(sum => sum) else panic("an axis has a lower bound")
  high = highs_of(axis, sums).find_min_by(sum => sum) else panic("an axis has an upper bound")
  (
    Edge { start: lows_of(axis, state)[low], slope: lows_of(axis, slopes)[low] },
    Edge { start: highs_of(axis, state)[high], slope: highs_of(axis, slopes)[high] },
  )
}

// Returns the longest steady rows in the `size` states that begin with `state`, if there are at
// least `needed` of them. The probes are just close enough that so many can't fit between two.
//
// With a step, the bounds alone don't say where those rows are. Between parallel bounds the allowed
// values may zigzag, and they may move steadily while the bounds drift by less than a step. So this
// tries a few rows, and works out how far the rows around each stay steady.
fn longest_probed(axis: Axis, state: [Int], slopes: [i128], size: i128, needed: i128) -> Steady {
  require axis.step() > 1, state.size == slopes.size
  claim result.count == 0 or is_steady(axis, state, slopes, size, result)

  var longest = Steady {}, probe: i128 = 0, spacing = max(needed - 1, 1)
  while probe < size - 1 {
    found = steady_around(axis, state, slopes, size, probe)
    if found.count > spacing { (longest, spacing) = (found, found.count) }
    probe += spacing
  }

  longest
}

// Returns the rows that are in line with row number `probe` and the one after it.
fn steady_around(axis: Axis, state: [Int], slopes: [i128], size: i128, probe: i128) -> Steady {
  require axis.step() > 1, state.size == slopes.size
  claim result.count == 0 or is_steady(axis, state, slopes, size, result)

  here = state_along(state, slopes, probe)
  (low, high) = range_of(axis, here)
  if low > high { return Steady {} }

  (next_low, _) = range_of(axis, state_along(state, slopes, probe + 1))
  slope = next_low.checked_sub(low) else return Steady {}

  // These are in indexes, and not in rungs.
  (base, step) = (condition_sum_of(axis, here), axis.step())
  drift = condition_sum_of(axis, slopes) + i128(slope) * step
  below = margins_below(axis, here, slopes, Edge { start: base + i128(low) * step, slope: drift })
  above = margins_above(axis, here, slopes, Edge { start: base + i128(high) * step, slope: drift })

  (back, on) =
    while_outermost(above, step, while_outermost(below, step, (-probe, size - 1 - probe)))

  // A lookup multiplies the slope by a number of rows, and that has to fit in an Int.
  if on < back or Int.of((on - back) * slope) is none { return Steady {} }
  prove every row in back..=on {
    has_range(axis, advanced(state, slopes, probe + row), low + row * slope, high + row * slope)
  } by {
    prove advanced(here, slopes, row) == advanced(state, slopes, probe + row)
    margins_give_range(axis, here, slopes, low, high, slope, below, above, row)
  }

  Steady { first: probe + back, count: on - back + 1, slope }
}

fn state_along(state: [Int], slopes: [i128], rows: i128) -> List<Int> {
  require state.size == slopes.size
  claim result == advanced(state, slopes, rows)

  List.filled_by(state.size, at => Int(state[at] + rows * slopes[at]))
}

// Narrows a reach to the rows around the probe in which an edge is inside each of these bounds,
// and the index a step further out isn't.
fn while_outermost(margins: [Margin], step: Step, reach: Reach) -> Reach {
  claim reach.0 <= result.0 and result.1 <= reach.1
  claim every row in result.0..=result.1 { is_outermost(margins, step, row) }

  (first, last) = with_margins_of(0, margins, reach)
  (roomy_first, roomy_last) = with_margins_of(step, margins, (first, last))
  if roomy_first > roomy_last { return (first, last) }
  if roomy_first > 0 { (first, roomy_first - 1) } else { (roomy_last + 1, last) }
}

// The rest of this file is what both searches use. Rows count from the one whose state is given.

// One end of the rows' ranges. It's the index `start` in row 0, and gains `slope` with each row.
type Edge { start: i128, slope: i128 }

// How far inside a bound an edge is in row 0, and what that gains with each row.
type Margin { size: i128, gain: i128 }

// The first and the last of some rows.
type Reach = (i128, i128)

// The margin between an edge and each lower bound.
fn margins_below(axis: Axis, state: [Int], slopes: [i128], edge: Edge) -> List<Margin> {
  claim are_margins_below(result, axis, state, slopes, edge)

  (lows, low_slopes) = (lows_of(axis, state), lows_of(axis, slopes))
  List.filled_by(lows.size, at => Margin {
    size: edge.start - lows[at],
    gain: edge.slope - low_slopes[at],
  })
}

// The margin between an edge and each upper bound.
fn margins_above(axis: Axis, state: [Int], slopes: [i128], edge: Edge) -> List<Margin> {
  claim are_margins_above(result, axis, state, slopes, edge)

  (highs, high_slopes) = (highs_of(axis, state), highs_of(axis, slopes))
  List.filled_by(highs.size, at => Margin {
    size: highs[at] - edge.start,
    gain: high_slopes[at] - edge.slope,
  })
}

// Narrows a reach to just the rows in which each margin is at least `least`.
fn with_margins_of(least: Int, margins: [Margin], reach: Reach) -> Reach {
  claim reach.0 <= result.0 and result.1 <= reach.1
  claim every row in reach.0..=reach.1 {
    (result.0 <= row <= result.1) == are_at_least(margins, margins.size, least, row)
  }

  var (first, last) = reach
  for at, Margin { size, gain } in margins {
    invariant every row in reach.0..=reach.1 {
      (first <= row <= last) == are_at_least(margins, at, least, row)
    }

    slack = size - least
    if gain > 0 { first = max(first, -slack.floor_div(gain)) }
    if gain < 0 { last = min(last, slack.floor_div(-gain)) }
    if gain == 0 and slack < 0 { last = min(last, first - 1) }
  }

  (first, last)
}
