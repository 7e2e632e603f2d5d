// Looks for a band among the last axis's rows: a long stretch that have one size, and move
// steadily.
part of building

// The `count` states from number `first` of a stretch, along which both ends of a range that isn't
// empty go up by `slope`.
type Steady { first: i128 = 0, count: i128 = 0, slope: Int = 0 }

// Lookups have to branch on whether they're in the band. That pays if nearly all of them are, or if
// the band's entries would crowd the cache.
fn least_band_rows(row_count: i128) -> i128 { min(row_count - row_count / 8, 1 << 16) }

// Returns the stretch that has the band, and where in it that is. With no band, its count is 0.
fn find_band(axis: Axis, lines: Lines, stretches: [Stretch], least_rows: i128) -> (Size, Steady)
    fails LayoutError {
  claim if succeeds { may_be_band(axis, lines, stretches, result.0, result.1) }
  claim if succeeds { lines.fit_at(points(stretches)) }

  // A sum that overflows does so at an end of its stretch, and is reported before any total is.
  var state = List.filled(lines.direction.size, 0), steady = Steady {}, band_at: Size = 0
  slopes = lines.slopes()
  bounds = axis.lows.size + axis.highs.size
  for at, stretch in stretches {
    invariant state.size == lines.direction.size and lines.fit_at(points(stretches[..at]))

    lines.write_state(stretch.line, stretch.to, edit state)
    lines.write_state(stretch.line, stretch.from, edit state)
    proof stretch_fits(lines, stretch)
    needed = max(least_rows, steady.count + 1)
    if stretch.size() >= needed {
      found = if axis.step() == 1 {
        longest_steady(axis, state[..bounds], slopes[..bounds], stretch.size())
      } else {
        longest_probed(axis, state, slopes, stretch.size(), needed)
      }

      proof if axis.step() == 1 and found.count != 0 {
        steady_with_sum(axis, state, slopes, stretch.size(), found)
      }

      if found.count >= needed { (steady, band_at) = (found, at) }
    }
  }

  (band_at, steady)
}

// Looks in the `size` states that begin with `state`. The rows are steady where the greatest lower
// bound and the least upper one have the same slope. Along a line the first's slope only rises and
// the second's only falls, so that can only be where the range stops growing.
fn longest_steady(axis: Axis, state: [Int], slopes: [i128], size: i128) -> Steady {
  require state.size == slopes.size == axis.lows.size + axis.highs.size, axis.step() == 1
  claim result.count == 0 or is_steady(axis, state, slopes, size, result)

  var from: i128 = 0, to = size - 1
  while from < to {
    middle = from + (to - from) / 2
    (lower, upper) = tightest_at(axis, state, slopes, middle)
    if slopes[lower] < slopes[upper] { from = middle + 1 } else { to = middle }
  }

  (low, high) = tightest_at(axis, state, slopes, from)
  if slopes[low] != slopes[high] or state[low] > state[high] { return Steady {} }

  // A lookup multiplies the slope by a number of rows, and that has to fit in an Int.
  (first, last) = positions_where_tightest(axis, state, slopes, low, high, size)
  if last < first or Int.of((last - first) * slopes[low]) is none { return Steady {} }

  slope = Int.of(slopes[low]) else return Steady {}
  steady = Steady { first, count: last - first + 1, slope }
  proof tightest_is_steady(axis, state, slopes, low, high, size, steady)
  steady
}

// Returns the numbers of the greatest lower bound and the least upper one, at some position. A tie
// goes to the bound that will be tighter after that.
fn tightest_at(axis: Axis, state: [Int], slopes: [i128], position: i128) -> (Size, Size) {
  require state.size == slopes.size

  sums = List.filled_by(state.size, at => (state[at] + position * slopes[at], slopes[at]))
  lows_end = axis.lows.size
  low = sums[..lows_end].find_max_by(sum => sum) else panic("an axis has a lower bound")
  high = sums[lows_end..].find_min_by(sum => sum) else panic("an axis has an upper bound")
  (low, lows_end + high)
}

// Returns the first and the last position at which no bound is tighter than numbers `low` and
// `high`.
fn positions_where_tightest(
  axis: Axis,
  state: [Int],
  slopes: [i128],
  low: Size,
  high: Size,
  size: i128,
) -> (i128, i128) {
  require low < state.size, high < state.size, state.size == slopes.size
  claim 0 <= result.0 and result.1 < max(size, 0)
  claim every position in result.0..=result.1 {
    are_tightest(axis, advanced(state, slopes, position), low, high, state.size)
  }

  // Each other bound's `slack + position * gain` can't be negative.
  var first: i128 = 0, last = size - 1
  for other in 0..state.size {
    invariant every position in first..=last {
      are_tightest(axis, advanced(state, slopes, position), low, high, other)
    }

    (lesser, greater) = if other < axis.lows.size { (other, low) } else { (high, other) }
    slack = i128(state[greater]) - state[lesser]
    gain = slopes[greater] - slopes[lesser]
    if gain > 0 { first = max(first, -slack.floor_div(gain)) }
    if gain < 0 { last = min(last, slack.floor_div(-gain)) }
    if gain == 0 and slack < 0 { last = -1 }
    prove every position in first..=last { slack + position * gain >= 0 }
  }

  (first, last)
}

// Returns the longest steady rows in the `size` states that begin with `state`, if there are at
// least `needed` of them. The probes are just close enough that so many can't fit between two.
//
// With a step, the bounds alone don't say where those rows are. Between parallel bounds the allowed
// values may zigzag, and they may move steadily while the bounds drift by less than a step. So this
// tries a few rows, and works out how far the rows around each stay steady.
fn longest_probed(axis: Axis, state: [Int], slopes: [i128], size: i128, needed: i128) -> Steady {
  require axis.step() > 1, state.size == slopes.size
  claim result.count == 0 or is_steady(axis, state, slopes, size, result)

  var longest = Steady {}, probe: i128 = 0, spacing = max(needed - 1, 1)
  while probe < size - 1 {
    found = steady_around(axis, state, slopes, size, probe)
    if found.count > spacing { (longest, spacing) = (found, found.count) }
    probe += spacing
  }

  longest
}

// Returns the rows that are in line with row number `probe` and the one after it.
fn steady_around(axis: Axis, state: [Int], slopes: [i128], size: i128, probe: i128) -> Steady {
  require axis.step() > 1, state.size == slopes.size
  claim result.count == 0 or is_steady(axis, state, slopes, size, result)

  here = state_along(state, slopes, probe)
  (low, high) = range_of(axis, here)
  if low > high { return Steady {} }

  (next_low, _) = range_of(axis, state_along(state, slopes, probe + 1))
  slope = next_low.checked_sub(low) else return Steady {}

  // These are in indexes, and not in rungs.
  (lows_end, highs_end, step) = (axis.lows.size, axis.lows.size + axis.highs.size, axis.step())
  least = here[highs_end] + i128(low) * step
  greatest = here[highs_end] + i128(high) * step
  drift = slopes[highs_end] + i128(slope) * step

  below =
    List.filled_by(lows_end, at => Margin { size: least - here[at], gain: drift - slopes[at] })
  above = List.filled_by(axis.highs.size, at => Margin {
    size: here[lows_end + at] - greatest,
    gain: slopes[lows_end + at] - drift,
  })

  (back, on) =
    while_outermost(above, step, while_outermost(below, step, (-probe, size - 1 - probe)))

  // A lookup multiplies the slope by a number of rows, and that has to fit in an Int.
  if on < back or Int.of((on - back) * slope) is none { return Steady {} }
  prove every row in back..=on {
    has_range(axis, advanced(state, slopes, probe + row), low + row * slope, high + row * slope)
  } by {
    prove advanced(here, slopes, row) == advanced(state, slopes, probe + row)
    margins_give_range(axis, here, slopes, low, high, slope, below, above, row)
  }

  Steady { first: probe + back, count: on - back + 1, slope }
}

fn state_along(state: [Int], slopes: [i128], rows: i128) -> List<Int> {
  require state.size == slopes.size
  claim result == advanced(state, slopes, rows)

  List.filled_by(state.size, at => Int(state[at] + rows * slopes[at]))
}

// How far inside a bound a value is at the probe, and what that gains with each row.
type Margin { size: i128, gain: i128 }

// The first and the last of some rows, counting from the probe.
type Reach = (i128, i128)

// Narrows a reach to the rows around the probe in which the value is inside each of these bounds,
// and the one a step further out isn't.
fn while_outermost(margins: [Margin], step: Step, reach: Reach) -> Reach {
  claim reach.0 <= result.0 and result.1 <= reach.1
  claim every row in result.0..=result.1 { is_outermost(margins, step, row) }

  (first, last) = with_margins_of(0, margins, reach)
  (roomy_first, roomy_last) = with_margins_of(step, margins, (first, last))
  if roomy_first > roomy_last { return (first, last) }
  if roomy_first > 0 { (first, roomy_first - 1) } else { (roomy_last + 1, last) }
}

// Narrows a reach to just the rows in which each margin is at least `least`.
fn with_margins_of(least: Int, margins: [Margin], reach: Reach) -> Reach {
  claim reach.0 <= result.0 and result.1 <= reach.1
  claim every row in reach.0..=reach.1 {
    (result.0 <= row <= result.1) == are_at_least(margins, margins.size, least, row)
  }

  var (first, last) = reach
  for at, Margin { size, gain } in margins {
    invariant every row in reach.0..=reach.1 {
      (first <= row <= last) == are_at_least(margins, at, least, row)
    }

    slack = size - least
    if gain > 0 { first = max(first, -slack.floor_div(gain)) }
    if gain < 0 { last = min(last, slack.floor_div(-gain)) }
    if gain == 0 and slack < 0 { last = min(last, first - 1) }
  }

  (first, last)
}
