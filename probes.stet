// Looks for a band among the rows of a last index that has a step.
//
// Its bounds alone don't say where that is. Between parallel bounds the allowed values may zigzag,
// and they may move steadily while the bounds drift by less than a step. So this tries a few rows,
// and works out how far the rows around each stay steady.
part of building

// Returns the longest steady rows in the `size` states that begin with `state`, if there are at
// least `needed` of them. The probes are just close enough that so many can't fit between two.
fn longest_probed(axis: Axis, state: [Int], slopes: [i128], size: i128, needed: i128) -> Steady {
  require axis.step() > 1, state.size == slopes.size
  claim result.count == 0 or is_steady(axis, state, slopes, size, result)

  var longest = Steady {}, probe: i128 = 0, spacing = max(needed - 1, 1)
  while probe < size - 1 {
    found = steady_around(axis, state, slopes, size, probe)
    if found.count > spacing { (longest, spacing) = (found, found.count) }
    probe += spacing
  }

  longest
}

// Returns the rows that are in line with row number `probe` and the one after it.
fn steady_around(axis: Axis, state: [Int], slopes: [i128], size: i128, probe: i128) -> Steady {
  require axis.step() > 1, state.size == slopes.size
  claim result.count == 0 or is_steady(axis, state, slopes, size, result)

  here = state_along(state, slopes, probe)
  (low, high) = range_of(axis, here)
  if low > high { return Steady {} }

  (next_low, _) = range_of(axis, state_along(state, slopes, probe + 1))
  slope = next_low.checked_sub(low) else return Steady {}

  // These are in indexes, and not in rungs.
  (lows_end, highs_end, step) = (axis.lows.size, axis.lows.size + axis.highs.size, axis.step())
  least = here[highs_end] + i128(low) * step
  greatest = here[highs_end] + i128(high) * step
  drift = slopes[highs_end] + i128(slope) * step

  below =
    List.filled_by(lows_end, at => Margin { size: least - here[at], gain: drift - slopes[at] })
  above = List.filled_by(axis.highs.size, at => Margin {
    size: here[lows_end + at] - greatest,
    gain: slopes[lows_end + at] - drift,
  })

  (back, on) =
    while_outermost(above, step, while_outermost(below, step, (-probe, size - 1 - probe)))

  // A lookup multiplies the slope by a number of rows, and that has to fit in an Int.
  if on < back or Int.of((on - back) * slope) is none { return Steady {} }
  prove every row in back..=on {
    has_range(axis, advanced(state, slopes, probe + row), low + row * slope, high + row * slope)
  } by {
    prove advanced(here, slopes, row) == advanced(state, slopes, probe + row)
    margins_give_range(axis, here, slopes, low, high, slope, below, above, row)
  }

  Steady { first: probe + back, count: on - back + 1, slope }
}

fn state_along(state: [Int], slopes: [i128], rows: i128) -> List<Int> {
  require state.size == slopes.size
  claim result == advanced(state, slopes, rows)

  List.filled_by(state.size, at => Int(state[at] + rows * slopes[at]))
}

// How far inside a bound a value is at the probe, and what that gains with each row.
type Margin { size: i128, gain: i128 }

// The first and the last of some rows, counting from the probe.
type Reach = (i128, i128)

// Narrows a reach to the rows around the probe in which the value is inside each of these bounds,
// and the one a step further out isn't.
fn while_outermost(margins: [Margin], step: Step, reach: Reach) -> Reach {
  claim reach.0 <= result.0 and result.1 <= reach.1
  claim every row in result.0..=result.1 { is_outermost(margins, step, row) }

  (first, last) = with_margins_of(0, margins, reach)
  (roomy_first, roomy_last) = with_margins_of(step, margins, (first, last))
  if roomy_first > roomy_last { return (first, last) }
  if roomy_first > 0 { (first, roomy_first - 1) } else { (roomy_last + 1, last) }
}

// Narrows a reach to just the rows in which each margin is at least `least`.
fn with_margins_of(least: Int, margins: [Margin], reach: Reach) -> Reach {
  claim reach.0 <= result.0 and result.1 <= reach.1
  claim every row in reach.0..=reach.1 {
    (result.0 <= row <= result.1) == are_at_least(margins, margins.size, least, row)
  }

  var (first, last) = reach
  for at, Margin { size, gain } in margins {
    invariant every row in reach.0..=reach.1 {
      (first <= row <= last) == are_at_least(margins, at, least, row)
    }

    slack = size - least
    if gain > 0 { first = max(first, -slack.floor_div(gain)) }
    if gain < 0 { last = min(last, slack.floor_div(-gain)) }
    if gain == 0 and slack < 0 { last = min(last, first - 1) }
  }

  (first, last)
}
