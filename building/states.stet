// A prefix's state, and the range that it gives the next axis.
//
// A prefix is the first few indexes of a tuple. All that it means to the later axes is what it adds
// to each of their bounds and conditions, and we call that list of sums its state.
part of building

// A state has a sum for each of these: its axis's lower bounds, its upper ones, any condition's
// sum, and then those of the later axes. No code outside this file relies on that order.
fn bounds_of(axes: [Axis]) -> List<Bound> {
  claim result == all_bounds(axes)

  axes.flat_map(axis => {
    bounds = axis.lows + axis.highs
    if axis.condition is some(condition) { bounds + [condition.sum] } else { bounds }
  })
}

// These take a state apart, or any list that has an item for each of its sums.
inline fn lows_of<Item>(axis: Axis, state: [Item]) -> [Item] {
  from state

  state[..axis.lows.size]
}

inline fn highs_of<Item>(axis: Axis, state: [Item]) -> [Item] {
  from state

  state[axis.lows.size..axis.lows.size + axis.highs.size]
}

// The axis has to have a condition.
inline fn condition_sum_of<Item: Plain>(axis: Axis, state: [Item]) -> Item {
  state[axis.lows.size + axis.highs.size]
}

inline fn later_sums_of(axis: Axis, state: [Int]) -> [Int] {
  from state

  state[axis.lows.size + axis.highs.size + Int(axis.condition is not none)..]
}

// What each bound of the later axes gains when this level's index goes up by one.
fn direction_of(axes: [Axis], level: Size) -> List<Int> {
  require level < axes.size
  claim result == slopes_of(axes, level)

  bounds_of(axes[level + 1..]).map(bound => bound.multiple_of(level))
}

// Returns the least rung and the greatest.
inline fn range_of(axis: Axis, state: [Int]) -> (Int, Int) {
  claim has_range(axis, state, result.0, result.1)

  low = lows_of(axis, state).max() else panic("an axis has a lower bound")
  high = highs_of(axis, state).min() else panic("an axis has an upper bound")
  step = axis.step()
  if step == 1 { return (low, high) }

  base = i128(base_of(axis, state))
  (first, last) = (-(base - low).floor_div(step), (high - base).floor_div(step))
  if first <= last { (Int(first), Int(last)) } else { (0, -1) }
}

// The index at rung 0.
inline fn base_of(axis: Axis, state: [Int]) -> Int {
  claim result == base_in(axis, state)

  if axis.step() == 1 { 0 } else { condition_sum_of(axis, state) }
}
