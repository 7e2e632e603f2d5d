// What rungs mean, in exact arithmetic.
part of ladders

// The index at rung 0, for the axis that comes after these indexes.
pub spec fn base_after(axes: [Axis], earlier: [Int]) -> Int {
  axis = axes.get(earlier.size) else return 0
  if axis.step() > 1 and axis.condition is some(condition) {
    condition.sum.value_after(earlier)
  } else {
    0
  }
}

pub spec fn step_at(axes: [Axis], at: Int) -> Int {
  claim result >= 1

  axis = axes.get(at) else return 1
  axis.step()
}

// The prefix that has these rungs.
pub spec fn indexes_at(axes: [Axis], rungs: [Int]) -> [Int] {
  claim result.size == rungs.size

  rung = rungs.last() else return []
  earlier = indexes_at(axes, rungs[..rungs.size - 1])
  earlier + [base_after(axes, earlier) + rung * step_at(axes, earlier.size)]
}

// The rung at or below each index of a prefix.
pub spec fn rungs_of(axes: [Axis], prefix: [Int]) -> [Int] {
  claim result.size == prefix.size

  index = prefix.last() else return []
  earlier = prefix[..prefix.size - 1]
  rungs_of(axes, earlier)
    + [(index - base_after(axes, earlier)).floor_div(step_at(axes, earlier.size))]
}

// Whether none of a prefix's indexes is skipped.
pub spec fn is_on_rungs(axes: [Axis], prefix: [Int]) -> Bool {
  indexes_at(axes, rungs_of(axes, prefix)) == prefix
}
