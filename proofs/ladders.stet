// What rungs mean, in exact arithmetic.
part of ladders

// The index at rung 0, for the axis that comes after these indexes.
pub spec fn base_after(axes: [Axis], earlier: [Int]) -> Int {
  base_so_far(axes, earlier.size, earlier)
}

// What the first few indexes add up to in the base of axis `at`.
spec fn base_so_far(axes: [Axis], at: Int, earlier: [Int]) -> Int {
  axis = axes.get(at) else return 0
  if axis.step() > 1 and axis.condition is some(condition) {
    condition.sum.value_after(earlier)
  } else {
    0
  }
}

pub spec fn step_at(axes: [Axis], at: Int) -> Int {
  claim result >= 1

  axis = axes.get(at) else return 1
  axis.step()
}

// The prefix that has these rungs.
pub spec fn indexes_at(axes: [Axis], rungs: [Int]) -> [Int] {
  claim result.size == rungs.size

  rung = rungs.last() else return []
  earlier = indexes_at(axes, rungs[..rungs.size - 1])
  earlier + [base_after(axes, earlier) + rung * step_at(axes, earlier.size)]
}

// The rung at or below each index of a prefix.
pub spec fn rungs_of(axes: [Axis], prefix: [Int]) -> [Int] {
  claim result.size == prefix.size

  index = prefix.last() else return []
  earlier = prefix[..prefix.size - 1]
  rungs_of(axes, earlier)
    + [(index - base_after(axes, earlier)).floor_div(step_at(axes, earlier.size))]
}

// Whether none of a prefix's indexes is skipped.
pub spec fn is_on_rungs(axes: [Axis], prefix: [Int]) -> Bool {
  indexes_at(axes, rungs_of(axes, prefix)) == prefix
}

// Whether each index that these rungs lead to fits in an Int, and so does its base.
pub spec fn are_in_range(axes: [Axis], rungs: [Int]) -> Bool {
  rung = rungs.last() else return true
  earlier = rungs[..rungs.size - 1]
  base = base_after(axes, indexes_at(axes, earlier))
  are_in_range(axes, earlier) and fits(base) and fits(base + rung * step_at(axes, earlier.size))
}

// A shorter prefix has the first few of the rungs.
pub proof fn first_rungs(axes: [Axis], prefix: [Int], size: Int) {
  require 0 <= size <= prefix.size
  claim rungs_of(axes, prefix[..size]) == rungs_of(axes, prefix)[..size]

  if size < prefix.size { first_rungs(axes, prefix[..prefix.size - 1], size) }
}

pub proof fn first_indexes(axes: [Axis], rungs: [Int], size: Int) {
  require 0 <= size <= rungs.size
  claim indexes_at(axes, rungs[..size]) == indexes_at(axes, rungs)[..size]
  claim if are_in_range(axes, rungs) { are_in_range(axes, rungs[..size]) }

  if size < rungs.size { first_indexes(axes, rungs[..rungs.size - 1], size) }
}

// How one index follows from those before it.
pub proof fn index_on_rung(axes: [Axis], rungs: [Int], at: Int) {
  spec prefix = indexes_at(axes, rungs)

  require 0 <= at < rungs.size

  claim prefix[at] == base_after(axes, prefix[..at]) + rungs[at] * step_at(axes, at)
  claim if are_in_range(axes, rungs) { fits(base_after(axes, prefix[..at])) and fits(prefix[at]) }
}

pub proof fn rungs_come_back(axes: [Axis], rungs: [Int]) {
  claim rungs_of(axes, indexes_at(axes, rungs)) == rungs

  if rungs.last() is some(rung) {
    earlier = rungs[..rungs.size - 1]
    rungs_come_back(axes, earlier)
    whole_steps(rung, step_at(axes, earlier.size))
  }
}

pub proof fn whole_steps(count: Int, step: Int) {
  require step >= 1
  claim (count * step).floor_div(step) == count
  claim (count * step) % step == 0 and (count * step) / step == count
}

// How a prefix's rungs follow from those of all but its last index.
pub proof fn last_rung(axes: [Axis], prefix: [Int]) {
  require prefix.size > 0

  spec at = prefix.size - 1
  spec (rungs, distance) = (rungs_of(axes, prefix), prefix[at] - base_after(axes, prefix[..at]))
  claim rungs[..at] == rungs_of(axes, prefix[..at])
    and rungs[at] == distance.floor_div(step_at(axes, at))
  claim is_on_rungs(axes, prefix)
    == (is_on_rungs(axes, prefix[..at]) and rungs[at] * step_at(axes, at) == distance)
}

// Counting a distance's steps from some rung, in place of from 0.
pub proof fn steps_apart(distance: Int, rung: Int, step: Int) {
  require step >= 1

  spec rest = distance - rung * step
  claim (rest % step == 0) == (distance.floor_div(step) * step == distance)
  claim if rest % step == 0 { rest / step == distance.floor_div(step) - rung }
}

// Whether an Int is what's left of an exact number when it wraps.
spec fn wraps_to(exact: Int, wrapped: Int) -> Bool { (exact - wrapped) % (1 << 64) == 0 }

// Whether this is the ladder of axis `at`.
spec fn Ladder.is_of(self, axes: [Axis], at: Int) -> Bool {
  axis = axes.get(at) else return false
  if @step == 1 { return axis.step() == 1 }

  Condition { sum, step } = axis.condition else return false
  @step == step
    and @reciprocal == -((1 << 64) / @step)
    and @constant == sum.constant
    and every used in 0..min(at, rank) { @multiples[used] == (sum.multiples.get(used) else 0) }
}

spec fn Ladder.sum_after(self, earlier: [Int]) -> Int {
  index = earlier.last() else return @constant
  at = earlier.size - 1
  @sum_after(earlier[..at]) + (@multiples.get(at) else 0) * index
}

proof fn ladder_gives_base<rank>(ladder: Ladder<rank>, axes: [Axis], at: Int, earlier: [Int]) {
  require ladder.is_of(axes, at), ladder.step > 1, earlier.size <= at < rank
  claim ladder.sum_after(earlier) == base_so_far(axes, at, earlier)

  if earlier.size > 0 {
    ladder_gives_base(ladder, axes, at, earlier[..earlier.size - 1])
  }
}

// Why `rung_of` finds each multiple of the step. The error in the reciprocal is less than a step,
// so the product is off by less than the distance, which is at most half of 2^64.
proof fn reciprocal_is_close(step: Int, rung: Int) {
  require step > 1, fits(rung * step)

  spec product = rung * step * -((1 << 64) / step)
  claim 0 <= product + (1 << 63) + rung * (1 << 64) < 1 << 64

  error = (1 << 64) % step

  // Apart from the rung, the product has just that error for each step.
  prove product + rung * (1 << 64) == rung * error

  // What's left over is nearer to 0 than the distance is, and on the same side.
  prove if rung >= 0 { 0 <= rung * error <= rung * step } else { rung * step < rung * error <= 0 }
}

// Whether these are the sums for a sheet, if its rungs are in range.
pub spec fn SheetSums.is_right(self, axes: [Axis]) -> Bool {
  outer = max(rank - 2, 0)
  prefix = indexes_at(axes, @rungs[..outer])
  if are_in_range(axes, @rungs[..outer]) {
    @sums[..outer] == prefix and every at in outer..rank {
      step_at(axes, at) == 1 or wraps_to(base_so_far(axes, at, prefix), @sums[at])
    }
  }
}

pub spec fn is_right_sheet<rank>(axes: [Axis], latest: SheetSums<rank>?) -> Bool {
  if latest is some(sheet) { sheet.is_right(axes) }
}

// Whether these rungs are those of the prefix, as far as `to_rungs` can know. That's so
// if either of the two is in range.
pub spec fn has_rungs(axes: [Axis], prefix: [Int], rungs: [Int]) -> Bool {
  rungs.size == prefix.size
    and (not are_in_range(axes, rungs) or indexes_at(axes, rungs) == prefix)
    and (not is_in_range(axes, prefix) or rungs == rungs_of(axes, prefix))
}

pub spec fn is_in_range(axes: [Axis], prefix: [Int]) -> Bool {
  is_on_rungs(axes, prefix) and are_in_range(axes, rungs_of(axes, prefix))
}

// Whether this is the rung of the index that follows `earlier`, or none if that's skipped.
spec fn is_rung(axes: [Axis], earlier: [Int], index: Int, found: Int?) -> Bool {
  (base, step) = (base_after(axes, earlier), step_at(axes, earlier.size))
  rung = found else return (index - base) % step != 0
  base + rung * step == index
}

proof fn one_more_rung(axes: [Axis], prefix: [Int], rungs: [Int], found: Int?) {
  spec at = rungs.size

  require at < prefix.size, has_rungs(axes, prefix[..at], rungs)
  require if fits(base_after(axes, prefix[..at])) { is_rung(axes, prefix[..at], prefix[at], found) }

  claim if found is some(rung) {
    has_rungs(axes, prefix[..at + 1], rungs + [rung])
  } else {
    not is_in_range(axes, prefix)
  }

  longer = if found is none { prefix } else { prefix[..at + 1] }
  if is_in_range(axes, longer) {
    exact = rungs_of(axes, longer)
    index_on_rung(axes, exact, at)
    whole_steps(exact[at], step_at(axes, at))
  }
}

pub spec fn have_no_steps(axes: [Axis]) -> Bool {
  every axis in axes { axis.step() == 1 }
}

pub proof fn indexes_are_rungs(axes: [Axis], prefix: [Int]) {
  require have_no_steps(axes)
  claim rungs_of(axes, prefix) == prefix and indexes_at(axes, prefix) == prefix

  if prefix.size > 0 { indexes_are_rungs(axes, prefix[..prefix.size - 1]) }
}

// Whether each prefix has the same rungs under both.
pub spec fn share_rungs(axes: [Axis], others: [Axis]) -> Bool {
  axes.size == others.size
    and every at in 0..axes.size { have_same_ladder(axes[at], others[at], at) }
}

spec fn have_same_ladder(axis: Axis, other: Axis, at: Int) -> Bool {
  if axis.step() != other.step() { return false }
  if axis.step() > 1 and axis.condition is some(a) and other.condition is some(b) {
    a.sum.constant == b.sum.constant and every used in 0..at {
      (a.sum.multiples.get(used) else 0) == (b.sum.multiples.get(used) else 0)
    }
  }
}

proof fn bases_agree(axes: [Axis], others: [Axis], at: Int, earlier: [Int]) {
  require share_rungs(axes, others), earlier.size <= at
  claim base_so_far(axes, at, earlier) == base_so_far(others, at, earlier)

  if earlier.size > 0 { bases_agree(axes, others, at, earlier[..earlier.size - 1]) }
}

pub proof fn indexes_agree(axes: [Axis], others: [Axis], rungs: [Int]) {
  require share_rungs(axes, others)
  claim indexes_at(axes, rungs) == indexes_at(others, rungs)

  if rungs.size > 0 {
    earlier = rungs[..rungs.size - 1]
    indexes_agree(axes, others, earlier)
    bases_agree(axes, others, earlier.size, indexes_at(axes, earlier))
  }
}
