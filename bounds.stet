// The bounds of an index, as data.

// A constant plus multiples of earlier indexes. `multiples[k]` goes with index k, and those that
// are left off the end are 0.
pub data Bound { constant: Int = 0, multiples: List<Int> = [] }

pub fn Bound.multiple_of(self, index: Size) -> Int { @multiples.get(index) else 0 }

// Allows just the indexes that differ from `sum` by a multiple of `step`, which has to be 1 or
// more.
pub data Condition { sum: Bound = Bound {}, step: Int }

// One index's values. It's at least each of `lows`, at most each of `highs`, and meets any
// condition.
pub data Axis { lows: List<Bound>, highs: List<Bound>, condition: Condition? = none }

pub type Step = Int where it >= 1

// How far apart the index's values are.
internal fn Axis.step(self) -> Step {
  if @condition is some(condition) and condition.step > 1 { condition.step } else { 1 }
}

// The rest of this file says what the bounds mean, in exact arithmetic, for the claims.

// The bound's value, given the indexes that come before its own.
pub spec fn Bound.value_after(self, earlier: [Int]) -> Int {
  index = earlier.last() else return @constant
  at = earlier.size - 1
  @value_after(earlier[..at]) + index * (@multiples.get(at) else 0)
}

pub spec fn Axis.admits(self, earlier: [Int], index: Int) -> Bool {
  (every low in @lows { low.value_after(earlier) <= index })
    and (every high in @highs { index <= high.value_after(earlier) })
    and if @condition is some(Condition { sum, step }) {
      step >= 1 and (index - sum.value_after(earlier)) % step == 0
    }
}

// Whether each index of a tuple, or of a prefix, is within its bounds.
pub spec fn allows(axes: [Axis], tuple: [Int]) -> Bool {
  tuple.size <= axes.size and every at, index in tuple { axes[at].admits(tuple[..at], index) }
}

// Whether each axis has a bound on both sides and no step below 1, and only uses earlier indexes.
pub spec fn are_well_formed(axes: [Axis]) -> Bool {
  every at, axis in axes { axis.is_well_formed(at) }
}

pub spec fn Axis.is_well_formed(self, at: Int) -> Bool {
  @lows.size > 0
    and @highs.size > 0
    and (every bound in @lows + @highs { bound.only_uses(at) })
    and if @condition is some(Condition { sum, step }) { step >= 1 and sum.only_uses(at) }
}

pub spec fn Bound.only_uses(self, count: Int) -> Bool {
  every used, multiple in @multiples { used < count or multiple == 0 }
}
