// Converts between a tuple's indexes and the rungs that the tables hold in their place.
//
// An index that has a step is `base + rung * step`, where its base is its condition's sum. A
// skipped value lies between two rungs. Any other index has a base of 0 and a step of 1.
part proofs/ladders

import ./bounds { Axis, Bound, Step }

// One index's step, and the sum that gives its base.
type Ladder<rank> { step: Step = 1, constant: Int = 0, multiples: [Int; rank] }

// Only proofs keep `axes`, which are the bounds that it was made from.
pub type Ladders<rank> { each: [Ladder<rank>; rank], pub readonly axes: ProofOnly<List<Axis>> }

// Returns none if no index has a step, so that each is its own rung.
pub fn Ladders.of(axes: [Axis; rank]) -> Box<Ladders<rank>>? {
  if axes.all(axis => axis.step() == 1) { return none }

  var ladders = [Ladder<rank> { multiples: [0; rank] }; rank]
  for at, axis in axes {
    if axis.step() > 1 and axis.condition is some(condition) {
      edit ladder = ladders[at]
      (ladder.step, ladder.constant) = (axis.step(), condition.sum.constant)
      for used in 0..at { ladder.multiples[used] = condition.sum.multiple_of(used) }
    }
  }

  Box.of(Ladders { each: ladders, axes: proof_only(axes) })
}

pub inline fn Ladders.step(self, at: Int) -> Step { @each[at].step }

pub fn Ladders.are_like(self, other: Ladders<rank>) -> Bool { @each == other.each }

// Returns a prefix's rungs, followed by zeros. It's none if an index is skipped, or if a sum
// overflows, which it doesn't after indexes that the bounds allow.
pub inline fn Ladders.to_rungs(self, prefix: [Int]) -> [Int; rank]? {
  require prefix.size <= rank

  var rungs = [0; rank]
  for at, index in prefix {
    ladder = @each[at]
    rungs[at] = if ladder.step == 1 {
      index
    } else {
      try steps_between(try ladder.base_after(prefix[..at]), index, ladder.step)
    }
  }

  rungs
}

// Returns the tuple that has these rungs, which the bounds have to allow.
pub inline fn Ladders.to_indexes(self, rungs: [Int; rank]) -> [Int; rank] {
  var tuple = copy rungs
  for at, ladder in @each {
    if ladder.step > 1 {
      base = ladder.base_after(tuple[..at]) else panic("an allowed tuple's sums fit")
      tuple[at] = stepped(base, rungs[at], ladder.step)
    }
  }

  tuple
}

inline fn Ladder.base_after(self, earlier: [Int]) -> Int? {
  require earlier.size <= rank

  var sum = @constant
  for used, index in earlier { sum = try Int.of(sum + i128(@multiples[used]) * index) }
  sum
}

// Returns the number that's `count` steps from `start`. They may cover more than half of Int.
pub inline fn stepped(start: Int, count: Int, step: Step) -> Int { Int(start + i128(count) * step) }

// Undoes `stepped`. Returns none if `end` is between two steps, or if the count doesn't fit.
pub inline fn steps_between(start: Int, end: Int, step: Step) -> Int? {
  distance = i128(end) - start
  if distance % step == 0 { Int.of(distance / step) } else { none }
}
