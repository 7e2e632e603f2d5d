// Converts between a tuple's indexes and the rungs that the tables hold in their place.
//
// An index that has a step is `base + rung * step`, where its base is its condition's sum. A
// skipped value lies between two rungs. Any other index has a base of 0 and a step of 1.
part proofs/ladders

import hint
import ./bounds { Axis, Bound, Step }

// One index's step, and the sum that gives its base. A step above 1 has a `reciprocal`, which is
// -2^64 / step. It's negative so that it fits when the step is 2.
type Ladder<rank> { step: Step = 1, reciprocal: Int = 0, constant: Int = 0, multiples: [Int; rank] }

// Only proofs keep `axes`, which are the bounds that it was made from.
pub type Ladders<rank> { each: [Ladder<rank>; rank], pub readonly axes: ProofOnly<List<Axis>> }

// Returns none if no index has a step, so that each is its own rung.
pub fn Ladders.of(axes: [Axis; rank]) -> Box<Ladders<rank>>? {
  if axes.all(axis => axis.step() == 1) { return none }

  var ladders = [Ladder<rank> { multiples: [0; rank] }; rank]
  for at, axis in axes {
    if axis.step() > 1 and axis.condition is some(condition) {
      edit ladder = ladders[at]
      (ladder.step, ladder.constant) = (axis.step(), condition.sum.constant)
      ladder.reciprocal = Int(-((i128(1) << 64) / ladder.step))
      for used in 0..at { ladder.multiples[used] = condition.sum.multiple_of(used) }
    }
  }

  Box.of(Ladders { each: ladders, axes: proof_only(axes) })
}

pub inline fn Ladders.step(self, at: Int) -> Step { @each[at].step }

pub fn Ladders.are_like(self, other: Ladders<rank>) -> Bool { @each == other.each }

// Returns a prefix's rungs, followed by zeros, or none if an index is skipped. After an index
// that's out of its range, the rungs may be anything.
pub inline fn Ladders.to_rungs(self, prefix: [Int]) -> [Int; rank]? {
  require prefix.size <= rank

  var rungs = [0; rank]
  for at, index in prefix {
    ladder = @each[at]
    rungs[at] = if ladder.step == 1 { index } else { try ladder.rung_of(prefix[..at], index) }
  }

  rungs
}

// Returns the tuple that has these rungs, which the bounds have to allow.
pub inline fn Ladders.to_indexes(self, rungs: [Int; rank]) -> [Int; rank] {
  @finish(@sheet_of(rungs), rungs)
}

// The work of `to_indexes` that doesn't depend on the last two rungs, and so is the same for a
// whole sheet. `sums` has the other indexes, and then what those add up to in the last two bases.
pub type SheetSums<rank> { rungs: [Int; rank], sums: [Int; rank] }

// Like `to_indexes`, but quicker if the tuple is in the same sheet as the `latest` one was.
pub inline fn Ladders.to_indexes_after(
  self,
  edit latest: SheetSums<rank>?,
  rungs: [Int; rank],
) -> [Int; rank] {
  if latest is some(sheet) and (rank - 2).all_below(at => sheet.rungs[at] == rungs[at]) {
    return @finish(sheet, rungs)
  }

  sheet = @sheet_of(rungs)
  latest = sheet
  @finish(sheet, rungs)
}

inline fn Ladders.sheet_of(self, rungs: [Int; rank]) -> SheetSums<rank> {
  outer = max(rank - 2, 0)
  var sums = copy rungs
  for at, ladder in @each {
    if ladder.step == 1 { continue }
    base = ladder.base_after(sums[..min(at, outer)])
    sums[at] = if at < outer { base +% rungs[at] *% ladder.step } else { base }
  }

  SheetSums { rungs, sums }
}

inline fn Ladders.finish(self, sheet: SheetSums<rank>, rungs: [Int; rank]) -> [Int; rank] {
  outer = max(rank - 2, 0)
  var tuple = copy sheet.sums
  for at in outer..rank {
    ladder = @each[at]
    if ladder.step == 1 {
      tuple[at] = rungs[at]
    } else {
      if at > outer {
        tuple[at] = tuple[at] +% ladder.multiples[outer] *% tuple[outer]
      }

      tuple[at] = tuple[at] +% rungs[at] *% ladder.step
    }
  }

  tuple
}

// After indexes that the bounds allow, the sum fits in an Int. So it's exact, even if a term wraps.
inline fn Ladder.base_after(self, earlier: [Int]) -> Int {
  require earlier.size <= rank

  var sum = @constant
  for used, index in earlier { sum = sum +% @multiples[used] *% index }
  sum
}

// A division would take as long as the rest of a lookup, so this multiplies by the reciprocal and
// rounds. That's exact for any multiple of the step.
inline fn Ladder.rung_of(self, earlier: [Int], index: Int) -> Int? {
  require earlier.size <= rank

  base = @base_after(earlier)
  distance = index.checked_sub(base) else {
    hint.cold_path()
    if index.floor_mod(@step) != base.floor_mod(@step) { return none }
    return index.floor_div(@step) - base.floor_div(@step)
  }

  rung = 0 -% Int.wrap((i128(distance) * @reciprocal +% (i128(1) << 63)) >> 64)
  if rung.checked_mul(@step) == distance { rung } else { none }
}

// Returns the number that's `count` steps from `start`. They may cover more than half of Int.
pub inline fn stepped(start: Int, count: Int, step: Step) -> Int { Int(start + i128(count) * step) }
