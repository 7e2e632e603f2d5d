// Converts between a tuple's indexes and the rungs that the tables hold in their place.
//
// An index that has a step is `base + rung * step`, where its base is its condition's sum. A
// skipped value lies between two rungs. Any other index has a base of 0 and a step of 1.
part proofs/ladders

import ./bounds { Axis, Condition, Step }
import ./rows { fits }

// One index's step, and the sum that gives its base. A step above 1 has a `reciprocal`, which is
// -2^64 / step. It's negative so that it fits when the step is 2.
type Ladder<rank> { step: Step = 1, reciprocal: Int = 0, constant: Int = 0, multiples: [Int; rank] }

// Only proofs keep `axes`, which are the bounds that it was made from.
pub type Ladders<rank> { each: [Ladder<rank>; rank], pub readonly axes: ProofOnly<List<Axis>> }
  claim @axes.size == rank and every at, ladder in @each { ladder.is_of(@axes, at) }

// Returns none if no index has a step, so that each is its own rung.
pub fn Ladders.of(axes: [Axis; rank]) -> Box<Ladders<rank>>? {
  claim if result is some(ladders) { ladders.axes == axes[..] } else { have_no_steps(axes) }

  if axes.all(axis => axis.step() == 1) { return none }

  var ladders = [Ladder<rank> { multiples: [0; rank] }; rank]
  for at, axis in axes {
    invariant every done in 0..at { ladders[done].is_of(axes, done) }
    invariant every later in at..rank { ladders[later].step == 1 }

    if axis.step() > 1 and axis.condition is some(condition) {
      ladders[at] = Ladder.of(condition, at)
    }
  }

  Box.of(Ladders { each: ladders, axes: proof_only(axes) })
}

fn Ladder.of(condition: Condition, at: Size) -> Ladder<rank> {
  require condition.step > 1, at < rank

  Condition { sum, step } = condition
  var multiples = [0; rank]
  for used in 0..at { multiples[used] = sum.multiple_of(used) }
  Ladder { step, reciprocal: Int(-((i128(1) << 64) / step)), constant: sum.constant, multiples }
}

pub inline fn Ladders.step(self, at: Int) -> Step {
  require 0 <= at < rank
  claim result == step_at(@axes, at)

  @each[at].step
}

pub fn Ladders.are_like(self, other: Ladders<rank>) -> Bool {
  claim if result { share_rungs(@axes, other.axes) }

  @each == other.each
}

// Returns a prefix's rungs, followed by zeros, or none if an index is skipped. After an index
// that's out of its range, the rungs may be anything.
pub inline fn Ladders.to_rungs(self, prefix: [Int]) -> [Int; rank]? {
  require prefix.size <= rank
  claim never panics
  claim if result is some(rungs) {
    has_rungs(@axes, prefix, rungs[..prefix.size])
  } else {
    not is_in_range(@axes, prefix)
  }

  var rungs = [0; rank]
  for at, index in prefix {
    invariant has_rungs(@axes, prefix[..at], rungs[..at])

    ladder = @each[at]
    found: Int? = if ladder.step == 1 { index } else { ladder.rung_of(prefix[..at], index) }
    proof {
      if ladder.step > 1 { ladder_gives_base(ladder, @axes, at, prefix[..at]) }
      one_more_rung(@axes, prefix, rungs[..at], found)
    }

    rungs[at] = try found
  }

  rungs
}

// Returns the tuple that has these rungs, which the bounds have to allow.
pub inline fn Ladders.to_indexes(self, rungs: [Int; rank]) -> [Int; rank] {
  claim if are_in_range(@axes, rungs) { result[..] == indexes_at(@axes, rungs) }

  @finish(@sheet_of(rungs), rungs)
}

// The work of `to_indexes` that doesn't depend on the last two rungs, and so is the same for a
// whole sheet. `sums` has the other indexes, and then what those add up to in the last two bases.
pub type SheetSums<rank> { rungs: [Int; rank], sums: [Int; rank] }

// Like `to_indexes`, but quicker if the tuple is in the same sheet as the `latest` one was.
pub inline fn Ladders.to_indexes_after(
  self,
  edit latest: SheetSums<rank>?,
  rungs: [Int; rank],
) -> [Int; rank] {
  spec was_right = is_right_sheet(@axes, old latest)
  claim if was_right { is_right_sheet(@axes, latest) }
  claim if was_right and are_in_range(@axes, rungs) { result[..] == indexes_at(@axes, rungs) }

  if latest is some(sheet) and (rank - 2).all_below(at => sheet.rungs[at] == rungs[at]) {
    return @finish(sheet, rungs)
  }

  sheet = @sheet_of(rungs)
  latest = sheet
  @finish(sheet, rungs)
}

inline fn Ladders.sheet_of(self, rungs: [Int; rank]) -> SheetSums<rank> {
  claim result.rungs == rungs and result.is_right(@axes)

  outer = max(rank - 2, 0)
  spec is_in_range = are_in_range(@axes, rungs[..outer])
  spec prefix = indexes_at(@axes, rungs[..outer])
  var sums = copy rungs
  for at, ladder in @each {
    invariant every later in at..rank { sums[later] == rungs[later] }
    invariant if is_in_range {
      every done in 0..at {
        if done < outer {
          sums[done] == prefix[done]
        } else {
          step_at(@axes, done) == 1 or wraps_to(base_so_far(@axes, done, prefix), sums[done])
        }
      }
    }

    proof if at < outer { index_on_rung(@axes, rungs[..outer], at) }
    if ladder.step == 1 { continue }

    proof ladder_gives_base(ladder, @axes, at, sums[..min(at, outer)])
    base = ladder.base_after(sums[..min(at, outer)])
    sums[at] = if at < outer { add_times(base, rungs[at], ladder.step) } else { base }
  }

  SheetSums { rungs, sums }
}

// Adds the last two rungs to their sheet's sums.
inline fn Ladders.finish(self, sheet: SheetSums<rank>, rungs: [Int; rank]) -> [Int; rank] {
  spec is_ready = sheet.is_right(@axes)
    and sheet.rungs[..max(rank - 2, 0)] == rungs[..max(rank - 2, 0)]
    and are_in_range(@axes, rungs)
  spec exact = indexes_at(@axes, rungs)
  claim if is_ready { result[..] == exact }

  outer = max(rank - 2, 0)
  proof first_indexes(@axes, rungs, outer)
  var tuple = copy sheet.sums
  for at in outer..rank {
    invariant every later in at..rank { tuple[later] == sheet.sums[later] }
    invariant if is_ready {
      every done in 0..at { tuple[done] == exact[done] }
    }

    proof index_on_rung(@axes, rungs, at)
    ladder = @each[at]
    if ladder.step == 1 {
      tuple[at] = rungs[at]
    } else {
      var base = tuple[at]
      if at > outer {
        base = add_times(base, ladder.multiples[outer], tuple[outer])
      }

      prove if is_ready { wraps_to(base_after(@axes, exact[..at]), base) } by {
        if at > outer { prove exact[..at][..outer] == exact[..outer] }
      }

      tuple[at] = add_times(base, rungs[at], ladder.step)
    }
  }

  tuple
}

// Where the bounds allow a tuple, its indexes and their bases fit in an Int. So they come out
// exact, even if a term wraps on the way.
inline fn add_times(sum: Int, a: Int, b: Int) -> Int {
  claim wraps_to(sum + a * b, result)

  sum +% a *% b
}

inline fn Ladder.base_after(self, earlier: [Int]) -> Int {
  require earlier.size <= rank
  claim wraps_to(@sum_after(earlier), result)

  var sum = @constant
  for used, index in earlier { sum = add_times(sum, @multiples[used], index) }
  sum
}

// A division would take as long as the rest of a lookup, so this multiplies by the reciprocal and
// rounds. That's exact for any multiple of the step.
inline fn Ladder.rung_of(self, earlier: [Int], index: Int) -> Int? {
  require earlier.size <= rank
  proved require @step > 1, @reciprocal == -((1 << 64) / @step)
  claim never panics
  claim if fits(@sum_after(earlier)) {
    if result is some(rung) {
      @sum_after(earlier) + rung * @step == index
    } else {
      (index - @sum_after(earlier)) % @step != 0
    }
  }

  base = @base_after(earlier)
  prove if fits(@sum_after(earlier)) { base == @sum_after(earlier) }
  distance = index.checked_sub(base) else {
    // They're more than half of Int apart, which is rare enough to divide.
    if index.floor_mod(@step) != base.floor_mod(@step) { return none }
    return index.floor_div(@step) - base.floor_div(@step)
  }

  rung = 0 -% Int.wrap((i128(distance) * @reciprocal +% (i128(1) << 63)) >> 64)
  prove if distance % @step == 0 { rung == distance / @step } by {
    reciprocal_is_close(@step, distance / @step)
  }

  if rung.checked_mul(@step) == distance { rung } else { none }
}
