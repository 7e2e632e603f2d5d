// Works out where values go when their layout changes.
part proofs/moves

import ./bounds { Axis }
import ./building { Draft, ends_are_cuts, row_is_between_cuts, sibling, slot_in_row, tuple_at_slot }
import ./ladders {
  indexes_agree, indexes_at, rungs_come_back, rungs_of, share_rungs, steps_apart, whole_steps,
}
import ./layout { Layout, Run, Strips, position_in_run, slot_in_run, slot_is_inside }
import ./rows { Strip, fits }

// `count` pieces of `size` values. The first goes from the old offset `from` to the new one `to`,
// and each of the others is `from_stride` and `to_stride` further on.
pub data Move {
  from: Int = 0,
  to: Int = 0,
  size: Int = 0,
  count: Int = 1,
  from_stride: Int = 0,
  to_stride: Int = 0,
}

// Returns the old offset and the new one of a piece.
pub inline fn Move.piece(self, piece: Int) -> (Int, Int) {
  (@from + piece * @from_stride, @to + piece * @to_stride)
}

// Cuts a layout's offsets, between runs, into parts of about `part_size`. Part k is
// `cuts[k]..cuts[k + 1]`.
pub fn cuts_of<rank>(layout: Layout<rank>, part_size: Int) -> List<Int> {
  require rank >= 1, part_size >= 1
  claim result.size > 0 and result[0] == 0 and result[result.size - 1] == layout.size
  claim every cut in result { layout.draft().is_cut(cut) }

  proof ends_are_cuts(layout.draft())
  var cuts: List<Int> = [0]
  for offset in part_size..layout.size by part_size {
    cut = layout.strip_at(offset).offset
    if cut != cuts.last() { cuts.push(cut) }
  }

  cuts.push(layout.size)
  cuts
}

// Gives moves, in order, that cover each tuple that both layouts allow, among some of the target's
// runs. `runs_seen` is how many of `strip`'s runs it has looked at, and it's holding back the
// `pending` move.
internal type Moves<rank> {
  source: read Layout<rank>,
  strips: Strips<rank>,
  shares_rungs: Bool,
  strip: Strip = Strip {},
  runs_seen: Int = 0,
  pending: Move = Move {},
  // The moves that it has given account for the target's offsets up to here.
  pub readonly done: ProofOnly<Int>,
} where rank >= 1

// For the target's runs at `start..end`.
internal inline fn Moves.new(
  source: Layout<rank>,
  target: Layout<rank>,
  start: Int,
  end: Int,
) -> Moves<rank> {
  require rank >= 1
  claim result.done == start
  claim if target.draft().is_cut(start) and target.draft().is_cut(end) and start <= end {
    result.is_on_track(carry_between(source, target), end)
  }

  shares_rungs = source.shares_rungs_with(target)
  Moves { source, strips: target.strips(start, end), shares_rungs, done: proof_only(start) }
}

internal spec fn Moves.carry(self) -> Carry { carry_between(@source, @strips.layout) }

// Where the next run to look at starts.
spec fn Moves.offset(self) -> Int {
  if @runs_seen < @strip.count { @strip.offset + @runs_seen * @strip.size } else { @strips.offset }
}

// Whether the pending move has all that the source has for the runs seen since `done`.
internal spec fn Moves.is_on_track(self, carry: Carry, end: Int) -> Bool {
  identical(carry, @carry())
    and (not @shares_rungs or carry.shares_rungs())
    and @strips.is_on_track()
    and @strips.end == end
    and @offset() <= end
    and (@runs_seen >= @strip.count or (@runs_seen >= 0 and @strips.has_latest(@strip)))
    and carry.is_covered(@pending, @done, @offset())
}

internal inline fn Moves.next(edit self) -> Move? {
  spec carry = (old self).carry()
  spec end = (old self).strips.end
  spec was_on_track = (old self).is_on_track(carry, end)
  claim if was_on_track {
    if result is some(move) {
      @is_on_track(carry, end) and carry.has_move(move, old @done) and @done == move.end() <= end
    } else {
      carry.is_gap(old @done, end)
    }
  }

  loop {
    invariant @done == old @done and (not was_on_track or @is_on_track(carry, end))

    spec start = @offset()
    if @runs_seen >= @strip.count {
      @strip = @strips.next() else break
      @runs_seen = 0
    }

    run = @strips.run(@strip, @runs_seen)
    (move, runs) = if @shares_rungs {
      overlap(@source, run, @strip.count - @runs_seen, @strip.slope, proof_only(carry))
    } else {
      (overlap_by_index(@source, @strips.layout, run), 1)
    }

    proof if was_on_track {
      rest_of_strip(carry.target, @strips.prefix(), @strip, @runs_seen)
      prove run.offset == start
    }

    @runs_seen += runs
    prove if was_on_track { @offset() == start + runs * run.size <= end }
    proof if was_on_track { moves_follow(carry, @pending, move, @done, start, @offset()) }
    if move.size == 0 { continue }

    // Pieces that touch in both layouts are joined, since one long copy is quicker.
    if @pending.size > 0 and @pending.touches(move) {
      spec before = @pending
      @pending.size += move.size
      proof if was_on_track {
        moves_join(carry, before, move, @pending, @done, start, @offset())
      }

      continue
    }

    ready = replace(edit @pending, move)
    if ready.size > 0 {
      @done = proof_only(if was_on_track { ready.end() } else { 0 })
      return ready
    }
  }

  ready = replace(edit @pending, Move {})
  if ready.size == 0 { return none }
  @done = proof_only(if was_on_track { ready.end() } else { 0 })
  ready
}

// Returns the move into a run, which has a size of 0 if the source has none of its tuples. The run
// is the first of `count` in a strip with this slope, and this also says how many the move is for.
// The layouts have to share their rungs.
inline fn overlap<rank>(
  source: Layout<rank>,
  run: Run<rank>,
  count: Int,
  slope: Int,
  carry: ProofOnly<Carry>,
) -> (Move, Int) {
  require rank >= 1, run.step == 1
  spec prefix = run.first[..rank - 1]
  spec strip = Rest { low: run.first[rank - 1], offset: run.offset, size: run.size, count, slope }
  spec is_true = identical(carry.source, source.draft())
    and carry.shares_rungs()
    and strip.is_in(carry.target, prefix)
  claim if is_true {
    (move, runs) = result
    1 <= runs <= count and carry.is_covered(move, run.offset, run.offset + runs * run.size)
  }

  proof if is_true { row_sources(carry, prefix) }
  row = source.row_after(run.first[..rank - 1]) else return (Move {}, 1)
  low = max(run.low(), row.low)
  high = min(run.high(), row.low + (row.size - 1))
  if low > high { return (Move {}, 1) }

  move = Move { from: row.start + (low - row.low), to: run.offset_of(low), size: high - low + 1 }
  if count == 1 { return (move, 1) }

  // If the runs after these slope alike, they overlap in the same way.
  other = source.strip_at(row.start)
  if other.slope != slope { return (move, 1) }

  runs = min(count, other.count)
  pieces = Move { ..move, count: runs, from_stride: row.size, to_stride: run.size }
  proof if is_true {
    row_is_between_cuts(carry.source, prefix, 0)
    strips_overlap(carry, prefix, other, strip, pieces)
  }

  if move.size != row.size or move.size != run.size { return (pieces, runs) }

  // Whole runs make one long piece.
  whole = Move { ..move, size: move.size * runs }
  proof if is_true { pieces_join(carry, pieces, runs) }

  (whole, runs)
}

// Returns the move into one run, for layouts whose conditions differ. The indexes that two runs
// have in common are evenly spaced, so the first two give all the others.
fn overlap_by_index<rank>(source: Layout<rank>, target: Layout<rank>, rungs: Run<rank>) -> Move {
  require rank >= 1, rungs.step == 1
  spec carry = carry_between(source, target)
  spec is_true = target.has_run_of_rungs(rungs)
  claim if is_true {
    carry.is_covered(result, rungs.offset, rungs.offset + rungs.size)
  }

  run = target.to_indexes(rungs)
  found = source.run_after(run.first[..rank - 1])
  proof if is_true { run_sources(source, target, run, found) }
  other = found else return Move {}

  spec pair = pair_of(other, run)
  (from, to) = next_in_common(other, run, 0) else return Move {}
  first = Move { from: other.offset + from, to: run.offset + to, size: 1 }

  (next_from, next_to) = next_in_common(other, run, to + 1) else return first
  (from_stride, to_stride) = (next_from - from, next_to - to)
  count = 1 + min((other.size - 1 - from) / from_stride, (run.size - 1 - to) / to_stride)
  pieces = Move { ..first, count, from_stride, to_stride }
  proof if is_true { pieces_are_common(carry, pair, pieces) }
  if from_stride != 1 or to_stride != 1 { return pieces }

  // Values that are side by side in both make one long piece.
  proof if is_true { pieces_join(carry, pieces, count) }
  Move { ..first, size: count }
}

// Finds the target's first index, from position `start` on, that the source has too. Returns its
// position in the source and in the target.
inline fn next_in_common<rank>(source: Run<rank>, target: Run<rank>, start: Int) -> (Int, Int)? {
  require rank >= 1, start >= 0
  spec pair = pair_of(source, target)
  claim if pair.fits() {
    if result is some((from, to)) {
      start <= to < target.size and pair.source_position(to) == from and pair.has_none(start, to)
    } else {
      pair.has_none(start, target.size)
    }
  }

  for to in start..target.size {
    invariant if pair.fits() { pair.has_none(start, to) }

    if source.position_of(target.index_at(to)) is some(from) { return (from, to) }
  }

  none
}

fn Move.touches(self, next: Move) -> Bool {
  @count == next.count == 1 and @from + @size == next.from and @to + @size == next.to
}
