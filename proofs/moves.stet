// What it means for a move to be right.
part of moves

internal spec data Carry { source: Draft, target: Draft, source_axes: [Axis], target_axes: [Axis] }

internal spec fn carry_between<rank>(source: Layout<rank>, target: Layout<rank>) -> Carry {
  Carry {
    source: source.draft(),
    target: target.draft(),
    source_axes: source.axes,
    target_axes: target.axes,
  }
}

spec fn Carry.shares_rungs(self) -> Bool { share_rungs(@source_axes, @target_axes) }

// The source's slot for the tuple that's at this offset of the target, if it has one.
internal spec fn Carry.source_of(self, to: Int) -> Int? {
  opaque

  rungs = @target.prefix_at(to, @target.levels.size + 1)
  @source.slot_of(@source_axes, indexes_at(@target_axes, rungs))
}

// Whether the source has none of the tuples at these offsets of the target.
internal spec fn Carry.is_gap(self, start: Int, end: Int) -> Bool {
  start <= end and every to in start..end { @source_of(to) is none }
}

internal spec fn Carry.is_piece(self, from: Int, to: Int, size: Int) -> Bool {
  every at in to..to + size { @source_of(at) == from + (at - to) }
}

// Where the first `count` pieces end in the target, or `start` if there are none.
internal spec fn Move.end_of(self, count: Int, start: Int) -> Int {
  if count == 0 { start } else { @to + (count - 1) * @to_stride + @size }
}

internal spec fn Move.end(self) -> Int { @to + (@count - 1) * @to_stride + @size }

// Whether a piece is right, and has nothing but a gap between it and the one before.
internal spec fn Carry.has_piece(self, move: Move, start: Int, piece: Int) -> Bool {
  (from, to) = (move.from + piece * move.from_stride, move.to + piece * move.to_stride)
  @is_gap(move.end_of(piece, start), to) and @is_piece(from, to, move.size)
}

// Whether the move has all that the source has for the target, from `start` to the move's end.
internal spec fn Carry.has_move(self, move: Move, start: Int) -> Bool {
  move.size > 0
    and move.count > 0
    and start < move.end()
    and @has_piece(move, start, 0)
    and every piece in 0..move.count { @has_piece(move, start, piece) }
}

// The same for `start..end`, and for a move that may be empty.
spec fn Carry.is_covered(self, move: Move, start: Int, end: Int) -> Bool {
  if move.size == 0 {
    @is_gap(start, end)
  } else {
    @has_move(move, start) and @is_gap(move.end(), end)
  }
}

// The runs of a strip, from some position on.
spec data Rest { low: Int, offset: Int, size: Int, count: Int, slope: Int }

spec fn Rest.has_row(self, draft: Draft, prefix: [Int], position: Int) -> Bool {
  row = draft.branch(prefix)
  prefix.size == draft.levels.size
    and draft.leads(prefix)
    and row.start == @offset + position * @size
    and row.end == row.start + @size
    and row.low == @low + position * @slope
}

spec fn Rest.is_in(self, draft: Draft, prefix: [Int]) -> Bool {
  @size > 0
    and @count > 0
    and @has_row(draft, prefix, 0)
    and every position in 0..@count { @has_row(draft, sibling(prefix, position), position) }
}

proof fn rest_of_strip(draft: Draft, prefix: [Int], strip: Strip, position: Int) {
  spec rest = Rest {
    low: strip.low + position * strip.slope,
    offset: strip.offset + position * strip.size,
    size: strip.size,
    count: strip.count - position,
    slope: strip.slope,
  }

  require draft.has_strip(prefix, strip), strip.size > 0, 0 <= position < strip.count

  claim rest.is_in(draft, sibling(prefix, position))

  prove every more in 0..rest.count {
    rest.has_row(draft, sibling(sibling(prefix, position), more), more)
  } by {
    prove sibling(sibling(prefix, position), more) == sibling(prefix, position + more)
  }
}

// Where the tuples of one of the target's rows are in the source.
proof fn row_sources(carry: Carry, prefix: [Int]) {
  spec (from, to) = (carry.source.branch(prefix), carry.target.branch(prefix))

  require carry.shares_rungs(),
    carry.target.leads(prefix),
    prefix.size == carry.source.levels.size == carry.target.levels.size

  claim every at in to.start..to.end {
    position = to.low + (at - to.start) - from.low
    if carry.source.leads(prefix) and 0 <= position < from.end - from.start {
      carry.source_of(at) == from.start + position
    } else {
      carry.source_of(at) is none
    }
  } by {
    tuple = prefix + [to.low + (at - to.start)]
    slot_in_row(carry.source, tuple)
    tuple_at_slot(carry.target, tuple, tuple.size)
    indexes_agree(carry.source_axes, carry.target_axes, tuple)
    rungs_come_back(carry.source_axes, tuple)
  }
}

spec fn is_overlap(source: Strip, target: Rest, move: Move) -> Bool {
  low = max(source.low, target.low)
  source.slope == target.slope
    and 1 <= move.count <= min(source.count, target.count)
    and move.size > 0
    and move.size == min(source.low + source.size, target.low + target.size) - low
    and move.from == source.offset + (low - source.low)
    and move.from_stride == source.size
    and move.to == target.offset + (low - target.low)
    and move.to_stride == target.size
}

proof fn run_overlaps(
  carry: Carry,
  prefix: [Int],
  source: Strip,
  target: Rest,
  move: Move,
  piece: Int,
) {
  spec (start, to) = (target.offset + piece * target.size, move.to + piece * move.to_stride)

  require carry.source.has_strip(prefix, source), target.is_in(carry.target, prefix)
  require carry.shares_rungs(), is_overlap(source, target, move), 0 <= piece < move.count

  claim carry.is_gap(start, to) and carry.is_gap(to + move.size, start + target.size)
  claim carry.is_piece(move.from + piece * move.from_stride, to, move.size)

  row_sources(carry, sibling(prefix, piece))
}

// Strips that slope alike overlap in the same way in each run.
proof fn strips_overlap(carry: Carry, prefix: [Int], source: Strip, target: Rest, move: Move) {
  require carry.source.has_strip(prefix, source), target.is_in(carry.target, prefix)
  require carry.shares_rungs(), is_overlap(source, target, move)
  claim carry.is_covered(move, target.offset, target.offset + move.count * target.size)

  prove every piece in 0..move.count { carry.has_piece(move, target.offset, piece) } by {
    run_overlaps(carry, prefix, source, target, move, piece)
    if piece > 0 { run_overlaps(carry, prefix, source, target, move, piece - 1) }
  }

  run_overlaps(carry, prefix, source, target, move, move.count - 1)
}

proof fn pieces_join(carry: Carry, move: Move, count: Int) {
  require carry.has_move(move, move.to), move.size == move.from_stride == move.to_stride
  require 0 <= count <= move.count
  claim carry.is_piece(move.from, move.to, count * move.size)

  if count > 0 {
    pieces_join(carry, move, count - 1)
    prove carry.has_piece(move, move.to, count - 1)
  }
}

// A run's last indexes, and where their values start.
spec data Series { low: Int, step: Int, size: Int, offset: Int }

spec fn series_of<rank>(run: Run<rank>) -> Series {
  Series { low: run.first.last() else 0, step: run.step, size: run.size, offset: run.offset }
}

// The source's run and the target's, for one prefix.
spec data Pair { source: Series, target: Series }

spec fn pair_of<rank>(source: Run<rank>, target: Run<rank>) -> Pair {
  Pair { source: series_of(source), target: series_of(target) }
}

spec fn Pair.fits(self) -> Bool {
  every to in 0..@target.size { fits(@target.low + to * @target.step) }
}

// Where the source has the index that's at this position of the target.
spec fn Pair.source_position(self, to: Int) -> Int? {
  Series { low, step, size, .. } = @source
  apart = @target.low + to * @target.step - low
  if step >= 1 and apart % step == 0 and 0 <= apart / step < size { apart / step } else { none }
}

spec fn Pair.has_none(self, start: Int, end: Int) -> Bool {
  every to in start..end { @source_position(to) is none }
}

// Whether the pair says where each of the target run's values comes from.
spec fn Carry.follows(self, pair: Pair) -> Bool {
  Series { offset, size, .. } = pair.target
  every at in offset..offset + size {
    if pair.source_position(at - offset) is some(from) {
      @source_of(at) == pair.source.offset + from
    } else {
      @source_of(at) is none
    }
  }
}

// Where the tuples of one of the target's runs are in the source, whatever their conditions.
proof fn run_sources<rank>(
  source: Layout<rank>,
  target: Layout<rank>,
  run: Run<rank>,
  found: Run<rank>?,
) {
  require rank >= 1, target.has_run(run)

  spec (carry, prefix) = (carry_between(source, target), run.first[..rank - 1])

  require if found is some(other) {
    source.has_run(other) and other.first[..rank - 1] == prefix
  } else {
    source.span(prefix) is none
  }

  claim if found is some(other) {
    pair_of(other, run).fits() and carry.follows(pair_of(other, run))
  } else {
    carry.is_gap(run.offset, run.offset + run.size)
  }

  prove every to in 0..run.size { fits(run.first[rank - 1] + to * run.step) } by {
    position_in_run(target, run, to)
  }

  prove every at in run.offset..run.offset + run.size {
    if found is some(other) and pair_of(other, run).source_position(at - run.offset) is some(from) {
      carry.source_of(at) == other.offset + from
    } else {
      carry.source_of(at) is none
    }
  } by {
    tuple = prefix + [run.first[rank - 1] + (at - run.offset) * run.step]
    position_in_run(target, run, at - run.offset)
    tuple_at_slot(target.draft(), rungs_of(target.axes, tuple), rank)
    if found is some(other) {
      slot_in_run(source, other, tuple)
    } else {
      slot_is_inside(source, tuple)
    }
  }
}

// Whether the move's first two pieces are the first two indexes that the runs have in common, and
// it has as many pieces as both runs have room for.
spec fn Pair.begins(self, move: Move) -> Bool {
  (from, to) = (move.from - @source.offset, move.to - @target.offset)
  @source.step >= 1
    and @target.step >= 1
    and 0 <= to < to + move.to_stride < @target.size
    and @source_position(to) == from
    and @source_position(to + move.to_stride) == from + move.from_stride
    and @has_none(0, to)
    and @has_none(to + 1, to + move.to_stride)
    and move.size == 1
    and move.from_stride != 0
    and move.count
      == 1 + min(
        (@source.size - 1 - from) / move.from_stride,
        (@target.size - 1 - to) / move.to_stride,
      )
}

// What's in common repeats with each piece. This is for the position `extra` past one.
proof fn common_repeats(pair: Pair, move: Move, piece: Int, extra: Int) {
  spec (from, to) = (move.from - pair.source.offset, move.to - pair.target.offset)
  spec position = to + piece * move.to_stride + extra

  require pair.begins(move), piece >= 0, 0 <= extra < move.to_stride

  claim if extra == 0 and from + piece * move.from_stride < pair.source.size {
    pair.source_position(position) == from + piece * move.from_stride
  } else {
    pair.source_position(position) is none
  }

  step = pair.source.step
  start = pair.target.low + to * pair.target.step - pair.source.low
  prove start == from * step
  prove start + move.to_stride * pair.target.step == (from + move.from_stride) * step
  apart = pair.target.low + position * pair.target.step - pair.source.low
  whole_steps(from + piece * move.from_stride, step)
  if extra > 0 and apart % step == 0 {
    earlier = apart / step - piece * move.from_stride
    prove from * step <= earlier * step <= (from + move.from_stride) * step
    whole_steps(earlier, step)
    prove pair.source_position(to + extra) == earlier
  }
}

proof fn pieces_are_common(carry: Carry, pair: Pair, move: Move) {
  spec (start, end) = (pair.target.offset, pair.target.offset + pair.target.size)

  require carry.follows(pair), pair.begins(move)

  claim carry.is_covered(move, start, end) and carry.has_move(move, move.to)

  prove move.to_stride * pair.target.step == move.from_stride * pair.source.step
  prove every piece in 0..move.count { carry.has_piece(move, start, piece) } by {
    common_repeats(pair, move, piece, 0)
    if piece > 0 {
      before = move.to + (piece - 1) * move.to_stride
      prove every at in before + 1..before + move.to_stride { carry.source_of(at) is none } by {
        common_repeats(pair, move, piece - 1, at - before)
      }
    }
  }

  prove every at in move.end()..end { carry.source_of(at) is none } by {
    (piece, extra) = ((at - move.to) / move.to_stride, (at - move.to) % move.to_stride)
    common_repeats(pair, move, piece, extra)
  }
}

// What's left to cover, once `move` has been found for `start..end`.
proof fn moves_follow(carry: Carry, pending: Move, move: Move, done: Int, start: Int, end: Int) {
  spec gap = if pending.size == 0 { done } else { pending.end() }

  require carry.is_covered(pending, done, start), carry.is_covered(move, start, end)

  claim if move.size == 0 {
    carry.is_covered(pending, done, end)
  } else {
    carry.is_covered(move, gap, end)
  }
}

proof fn moves_join(
  carry: Carry,
  pending: Move,
  move: Move,
  joined: Move,
  done: Int,
  start: Int,
  end: Int,
) {
  require carry.is_covered(pending, done, start), carry.is_covered(move, start, end)
  require pending.size != 0, move.size != 0, pending.count == move.count == joined.count == 1
  require pending.from + pending.size == move.from, pending.to + pending.size == move.to
  require joined.from == pending.from,
    joined.to == pending.to,
    joined.size == pending.size + move.size
  claim carry.is_covered(joined, done, end)
}
