// What it means for a move to be right.
part of moves

internal spec data Carry { source: Draft, target: Draft }

// The source's slot for the tuple that's at this offset of the target, if it has one.
internal spec fn Carry.source_of(self, to: Int) -> Int? {
  opaque

  @source.slot(@target.prefix_at(to, @target.levels.size + 1))
}

// Whether the source has none of the tuples at these offsets of the target.
internal spec fn Carry.is_gap(self, start: Int, end: Int) -> Bool {
  start <= end and every to in start..end { @source_of(to) is none }
}

internal spec fn Carry.is_piece(self, from: Int, to: Int, size: Int) -> Bool {
  every at in to..to + size { @source_of(at) == from + (at - to) }
}

// Where the first `count` pieces end in the target, or `start` if there are none.
internal spec fn Move.end_of(self, count: Int, start: Int) -> Int {
  if count == 0 { start } else { @to + (count - 1) * @to_step + @size }
}

internal spec fn Move.end(self) -> Int { @to + (@count - 1) * @to_step + @size }

// Whether a piece is right, and has nothing but a gap between it and the one before.
internal spec fn Carry.has_piece(self, move: Move, start: Int, piece: Int) -> Bool {
  (from, to) = (move.from + piece * move.from_step, move.to + piece * move.to_step)
  @is_gap(move.end_of(piece, start), to) and @is_piece(from, to, move.size)
}

// Whether the move has all that the source has for the target, from `start` to the move's end.
internal spec fn Carry.has_move(self, move: Move, start: Int) -> Bool {
  move.size > 0
    and move.count > 0
    and start < move.end()
    and @has_piece(move, start, 0)
    and every piece in 0..move.count { @has_piece(move, start, piece) }
}

// The same for `start..end`, and for a move that may be empty.
spec fn Carry.is_covered(self, move: Move, start: Int, end: Int) -> Bool {
  if move.size == 0 {
    @is_gap(start, end)
  } else {
    @has_move(move, start) and @is_gap(move.end(), end)
  }
}

// The runs of a strip, from some step on.
spec data Rest { low: Int, offset: Int, size: Int, count: Int, slope: Int }

spec fn Rest.has_row(self, draft: Draft, prefix: [Int], step: Int) -> Bool {
  row = draft.branch(prefix)
  prefix.size == draft.levels.size
    and draft.leads(prefix)
    and row.start == @offset + step * @size
    and row.end == row.start + @size
    and row.low == @low + step * @slope
}

spec fn Rest.is_in(self, draft: Draft, prefix: [Int]) -> Bool {
  @size > 0
    and @count > 0
    and @has_row(draft, prefix, 0)
    and every step in 0..@count { @has_row(draft, sibling(prefix, step), step) }
}

proof fn rest_of_strip(draft: Draft, prefix: [Int], strip: Strip, step: Int) {
  spec rest = Rest {
    low: strip.low + step * strip.slope,
    offset: strip.offset + step * strip.size,
    size: strip.size,
    count: strip.count - step,
    slope: strip.slope,
  }

  require draft.has_strip(prefix, strip), strip.size > 0, 0 <= step < strip.count

  claim rest.is_in(draft, sibling(prefix, step))

  prove every more in 0..rest.count {
    rest.has_row(draft, sibling(sibling(prefix, step), more), more)
  } by {
    prove sibling(sibling(prefix, step), more) == sibling(prefix, step + more)
  }
}

// Where the tuples of one of the target's rows are in the source.
proof fn row_sources(carry: Carry, prefix: [Int]) {
  spec (from, to) = (carry.source.branch(prefix), carry.target.branch(prefix))

  require carry.target.leads(prefix),
    prefix.size == carry.source.levels.size == carry.target.levels.size

  claim every at in to.start..to.end {
    step = to.low + (at - to.start) - from.low
    if carry.source.leads(prefix) and 0 <= step < from.end - from.start {
      carry.source_of(at) == from.start + step
    } else {
      carry.source_of(at) is none
    }
  } by {
    tuple = prefix + [to.low + (at - to.start)]
    slot_in_row(carry.source, tuple)
    tuple_at_slot(carry.target, tuple, tuple.size)
  }
}

spec fn is_overlap(source: Strip, target: Rest, move: Move) -> Bool {
  low = max(source.low, target.low)
  source.slope == target.slope
    and 1 <= move.count <= min(source.count, target.count)
    and move.size > 0
    and move.size == min(source.low + source.size, target.low + target.size) - low
    and move.from == source.offset + (low - source.low)
    and move.from_step == source.size
    and move.to == target.offset + (low - target.low)
    and move.to_step == target.size
}

proof fn run_overlaps(
  carry: Carry,
  prefix: [Int],
  source: Strip,
  target: Rest,
  move: Move,
  piece: Int,
) {
  spec (start, to) = (target.offset + piece * target.size, move.to + piece * move.to_step)

  require carry.source.has_strip(prefix, source), target.is_in(carry.target, prefix)
  require is_overlap(source, target, move), 0 <= piece < move.count

  claim carry.is_gap(start, to) and carry.is_gap(to + move.size, start + target.size)
  claim carry.is_piece(move.from + piece * move.from_step, to, move.size)

  row_sources(carry, sibling(prefix, piece))
}

// Strips that slope alike overlap in the same way in each run.
proof fn strips_overlap(carry: Carry, prefix: [Int], source: Strip, target: Rest, move: Move) {
  require carry.source.has_strip(prefix, source), target.is_in(carry.target, prefix)
  require is_overlap(source, target, move)
  claim carry.is_covered(move, target.offset, target.offset + move.count * target.size)

  prove every piece in 0..move.count { carry.has_piece(move, target.offset, piece) } by {
    run_overlaps(carry, prefix, source, target, move, piece)
    if piece > 0 { run_overlaps(carry, prefix, source, target, move, piece - 1) }
  }

  run_overlaps(carry, prefix, source, target, move, move.count - 1)
}

proof fn pieces_join(carry: Carry, move: Move, count: Int) {
  require carry.has_move(move, move.to), move.size == move.from_step == move.to_step
  require 0 <= count <= move.count
  claim carry.is_piece(move.from, move.to, count * move.size)

  if count > 0 {
    pieces_join(carry, move, count - 1)
    prove carry.has_piece(move, move.to, count - 1)
  }
}

// What's left to cover, once `move` has been found for `start..end`.
proof fn moves_follow(carry: Carry, pending: Move, move: Move, done: Int, start: Int, end: Int) {
  spec gap = if pending.size == 0 { done } else { pending.end() }

  require carry.is_covered(pending, done, start), carry.is_covered(move, start, end)

  claim if move.size == 0 {
    carry.is_covered(pending, done, end)
  } else {
    carry.is_covered(move, gap, end)
  }
}

proof fn moves_join(
  carry: Carry,
  pending: Move,
  move: Move,
  joined: Move,
  done: Int,
  start: Int,
  end: Int,
) {
  require carry.is_covered(pending, done, start), carry.is_covered(move, start, end)
  require pending.size != 0, move.size != 0, pending.count == move.count == joined.count == 1
  require pending.from + pending.size == move.from, pending.to + pending.size == move.to
  require joined.from == pending.from,
    joined.to == pending.to,
    joined.size == pending.size + move.size
  claim carry.is_covered(joined, done, end)
}
