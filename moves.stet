// Works out where values go when their layout changes.
import ./layout { Layout }

// `count` pieces of `size` values. The first goes from the old offset `from` to the new one `to`,
// and each of the others is `from_step` and `to_step` further on.
pub data Move {
  from: Int = 0,
  to: Int = 0,
  size: Int = 0,
  count: Int = 1,
  from_step: Int = 0,
  to_step: Int = 0,
}

// Cuts a layout's offsets, between runs, into parts of about `part_size`. Part k is
// `cuts[k]..cuts[k + 1]`.
pub fn cuts_of<rank>(layout: Layout<rank>, part_size: Int) -> List<Int> {
  require rank >= 1, part_size >= 1

  var cuts =
    List.filled_by(layout.size.ceil_div(part_size), k => layout.strip_at(k * part_size).offset)
  cuts.push(layout.size)
  cuts.dedup()
  cuts
}

// Calls `visit`, in order, with moves that cover each tuple that both layouts allow, among the
// target's runs at `start..end`.
pub inline fn each_move<rank>(
  source: Layout<rank>,
  target: Layout<rank>,
  start: Int,
  end: Int,
  visit: fn(Move),
) {
  require rank >= 1

  // Pieces that touch in both layouts are joined, since one long copy is quicker.
  var strips = target.strips(start, end), pending = Move {}
  while strips.next() is some(strip) {
    var step = 0
    while step < strip.count {
      run = strips.run(strip, step)
      step += 1
      row = source.row_after(run.first[..rank - 1]) else continue
      low = max(run.low(), row.low)
      high = min(run.high(), row.low + (row.size - 1))
      if low > high { continue }

      var move = Move {
        from: row.start + (low - row.low),
        to: run.offset_of(low),
        size: high - low + 1,
      }

      // If the runs after these slope alike, they overlap in the same way.
      if step < strip.count {
        other = source.strip_at(row.start)
        if other.slope == strip.slope {
          count = min(strip.count - step + 1, other.count)
          move = move.repeated(count, row.size, run.size)
          step += count - 1
        }
      }

      if pending.touches(move) {
        pending.size += move.size
      } else {
        if pending.size > 0 { visit(pending) }
        pending = copy move
      }
    }
  }

  if pending.size > 0 { visit(pending) }
}

// Calls `visit` with the old offset and the new one of each piece.
pub inline fn Move.each_piece(self, visit: fn(Int, Int)) {
  for piece in 0..@count { visit(@from + piece * @from_step, @to + piece * @to_step) }
}

fn Move.repeated(self, count: Int, from_step: Int, to_step: Int) -> Move {
  if @size == from_step == to_step { return Move { ..self, size: @size * count } }
  Move { ..self, count, from_step, to_step }
}

fn Move.touches(self, next: Move) -> Bool {
  @count == next.count == 1 and @from + @size == next.from and @to + @size == next.to
}
