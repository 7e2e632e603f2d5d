// Keeps a value for each tuple of a layout.
import parallel
import ./building { ends_are_cuts, tuple_at_slot }
import ./ladders { rungs_of }
import ./layout { Layout, Run, position_in_run, run_is_span, slot_is_inside, tuples_differ }
import ./moves { Carry, Moves, carry_between, cuts_of }

pub type Array<T: Owned, rank> { pub readonly layout: Layout<rank>, slots: List<T> }
  claim @slots.size == @layout.size

pub data OutOfBounds { tuple: List<Int> }

OutOfBounds is Shown {
  fn text(self) -> Text { "the tuple {@tuple} is outside the array's bounds" }
}

pub data WrongSize { expected: Int, given: Int }

WrongSize is Shown {
  fn text(self) -> Text {
    "the layout has {@expected} slots, but there are {@given} values"
  }
}

pub fn Array.filled<T: Owned + Copy, rank>(take layout: Layout<rank>, value: T) -> Array<T, rank> {
  claim identical(result.layout, old layout)
  claim every slot in result.values() { identical(slot, value) }

  slots = List.filled(layout.size, value)
  Array { layout, slots }
}

// Calls `value_at` once for each tuple, in order.
pub fn Array.filled_by<T: Owned, rank, E>(
  take layout: Layout<rank>,
  value_at: fn([Int; rank]) -> T fails E,
) -> Array<T, rank> fails E {
  require rank >= 1
  claim if succeeds { identical(result.layout, old layout) }
  claim if succeeds {
    every tuple: [Int; rank] {
      if layout.allows(tuple) {
        value_at(tuple) returns value and identical(result.get(tuple), some(value))
      }
    }
  }

  var slots = List<T>()
  slots.reserve_exact(layout.size)
  layout.each_run(run => {
    invariant are_values_of(layout, slots, value_at)

    prove slots.size == run.offset
    var tuple = copy run.first
    for position in 0..run.size {
      invariant tuple[..rank - 1] == run.first[..rank - 1]

      proof position_in_run(layout, run, position)
      tuple[rank - 1] = run.index_at(position)
      prove every other: [Int; rank] { other == tuple or layout.slot(other) != slots.size } by {
        tuples_differ(layout, other, tuple)
      }

      slots.push(value_at(tuple))
    }
  })

  assemble(layout, slots)
}

// Whether each of the slots so far has the value for its tuple.
spec fn are_values_of<T: Owned, rank, E>(
  layout: Layout<rank>,
  slots: [T],
  value_at: fn([Int; rank]) -> T fails E,
) -> Bool {
  every tuple: [Int; rank] {
    if layout.slot(tuple) is some(at) and 0 <= at < slots.size {
      value_at(tuple) returns value and identical(slots[at], value)
    }
  }
}

// Takes values that are already in the layout's order, such as those that `values` gave.
pub fn Array.from_values(take layout: Layout<rank>, take values: List<T>) -> Array<T, rank>
    fails WrongSize {
  claim fails == (old values.size != old layout.size)
  claim if succeeds {
    identical(result.values(), old values) and identical(result.layout, old layout)
  }

  if values.size != layout.size { fail WrongSize { expected: layout.size, given: values.size } }
  Array { layout, slots: values }
}

// For slots that were made run by run.
fn assemble<T: Owned, rank>(take layout: Layout<rank>, take slots: List<T>) -> Array<T, rank> {
  Array.from_values(layout, slots) catch _ { panic("the runs cover the layout") }
}

// Returns the value at a tuple, or none if it's outside the bounds. This, `block` and `values` lend
// the array's own values, which can be edited in place if the array can.
pub inline fn Array.get(self, tuple: [Int; rank]) -> edit T? {
  require rank >= 1

  @slots[try @layout.offset(tuple)]
}

pub inline fn Array.set(edit self, tuple: [Int; rank], take value: T) fails OutOfBounds {
  require rank >= 1
  claim fails == not @layout.allows(tuple)
  claim fails == (@layout.offset(tuple) is none)
  claim if fails { identical(self, old self) }
  claim if succeeds { identical(@get(tuple), some(old value)) }
  claim every other: [Int; rank] {
    other == tuple or identical(@get(other), (old self).get(other))
  }

  claim identical(@layout, old @layout)
  claim every at in 0..@slots.size {
    @layout.offset(tuple) == at or identical(@slots[at], (old @slots)[at])
  }

  prove every other: [Int; rank] {
    other == tuple or @layout.slot(other) is none or @layout.slot(other) != @layout.slot(tuple)
  } by {
    tuples_differ(@layout, other, tuple)
  }

  offset = @layout.offset(tuple) else fail OutOfBounds { tuple: copy tuple[..] }
  @slots[offset] = value
}

// All the values, by offset.
pub fn Array.values(self) -> edit [T] { @slots[..] }

// The values of all the tuples that begin with these indexes, or none if no tuple does.
pub fn Array.block(self, prefix: [Int]) -> edit [T]? {
  block = try @layout.block(prefix)
  @slots[block.offset..block.offset + block.size]
}

// Calls `visit` with each run's first tuple and its values, in order, until a call fails. From one
// value to the next, the last index goes up by the last of the layout's `steps()`.
pub fn Array.each_run<T: Owned, rank, E>(self, visit: fn([Int; rank], [T]) fails E) fails E {
  require rank >= 1

  @layout.each_run(run => {
    proof run_is_span(@layout, run)
    prefetch_past(@slots, run)
    visit(run.first, @slots[run.offset..run.offset + run.size])
  })
}

// Like `each_run`, but `visit` may change the values.
pub fn Array.edit_runs<T: Owned, rank, E>(edit self, visit: fn([Int; rank], edit [T]) fails E)
    fails E {
  require rank >= 1

  @layout.each_run(run => {
    proof run_is_span(@layout, run)
    prefetch_past(@slots, run)
    visit(run.first, edit @slots[run.offset..run.offset + run.size])
  })
}

// The processor is slow to see that short runs go through memory in order, so ask for the values of
// a later one. The numbers suit values of 8 bytes, which are 8 to a cache line.
inline fn prefetch_past<T: Owned, rank>(slots: [T], run: Run<rank>) {
  ahead = run.offset + 512
  slots.prefetch(ahead)
  if run.size > 8 {
    for line in 1..5 { slots.prefetch(ahead + 8 * line) }
  }
}

// Returns an array with other bounds, which may be tighter in some places and wider in others. Each
// tuple that both allow keeps its value, and each new one gets `fill`.
pub fn Array.with_layout<T: Owned + Copy, rank>(
  self,
  take layout: Layout<rank>,
  fill: T,
) -> Array<T, rank> {
  require rank >= 1
  claim identical(result.layout, layout)
  claim every tuple: [Int; rank] {
    if layout.allows(tuple) {
      identical(result.get(tuple), if @layout.allows(tuple) { @get(tuple) } else { some(fill) })
    }
  }

  spec target = layout
  array = @carried(layout, fill, part_size)
  prove every tuple: [Int; rank] {
    if target.slot(tuple) is some(to) {
      0 <= to < target.size and @carry_to(target).source_of(to) == @layout.slot(tuple)
    }
  } by {
    slot_is_inside(target, tuple)
    tuple_at_slot(target.draft(), rungs_of(target.axes, tuple), rank)
  }

  array
}

spec fn Array.carry_to(self, target: Layout<rank>) -> Carry { carry_between(@layout, target) }

// Whether this is the value that belongs at an offset of the target.
spec fn Array.gives(self, target: Layout<rank>, to: Int, value: T, fill: T) -> Bool {
  from = @carry_to(target).source_of(to) else return identical(value, fill)
  0 <= from < @slots.size and identical(value, @slots[from])
}

// Whether the first `count` slots have the values that belong in them.
spec fn Array.fills(self, target: Layout<rank>, slots: [T], count: Int, fill: T) -> Bool {
  count <= slots.size and every to in 0..count { @gives(target, to, slots[to], fill) }
}

// How many slots a core takes at once. For values of 8 bytes, that's one huge page.
const part_size = 1 << 18

fn Array.carried<T: Owned + Copy, rank>(
  self,
  take layout: Layout<rank>,
  fill: T,
  part: Int,
) -> Array<T, rank> {
  require rank >= 1, part >= 1
  claim identical(result.layout, layout) and @fills(layout, result.slots, layout.size, fill)

  if layout.size <= part or rank == 1 { return @carried_in_order(layout, fill) }

  var slots = List.filled(layout.size, fill)
  cuts = cuts_of(layout, part)
  parallel.parts(edit slots, cuts, (k, edit values) => {
    // The earlier parts are done, and the others still hold the fill.
    invariant slots.size == layout.size
      and 0 <= k < cuts.size
      and @fills(layout, slots, cuts[k], fill)
    invariant every to in cuts[k]..slots.size { identical(slots[to], fill) }

    @carry_part(layout, cuts[k], edit values)
  })

  Array { layout, slots }
}

// Copies in the values for the target's slots from `start` on. The others are left as they are.
fn Array.carry_part<T: Owned + Copy, rank>(
  self,
  target: Layout<rank>,
  start: Int,
  edit values: [T],
) {
  require rank >= 1
  spec carry = @carry_to(target)
  spec end = start + old values.size
  spec is_cut = target.draft().is_cut(start) and target.draft().is_cut(end)
  claim if is_cut { @fills_part(target, start, old values, values, end) }

  var moves = Moves.new(@layout, target, start, start + values.size)
  spec var done = start
  while moves.next() is some(move) {
    invariant if is_cut {
      moves.is_on_track(carry, end)
        and moves.done == done
        and @fills_part(target, start, old values, values, done)
    }

    for piece in 0..move.count {
      invariant if is_cut {
        @fills_part(target, start, old values, values, move.end_of(piece, done))
      }

      prove if is_cut { carry.has_piece(move, done, piece) }
      (from, to) = move.piece(piece)
      copy_values(@slots[from..from + move.size], edit values[to - start..to - start + move.size])
    }

    spec done = move.end()
  }
}

// Whether a part has its values up to the offset `done`, and is otherwise as it was `before`.
spec fn Array.fills_part(
  self,
  target: Layout<rank>,
  start: Int,
  before: [T],
  values: [T],
  done: Int,
) -> Bool {
  values.size == before.size and start <= done and every at, value in values {
    if start + at < done {
      @gives(target, start + at, value, before[at])
    } else {
      identical(value, before[at])
    }
  }
}

// With only one part there's no need to fill the slots first, so each is written once.
fn Array.carried_in_order<T: Owned + Copy, rank>(
  self,
  take layout: Layout<rank>,
  fill: T,
) -> Array<T, rank> {
  require rank >= 1
  claim identical(result.layout, layout) and @fills(layout, result.slots, layout.size, fill)

  spec carry = @carry_to(layout)
  proof ends_are_cuts(layout.draft())
  var slots = List<T>()
  slots.reserve_exact(layout.size)
  var moves = Moves.new(@layout, layout, 0, layout.size)
  while moves.next() is some(move) {
    invariant moves.is_on_track(carry, layout.size) and moves.done == slots.size

    // Each slot has its final value as soon as it's added.
    invariant @fills(layout, slots, slots.size, fill)

    spec done = slots.size
    for piece in 0..move.count {
      invariant slots.size == move.end_of(piece, done) and @fills(layout, slots, slots.size, fill)

      prove carry.has_piece(move, done, piece)
      (from, to) = move.piece(piece)
      slots.grow_to(to, fill)
      slots.extend(@slots[from..from + move.size])
    }
  }

  slots.grow_to(layout.size, fill)
  assemble(layout, slots)
}

inline fn copy_values<T: Owned + Copy>(from: [T], edit to: [T]) {
  require from.size == to.size
  claim identical(to, from)

  for at, value in from { to[at] = value }
}
