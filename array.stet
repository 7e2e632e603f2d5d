// Keeps a value for each tuple of a layout.
import parallel
import ./building { slots_differ }
import ./layout { Layout, Run }
import ./moves { Moves, cuts_of }

pub type Array<T: Owned, rank> { pub readonly layout: Layout<rank>, slots: List<T> }
  claim @slots.size == @layout.size

pub data OutOfBounds { tuple: List<Int> }

OutOfBounds is Shown {
  fn text(self) -> Text { "the tuple {@tuple} is outside the array's bounds" }
}

pub data WrongSize { expected: Int, given: Int }

WrongSize is Shown {
  fn text(self) -> Text {
    "the layout has {@expected} slots, but there are {@given} values"
  }
}

pub fn Array.filled<T: Owned + Copy, rank>(take layout: Layout<rank>, value: T) -> Array<T, rank> {
  slots = List.filled(layout.size, value)
  Array { layout, slots }
}

// Calls `value_at` once for each tuple, in order.
pub fn Array.filled_by<T: Owned, rank, E>(
  take layout: Layout<rank>,
  value_at: fn([Int; rank]) -> T fails E,
) -> Array<T, rank> fails E {
  require rank >= 1

  var slots = List<T>()
  slots.reserve_exact(layout.size)
  layout.each_run(run => {
    var tuple = copy run.first
    for index in run.low()..=run.high() {
      tuple[rank - 1] = index
      slots.push(value_at(tuple))
    }
  })

  assemble(layout, slots)
}

// Takes values that are already in the layout's order, such as those that `values` gave.
pub fn Array.from_values(take layout: Layout<rank>, take values: List<T>) -> Array<T, rank>
    fails WrongSize {
  claim fails == (old values.size != old layout.size)
  claim if succeeds { identical(result.slots, old values) }

  if values.size != layout.size { fail WrongSize { expected: layout.size, given: values.size } }
  Array { layout, slots: values }
}

// For slots that were made run by run.
fn assemble<T: Owned, rank>(take layout: Layout<rank>, take slots: List<T>) -> Array<T, rank> {
  Array.from_values(layout, slots) catch _ { panic("the runs cover the layout") }
}

// Returns the value at a tuple, or none if it's outside the bounds. This, `block` and `values` lend
// the array's own values, which can be edited in place if the array can.
pub inline fn Array.get(self, tuple: [Int; rank]) -> edit T? {
  require rank >= 1

  @slots[try @layout.offset(tuple)]
}

pub inline fn Array.set(edit self, tuple: [Int; rank], take value: T) fails OutOfBounds {
  require rank >= 1
  claim fails == not @layout.allows(tuple)
  claim fails == (@layout.offset(tuple) is none)
  claim if fails { identical(self, old self) }
  claim if succeeds { identical(@get(tuple), some(old value)) }
  claim every other: [Int; rank] {
    other == tuple or identical(@get(other), (old self).get(other))
  }

  claim identical(@layout, old @layout)
  claim every at in 0..@slots.size {
    @layout.offset(tuple) == at or identical(@slots[at], (old @slots)[at])
  }

  prove every other: [Int; rank] {
    other == tuple
      or @layout.draft().slot(other) is none
      or @layout.draft().slot(other) != @layout.draft().slot(tuple)
  } by {
    slots_differ(@layout.draft(), other, tuple)
  }

  offset = @layout.offset(tuple) else fail OutOfBounds { tuple: copy tuple[..] }
  @slots[offset] = value
}

// All the values, by offset.
pub fn Array.values(self) -> edit [T] { @slots[..] }

// The values of all the tuples that begin with these indexes, or none if no tuple does.
pub fn Array.block(self, prefix: [Int]) -> edit [T]? {
  block = try @layout.block(prefix)
  @slots[block.offset..block.offset + block.size]
}

// Calls `visit` with each run's first tuple and its values, in order, until a call fails.
pub fn Array.each_run<T: Owned, rank, E>(self, visit: fn([Int; rank], [T]) fails E) fails E {
  require rank >= 1

  @layout.each_run(run => {
    prefetch_past(@slots, run)
    visit(run.first, @slots[run.offset..run.offset + run.size])
  })
}

// Like `each_run`, but `visit` may change the values.
pub fn Array.edit_runs<T: Owned, rank, E>(edit self, visit: fn([Int; rank], edit [T]) fails E)
    fails E {
  require rank >= 1

  @layout.each_run(run => {
    prefetch_past(@slots, run)
    visit(run.first, edit @slots[run.offset..run.offset + run.size])
  })
}

// The processor is slow to see that short runs go through memory in order, so ask for the values of
// a later one. The numbers suit values of 8 bytes, which are 8 to a cache line.
inline fn prefetch_past<T: Owned, rank>(slots: [T], run: Run<rank>) {
  ahead = run.offset + 512
  slots.prefetch(ahead)
  if run.size > 8 {
    for line in 1..5 { slots.prefetch(ahead + 8 * line) }
  }
}

// Returns an array with other bounds, which may be tighter in some places and wider in others. Each
// tuple that both allow keeps its value, and each new one gets `fill`.
pub fn Array.with_layout<T: Owned + Copy, rank>(
  self,
  take layout: Layout<rank>,
  fill: T,
) -> Array<T, rank> {
  require rank >= 1

  @carried(layout, fill, part_size)
}

// How many slots a core takes at once. For values of 8 bytes, that's one huge page.
const part_size = 1 << 18

fn Array.carried<T: Owned + Copy, rank>(
  self,
  take layout: Layout<rank>,
  fill: T,
  part: Int,
) -> Array<T, rank> {
  require rank >= 1, part >= 1

  if layout.size <= part or rank == 1 { return @carried_in_order(layout, fill) }

  var slots = List.filled(layout.size, fill)
  cuts = cuts_of(layout, part)
  parallel.parts(edit slots, cuts, (k, edit values) => @carry_part(layout, cuts[k], edit values))
  Array { layout, slots }
}

// Copies in the values for the target's slots from `start` on. The others are left as they are.
fn Array.carry_part<T: Owned + Copy, rank>(
  self,
  target: Layout<rank>,
  start: Int,
  edit values: [T],
) {
  require rank >= 1

  var moves = Moves.new(@layout, target, start, start + values.size)
  while moves.next() is some(move) {
    for piece in 0..move.count {
      (from, to) = move.piece(piece)
      copy_values(@slots[from..from + move.size], edit values[to - start..to - start + move.size])
    }
  }
}

// With only one part there's no need to fill the slots first, so each is written once.
fn Array.carried_in_order<T: Owned + Copy, rank>(
  self,
  take layout: Layout<rank>,
  fill: T,
) -> Array<T, rank> {
  require rank >= 1

  var slots = List<T>()
  slots.reserve_exact(layout.size)
  var moves = Moves.new(@layout, layout, 0, layout.size)
  while moves.next() is some(move) {
    for piece in 0..move.count {
      (from, to) = move.piece(piece)
      slots.grow_to(to, fill)
      slots.extend(@slots[from..from + move.size])
    }
  }

  slots.grow_to(layout.size, fill)
  assemble(layout, slots)
}

inline fn copy_values<T: Owned + Copy>(from: [T], edit to: [T]) {
  require from.size == to.size

  for at, value in from { to[at] = value }
}
