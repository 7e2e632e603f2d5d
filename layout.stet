// Converts between tuples of indexes and offsets.
import ./bounds { Axis }
import ./notation { NotationError, parse_axes }
import ./tables { LayoutError, Level, build_levels }

// No list can be longer than this.
const no_limit = 1 << 56

// Numbers the allowed tuples of `rank` indexes from 0, in order, with the last index moving
// fastest.
pub type Layout<rank> { levels: [Level; rank], pub readonly size: Int }

// Lays out the tuples that these axes allow, outermost first. The tables take as much memory as
// they need, so pass `max_table_entries` if the bounds come from outside.
pub fn Layout.new(axes: [Axis; rank], max_table_entries: Size = no_limit) -> Layout<rank>
    fails LayoutError {
  require rank >= 1

  levels = build_levels(axes, max_table_entries)
  size = levels[0].counts[1]
  Layout { levels, size }
}

// Like `new`, with each axis written as a line such as "-l <= m <= l".
pub fn Layout.parse(lines: [Str; rank], max_table_entries: Size = no_limit) -> Layout<rank>
    fails NotationError | LayoutError {
  require rank >= 1

  Layout.new(parse_axes(lines), max_table_entries)
}

// The size of the tables. An entry takes about 64 bytes.
pub fn Layout.table_entries(self) -> Int { @levels.sum(level => level.nodes.size) }

// Returns a tuple's offset, or none if it's outside the bounds.
pub fn Layout.offset(self, tuple: [Int; rank]) -> Int? {
  require rank >= 1

  // The last axis always has a stride of 1, and no children to find.
  Place { at, shifts } = try @follow(tuple[..rank - 1])
  node = @levels[rank - 1].nodes[at]
  index = tuple[rank - 1]
  if index < node.low or index > node.high { return none }
  shifts + node.shift + (index - node.low)
}

// Where a prefix leads: a node of the next level, and the offset of that node's first tuple less
// the node's running count. A whole tuple leads to a count of 0, so there `shifts` is its offset.
type Place { at: Int, shifts: Int }

inline fn Layout.follow(self, prefix: [Int]) -> Place? {
  var at = 0, shifts = 0
  for axis, index in prefix {
    node = @levels[axis].nodes[at]
    if index < node.low or index > node.high { return none }
    step = index - node.low
    shifts += node.shift + step * node.stride
    at = node.child(step)
  }

  Place { at, shifts }
}

// Returns the tuple at an offset, or none if the offset isn't in `0..size`.
pub fn Layout.tuple(self, offset: Int) -> [Int; rank]? {
  require rank >= 1

  if offset < 0 or offset >= @size { return none }

  // `rest` counts from the first tuple under the current node.
  var tuple = [0; rank], at = 0, rest = offset
  for axis in 0..rank - 1 {
    node = @levels[axis].nodes[at]
    if node.stride > 0 {
      step = rest / node.stride
      tuple[axis] = node.low + step
      rest -= step * node.stride
      at = node.first
    } else {
      below = @levels[axis + 1]
      count = below.counts[node.first] + rest
      at = below.node_with(count)
      tuple[axis] = node.low + (at - node.first)
      rest = count - below.counts[at]
    }
  }

  tuple[rank - 1] = @levels[rank - 1].nodes[at].low + rest
  tuple
}

// The offsets `offset..offset + size`, of which there's at least one.
pub data Block { offset: Int, size: Int }

// Returns the offsets of all the tuples that begin with these indexes, or none if no tuple does.
pub fn Layout.block(self, prefix: [Int]) -> Block? {
  if prefix.size > rank { return none }
  Place { at, shifts } = try @follow(prefix)
  if prefix.size == rank { return Block { offset: shifts, size: 1 } }

  counts = @levels[prefix.size].counts
  size = counts[at + 1] - counts[at]
  if size == 0 { none } else { Block { offset: shifts + counts[at], size } }
}

// All the tuples that differ from `first` in the last index alone. The one at `offset + k` has a
// last index that's k more than that of `first`. A run is never empty.
pub data Run<rank> { first: [Int; rank], offset: Int, size: Int }

// The least and the greatest value of the last index.
pub fn Run.low(self) -> Int {
  require rank >= 1

  @first[rank - 1]
}

pub fn Run.high(self) -> Int {
  require rank >= 1

  @low() + (@size - 1)
}

// The offset of the tuple that has this last index.
pub fn Run.offset_of(self, index: Int) -> Int {
  require rank >= 1, @low() <= index <= @high()

  @offset + (index - @low())
}

// Returns the run whose tuples begin with these indexes, or none if no tuple does.
pub fn Layout.run(self, prefix: [Int; rank - 1]) -> Run<rank>? {
  require rank >= 1

  Place { at, shifts } = try @follow(prefix)
  node = @levels[rank - 1].nodes[at]
  if node.low > node.high { return none }

  var first = [node.low; rank]
  for axis, index in prefix { first[axis] = index }
  Run { first, offset: shifts + node.shift, size: node.high - node.low + 1 }
}

// Goes through every run, in the order of their offsets.
pub fn Layout.runs(self) -> Runs<rank> {
  require rank >= 1

  Runs { layout: self, first: [0; rank], path: [0; rank], ends: [0; rank] }
}

// `first` is the previous run's first tuple, and `path` has its node in each level. `ends` has the
// offset at which each of those nodes runs out of tuples, and starts as zeros.
pub type Runs<rank> {
  layout: read Layout<rank>,
  first: [Int; rank],
  path: [Int; rank],
  ends: [Int; rank],
  offset: Int = 0,
} where rank >= 1

pub Runs<rank> is Iterator {
  inline fn next(edit self) -> Run<rank>? {
    // Usually just the last index but one goes up.
    if rank >= 2 and @offset < @ends[rank - 2] {
      @advance(rank - 2, starts_over: false)
    } else {
      if @offset == @layout.size { return none }
      @carry()
    }

    last = @layout.levels[rank - 1].nodes[@path[rank - 1]]
    @first[rank - 1] = last.low
    run = Run { first: @first, offset: @offset, size: last.high - last.low + 1 }
    @offset += run.size
    run
  }
}

// As in an odometer, the outermost index whose child has run out goes up, and the rest start over.
inline fn Runs.carry(edit self) {
  @ends[0] = @layout.size
  var starts_over = @offset == 0
  for axis in 0..rank - 1 {
    if @ends[axis + 1] == @offset {
      @advance(axis, starts_over)
      starts_over = true
    }
  }
}

// Moves an index to its first or its next value that has any tuples.
inline fn Runs.advance(edit self, axis: Int, starts_over: Bool) {
  node = @layout.levels[axis].nodes[@path[axis]]
  below = @layout.levels[axis + 1]
  var step = if starts_over { 0 } else { @first[axis] - node.low + 1 }
  var child = node.child(step)
  if below.counts[child + 1] == below.counts[child] {
    child = below.node_with(below.counts[child])
    step = child - node.first
  }

  @first[axis] = node.low + step
  @path[axis + 1] = child
  @ends[axis + 1] = @offset + (below.counts[child + 1] - below.counts[child])
}
