// Converts between tuples of indexes and offsets.
import arrays
import ./bounds { Axis }
import ./notation { NotationError, parse_axes }
import ./tables { LayoutError, Level, build_levels }

// No list can be longer than this.
const no_limit = 1 << 56

// Numbers the allowed tuples of `rank` indexes from 0, in order, with the last index moving
// fastest.
pub type Layout<rank> { levels: [Level; rank], pub readonly size: Int }

// Lays out the tuples that these axes allow, outermost first. The tables take as much memory as
// they need, so pass `max_table_entries` if the bounds come from outside.
pub fn Layout.new(axes: [Axis; rank], max_table_entries: Size = no_limit) -> Layout<rank>
    fails LayoutError {
  require rank >= 1

  built = build_levels(axes, max_table_entries)
  size = built[0].counts[1]
  Layout {
    levels: arrays.from_list<rank, Level>(built) else panic("there's a level for each axis"),
    size,
  }
}

// Like `new`, with each axis written as a line such as "-l <= m <= l".
pub fn Layout.parse(lines: [Str; rank], max_table_entries: Size = no_limit) -> Layout<rank>
    fails NotationError | LayoutError {
  require rank >= 1

  axes = arrays.from_list<rank, Axis>(parse_axes(lines)) else panic("there's an axis for each line")
  Layout.new(axes, max_table_entries)
}

// The size of the tables. An entry takes 48 bytes.
pub fn Layout.table_entries(self) -> Int { @levels.sum(level => level.nodes.size) }

// Returns a tuple's offset, or none if it's outside the bounds.
pub fn Layout.offset(self, tuple: [Int; rank]) -> Int? {
  var at = 0, offset = 0
  for axis in 0..rank {
    node = @levels[axis].nodes[at]
    index = tuple[axis]
    if index < node.low or index > node.high { return none }
    step = index - node.low
    offset += node.shift + step * node.stride
    at = node.first + if node.stride == 0 { step } else { 0 }
  }

  offset
}

// Returns the tuple at an offset, or none if the offset isn't in `0..size`.
pub fn Layout.tuple(self, offset: Int) -> [Int; rank]? {
  require rank >= 1

  if offset < 0 or offset >= @size { return none }

  // `rest` counts from the first tuple under the current node.
  var tuple = [0; rank], at = 0, rest = offset
  for axis in 0..rank - 1 {
    node = @levels[axis].nodes[at]
    if node.stride > 0 {
      tuple[axis] = node.low + rest / node.stride
      rest %= node.stride
      at = node.first
    } else {
      counts = @levels[axis + 1].counts
      target = counts[node.first] + rest
      step = last_at_most(counts[node.first..=node.first + (node.high - node.low)], target)
      tuple[axis] = node.low + step
      at = node.first + step
      rest = target - counts[at]
    }
  }

  tuple[rank - 1] = @levels[rank - 1].nodes[at].low + rest
  tuple
}

// Finds the last of some sorted counts that's at most `target`. An empty node has the same count as
// the one after it, so taking the last passes over those.
fn last_at_most(counts: [Int], target: Int) -> Size {
  require counts.size > 0

  // The number of passes doesn't depend on the target, and the choice in each isn't a branch.
  var base = 0, size = counts.size
  while size > 1 {
    half = size / 2
    base += half * Int(counts[base + half] <= target)
    size -= half
  }

  base
}
