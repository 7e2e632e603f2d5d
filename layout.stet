// Converts between tuples of indexes and offsets.
import arrays
import ./bounds { Axis }
import ./notation { NotationError, parse_axes }
import ./tables { LayoutError, Level, build_levels }

// No list can be longer than this.
const no_limit = 1 << 56

// Numbers the allowed tuples of `rank` indexes from 0, in order, with the last index moving
// fastest.
pub type Layout<rank> { levels: [Level; rank], pub readonly size: Int }

// Lays out the tuples that these axes allow, outermost first. The tables take as much memory as
// they need, so pass `max_table_entries` if the bounds come from outside.
pub fn Layout.new(axes: [Axis; rank], max_table_entries: Size = no_limit) -> Layout<rank>
    fails LayoutError {
  require rank >= 1

  built = build_levels(axes, max_table_entries)
  size = built[0].counts[1]
  Layout {
    levels: arrays.from_list<rank, Level>(built) else panic("there's a level for each axis"),
    size,
  }
}

// Like `new`, with each axis written as a line such as "-l <= m <= l".
pub fn Layout.parse(lines: [Str; rank], max_table_entries: Size = no_limit) -> Layout<rank>
    fails NotationError | LayoutError {
  require rank >= 1

  axes = arrays.from_list<rank, Axis>(parse_axes(lines)) else panic("there's an axis for each line")
  Layout.new(axes, max_table_entries)
}

// The size of the tables. An entry takes 48 bytes.
pub fn Layout.table_entries(self) -> Int { @levels.sum(level => level.nodes.size) }

// Returns a tuple's offset, or none if it's outside the bounds.
pub fn Layout.offset(self, tuple: [Int; rank]) -> Int? {
  var at = 0, offset = 0
  for axis in 0..rank {
    node = @levels[axis].nodes[at]
    index = tuple[axis]
    if index < node.low or index > node.high { return none }
    step = index - node.low
    offset += node.shift + step * node.stride
    at = node.first + if node.stride == 0 { step } else { 0 }
  }

  offset
}
