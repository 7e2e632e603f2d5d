// Counting tables that suit any bounds, and the lookups in them. building.stet says how they're
// made, and flat.stet has a faster form that suits most.
//
// Each axis has a level. The last level's entries are rows, and those of the others are nodes,
// whose children are in the next level. A level's running count numbers the tuples under its
// entries, and the first level's count is the offset.
import ./counted { Counted, Entry }
import ./rows { DraftRows, Row, RowPlace, Rows }

// An axis's range after some prefix. If no tuple begins with that prefix, the range is empty.
pub data Node {
  low: Int = 0,
  high: Int = -1,
  // Where the child for `low` is, in the next level.
  first: Size = 0,
  // If no later bound uses this axis, all of its indexes have the same child, and this is that
  // child's size. Otherwise each has a child of its own, and this is 0.
  stride: Int = 0,
  // The running count at this node, less that at its first child. Along a path from the root these
  // add up to the number of tuples that the path has passed over, apart from those in strides.
  shift: Int = 0,
}

// Where a prefix leads: an entry of the next level, and the offset of that entry's first tuple less
// its running count.
pub data Place { at: Int = 0, shifts: Int = 0 }

// Returns where the index `low + step` leads, given the `shifts` of the node's own place.
pub inline fn Node.child(self, shifts: Int, step: Int) -> Place {
  Place {
    at: @first + if @stride == 0 { step } else { 0 },
    shifts: shifts + (@shift + step * @stride),
  }
}

// The tables as they're built, before their form is chosen. `entries` counts the nodes and rows.
pub data Draft { levels: List<List<Entry<Node, Int>>>, rows: DraftRows, entries: Int, size: Int }

pub type Tables<rank> {
  levels: [Counted<Node, Int>; max(rank - 1, 0)],
  pub readonly rows: Rows<Int>,
}

pub fn Tables.new(draft: Draft) -> Tables<rank> {
  var levels = [Counted<Node, Int>(); max(rank - 1, 0)]
  for axis in 0..rank - 1 {
    nodes = draft.levels[axis]
    levels[axis] =
      Counted<Node, Int>.of(nodes, node => some(node)) else panic("an Int holds any count")
  }

  Tables { levels, rows: Rows<Int>.of(draft.rows) else panic("an Int holds any row") }
}

inline fn Tables.follow(self, prefix: [Int]) -> Place? {
  var place = Place {}
  for axis, index in prefix {
    node = @levels[axis].entries[place.at].item
    if index < node.low or index > node.high { return none }
    place = node.child(place.shifts, index - node.low)
  }

  place
}

// Returns the row that follows all but the last index, with its offset as its `start`.
pub inline fn Tables.row_after(self, prefix: [Int]) -> Row? {
  Place { at, shifts } = try @follow(prefix)
  @rows.row(at).shifted(shifts)
}

// Returns the offsets at which a prefix's tuples start and end. It leaves out two indexes or more.
pub fn Tables.under(self, prefix: [Int]) -> (Int, Int)? {
  require prefix.size <= rank - 2

  Place { at, shifts } = try @follow(prefix)
  level = @levels[prefix.size]
  (shifts + level.start(at), shifts + level.start(at + 1))
}

// Writes the tuple at an offset that's in range.
pub inline fn Tables.find(self, offset: Int, edit tuple: [Int; rank]) -> RowPlace {
  require rank >= 1

  var at = 0, count = offset, place = RowPlace {}
  for axis in 0..rank - 1 {
    Entry { start, item: node } = @levels[axis].entries[at]
    var step = 0
    if node.stride > 0 {
      step = (count - start) / node.stride
      count -= step * node.stride + node.shift
      at = node.first
    } else {
      count -= node.shift
      at = if axis == rank - 2 { @rows.find(count).0 } else { @levels[axis + 1].find(count) }
      step = at - node.first
    }

    tuple[axis] = node.low + step
    place = RowPlace { at, step: Int(node.stride == 0), siblings: node.high - tuple[axis] }
  }

  row = @rows.row(at)
  tuple[rank - 1] = row.low + (count - row.start)
  place
}
