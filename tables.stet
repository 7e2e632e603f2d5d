// The counting tables, and the lookups in them. building.stet says how they're made.
//
// Each axis has a level. The last level's entries are rows, and those of the others are nodes,
// whose children are in the next level. A level's running count numbers the tuples under its
// entries, and the first level's count is the offset.
import ./counted { Cell, Counted, Entry }

// An axis's range after some prefix. If no tuple begins with that prefix, the range is empty.
pub data Node<N: Cell> {
  low: N,
  high: N,
  // Where the child for `low` is, in the next level.
  first: N,
  // If no later bound uses this axis, all of its indexes have the same child, and this is that
  // child's size. Otherwise each has a child of its own, and this is 0.
  stride: N,
  // The running count at this node, less that at its first child. Along a path from the root these
  // add up to the number of tuples that the path has passed over, apart from those in strides.
  shift: N,
}

fn Node.stored<N: Cell>(node: Node<Int>) -> Node<N>? {
  Node {
    low: try N.holding(node.low),
    high: try N.holding(node.high),
    first: try N.holding(node.first),
    stride: try N.holding(node.stride),
    shift: try N.holding(node.shift),
  }
}

// The last axis's range after some prefix, and the running count there. Its entry only stores
// `low`, since the counts give its size. An empty row's `low` is 0.
pub data Row { low: Int, start: Int, size: Int }

// The tables as they're built, before their cells are chosen.
pub data Draft { levels: List<List<Entry<Node<Int>, Int>>>, rows: List<Entry<Int, Int>> }

pub type Tables<N: Cell, rank> {
  levels: [Counted<Node<N>, N>; max(rank - 1, 0)],
  rows: Counted<N, N>,
}

// Returns none if some number doesn't fit in an N.
pub fn Tables.of(draft: Draft) -> Tables<N, rank>? {
  var levels = [Counted<Node<N>, N>(); max(rank - 1, 0)]
  for axis, nodes in draft.levels {
    levels[axis] = try Counted<Node<N>, N>.of(nodes, node => Node<N>.stored(node))
  }

  Tables { levels, rows: try Counted<N, N>.of(draft.rows, low => N.holding(low)) }
}

pub inline fn Tables.row(self, at: Int) -> Row {
  start = @rows.start(at)
  Row { low: @rows.entries[at].item.int(), start, size: @rows.start(at + 1) - start }
}

// Where a prefix leads: an entry of the next level, and the offset of that entry's first tuple less
// its running count.
type Place { at: Int, shifts: Int }

inline fn Tables.follow(self, prefix: [Int]) -> Place? {
  var at = 0, shifts = 0
  for axis, index in prefix {
    node = @levels[axis].entries[at].item
    if index < node.low.int() or index > node.high.int() { return none }
    step = index - node.low.int()
    at = node.first.int()
    shifts += node.shift.int()
    if node.stride.int() == 0 { at += step } else { shifts += step * node.stride.int() }
  }

  Place { at, shifts }
}

// Returns the row that follows all but the last index, with its offset as its `start`.
pub inline fn Tables.row_after(self, prefix: [Int]) -> Row? {
  Place { at, shifts } = try @follow(prefix)
  row = @row(at)
  Row { ..row, start: shifts + row.start }
}

pub inline fn Tables.offset(self, tuple: [Int; rank]) -> Int? {
  require rank >= 1

  row = try @row_after(tuple[..rank - 1])
  index = tuple[rank - 1]
  if index < row.low or index > row.low + (row.size - 1) { return none }
  row.start + (index - row.low)
}

// Returns the offset and the number of the tuples under a prefix that's shorter than a tuple.
pub fn Tables.under(self, prefix: [Int]) -> (Int, Int)? {
  if prefix.size == rank - 1 { return @row_after(prefix).map(row => (row.start, row.size)) }

  Place { at, shifts } = try @follow(prefix)
  level = @levels[prefix.size]
  (shifts + level.start(at), level.start(at + 1) - level.start(at))
}

// A tuple, and where its row is. The row's siblings, which differ in the last index but one, come
// `row_step` entries apart, until that index reaches `last_sibling`.
pub data Found<rank> { tuple: [Int; rank], row: Int, row_step: Int, last_sibling: Int }

// Finds the tuple at an offset that's in range.
pub inline fn Tables.find(self, offset: Int) -> Found<rank> {
  require rank >= 1

  var tuple = [0; rank], at = 0, count = offset, row_step = 0, last_sibling = 0
  for axis in 0..rank - 1 {
    Entry { start, item: node } = @levels[axis].entries[at]
    var step = 0
    if node.stride.int() > 0 {
      step = (count - start.int()) / node.stride.int()
      count -= step * node.stride.int() + node.shift.int()
      at = node.first.int()
    } else {
      count -= node.shift.int()
      at = if axis == rank - 2 { @rows.find(count) } else { @levels[axis + 1].find(count) }
      step = at - node.first.int()
    }

    tuple[axis] = node.low.int() + step
    (row_step, last_sibling) = (Int(node.stride.int() == 0), node.high.int())
  }

  row = @row(at)
  tuple[rank - 1] = row.low + (count - row.start)
  Found { tuple, row: at, row_step, last_sibling }
}
