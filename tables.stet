// Builds the counting tables, which have a level for each axis.
//
// A prefix is the first few indexes of a tuple. All that it means to the later axes is what it adds
// to each of their bounds, and we call that list of sums its state. Prefixes with equal states are
// followed by the same indexes, so a level has one node for each state, and not for each prefix.
//
// As an index counts up, the next state moves along a straight line. The next level keeps the
// states of each line in order, so a node's children are side by side, and nodes whose ranges
// overlap on a line share them. One running count over that level then serves every parent.
import ./bounds { Axis }

// An axis's range after some prefix. If no tuple begins with that prefix, the range is empty.
pub data Node {
  low: Int = 0,
  high: Int = -1,
  // Where the child for `low` is, in the next level.
  first: Size = 0,
  // If no later bound uses this axis, all of its indexes have the same child, and this is that
  // child's size. Otherwise each has a child of its own, and this is 0.
  stride: Int = 0,
  // The running count at this node, less that at its first child. Along a path from the root these
  // add up to the number of tuples that the path has passed over, apart from those in strides.
  shift: Int = 0,
}

// Where the child for the index `low + step` is, in the next level.
pub fn Node.child(self, step: Int) -> Int {
  @first + if @stride == 0 { step } else { 0 }
}

// `counts[at]` is the number of tuples under the nodes before `at`, and the last count is the
// total. That's at most the size of the layout, since each node stands for a different prefix.
pub type Level {
  pub readonly nodes: List<Node>,
  pub readonly counts: List<Int>,
  guide: Guide = Guide {},
}

// Cuts a level's tuples into equal buckets of `1 << bits`, at most two for each node. `starts` has
// the node that each bucket starts in, and then the last node.
type Guide { starts: List<Size> = [], bits: Int = 0 } where 0 <= bits < 63

fn Guide.new(counts: [Int]) -> Guide {
  node_count = counts.size - 1
  total = counts[node_count]
  if total == 0 { return Guide {} }

  bits = (total / (2 * node_count)).bit_width()
  var starts = List<Size>(), at = 0
  for bucket in 0..=(total - 1) >> bits {
    while counts[at + 1] <= bucket << bits { at += 1 }
    starts.push(at)
  }

  starts.push(node_count - 1)
  Guide { starts, bits }
}

// Finds the node that has the level's tuple number `count`, which is never an empty one.
pub inline fn Level.node_with(self, count: Int) -> Int {
  // It's usually the bucket's first node or the next, and that choice doesn't take a branch.
  bucket = count >> @guide.bits
  var at: Int = @guide.starts[bucket]
  at += Int(@counts[at + 1] <= count)
  if @counts[at + 1] <= count {
    at += @counts[at + 1..=@guide.starts[bucket + 1]].partition_point(start => start <= count)
  }

  at
}

// An axis is given by its position, counting from 0.
pub type LayoutError =
  | unbounded(Size)
  | not_earlier(Size)
  | bound_overflows
  | too_many_tuples
  | tables_too_large(Size)

LayoutError is Shown {
  fn text(self) -> Text {
    match self {
      :unbounded(axis) => "axis {axis} needs both a lower and an upper bound"
      :not_earlier(axis) => "a bound of axis {axis} uses an index that doesn't come before it"
      :bound_overflows => "a bound's sum doesn't fit in an Int"
      :too_many_tuples => "the number of tuples doesn't fit in an Int"
      :tables_too_large(limit) => "the tables need more entries than max_table_entries, {limit}"
    }
  }
}

pub fn build_levels<rank>(axes: [Axis; rank], max_entries: Size) -> [Level; rank]
    fails LayoutError {
  check_axes(axes)

  // Going inward finds the nodes. The root's state is the constants alone.
  constants = axes.flat_map(axis => (axis.lows + axis.highs).map(bound => i128(bound.constant)))
  var lines = Lines { direction: List.filled(constants.size, 0), origins: [constants] }
  var stretches: List<Stretch> = [Stretch { line: 0, from: 0, to: 0 }]
  var levels = [Level { nodes: [], counts: [] }; rank], entries: i128 = 0
  for index, axis in axes {
    node_count = stretches.sum(stretch => stretch.size())
    entries += node_count
    if entries > max_entries { fail :tables_too_large(max_entries) }

    var next = Lines { direction: direction_of(axes, index) }
    var (nodes, windows) = make_nodes(axis, lines, stretches, Int(node_count), edit next)
    stretches = merge(windows, edit nodes) else fail :tables_too_large(max_entries)
    levels[index].nodes = nodes
    lines = next
  }

  // Going outward counts the tuples. Under the last axis, each index is one tuple.
  var below: List<Int> = [0, 1]
  for index in reverse 0..rank {
    is_strided = direction_of(axes, index).all(multiple => multiple == 0)
    below = count_tuples(edit levels[index].nodes, below, is_strided)
    levels[index].counts = below
    levels[index].guide = Guide.new(below)
  }

  levels
}

fn check_axes(axes: [Axis]) fails LayoutError {
  for index, axis in axes {
    if axis.lows.is_empty() or axis.highs.is_empty() { fail :unbounded(index) }
    for bound in axis.lows + axis.highs {
      for used, multiple in bound.multiples {
        if used >= index and multiple != 0 { fail :not_earlier(index) }
      }
    }
  }
}

// What each bound of the later axes gains when this index goes up by one.
fn direction_of(axes: [Axis], index: Size) -> List<Int> {
  axes[index + 1..].flat_map(axis => (axis.lows + axis.highs).map(b => b.multiple_of(index)))
}

// Parallel lines of states. The state at position t of a line is its origin plus t * direction.
type Lines {
  direction: List<Int>,
  origins: List<List<i128>> = [],
  by_origin: Map<List<i128>, Size> = Map(),
}

// The positions `from..=to` of a line.
type Stretch { line: Size, from: i128, to: i128 }

fn Stretch.size(self) -> i128 { @to - @from + 1 }

// The states that a node's indexes lead to.
type Window { children: Stretch, parent: Size }

// Makes a node for each state in the stretches, and finds its children on the next level's lines.
fn make_nodes(
  axis: Axis,
  lines: Lines,
  stretches: [Stretch],
  node_count: Int,
  edit next: Lines,
) -> (List<Node>, List<Window>) fails LayoutError {
  var nodes = List<Node>(), windows = List<Window>()
  nodes.reserve_exact(node_count)

  // A state has this axis's lower bounds, its upper ones, and then those of the later axes.
  lows_end = axis.lows.size
  highs_end = lows_end + axis.highs.size
  var state = List.filled(lines.direction.size, 0)
  var origin = List.filled(next.direction.size, i128(0))
  for stretch in stretches {
    for step in 0..Int(stretch.size()) {
      lines.write_state(stretch.line, stretch.from + step, edit state)
      low = state[..lows_end].max() else panic("an axis has a lower bound")
      high = state[lows_end..highs_end].min() else panic("an axis has an upper bound")
      if low <= high {
        children = next.place(state[highs_end..], low, high, edit origin)
        windows.push(Window { children, parent: nodes.size })
      }

      nodes.push(Node { low, high })
    }
  }

  (nodes, windows)
}

fn Lines.write_state(self, line: Size, position: i128, edit state: [Int]) fails LayoutError {
  for at, start in @origins[line] {
    state[at] = Int.of(start + position * @direction[at]) else fail :bound_overflows
  }
}

// Finds the stretch that has `sums + index * direction` for each index in `low..=high`, and adds
// its line if that's new. `origin` is scratch space.
fn Lines.place(edit self, sums: [Int], low: Int, high: Int, edit origin: [i128]) -> Stretch {
  // Every state on a line has to give the same origin, so step back until one chosen sum is less
  // than a step from 0. Choosing the one that moves fastest keeps the others small.
  var position: i128 = 0, from: i128 = 0, to: i128 = 0
  if @direction.find_max_by(multiple => i128(multiple).abs()) is some(at) and @direction[at] != 0 {
    position = i128(sums[at]).floor_div(@direction[at])
    (from, to) = (position + low, position + high)
  }

  for at, sum in sums { origin[at] = sum - position * @direction[at] }

  line = @by_origin.get_or_insert(origin, @origins.size)
  if line == @origins.size { @origins.push(copy origin) }
  Stretch { line, from, to }
}

// Joins the windows that overlap, which leaves each state of the next level in just one stretch,
// and points each node at its first child. Returns none if there are more states than a list can
// hold.
fn merge(take windows: List<Window>, edit nodes: [Node]) -> List<Stretch>? {
  windows.sort_by(window => (window.children.line, window.children.from))

  var stretches = List<Stretch>(), state_count: i128 = 0
  for Window { children, parent } in windows {
    if edit stretches.last() is some(last)
        and last.line == children.line
        and children.from <= last.to {
      nodes[parent].first = try Size.of(state_count - (last.to - children.from + 1))
      state_count += max(children.to - last.to, 0)
      last.to = max(last.to, children.to)
    } else {
      nodes[parent].first = try Size.of(state_count)
      state_count += children.size()
      stretches.push(children)
    }
  }

  stretches
}

// Fills in each node's stride and shift, and returns the level's counts, given those of the next.
fn count_tuples(edit nodes: [Node], below: [Int], is_strided: Bool) -> List<Int> fails LayoutError {
  var counts = List<Int>(), total = 0
  counts.reserve_exact(nodes.size + 1)
  for edit node in nodes {
    counts.push(total)
    width = i128(node.high) - node.low + 1
    var size: i128 = 0
    if width > 0 and is_strided {
      node.stride = below[node.first + 1] - below[node.first]
      size = width * node.stride
    } else if width > 0 {
      size = below[Int(node.first + width)] - below[node.first]
    }

    if size == 0 { node = Node {} } else { node.shift = total - below[node.first] }
    total = Int.of(total + size) else fail :too_many_tuples
  }

  counts.push(total)
  counts
}
