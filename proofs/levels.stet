// How the builder links each level's nodes to the next level's states.
part of building

// A level's states, by number.
spec data States { lines: Lines, points: [Point] }

spec fn States.get(self, at: Int) -> [Int] {
  point = @points.get(at) else return []
  @lines.state(point)
}

// Whether no later bound uses the index that leads along these lines.
spec fn Lines.are_still(self) -> Bool {
  every multiple in @direction { multiple == 0 }
}

// Where an index's child is, after that of the range's first index.
spec fn Lines.step_to(self, low: Int, index: Int) -> Int {
  if @are_still() { 0 } else { index - low }
}

// Whether the stretch has `sums + index * direction` for each index in `low..=high`.
spec fn Lines.has_children(self, stretch: Stretch, sums: [Int], low: Int, high: Int) -> Bool {
  stretch.line < @origins.size
    and stretch.to == stretch.from + @step_to(low, high)
    and advanced(@origins[stretch.line], @direction, stretch.from)
      == advanced(sums, @direction, low)
}

// What a state adds to the bounds of the axes after this one.
spec fn later_sums(axis: Axis, state: [Int]) -> [Int] {
  state[min(bound_count(axis), state.size)..]
}

spec fn has_nodes_for(nodes: [Entry<Node, Int>], axis: Axis, states: States, count: Int) -> Bool {
  count <= nodes.size and every at in 0..count {
    node = nodes[at].item
    node.low == low_in(axis, states.get(at))
      and node.high == high_in(axis, states.get(at))
      and node.stride == 0
  }
}

// Whether each of the first `count` nodes has one window, unless its range is empty.
spec fn has_windows_for(
  windows: [Window],
  axis: Axis,
  states: States,
  count: Int,
  next: Lines,
) -> Bool {
  has_one_each(windows)
    and windows.size <= count
    and (every window in windows {
      state = states.get(window.parent)
      (low, high) = (low_in(axis, state), high_in(axis, state))
      window.parent < count
        and low <= high
        and next.has_children(window.children, later_sums(axis, state), low, high)
    })
    and every at in 0..count {
      low_in(axis, states.get(at)) > high_in(axis, states.get(at))
        or any window in windows { window.parent == at }
    }
}

spec fn has_one_each(windows: [Window]) -> Bool {
  every a in windows {
    every b in windows { a.parent != b.parent or a == b }
  }
}

// Whether the window's states are among these points, starting at its node's `first`.
spec fn is_placed(window: Window, nodes: [Entry<Node, Int>], points: [Point]) -> Bool {
  parent = nodes.get(window.parent) else return false
  first = parent.item.first
  Stretch { line, from, to } = window.children
  first + (to - from) < points.size and every at in first..=first + (to - from) {
    points[at] == Point { line, position: from + (at - first) }
  }
}

spec fn differ_only_in_first(before: [Entry<Node, Int>], after: [Entry<Node, Int>]) -> Bool {
  before.size == after.size and every at, entry in before {
    after[at].item == Node { ..entry.item, first: after[at].item.first }
  }
}

// Whether each index in a state's range leads to the state that it should.
spec fn links(nodes: [Entry<Node, Int>], axis: Axis, states: States, next: States) -> Bool {
  nodes.size == states.points.size + 1
    and has_nodes_for(nodes, axis, states, states.points.size)
    and (nodes.size != 2 or nodes[0].item.low > nodes[0].item.high or nodes[0].item.first == 0)
    and every at in 0..states.points.size {
      every index in nodes[at].item.low..=nodes[at].item.high {
        leads_to(nodes[at].item, index, later_sums(axis, states.get(at)), next)
      }
    }
}

spec fn leads_to(node: Node, index: Int, sums: [Int], next: States) -> Bool {
  child = node.first + next.lines.step_to(node.low, index)
  child < next.points.size and next.get(child) == advanced(sums, next.lines.direction, index)
}

proof fn window_leads(
  window: Window,
  nodes: [Entry<Node, Int>],
  sums: [Int],
  next: States,
  index: Int,
) {
  require window.parent < nodes.size

  spec node = nodes[window.parent].item

  require next.lines.has_children(window.children, sums, node.low, node.high)
  require is_placed(window, nodes, next.points), node.low <= index <= node.high

  claim leads_to(node, index, sums, next)
}

spec fn is_uncounted(nodes: [Entry<Node, Int>]) -> Bool {
  nodes.size > 0 and every at in 0..nodes.size - 1 { nodes[at].item.stride == 0 }
}
