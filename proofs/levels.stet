// How the builder links each level's nodes to the next level's states.
part of building

// A level's states, by number.
spec data States { lines: Lines, points: [Point] }

spec fn States.get(self, at: Int) -> [Int] {
  point = @points.get(at) else return []
  @lines.state(point)
}

// Whether no later bound uses the index that leads along these lines.
spec fn Lines.are_still(self) -> Bool {
  every multiple in @direction { multiple == 0 }
}

// Where a rung's child is, after that of the range's first rung.
spec fn Lines.child_position(self, low: Int, rung: Int) -> Int {
  if @are_still() { 0 } else { rung - low }
}

// Whether the stretch has `sums + (base + rung * step) * direction` for each rung in `low..=high`.
spec fn Lines.has_children(
  self,
  stretch: Stretch,
  sums: [Int],
  base: Int,
  low: Int,
  high: Int,
) -> Bool {
  stretch.line < @origins.size
    and stretch.to == stretch.from + @child_position(low, high)
    and advanced(@origins[stretch.line], @direction, stretch.from * @step)
      == advanced(sums, @direction, base + low * @step)
}

// What a state adds to the bounds of the axes after this one.
spec fn later_sums(axis: Axis, state: [Int]) -> [Int] {
  state[min(own_bounds(axis).size, state.size)..]
}

spec fn has_nodes_for(nodes: [Entry<Node, Int>], axis: Axis, states: States, count: Int) -> Bool {
  count <= nodes.size and every at in 0..count {
    node = nodes[at].item
    has_range(axis, states.get(at), node.low, node.high)
      and all_fit(states.get(at))
      and node.stride == 0
  }
}

// Whether each of the first `count` nodes has one window, unless its range is empty.
spec fn has_windows_for(
  windows: [Window],
  axis: Axis,
  states: States,
  count: Int,
  next: Lines,
) -> Bool {
  has_one_each(windows)
    and windows.size <= count
    and (every window in windows {
      state = states.get(window.parent)
      (low, high) = (low_in(axis, state), high_in(axis, state))
      window.parent < count
        and low <= high
        and next.has_children(
          window.children,
          later_sums(axis, state),
          base_in(axis, state),
          low,
          high,
        )
    })
    and every at in 0..count {
      low_in(axis, states.get(at)) > high_in(axis, states.get(at))
        or any window in windows { window.parent == at }
    }
}

spec fn has_one_each(windows: [Window]) -> Bool {
  every a in windows {
    every b in windows { a.parent != b.parent or a == b }
  }
}

// Whether the window's states are among these points, starting at its node's `first`.
spec fn is_placed(window: Window, nodes: [Entry<Node, Int>], points: [Point]) -> Bool {
  parent = nodes.get(window.parent) else return false
  first = parent.item.first
  Stretch { line, from, to } = window.children
  first + (to - from) < points.size and every at in first..=first + (to - from) {
    points[at] == Point { line, position: from + (at - first) }
  }
}

spec fn differ_only_in_first(before: [Entry<Node, Int>], after: [Entry<Node, Int>]) -> Bool {
  before.size == after.size and every at, entry in before {
    after[at].item == Node { ..entry.item, first: after[at].item.first }
  }
}

// Whether each rung in a state's range leads to the state that it should.
spec fn links(nodes: [Entry<Node, Int>], axis: Axis, states: States, next: States) -> Bool {
  nodes.size == states.points.size + 1
    and has_nodes_for(nodes, axis, states, states.points.size)
    and (nodes.size != 2 or nodes[0].item.low > nodes[0].item.high or nodes[0].item.first == 0)
    and every at in 0..states.points.size {
      every rung in nodes[at].item.low..=nodes[at].item.high {
        leads_to(nodes[at].item, rung, axis, states.get(at), next)
      }
    }
}

spec fn leads_to(node: Node, rung: Int, axis: Axis, state: [Int], next: States) -> Bool {
  child = node.first + next.lines.child_position(node.low, rung)
  index = base_in(axis, state) + rung * next.lines.step
  child < next.points.size
    and next.get(child) == advanced(later_sums(axis, state), next.lines.direction, index)
}

proof fn window_leads(
  window: Window,
  nodes: [Entry<Node, Int>],
  axis: Axis,
  state: [Int],
  next: States,
  rung: Int,
) {
  require window.parent < nodes.size

  spec node = nodes[window.parent].item
  spec (sums, base) = (later_sums(axis, state), base_in(axis, state))

  require next.lines.has_children(window.children, sums, base, node.low, node.high)
  require is_placed(window, nodes, next.points), node.low <= rung <= node.high

  claim leads_to(node, rung, axis, state, next)

  count = next.lines.child_position(node.low, rung)

  // The child is that far along the line from the first of its window.
  moves_along(
    next.lines,
    Point { line: window.children.line, position: window.children.from },
    count,
  )
}

spec fn is_uncounted(nodes: [Entry<Node, Int>]) -> Bool {
  nodes.size > 0 and every at in 0..nodes.size - 1 { nodes[at].item.stride == 0 }
}
