// Makes the level of each axis but the last, which has a node for each state.
//
// The next level keeps the states of each line in order, so a node's children are side by side, and
// nodes whose ranges overlap on a line share them.
part of building

type Nodes = List<Entry<Node, Int>>

// The states that a node's rungs lead to.
type Window { children: Stretch, parent: Size }

// Returns a node for each state in the stretches, and the stretches of the next level.
fn make_level(
  axis: Axis,
  lines: Lines,
  stretches: [Stretch],
  node_count: Int,
  budget: Budget,
  edit next: Lines,
) -> (Nodes, List<Stretch>) fails LayoutError {
  claim next.direction == old next.direction and next.step == old next.step
  claim if succeeds {
    (nodes, below) = result
    links(
      nodes,
      axis,
      States { lines, points: points(stretches) },
      States { lines: next, points: points(below) },
    )
  }

  var (nodes, windows) = make_nodes(axis, lines, stretches, node_count, budget, edit next)
  spec unmerged = windows
  below = merge(windows, budget, edit nodes)
  spec states = States { lines, points: points(stretches) }
  spec next_states = States { lines: next, points: points(below) }
  prove every window in unmerged {
    every rung in nodes[window.parent].item.low..=nodes[window.parent].item.high {
      leads_to(nodes[window.parent].item, rung, axis, states.get(window.parent), next_states)
    }
  } by {
    window_leads(window, nodes, axis, states.get(window.parent), next_states, rung)
  }

  (nodes, below)
}

// Makes a node for each state in the stretches, and finds its children on the next level's lines.
fn make_nodes(
  axis: Axis,
  lines: Lines,
  stretches: [Stretch],
  node_count: Int,
  budget: Budget,
  edit next: Lines,
) -> (Nodes, List<Window>) fails LayoutError {
  spec states = States { lines, points: points(stretches) }
  claim next.direction == old next.direction and next.step == old next.step
  claim if succeeds {
    (nodes, windows) = result
    nodes.size == states.points.size + 1
      and has_nodes_for(nodes, axis, states, states.points.size)
      and has_windows_for(windows, axis, states, states.points.size, next)
  }

  var nodes = Nodes(), windows = List<Window>()
  nodes.reserve_exact(node_count + 1)
  windows.reserve_exact(node_count)

  var state = List.filled(lines.direction.size, 0)
  var origin = List.filled(next.direction.size, i128(0))
  for at, stretch in stretches {
    invariant nodes.size == points(stretches[..at]).size

    proof points_join(stretches[..at + 1], stretches[at + 1..])
    for position in 0..Int(stretch.size()) {
      invariant nodes.size == points(stretches[..at]).size + position
      invariant has_nodes_for(nodes, axis, states, nodes.size)
      invariant has_windows_for(windows, axis, states, nodes.size, next)

      lines.write_state(stretch.line, stretch.from + position, edit state)
      prove state == states.get(nodes.size)
      (low, high) = range_of(axis, state)
      if low <= high {
        sums = later_sums_of(axis, state)
        children = next.place(sums, base_of(axis, state), low, high, edit origin)
        budget.check_pieces(next.origins.size)
        windows.push(Window { children, parent: nodes.size })
      }

      nodes.push(Entry { start: 0, item: Node { low, high } })
    }
  }

  nodes.push(Entry { start: 0, item: Node {} })
  (nodes, windows)
}

// Joins the windows that overlap or touch, and points each node at its first child. That leaves
// each state of the next level in just one stretch, and a band in one piece. It fails if the
// stretches are over the budget, or have more states than an Int can number.
fn merge(take windows: List<Window>, budget: Budget, edit nodes: Nodes) -> List<Stretch>
    fails LayoutError {
  proved require has_one_each(windows)
  proved require every window in windows { window.children.from <= window.children.to }
  claim differ_only_in_first(old nodes, nodes)
  claim if succeeds {
    every window in windows { is_placed(window, nodes, points(result)) }
  }

  claim if succeeds and windows is [only] { nodes[only.parent].item.first == 0 }

  windows.sort_by(window => (window.children.line, window.children.from))

  var stretches = List<Stretch>(), state_count: i128 = 0
  for at, Window { children, parent } in windows {
    invariant state_count == points(stretches).size
    invariant if at == 0 {
      stretches.is_empty()
    } else {
      at > 1 or nodes[windows[0].parent].item.first == 0
    }

    invariant every done in 0..at { is_placed(windows[done], nodes, points(stretches)) }
    invariant if stretches.last() is some(last) {
      at > 0
        and last.line == windows[at - 1].children.line
        and last.from <= windows[at - 1].children.from <= last.to
    }

    spec before = stretches
    if edit stretches.last() is some(last)
        and last.line == children.line
        and children.from <= last.to + 1 {
      nodes[parent].item.first = Position.of(state_count - (last.to - children.from + 1))
        else fail :tables_too_large(budget.limit)
      state_count += max(children.to - last.to, 0)
      last.to = max(last.to, children.to)
    } else {
      budget.check_pieces(stretches.size + 1)
      nodes[parent].item.first = Position.of(state_count) else fail :tables_too_large(budget.limit)
      state_count += children.size()
      stretches.push(children)
    }

    prove points(before).is_prefix_of(points(stretches))
  }

  stretches
}
