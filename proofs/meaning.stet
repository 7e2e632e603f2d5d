// A draft has a path for just the tuples that its bounds allow.
part of building

spec fn all_bounds(axes: [Axis]) -> [Bound] { axes.flat_map(axis => own_bounds(axis)) }

spec fn own_bounds(axis: Axis) -> [Bound] {
  bounds = axis.lows + axis.highs
  if axis.condition is some(condition) { bounds + [condition.sum] } else { bounds }
}

// A prefix's state.
spec fn sums_after(axes: [Axis], prefix: [Int]) -> [Int] {
  opaque

  all_bounds(axes[min(prefix.size, axes.size)..]).map(bound => bound.value_after(prefix))
}

spec fn slopes_of(axes: [Axis], level: Int) -> [Int] {
  opaque

  require 0 <= level < axes.size

  all_bounds(axes[level + 1..]).map(bound => bound.multiples.get(level) else 0)
}

proof fn sums_follow(axes: [Axis], prefix: [Int], index: Int) {
  require are_well_formed(axes), prefix.size < axes.size

  spec (axis, state) = (axes[prefix.size], sums_after(axes, prefix))
  claim axis.admits(prefix, index) == (low_in(axis, state) <= index <= high_in(axis, state))
  claim sums_after(axes, prefix + [index])
    == advanced(later_sums(axis, state), slopes_of(axes, prefix.size), index)

  prove state[..axis.lows.size] == axis.lows.map(bound => bound.value_after(prefix))
  prove state[axis.lows.size..bound_count(axis)]
    == axis.highs.map(bound => bound.value_after(prefix))
  prove later_sums(axis, state)
    == all_bounds(axes[prefix.size + 1..]).map(bound => bound.value_after(prefix))
}

// Whether the levels so far lead from the root's state to each of the others.
spec fn are_linked(axes: [Axis], levels: [Nodes], states: [States]) -> Bool {
  states.size == levels.size + 1 <= axes.size
    and states[0].points.size == 1
    and states[0].get(0) == sums_after(axes, [])
    and every level, nodes in levels {
      links(nodes, axes[level], states[level], states[level + 1])
        and states[level + 1].lines.direction == slopes_of(axes, level)
    }
}

// What the builder has when it has gone inward.
spec fn is_found(axes: [Axis], levels: [Nodes], rows: DraftRows, states: [States]) -> Bool {
  axes.size == levels.size + 1
    and are_linked(axes, levels, states)
    and rows.is_sound()
    and rows.is_in_range()
    and has_rows_for(rows, axes[levels.size], states[levels.size].lines, states[levels.size].points)
}

// Counting keeps a node's range and children, unless none of them has a tuple.
spec fn is_kept(found: Node, node: Node, is_strided: Bool, below: [Int]) -> Bool {
  if node.low <= node.high {
    return node.low == found.low
      and node.high == found.high
      and node.first == found.first
      and (node.stride > 0) == is_strided
  }

  end = found.first + if is_strided { 1 } else { found.high - found.low + 1 }
  found.low > found.high or (end < below.size and below[end] == below[found.first])
}

spec fn are_kept(
  found: [Entry<Node, Int>],
  nodes: [Entry<Node, Int>],
  count: Int,
  is_strided: Bool,
  below: [Int],
) -> Bool {
  count <= found.size == nodes.size
    and every at in 0..count { is_kept(found[at].item, nodes[at].item, is_strided, below) }
}

// Whether the levels from `from` on are the ones that were found, and have been counted since.
spec fn are_counted(
  found: [Nodes],
  states: [States],
  levels: [Nodes],
  rows: DraftRows,
  from: Int,
) -> Bool {
  0 <= from and found.size == levels.size < states.size and every level in from..levels.size {
    below = starts_in(levels, rows, level + 1)
    is_counted(levels[level], below)
      and are_kept(
        found[level],
        levels[level],
        found[level].size - 1,
        states[level + 1].lines.are_still(),
        below,
      )
  }
}

spec fn is_made_from(draft: Draft, axes: [Axis], found: [Nodes], states: [States]) -> Bool {
  opaque

  are_well_formed(axes)
    and is_found(axes, found, draft.rows, states)
    and are_counted(found, states, draft.levels, draft.rows, 0)
}

// An entry that has a prefix's state isn't empty, if some allowed tuple begins with that prefix.
proof fn allowed_is_counted(
  draft: Draft,
  axes: [Axis],
  found: [Nodes],
  states: [States],
  tuple: [Int],
  level: Int,
  at: Int,
) {
  require is_made_from(draft, axes, found, states), tuple.size == axes.size, allows(axes, tuple)
  require 0 <= level < states.size, level < tuple.size, 0 <= at < states[level].points.size
  require states[level].get(at) == sums_after(axes, tuple[..level])
  decreases tuple.size - level
  claim draft.start(level, at) < draft.start(level, at + 1)
  claim draft.branch_at(level, at, 0).low <= tuple[level] <= draft.branch_at(level, at, 0).high

  unfold is_made_from(draft, axes, found, states)
  sums_follow(axes, tuple[..level], tuple[level])
  if level < found.size {
    node = found[level][at].item
    next = states[level + 1]
    child = node.first + next.lines.step_to(node.low, tuple[level])
    end = node.first + next.lines.step_to(node.low, node.high) + 1
    prove leads_to(node, tuple[level], later_sums(axes[level], states[level].get(at)), next)
    prove leads_to(node, node.high, later_sums(axes[level], states[level].get(at)), next)
    allowed_is_counted(draft, axes, found, states, tuple, level + 1, child)
    prove draft.count(level + 1) == next.points.size
    counts_rise(draft, level + 1, node.first, child)
    counts_rise(draft, level + 1, child + 1, end)
    prove is_kept(
      node,
      draft.node(level, at),
      next.lines.are_still(),
      starts_in(draft.levels, draft.rows, level + 1),
    )
    node_adds_up(draft, level, at)
  }
}

// A path only takes allowed indexes, and ends at the entry that has its state.
proof fn path_is_allowed(
  draft: Draft,
  axes: [Axis],
  found: [Nodes],
  states: [States],
  prefix: [Int],
) {
  require is_made_from(draft, axes, found, states), draft.leads(prefix)
  claim allows(axes, prefix)
  claim if prefix.size < states.size {
    at = draft.branch(prefix).at
    0 <= at < states[prefix.size].points.size
      and states[prefix.size].get(at) == sums_after(axes, prefix)
  }

  unfold is_made_from(draft, axes, found, states)
  if prefix.last() is some(index) {
    level = prefix.size - 1
    earlier = prefix[..level]
    at = draft.branch(earlier).at
    path_is_allowed(draft, axes, found, states, earlier)
    branch_is_sound(draft, earlier)
    sums_follow(axes, earlier, index)
    prove earlier + [index] == prefix
    if level < found.size {
      node = found[level][at].item
      next = states[level + 1]
      prove is_kept(
        node,
        draft.node(level, at),
        next.lines.are_still(),
        starts_in(draft.levels, draft.rows, level + 1),
      )
      prove leads_to(node, index, later_sums(axes[level], states[level].get(at)), next)
      prove draft.branch(prefix).at == node.first + next.lines.step_to(node.low, index)
    }

    prove axes[level].admits(earlier, index)
  }
}

proof fn allowed_has_path(
  draft: Draft,
  axes: [Axis],
  found: [Nodes],
  states: [States],
  tuple: [Int],
  size: Int,
) {
  require is_made_from(draft, axes, found, states), tuple.size == axes.size, allows(axes, tuple)
  require 0 <= size <= tuple.size
  claim draft.leads(tuple[..size])

  if size > 0 {
    earlier = tuple[..size - 1]
    allowed_has_path(draft, axes, found, states, tuple, size - 1)
    path_is_allowed(draft, axes, found, states, earlier)
    allowed_is_counted(draft, axes, found, states, tuple, size - 1, draft.branch(earlier).at)
  }
}

proof fn paths_are_the_allowed(draft: Draft, axes: [Axis], found: [Nodes], states: [States]) {
  require is_made_from(draft, axes, found, states)
  claim draft.lays_out(axes)

  prove every tuple: List<Int> {
    if tuple.size == axes.size { draft.leads(tuple) == allows(axes, tuple) }
  } by {
    if draft.leads(tuple) { path_is_allowed(draft, axes, found, states, tuple) }
    if allows(axes, tuple) {
      allowed_has_path(draft, axes, found, states, tuple, tuple.size)
    }
  }
}
