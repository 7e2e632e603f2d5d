// A draft has a path for just the tuples that its bounds allow.
part of building

spec fn all_bounds(axes: [Axis]) -> [Bound] { axes.flat_map(axis => own_bounds(axis)) }

spec fn own_bounds(axis: Axis) -> [Bound] {
  bounds = axis.lows + axis.highs
  if axis.condition is some(condition) { bounds + [condition.sum] } else { bounds }
}

// A prefix's state.
spec fn sums_after(axes: [Axis], prefix: [Int]) -> [Int] {
  opaque

  all_bounds(axes[min(prefix.size, axes.size)..]).map(bound => bound.value_after(prefix))
}

spec fn slopes_of(axes: [Axis], level: Int) -> [Int] {
  opaque

  require 0 <= level < axes.size

  all_bounds(axes[level + 1..]).map(bound => bound.multiples.get(level) else 0)
}

// What a prefix's state says of the index at one of the next axis's rungs.
proof fn sums_follow(axes: [Axis], prefix: [Int], rung: Int) {
  require are_well_formed(axes), prefix.size < axes.size

  spec (axis, state) = (axes[prefix.size], sums_after(axes, prefix))
  spec index = base_after(axes, prefix) + rung * axis.step()
  claim base_in(axis, state) == base_after(axes, prefix)
  claim axis.admits(prefix, index) == (low_in(axis, state) <= rung <= high_in(axis, state))
  claim if all_fit(state) and axis.admits(prefix, index) {
    fits(base_after(axes, prefix)) and fits(index)
  }

  claim sums_after(axes, prefix + [index])
    == advanced(later_sums(axis, state), slopes_of(axes, prefix.size), index)

  own_sums_lead(axes, prefix)
  rung_is_inside(axis, state, rung)
  whole_steps(rung, axis.step())
}

proof fn own_sums_lead(axes: [Axis], prefix: [Int]) {
  require prefix.size < axes.size

  spec (axis, state) = (axes[prefix.size], sums_after(axes, prefix))
  claim own_bounds(axis).size <= state.size
  claim state[..own_bounds(axis).size] == own_bounds(axis).map(bound => bound.value_after(prefix))
  claim later_sums(axis, state)
    == all_bounds(axes[prefix.size + 1..]).map(bound => bound.value_after(prefix))
}

// A rung is in its range just if its index is within each bound.
proof fn rung_is_inside(axis: Axis, state: [Int], rung: Int) {
  require axis.lows.size > 0, axis.highs.size > 0, bound_count(axis) <= state.size

  spec index = base_in(axis, state) + rung * axis.step()
  claim (low_in(axis, state) <= rung) == (greatest(state[..axis.lows.size]) <= index)
  claim (rung <= high_in(axis, state)) == (index <= least(state[axis.lows.size..bound_count(axis)]))
}

// An allowed prefix skips no index.
proof fn allowed_is_on_rungs(axes: [Axis], prefix: [Int]) {
  require allows(axes, prefix)
  claim is_on_rungs(axes, prefix)

  if prefix.last() is some(index) {
    earlier = prefix[..prefix.size - 1]
    allowed_is_on_rungs(axes, earlier)
  }
}

// Whether the levels so far lead from the root's state to each of the others.
spec fn are_linked(axes: [Axis], levels: [Nodes], states: [States]) -> Bool {
  states.size == levels.size + 1 <= axes.size
    and states[0].points.size == 1
    and states[0].get(0) == sums_after(axes, [])
    and every level, nodes in levels {
      links(nodes, axes[level], states[level], states[level + 1])
        and states[level + 1].lines.direction == slopes_of(axes, level)
        and states[level + 1].lines.step == axes[level].step()
    }
}

// What the builder has when it has gone inward.
spec fn is_found(axes: [Axis], levels: [Nodes], rows: DraftRows, states: [States]) -> Bool {
  axes.size == levels.size + 1
    and are_linked(axes, levels, states)
    and rows.is_sound()
    and rows.is_in_range()
    and has_rows_for(rows, axes[levels.size], states[levels.size].lines, states[levels.size].points)
    and states[levels.size].lines.fit_at(states[levels.size].points)
}

// Counting keeps a node's range and children, unless none of them has a tuple.
spec fn is_kept(found: Node, node: Node, is_strided: Bool, below: [Int]) -> Bool {
  if node.low <= node.high {
    return node.low == found.low
      and node.high == found.high
      and node.first == found.first
      and (node.stride > 0) == is_strided
  }

  end = found.first + if is_strided { 1 } else { found.high - found.low + 1 }
  found.low > found.high or (end < below.size and below[end] == below[found.first])
}

spec fn are_kept(
  found: [Entry<Node, Int>],
  nodes: [Entry<Node, Int>],
  count: Int,
  is_strided: Bool,
  below: [Int],
) -> Bool {
  count <= found.size == nodes.size
    and every at in 0..count { is_kept(found[at].item, nodes[at].item, is_strided, below) }
}

// Whether the levels from `from` on are the ones that were found, and have been counted since.
spec fn are_counted(
  found: [Nodes],
  states: [States],
  levels: [Nodes],
  rows: DraftRows,
  from: Int,
) -> Bool {
  0 <= from and found.size == levels.size < states.size and every level in from..levels.size {
    below = starts_in(levels, rows, level + 1)
    is_counted(levels[level], below)
      and are_kept(
        found[level],
        levels[level],
        found[level].size - 1,
        states[level + 1].lines.are_still(),
        below,
      )
  }
}

spec fn is_made_from(draft: Draft, axes: [Axis], found: [Nodes], states: [States]) -> Bool {
  opaque

  are_well_formed(axes)
    and is_found(axes, found, draft.rows, states)
    and are_counted(found, states, draft.levels, draft.rows, 0)
}

// An entry that has a prefix's state isn't empty, if some allowed tuple begins with that prefix.
proof fn allowed_is_counted(
  draft: Draft,
  axes: [Axis],
  found: [Nodes],
  states: [States],
  rungs: [Int],
  level: Int,
  at: Int,
) {
  spec tuple = indexes_at(axes, rungs)

  require is_made_from(draft, axes, found, states), tuple.size == axes.size, allows(axes, tuple)
  require 0 <= level < states.size, level < tuple.size, 0 <= at < states[level].points.size
  require states[level].get(at) == sums_after(axes, tuple[..level])
  decreases tuple.size - level

  claim draft.start(level, at) < draft.start(level, at + 1)
  claim draft.branch_at(level, at, 0).low <= rungs[level] <= draft.branch_at(level, at, 0).high

  unfold is_made_from(draft, axes, found, states)
  index_on_rung(axes, rungs, level)
  sums_follow(axes, tuple[..level], rungs[level])
  if level < found.size {
    node = found[level][at].item
    next = states[level + 1]
    child = node.first + next.lines.child_position(node.low, rungs[level])
    end = node.first + next.lines.child_position(node.low, node.high) + 1
    prove leads_to(node, rungs[level], axes[level], states[level].get(at), next)
    prove leads_to(node, node.high, axes[level], states[level].get(at), next)
    allowed_is_counted(draft, axes, found, states, rungs, level + 1, child)
    prove draft.count(level + 1) == next.points.size
    counts_rise(draft, level + 1, node.first, child)
    counts_rise(draft, level + 1, child + 1, end)
    prove is_kept(
      node,
      draft.node(level, at),
      next.lines.are_still(),
      starts_in(draft.levels, draft.rows, level + 1),
    )
    node_adds_up(draft, level, at)
  }
}

// A path only takes allowed indexes, and ends at the entry that has its state.
proof fn path_is_allowed(
  draft: Draft,
  axes: [Axis],
  found: [Nodes],
  states: [States],
  rungs: [Int],
) {
  spec prefix = indexes_at(axes, rungs)

  require is_made_from(draft, axes, found, states), draft.leads(rungs)

  claim allows(axes, prefix) and are_in_range(axes, rungs)
  claim if rungs.size < states.size {
    at = draft.branch(rungs).at
    0 <= at < states[rungs.size].points.size
      and states[rungs.size].get(at) == sums_after(axes, prefix)
  }

  unfold is_made_from(draft, axes, found, states)
  if rungs.last() is some(rung) {
    level = rungs.size - 1
    earlier = indexes_at(axes, rungs[..level])
    index = base_after(axes, earlier) + rung * axes[level].step()
    at = draft.branch(rungs[..level]).at
    path_is_allowed(draft, axes, found, states, rungs[..level])
    branch_is_sound(draft, rungs[..level])
    sums_follow(axes, earlier, rung)
    prove earlier + [index] == prefix
    prove all_fit(states[level].get(at))
    if level < found.size {
      node = found[level][at].item
      next = states[level + 1]
      prove is_kept(
        node,
        draft.node(level, at),
        next.lines.are_still(),
        starts_in(draft.levels, draft.rows, level + 1),
      )
      prove leads_to(node, rung, axes[level], states[level].get(at), next)
      prove draft.branch(rungs).at == node.first + next.lines.child_position(node.low, rung)
    }

    prove axes[level].admits(earlier, index)
  }
}

proof fn allowed_has_path(
  draft: Draft,
  axes: [Axis],
  found: [Nodes],
  states: [States],
  rungs: [Int],
  size: Int,
) {
  spec tuple = indexes_at(axes, rungs)

  require is_made_from(draft, axes, found, states), tuple.size == axes.size, allows(axes, tuple)
  require 0 <= size <= tuple.size

  claim draft.leads(rungs[..size])

  if size > 0 {
    earlier = rungs[..size - 1]
    first_indexes(axes, rungs, size - 1)
    allowed_has_path(draft, axes, found, states, rungs, size - 1)
    path_is_allowed(draft, axes, found, states, earlier)
    allowed_is_counted(draft, axes, found, states, rungs, size - 1, draft.branch(earlier).at)
  }
}

proof fn paths_are_the_allowed(draft: Draft, axes: [Axis], found: [Nodes], states: [States]) {
  require is_made_from(draft, axes, found, states)
  claim draft.lays_out(axes)

  prove every tuple: List<Int> {
    if tuple.size == axes.size { draft.reaches(axes, tuple) == allows(axes, tuple) }
  } by {
    rungs = rungs_of(axes, tuple)
    if draft.leads(rungs) { path_is_allowed(draft, axes, found, states, rungs) }
    if allows(axes, tuple) {
      allowed_is_on_rungs(axes, tuple)
      allowed_has_path(draft, axes, found, states, rungs, tuple.size)
    }
  }

  prove every rungs: List<Int> {
    if draft.leads(rungs) { are_in_range(axes, rungs) }
  } by {
    path_is_allowed(draft, axes, found, states, rungs)
  }
}
