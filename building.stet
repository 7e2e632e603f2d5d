// Builds the counting tables, which have a level for each axis.
//
// Prefixes that set the later bounds in the same way have one state, and are followed by the same
// indexes. So a level has one entry for each state, and not for each prefix. The builder goes
// inward to find those entries, and then outward to count the tuples under each.
//
// The tables hold each index's rung, so their ranges have nothing to skip. ladders.stet says what
// that is.
part building/draft, building/branches
part building/errors, building/checks, building/budget
part building/states, building/lines
part building/levels, building/last_level, building/bands, building/counting
part proofs/states, proofs/levels, proofs/bands, proofs/order, proofs/meaning, proofs/runs

import ./bounds { Axis, Bound, Step, allows, are_well_formed }
import ./counted { Entry, is_rising }
import ./ladders {
  are_in_range, base_after, first_indexes, index_on_rung, indexes_at, is_on_rungs, rungs_come_back,
  rungs_of, step_at, whole_steps,
}
import ./rows { Band, DraftRows, Row, RowPlace, Strip, ends_fit, fits, free_rows, row_fits }

pub fn build(axes: [Axis], max_entries: Size) -> Draft fails LayoutError {
  require axes.size >= 1
  claim if succeeds { are_well_formed(axes) and result.lays_out(axes) }
  claim if succeeds { result.entries <= max_entries }

  check_axes(axes)
  var Uncounted { levels, rows, entries, states } = find_entries(axes, max_entries)
  spec found = levels

  // Going outward counts the tuples.
  for level in reverse 0..levels.size {
    invariant are_counted(found, states, levels, rows, level)

    // The outer levels are still as they were found.
    invariant every outer in 0..level { levels[outer] == found[outer] }

    spec before = levels
    is_strided = direction_of(axes, level).all(multiple => multiple == 0)
    count_tuples(edit levels[level], is_strided, levels[level + 1..], rows)
    prove starts_in(before[level + 1..], rows, 0) == starts_in(levels, rows, level + 1)
    prove every inner in level + 1..=levels.size {
      starts_in(levels, rows, inner) == starts_in(before, rows, inner)
    }
  }

  size = start_in(levels, rows, 1)
  draft = Draft { levels, rows, entries, size }
  proof paths_are_the_allowed(draft, axes, found, states)
  draft
}

// The tables before their nodes are counted. `entries` is how many count toward the limit, and
// `states` has each level's states.
type Uncounted {
  levels: List<Nodes>,
  rows: DraftRows,
  entries: Int,
  states: ProofOnly<List<States>>,
}

// Going inward finds the nodes and the rows.
fn find_entries(axes: [Axis], max_entries: Size) -> Uncounted fails LayoutError {
  require axes.size >= 1
  claim if succeeds {
    is_found(axes, result.levels, result.rows, result.states) and result.entries <= max_entries
  }

  // The root's state is the constants alone.
  constants = bounds_of(axes).map(bound => i128(bound.constant))
  var lines = Lines { direction: List.filled(constants.size, 0), origins: [constants] }
  var stretches: List<Stretch> = [Stretch { line: 0, from: 0, to: 0 }]
  var levels = List<Nodes>(), budget = Budget { limit: max_entries }
  spec var states: [States] = [States { lines, points: points(stretches) }]
  for level in 0..axes.size - 1 {
    invariant levels.size == level and are_linked(axes, levels, states)
    invariant identical(states[level], States { lines, points: points(stretches) })

    node_count = count_states(stretches)
    budget.spend(node_count)
    var next = Lines { direction: direction_of(axes, level), step: axes[level].step() }
    (nodes, below) = make_level(axes[level], lines, stretches, Int(node_count), budget, edit next)
    levels.push(nodes)
    (lines, stretches) = (next, below)
    spec states = states + [States { lines, points: points(stretches) }]
  }

  rows = make_rows(axes[axes.size - 1], lines, stretches, edit budget)
  Uncounted { levels, rows, entries: budget.spent, states: proof_only(states) }
}
