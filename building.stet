// Builds the counting tables, which have a level for each axis.
//
// A prefix is the first few indexes of a tuple. All that it means to the later axes is what it adds
// to each of their bounds, and we call that list of sums its state. Prefixes with equal states are
// followed by the same indexes, so a level has one node for each state, and not for each prefix.
//
// As an index counts up, the next state moves along a straight line. The next level keeps the
// states of each line in order, so a node's children are side by side, and nodes whose ranges
// overlap on a line share them. One running count over that level then serves every parent.
//
// The tables hold each index's rung, so their ranges have nothing to skip. ladders.stet says what
// that is. A condition's sum is part of the state, as a bound's is.
part draft
part branches
part probes
part proofs/states
part proofs/levels
part proofs/order
part proofs/meaning
part proofs/runs, proofs/probes

import ./bounds { Axis, Bound, Step, allows, are_well_formed }
import ./counted { Entry, is_rising }
import ./ladders {
  are_in_range, base_after, first_indexes, index_on_rung, indexes_at, is_on_rungs, rungs_come_back,
  rungs_of, step_at, whole_steps,
}
import ./rows { Band, DraftRows, Row, RowPlace, Strip, ends_fit, fits, free_rows, row_fits }

type Nodes = List<Entry<Node, Int>>

// An axis is given by its position, counting from 0.
pub type LayoutError =
  | unbounded(Size)
  | not_earlier(Size)
  | bound_overflows
  | too_many_tuples
  | tables_too_large(Size)
  | bad_step(Size)
  | condition_not_earlier(Size)

LayoutError is Shown {
  fn text(self) -> Text {
    match self {
      :unbounded(axis) => "axis {axis} needs both a lower and an upper bound"
      :not_earlier(axis) => "a bound of axis {axis} uses an index that doesn't come before it"
      :bound_overflows => "a bound's sum doesn't fit in an Int"
      :too_many_tuples => "the number of tuples doesn't fit in an Int"
      :tables_too_large(limit) => "the tables need more entries than max_table_entries, {limit}"
      :bad_step(axis) => "the condition of axis {axis} has a step below 1"
      :condition_not_earlier(axis) =>
        "the condition of axis {axis} uses an index that doesn't come before it"
    }
  }
}

pub fn build(axes: [Axis], max_entries: Size) -> Draft fails LayoutError {
  require axes.size >= 1
  claim if succeeds { are_well_formed(axes) and result.lays_out(axes) }
  claim if succeeds { result.entries <= max_entries }

  check_axes(axes)
  var (levels, rows, entries, states) = find_entries(axes, max_entries)
  spec found = levels

  // Going outward counts the tuples.
  for level in reverse 0..levels.size {
    invariant are_counted(found, states, levels, rows, level)

    // The outer levels are still as they were found.
    invariant every outer in 0..level { levels[outer] == found[outer] }

    spec before = levels
    is_strided = direction_of(axes, level).all(multiple => multiple == 0)
    count_tuples(edit levels[level], is_strided, levels[level + 1..], rows)
    prove starts_in(before[level + 1..], rows, 0) == starts_in(levels, rows, level + 1)
    prove every inner in level + 1..=levels.size {
      starts_in(levels, rows, inner) == starts_in(before, rows, inner)
    }
  }

  size = start_in(levels, rows, 1)
  draft = Draft { levels, rows, entries, size }
  proof paths_are_the_allowed(draft, axes, found, states)
  draft
}

// Going inward finds the nodes and the rows. It also returns the count of entries, and the states.
fn find_entries(
  axes: [Axis],
  max_entries: Size,
) -> (List<Nodes>, DraftRows, Int, ProofOnly<List<States>>) fails LayoutError {
  require axes.size >= 1
  claim if succeeds {
    is_found(axes, result.0, result.1, result.3) and result.2 <= max_entries
  }

  // The root's state is the constants alone.
  constants = bounds_of(axes).map(bound => i128(bound.constant))
  var lines = Lines { direction: List.filled(constants.size, 0), origins: [constants] }
  var stretches: List<Stretch> = [Stretch { line: 0, from: 0, to: 0 }]
  var levels = List<Nodes>(), budget = Budget { limit: max_entries }
  spec var states: [States] = [States { lines, points: points(stretches) }]
  for level in 0..axes.size - 1 {
    invariant levels.size == level and are_linked(axes, levels, states)
    invariant identical(states[level], States { lines, points: points(stretches) })

    node_count = count_states(stretches)
    budget.spend(node_count)
    var next = Lines { direction: direction_of(axes, level), step: axes[level].step() }
    (nodes, below) = make_level(axes[level], lines, stretches, Int(node_count), budget, edit next)
    levels.push(nodes)
    (lines, stretches) = (next, below)
    spec states = states + [States { lines, points: points(stretches) }]
  }

  rows = make_rows(axes[axes.size - 1], lines, stretches, edit budget)
  (levels, rows, budget.spent, proof_only(states))
}

// The most entries that the tables may have. Each level spends its own before it makes them.
type Budget { limit: Size, spent: Int = 0 }

fn Budget.spend(edit self, entries: i128) fails LayoutError {
  if entries > @limit - @spent { fail :tables_too_large(@limit) }
  @spent += Int(entries)
}

// Fails if the next level can't have this many separate pieces, so that no more of them are stored.
// Each will need an entry, unless it's the band.
fn Budget.check_pieces(self, pieces: Size) fails LayoutError {
  if pieces - 1 > @limit - @spent { fail :tables_too_large(@limit) }
}

fn count_states(stretches: [Stretch]) -> i128 { stretches.sum(stretch => stretch.size()) }

fn check_axes(axes: [Axis]) fails LayoutError {
  claim succeeds == are_well_formed(axes)

  for at, axis in axes {
    if axis.lows.is_empty() or axis.highs.is_empty() { fail :unbounded(at) }
    for bound in axis.lows + axis.highs {
      if uses_later(bound, at) { fail :not_earlier(at) }
    }

    if axis.condition is some(condition) {
      if condition.step < 1 { fail :bad_step(at) }
      if uses_later(condition.sum, at) { fail :condition_not_earlier(at) }
    }
  }
}

// Whether the bound uses the index of axis `at`, or one after it.
fn uses_later(bound: Bound, at: Size) -> Bool {
  claim result == not bound.only_uses(at)

  for used, multiple in bound.multiples {
    if used >= at and multiple != 0 { return true }
  }

  false
}

// What each bound of the later axes gains when this level's index goes up by one.
fn direction_of(axes: [Axis], level: Size) -> List<Int> {
  require level < axes.size
  claim result == slopes_of(axes, level)

  bounds_of(axes[level + 1..]).map(bound => bound.multiple_of(level))
}

// A state has a sum for each of these.
fn bounds_of(axes: [Axis]) -> List<Bound> {
  claim result == all_bounds(axes)

  axes.flat_map(axis => {
    bounds = axis.lows + axis.highs
    if axis.condition is some(condition) { bounds + [condition.sum] } else { bounds }
  })
}

// Parallel lines of states, along which an index goes up in its steps. The state at position t of a
// line is its origin plus t * step * direction.
type Lines {
  direction: List<Int>,
  step: Step = 1,
  origins: List<List<i128>> = [],
  by_origin: Map<List<i128>, Size> = Map(),
}
  claim every origin in @origins { origin.size == @direction.size }
  claim every origin, line in @by_origin { line < @origins.size and @origins[line] == origin }

// The positions `from..=to` of a line.
type Stretch { line: Size, from: i128, to: i128 }

fn Stretch.size(self) -> i128 { @to - @from + 1 }

// The states that a node's rungs lead to.
type Window { children: Stretch, parent: Size }

// Returns a node for each state in the stretches, and the stretches of the next level.
fn make_level(
  axis: Axis,
  lines: Lines,
  stretches: [Stretch],
  node_count: Int,
  budget: Budget,
  edit next: Lines,
) -> (Nodes, List<Stretch>) fails LayoutError {
  claim next.direction == old next.direction and next.step == old next.step
  claim if succeeds {
    (nodes, below) = result
    links(
      nodes,
      axis,
      States { lines, points: points(stretches) },
      States { lines: next, points: points(below) },
    )
  }

  var (nodes, windows) = make_nodes(axis, lines, stretches, node_count, budget, edit next)
  spec unmerged = windows
  below = merge(windows, budget, edit nodes)
  spec states = States { lines, points: points(stretches) }
  spec next_states = States { lines: next, points: points(below) }
  prove every window in unmerged {
    every rung in nodes[window.parent].item.low..=nodes[window.parent].item.high {
      leads_to(nodes[window.parent].item, rung, axis, states.get(window.parent), next_states)
    }
  } by {
    window_leads(window, nodes, axis, states.get(window.parent), next_states, rung)
  }

  (nodes, below)
}

// Makes a node for each state in the stretches, and finds its children on the next level's lines.
fn make_nodes(
  axis: Axis,
  lines: Lines,
  stretches: [Stretch],
  node_count: Int,
  budget: Budget,
  edit next: Lines,
) -> (Nodes, List<Window>) fails LayoutError {
  spec states = States { lines, points: points(stretches) }
  claim next.direction == old next.direction and next.step == old next.step
  claim if succeeds {
    (nodes, windows) = result
    nodes.size == states.points.size + 1
      and has_nodes_for(nodes, axis, states, states.points.size)
      and has_windows_for(windows, axis, states, states.points.size, next)
  }

  var nodes = Nodes(), windows = List<Window>()
  nodes.reserve_exact(node_count + 1)
  windows.reserve_exact(node_count)

  own_sums = bounds_of([axis]).size
  var state = List.filled(lines.direction.size, 0)
  var origin = List.filled(next.direction.size, i128(0))
  for at, stretch in stretches {
    invariant nodes.size == points(stretches[..at]).size

    proof points_join(stretches[..at + 1], stretches[at + 1..])
    for position in 0..Int(stretch.size()) {
      invariant nodes.size == points(stretches[..at]).size + position
      invariant has_nodes_for(nodes, axis, states, nodes.size)
      invariant has_windows_for(windows, axis, states, nodes.size, next)

      lines.write_state(stretch.line, stretch.from + position, edit state)
      prove state == states.get(nodes.size)
      (low, high) = range_of(axis, state)
      if low <= high {
        children = next.place(state[own_sums..], base_of(axis, state), low, high, edit origin)
        budget.check_pieces(next.origins.size)
        windows.push(Window { children, parent: nodes.size })
      }

      nodes.push(Entry { start: 0, item: Node { low, high } })
    }
  }

  nodes.push(Entry { start: 0, item: Node {} })
  (nodes, windows)
}

// Returns the least rung and the greatest. A state has this axis's lower bounds, its upper ones,
// any condition's sum, and then those of the later axes.
inline fn range_of(axis: Axis, state: [Int]) -> (Int, Int) {
  claim has_range(axis, state, result.0, result.1)

  lows_end = axis.lows.size
  low = state[..lows_end].max() else panic("an axis has a lower bound")
  high = state[lows_end..lows_end + axis.highs.size].min() else panic("an axis has an upper bound")
  step = axis.step()
  if step == 1 { return (low, high) }

  base = i128(base_of(axis, state))
  (first, last) = (-(base - low).floor_div(step), (high - base).floor_div(step))
  if first <= last { (Int(first), Int(last)) } else { (0, -1) }
}

// The index at rung 0.
inline fn base_of(axis: Axis, state: [Int]) -> Int {
  claim result == base_in(axis, state)

  if axis.step() == 1 { 0 } else { state[axis.lows.size + axis.highs.size] }
}

// Makes a row for each state of the last axis, and keeps the longest steady stretch as the band.
fn make_rows(axis: Axis, lines: Lines, stretches: [Stretch], edit budget: Budget) -> DraftRows
    fails LayoutError {
  claim if succeeds { budget.spent <= budget.limit == old budget.limit }
  claim if succeeds {
    result.is_sound()
      and result.is_in_range()
      and has_rows_for(result, axis, lines, points(stretches))
      and lines.fit_at(points(stretches))
  }

  row_count = count_states(stretches)

  // A band that leaves more rows than the budget has room for is no use.
  least_rows = max(least_band_rows(row_count), row_count - (budget.limit - budget.spent))
  (at, steady) = find_band(axis, lines, stretches, least_rows)
  budget.spend(row_count - free_rows(steady.count))

  // Lookups number the rows with an Int. Only a band can have so many, and each has a tuple.
  if Int.of(row_count) is none { fail :too_many_tuples }

  var listed: List<Entry<Int, Int>> = [Entry { start: 0, item: 0 }]
  listed.reserve_exact(Int(row_count - steady.count))
  if steady.count == 0 {
    list_rows(axis, lines, stretches, edit listed, proof_only([]))
    band = band_of((0, 0), steady, listed)
    return DraftRows { listed, band }
  }

  stretch = stretches[at]
  from = stretch.from + steady.first
  before = Stretch { ..stretch, to: from - 1 }
  after = Stretch { ..stretch, from: from + steady.count }
  spec earlier = points(stretches[..at]) + before.points()
  spec later = after.points() + points(stretches[at + 1..])
  spec banded = Stretch { ..stretch, from, to: after.from - 1 }.points()
  prove points(stretches) == earlier + banded + later

  list_rows(axis, lines, stretches[..at], edit listed, proof_only([]))
  list_rows(axis, lines, [before], edit listed, proof_only(points(stretches[..at])))

  var state = List.filled(lines.direction.size, 0)
  lines.write_state(stretch.line, from, edit state)
  (low, high) = range_of(axis, state)
  proof steady_from(axis, lines, stretch, steady, low, high)
  band = band_of((low, high), steady, listed)

  list_rows(axis, lines, [after], edit listed, proof_only(earlier))
  list_rows(axis, lines, stretches[at + 1..], edit listed, proof_only(earlier + after.points()))
  if listed[listed.size - 1].start.checked_add(band.end - band.start) is none {
    fail :too_many_tuples
  }

  if listed.size - 1 + steady.count != row_count { panic("there's a row for each state") }
  rows = DraftRows { listed, band }
  proof band_fits_in(rows, axis, lines, earlier, banded, later)
  rows
}

// Returns the stretch that has the band, and where in it that is. With no band, its count is 0.
fn find_band(axis: Axis, lines: Lines, stretches: [Stretch], least_rows: i128) -> (Size, Steady)
    fails LayoutError {
  claim if succeeds { may_be_band(axis, lines, stretches, result.0, result.1) }
  claim if succeeds { lines.fit_at(points(stretches)) }

  // A sum that overflows does so at an end of its stretch, and is reported before any total is.
  var state = List.filled(lines.direction.size, 0), steady = Steady {}, band_at: Size = 0
  slopes = lines.slopes()
  bounds = axis.lows.size + axis.highs.size
  for at, stretch in stretches {
    invariant state.size == lines.direction.size and lines.fit_at(points(stretches[..at]))

    lines.write_state(stretch.line, stretch.to, edit state)
    lines.write_state(stretch.line, stretch.from, edit state)
    proof stretch_fits(lines, stretch)
    needed = max(least_rows, steady.count + 1)
    if stretch.size() >= needed {
      found = if axis.step() == 1 {
        longest_steady(axis, state[..bounds], slopes[..bounds], stretch.size())
      } else {
        longest_probed(axis, state, slopes, stretch.size(), needed)
      }

      proof if axis.step() == 1 and found.count != 0 {
        steady_with_sum(axis, state, slopes, stretch.size(), found)
      }

      if found.count >= needed { (steady, band_at) = (found, at) }
    }
  }

  (band_at, steady)
}

// Adds an entry for each state of the stretches, which may be empty. `listed` ends with a blank
// entry, and `earlier` has the states of the others.
fn list_rows(
  axis: Axis,
  lines: Lines,
  stretches: [Stretch],
  edit listed: List<Entry<Int, Int>>,
  earlier: ProofOnly<List<Point>>,
) fails LayoutError {
  proved require lists(listed, axis, lines, earlier)
  claim if succeeds { lists(listed, axis, lines, earlier + points(stretches)) }
  claim if succeeds { keeps_starts(old listed, listed) }

  var state = List.filled(lines.direction.size, 0)
  for at, stretch in stretches {
    invariant lists(listed, axis, lines, earlier + points(stretches[..at]))

    spec done = earlier + points(stretches[..at])
    for position in 0..Int(stretch.size()) {
      invariant position == 0 or state == lines.state(stretch.points()[position - 1])
      invariant lists(listed, axis, lines, done + stretch.points()[..position])

      if position == 0 {
        lines.write_state(stretch.line, stretch.from, edit state)
      } else {
        lines.advance(edit state)
        proof moves_along(lines, stretch.points()[position - 1], 1)
      }

      (low, high) = range_of(axis, state)
      edit blank = listed[listed.size - 1]
      blank.item = if low <= high { low } else { 0 }
      total = Int.of(blank.start + max(i128(high) - low + 1, 0)) else fail :too_many_tuples
      listed.push(Entry { start: total, item: 0 })
    }
  }
}

inline fn Lines.advance(self, edit state: [Int]) {
  claim if state.size == @direction.size { state == advanced(old state, @gains(), 1) }

  if @step == 1 {
    for at, multiple in @direction { state[at] += multiple }
  } else {
    for at, multiple in @direction { state[at] = Int(state[at] + i128(multiple) * @step) }
  }
}

// The band that follows the listed rows, and whose first row has this range.
fn band_of(range: (Int, Int), steady: Steady, listed: [Entry<Int, Int>]) -> Band<Int>
    fails LayoutError {
  (low, high) = range
  from = listed.size - 1
  start = listed[from].start
  size = Int.of(i128(high) - low + 1) else fail :too_many_tuples
  count = Int(steady.count)
  end = Int.of(start + i128(size) * count) else fail :too_many_tuples

  // These fit if both ends of the stretch do, and a lookup relies on it.
  rise = max(count - 1, 0) * steady.slope
  if low.checked_add(rise) is none or high.checked_add(rise) is none {
    panic("the band's last row fits")
  }

  Band { from, to: from + count, start, end, low, slope: steady.slope, size }
}

// Lookups have to branch on whether they're in the band. That pays if nearly all of them are, or if
// the band's entries would crowd the cache.
fn least_band_rows(row_count: i128) -> i128 { min(row_count - row_count / 8, 1 << 16) }

// The `count` states from number `first` of a stretch, along which both ends of a range that isn't
// empty go up by `slope`.
type Steady { first: i128 = 0, count: i128 = 0, slope: Int = 0 }

// Looks in the `size` states that begin with `state`. The rows are steady where the greatest lower
// bound and the least upper one have the same slope. Along a line the first's slope only rises and
// the second's only falls, so that can only be where the range stops growing.
fn longest_steady(axis: Axis, state: [Int], slopes: [i128], size: i128) -> Steady {
  require state.size == slopes.size == axis.lows.size + axis.highs.size, axis.step() == 1
  claim result.count == 0 or is_steady(axis, state, slopes, size, result)

  var from: i128 = 0, to = size - 1
  while from < to {
    middle = from + (to - from) / 2
    (lower, upper) = tightest_at(axis, state, slopes, middle)
    if slopes[lower] < slopes[upper] { from = middle + 1 } else { to = middle }
  }

  (low, high) = tightest_at(axis, state, slopes, from)
  if slopes[low] != slopes[high] or state[low] > state[high] { return Steady {} }

  // A lookup multiplies the slope by a number of rows, and that has to fit in an Int.
  (first, last) = positions_where_tightest(axis, state, slopes, low, high, size)
  if last < first or Int.of((last - first) * slopes[low]) is none { return Steady {} }

  slope = Int.of(slopes[low]) else return Steady {}
  steady = Steady { first, count: last - first + 1, slope }
  proof tightest_is_steady(axis, state, slopes, low, high, size, steady)
  steady
}

// Returns the numbers of the greatest lower bound and the least upper one, at some position. A tie
// goes to the bound that will be tighter after that.
fn tightest_at(axis: Axis, state: [Int], slopes: [i128], position: i128) -> (Size, Size) {
  require state.size == slopes.size

  sums = List.filled_by(state.size, at => (state[at] + position * slopes[at], slopes[at]))
  lows_end = axis.lows.size
  low = sums[..lows_end].find_max_by(sum => sum) else panic("an axis has a lower bound")
  high = sums[lows_end..].find_min_by(sum => sum) else panic("an axis has an upper bound")
  (low, lows_end + high)
}

// Returns the first and the last position at which no bound is tighter than numbers `low` and
// `high`.
fn positions_where_tightest(
  axis: Axis,
  state: [Int],
  slopes: [i128],
  low: Size,
  high: Size,
  size: i128,
) -> (i128, i128) {
  require low < state.size, high < state.size, state.size == slopes.size
  claim 0 <= result.0 and result.1 < max(size, 0)
  claim every position in result.0..=result.1 {
    are_tightest(axis, advanced(state, slopes, position), low, high, state.size)
  }

  // Each other bound's `slack + position * gain` can't be negative.
  var first: i128 = 0, last = size - 1
  for other in 0..state.size {
    invariant every position in first..=last {
      are_tightest(axis, advanced(state, slopes, position), low, high, other)
    }

    (lesser, greater) = if other < axis.lows.size { (other, low) } else { (high, other) }
    slack = i128(state[greater]) - state[lesser]
    gain = slopes[greater] - slopes[lesser]
    if gain > 0 { first = max(first, -slack.floor_div(gain)) }
    if gain < 0 { last = min(last, slack.floor_div(-gain)) }
    if gain == 0 and slack < 0 { last = -1 }
    prove every position in first..=last { slack + position * gain >= 0 }
  }

  (first, last)
}

// What each sum gains from one position to the next.
fn Lines.slopes(self) -> List<i128> {
  claim result == @gains()

  @direction.map(multiple => i128(multiple) * @step)
}

fn Lines.write_state(self, line: Size, position: i128, edit state: [Int]) fails LayoutError {
  claim line < @origins.size
  claim if succeeds and state.size == @direction.size { state == @state(Point { line, position }) }

  distance = position * @step
  for at, start in @origins[line] {
    state[at] = Int.of(start + distance * @direction[at]) else fail :bound_overflows
  }
}

// Finds the stretch that has `sums + (base + rung * step) * direction` for each rung in
// `low..=high`, and adds its line if that's new. `origin` is scratch space.
fn Lines.place(
  edit self,
  sums: [Int],
  base: Int,
  low: Int,
  high: Int,
  edit origin: [i128],
) -> Stretch {
  require sums.size == origin.size == @direction.size
  claim @direction == old @direction and @step == old @step
  claim (old @origins).is_prefix_of(@origins)
  claim @has_children(result, sums, base, low, high)

  // Every state on a line has to give the same origin, so go back until one chosen sum is less
  // than a step from 0. Choosing the one that moves fastest keeps the others small.
  var back: i128 = 0, from: i128 = 0, to: i128 = 0
  if @direction.find_max_by(multiple => i128(multiple).abs()) is some(at) and @direction[at] != 0 {
    var position = i128(sums[at]).floor_div(@direction[at]) + base
    if @step > 1 { position = position.floor_div(@step) }
    (back, from, to) = (position * @step - base, position + low, position + high)
  }

  for at, sum in sums { origin[at] = sum - back * @direction[at] }

  line = @by_origin.get_or_insert(origin, @origins.size)
  if line == @origins.size { @origins.push(copy origin) }
  Stretch { line, from, to }
}

// Joins the windows that overlap or touch, and points each node at its first child. That leaves
// each state of the next level in just one stretch, and a band in one piece. It fails if the
// stretches are over the budget, or have more states than an Int can number.
fn merge(take windows: List<Window>, budget: Budget, edit nodes: Nodes) -> List<Stretch>
    fails LayoutError {
  proved require has_one_each(windows)
  proved require every window in windows { window.children.from <= window.children.to }
  claim differ_only_in_first(old nodes, nodes)
  claim if succeeds {
    every window in windows { is_placed(window, nodes, points(result)) }
  }

  claim if succeeds and windows is [only] { nodes[only.parent].item.first == 0 }

  windows.sort_by(window => (window.children.line, window.children.from))

  var stretches = List<Stretch>(), state_count: i128 = 0
  for at, Window { children, parent } in windows {
    invariant state_count == points(stretches).size
    invariant if at == 0 {
      stretches.is_empty()
    } else {
      at > 1 or nodes[windows[0].parent].item.first == 0
    }

    invariant every done in 0..at { is_placed(windows[done], nodes, points(stretches)) }
    invariant if stretches.last() is some(last) {
      at > 0
        and last.line == windows[at - 1].children.line
        and last.from <= windows[at - 1].children.from <= last.to
    }

    spec before = stretches
    if edit stretches.last() is some(last)
        and last.line == children.line
        and children.from <= last.to + 1 {
      nodes[parent].item.first = Position.of(state_count - (last.to - children.from + 1))
        else fail :tables_too_large(budget.limit)
      state_count += max(children.to - last.to, 0)
      last.to = max(last.to, children.to)
    } else {
      budget.check_pieces(stretches.size + 1)
      nodes[parent].item.first = Position.of(state_count) else fail :tables_too_large(budget.limit)
      state_count += children.size()
      stretches.push(children)
    }

    prove points(before).is_prefix_of(points(stretches))
  }

  stretches
}

// Fills in each node's count, stride and shift, given the levels below it. The total is at most the
// size of the layout, since each node stands for a different prefix.
fn count_tuples(edit nodes: Nodes, is_strided: Bool, levels: [Nodes], rows: DraftRows)
    fails LayoutError {
  spec below = starts_in(levels, rows, 0)
  proved require is_uncounted(nodes), rows.is_sound()
  proved require levels.size == 0 or is_rising(levels[0])
  claim nodes.size == old nodes.size
  claim if succeeds { is_counted(nodes, below) }
  claim if succeeds {
    are_kept(old nodes, nodes, nodes.size - 1, is_strided, below)
  }

  prove every after in 0..below.size {
    every before in 0..after { below[before] <= below[after] }
  }

  var total = 0
  nodes[0].start = 0
  for at in 0..nodes.size - 1 {
    invariant nodes.size == old nodes.size and nodes[at].start == total
    invariant is_rising(nodes[..=at]) and has_strides(nodes, at, is_strided)

    // Each node so far has as many tuples as its children do.
    invariant every done in 0..at {
      nodes[done].item.adds_up(nodes[done].start, nodes[done + 1].start, below)
    }

    invariant every later in at..nodes.size { nodes[later].item == (old nodes)[later].item }

    edit node = nodes[at].item
    width = i128(node.high) - node.low + 1
    var size: i128 = 0
    if width > 0 {
      first = start_in(levels, rows, node.first)
      if is_strided {
        node.stride = start_in(levels, rows, node.first + 1) - first
        size = width * node.stride
      } else {
        size = start_in(levels, rows, Int(node.first + width)) - first
      }

      node.shift = total - first
    }

    if size == 0 { node = Node {} }
    prove size >= 0 and node.adds_up(total, total + size, below)
    total = Int.of(total + size) else fail :too_many_tuples
    nodes[at + 1].start = total
  }
}

// The running count at an entry of the first of these levels, or at a row if there are none.
inline fn start_in(levels: [Nodes], rows: DraftRows, at: Int) -> Int {
  claim if rows.is_sound() { starts_in(levels, rows, 0).get(at) == result }

  if levels.first() is some(nodes) { nodes[at].start } else { rows.start(at) }
}
