// The straight lines along which a state moves, as the index before it counts up.
part of building

// Parallel lines of states, along which an index goes up in its steps. The state at position t of a
// line is its origin plus t * step * direction.
type Lines {
  direction: List<Int>,
  step: Step = 1,
  origins: List<List<i128>> = [],
  by_origin: Map<List<i128>, Size> = Map(),
}
  claim every origin in @origins { origin.size == @direction.size }
  claim every origin, line in @by_origin { line < @origins.size and @origins[line] == origin }

// The positions `from..=to` of a line.
type Stretch { line: Size, from: i128, to: i128 }

fn Stretch.size(self) -> i128 { @to - @from + 1 }

fn count_states(stretches: [Stretch]) -> i128 { stretches.sum(stretch => stretch.size()) }

// What each sum gains from one position to the next.
fn Lines.slopes(self) -> List<i128> {
  claim result == @gains()

  @direction.map(multiple => i128(multiple) * @step)
}

fn Lines.write_state(self, line: Size, position: i128, edit state: [Int]) fails LayoutError {
  claim line < @origins.size
  claim if succeeds and state.size == @direction.size { state == @state(Point { line, position }) }

  distance = position * @step
  for at, start in @origins[line] {
    state[at] = Int.of(start + distance * @direction[at]) else fail :bound_overflows
  }
}

inline fn Lines.advance(self, edit state: [Int]) {
  claim if state.size == @direction.size { state == advanced(old state, @gains(), 1) }

  if @step == 1 {
    for at, multiple in @direction { state[at] += multiple }
  } else {
    for at, multiple in @direction { state[at] = Int(state[at] + i128(multiple) * @step) }
  }
}

// Finds the stretch that has `sums + (base + rung * step) * direction` for each rung in
// `low..=high`, and adds its line if that's new. `origin` is scratch space.
fn Lines.place(
  edit self,
  sums: [Int],
  base: Int,
  low: Int,
  high: Int,
  edit origin: [i128],
) -> Stretch {
  require sums.size == origin.size == @direction.size
  claim @direction == old @direction and @step == old @step
  claim (old @origins).is_prefix_of(@origins)
  claim @has_children(result, sums, base, low, high)

  // Every state on a line has to give the same origin, so go back until one chosen sum is less
  // than a step from 0. Choosing the one that moves fastest keeps the others small.
  var back: i128 = 0, from: i128 = 0, to: i128 = 0
  if @direction.find_max_by(multiple => i128(multiple).abs()) is some(at) and @direction[at] != 0 {
    var position = i128(sums[at]).floor_div(@direction[at]) + base
    if @step > 1 { position = position.floor_div(@step) }
    (back, from, to) = (position * @step - base, position + low, position + high)
  }

  for at, sum in sums { origin[at] = sum - back * @direction[at] }

  line = @by_origin.get_or_insert(origin, @origins.size)
  if line == @origins.size { @origins.push(copy origin) }
  Stretch { line, from, to }
}
