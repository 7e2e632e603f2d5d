// What the builder's states mean, for its proofs.
part of building

spec fn bound_count(axis: Axis) -> Int { axis.lows.size + axis.highs.size }

// The index at rung 0, for an axis whose sums are at the front of this state.
spec fn base_in(axis: Axis, state: [Int]) -> Int {
  if axis.step() == 1 { 0 } else { state.get(bound_count(axis)) else 0 }
}

spec fn greatest(sums: [Int]) -> Int {
  opaque

  claim every sum in sums { sum <= result }
  claim sums.size == 0 or sums.has(result)

  last = sums.last() else return 0
  if sums.size == 1 { last } else { max(greatest(sums[..sums.size - 1]), last) }
}

spec fn least(sums: [Int]) -> Int {
  opaque

  claim every sum in sums { sum >= result }
  claim sums.size == 0 or sums.has(result)

  last = sums.last() else return 0
  if sums.size == 1 { last } else { min(least(sums[..sums.size - 1]), last) }
}

// The least and the greatest rung that such a state allows.
spec fn low_in(axis: Axis, state: [Int]) -> Int {
  opaque

  low = greatest(state[..min(axis.lows.size, state.size)])
  -(base_in(axis, state) - low).floor_div(axis.step())
}

spec fn high_in(axis: Axis, state: [Int]) -> Int {
  opaque

  high = least(state[min(axis.lows.size, state.size)..min(bound_count(axis), state.size)])
  (high - base_in(axis, state)).floor_div(axis.step())
}

// Whether the rungs `low..=high`, which may be none, are those that the state allows.
spec fn has_range(axis: Axis, state: [Int], low: Int, high: Int) -> Bool {
  if low > high { return low_in(axis, state) > high_in(axis, state) }
  low == low_in(axis, state) and high == high_in(axis, state)
}

// The state that's further along a line by `times` its direction.
spec fn advanced(state: [Int], direction: [Int], times: Int) -> [Int] {
  claim result.size == state.size
  claim every at in 0..min(state.size, direction.size) {
    result[at] == state[at] + times * direction[at]
  }

  range_list(0, state.size).map(at => state[at] + times * (direction.get(at) else 0))
}

spec data Point { line: Int, position: Int }

spec fn Stretch.points(self) -> [Point] {
  claim result.size == max(@to - @from + 1, 0)
  claim every at in 0..result.size { result[at] == Point { line: @line, position: @from + at } }

  range_list(@from, @to + 1).map(position => Point { line: @line, position })
}

// A level's states are numbered in the order of its stretches. This is where each one is.
spec fn points(stretches: [Stretch]) -> [Point] {
  last = stretches.last() else return []
  points(stretches[..stretches.size - 1]) + last.points()
}

proof fn points_join(earlier: [Stretch], later: [Stretch]) {
  claim points(earlier + later) == points(earlier) + points(later)
}

// What each sum gains from one position of a line to the next.
spec fn Lines.gains(self) -> [Int] {
  claim result.size == @direction.size
  claim every at in 0..result.size { result[at] == @direction[at] * @step }

  @direction.map(multiple => multiple * @step)
}

spec fn Lines.state(self, point: Point) -> [Int] {
  if point.line < 0 or point.line >= @origins.size { return [] }
  advanced(@origins[point.line], @direction, point.position * @step)
}

proof fn moves_along(lines: Lines, point: Point, count: Int) {
  claim advanced(lines.state(point), lines.gains(), count)
    == lines.state(Point { line: point.line, position: point.position + count })
}

spec fn all_fit(state: [Int]) -> Bool {
  every sum in state { fits(sum) }
}

// Whether every sum fits in an Int, in each of these states.
spec fn Lines.fit_at(self, points: [Point]) -> Bool {
  every point in points { all_fit(@state(point)) }
}

// Sums that fit at both ends of a stretch do so all along it.
proof fn stretch_fits(lines: Lines, stretch: Stretch) {
  require all_fit(lines.state(Point { line: stretch.line, position: stretch.from }))
  require all_fit(lines.state(Point { line: stretch.line, position: stretch.to }))
  claim lines.fit_at(stretch.points())

  prove every count in 0..=stretch.to - stretch.from {
    all_fit(lines.state(stretch.points()[count]))
  } by {
    moves_along(lines, Point { line: stretch.line, position: stretch.from }, count)
  }
}

// Whether each row has the range that its state gives it.
spec fn has_rows_for(rows: DraftRows, axis: Axis, lines: Lines, points: [Point]) -> Bool {
  rows.count() == points.size and every at, point in points {
    has_range(axis, lines.state(point), rows.low_of(at), rows.low_of(at) + rows.size_of(at) - 1)
  }
}

// The same, for the rows that are listed.
spec fn lists(listed: [Entry<Int, Int>], axis: Axis, lines: Lines, points: [Point]) -> Bool {
  is_rising(listed)
    and ends_fit(listed)
    and listed.size == points.size + 1
    and every at, point in points {
      Entry { start, item: low } = listed[at]
      has_range(axis, lines.state(point), low, low + listed[at + 1].start - start - 1)
    }
}

spec fn keeps_starts(shorter: [Entry<Int, Int>], longer: [Entry<Int, Int>]) -> Bool {
  shorter.size <= longer.size and every at, entry in shorter { longer[at].start == entry.start }
}

proof fn band_fits_in(
  rows: DraftRows,
  axis: Axis,
  lines: Lines,
  earlier: [Point],
  banded: [Point],
  later: [Point],
) {
  spec band = rows.band

  require rows.is_sound(), lists(rows.listed, axis, lines, earlier + later)
  require band.from == earlier.size, band.to == band.from + banded.size
  require every row, point in banded {
    low = band.low + row * band.slope
    has_range(axis, lines.state(point), low, low + band.size - 1)
  }

  claim has_rows_for(rows, axis, lines, earlier + banded + later)
}
