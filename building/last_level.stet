// Makes the last axis's level, which has a row for each state. Rows in the band aren't listed.
part of building

// Makes a row for each state of the last axis, and keeps the longest steady stretch as the band.
fn make_rows(axis: Axis, lines: Lines, stretches: [Stretch], edit budget: Budget) -> DraftRows
    fails LayoutError {
  claim if succeeds { budget.spent <= budget.limit == old budget.limit }
  claim if succeeds {
    result.is_sound()
      and result.is_in_range()
      and has_rows_for(result, axis, lines, points(stretches))
      and lines.fit_at(points(stretches))
  }

  row_count = count_states(stretches)

  // A band that leaves more rows than the budget has room for is no use.
  least_rows = max(least_band_rows(row_count), row_count - (budget.limit - budget.spent))
  (at, steady) = find_band(axis, lines, stretches, least_rows)
  budget.spend(row_count - free_rows(steady.count))

  // Lookups number the rows with an Int. Only a band can have so many, and each has a tuple.
  if Int.of(row_count) is none { fail :too_many_tuples }

  var listed: List<Entry<Int, Int>> = [Entry { start: 0, item: 0 }]
  listed.reserve_exact(Int(row_count - steady.count))
  if steady.count == 0 {
    list_rows(axis, lines, stretches, edit listed, proof_only([]))
    band = band_of((0, 0), steady, listed)
    return DraftRows { listed, band }
  }

  stretch = stretches[at]
  from = stretch.from + steady.first
  before = Stretch { ..stretch, to: from - 1 }
  after = Stretch { ..stretch, from: from + steady.count }
  spec earlier = points(stretches[..at]) + before.points()
  spec later = after.points() + points(stretches[at + 1..])
  spec banded = Stretch { ..stretch, from, to: after.from - 1 }.points()
  prove points(stretches) == earlier + banded + later

  list_rows(axis, lines, stretches[..at], edit listed, proof_only([]))
  list_rows(axis, lines, [before], edit listed, proof_only(points(stretches[..at])))

  var state = List.filled(lines.direction.size, 0)
  lines.write_state(stretch.line, from, edit state)
  (low, high) = range_of(axis, state)
  proof steady_from(axis, lines, stretch, steady, low, high)
  band = band_of((low, high), steady, listed)

  list_rows(axis, lines, [after], edit listed, proof_only(earlier))
  list_rows(axis, lines, stretches[at + 1..], edit listed, proof_only(earlier + after.points()))
  if listed[listed.size - 1].start.checked_add(band.end - band.start) is none {
    fail :too_many_tuples
  }

  if listed.size - 1 + steady.count != row_count { panic("there's a row for each state") }
  rows = DraftRows { listed, band }
  proof band_fits_in(rows, axis, lines, earlier, banded, later)
  rows
}

// Adds an entry for each state of the stretches, which may be empty. `listed` ends with a blank
// entry, and `earlier` has the states of the others.
fn list_rows(
  axis: Axis,
  lines: Lines,
  stretches: [Stretch],
  edit listed: List<Entry<Int, Int>>,
  earlier: ProofOnly<List<Point>>,
) fails LayoutError {
  proved require lists(listed, axis, lines, earlier)
  claim if succeeds { lists(listed, axis, lines, earlier + points(stretches)) }
  claim if succeeds { keeps_starts(old listed, listed) }

  var state = List.filled(lines.direction.size, 0)
  for at, stretch in stretches {
    spec done = earlier + points(stretches[..at])
    for position in 0..Int(stretch.size()) {
      invariant position == 0 or state == lines.state(stretch.points()[position - 1])
      invariant lists(listed, axis, lines, done + stretch.points()[..position])

      if position == 0 {
        lines.write_state(stretch.line, stretch.from, edit state)
      } else {
        lines.advance(edit state)
        proof moves_along(lines, stretch.points()[position - 1], 1)
      }

      (low, high) = range_of(axis, state)
      edit blank = listed[listed.size - 1]
      blank.item = if low <= high { low } else { 0 }
      total = Int.of(blank.start + max(i128(high) - low + 1, 0)) else fail :too_many_tuples
      listed.push(Entry { start: total, item: 0 })
    }
  }
}

// The band that follows the listed rows, and whose first row has this range.
fn band_of(range: (Int, Int), steady: Steady, listed: [Entry<Int, Int>]) -> Band<Int>
    fails LayoutError {
  (low, high) = range
  from = listed.size - 1
  start = listed[from].start
  size = Int.of(i128(high) - low + 1) else fail :too_many_tuples
  count = Int(steady.count)
  end = Int.of(start + i128(size) * count) else fail :too_many_tuples

  // These fit if both ends of the stretch do, and a lookup relies on it.
  rise = max(count - 1, 0) * steady.slope
  if low.checked_add(rise) is none or high.checked_add(rise) is none {
    panic("the band's last row fits")
  }

  Band { from, to: from + count, start, end, low, slope: steady.slope, size }
}
