import sim

// The search's claim only says that what it finds is steady, so it could find too little.
test "the search for a band finds all the steady rows" (_run: u64) {
  axis = Axis {
    lows: List.filled(1 + Sim.below(4), Bound {}),
    highs: List.filled(1 + Sim.below(4), Bound {}),
  }

  count = axis.lows.size + axis.highs.size
  state = List.filled_by(count, at => Sim.below(30) - if at < axis.lows.size { 25 } else { 5 })
  slopes = List.filled_by(count, _ => Sim.below(5) - 2)
  sizes = List.filled_by(1 + Sim.below(40), step => {
    sums = List.filled_by(count, at => state[at] + step * slopes[at])
    (low, high) = range_of(axis, sums)
    high - low + 1
  })

  // Two rows may have one size and not be steady, where the range grows and then shrinks again.
  largest = try sizes.max()
  rows = sizes.count(size => size == largest)
  if largest > 0 and rows >= 3 {
    expect longest_steady(axis, state, slopes.map(slope => i128(slope)), sizes.size).count == rows
  }
}

test "windows are only joined into as many stretches as there could be entries for" {
  // One of the three might be the band, so they need two entries at least.
  windows = List.filled_by(3, at => Window {
    children: Stretch { line: 0, from: 2 * at, to: 2 * at },
    parent: at,
  })

  var nodes = List.filled(4, Entry { start: 0, item: Node {} })
  expect merge(windows, Budget { limit: 7, spent: 5 }, edit nodes).size == 3
  expect merge(windows, Budget { limit: 7, spent: 6 }, edit nodes) fails :tables_too_large(7)
}
