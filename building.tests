import sim
import ./bounds { Condition }

// The search's claim only says that what it finds is steady, so it could find too little.
test "the search for a band finds all the steady rows" (_run: u64) {
  axis = Axis {
    lows: List.filled(1 + Sim.below(4), Bound {}),
    highs: List.filled(1 + Sim.below(4), Bound {}),
  }

  count = axis.lows.size + axis.highs.size
  state = List.filled_by(count, at => Sim.below(30) - if at < axis.lows.size { 25 } else { 5 })
  slopes = List.filled_by(count, _ => Sim.below(5) - 2)
  sizes = List.filled_by(1 + Sim.below(40), position => {
    sums = List.filled_by(count, at => state[at] + position * slopes[at])
    (low, high) = range_of(axis, sums)
    high - low + 1
  })

  // Two rows may have one size and not be steady, where the range grows and then shrinks again.
  largest = try sizes.max()
  rows = sizes.count(size => size == largest)
  if largest > 0 and rows >= 3 {
    expect longest_steady(axis, state, slopes.map(slope => i128(slope)), sizes.size).count == rows
  }
}

test "the probes find the longest steady rows, if there are enough of them" (_run: u64) {
  for _ in 0..20 {
    step = sim.one_of([2, 3, 5, 12, 40])
    (lows, highs) = (1 + Sim.below(3), 1 + Sim.below(3))
    axis = Axis {
      lows: List.filled(lows, Bound {}),
      highs: List.filled(highs, Bound {}),
      condition: Condition { step },
    }

    state = List.filled_by(lows + highs + 1, at => Sim.below(60) - if at < lows { 50 } else { 10 })
    slopes = state.map(_ => i128(Sim.below(5) - 2))
    ranges = List.filled_by(1 + Sim.below(60), at => range_of(axis, state_along(state, slopes, at)))

    var longest = 0
    for first in 0..ranges.size - 1 {
      (low, high) = ranges[first]
      slope = ranges[first + 1].0 - low
      var count = 0
      while low <= high
          and ranges.get(first + count) == (low + count * slope, high + count * slope) {
        count += 1
      }

      longest = max(longest, count)
    }

    needed = max(2, longest + 1 - sim.one_of([0, 1, 1, 2, 5, 60]))
    found = longest_probed(axis, state, slopes, ranges.size, needed)
    expect found.count == if longest >= needed { longest } else { 0 }
  }
}

test "windows are only joined into as many stretches as there could be entries for" {
  // One of the three might be the band, so they need two entries at least.
  windows = List.filled_by(3, at => Window {
    children: Stretch { line: 0, from: 2 * at, to: 2 * at },
    parent: at,
  })

  var nodes = List.filled(4, Entry { start: 0, item: Node {} })
  expect merge(windows, Budget { limit: 7, spent: 5 }, edit nodes).size == 3
  expect merge(windows, Budget { limit: 7, spent: 6 }, edit nodes) fails :tables_too_large(7)
}
