// Makes the bounds and the tuples that the tests try.
import sim
import ./bounds { Axis, Bound, Condition }

// Small bounds, with a mix of rectangular, dependent, shifted and empty ranges.
pub fn random_axes<rank>() -> [Axis; rank] {
  var axes = [Axis { lows: [], highs: [] }; rank]
  for at in 0..rank { axes[at] = random_axis(at) }
  axes
}

fn random_axis(earlier: Size) -> Axis {
  low = random_bound(earlier, -2)

  // The first two bounds are often parallel, or most layouts would be empty or huge.
  var high = if Sim.below(2) == 0 { random_bound(earlier, 0) } else { copy low }
  high.constant = low.constant + Sim.below(5)

  var axis = Axis { lows: [low], highs: [high] }
  if Sim.below(4) == 0 { axis.lows.push(random_bound(earlier, -3)) }
  if Sim.below(4) == 0 { axis.highs.push(random_bound(earlier, 1)) }
  if earlier >= 2 {
    axis.lows.push(Bound { constant: -5 })
    axis.highs.push(Bound { constant: 5 })
  }

  axis
}

fn random_bound(earlier: Size, least_constant: Int) -> Bound {
  multiples = List.filled_by(earlier, _ => sim.one_of([0, 0, 0, 0, 1, 1, -1, -1, 2, -2, 3]))
  Bound { constant: least_constant + Sim.below(4), multiples }
}

// A long band along the last two indexes, which other bounds may cut off at either end.
pub fn random_band<rank>() -> [Axis; rank] {
  require rank >= 2

  var axes = random_axes<rank>()
  from = Sim.below(20) - 10
  to = from + 30 + Sim.below(30)
  axes[rank - 2] = Axis { lows: [Bound { constant: from }], highs: [Bound { constant: to }] }

  var slopes = List.filled(rank - 1, 0)
  if rank > 2 and Sim.below(2) == 0 { slopes[rank - 3] = 1 }
  slope = Sim.below(5) - 2
  slopes[rank - 2] = slope
  var band = Axis {
    lows: [Bound { constant: -Sim.below(3), multiples: slopes }],
    highs: [Bound { constant: Sim.below(3), multiples: slopes }],
  }

  (least, most) = (min(slope * from, slope * to), max(slope * from, slope * to))
  if Sim.below(3) > 0 { band.lows.push(Bound { constant: least + Sim.below(6) - 3 }) }
  if Sim.below(3) > 0 { band.highs.push(Bound { constant: most + Sim.below(6) - 3 }) }
  axes[rank - 1] = band
  axes
}

// Bounds with up to `width` values for each index but the last. The last one's range is empty for
// many prefixes, short for others and very long for a few, so that a search by offset has to pass
// over many entries.
pub fn random_uneven<rank>(width: Int) -> [Axis; rank] {
  require rank >= 2

  var axes = [Axis { lows: [], highs: [] }; rank]
  for at in 0..rank - 1 {
    low = Bound { ..random_bound(at, 0), constant: -Sim.below(width) }
    high = Bound { ..low, constant: low.constant + width / 2 + Sim.below(width / 2) }
    axes[at] = Axis { lows: [low], highs: [high] }
    if at > 0 and Sim.below(2) == 0 { axes[at].highs.push(random_bound(at, width / 4)) }
  }

  low = random_bound(rank - 1, -2)
  steepness = sim.one_of([1, 1, 30, 1000, 1 << 35])
  multiples = random_bound(rank - 1, 0).multiples.map(multiple => multiple * steepness)
  high = Bound { constant: steepness * (Sim.below(width) - width / 4), multiples }
  axes[rank - 1] = Axis { lows: [low], highs: [high] }
  if Sim.below(2) == 0 {
    axes[rank - 1].highs.push(Bound { ..low, constant: low.constant + steepness * Sim.below(9) })
  }

  axes
}

// Gives about half the axes a condition, and widens their ranges so that some values still fit.
pub fn with_random_steps<rank>(take axes: [Axis; rank]) -> [Axis; rank] {
  for at, edit axis in axes {
    if Sim.below(2) == 0 { continue }

    step = sim.one_of([1, 2, 2, 2, 3, 3, 4, 6, 7])
    sum = if Sim.below(3) == 0 { copy axis.lows[0] } else { random_bound(at, -2) }
    axis.condition = Condition { sum, step }
    axis.highs[0].constant += Sim.below(2 * step)
  }

  axes
}

// A number that's small, or near an end of Int, or near half of one.
fn random_extreme() -> Int {
  (least, most, gap) = (Int.min_value(), Int.max_value(), Sim.below(4))
  sim.one_of([gap, -gap, most - gap, least + gap, most / 2 + gap, least / 2 - gap])
}

fn random_extreme_bound(earlier: Size) -> Bound {
  multiples = List.filled_by(earlier, _ => sim.one_of([0, 0, 0, 0, 0, 1, -1, 2, random_extreme()]))
  Bound { constant: sim.one_of([0, random_extreme()]), multiples }
}

// Each axis either crosses much of Int in a few steps, or is short and may be far from its sum.
pub fn random_extreme_steps<rank>() -> [Axis; rank] {
  var axes = [Axis { lows: [], highs: [] }; rank]
  for at, edit axis in axes {
    (low, sum) = (random_extreme_bound(at), random_extreme_bound(at))
    axis = if Sim.below(2) == 0 {
      step = sim.one_of([Int.max_value(), 1 << 62, (1 << 62) + Sim.below(1 << 62)])
      high = Bound { constant: Int.max_value() - Sim.below(3) }
      Axis { lows: [low], highs: [high], condition: Condition { sum, step } }
    } else {
      high = Bound { ..low, constant: low.constant.saturating_add(Sim.below(8)) }
      Axis { lows: [low], highs: [high], condition: Condition { sum, step: 1 + Sim.below(5) } }
    }
  }

  axes
}

// The bounds that allow each of these bounds' tuples with `distances` added to it.
pub fn moved_by<rank>(take axes: [Axis; rank], distances: [Int; rank]) -> [Axis; rank] {
  checked_moved_by(axes, distances) else panic("the constants fit")
}

pub fn checked_moved_by<rank>(take axes: [Axis; rank], distances: [Int; rank]) -> [Axis; rank]? {
  for at, edit axis in axes {
    for edit bound in axis.lows { bound.constant = try moved_constant(bound, at, distances) }
    for edit bound in axis.highs { bound.constant = try moved_constant(bound, at, distances) }
    if edit axis.condition is some(condition) {
      condition.sum.constant = try moved_constant(condition.sum, at, distances)
    }
  }

  axes
}

fn moved_constant(bound: Bound, at: Size, distances: [Int]) -> Int? {
  var constant = i128(bound.constant) + distances[at]
  for used, multiple in bound.multiples { constant -= i128(multiple) * distances[used] }
  Int.of(constant)
}

// Moves some of the indexes to where they may or may not fit in 32 bits, or far beyond that.
pub fn random_distances<rank>() -> [Int; rank] {
  var distances = [0; rank]
  for _ in 0..1 + Sim.below(rank) {
    place = sim.one_of([1 << 31, 1 << 31, -(1 << 31), -(1 << 31), 1 << 30, 1 << 50, -(1 << 50)])
    distances[Sim.below(rank)] = place + Sim.below(25) - 12
  }

  distances
}

// Each tuple that's 1 from this one, or far from it along one axis.
pub fn neighbors<rank>(tuple: [Int; rank]) -> List<[Int; rank]> {
  var found = List<[Int; rank]>()
  for at in 0..rank {
    for index in [tuple[at] -% 1, tuple[at] +% 1, Int.min_value(), Int.max_value()] {
      var other = tuple
      other[at] = index
      found.push(other)
    }
  }

  found
}
